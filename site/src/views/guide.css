/* Its height doesn't follow its words, so that the valley stays still under a drag. */
.guide {
  display: flex;
  gap: 0.75rem;
  align-items: safe center;
  height: 4.6rem;
  padding: 0 1rem;
  overflow-y: auto;
  border-radius: 14px;
  background: var(--panel);
}

.guide.urgent {
  box-shadow: inset 0 0 0 1px rgb(240 192 104 / 0.55);
}

/* These also reach what carrying.stet and ending.stet put in the strip. */
.guide > :global(*),
.guide p {
  max-width: none;
  margin: 0;
  line-height: 1.35;
}

.guide > :global(:first-child) {
  flex: 1;
}

/* A button follows the last of its words, since the strip has no room for a row of them. */
.errand p {
  display: inline;
}

.errand button {
  min-height: 1.5rem;
  height: auto;
  padding-block: 0;
}

@media (max-width: 860px) {
  .guide {
    height: 6rem;
  }
}

@media (max-width: 640px) {
  /* The valley is taller than a phone, so the guide stays in view above it. */
  .guide {
    position: sticky;
    z-index: 6;
    top: 0.25rem;
    flex-wrap: wrap;
    gap: 0.3rem 0.5rem;
    align-content: safe center;
    height: 7rem;
    padding: 0.4rem 0.7rem;
    font-size: 0.93rem;
  }

  .guide > :global(:first-child) {
    flex-basis: 100%;
  }
}

@media (max-width: 480px) {
  .guide {
    height: 8.25rem;
    font-size: 0.88rem;
  }
}
