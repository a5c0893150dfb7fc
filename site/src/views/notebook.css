.notebook {
  min-height: 12rem;
  padding-top: 0.25rem;
}

.notebook :global([role="tab"]) {
  font: 500 1.15rem var(--font-heading);
}

.notebook :global([role="tabpanel"]) {
  margin: 0;
  padding: 0.35rem 0 0;
}

@media (max-width: 640px) {
  /* It's scrolled clear of the strip and the controls. */
  .notebook {
    scroll-margin-block: 8.75rem 4rem;
  }
}

@media (max-width: 480px) {
  .notebook :global([role="tablist"]) {
    gap: 0;
    justify-content: space-between;
  }

  .notebook :global([role="tab"]) {
    font-size: clamp(0.88rem, 4.3vw, 1.15rem);
  }
}
