.twig {
  position: relative;
  z-index: 2;
  display: inline-flex;
  gap: 0.15rem;
  align-items: center;
  width: auto;
  min-height: 0;
  padding: 0.2rem 0.35rem;
  border-radius: 0.9rem 0.25rem;
  box-shadow: 0 0 0 1.5px #1a1410, 0 3px 8px rgb(0 0 0 / 0.5);
  color: #1a1410;
  line-height: 1.2;
  cursor: grab;
  pointer-events: auto;
  touch-action: none;
}

.twig :global(svg) {
  width: 0.8rem;
  height: 0.8rem;
}

.twig b {
  font-size: 1.1rem;
}

.twig small {
  color: inherit;
  font-size: 0.75rem;
}

/* These are the narrowest groves, where full-sized twigs would go one to a row. */
@media (width < 400px), (640px < width < 800px) {
  .twig.crowded {
    gap: 0.1rem;
    justify-content: center;
    min-width: 1.5rem;
    padding: 0.2rem 0.15rem;
  }

  .twig.crowded b {
    font-size: 0.92rem;
  }

  .twig.crowded small {
    font-size: 0.68rem;
  }
}

.twig:hover,
.twig[aria-pressed="true"] {
  box-shadow: 0 0 0 1.5px #1a1410, 0 0 0 3.5px white, 0 0 18px 4px rgb(255 240 200 / 0.6);
}

.twig.dragged {
  z-index: 5;
  cursor: grabbing;
}

.in-the-news {
  outline: 2px solid white;
  outline-offset: 2px;
}

@media (prefers-reduced-motion: no-preference) {
  .in-the-news {
    animation: beckon 1.4s ease-out infinite;
  }
}

@keyframes beckon {
  to {
    outline-color: transparent;
    outline-offset: 9px;
  }
}
