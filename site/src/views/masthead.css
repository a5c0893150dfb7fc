header {
  display: flex;
  flex-wrap: wrap;
  grid-column: 1 / -1;
  gap: 0.5rem 1.25rem;
  align-items: center;
}

header > * {
  margin: 0;
}

h1 {
  color: var(--gold);
  font-size: 1.6rem;
  font-style: italic;
  font-weight: 500;
}

.year {
  min-width: 8.2rem;
  font: 1.05rem var(--font-heading);
  white-space: nowrap;
}

.year b {
  font-size: 1.6rem;
  font-variant-numeric: lining-nums tabular-nums;
}

.acorns {
  display: flex;
  gap: 0.3rem;
  align-items: center;
  color: var(--faded);
}

.controls {
  display: flex;
  flex-wrap: wrap;
  gap: 0.4rem;
  align-items: center;
  margin-inline-start: auto;
}

.play {
  width: 5.6rem;
}

@media (max-width: 640px) {
  header {
    gap: 0 0.6rem;
    justify-content: space-between;
  }

  h1 {
    flex-basis: 100%;
  }

  .year {
    min-width: 5.2rem;
  }

  .year small {
    display: none;
  }

  /* The bar has one row, so it grows with the browser's font only as far as the screen has room. */
  .controls {
    /* 4.45vw is the usual 16px at 360px, the narrowest screen that these sizes are for. */
    --unit: min(1rem, 4.45vw);
    position: fixed;
    z-index: 7;
    inset: auto 0 0;
    flex-wrap: nowrap;
    gap: calc(0.3 * var(--unit));
    justify-content: center;
    padding: 0.5rem 0.3rem;
    border-top: 1px solid var(--rule);
    background: var(--night);
  }

  .controls button {
    width: auto;
    padding-inline: clamp(0.2 * var(--unit), 5vw - 0.95rem, 0.7rem);
    font-size: calc(0.88 * var(--unit));
  }

  .play :global(svg) {
    display: none;
  }

  .controls .play {
    width: calc(3.4 * var(--unit));
  }
}

@media (width < 360px) {
  .controls {
    /* 5vw is 16px at 320px. */
    --unit: min(1rem, 5vw);
    gap: calc(0.2 * var(--unit));
  }

  .controls button {
    font-size: calc(0.78 * var(--unit));
  }

  .controls .play {
    width: calc(2.9 * var(--unit));
  }
}
