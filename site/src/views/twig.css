.twig {
  position: relative;
  z-index: 2;
  display: inline-flex;
  gap: 0.15em;
  align-items: center;
  width: auto;
  min-height: 0;
  padding: 0.2em 0.35em;
  border-radius: 0.9em 0.25em;
  box-shadow: 0 0 0 1.5px #1a1410, 0 3px 8px rgb(0 0 0 / 0.5);
  color: #1a1410;
  /* It grows with the browser's font only as far as its grove has room. The narrowest grove is about
     97px wide, so 18cqw leaves the usual 16px alone, and keeps a twig with a leaf to 3/4 of a row. */
  font-size: min(1rem, 18cqw);
  line-height: 1.2;
  cursor: grab;
  pointer-events: auto;
  touch-action: none;
}

.twig :global(svg) {
  width: 0.8em;
  height: 0.8em;
}

.twig b {
  font-size: 1.1em;
}

.twig small {
  color: inherit;
  font-size: 0.75em;
}

/* Two go to a row, or three that have no counts. */
.twig.crowded {
  justify-content: center;
  min-width: 24px;
  min-height: 24px;
  padding-inline: 0.25em;
  /* A wide one, such as "12 2.9k", takes 3.3em. So two of them and their gap of 5cqw just fit. */
  font-size: min(1rem, 14cqw);
}

.twig:hover,
.twig[aria-pressed="true"] {
  box-shadow: 0 0 0 1.5px #1a1410, 0 0 0 3.5px white, 0 0 18px 4px rgb(255 240 200 / 0.6);
}

.twig.dragged {
  z-index: 5;
  cursor: grabbing;
}

.in-the-news {
  outline: 2px solid white;
  outline-offset: 2px;
}

@media (prefers-reduced-motion: no-preference) {
  .in-the-news {
    animation: beckon 1.4s ease-out infinite;
  }
}

@keyframes beckon {
  to {
    outline-color: transparent;
    outline-offset: 9px;
  }
}
