header {
  display: flex;
  flex-wrap: wrap;
  grid-column: 1 / -1;
  gap: 0.5rem 1.25rem;
  align-items: center;
}

header > * {
  margin: 0;
}

h1 {
  color: var(--gold);
  font-size: 1.6rem;
  font-style: italic;
  font-weight: 500;
}

.year {
  min-width: 8.2rem;
  font: 1.05rem var(--font-heading);
  white-space: nowrap;
}

.year b {
  font-size: 1.6rem;
  font-variant-numeric: lining-nums tabular-nums;
}

.acorns {
  display: flex;
  gap: 0.3rem;
  align-items: center;
  color: var(--faded);
}

.controls {
  display: flex;
  flex-wrap: wrap;
  gap: 0.4rem;
  align-items: center;
  margin-inline-start: auto;
}

.play {
  width: 5.6rem;
}
