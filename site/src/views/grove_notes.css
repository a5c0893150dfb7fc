.grove-notes {
  display: grid;
  grid-template-columns: repeat(auto-fit, minmax(min(21rem, 100%), 1fr));
  gap: 0.5rem 1.75rem;
}

.wood-note,
.bird-note {
  display: flex;
  gap: 0.6rem;
}

p :global(svg) {
  flex: none;
  margin: 0.2rem 0.25rem 0;
  color: var(--faded);
}
