.honors {
  display: grid;
  grid-template-columns: repeat(auto-fill, minmax(min(19rem, 100%), 1fr));
  gap: 0.6rem 1.5rem;
  margin: 0.7rem 0 0;
  padding: 0;
  list-style: none;
}

li {
  display: flex;
  gap: 0.6rem;
  align-items: start;
  margin: 0;
  color: var(--faded);
}

li :global(svg) {
  flex: none;
  width: 1.5rem;
  height: 1.5rem;
}

b {
  color: var(--ink);
}

small {
  display: block;
  color: var(--faded);
}

.earned,
.earned b {
  color: var(--gold);
}

.when {
  font-size: 0.9rem;
}
