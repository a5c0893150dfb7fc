.help {
  width: min(54rem, 100% - 1.5rem);
  max-width: none;
}

h2:focus {
  outline: none;
}

.topics {
  display: grid;
  grid-template-columns: repeat(auto-fit, minmax(min(20rem, 100%), 1fr));
  gap: 1.1rem 2rem;
}

h3 {
  margin: 0;
  font: 600 1.15rem var(--font-heading);
}

p {
  margin: 0.2rem 0 0;
  color: var(--faded);
}

.example {
  white-space: nowrap;
}
