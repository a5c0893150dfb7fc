.wanted {
  display: flex;
  gap: 0.6rem;
  align-items: center;
  margin: 0.4rem 0 0;
}

.wanted select {
  width: auto;
}

/* It has room for "Following", so that the list stays still under a press. */
li button {
  flex: none;
  min-width: 6em;
}

li button[aria-current="true"] {
  box-shadow: inset 0 0 0 1px var(--gold);
  color: var(--gold);
}

.followed {
  display: flex;
  flex-wrap: wrap;
  gap: 0.4rem 0.6rem;
  align-items: center;
  margin-top: 0.5rem;
  padding: 0.5rem 0.7rem;
  border-radius: 10px;
  box-shadow: inset 0 0 0 1px rgb(240 192 104 / 0.55);
}

.followed p {
  flex: 1 1 16rem;
  max-width: none;
  margin: 0;
}
