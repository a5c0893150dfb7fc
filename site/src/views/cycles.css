.ledger :global(th),
.ledger :global(td) {
  height: auto;
  padding: 0.3rem 0.5rem;
  background: var(--panel);
}

.winders {
  display: flex;
  flex-wrap: wrap;
  gap: 0.35rem;
  align-items: center;
  justify-content: center;
  margin-top: 0.6rem;
}

.winders button {
  display: grid;
  width: 1.8rem;
  height: 1.8rem;
  min-height: 0;
  padding: 0;
  border-radius: 50%;
  background: currentColor;
  font-size: 0.95rem;
  font-weight: 700;
  place-content: center;
}

.winders button span {
  color: #1a1410;
}

.winders .gone {
  background: var(--raised);
}

.winders .gone span {
  color: inherit;
  font-weight: 400;
  text-decoration: line-through;
}

.winders button:hover,
.winders [aria-pressed="true"] {
  box-shadow: 0 0 0 2px var(--panel), 0 0 0 4px var(--ink);
}
