.wanted {
  display: flex;
  gap: 0.6rem;
  align-items: center;
  margin: 0.4rem 0 0;
}

.wanted select {
  width: auto;
}
