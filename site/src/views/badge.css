.cycle-badge {
  display: inline-block;
  min-width: 1.5rem;
  border-radius: 0.75rem;
  color: #1a1410;
  font-size: 0.9rem;
  font-weight: 700;
  line-height: 1.5rem;
  text-align: center;
}
