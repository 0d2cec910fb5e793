.notice {
  margin: 0 0.9rem 0.25rem;
  padding: 0.45rem 0.7rem;
  border-radius: 0.7rem;
  color: var(--ink);
  background: var(--gold);
  font-size: 0.9rem;
  font-weight: 700;
}

.welcome {
  background: var(--trim);
}
