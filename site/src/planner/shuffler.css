span {
  margin-inline-end: 0.2rem;
}

p {
  margin: 0.5rem 0 0;
  padding: 0.45rem 0.7rem;
  border-radius: 0.7rem;
  color: var(--ink);
  background: #ffe9a8;
}
