.notice {
  display: flex;
  flex-wrap: wrap;
  column-gap: 0.6rem;
  align-items: center;
  margin: 0 0.9rem 0.25rem;
  padding: 0.45rem 0.7rem;
  border-radius: 0.7rem;
  color: var(--ink);
  background: var(--gold);
  font-size: 0.9rem;
  font-weight: 700;
}

p {
  margin: 0;
}

.welcome {
  background: var(--trim);
}

/* Every line here makes the table smaller. */
.welcome p:not(:first-child) {
  font-size: 0.8rem;
  font-weight: 400;
  line-height: 1.25;
}
