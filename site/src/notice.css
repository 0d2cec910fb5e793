.notice {
  display: flex;
  flex-wrap: wrap;
  gap: 0.15rem 0.6rem;
  align-items: center;
  margin: 0 0.9rem 0.25rem;
  padding: 0.45rem 0.7rem;
  border-radius: 0.7rem;
  color: var(--ink);
  background: var(--gold);
  font-size: 0.9rem;
  font-weight: 700;
}

p {
  margin: 0;
}

.welcome {
  background: var(--trim);
}

/* Every line here makes the table smaller. */
.welcome > :not(:first-child) {
  font-size: 0.8rem;
  font-weight: 400;
  line-height: 1.25;
}

.offer {
  display: flex;
  gap: 0.6rem;
  align-items: center;
}

.offer button {
  flex: none;
  padding-inline: 0.7rem;
}

@media (max-width: 22rem), (max-height: 27rem) {
  .notice {
    margin-inline: 0.25rem;
    font-size: 0.8rem;
  }
}
