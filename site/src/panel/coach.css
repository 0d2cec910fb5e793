.coach {
  display: grid;
  gap: 0.75rem;
  align-content: start;
  padding: 1rem 1.1rem;
  border-radius: 1.1rem;
  outline: none;
  color: var(--ink);
  background: var(--cream);
  box-shadow: 0 0.3rem 0 #0003;
}

.coach :global(h3) {
  margin: 0 0 0.3rem;
  font-size: 1.05rem;
}

.coach :global(p) {
  margin: 0;
}

.shush {
  margin-bottom: 0.75rem;
  padding: 0.6rem 0.75rem;
  border-radius: 0.7rem;
  background: #e9ecff;
}

.skip {
  justify-self: end;
}

.row button {
  flex: auto;
}
