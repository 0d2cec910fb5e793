.frame {
  width: min(50rem, 100vw - 1.5rem);
  max-width: none;
  color: var(--ink);
  background: var(--cream);
}

header {
  display: flex;
  align-items: center;
  justify-content: space-between;
}

h2 {
  margin: 0;
  font-size: 1.4rem;
}
