.hint {
  display: grid;
  grid-template-columns: auto 1fr;
  gap: 0.5rem;
  align-items: baseline;
  margin-bottom: 0.75rem;
  scroll-margin: 0.75rem;
  padding: 0.6rem 0.75rem;
  border-radius: 0.7rem;
  background: #ffe9a8;
}
