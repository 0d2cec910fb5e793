ol {
  display: grid;
  gap: 0.4rem;
  margin: 0.5rem 0;
  padding: 0;
}

li {
  display: flex;
  gap: 0.7rem;
  align-items: center;
}

.runner {
  flex: none;
  width: 2.8rem;
}

.outcome {
  font-weight: 700;
}

.perfect {
  color: #157a41;
}
