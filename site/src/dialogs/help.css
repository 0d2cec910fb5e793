h3 {
  margin: 1.1rem 0 0.3rem;
  font-size: 1.05rem;
}

p {
  margin: 0.3rem 0 0;
}

.rules {
  display: grid;
  gap: 0.45rem;
  margin: 0.7rem 0 0;
  padding-inline-start: 1.5rem;
}

.line-up {
  display: grid;
  grid-template-columns: repeat(5, 1fr);
  gap: 0.4rem 0;
  margin: 0;
  padding: 0;
}

@media (min-width: 46rem) {
  .line-up {
    grid-template-columns: repeat(10, 1fr);
  }
}

.line-up li {
  display: grid;
  align-content: start;
  justify-items: center;
  margin: 0;
  line-height: 1.2;
  text-align: center;
}

.line-up small {
  font-size: 0.72rem;
}

.icon {
  width: 3.2rem;
}

.key {
  margin-top: 0.5rem;
}
