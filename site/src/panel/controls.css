.score {
  display: flex;
  margin: 0;
  border-radius: 1.1rem;
  background: #0000002e;
  text-align: center;
}

.score div {
  flex: 1;
  padding: 0.5rem 0;
}

.score dt {
  color: inherit;
  font-size: 0.8rem;
  font-weight: 400;
  opacity: 0.85;
}

.score dd {
  margin: 0;
  font-size: 1.3rem;
  font-weight: 800;
  line-height: 1.2;
}

.tools {
  display: flex;
  gap: 0.5rem;
}

.tools button {
  flex: 1;
  flex-direction: column;
  gap: 0.15rem;
  height: auto;
  padding: 0.55rem 0;
}

/* A phone needs the room for the coach, which comes below these. */
@media (max-width: 40rem) {
  .score div {
    display: flex;
    flex: auto;
    gap: 0.4rem;
    align-items: baseline;
    justify-content: center;
    padding: 0.3rem 0;
  }

  .score dd {
    font-size: 1.05rem;
  }

  .tools button {
    flex: auto;
    flex-direction: row;
    gap: 0.25rem;
    font-size: 0.85rem;
  }
}
