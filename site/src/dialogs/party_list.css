p {
  margin: 0;
}

section {
  margin: 1rem 0 0;
}

.daily {
  display: grid;
  grid-template-columns: auto 1fr auto;
  gap: 0.8rem;
  align-items: center;
  margin-top: 0.6rem;
  padding: 0.55rem 1rem;
  border-radius: 0.8rem;
  color: var(--ink);
  background: #ffe9a8;
  text-decoration: none;
}

.daily:hover {
  background: #ffdf7e;
}

header {
  display: flex;
  gap: 0.5rem;
  align-items: center;
  justify-content: space-between;
  margin-bottom: 0.3rem;
}

header button {
  flex: none;
}

.summary {
  flex-wrap: nowrap;
  margin-top: 0.4rem;
}

h3 {
  margin: 0;
  font-size: 1.05rem;
}

h3 small {
  display: inline-block;
  font-weight: 400;
}

.tiles {
  display: grid;
  grid-template-columns: repeat(3, 1fr);
  gap: 0.5rem;
}

@media (min-width: 46rem) {
  .tiles {
    grid-template-columns: repeat(6, 1fr);
  }
}

.tile {
  display: grid;
  grid-template-rows: auto 1fr auto;
  gap: 0.15rem;
  justify-items: center;
  padding: 0.45rem 0.3rem;
  border: 2px solid transparent;
  border-radius: 0.8rem;
  color: var(--ink);
  background: color-mix(in srgb, var(--trim) 45%, white);
  font-size: 0.8rem;
  line-height: 1.2;
  text-align: center;
  text-decoration: none;
}

.tile b {
  font-size: 1.2rem;
}

.tile:hover {
  background: var(--trim);
}

.tile[aria-current] {
  border-color: var(--ink);
}

.stars {
  width: 3.4rem;
}
