section {
  margin: 1rem 0 0;
  outline: none;
}

h3 {
  margin: 0 0 0.3rem;
  font-size: 1.05rem;
}

p {
  margin: 0;
}

ul {
  display: grid;
  gap: 0.5rem;
  margin: 0;
  padding: 0;
}

li {
  display: grid;
  grid-template-columns: minmax(0, 1fr) auto;
  gap: 0.3rem;
  align-items: center;
  margin: 0;
}

a {
  display: grid;
  grid-template-columns: minmax(0, 1fr) auto;
  column-gap: 0.5rem;
  align-items: center;
  padding: 0.4rem 0.7rem;
  border: 2px solid transparent;
  border-radius: 0.8rem;
  color: var(--ink);
  background: color-mix(in srgb, var(--trim) 45%, white);
  text-decoration: none;
}

a:hover {
  background: var(--trim);
}

a[aria-current] {
  border-color: var(--ink);
}

b {
  grid-column: span 2;
}

small {
  color: inherit;
}

.stars {
  width: 3.4rem;
}
