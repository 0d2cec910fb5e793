.guest-card {
  display: grid;
  gap: 0.55rem;
  padding: 0.75rem 0.8rem;
  border-radius: 1.1rem;
  color: var(--ink);
  background: var(--cream);
  box-shadow: 0 0.3rem 0 #0003;
}

h3 {
  margin: 0;
  font-size: 1.05rem;
}

p {
  margin: 0;
}

.wishes {
  display: grid;
  grid-template-columns: repeat(5, minmax(0, 1fr));
  gap: 0.25rem;
}

.wishes button {
  position: relative;
  display: grid;
  gap: 0;
  align-content: start;
  justify-items: center;
  padding: 0.2rem 0;
  border: 2px solid transparent;
  border-radius: 0.7rem;
  background: color-mix(in srgb, var(--gift) 22%, white);
}

.wishes button:hover:enabled {
  border-color: var(--gift);
}

.wishes button[aria-pressed="true"] {
  border-color: var(--ink);
  background: var(--gold);
}

.picture {
  width: 2.3rem;
  height: auto;
}

.wishes b {
  position: absolute;
  top: 0;
  left: 0.2rem;
  font-size: 0.72rem;
}

.wishes small {
  color: inherit;
  font-size: 0.62rem;
  letter-spacing: -0.02em;
  line-height: 1.3;
  white-space: nowrap;
}

.nap {
  display: flex;
  gap: 0.6rem;
  align-items: center;
}

.nap button {
  flex: none;
}
