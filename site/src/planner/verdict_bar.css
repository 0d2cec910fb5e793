.verdict-bar {
  position: sticky;
  bottom: 0.4rem;
  display: flex;
  gap: 0.4rem;
  align-items: center;
  min-height: 3.6rem;
  padding: 0.3rem 0.5rem 0.3rem 0.9rem;
  border: 2px solid #ffffff30;
  border-radius: 1.1rem;
  background: var(--wall-edge);
  box-shadow: 0 0.1rem 0.8rem #0006;
}

p {
  flex: 1;
  margin: 0;
  font-size: 0.85rem;
  font-weight: 700;
  line-height: 1.15;
}

.par {
  color: var(--gold);
  font-size: 1.4rem;
  font-weight: 800;
}

button {
  flex: none;
  gap: 0.3rem;
  padding-inline: 0.6rem;
}

button:focus-visible {
  outline-color: var(--gold);
}

/* On a phone it's the foot of the screen, and the panel slides under it. */
@media (max-width: 40rem) {
  .verdict-bar {
    bottom: 0;
    margin: 0 -0.9rem -1.5rem;
    padding-inline: 0.9rem;
    border-width: 2px 0 0;
    border-radius: 0;
  }
}
