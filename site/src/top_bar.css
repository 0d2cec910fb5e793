header {
  display: flex;
  gap: 0.4rem;
  align-items: center;
  height: 3.5rem;
  padding-inline: clamp(0.9rem, 2vw, 2rem);
}

h1 {
  margin: 0 auto 0 0;
  color: var(--gold);
  font-size: clamp(1rem, 4.4vw, 1.6rem);
  font-weight: 800;
  text-shadow: 0 2px 0 #0005;
}
