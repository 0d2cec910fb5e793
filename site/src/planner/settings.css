.settings {
  display: grid;
  gap: 0.5rem;
}

.settings :global(.choices) {
  display: flex;
  gap: 0.4rem;
  align-items: center;
}

.settings :global(.choices button) {
  flex: auto;
  padding-inline: 0.4rem;
}

.settings :global(.choices button[aria-pressed="true"]),
.settings :global(.choices button[aria-pressed="true"]:hover) {
  color: var(--ink);
  background: var(--trim);
}

label {
  gap: 0.2rem;
  color: inherit;
}

input {
  color: var(--ink);
  background: var(--cream);
}

input:focus-visible {
  outline-color: var(--gold);
}

@media (max-width: 40rem) {
  .settings :global(.choices button) {
    gap: 0.25rem;
    font-size: 0.85rem;
  }
}
