.way {
  white-space: nowrap;
}

.way :global(svg) {
  margin-inline-end: 0.2em;
}
