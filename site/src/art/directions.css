.direction {
  white-space: nowrap;
}

.direction :global(svg) {
  margin-inline-end: 0.2em;
}
