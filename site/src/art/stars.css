path {
  fill: #35244a14;
  stroke: #35244a55;
}

.lit {
  fill: var(--gold);
  stroke: #a86a00;
}
