/* On a narrow screen, the table comes between the party's name and its panel. */
main {
  display: grid;
  gap: 0.5rem;
  max-width: 44rem;
  margin: 0 auto;
  padding-bottom: 1.5rem;
}

header,
.panel {
  padding-inline: 0.9rem;
}

.heading {
  display: grid;
  grid-template-columns: minmax(0, 1fr) auto;
  gap: 0.5rem;
  align-items: center;
}

small {
  color: var(--trim);
  font-weight: 700;
}

h2 {
  margin: 0;
  font-size: 1.5rem;
}

/* A notice borrows its room from the board, so that nothing else moves or scrolls when it goes. */
.table {
  display: flex;
  flex-direction: column;
  aspect-ratio: 1;
  overflow-anchor: none;
}

.floor {
  flex: 1;
  min-height: 160px;
  container-type: size;
}

.square {
  width: 100cqmin;
  margin-inline: auto;
}

.panel {
  display: grid;
  gap: 0.75rem;
  align-content: start;
}

@media (orientation: landscape) and (min-width: 40rem) {
  main {
    --panel: clamp(19rem, 31vw, 26rem);
    grid-template: "table header" auto "table panel" 1fr / auto var(--panel);
    justify-content: center;
    gap: 0.9rem 2vw;
    max-width: none;
    padding: 0;
  }

  header {
    grid-area: header;
    padding-top: 2vh;
  }

  .table {
    position: sticky;
    top: 0;
    grid-area: table;
    align-self: start;
    width: min(100dvh - 4.25rem, 94vw - var(--panel));
  }

  .panel {
    grid-area: panel;
  }
}
