.place {
  outline: none;
  /* The look would fade a guest who can't be picked, but those are the happy ones. */
  opacity: 1;
  cursor: default;
}

.place[aria-disabled="false"] {
  cursor: pointer;
}

.reach {
  stroke: transparent;
  stroke-width: 110;
}

.mat {
  fill-opacity: 0.16;
  stroke-width: 4;
  stroke-dasharray: 9 7.1;
  transition: fill-opacity 0.3s;
}

.happy .mat {
  fill-opacity: 0.42;
  stroke-dasharray: none;
}

.thought {
  fill: white;
  stroke-width: 3;
}

.chair {
  fill: white;
  fill-opacity: 0.16;
  transition: fill-opacity 0.15s;
}

@media (hover: hover) {
  .place[aria-disabled="false"][aria-pressed="false"]:hover .chair {
    fill-opacity: 0.45;
  }
}

.place[aria-pressed="true"] .chair {
  fill: var(--gold);
  fill-opacity: 1;
}

.place:focus-visible .chair {
  stroke: white;
  stroke-width: 6;
}

.happy .portrait {
  animation: cheer 0.32s ease-out 4 alternate;
}

.tick {
  animation: pop-in 0.35s ease-out;
}

@keyframes cheer {
  to { transform: translateY(-12px); }
}
