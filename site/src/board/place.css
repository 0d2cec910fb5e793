.mat {
  fill-opacity: 0.16;
  stroke-width: 4;
  stroke-dasharray: 9 7.1;
  transition: fill-opacity 0.3s;
}

.happy .mat {
  fill-opacity: 0.42;
  stroke-dasharray: none;
}

.chair {
  fill: white;
  fill-opacity: 0.16;
  transition: fill-opacity 0.15s;
}

.happy .portrait {
  animation: cheer 0.32s ease-out 4 alternate;
}

.tick {
  animation: pop-in 0.35s ease-out;
}

@keyframes cheer {
  to { transform: translateY(-12px); }
}
