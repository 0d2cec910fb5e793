.flame {
  transform-box: fill-box;
  transform-origin: bottom;
  animation: flicker 0.9s ease-in-out infinite alternate;
}

@keyframes flicker {
  from { transform: rotate(-7deg) scaleY(0.92); }
  to { transform: rotate(7deg) scaleY(1.08); }
}

.balloons {
  animation: sway 3.5s ease-in-out infinite alternate;
}

@keyframes sway {
  to { transform: rotate(-5deg); }
}
