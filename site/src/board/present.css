.present {
  pointer-events: none;
}

.creature {
  animation: fidget 1.3s ease-in-out infinite alternate;
}

.asleep .creature {
  animation: none;
  transform: translateY(6px);
}

.snore {
  animation: snore 1.8s ease-in-out infinite alternate;
}

@keyframes fidget {
  from { transform: translateY(1px) rotate(-2deg); }
  to { transform: translateY(-2px) rotate(2deg); }
}

@keyframes snore {
  to { transform: translate(3px, -6px); opacity: 0.45; }
}
