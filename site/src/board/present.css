.present {
  pointer-events: none;
}

.creature {
  animation: fidget 1.3s ease-in-out infinite alternate;
}

.asleep .creature {
  animation: none;
  transform: translateY(6px);
}

.loose .creature {
  animation: scamper 0.13s ease-in-out infinite alternate;
}

.dust {
  fill: #e2cfb4;
  animation: drift 0.39s linear infinite;
}

.snore {
  animation: snore 1.8s ease-in-out infinite alternate;
}

@keyframes fidget {
  from { transform: translateY(1px) rotate(-2deg); }
  to { transform: translateY(-2px) rotate(2deg); }
}

@keyframes scamper {
  from { transform: rotate(5deg); }
  to { transform: translateY(-8px) rotate(-6deg); }
}

@keyframes drift {
  to { transform: translate(-46px, -8px); opacity: 0; }
}

@keyframes snore {
  to { transform: translate(3px, -6px); opacity: 0.45; }
}
