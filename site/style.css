@import "stet/look";

@palette { color: #c9356b }

:root {
  --radius: 0.9rem;
  --font-sans: ui-rounded, "SF Pro Rounded", Nunito, "Varela Round", "Trebuchet MS", system-ui, sans-serif;
  --font-heading: var(--font-sans);
  --ink: #35244a;
  --cream: #fff8ea;
  --gold: #ffcf4a;
}

.room {
  --wall: #8a2f66;
  --wall-edge: #4a1747;
  --trim: #ffa9c0;
  min-height: 100dvh;
  color: var(--cream);
  background: radial-gradient(circle at 38% 52%, var(--wall) 25%, var(--wall-edge) 95%);
}

@keyframes pop-in {
  from { scale: 0.2; opacity: 0; }
  70% { scale: 1.12; opacity: 1; }
}

@media (prefers-reduced-motion: reduce) {
  * { animation: none !important; }
}
