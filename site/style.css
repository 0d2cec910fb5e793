@import "stet/look";

@palette { color: #c9356b }

:root {
  --radius: 0.9rem;
  --font-sans: ui-rounded, "SF Pro Rounded", Nunito, "Varela Round", "Trebuchet MS", system-ui, sans-serif;
  --font-heading: var(--font-sans);
  --ink: #35244a;
  --cream: #fff8ea;
  --gold: #ffcf4a;
}

/* Each time of day has its own colors. */
.tea_time {
  --wall: #8a2f66;
  --wall-edge: #4a1747;
  --trim: #ffa9c0;
}

.nap_time {
  --wall: #1d7479;
  --wall-edge: #123c4d;
  --trim: #9be3c9;
}

.bedtime {
  --wall: #383c8f;
  --wall-edge: #14153a;
  --trim: #bcb8ff;
}

.room {
  min-height: 100dvh;
  color: var(--cream);
  background: radial-gradient(circle at 38% 52%, var(--wall) 25%, var(--wall-edge) 95%);
}

/* The planner's bar mustn't cover a control that takes the focus. */
:root:has(.verdict-bar) {
  scroll-padding-bottom: 4.75rem;
}

/* A button that sits straight on the wall, and not on a card. */
.on-wall {
  border: none;
  color: var(--cream);
  background: #ffffff24;
  box-shadow: none;
}

.on-wall:hover:enabled {
  background: #ffffff40;
}

.on-wall:focus-visible {
  outline-color: var(--gold);
}

/* A host's title keeps its spaces, and stays in its box whatever is in it. */
.as-typed {
  overflow: clip;
  overflow-wrap: anywhere;
  white-space: pre-wrap;
}

.toast {
  border: none;
  color: var(--ink);
  background: var(--gold);
  font-weight: 700;
}

@keyframes pop-in {
  from { scale: 0.2; opacity: 0; }
  70% { scale: 1.12; opacity: 1; }
}

@media (prefers-reduced-motion: reduce) {
  * { animation: none !important; }
}
