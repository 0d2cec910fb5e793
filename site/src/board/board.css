.board {
  position: relative;
  container-type: inline-size;
  outline: none;
  user-select: none;
  -webkit-tap-highlight-color: transparent;
  touch-action: manipulation;
}

svg {
  display: block;
  width: 100%;
}

.go {
  position: absolute;
  inset: 43.2%;
  display: grid;
  place-content: center;
  width: 13.6%;
  height: 13.6%;
  min-height: 0;
  padding: 0;
  border: 0.4cqw solid var(--ink);
  border-radius: 50%;
  color: var(--ink);
  background: var(--gold);
  box-shadow: inset 0 -0.9cqw 0 #f0a920;
  font-size: 4.5cqw;
  font-weight: 800;
  cursor: pointer;
  animation: pop-in 0.2s ease-out;
}

.go:hover {
  background: #ffdf7e;
}
