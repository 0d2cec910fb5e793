.scrap {
  opacity: 0;
  transform-box: fill-box;
  transform-origin: center;
  animation: burst 1.8s cubic-bezier(0.15, 0.7, 0.3, 1);
}

@keyframes burst {
  0%, 55% { opacity: 1; }
  to { transform: translateY(-390px) rotate(620deg); }
}
