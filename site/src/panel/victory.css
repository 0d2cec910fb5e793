.victory {
  text-align: center;
}

.earned {
  width: 9rem;
  margin: 0 auto 0.3rem;
  animation: pop-in 0.5s ease-out;
}
