.tip {
  margin: 0.2rem 0 0;
}
