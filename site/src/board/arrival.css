.tag-key {
  display: flex;
  gap: 0.7rem;
  align-items: center;
}

svg {
  flex: none;
  width: 2.8rem;
}

small {
  color: inherit;
  line-height: 1.3;
}
