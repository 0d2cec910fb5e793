label {
  margin-top: 0.6rem;
}

textarea {
  overflow-wrap: anywhere;
  resize: none;
}
