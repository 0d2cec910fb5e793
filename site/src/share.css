label {
  margin-top: 0.6rem;
}

textarea {
  overflow-wrap: anywhere;
  resize: none;
}

/* It's last on a narrow screen, where its toast would land on it. */
@media (max-width: 40rem) {
  .share-game {
    margin-bottom: 3rem;
    scroll-margin-bottom: 4.5rem;
  }
}
