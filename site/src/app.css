.cafe {
  display: grid;
  /* The picture is never so wide that the controls under it would leave the window. */
  grid-template-columns: minmax(0, max(34rem, (100dvh - 18.5rem) * 1200 / 680)) 22rem;
  gap: 0 1rem;
  justify-content: center;
  padding: 0 1rem 1rem;
  outline: none;
}

.play { position: relative }
main, aside { display: flex; flex-direction: column; gap: 0.75rem; min-width: 0 }

@media (max-width: 58rem) {
  /* A finger on the picture doesn't scroll, so on a phone that's sideways it mustn't fill the screen. */
  .cafe { grid-template-columns: minmax(0, max(24rem, (100dvh - 7rem) * 1200 / 680)); padding-inline: 0.5rem }

  /* It's all one column, where the loupe comes straight after the controls that it helps to aim. */
  main, aside { display: contents }
  .cafe :global(:is(.play, .loupe, .goals, .count, .boundaries, .arranger)) { margin-top: 0.75rem }
  .cafe :global(:is(.goals, .count, .boundaries, .arranger)) { order: 1 }
}
