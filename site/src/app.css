.cafe {
  display: grid;
  /* The picture is never so wide that the controls under it would leave the window. */
  grid-template-columns: minmax(0, max(34rem, (100dvh - 18.5rem) * 1200 / 680)) 22rem;
  gap: 0 1rem;
  justify-content: center;
  padding: 0 1rem 1rem;
  outline: none;
}

.play { position: relative; overflow: clip }
main, aside { display: flex; flex-direction: column; gap: 0.75rem; min-width: 0 }

/* Scrolling to the picture leaves this much under it, which is the most that the caption and the controls take. */
.play :global(.stage) { scroll-margin-bottom: var(--under-picture) }
.cafe { --under-picture: 11rem }

@media (max-width: 58rem), (pointer: coarse) {
  .cafe { --under-picture: 16rem }
}

/* Where the picture can't shrink to leave that room, the page has to be long enough to scroll to it. */
@media (max-height: 38rem), (pointer: coarse) {
  .cafe { padding-bottom: 5rem }
}

@media (max-width: 58rem), (max-width: 72rem) and (max-height: 34.5rem) {
  .cafe { grid-template-columns: minmax(0, max(24rem, (100dvh - var(--under-picture)) * 1200 / 680)); padding-inline: 0.5rem }

  /* It's all one column, where the loupe comes straight after the controls that it helps to aim. */
  main, aside { display: contents }
  .cafe :global(:is(.play, .loupe, .goals, .count, .boundaries, .arranger)) { margin-top: 0.75rem }
  .cafe :global(:is(.goals, .count, .boundaries, .arranger)) { order: 1 }
}

/* In a short window the controls go beside the picture. A finger on that doesn't scroll, so it mustn't fill the screen. */
@media (min-width: 33rem) and (max-height: 34.5rem) {
  .cafe { --under-picture: 3.5rem; --play-width: calc((100dvh - 8rem) * 1200 / 680 + 19rem); grid-template-columns: minmax(0, var(--play-width)) }
  .play { display: grid; grid-template: "picture controls" "caption caption" / minmax(0, 1fr) 19rem; align-items: center }
  .play :global(:is(.stage, .trap-warning)) { grid-area: picture }
  .play :global(.caption) { grid-area: caption }

  @media (width > 72rem) {
    .cafe { grid-template-columns: minmax(0, var(--play-width)) 22rem }
  }
}
