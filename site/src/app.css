/*
A window gets just one of three layouts for the play panel, which holds the picture, the caption and
the controls. The side panels, such as the loupe, go in a second column where there's room for it.

  Width           Over 34.5rem high    Up to 34.5rem high
  under 33rem     narrow, one column   narrow, one column
  33 to 58rem     narrow, one column   short, one column
  58 to 72rem     wide, two columns    short, one column
  over 72rem      wide, two columns    short, two columns

34.5rem is 552 pixels, just under the lowest upright phone that the page has to fit.
33rem leaves the picture 13rem beside the controls. With less, it's better off above them.
58rem is where the side column would squeeze the picture to under 33rem.
72rem leaves the picture 27rem beside both the controls and the side column, much as on a phone.

Each layout sets --play-width, and --under-picture, which is the most that the caption and the
controls take below the picture. app.stet sets --picture-ratio.
*/
.cafe {
  --side-width: 22rem;
  display: grid;
  grid-template-columns: minmax(0, var(--play-width)) var(--side-width);
  gap: 0 1rem;
  justify-content: center;
  padding: 0 1rem 1rem;
  outline: none;
}

.play { position: relative; overflow: clip }
main, aside { display: flex; flex-direction: column; gap: 0.75rem; min-width: 0 }

/* Scrolling to the picture brings what's under it into view too. */
.play :global(.stage) { scroll-margin-bottom: var(--under-picture) }

/* Wide: the picture takes the height that everything above and below it leaves, down to a playable size. */
@media (width > 58rem) and (height > 34.5rem) {
  .cafe {
    /* That's the masthead, the heading, the caption, the controls and the goals. */
    --around-picture: 18.5rem;
    --least-play-width: 34rem;
    --play-width: max(var(--least-play-width), (100dvh - var(--around-picture)) * var(--picture-ratio));
    --under-picture: 11rem;
  }

  /* Buttons are taller on a touch screen. */
  @media (pointer: coarse) {
    .cafe { --under-picture: 16rem }
  }
}

/* Narrow: the caption and the controls may wrap, and the masthead and the heading may scroll away. */
@media (width < 33rem), (width <= 58rem) and (height > 34.5rem) {
  .cafe {
    --phone-width: 24rem;
    --play-width: max(var(--phone-width), (100dvh - var(--under-picture)) * var(--picture-ratio));
    --under-picture: 16rem;
  }
}

/* Short: the controls go beside the picture. A finger on that doesn't scroll, so it mustn't fill the screen. */
@media (width >= 33rem) and (height <= 34.5rem) {
  .cafe {
    /* The controls are as wide as on the narrowest phone. */
    --controls-width: 19rem;
    --height-to-scroll-by: 8rem;
    --play-width: calc((100dvh - var(--height-to-scroll-by)) * var(--picture-ratio) + var(--controls-width));
    --under-picture: 3.5rem;
  }

  .play { display: grid; grid-template: "picture controls" "caption caption" / minmax(0, 1fr) var(--controls-width); align-items: center }
  .play :global(:is(.stage, .trap-warning)) { grid-area: picture }
  .play :global(.caption) { grid-area: caption }
  .play :global(.controls) { container: tight-controls / inline-size }
}

/* One column, where the loupe comes straight after the controls that it helps to aim. */
@media (width <= 58rem), (width <= 72rem) and (height <= 34.5rem) {
  .cafe { grid-template-columns: minmax(0, var(--play-width)); padding-inline: 0.5rem }
  main, aside { display: contents }
  .cafe :global(:is(.play, .loupe, .goals, .count, .boundaries, .arranger)) { margin-top: 0.75rem }
  .cafe :global(:is(.goals, .count, .boundaries, .arranger)) { order: 1 }
}

/* These two change no layout. Up to 40rem wide, the controls don't fit on one row even under the picture. */
@media (width <= 40rem) {
  .play :global(.controls) { container: tight-controls / inline-size }
}

/*
The page has to be long enough to scroll to all of --under-picture. It may not be on a touch screen,
or from 38rem down, where the wide layout's picture has stopped shrinking.
*/
@media (height <= 38rem), (pointer: coarse) {
  .cafe { padding-bottom: 5rem }
}
