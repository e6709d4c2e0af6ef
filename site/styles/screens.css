/* How the layout changes as the screen gets smaller, and where each layout puts the messages.

   Messages (.toasts) go in a corner that Dig in, Undo, Restart and Pause never scroll into, and a
   pile that outgrows it scrolls. Only !important overrides the widget's own limit on its height. */

/* Unless it's a phone, that's the stage's top left corner. */
.toasts {
  --toasts-inset: 0.25rem auto auto calc(var(--left-wing) + 0.75rem);
  width: min(16rem, 100vw - 26rem);
  overflow-y: auto;
}

/* On a tablet, the wardrobe goes under the stage. */
@media (max-width: 68rem) {
  .theater {
    --left-wing: 0rem;
    grid-template: "boards right" 100dvh "left left" auto / minmax(0, 1fr) 17.5rem;
    height: auto;
  }
}

/* A phone, held either way. */
@media (max-width: 48rem) and (orientation: portrait), (max-height: 32rem) and (orientation: landscape) {
  .scoreboard { grid-template-columns: 1fr auto; gap: 0; align-items: center; }
  .scoreboard h2 { grid-column: 1 / -1; font-size: 1rem; }
  .scoreboard dl { gap: 0.75rem; }
  .wing.right > .run-tools { grid-template-columns: repeat(3, 1fr); padding: 0; border: 0; }
  .run-tools button { grid-column: auto; }

  /* The other tools come first after what a run needs. */
  .wing.right > .other-tools { order: -1; margin-top: 0; }

  /* Sideways, the wing starts with what a run needs. It scrolls with the page, so that whatever
     brings the stage back into view brings that too. */
  @media (orientation: landscape) {
    .theater {
      grid-template: "boards right" 100dvh "left right" auto / minmax(0, 1fr) 17.5rem;
      height: auto;
    }
    .wing.right { gap: 0.6rem; padding: 0.5rem 0.75rem; overflow: visible; }
    .wing.right > .run-tools { order: -3; gap: 0.3rem; }
    .wing.right > .scoreboard { order: -2; }
    .run-tools button { gap: 0.2rem; padding-inline: 0.2rem; font-size: 0.85rem; }
    .clock { font-size: 1.75rem; }
    .prompter { gap: 0.5rem; height: 4.5rem; padding-inline: 0.75rem; font-size: 0.8rem; }
    .prompter p { line-height: 1.2; }
    .prompter span { font-size: 0.75rem; }

    /* The name is under the clock, so that however many lines it takes, it pushes nothing that's needed. */
    .scoreboard h2 { order: 1; }

    /* Messages are at the foot of the wing, and stop short of the buttons at its top. */
    .toasts { --toasts-inset: auto 0.75rem 0.75rem auto; width: 16rem; max-height: calc(100dvh - 7.5rem) !important; }
  }

  /* Upright, the first four rows share one screen, and the stage has what the others leave. */
  @media (orientation: portrait) {
    .theater { grid-template: "title" auto "score" auto "boards" 1fr "run" auto / minmax(0, 1fr); }

    /* On a tall phone they take only what the picture can fill, and 15.5rem for the text and buttons. */
    .theater::before {
      content: "";
      grid-area: title / 1 / run;
      height: min(100svh, var(--frame-height-at-full-width) + 15.5rem);
    }

    .wing { display: contents; }
    h1 { grid-area: title; margin: 0.5rem 1rem 0; font-size: 1.1rem; }
    h1 small { display: inline; }
    .wing.right > * { margin: 1rem 1rem 0; }
    .wing.right > .scoreboard { grid-area: score; margin: 0.25rem 1rem 0.4rem; }
    .wing.right > .run-tools { grid-area: run; margin-block: 0.5rem; }
    .run-tools button { gap: 0.3rem; font-size: min(1rem, 4.4vw); }
    .clock { font-size: 2rem; }
    .sew { margin: 1.5rem 1rem 0; }
    .wardrobe { margin: 1rem 0.5rem; }
    .boards { contain: size; border: 0; }
    .prompter { height: 5.5rem; padding-inline: 1rem; font-size: 0.95rem; }
    .curtain-call { inset: auto 0.5rem 0; padding: 0.75rem 0.5rem; }
    .curtain-call button { padding-inline: 0.6rem; }

    /* A run scrolls the stage into view. With a screen's margin, that goes to the top of the page, so
       the clock comes too, however many lines the name takes. */
    .stage { scroll-margin-top: 100svh; }

    /* The row of buttons is as wide as the screen. So messages start above it, and drop below it once
       the page has scrolled far enough. views/messages.stet has the pile's height, and says when. */
    .toasts { --toasts-inset: 6.75rem auto auto 0.5rem; width: min(100vw - 9rem, 22rem); max-height: var(--tallest-pile) !important; }
    .toasts.scrolled { --toasts-inset: auto auto 0.5rem 0.5rem; }

    /* The workshop stacks up too. */
    dialog.workshop { display: block; overflow-y: auto; }
    .bench { padding: 1rem; overflow: visible; }
    .paints { display: grid; grid-template-columns: 1fr 1fr; gap: 0.6rem 0.75rem; padding-block: 0.6rem; }
    .paints > section { padding: 0; border: 0; }
    .paints header, .cuts { grid-column: 1 / -1; }
    .cuts { grid-template-columns: auto repeat(3, minmax(0, 1fr)); align-items: center; gap: 0.2rem 0.3rem; }
    .cuts h3 { grid-column: auto; margin-right: 0.5rem; }
    .bolts { gap: 0.2rem 0; }
    .bolt { font-size: 0.7rem; }
    .start { width: 15rem; }
    .fitting { grid-template-rows: min(var(--frame-height-at-full-width), 85svh) auto; border: 0; }
    .fitting > p { padding-inline: 1rem; }
  }
}

/* In the workshop on a tablet, the corner that messages have on the stage would be over Leave. */
@media (min-width: 48rem) { .toasts.sewing { --toasts-inset: auto 0.75rem 0.75rem auto; } }
