/* The page's frame: a stage with a wing on each side, which stack up on a narrow screen. */

:root {
  --lining: #22102b;
  --outline: #110617;
  --night: #170b1e;
  --gilt: #f6d27a;
  --chalk: #f8f0e3;
  --faint: #bfa8c9;
  --rule: #ffffff1c;
  --spotlight: radial-gradient(ellipse 72% 66% at 50% 40%, #86467a, #4a2252 58%, #22102b);
  --font-heading: "Iowan Old Style", "Palatino Linotype", Palatino, Georgia, serif;
}

body { margin: 0; background: var(--night); }

.theater {
  display: grid;
  grid-template: "left boards right" minmax(0, 1fr) / 15rem minmax(0, 1fr) 17.5rem;
  height: 100dvh;
  color: var(--chalk);
  background: var(--night);
}

.wing { display: flex; flex-direction: column; gap: 1.1rem; padding: 1.25rem; overflow-y: auto; }
.wing.left { grid-area: left; padding-inline: 0.75rem; }
.wing.right { grid-area: right; }
.run-tools + .tools { margin-top: -0.6rem; }
.sew { flex: none; align-self: start; margin-inline: 0.5rem; }

h2, h3 { font-family: var(--font-heading); letter-spacing: 0; }
h1 { margin: 0 0.5rem; font-size: 2.2rem; line-height: 1.1; color: var(--gilt); }
h1 small { display: block; font-size: 1.1rem; font-style: italic; font-weight: 400; color: var(--faint); }

.boards {
  grid-area: boards;
  position: relative;
  display: grid;
  grid-template: minmax(0, 1fr) auto / minmax(0, 1fr);
  background: var(--spotlight);
  border-inline: 1px solid var(--rule);
}

.stage {
  overflow: hidden;
  outline: none;
  cursor: grab;
  touch-action: none;
  user-select: none;
  -webkit-user-select: none;
}

.scene { display: block; width: 100%; height: 100%; }

.stick-base, .stick-tip {
  position: fixed;
  translate: -50% -50%;
  aspect-ratio: 1;
  border-radius: 50%;
  pointer-events: none;
}
.stick-base { width: 108px; border: 2px solid #fff8; background: #fff2; }
.stick-tip { width: 36px; background: #fffb; }

.prompter {
  display: flex;
  align-items: center;
  gap: 1rem;
  height: 4rem;
  padding: 0 1.25rem;
  background: #110617b0;
}
.prompter.over { visibility: hidden; }
.prompter p { display: grid; flex: 1; margin: 0; line-height: 1.35; }
.prompter strong { color: var(--gilt); }
.prompter span { font-size: 0.9rem; }

.pedal {
  height: 2.75rem;
  padding-inline: 1.5rem;
  border: 0;
  border-radius: 2rem;
  font-size: 1rem;
  font-weight: 700;
  color: #2a0d08;
  background: #ff8a57;
  box-shadow: 0 4px 0 #a83a16;
  touch-action: none;
  user-select: none;
  -webkit-user-select: none;
}
.pedal:active { translate: 0 3px; box-shadow: 0 1px 0 #a83a16; }

/* Each layout gives messages a corner that Dig in, Undo, Restart and Pause never scroll into. A pile
   that outgrows it scrolls. Only !important overrides the widget's own limit on its height. */
.toasts {
  --toasts-inset: 0.25rem auto auto 15.75rem;
  width: min(16rem, 100vw - 26rem);
  overflow-y: auto;
}

.with-touch { display: none; }

@media (pointer: coarse) {
  .with-keys { display: none; }
  .with-touch { display: revert; }
  .pedal { height: 3.5rem; }
}

/* The wardrobe goes under the stage first, and then everything stacks. */
@media (max-width: 68rem) {
  .theater {
    grid-template: "boards right" 100dvh "left left" auto / minmax(0, 1fr) 17.5rem;
    height: auto;
  }
  .toasts { --toasts-inset: 0.25rem auto auto 0.75rem; }
}

/* On a phone that's held sideways, the wing starts with what a run needs. It scrolls with the page,
   so that whatever brings the stage back into view brings that too. */
@media (max-height: 32rem) and (orientation: landscape) {
  .theater {
    grid-template: "boards right" 100dvh "left right" auto / minmax(0, 1fr) 17.5rem;
    height: auto;
  }
  .wing.right { gap: 0.6rem; padding: 0.5rem 0.75rem; overflow: visible; }
  .wing.right > .run-tools { order: -3; }
  .wing.right > .scoreboard { order: -2; }
  .wing.right > .run-tools + .tools { order: -1; margin: 0; }
  .prompter { gap: 0.5rem; height: 4.5rem; padding-inline: 0.75rem; font-size: 0.8rem; }
  .prompter p { line-height: 1.2; }
  .prompter span { font-size: 0.75rem; }
  .toasts { --toasts-inset: auto 0.75rem 0.75rem auto; width: 16rem; max-height: calc(100dvh - 7.5rem) !important; }
}

/* On an upright phone, the first four rows share one screen, and the stage has what the others leave. */
@media (max-width: 48rem) and (orientation: portrait) {
  .theater { grid-template: "title" auto "score" auto "boards" 1fr "run" auto / minmax(0, 1fr); }
  .theater::before { content: ""; grid-area: title / 1 / run; height: min(100svh, 137vw + 15.5rem); }
  .wing { display: contents; }
  h1 { grid-area: title; margin: 0.5rem 1rem 0; font-size: 1.1rem; }
  h1 small { display: inline; }
  .wing.right > * { order: 2; margin: 1rem 1rem 0; }
  .wing.right > .scoreboard { grid-area: score; margin: 0.25rem 1rem 0.4rem; }
  .wing.right > .run-tools { grid-area: run; margin-block: 0.5rem; }
  .wing.right > .run-tools + .tools { order: 1; margin-top: 0; }
  .sew { order: 3; margin: 1.5rem 1rem 0; }
  .wardrobe { order: 3; margin: 1rem 0.5rem; }
  .boards { contain: size; border: 0; }
  .stage { scroll-margin-top: 100svh; }
  .prompter { height: 5.5rem; padding-inline: 1rem; font-size: 0.95rem; }
  .toasts { --toasts-inset: 6.75rem auto auto 0.5rem; width: min(100vw - 9rem, 22rem); max-height: 180px !important; }

  /* The row of buttons is as wide as the screen, so messages drop below it once there's room. */
  .scrolled .toasts { --toasts-inset: auto auto 0.5rem 0.5rem; }
}
