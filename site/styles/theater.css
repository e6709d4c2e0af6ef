/* The page's frame: a stage with a wing on each side. screens.css rearranges it for smaller screens. */

:root {
  --lining: #22102b;
  --outline: #110617;
  --night: #170b1e;
  --gilt: #f6d27a;
  --chalk: #f8f0e3;
  --faint: #bfa8c9;
  --rule: #ffffff1c;
  --spotlight: radial-gradient(ellipse 72% 66% at 50% 40%, #86467a, #4a2252 58%, #22102b);
  --font-heading: "Iowan Old Style", "Palatino Linotype", Palatino, Georgia, serif;
}

body { margin: 0; background: var(--night); }

.theater {
  --left-wing: 15rem;
  display: grid;
  grid-template: "left boards right" minmax(0, 1fr) / var(--left-wing) minmax(0, 1fr) 17.5rem;
  height: 100dvh;
  color: var(--chalk);
  background: var(--night);
}

.wing { display: flex; flex-direction: column; gap: 1.1rem; padding: 1.25rem; overflow-y: auto; }
.wing.left { grid-area: left; padding-inline: 0.75rem; }
.wing.right { grid-area: right; }
.sew { flex: none; align-self: start; margin-inline: 0.5rem; }

h2, h3 { font-family: var(--font-heading); letter-spacing: 0; }
h1 { margin: 0 0.5rem; font-size: 2.2rem; line-height: 1.1; color: var(--gilt); }
h1 small { display: block; font-size: 1.1rem; font-style: italic; font-weight: 400; color: var(--faint); }

.boards {
  grid-area: boards;
  position: relative;
  display: grid;
  grid-template: minmax(0, 1fr) auto / minmax(0, 1fr);
  background: var(--spotlight);
  border-inline: 1px solid var(--rule);
}

.stage {
  overflow: hidden;
  outline: none;
  cursor: grab;
  touch-action: none;
  user-select: none;
  -webkit-user-select: none;
}

.scene { display: block; width: 100%; height: 100%; }

.stick-base, .stick-tip {
  position: fixed;
  translate: -50% -50%;
  aspect-ratio: 1;
  border-radius: 50%;
  pointer-events: none;
}
.stick-base { width: 108px; border: 2px solid #fff8; background: #fff2; }
.stick-tip { width: 36px; background: #fffb; }

.prompter {
  display: flex;
  align-items: center;
  gap: 1rem;
  height: 4rem;
  padding: 0 1.25rem;
  background: #110617b0;
}
.prompter.over { visibility: hidden; }
.prompter p { display: grid; flex: 1; margin: 0; line-height: 1.35; }
.prompter strong { color: var(--gilt); }
.prompter span { font-size: 0.9rem; }

.pedal {
  height: 2.75rem;
  padding-inline: 1.5rem;
  border: 0;
  border-radius: 2rem;
  font-size: 1rem;
  font-weight: 700;
  color: #2a0d08;
  background: #ff8a57;
  box-shadow: 0 4px 0 #a83a16;
  touch-action: none;
  user-select: none;
  -webkit-user-select: none;
}
.pedal:active { translate: 0 3px; box-shadow: 0 1px 0 #a83a16; }

.with-touch { display: none; }

@media (pointer: coarse) {
  .with-keys { display: none; }
  .with-touch { display: revert; }
  .pedal { height: 3.5rem; }
}
