/* The workshop fills the window, and is laid out as the theater is. */

:root:has(.workshop) { overflow: hidden; }

dialog.workshop {
  display: grid;
  grid-template: minmax(0, 1fr) / 15rem minmax(0, 1fr) 17.5rem;
  gap: 0;
  inset: 0;
  width: 100%;
  max-width: none;
  height: 100dvh;
  max-height: none;
  margin: 0;
  padding: 0;
  border: 0;
  border-radius: 0;
  color: var(--chalk);
  background: var(--night);
}
.workshop > * { margin: 0; }

.bench { display: flex; flex-direction: column; gap: 1.1rem; padding: 1.25rem; overflow-y: auto; }
.bench > * + section { padding-top: 1.1rem; border-top: 1px solid var(--rule); }
.bench header { display: flex; flex-wrap: wrap; align-items: center; justify-content: space-between; gap: 0.5rem; }
.bench h2 { margin: 0; font-size: 1.4rem; color: var(--gilt); outline: none; }
.bench p { margin: 0; font-size: 0.85rem; line-height: 1.35; color: var(--faint); }
.bench h3 small { font: 400 0.8rem var(--font-sans); color: var(--faint); }

.cuts, .bolts { display: grid; grid-template-columns: repeat(3, minmax(0, 1fr)); gap: 0.5rem 0.3rem; }
.cuts :is(h3, p), .bolts h3 { grid-column: 1 / -1; }

.bolt { display: grid; justify-items: center; gap: 0.2rem; padding: 0.45rem 0 0.3rem; border-radius: 0.6rem; font-size: 0.8rem; }
.bolt svg { width: auto; height: 3.5rem; }
.bolt:hover { background: #ffffff12; }
.bolt[aria-pressed="true"] { color: var(--gilt); background: #4a2252; box-shadow: inset 0 0 0 2px var(--gilt); }

.fitting {
  display: grid;
  grid-template: minmax(0, 1fr) auto / minmax(0, 1fr);
  background: var(--spotlight);
  border-inline: 1px solid var(--rule);
}
.fitting > p { display: grid; align-content: center; min-height: 4rem; margin: 0; padding: 0.4rem 1.25rem; line-height: 1.35; background: #110617b0; }
.fitting strong { color: var(--gilt); }
.fitting span { font-size: 0.9rem; }

/* The diamonds have a drawing of their own, over the rink, so that a finger elsewhere can scroll.
   views/easel.stet sizes and places both, by the frame. */
.mirror { container-type: size; display: grid; place-items: center; overflow: hidden; }
.dummy { position: relative; }
.dummy > svg { display: block; width: 100%; max-width: none; overflow: visible; }
.dummy > .easel {
  position: absolute;
  cursor: crosshair;
  touch-action: none;
  user-select: none;
  -webkit-user-select: none;
  -webkit-tap-highlight-color: transparent;
}
.easel, .easel > g { outline: none; }
.cursor { visibility: hidden; pointer-events: none; }
.easel:has(:focus-visible) .cursor { visibility: visible; }

/* The start and its report keep their room, so that Hang it doesn't move. */
.slipping, .hanging, .hung { display: grid; gap: 0.6rem; outline: none; }
.bench label { font: 600 1.05rem var(--font-heading); color: var(--gilt); }
.bench label strong { font-family: var(--font-sans); color: var(--chalk); }
.bench input { min-width: 0; font-family: var(--font-sans); font-weight: 400; }
.hanging input { border-color: #7a5a88; background: var(--lining); }
.start { justify-self: center; width: min(100%, 13rem); border-radius: 6%; background: var(--lining); }
.start svg { display: block; width: 100%; }
.start .swatch { opacity: 0.2; }
.slipping p { min-height: 3lh; }
.bench .trouble { color: #ffb3b8; }
.hanging { scroll-margin-bottom: 1rem; }
.hanging .small { justify-self: start; }

.hung > div { display: grid; grid-template-columns: 2.25rem minmax(0, 1fr) auto; gap: 0.5rem; align-items: center; line-height: 1.2; }

/* A tablet, or a phone on its side, has only just room for the coat between the benches. */
@media (max-width: 60rem) {
  dialog.workshop { grid-template-columns: 13rem minmax(0, 1fr) 14rem; }
  .bench { gap: 0.6rem; padding: 0.75rem; }
  .bench > * + section { padding-top: 0.6rem; }
  .bench h2 { font-size: 1.2rem; }
  .bolt svg { height: 2.4rem; }
}

@media (max-height: 28rem) { .fitting > p { display: none; } }
