/* What's in the wings, and the card that ends a run. */

h3 { margin: 0; font-size: 1.05rem; color: var(--gilt); }

.scoreboard { display: grid; gap: 0.25rem; }
.scoreboard h2 { margin: 0; font-size: 1.4rem; color: var(--gilt); }
.scoreboard dl { display: flex; gap: 1.75rem; margin: 0; }
.scoreboard dt { font-size: 0.8rem; color: var(--faint); }
.scoreboard dd { margin: 0; font-size: 1.35rem; font-weight: 600; line-height: 1.2; }
.clock { margin: 0; font-size: 3rem; font-weight: 700; line-height: 1.1; font-variant-numeric: tabular-nums; }

.wing.right > section + section:where(:not(.other-tools)) { padding-top: 1.1rem; border-top: 1px solid var(--rule); }

.goal { display: grid; grid-template-columns: 6.5rem 1fr; gap: 0.8rem; align-items: center; }
.goal p { margin: 0.2rem 0 0; font-size: 0.8rem; line-height: 1.35; color: var(--faint); }

button:where(:not(.primary, .danger, .plain, .pedal)) { border-color: transparent; color: var(--chalk); background: #3a1c47; }
button:where(:not(.primary, .danger, .plain, .pedal):enabled:hover) { background: #502762; }

.tools { display: grid; grid-template-columns: repeat(2, minmax(0, 1fr)); gap: 0.5rem; }
.tools button { padding-inline: 0.4rem; }

/* The other tools follow the run's own as one block of buttons, with no line between. */
.other-tools { margin-top: -0.6rem; }

/* Quick taps on Undo, or a second finger, mustn't zoom the page. */
.undo { grid-column: 1 / -1; touch-action: pan-y; }

/* A player's name for a coat shows just as it was typed, however wide that is. */
bdi { white-space: break-spaces; overflow-wrap: anywhere; }

.sewn-coat { display: flex; flex-wrap: wrap; gap: 0.35rem; }

.rivals { display: grid; gap: 0.6rem; }
.rivals > button { justify-self: start; }
.choices { display: flex; flex-wrap: wrap; gap: 0.35rem; }
button[aria-pressed="true"] { color: #0d2f3d; background: #b9f4ff; }
.ghost-progress { display: grid; grid-template-columns: 4rem 1fr; gap: 0.8rem; align-items: center; }
.ghost-progress p { display: grid; margin: 0; }
.ghost-progress span { font-size: 0.85rem; color: var(--faint); }

.wardrobe { display: grid; grid-template-columns: repeat(auto-fill, minmax(10.5rem, 1fr)); gap: 0.2rem; }
.hanger {
  display: grid;
  grid-template: auto auto / 3rem 1fr;
  gap: 0 0.7rem;
  align-items: center;
  padding: 0.4rem 0.5rem;
  border-radius: 0.6rem;
  text-align: start;
}
.hanger:hover { background: #ffffff12; }
.hanger[aria-current="true"] { background: #4a2252; box-shadow: inset 0 0 0 1px var(--gilt); }
.hanger .swatch { grid-row: span 2; width: 3rem; height: 3rem; }
.hanger .name { align-self: end; font-weight: 600; }
.hanger small { align-self: start; color: var(--faint); }

.sewn-hanger { display: grid; }
.sewn-hanger > * { grid-area: 1 / 1; }
.sewn-hanger .name { margin-right: 1.5rem; line-height: 1.2; }
.take-down { place-self: start end; display: grid; place-items: center; width: 2.25rem; height: 2.25rem; border-radius: 0.6rem; color: var(--faint); }
.take-down:hover { color: var(--chalk); background: #ffffff1c; }
.wardrobe, .sewn-coat { outline: none; }

.stars { color: var(--gilt); }

.curtain-call {
  position: absolute;
  inset: auto 0.75rem 0.75rem;
  display: grid;
  gap: 0.6rem;
  max-width: 34rem;
  margin-inline: auto;
  padding: 1rem 1.25rem;
  border: 1px solid var(--gilt);
  border-radius: 1rem;
  outline: none;
  text-align: center;
  background: #1b0c23;
  box-shadow: 0 1rem 3rem #000a;
  animation: rise 0.5s 0.5s backwards;
}
.curtain-call h2 { margin: 0; font-size: 1.7rem; color: var(--gilt); }
.curtain-call p { margin: 0; }
.curtain-call footer { display: flex; flex-wrap: wrap; justify-content: center; gap: 0.5rem; }

.feats { display: flex; flex-wrap: wrap; justify-content: center; gap: 0 1.1rem; margin: 0; padding: 0; list-style: none; }
.feats li { margin: 0; color: var(--faint); }
.feats .earned { color: var(--gilt); font-weight: 600; }

.new-best {
  position: absolute;
  inset: -0.8rem 1rem auto auto;
  padding: 0.15rem 0.7rem;
  border-radius: 1rem;
  rotate: 4deg;
  font-weight: 700;
  color: #fff;
  background: #c81f3e;
}

/* It's hidden at first, so that a last tap of the pedal doesn't land on one of its buttons. */
@keyframes rise { from { opacity: 0; translate: 0 1.5rem; pointer-events: none; } }

dialog.help, dialog.confirm { border: 1px solid var(--gilt); color: var(--chalk); background: #1b0c23; }
dialog.confirm { overflow-wrap: anywhere; }
dialog.help { width: 40rem; }
.help h2 { font-size: 1.6rem; outline: none; }
.help h2, .help strong { color: var(--gilt); }
.help li + li { margin-top: 0.4rem; }
.fabrics { display: grid; grid-template-columns: 1fr 1fr; gap: 1.25rem; }
.fabrics svg { height: 3.5rem; }
.fabrics p { margin: 0.3rem 0 0; font-size: 0.9rem; }
