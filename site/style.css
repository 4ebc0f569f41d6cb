@import "stet/look";

@palette { color: #8a3b24; gray: warm }

:root {
  --paper: #f8efd8;
  --ink: #3d2c1e;
  --radius: 3px;
  --font-size: 15px;
  --font-sans: "Iowan Old Style", "Palatino Linotype", Palatino, Georgia, serif;
  --font-heading: var(--font-sans);
}

html, body { height: 100%; overflow: hidden; background: #f3e7c8; }
canvas { position: fixed; inset: 0; width: 100%; height: 100%; touch-action: none; cursor: crosshair; outline-offset: -3px; }

/* This marks where a key would use the tool. It's over the canvas, so a saved picture doesn't have it. */
.sight { display: none; position: fixed; inset: 0; width: 14px; height: 14px; margin: auto; pointer-events: none; }
canvas:focus-visible + .sight { display: block; border: 2px solid var(--ink); border-radius: 50%; outline: 2px solid var(--paper); }

/* The panels sit in a grid over the canvas, which shows between them. */
main {
  display: grid;
  grid-template:
    "cartouche tools    actions" auto
    "cartouche hint     card" 1fr
    "timeline  timeline timeline" auto / 17rem 1fr 17rem;
  place-items: start center;
  gap: 0.6rem;
  height: 100dvh;
  padding: 0.75rem;
  color: var(--ink);
}

.panel {
  position: relative;
  padding: 0.3rem;
  border: 3px double #6b5238;
  background: var(--paper);
  box-shadow: 0 2px 10px #3d2c1e40;
}

.panel button[aria-pressed="true"] { color: var(--paper); background: var(--ink); }
.panel button svg { color: inherit; }
.tools { grid-area: tools; display: flex; align-items: center; }

.actions { grid-area: actions; display: flex; flex-wrap: wrap; justify-self: end; }

.hint {
  grid-area: hint;
  position: relative;
  padding: 0.3rem 1rem;
  border-radius: 1rem;
  color: var(--paper);
  background: #3d2c1ed9;
  font-style: italic;
  text-align: center;
  pointer-events: none;
}

/* Once there's a town to look at, a hint gets out of the way. */
.hint.brief { animation: fade 1s 7s forwards; }
@keyframes fade { to { opacity: 0; } }

.opening { grid-area: hint; display: flex; align-items: center; gap: 0.7rem; padding: 0.4rem 0.9rem; font-style: italic; }
.opening p { margin: 0; }

/* A warning heads the cartouche, whose contents scroll below it. */
.trouble { margin: 0; padding: 0.3rem 0.5rem; color: var(--paper); background: #8a3b24; font-size: 0.85rem; line-height: 1.3; }

/* Notices and dialogs stop short of it. The list of notices sets its own height inline. */
:root:has(.trouble) .toasts { max-height: calc(100dvh - 11rem) !important; }
:root:has(.trouble) dialog { top: 5rem; max-height: calc(100dvh - 6rem); }

.cartouche { grid-area: cartouche; display: flex; flex-direction: column; width: 100%; max-height: 100%; padding: 0; overflow: hidden; }
.cartouche .contents { padding: 0.6rem 0.9rem; overflow: auto; }
.cartouche h1 { display: flex; justify-content: space-between; font-size: 1.35rem; font-variant: small-caps; }
.cartouche h1 span { color: var(--primary-text); font-variant-numeric: lining-nums tabular-nums; }
.subtitle { margin: 0.1rem 0 0; font-style: italic; }

.ledger { display: block; margin: 0.5rem 0; font-size: 0.9rem; font-variant-numeric: lining-nums tabular-nums; }
.ledger div { display: flex; justify-content: space-between; }
.ledger div:last-child { border-top: 1px solid; font-weight: bold; }
.ledger dt, .ledger dd { margin: 0; color: inherit; font: inherit; }

.chronicle { padding: 0; border: 0; font-size: 0.82rem; }
.chronicle summary { min-height: 0; padding: 0.1rem 0; font-variant: small-caps; }
.chronicle ol { max-height: 7.5rem; margin: 0; padding: 0; overflow: auto; }
.chronicle li { display: flex; gap: 0.5rem; margin: 0.2rem 0; line-height: 1.3; }

.place { grid-area: card; width: 100%; padding: 0.6rem 0.9rem; }
.place button { position: absolute; top: 0.3rem; right: 0.3rem; }
.place h2 { margin: 0 1.5rem 0 0; font-size: 1.1rem; }
.place p { margin: 0.3rem 0 0; font-size: 0.9rem; }
.place .address { margin: 0; color: var(--primary-text); font-variant: small-caps; }

.timeline {
  grid-area: timeline;
  display: flex;
  align-items: center;
  gap: 0.6rem;
  width: min(100%, 64rem);
  padding: 0.4rem 0.7rem;
}

.speeds { display: flex; }
.years { flex: 1; min-width: 0; }
.years input { display: block; width: 100%; height: 1.2rem; min-height: 0; margin: 0; accent-color: var(--ink); }
.years ol { display: flex; gap: 2px; margin: 0; padding: 0 0.5rem; list-style: none; }
.years li { flex-basis: 0; min-width: 0; border-top: 6px solid; font-size: 0.75rem; line-height: 1.3; text-align: center; }
.years li:not(.current) { color: #7a654d; }

.toasts { --toasts-inset: auto 1rem 6rem auto; }
.toast, dialog { color: var(--ink); background: var(--paper); }

dialog h2:focus { outline: none; }
dialog footer { display: flex; align-items: center; justify-content: space-between; }

.library { border: 3px double #6b5238; }
.library h2 { font-variant: small-caps; }
.library ul { max-height: 55dvh; overflow: auto; }
.library li { gap: 0.3rem; padding: 0.2rem; border-color: #6b523840; }
.library footer { justify-content: end; }
.entry { display: flex; flex: 1; flex-wrap: wrap; align-items: baseline; gap: 0 0.6rem; min-width: 0; padding: 0.5rem; }
.entry:hover { background: #3d2c1e14; }
.entry[aria-current="true"] { color: var(--paper); background: var(--ink); }
.entry b { flex: 1; font-size: 1.05rem; font-variant: small-caps; }
.entry span { font-variant-numeric: lining-nums tabular-nums; }
.entry i { flex-basis: 100%; font-size: 0.85rem; }

/* With their labels beside their icons, the tools would push the right-hand panels out of the window. */
@media (max-width: 72rem) {
  .tools button:not(.icon) { flex-direction: column; gap: 0; height: auto; padding: 0.3rem 0.7rem; font-size: 0.8rem; }
}

@media (max-width: 62rem) {
  main {
    grid-template:
      "cartouche actions" auto
      "card      card" minmax(0, 1fr)
      "hint      hint" auto
      "tools     tools" auto
      "timeline  timeline" auto / minmax(0, 17rem) 1fr;
    gap: 0.35rem;
    padding: 0.4rem;
  }

  .trouble { padding-block: 0.2rem; font-size: 0.8rem; }
  .cartouche .contents { padding: 0.3rem 0.6rem; font-size: 0.85rem; }
  .cartouche h1 { font-size: 1.15rem; }
  .ledger { margin: 0.2rem 0; font-size: 0.8rem; line-height: 1.3; }
  .chronicle ol { max-height: 2.4rem; }
  .actions { display: grid; grid-template-columns: auto auto; }
  .place { align-self: end; max-width: 24rem; max-height: 100%; overflow: auto; }
  .hint { font-size: 0.85rem; }
  .timeline { flex-wrap: wrap; justify-content: space-between; gap: 0.2rem; }
  .years { order: 1; flex-basis: 100%; }
  .years li { font-size: 0.62rem; }
}

/* A phone on its side has no room to stack the panels. */
@media (min-width: 34rem) and (max-width: 62rem) and (max-height: 34rem) {
  main {
    grid-template:
      "cartouche actions" auto
      "cartouche card" minmax(0, 1fr)
      "hint      tools" auto
      "timeline  timeline" auto / minmax(0, 17rem) 1fr;
  }

  .actions { display: flex; flex-wrap: nowrap; }
  .tools, .place { justify-self: end; }
}
