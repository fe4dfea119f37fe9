@import "stet/look";

@palette { color: #d2b273; gray: neutral }

:root {
  --font-heading: "Iowan Old Style", "Palatino Linotype", Palatino, Georgia, "Liberation Serif", serif;
  --baize: #18211b;
  --panel: #212b23;
  --rule: #3a473b;
  --brass: #d2b273;
  color-scheme: dark;
  background: var(--baize);
}

/* The dials give up a little width before the tabs and the buttons beside them would meet. */
.studio {
  display: grid;
  grid-template:
    "title views export" auto
    "controls stage stage" minmax(0, 1fr) / min(23rem, 100vw - 20rem) auto minmax(0, 1fr);
  height: 100dvh;
  background: var(--baize);
}

.studio > hgroup { grid-area: title; padding: 1rem 1.25rem 0.5rem; background: var(--panel); }
h1 { font: italic 1.7rem/1.2 var(--font-heading); }
hgroup p { font-size: 0.8125rem; }

/* The picture is as large as will fit between the dials and the zoom buttons. */
.stage {
  grid-area: stage;
  display: grid;
  place-content: center;
  margin: 0 3rem 1.25rem 1.25rem;
  padding: 0;
  container-type: size;
}

.stage:has(.player) { --player-height: 3.25rem; }

.frame {
  /* A whole number of pixels each way keeps the fine lines sharp. */
  width: round(down, min(100cqw, (100cqh - var(--player-height, 0rem)) * var(--shape)), 4px);

  /* Zoomable shrinks to fit its picture, so the canvas takes its width from the frame. */
  container-type: inline-size;

  /* In a low window the player is wider than the sheet, and has to stay clear of the zoom buttons. */
  margin-left: auto;
}

.frame .zoomable-frame { box-shadow: 0 0.5rem 2rem #0009; }
canvas { display: block; width: 100cqw; aspect-ratio: var(--shape); background: #f5edd9; }
.white canvas { background: white; }

/* The zoom buttons stand beside the sheet, so that all of its margin can be seen. */
.frame .zoomable-buttons { inset: 0 auto auto calc(100% + 0.5rem); flex-direction: column; }

.player { display: flex; gap: 1rem; align-items: center; max-width: 100cqw; height: var(--player-height); }
.player button { min-width: 6rem; }
.player input { flex: 1; min-width: 0; }

.studio button:not(.primary, .ghost, [role="tab"]) { background: var(--rule); }
.studio button:not(.primary, .ghost, [role="tab"]):hover { background: #4a5a4b; }
[role="tablist"] { grid-area: views; align-self: center; margin: 0 1.25rem; }
.export { grid-area: export; justify-content: end; align-self: center; gap: 0.25rem; padding-inline: 1.25rem; }

.controls {
  grid-area: controls;
  padding: 0.25rem 1.25rem 1rem;
  overflow-y: auto;
  font-size: 0.8125rem;
  background: var(--panel);
}

.controls > .row { gap: 0.25rem; margin-bottom: 0.6rem; }
.controls > .row > :first-child { flex: 1; }
.controls label { white-space: nowrap; font-size: inherit; font-weight: 400; }
.controls fieldset { display: grid; gap: 0; margin: 0 0 0.6rem; padding: 0; border: 0; }

.controls legend {
  width: 100%;
  margin-bottom: 0.3rem;
  padding: 0 0 0.15rem;
  border-bottom: 1px solid var(--rule);
  color: var(--brass);
  font: italic 1.1rem var(--font-heading);
}

.dial, .name {
  display: grid;
  grid-template-columns: 5rem minmax(0, 1fr) 5rem;
  gap: 0.5rem;
  align-items: center;
  min-height: 1.9rem;
}

.controls small { margin-top: 0.2rem; color: var(--muted-foreground); font-size: 0.75rem; }
.dial.off { opacity: 0.5; }
.dial input[type="range"] { width: 100%; min-width: 0; min-height: 0; height: 1.5rem; accent-color: var(--brass); }
.reading { color: var(--muted-foreground); text-align: end; white-space: nowrap; font-variant-numeric: tabular-nums; }
.name input { grid-column: 2 / -1; font: italic 1rem var(--font-heading); }
.switches { display: flex; flex-wrap: wrap; gap: 0 1.5rem; align-items: center; min-height: 2rem; }
.controls .sheet { margin-top: 0.6rem; }
.sheet select { grid-column: 2 / -1; margin-block: 0.15rem; font-size: inherit; }
.options { grid-column: 2 / -1; display: grid; grid-template-columns: 6rem auto; }
.swatches { grid-column: 2 / -1; display: flex; flex-wrap: wrap; gap: 0.4rem; }

.swatches input {
  appearance: none;
  width: 1.3rem;
  height: 1.3rem;
  margin: 0;
  border: 1px solid #fff5;
  border-radius: 50%;
  cursor: pointer;
}

.swatches input:checked { box-shadow: 0 0 0 2px var(--panel), 0 0 0 4px var(--brass); }
.swatches input:focus-visible { outline-offset: 5px; }

/* On a narrow screen, the zoom buttons and the dials go below the picture. */
@media screen and (max-width: 52rem) and (orientation: portrait), screen and (width < 41rem) {
  .studio { display: block; height: auto; }
  .stage { display: block; margin: 0; container-type: normal; }
  .frame { width: 100%; }
  .frame .zoomable-buttons { position: static; flex-direction: row; justify-content: end; padding: 0.25rem 0.5rem; }
  .player { padding-inline: 1rem; background: var(--baize); }
  .controls { padding-top: 1rem; }
  .export { justify-content: center; padding: 1rem 0.5rem; }
  .dial, .switches { min-height: 2.5rem; }
}

@media screen and (max-width: 52rem) and (orientation: portrait) {
  .studio { --tallest-plate: max(80vw, 55svh); }
  .frame { max-width: calc(var(--tallest-plate) * var(--shape)); margin-inline: auto; }
}

/* The picture stays in view while they scroll under it, if that leaves them 120px. The zoom buttons
   and the player stay with it, and take up to 6.5rem. */
@media screen and (max-width: 52rem) and (orientation: portrait) and (min-height: calc(80vw + 6.5rem + 120px)) {
  .stage { position: sticky; top: 0; z-index: 1; background: var(--baize); }
  .controls :is(input, select, button) { scroll-margin-top: calc(var(--tallest-plate) + 6.5rem); }
}

/* The paper's size and margins are set by printing.stet. */
@media print {
  :root, .studio { display: block; height: auto; background: none; color-scheme: light; }
  .studio > :not(.stage), .frame button, .player { display: none; }
  .stage { display: block; margin: 0; container-type: normal; }
  .frame { width: min(100%, 24.5cm, 24.5cm * var(--shape), 99vh * var(--shape)); margin-inline: auto; }
  .frame .zoomable-frame { box-shadow: none; }
  :focus { outline: none; }

  /* It's fixed, so that rounding can't spill it onto a second sheet or make the browser shrink it. */
  .frame.full-size { position: fixed; top: 0; left: 0; width: var(--paper-width); }

  /* The whole plate is printed, however far it's zoomed on the screen. */
  .frame * { transform: none !important; scale: none !important; translate: none !important; transition: none !important; }
}
