@import "stet/look";

@palette { color: #35648f }

:root {
  --font-heading: "Iowan Old Style", Palatino, Georgia, serif;
  --paper: #fbf7ec;
  --ink: #1f3a52;
}

body { margin: 0; }

main {
  display: grid;
  grid-template: minmax(14rem, 1fr) auto / minmax(0, 1fr);
  height: 100dvh;
  color: var(--ink);
}

.yard {
  position: relative;
  background: #86b45e;
}

canvas {
  position: absolute;
  inset: 0;
  width: 100%;
  height: 100%;
  touch-action: none;
}

.cursor-peg { cursor: pointer; }
.cursor-cloth { cursor: grab; }
.cursor-holding { cursor: grabbing; }

/* The title and the ledger float over the sky, and let the pointer through to the yard. */
.masthead {
  position: absolute;
  inset: 0 0 auto;
  display: flex;
  align-items: start;
  justify-content: space-between;
  gap: 0.5rem 1rem;
  padding: 1rem 1.5rem;
  pointer-events: none;
  user-select: none;
}

.masthead h1 {
  margin: 0;
  font: italic 600 clamp(1.4rem, 2.8vw, 2.5rem) / 1.1 var(--font-heading);
}

.masthead hgroup p { margin: 0.25rem 0 0; color: inherit; }

.ledger {
  flex: none;
  width: 17.5rem;
  padding: 0.6rem 0.9rem;
  border-radius: 12px;
  background: rgb(255 252 244 / 0.85);
}

.ledger h2 { margin: 0; font: italic 0.95rem var(--font-heading); }
.ledger dl { display: grid; grid-template-columns: 1fr 1fr auto; gap: 0; margin: 0; }
.ledger dl div { display: flex; flex-direction: column-reverse; }
.ledger dt { font-size: 0.8rem; color: var(--drop-color); }
.ledger dd {
  margin: 0;
  font-size: 1.1rem;
  font-weight: 600;
  line-height: 1.1;
  font-variant-numeric: tabular-nums;
}

.ending button { pointer-events: auto; }
.ending h2 { font-size: 1.25rem; font-weight: 600; }
.ending p { margin: 0.2rem 0 0.5rem; font-size: 0.85rem; line-height: 1.3; }

.shares {
  display: flex;
  height: 6px;
  margin: 0.4rem 0 0.5rem;
  border-radius: 3px;
  overflow: hidden;
}
.shares span { background: var(--drop-color); }

.in-cloth { --drop-color: #2f6ba8; }
.fallen { --drop-color: #3b7a48; }
.evaporated { --drop-color: #9c6114; }

.controls {
  display: flex;
  flex-wrap: wrap;
  align-items: center;
  justify-content: space-between;
  gap: 0.5rem 1.5rem;
  padding: 0.6rem 1.5rem;
  background: var(--paper);
}

.extras { display: flex; gap: 0.25rem; }

.wind { display: flex; align-items: center; gap: 0.5rem; }
.wind input { width: 8rem; }
.wind span { width: 4rem; }

/* The words keep one height whatever they say, or the yard would be resized under your hand. */
.words { flex: 1; display: grid; align-content: center; height: 2.75rem; text-align: center; }
.words p { margin: 0; line-height: 1.25; }
.words .muted { font-size: 0.85rem; }
.story { font: italic 1.15rem / 1.25 var(--font-heading); }

.sheets {
  display: grid;
  grid-auto-flow: column;
  grid-auto-columns: minmax(10.5rem, 1fr);
  gap: 0.5rem;
  margin: 0;
  padding: 0 1.5rem 0.75rem;
  overflow-x: auto;
  list-style: none;
  background: var(--paper);
  font-size: 0.82rem;
}

.sheets li {
  margin: 0;
  padding: 0.4rem 0.7rem 0.6rem;
  border-top: 5px solid var(--dye);
  border-radius: 8px;
  background: white;
}
.sheets h2 { margin: 0; font: italic 600 1rem var(--font-heading); }
.sheets h2::first-letter { text-transform: uppercase; }
.sheets p { margin: 0; white-space: nowrap; font-variant-numeric: tabular-nums; }
.pegs, .actions {
  display: flex;
  align-items: center;
  justify-content: space-between;
  gap: 0.4rem;
  margin-top: 0.35rem;
}
.actions button { flex: 1; }

.fabric-ticking { --dye: #86b0de; }
.fabric-linen { --dye: #dcdfe2; }
.fabric-gingham { --dye: #ee9385; }
.fabric-daisies { --dye: #fbe08a; }
.fabric-mint { --dye: #a5d8bf; }
.fabric-dots { --dye: #f9c3cb; }
.fabric-lavender { --dye: #c7baec; }

@media (width < 79rem) {
  .words { flex-basis: 100%; order: -1; }
}

/* A phone, held either way. */
@media (width < 46rem) or (height < 30rem) {
  .masthead { padding: 0.5rem 0.75rem; }
  .masthead hgroup p { display: none; }
  .ledger { width: 12.5rem; padding: 0.35rem 0.6rem; }
  .ledger h2, .ledger dd { font-size: 0.85rem; }
  .ledger dt, .ending p { font-size: 0.72rem; }
  .shares { margin: 0.2rem 0 0.3rem; }

  .controls { gap: 0.25rem 0.5rem; padding: 0.4rem 0.75rem; }
  .controls button { min-height: 2.25rem; padding-inline: 0.5rem; font-size: 0.85rem; }
  .story { font-size: 1rem; }
  .words .muted { font-size: 0.75rem; }
  .wind { flex: 1; min-width: 4.5rem; max-width: 12rem; gap: 0.25rem; }
  .wind input { flex: 1; width: 0; }
  .sheets { padding-inline: 0.75rem; }

  /* These words are left for screen readers. */
  .extras span, .wind span {
    position: absolute;
    width: 1px;
    height: 1px;
    overflow: hidden;
    clip-path: inset(50%);
  }
}

@media (width < 32rem) {
  .words { height: 4.4rem; }
  .segmented svg { display: none; }
  .extras { gap: 0; }
}

@media (height < 30rem) and (width >= 46rem) {
  .words { flex-basis: 40%; order: 0; height: 3.2rem; }
  .story { font-size: 0.85rem; }
}
