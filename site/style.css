@import "stet/look";

@palette { color: #35648f }

:root {
  --font-heading: "Iowan Old Style", Palatino, Georgia, serif;
  --paper: #fbf7ec;
  --label: rgb(255 252 244 / 0.85);
  --ink: #1f3a52;
}

body { margin: 0; }

main {
  display: grid;
  grid-template: minmax(14rem, 1fr) auto / minmax(0, 1fr);
  height: 100dvh;
  color: var(--ink);
}

.yard {
  container-type: size;
  position: relative;
  background: #86b45e;
}

canvas {
  position: absolute;
  inset: 0;
  width: 100%;
  height: 100%;
  touch-action: none;
}

.cursor-peg, .cursor-basket { cursor: pointer; }
.cursor-cloth { cursor: grab; }
.cursor-holding { cursor: grabbing; }

/* The count is a label beside the basket, which is painted on the canvas. */
.basket {
  position: absolute;
  translate: 0 -100%;
  margin: 0;
  padding: 0 0.25em;
  border-radius: 0.3em;
  background: var(--paper);
  font-size: clamp(0.7rem, min(2.6cqh, 1.6cqw), 1.1rem);
  font-weight: 600;
  line-height: 1.1;
  white-space: nowrap;
  pointer-events: none;
  user-select: none;
}

/* The title and the ledger float over the sky, and let the pointer through to the yard. There's no
   washing in the top 15% of the canvas (see `headroom` in viewport.stet), so they fit that. */
.masthead {
  position: absolute;
  inset: 0 0 auto;
  display: grid;
  grid-template: "title ledger" auto "goal ledger" 1fr / 1fr auto;
  place-items: start;
  gap: 0.15em 0.5em;
  padding: 0.25em 0.65em 0;
  font-size: clamp(0.75rem, min(4cqh, 1.6cqw), 1rem);
  line-height: 1.15;
  pointer-events: none;
  user-select: none;
}

.masthead hgroup { display: contents; }
.masthead h1 { grid-area: title; margin: 0; font: italic 600 1.5em / 1.05 var(--font-heading); }
.masthead hgroup p {
  grid-area: goal;
  margin: 0;
  padding: 0.1em 0.4em;
  border-radius: 0.5em;
  background: var(--label);
  font-size: 1em;
  white-space: nowrap;
  color: inherit;
}

.ledger {
  grid-area: ledger;
  display: grid;
  grid-template-columns: auto 1fr;
  align-items: center;
  gap: 0 0.6em;
  width: 21em;
  padding: 0.25em 0.5em;
  border-radius: 0.6em;
  background: var(--label);
}

.ledger h2 { margin: 0; font: italic 1em / 1.15 var(--font-heading); }
.ledger dl {
  grid-column: 1 / -1;
  display: flex;
  justify-content: space-between;
  gap: 0;
  margin: 0;
}
.ledger dl div { display: flex; flex-direction: row-reverse; align-items: baseline; gap: 0 0.2em; }
.ledger dt { font-size: 0.9em; white-space: nowrap; color: var(--drop-color); }
.ledger dd { margin: 0; font-weight: 600; white-space: nowrap; font-variant-numeric: tabular-nums; }

.ending { grid-template-columns: 1fr auto; width: 28.5em; padding-block: 0.05em; }
.ending div { font-size: 0.88em; line-height: 1.1; }
.ending h2, .ending p { display: inline; margin: 0; }
.ending h2 { margin-right: 0.4em; font-size: 1.15em; font-weight: 600; line-height: 0.9; }
.ending button { min-height: 2.6em; padding: 0 0.5em; font-size: 1em; pointer-events: auto; }

.shares { display: flex; height: 6px; border-radius: 3px; overflow: hidden; }
.shares span { background: var(--drop-color); }

.in-cloth { --drop-color: #2f6ba8; }
.fallen { --drop-color: #3b7a48; }
.evaporated { --drop-color: #9c6114; }

/* A narrow yard has no room for the title beside the ending, or the goal beside the ledger. */
@container (width < 46rem) {
  .masthead { grid-template: "title ledger" "goal goal" / 1fr auto; }
  .masthead h1 { align-self: center; font-size: 1.2em; }
  .masthead:has(.ending) h1 {
    position: absolute;
    width: 1px;
    height: 1px;
    overflow: hidden;
    clip-path: inset(50%);
  }
}

/* Once the cards have taken their share of a phone, the sky has room for only one row. */
@container (width < 46rem) and (height < 24rem) {
  main:has(.sheets) hgroup p { display: none; }
}

/* A large yard has sky to spare. */
@container ((width >= 62rem) and (height >= 46rem)) or ((width >= 70rem) and (height >= 36rem)) {
  .masthead { gap: 0.25rem 1rem; padding: 0.9rem 1.5rem 0; font-size: 1rem; }
  .masthead h1 { font-size: min(2.8cqw, 2.5rem); }
  .ledger { padding: 0.6rem 0.9rem; }
  .ledger:not(.ending) { display: block; width: 17.5rem; }
  .ledger dl { display: grid; grid-template-columns: 1fr 1fr auto; }
  .ledger dl div { flex-direction: column-reverse; }
  .ledger dt { font-size: 0.8rem; }
  .ledger dd { font-size: 1.1rem; }
  .shares { margin: 0.4rem 0 0.5rem; }
  .ending { width: 32em; }
  .ending h2 { display: block; margin-bottom: 0.3rem; font-size: 1.25rem; }
}

.controls {
  display: flex;
  flex-wrap: wrap;
  align-items: center;
  justify-content: space-between;
  gap: 0.5rem 1.5rem;
  padding: 0.6rem 1.5rem;
  background: var(--paper);
}

.extras { display: flex; gap: 0.25rem; }

.wind { display: flex; align-items: center; gap: 0.5rem; }
.wind input { width: 8rem; }
.wind span { width: 4rem; }

/* The words keep one height whatever they say, or the yard would be resized under your hand. */
.words { flex: 1; display: grid; align-content: center; height: 2.75rem; text-align: center; }
.words p { margin: 0; line-height: 1.25; }
.words .muted { font-size: 0.85rem; }
.story { font: italic 1.15rem / 1.25 var(--font-heading); }

.sheets {
  display: grid;
  grid-auto-flow: column;
  grid-auto-columns: minmax(10.5rem, 1fr);
  gap: 0.5rem;
  margin: 0;
  padding: 0 1.5rem 0.75rem;
  overflow-x: auto;
  list-style: none;
  background: var(--paper);
  font-size: 0.82rem;
}

.sheets li {
  margin: 0;
  padding: 0.4rem 0.7rem 0.6rem;
  border-top: 5px solid var(--dye);
  border-radius: 8px;
  background: white;
}
.sheets h2 { margin: 0; font: italic 600 1rem var(--font-heading); }
.sheets h2::first-letter { text-transform: uppercase; }
.sheets p { margin: 0; white-space: nowrap; font-variant-numeric: tabular-nums; }
.pegs, .actions {
  display: flex;
  align-items: center;
  justify-content: space-between;
  gap: 0.4rem;
  margin-top: 0.35rem;
}
.pegs { min-height: 1lh; }
.actions { gap: 0.25rem; }
.actions button { flex: auto; padding-inline: 0.25rem; }

.fabric-ticking { --dye: #86b0de; }
.fabric-linen { --dye: #dcdfe2; }
.fabric-gingham { --dye: #ee9385; }
.fabric-daisies { --dye: #fbe08a; }
.fabric-mint { --dye: #a5d8bf; }
.fabric-dots { --dye: #f9c3cb; }
.fabric-lavender { --dye: #c7baec; }

/* The three tools leave less room for the rest of the bar. */
@media (width < 84rem) {
  .controls { column-gap: 1rem; }
  .wind input { width: 5.5rem; }
}

@media (46rem <= width < 54rem) {
  .segmented svg { display: none; }
}

@media (width < 79rem) {
  .words { flex-basis: 100%; order: -1; }
}

/* A phone, held either way. */
@media (width < 46rem) or (height < 30rem) {
  .controls { gap: 0.25rem 0.5rem; padding: 0.4rem 0.75rem; }
  .controls button { min-height: 2.25rem; padding-inline: 0.5rem; font-size: 0.85rem; }
  .story { font-size: 1rem; }
  .words .muted { font-size: 0.75rem; }
  .wind { flex: 1; min-width: 4.5rem; max-width: 12rem; gap: 0.25rem; }
  .wind input { flex: 1; width: 0; }
  .sheets { padding-inline: 0.75rem; }

  /* These words are left for screen readers. */
  .extras span, .wind span {
    position: absolute;
    width: 1px;
    height: 1px;
    overflow: hidden;
    clip-path: inset(50%);
  }
}

@media (width < 32rem) {
  .words { height: 4.4rem; }
  .segmented svg { display: none; }
  .extras { gap: 0; }
}

@media (height < 30rem) and (width >= 46rem) {
  .words { flex-basis: 40%; order: 0; height: 3.2rem; }
  .story { font-size: 0.85rem; }
}

/* On a low screen the cards go beside the yard, where there's only grass to lose. */
@media ((height < 30rem) and (orientation: landscape)) or ((height < 37rem) and (width >= 46rem)) {
  .controls { grid-area: 2 / 1 / auto / span 2; }
  .sheets { grid-area: 1 / 2; grid-auto-flow: row; width: 12.5rem; padding: 0.5rem; }
}
