@import "stet/look";

@palette { color: #f0b64a; gray: warm }

:root {
  --font-heading: "Iowan Old Style", Palatino, "Palatino Linotype", Georgia, "DejaVu Serif", serif;
  --radius: 12px;
  --cream: #faf1dc;
  --ink: #2f1d35;
  --faded: #c7b3c6;
  --gold: #f0b64a;
  --thread: #ffffff2b;
}

body { background: #201525; }

dialog { background: #2f2036; }
dialog h2 { font-family: var(--font-heading); }
dialog button:not(.primary, .danger) { background: #53395e; }

/* The disk takes all the room that the column beside it leaves. The layouts at the end of this file
   adjust that for each kind of screen. */
main {
  display: grid;
  grid-template: "stage header" auto "stage panel" minmax(0, 1fr) / minmax(0, 108dvh) 25rem;
  justify-content: center;
  gap: 0.4rem 1.5rem;
  height: 100dvh;
  padding: 0.75rem 1.5rem;
  color: var(--cream);
  background: radial-gradient(circle at 36% 50%, #48304f, #201525 75%);
}

main > header { grid-area: header; }
main > header p { display: none; margin-top: 0.4rem; color: var(--faded); }
h1 { font: 700 1.3rem/1.05 var(--font-heading); }
h1 small { font: italic 400 1em/1.3 var(--font-heading); color: var(--gold); }

.stage {
  grid-area: stage;
  position: relative;
  display: grid;
  place-items: center;
  container-type: size;
}

#board {
  width: 100cqmin;
  height: 100cqmin;
  border-radius: 50%;
  outline: none;
  cursor: grab;
  touch-action: none;
}

#board:active { cursor: grabbing; }

.tools {
  position: absolute;
  display: grid;
  grid-template-columns: auto auto;
  place-content: space-between;
  width: 96cqmin;
  height: 96cqmin;
  pointer-events: none;
}

.tools > * { pointer-events: auto; }

.tool {
  width: 2.6rem;
  height: 2.6rem;
  border: 2px dashed var(--thread);
  border-radius: 50%;
  color: var(--cream);
  background: #3a2742;
}

.tool b { font: 700 1.2rem/1 var(--font-heading); }
.tool:hover { background: #53395e; }

.panel {
  grid-area: panel;
  display: flex;
  flex-direction: column;
  gap: 0.9rem;
  outline: none;
  overflow-y: auto;
  scrollbar-width: thin;
}

/* A match's scores and then the rack come first, so that they're in sight without scrolling. */
.scoreboard { order: -2; }
.hand { order: -1; }

.tally {
  display: grid;
  grid-template-columns: repeat(3, 1fr);
  gap: 0;
  margin: 0;
  text-align: center;
}

.tally dd { margin: 0; font: 700 1.6rem/1.2 var(--font-heading); }

.tally dt, .panel h2 {
  font: 600 0.72rem/1.5 var(--font-sans);
  letter-spacing: 0.09em;
  text-transform: uppercase;
  color: var(--faded);
}

.hand {
  display: grid;
  gap: 0.7rem;
  padding: 1rem 1rem 0.7rem;
  border-radius: 18px;
  background: #3a2742;
  outline: 2px dashed var(--thread);
  outline-offset: -6px;
}

/* The verdict keeps room for its longest text, so that the rack doesn't move under a finger. */

.verdict {
  display: grid;
  place-items: center;
  min-height: 3lh;
  line-height: 1.3;
  text-wrap: balance;
  text-align: center;
}

.verdict .good { font-weight: 700; color: #b5e6a2; }
.verdict .bad, .left-out { color: #ffb9ad; }
.left-out { font-size: 0.85rem; text-align: center; text-wrap: balance; }

.finale { padding: 0.5rem; text-align: center; }

.finale h3 {
  margin-bottom: 0.4rem;
  font: italic 700 1.7rem var(--font-heading);
  color: var(--gold);
}

.actions { display: flex; flex-wrap: wrap; gap: 0.3rem 0; margin-top: 0.3rem; }

.actions .ghost {
  flex: 1;
  flex-direction: column;
  gap: 0.15rem;
  height: auto;
  padding: 0.35rem 0;
  font-size: 0.8rem;
}

.actions .primary { width: 100%; min-height: 2.6rem; font-size: 1rem; font-weight: 700; }

/* Every screen gets the rules above, and at most one of the three layouts below. Its layout is in
   the first row that fits it. The pixels are at the usual 16 to a rem.

     Screen                                             Layout     Such as
     Under 35rem (560) wide, or no wider than 11 to 10  upright    360 by 640, 768 by 1024
     Up to 40rem (640) wide, or up to 26rem (416) high  sideways   568 by 320, 844 by 390
     Up to 34rem (544) high                             none       932 by 430
     Any other                                          roomy      1280 by 720

   11 to 10  On a squarer screen, the disk is better off above the column than beside it.
   35rem     The tight column needs 20rem, and this leaves 15rem for the disk. It's also just under
             568 pixels, which is the narrowest sideways phone that has to fit.
   40rem     The usual column and its margins take 29.5rem, which leaves too little for the disk.
   26rem     Under a one-line title, the scores, the rack and its buttons need nearly this much.
   34rem     Under the large title and its line, they need nearly this much. */

/* Upright: everything is in one column, with the rack right under the disk. */
@media (width < 35rem), (aspect-ratio <= 11 / 10) {
  main {
    grid-template: "header" auto "stage" min(100vw - 1rem, 60dvh) "panel" 1fr / minmax(0, 1fr);
    gap: 0.5rem;
    height: auto;
    min-height: 100dvh;
    padding: 0 0.5rem 1.5rem;
  }

  main > header { text-align: center; }
  .panel { width: min(100%, 30rem); margin-inline: auto; }

  /* In a match the title gives way, so that the disk, the scores and the rack fit on one screen. */
  main:has(.scoreboard) { grid-template-rows: auto min(100vw - 1rem, 60dvh, max(100dvh - 20rem, 12rem)) 1fr; }
  main:has(.scoreboard) > header { height: 0; padding: 0; overflow: hidden; }
  .panel:has(.scoreboard) { gap: 0.5rem; }

  /* All but the shortest phones have room above the title. */
  @media (height > 34rem) {
    main > header { padding-top: 0.75rem; }
  }

  /* A phone has smaller scores than a tablet. */
  @media (width <= 40rem) {
    .scoreboard dd { font-size: 1.3rem; }
  }
}

/* Sideways: the column beside the disk is tight, and the title gives way. */
@media (35rem <= width <= 40rem) and (aspect-ratio > 11 / 10), (width > 40rem) and (height <= 26rem) {
  main {
    grid-template-columns: min(100dvh - 1rem, 100vw - 20rem) minmax(0, 25rem);
    gap: 0 0.5rem;
    padding: 0.5rem;
  }

  main > header { height: 0; padding: 0; overflow: hidden; }
  .tools { width: 100cqmin; height: min(100cqh, 100cqw + 3.5rem); }
  .panel { gap: 0.4rem; }
  .hand { gap: 0.4rem; padding: 0.7rem 0.7rem 0.4rem; }
  .scoreboard dd { font-size: 1.3rem; line-height: 1.1; }
  .panel .scoreboard dd small { display: block; line-height: 1.1; }
  .verdict { font-size: 0.85rem; }
  .hand .rack .tile b { font-size: 1.35rem; }
  .actions { row-gap: 0; }
}

/* Roomy: the title is large and has a line under it, and a solo game's tally is above the rack. */
@media (width > 40rem) and (height > 34rem) and (aspect-ratio > 11 / 10) {
  main { row-gap: 0.9rem; }
  main > header { padding-top: 0.75rem; }
  main > header p { display: block; }
  h1 { font-size: 2.5rem; }
  h1 small { display: block; font-size: 0.52em; }
  .scoreboard, .hand { order: 0; }
  .tally { text-align: start; }
}
