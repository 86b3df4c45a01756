@import "stet/look";

@palette { color: #b3202f; gray: warm }

:root {
  --font-heading: "Iowan Old Style", "Palatino Linotype", Palatino, Georgia, "Liberation Serif", serif;
  --radius: 10px;
  --tools-height: 14.75rem;
  --neighbor-height: 7.5rem;
  --cloth: #17392e;
  --cream: #fbf4e4;
  --sage: #c9d6c4;
  --gold: #e6c06a;
  --chalk: #cfe6fa;
  --ink: #35231a;
  --soft-ink: #6d5848;
}

/* The tablecloth is a tartan, under a pool of lamplight. */
.game {
  color: var(--cream);
  background:
    radial-gradient(ellipse at 48% 45%, rgb(255 226 150 / 0.13), rgb(0 8 4 / 0.5) 85%),
    repeating-linear-gradient(0deg, rgb(0 0 0 / 0.13) 0 44px, transparent 44px 87px, rgb(190 60 50 / 0.2) 87px 89px, transparent 89px 132px),
    repeating-linear-gradient(90deg, rgb(0 0 0 / 0.13) 0 44px, transparent 44px 87px, rgb(190 60 50 / 0.2) 87px 89px, transparent 89px 132px),
    var(--cloth);
  display: grid;
  grid-template:
    ". board controls" 1fr
    "title board controls" auto
    "ledger board controls" auto
    "album board controls" auto
    ". board controls" 1fr
    / 16.5rem minmax(0, calc(100dvh - 2rem)) minmax(20rem, 22rem);
  gap: 0.9rem 0.75rem;
  align-items: start;
  justify-content: center;
  min-height: 100dvh;
  padding: 0 1.5rem;
}

.game > header { grid-area: title; display: grid; gap: 0.6rem }
.game > header > p { margin: 0; color: var(--sage) }

h1 {
  margin: 0;
  color: var(--cream);
  font-size: 2.1rem;
  font-weight: 600;
  line-height: 1.05;
}

h1 em { color: var(--gold) }

#board {
  grid-area: board;
  align-self: center;
  width: 100%;
  height: auto;
  touch-action: none;
}

/* The picture may fill the screen, and a finger has to be able to scroll on to her verdict. */
#board.handed-back { touch-action: auto }

#board.rehearsed {
  border-radius: 14px;
  outline: 3px dashed var(--chalk);
  outline-offset: -3px;
  background: rgb(120 170 220 / 0.2);
}

/* A rehearsal's frame goes outside the close view, since it wouldn't show against the plate. */
#board.close { border-radius: 14px; outline-offset: 0 }

.controls {
  grid-area: controls;
  align-self: center;
  display: grid;
  gap: 0.75rem;
}

.paper {
  display: grid;
  gap: 0.7rem;
  padding: 1rem;
  border-radius: 14px;
  color: var(--ink);
  background: var(--cream);
  box-shadow: 0 6px 18px rgb(0 0 0 / 0.35);
}

.readings, .next-step { display: grid; gap: 0.7rem }

.paper button.primary { min-height: 2.75rem; font-size: 1.05rem; font-weight: 600 }

/* On a tablet, the title goes above the cake, and the ledger and the album below it. */
@media (max-width: 1099px) {
  .game {
    grid-template:
      "title controls" auto
      "board controls" auto
      "album ledger" 1fr
      / minmax(0, max(100dvh - 10rem, 22rem)) 22rem;
    padding-block: 1rem;
  }
}

/* On a phone, the first screen has the cake, with the year, the score and her measurements right
   under it. The tools come next, and Mrs. Pruitt talks above it. */
@media (max-width: 719px) {
  .game {
    grid-template:
      "title" "neighbor" "board" "standing" "readings" "tools" "next-step" "ledger" "best" "album" 1fr
      / minmax(0, 30rem);
    gap: 0.3rem;
    padding: 0.4rem 0.6rem 0.75rem;
    --tools-height: 12.25rem;
    --neighbor-height: 4.9rem;
  }

  h1 { font-size: 0.95rem }
  .game > header { grid-template-columns: 1fr auto; gap: 0.3rem; align-items: center }
  .game > header > p { display: none }
  .controls, .paper.inspection { display: contents }
  .controls > figure, .rehearsal { grid-area: neighbor }
  .paper { padding: 0.5rem 0.75rem; gap: 0.3rem }
  .tools, .outcome { grid-area: tools }
  .readings { grid-area: readings; gap: 0.1rem }
  .next-step { grid-area: next-step }
  .readings, .next-step { padding: 0.45rem 0.75rem; border-radius: 14px; background: var(--cream) }
}

/* Controls are taller on a touch screen, and her verdict has to take up as much room as they do. */
@media (max-width: 719px) and (pointer: coarse) {
  .game { --tools-height: 14.25rem }
}
