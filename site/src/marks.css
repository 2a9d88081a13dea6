.marks { --spread: 0.2; }
.making-room { --spread: 0.285; }
.pushed-aside { --spread: 0.345; }

/* Each feature has its own corner, so a glance across a divider compares like with like. */
.corner-color { --across: -1; --down: -1; }
.corner-shape { --across: 1; --down: -1; }
.corner-size { --across: -1; --down: 1; }
.corner-holes { --across: 1; --down: 1; }

.corner {
  position: absolute;
  inset: 0;
  display: grid;
  grid-template: 100% / 100%;
  width: calc(var(--cell) * 0.33);
  height: calc(var(--cell) * 0.33);
  margin: auto;
  translate: calc(var(--across) * var(--spread) * var(--cell)) calc(var(--down) * var(--spread) * var(--cell));
  transition: translate 0.2s, scale 0.2s;
}
.making-room .corner { scale: 0.74; }
.pushed-aside .corner { scale: 0.62; }

.anchor {
  position: relative;
  padding: 14%;
  rotate: calc(var(--across) * 4deg);
  border-radius: 12%;
  background: white;
  box-shadow: 0 1px 3px rgb(60 30 0 / 0.55);
}

/* The head of the pin. */
.anchor::before {
  content: "";
  position: absolute;
  inset: -11% 39% auto;
  height: 22%;
  border-radius: 50%;
  background: radial-gradient(circle at 35% 30%, #fff, #8d8d96 55%, #45454d);
  box-shadow: 0 1px 1px rgb(0 0 0 / 0.4);
}

.note { position: relative; margin: 10%; aspect-ratio: 1; color: var(--pencil); animation: jot 0.18s; }
/* A note that says no is struck through. Only buttons are crossed out. */
.struck::after { content: ""; position: absolute; inset: -8%; background: var(--slash); }
@keyframes jot { from { scale: 0.4; opacity: 0; } }

.struck-notes { display: grid; grid-template-columns: 76%; place-content: center; }
.struck-notes.several { grid-template-columns: 58% 58%; }
.struck-notes .note { margin: 4%; }
.several .note { --tacking-inset: -1px; --tacking-width: 1px; }

.crosses { position: absolute; inset: 0; display: flex; align-items: center; justify-content: center; gap: 0.2em; color: var(--cross); font: 700 max(11px, var(--cell) * 0.16) / 1 var(--font-sans); }
.cross-count { position: relative; display: flex; align-items: center; gap: 0.12em; animation: jot 0.18s; }
.cross-count.tacked { --tacking-width: max(1px, var(--cell) * 0.02); --tacking-inset: -0.25em 0; padding-inline: 0.35em; }
.cross-count + .cross-count .stitch { display: none; }
.stitch { --thickness: 22; width: 0.62em; height: 0.62em; }

/* This sits between a button's holes and the number above it. */
.defied { --thickness: 22; position: absolute; inset: 14% 42.5% 71%; padding: 2.5%; border-radius: 12%; background: var(--lining); box-shadow: 0 0 0 calc(var(--cell) * 0.05) var(--paper); }

.uncovered { display: grid; border-radius: 12%; background: var(--lining); }
.clashing { outline: calc(var(--cell) * 0.035) solid var(--wrong); }

/* There's no room for two lines round a mark, so a clash's own line becomes the tacking. */
.clashing.tacked, .clashing:has(> .tacked) { outline-style: dashed; }
.clashing.tacked::before, .clashing > .tacked::before { content: none; }
