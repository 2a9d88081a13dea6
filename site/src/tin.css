.tin {
  position: relative;
  width: var(--stage);
  height: var(--stage);
  padding: calc(var(--stage) * 0.052);
  border-radius: 50%;
  background: linear-gradient(140deg, #2c4c9c, #14265c);
  box-shadow: inset 0 0 0 2px #f1d48a, inset 0 0 0 5px #b98c35, 0 6px 0 #0e1a42, var(--cast-shadow);
  user-select: none;
}

/* A ring of gold beads is printed round the rim. */
.tin::before {
  content: "";
  position: absolute;
  inset: calc(var(--stage) * 0.024);
  border: calc(var(--stage) * 0.009) dotted #e9c878;
  border-radius: inherit;
}

.floor {
  position: relative;
  height: 100%;
  border-radius: inherit;
  background:
    repeating-radial-gradient(circle, transparent 0 21.6%, rgb(120 95 40 / 0.14) 22%, rgb(255 255 255 / 0.5) 22.6%, transparent 23%),
    conic-gradient(from 20deg, #efe6cd, #fbf6e6, #e6dabb, #f3ebd5, #fcf8ea, #e6dabb, #efe6cd);
  box-shadow: 0 0 0 3px #d4ae5c, inset 5px 12px 22px rgb(60 40 0 / 0.4);
}

.spot {
  position: absolute;
  left: calc(50% + var(--x) * 100%);
  top: calc(50% + var(--y) * 100%);
  width: calc(var(--piece) * 100%);
  aspect-ratio: 1;
  margin: calc(var(--piece) * -50%);
  pointer-events: none;
  animation: tumble 0.55s calc(var(--index) * 25ms) cubic-bezier(0.2, 0.9, 0.3, 1.1) backwards;
}
@keyframes tumble { from { left: 50%; top: 50%; rotate: -200deg; scale: 0.5; opacity: 0; } }

/* A press is for the face that's drawn there, and failing that for the piece whose circle it's in.
   So every face has to lie above every circle, and a spot or a piece can't be a stacking context.
   That's why it's the face that's tilted and dimmed. */
.piece {
  display: block;
  width: 100%;
  height: 100%;
  padding: 0;
  border: 0;
  border-radius: 50%;
  background: none;
  cursor: grab;
  touch-action: none;
  pointer-events: auto;
}
.face { position: absolute; inset: 0; z-index: 2; rotate: var(--tilt); pointer-events: none; transition: opacity 0.25s, filter 0.25s, rotate 0.15s; }
.face :global(.body) { pointer-events: auto; }

/* As a face straightens, its corners leave the pointer. This circle covers wherever they were. */
.piece:hover::before { content: ""; position: absolute; inset: -5%; z-index: 1; border-radius: 50%; }
.piece:hover { background: none; }
.piece:is(:hover, [aria-pressed="true"]) .face { rotate: 0deg; }
.dimmed .face { opacity: 0.2; filter: saturate(0.5); }
.dimmed.crossed-out .face { opacity: 0.5; filter: saturate(0.8); }
.dimmed:is(:hover, :focus-visible) .face { opacity: 0.55; }
.piece[aria-pressed="true"] { background: #fff3b8; box-shadow: 0 0 0 3px #fff3b8, 0 0 0 6px var(--navy); }
.piece.lifted { opacity: 0; }

.crossing .piece { cursor: crosshair; }
.crossing .floor { outline: 3px solid var(--cross); }

/* A cross fades at its middle, so that the button's holes can still be counted. */
.cross { --tacking-inset: 0; --tacking-radius: 50%; position: absolute; inset: 4%; z-index: 2; }
.cross.tucked { inset: 18%; }
.cross > :global(svg) { mask: radial-gradient(closest-side, rgb(0 0 0 / 0.12) 36%, black 48%); }

.tags { position: absolute; inset: auto 0 -7px; z-index: 3; display: flex; justify-content: center; gap: 2px; }
.tags.tucked { bottom: calc(20% - 12px); }
.tag { padding: 2px 5px; border-radius: 5px; background: var(--navy); color: white; font: 700 0.75rem / 1 var(--font-sans); box-shadow: 0 0 0 1.5px white; }
.tag.across { background: var(--gold); color: var(--ink); }

/* A round tin would fill a phone's screen, so there it's a shortbread tin. */
@media (width < 840px) {
  .tin { height: auto; padding: 11px; border-radius: 26px; box-shadow: inset 0 0 0 2px #d9b564, 0 4px 0 #0e1a42, var(--cast-shadow); }
  .tin::before { inset: 4px; border-width: 2px; border-radius: 22px; }
  .floor { display: flex; flex-wrap: wrap; place-content: center; gap: 0 4px; min-height: 130px; padding: 4px 0; border-radius: 16px; box-shadow: 0 0 0 1px #d4ae5c, inset 2px 5px 10px rgb(60 40 0 / 0.35); }

  /* `!important` keeps the tumble from moving a button off its place in the row. */
  .spot { position: relative; inset: 0 !important; width: calc(var(--piece) * var(--stage) * 0.8); margin: 0; }
}
