.tray {
  --frame: clamp(18px, var(--stage) * 0.055, 30px);
  --cell: min((var(--stage) - 2 * var(--frame)) / var(--columns), (var(--tray-height) - 2 * var(--frame)) / var(--rows), var(--stage) * 0.28);
  position: relative;
  padding: var(--frame);
  border-radius: 16px;
  background:
    repeating-linear-gradient(1deg, rgb(90 45 10 / 0.07) 0 1px, transparent 1px 5px, rgb(255 230 190 / 0.06) 5px 7px, transparent 7px 13px),
    linear-gradient(140deg, #c58f55, #a96f3a);
  box-shadow: inset 0 2px 1px rgb(255 235 200 / 0.55), 0 6px 0 #7a4b22, var(--cast-shadow);
  user-select: none;
}

.letters, .numerals {
  position: absolute;
  display: grid;
  place-items: center;
  color: #3d2008;
  font: 700 calc(var(--frame) * 0.56) / 1 var(--font-heading);
  text-shadow: 0 1px 0 rgb(255 230 190 / 0.45);
}
.letters { inset: 3px var(--frame) auto; height: var(--frame); grid-auto-flow: column; grid-auto-columns: 1fr; }
.numerals { inset: var(--frame) auto var(--frame) 3px; width: var(--frame); grid-auto-rows: 1fr; }

.labels { position: absolute; inset: auto 0 calc(var(--frame) * 0.2); display: flex; justify-content: center; white-space: nowrap; }

.plate, .ribbon {
  margin: 0;
  padding: 0 1.1em;
  border-radius: 3px;
  background: linear-gradient(#f6e2a6, #d8b25c);
  color: #3d2008;
  font: italic 700 max(11px, var(--frame) * 0.48) / 1.4 var(--font-heading);
  box-shadow: 0 1px 2px rgb(60 30 0 / 0.6);
}

/* In a trial, a line of tacking runs round the whole tray. */
.tray.trying { outline: 3px dashed var(--tacking); outline-offset: 3px; }
.ribbon { margin-inline-start: 6px; background: var(--tacking); color: white; }

.compartments {
  position: relative;
  display: grid;
  grid-template: repeat(var(--rows), var(--cell)) / repeat(var(--columns), var(--cell));
}

.compartment {
  position: relative;
  width: auto;
  margin: calc(var(--cell) * 0.05);
  padding: 0;
  border-radius: calc(var(--cell) * 0.08);
  background: var(--lining);
  color: var(--ink);
  box-shadow: inset 2px 5px 8px rgb(80 40 5 / 0.42), 0 1px 0 rgb(255 235 200 / 0.5);
}

.compartment { transition: background-color 0.15s, box-shadow 0.15s; }
.compartment:disabled { opacity: 1; cursor: default; }
.compartment:hover { background: #faf1dc; }
.compartment.welcoming { background: #fff3b8; box-shadow: inset 0 0 0 3px var(--gold); }
.compartment.hinted { background: #ffeda3; }
.compartment[aria-pressed="true"]:not(.hinted) { background: #fffaea; }
.compartment[aria-pressed="true"] { box-shadow: 0 0 0 3px var(--navy), 0 0 0 5px #fffaea; }
.compartment.target { background: #fffaea; box-shadow: 0 0 0 3px var(--navy); }
.compartment.filled:enabled { cursor: grab; touch-action: none; }
.compartment:focus-visible { outline: 3px dashed var(--navy); outline-offset: -8px; }

.occupant { position: absolute; inset: 11%; animation: land 0.24s ease-in; }
.occupant.lifted { opacity: 0.15; }
@keyframes land {
  from { scale: 1.35; opacity: 0; }
  75% { scale: 0.96; opacity: 1; }
}

.count {
  position: absolute;
  left: calc(var(--x) * var(--cell));
  top: calc(var(--y) * var(--cell));
  translate: -50% -50%;
  z-index: 2;
  display: grid;
  place-items: center;
  width: 1.4em;
  height: 1.4em;
  border-radius: 0.42em;
  background: #3b2412;
  color: #fff3d9;
  font: 700 clamp(14px, var(--cell) * 0.165, 22px) / 1 var(--font-sans);
  box-shadow: 0 0 0 1.5px #e4bd78, 0 2px 4px rgb(40 20 0 / 0.5);
}
.count-met { background: var(--right); }
.count-broken { background: var(--wrong); border-radius: 2px; rotate: -12deg; box-shadow: 0 0 0 2.5px white, 0 2px 6px rgb(40 20 0 / 0.6); animation: shudder 0.35s; }
@keyframes shudder { 25% { rotate: 14deg; scale: 1.25; } 60% { rotate: -22deg; } }
.count.hinted { background: var(--gold); color: var(--ink); scale: 1.12; box-shadow: 0 0 0 2px var(--ink); }
.count:focus-visible { outline: 3px solid var(--navy); outline-offset: 2px; }

@media (forced-colors: active) {
  /* This lies on the player's own background. */
  .tray.trying { outline-color: CanvasText; }

  /* Green and brown are both dark, so a met number also gets a shape of its own. */
  .count-met { border-radius: 50%; }
  .count-met:not(.hinted) { box-shadow: 0 0 0 2px white, 0 0 0 4px var(--right); }
}
