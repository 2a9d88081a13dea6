@import "stet/look";

@palette { color: #23408c; gray: warm }

:root {
  --font-heading: "Iowan Old Style", "Palatino Linotype", Palatino, Georgia, "Liberation Serif", serif;
  --radius: 10px;
  --ink: #33241a;
  --navy: #1b3275;
  --pencil: #5b5560;
  --paper: #fffcf3;
  --lining: #f3e7cc;
  --gold: #f0b429;
  --wrong: #b3261e;
  --cross: #5c120d;
  --tacking: #74256f;
  --right: #2c6e49;
  --slash: linear-gradient(to top left, transparent 44%, var(--paper) 45% 47%, var(--cross) 48% 52%, var(--paper) 53% 55%, transparent 56%);
  --cast-shadow: 4px 18px 26px rgb(40 30 10 / 0.34);

  /* The width of the tin, and the most room that the tray may take. */
  --stage: clamp(330px, min(45vw, 100dvh - 324px), 620px);
  --tray-height: var(--stage);
}

@media (width < 840px) {
  :root {
    --stage: min(100vw - 20px, 520px);
    --tray-height: clamp(290px, 100dvh - 500px, 440px);
    --cast-shadow: 2px 8px 12px rgb(40 30 10 / 0.3);
  }
}

/* A gingham tablecloth. */
body { background: none; }
html {
  --check: rgb(96 140 130 / 0.11);
  background:
    radial-gradient(ellipse at 50% 35%, rgb(255 252 240 / 0.55), transparent 75%),
    repeating-linear-gradient(0deg, var(--check) 0 28px, transparent 28px 56px),
    repeating-linear-gradient(90deg, var(--check) 0 28px, transparent 28px 56px),
    #efeadb;
}

/* A card of paper that lies on the cloth. */
.slip {
  padding: 12px 16px;
  border-radius: 6px;
  background: var(--paper);
  box-shadow: 0 1px 2px rgb(60 40 10 / 0.25), 2px 6px 14px rgb(60 40 10 / 0.16);
}

/* A question is set like the other dialogs. */
dialog.confirm { background: var(--paper); color: var(--ink); }
dialog.confirm h2 { color: var(--navy); font: 700 1.6rem / 1.1 var(--font-heading); }
dialog.confirm p { color: inherit; font: 1.08rem / 1.3 var(--font-heading); }

/* A link that the browser won't copy is shown whole, however long it is. */
.toast { overflow-wrap: anywhere; }

/* In a trial, a thread is tacked round each new note and cross. */
.tacked::before {
  content: "";
  position: absolute;
  inset: var(--tacking-inset, -2px);
  border: var(--tacking-width, 2px) dashed var(--tacking);
  border-radius: var(--tacking-radius, 4px);
  pointer-events: none;
}

@media (width < 840px) {
  .slip { padding: 8px 10px; }
}

@media (prefers-reduced-motion: reduce) {
  *, ::before, ::after { animation: none !important; transition: none !important; }
}

/* Forced colors would drop the fills, shadows and gradients by which these tell the puzzle. So they
   keep their own colors, as pictures do, and the rest of the page takes the player's. */
@media (forced-colors: active) {
  .tray, .tin, .notepad { forced-color-adjust: none; color: var(--ink); }
}
