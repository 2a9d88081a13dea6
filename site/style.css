@import "stet/look";

@palette { color: #23408c; gray: warm }

:root {
  --font-heading: "Iowan Old Style", "Palatino Linotype", Palatino, Georgia, "Liberation Serif", serif;
  --radius: 10px;
  --ink: #33241a;
  --pencil: #5b5560;
  --paper: #fffcf3;
  --lining: #f3e7cc;
  --gold: #f0b429;
  --wrong: #b3261e;
  --right: #2c6e49;
  --cast-shadow: 4px 18px 26px rgb(40 30 10 / 0.34);

  /* The width of the tin, and the most room that the tray may take. */
  --stage: clamp(320px, min(44vw, 100dvh - 286px), 620px);
  --tray-height: var(--stage);
}

/* A gingham tablecloth. */
body {
  --check: rgb(96 140 130 / 0.11);
  background:
    radial-gradient(ellipse at 50% 35%, rgb(255 252 240 / 0.55), transparent 75%),
    repeating-linear-gradient(0deg, var(--check) 0 28px, transparent 28px 56px),
    repeating-linear-gradient(90deg, var(--check) 0 28px, transparent 28px 56px),
    #efeadb;
}
