.notepad { display: grid; grid-template-rows: auto 1fr; gap: 6px; }
header { display: flex; align-items: center; gap: 8px; }
h2 { margin: 0; font: 700 1.08rem / 1.3 var(--font-heading); white-space: nowrap; }
small { flex: 1; color: var(--pencil); font-size: 0.8rem; line-height: 1; }

.crosser {
  display: flex;
  align-items: center;
  gap: 3px;
  width: auto;
  min-height: 30px;
  margin-block: -4px -2px;
  padding: 0 9px 0 6px;
  border-radius: 7px;
  background: #f4edda;
  color: var(--cross);
  font-size: 0.8rem;
  font-weight: 700;
  white-space: nowrap;
  touch-action: manipulation;
}
.crosser:enabled:hover { background: #ece1c2; }
.crosser:disabled { opacity: 0.5; }
.crosser[aria-pressed="true"], .crosser[aria-pressed="true"]:hover { background: var(--cross); color: var(--paper); }

/* The four features are laid out as they are in a compartment's corners. */
.features { display: grid; grid-template-columns: 1fr 1fr; gap: 6px 14px; }
.feature { display: grid; grid-auto-flow: column; grid-auto-columns: 1fr; gap: 3px; }

.chip {
  position: relative;
  display: grid;
  place-content: center;
  justify-items: center;
  gap: 2px;
  min-width: 0;
  min-height: 46px;
  padding: 3px 0;
  border-radius: 7px;
  background: #f4edda;
  color: var(--ink);
  font-size: clamp(0.62rem, 1.15vw, 0.72rem);
  line-height: 1;
  white-space: nowrap;
  touch-action: manipulation;
}
.chip:enabled:hover { background: #ece1c2; }
.chip:disabled { opacity: 0.5; }
.glyph { position: relative; width: 24px; height: 24px; }

.chip.chip-yes, .chip.chip-yes:enabled:hover { background: #e2ebff; box-shadow: inset 0 0 0 2px var(--navy); font-weight: 700; }
.chip.chip-pinned { opacity: 1; background: white; box-shadow: 0 1px 3px rgb(60 30 0 / 0.55); font-weight: 700; }
.chip.tacked, .chip.tacked:enabled:hover { --tacking-inset: 0; --tacking-radius: 7px; box-shadow: none; }
.chip-no { text-decoration: line-through; }
.chip-no .glyph::after { content: ""; position: absolute; inset: -2px; background: var(--slash); }

@media (width < 840px) {
  .notepad { gap: 3px; }
  h2 { font-size: 0.95rem; }
  small { font-size: 0.75rem; }
  .crosser { margin-block: -4px 0; }
  .features { gap: 3px 8px; }
  .chip { min-height: 42px; }
  .glyph { width: 21px; height: 21px; }
}
