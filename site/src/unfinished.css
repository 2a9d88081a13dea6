/* Only the list scrolls, so that the heading and Close stay in sight. */
.unfinished {
  display: flex;
  flex-direction: column;
  width: min(30rem, 100vw - 20px);
  max-height: min(44rem, 100dvh - 40px);
  background: var(--paper);
  color: var(--ink);
}

header { display: flex; align-items: center; justify-content: space-between; gap: 8px; }
h2 { margin: 0; color: var(--navy); font: 700 1.6rem / 1.1 var(--font-heading); }
p { font: 1.08rem / 1.3 var(--font-heading); }

/* The padding leaves room for an entry's focus ring. */
ol { display: grid; gap: 8px; margin-inline: -6px; padding: 6px; overflow-y: auto; overscroll-behavior: contain; scroll-padding: 6px; list-style: none; }
li { margin: 0; }

/* An entry is lined like a compartment, and has its tray's brass plate. */
.entry {
  display: grid;
  grid-template-areas: "size placed" "handful mark";
  grid-template-columns: 1fr auto;
  align-items: center;
  gap: 4px 8px;
  padding: 9px 12px;
  border-radius: 8px;
  background: var(--lining);
  color: var(--ink);
  font: 1.08rem / 1.2 var(--font-heading);
  text-decoration: none;
  white-space: nowrap;
  box-shadow: inset 1px 2px 4px rgb(80 40 5 / 0.25);
}
.entry:hover { background: #faf1dc; }
.entry[aria-current] { background: #fffaea; box-shadow: inset 0 0 0 2px var(--navy); }

.entry b { grid-area: size; }
.placed { grid-area: placed; justify-self: end; }
.mark { grid-area: mark; color: var(--navy); font: 700 0.75rem var(--font-sans); }

.handful, .ribbon {
  justify-self: start;
  padding: 0 0.7em;
  border-radius: 3px;
  background: linear-gradient(#f6e2a6, #d8b25c);
  color: #3d2008;
  font: italic 700 0.85rem / 1.45 var(--font-heading);
  box-shadow: 0 1px 2px rgb(60 30 0 / 0.6);
}
.handful { grid-area: handful; }
.ribbon { grid-area: 3 / 1; background: var(--tacking); color: white; }

@media (width < 375px) {
  .unfinished { padding-inline: 12px; }
  h2 { font-size: 1.4rem; }
}
