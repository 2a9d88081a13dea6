.lid {
  position: absolute;
  inset: -4px;
  display: grid;
  place-content: center;
  justify-items: center;
  gap: calc(var(--stage) * 0.028);
  border-radius: inherit;
  background:
    linear-gradient(125deg, transparent 22%, rgb(255 255 255 / 0.11) 34%, transparent 47%),
    radial-gradient(circle at 38% 30%, #2f52a8, #15275f 78%);
  box-shadow: inset 0 0 0 3px #f1d48a, inset 0 0 0 8px #b98c35, 0 5px 0 #8a6420;
  color: #f6dd9b;
  text-align: center;
  animation: close 0.7s 0.35s cubic-bezier(0.3, 0.8, 0.35, 1) backwards;
}

.lid::before, .lid::after { content: ""; position: absolute; border-radius: inherit; pointer-events: none; }
.lid::before { inset: calc(var(--stage) * 0.05); border: calc(var(--stage) * 0.012) dotted #e9c878; }
.lid::after { inset: calc(var(--stage) * 0.085); border: 4px double #c9a24d; }

@keyframes close {
  from { opacity: 0; translate: 0 -14%; scale: 1.08; rotate: -14deg; }
}

h2 { margin: 0; color: inherit; font: italic 700 calc(var(--stage) * 0.115) / 1 var(--font-heading); text-shadow: 0 2px 0 #0e1a42; }
p { margin: 0; }
.flourish { font-size: calc(var(--stage) * 0.05); line-height: 1; }
.tally { color: #fff6dc; font: max(1rem, var(--stage) * 0.04) / 1.3 var(--font-heading); }

/* The first choice is gilded, and any second one is only outlined. */
.handfuls { display: flex; flex-wrap: wrap; justify-content: center; gap: 6px; max-width: calc(var(--stage) * 0.7); }
.handfuls > * { border: 0; background: linear-gradient(#f9e7b0, #e2bd66); color: #2b1d05; font-weight: 700; }
.handfuls > * + * { background: none; color: inherit; box-shadow: inset 0 0 0 1.5px #c9a24d; }
.handfuls > :hover { background: #fdf0c6; color: #2b1d05; }
.lid > a { color: inherit; font: 1.05rem var(--font-heading); text-decoration: underline; }
:is(a, button):focus-visible { outline-color: white; }

@media (width < 840px) {
  .lid { gap: 4px; box-shadow: inset 0 0 0 3px #d9b564, 0 4px 0 #8a6420; }
  .lid::before { inset: 7px; border-width: 2px; border-radius: 20px; }
  .lid::after, .flourish { display: none; }
  h2 { font-size: 1.8rem; }
  .handfuls { max-width: none; }
  .handfuls > * { padding-inline: 10px; }
  .lid > a { font-size: 0.95rem; }
}
