.page {
  display: grid;
  align-content: start;
  justify-content: center;
  gap: 18px;
  min-height: 100dvh;
  padding: 16px 12px;
  background: none;
  color: var(--ink);
}

main {
  display: grid;
  grid-template-areas: "tray tin" "notepad guide" ". sharing";
  grid-template-columns: repeat(2, max(var(--stage), min(46vw, 500px)));
  justify-content: center;
  gap: 24px clamp(12px, 3vw, 56px);
}

.tray-area { grid-area: tray; place-self: center; }
.tin-area { grid-area: tin; place-self: center; }
.guide-area { grid-area: guide; display: grid; min-height: 180px; }
.notepad-area { grid-area: notepad; display: grid; }

/* This hangs from the guide into the page's margin, so that it takes little room from the tray. */
.sharing-area { grid-area: sharing; display: flex; margin: -24px 16px -8px; }

@media (width < 840px) {
  .page { gap: 10px; grid-template-columns: var(--stage); padding: 8px 0 12px; }
  main { grid-template: "tray" "tin" "notepad" "guide" "sharing" / 100%; gap: 14px; }
  .guide-area { min-height: 0; margin-top: -6px; }
  .sharing-area { margin: -14px 10px 0; }
}
