.page {
  display: grid;
  align-content: start;
  justify-content: center;
  gap: 18px;
  min-height: 100dvh;
  padding: 16px 12px;
  background: none;
  color: var(--ink);
}

main {
  display: grid;
  grid-template-areas: "tray tin" "notepad guide";
  grid-template-columns: repeat(2, max(var(--stage), min(46vw, 500px)));
  gap: 24px clamp(12px, 3vw, 56px);
}

.tray-area { grid-area: tray; place-self: center; }
.tin-area { grid-area: tin; place-self: center; }
.guide-area { grid-area: guide; display: grid; min-height: 150px; }
.notepad-area { grid-area: notepad; display: grid; }
