.help { width: min(36rem, 100vw - 20px); background: var(--paper); color: var(--ink); }
header { display: flex; align-items: center; justify-content: space-between; }
h2 { margin: 0; color: var(--navy); font: 700 1.6rem var(--font-heading); }
ul { display: grid; gap: 6px; padding-inline-start: 1.1em; }

figure {
  display: flex;
  flex-wrap: wrap;
  align-items: center;
  justify-content: center;
  gap: 8px 28px;
  padding: 12px;
  border-radius: 10px;
  background: var(--lining);
}
.pair { display: grid; grid-template: 84px / 84px auto 84px; align-items: center; gap: 10px; }
.pair b { padding: 6px 9px; border-radius: 8px; background: #3b2412; color: #fff3d9; font-size: 1.2rem; line-height: 1; }
figcaption { display: grid; color: var(--pencil); font-size: 0.95rem; }
.shared { color: var(--right); font-weight: 700; }

.note-keys { display: grid; grid-template-columns: repeat(auto-fit, 28px); gap: 10px; margin-block: 10px; }
.note-keys > span { display: grid; grid-template-rows: 26px auto; justify-items: center; gap: 4px; }
