/* A tab at the foot of the guide, in the brass of the tray's plate. */
.sharing {
  display: flex;
  align-items: center;
  gap: 6px;
  height: 24px;
  min-height: 0;
  padding: 0 12px;
  border-radius: 0 0 6px 6px;
  background: linear-gradient(#f6e2a6, #d8b25c);
  color: #3d2008;
  font: 700 0.85rem / 1 var(--font-heading);
  box-shadow: inset 0 3px 3px -2px rgb(60 40 10 / 0.5), 0 1px 3px rgb(60 40 10 / 0.3);
}
.sharing:enabled:hover { background: #f6e2a6; }
.sharing:disabled { background: var(--lining); color: var(--pencil); }

@media (width < 840px) {
  .sharing { height: 36px; }
}
