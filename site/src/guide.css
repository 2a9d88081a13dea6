.guide { display: flex; flex-direction: column; gap: 7px; }
.message { display: grid; flex: 1; align-content: start; gap: 4px; }
.message p { margin: 0; font: 1.08rem / 1.3 var(--font-heading); }
.actions { display: flex; flex-wrap: wrap; gap: 6px; }
.complaint { color: var(--wrong); }
.complaint small { color: inherit; white-space: nowrap; }
.guide.hinting { background: #fff5cf; box-shadow: 0 0 0 1.5px var(--gold), 2px 6px 14px rgb(60 40 10 / 0.2); }
.actions .primary { min-width: 7.5em; }
:not(.tool) + .tool { margin-inline-start: auto; }

.idea { display: flex; flex-wrap: wrap; align-items: center; gap: 6px; padding-top: 7px; border-top: 1.5px dashed #d9cca8; }
.idea.trying { border-color: var(--tacking); }
.idea button { min-height: 30px; padding: 0 10px; background: #f4edda; color: var(--tacking); font-size: 0.85rem; font-weight: 700; }
.idea button:enabled:hover { background: #ece1c2; }
.idea small { color: var(--pencil); font-size: 0.8rem; }

@media (width < 840px) {
  .guide { gap: 6px; }
  .message { min-height: 2.6rem; }
  .message p { font-size: 0.98rem; }
  .actions { gap: 2px; }
  .idea { gap: 4px; }
  .idea button { min-height: 34px; padding: 0 8px; }
  .actions .primary { min-width: 6.5em; }
}
