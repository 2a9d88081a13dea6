.guide { display: flex; flex-direction: column; gap: 7px; min-width: 0; }
.message { display: grid; flex: 1; align-content: start; gap: 4px; min-height: var(--held); }
.message p { margin: 0; font: 1.08rem / 1.3 var(--font-heading); }
.complaint { color: var(--wrong); }
.complaint small { color: inherit; white-space: nowrap; }
.guide.hinting { background: #fff5cf; box-shadow: 0 0 0 1.5px var(--gold), 2px 6px 14px rgb(60 40 10 / 0.2); }

/* Neither row of buttons wraps, since that would move Hint. Where it's tight, their words do. */
.actions { display: flex; gap: 6px; }
.actions .primary { flex: none; min-width: 7.5em; padding-inline: 8px; }
.aside, .idea > * { line-height: 1; white-space: normal; }
.aside { flex: 1; max-width: 6em; padding: 0 3px; }
.tool, .idea > :nth-child(3) { flex: 0 1 auto; min-width: 0; }
:not(.tool) + .tool { margin-inline-start: auto; }

.idea { display: flex; align-items: center; gap: 6px; padding-top: 7px; border-top: 1.5px dashed #d9cca8; }
.idea.trying { border-color: var(--tacking); }
.idea button { min-height: 30px; padding: 0 10px; background: #f4edda; color: var(--tacking); font-size: 0.85rem; font-weight: 700; }
.idea button:enabled:hover { background: #ece1c2; }
.idea small { color: var(--pencil); font-size: 0.8rem; }

@media (width < 840px) {
  .guide { gap: 6px; }
  .message { min-height: max(2.6rem, var(--held)); }
  .message p { font-size: 0.98rem; }
  .actions { gap: 2px; }
  .idea { gap: 4px; height: var(--idea-height); }
  .idea button { min-height: 34px; padding: 0 8px; }
  .actions .primary { min-width: 6.5em; }
}
