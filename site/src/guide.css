.guide { display: flex; flex-direction: column; justify-content: space-between; gap: 10px; }
.message { display: grid; gap: 4px; }
.message p { margin: 0; font: 1.08rem / 1.3 var(--font-heading); }
.actions { display: flex; flex-wrap: wrap; gap: 6px; }
.complaint { color: var(--wrong); }
.complaint small { color: inherit; white-space: nowrap; }
.guide.hinting { background: #fff5cf; box-shadow: 0 0 0 1.5px var(--gold), 2px 6px 14px rgb(60 40 10 / 0.2); }
.actions .primary { min-width: 7.5em; }
:not(.tool) + .tool { margin-inline-start: auto; }

@media (width < 840px) {
  .guide { gap: 6px; }
  .message { min-height: 2.6rem; }
  .message p { font-size: 0.98rem; }
  .actions { gap: 2px; }
  .actions .primary { min-width: 6.5em; }
}
