.guide { display: flex; flex-direction: column; justify-content: space-between; gap: 10px; }
.message { display: grid; gap: 4px; }
.message p { margin: 0; font: 1.08rem / 1.3 var(--font-heading); }
.actions { display: flex; flex-wrap: wrap; gap: 6px; }
.complaint { color: var(--wrong); }
.complaint small { color: inherit; white-space: nowrap; }
.guide.hinting { background: #fff5cf; }
.actions .primary { min-width: 7.5em; }
:not(.tool) + .tool { margin-inline-start: auto; }
