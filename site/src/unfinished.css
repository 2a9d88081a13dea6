.unfinished { width: min(28rem, 100vw - 20px); background: var(--paper); color: var(--ink); }
