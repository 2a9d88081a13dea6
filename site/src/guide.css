.guide { display: flex; flex-direction: column; gap: 7px; min-width: 0; }
.message { display: grid; flex: 1; align-content: start; gap: 4px; }
.message p { margin: 0; font: 1.08rem / 1.3 var(--font-heading); }
.complaint { color: var(--wrong); }
.complaint small { color: inherit; white-space: nowrap; }
.guide.hinting { background: #fff5cf; box-shadow: 0 0 0 1.5px var(--gold), 2px 6px 14px rgb(60 40 10 / 0.2); }

.actions { display: flex; gap: 6px; }
.actions .primary { padding-inline: 8px; }
.aside { max-width: 6em; padding: 0 3px; }
:not(.tool) + .tool { margin-inline-start: auto; }

.idea { display: flex; align-items: center; gap: 6px; padding-top: 7px; border-top: 1.5px dashed #d9cca8; }
.idea.trying { border-color: var(--tacking); }
.idea button { min-height: 30px; padding: 0 10px; background: #f4edda; color: var(--tacking); font-size: 0.85rem; font-weight: 700; }
.idea button:enabled:hover { background: #ece1c2; }
.idea small { color: var(--pencil); font-size: 0.8rem; }

@media (width < 840px) {
  .guide { gap: 6px; }
  .message p { font-size: 0.98rem; }
  .actions { gap: 2px; }
  .idea { gap: 4px; }
  .idea button { min-height: 34px; padding: 0 8px; }
}

/* Keeping Hint under the finger.

   A player taps Hint three times without looking, and no other control, such as Start over, may
   come to that spot between the taps. Three things see to that, and test/hints.mjs checks them. */

/* 1. Neither row of buttons wraps, and Hint keeps its width as its label changes. Where it's tight,
   the other buttons get narrower and their words wrap. */
.actions .primary { flex: none; min-width: 7.5em; }
.aside, .idea > * { line-height: 1; white-space: normal; }
.aside { flex: 1; }
.tool, .unpick-and-cross-out { flex: 0 1 auto; min-width: 0; }

/* 2. The message doesn't get shorter, which would lift Hint and bring a trial's buttons to its spot.
   `press_hint` in guide.stet measures the message, and sets --held until the player's own next
   move. It doesn't measure an explanation, since holding one so tall could push the next Hint off
   the screen. */
.message { min-height: var(--held); }

@media (width < 840px) {
  .actions .primary { min-width: 6.5em; }
  .message { min-height: max(2.6rem, var(--held)); }

  /* 3. On a phone a hint has to be read with the tray in sight, so the guide sticks to the foot of
     the screen. A trial's buttons then hang below the screen, or they could rise to Hint's spot. */
  .perch { --idea-height: calc(2.125rem + 8px); }
  .perch:has(.hinting) { position: sticky; bottom: calc(-10px - var(--idea-height)); z-index: 5; }
  .idea { height: var(--idea-height); }
}
