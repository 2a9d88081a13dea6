# Reviews

All five bugs below have since been fixed. The points for the owner to decide are still open.

## 2027-01-09, a second review, at bb77a99

This one looked where the review below didn't: what lies under a finger or a pointer, small phones, and the browser's own settings. Four bugs were found, and the last two are small. All were seen on the built site in Chromium, with real mouse, touch and key events. No code has changed since the review below, so its bug is still open too.

### Bug 1: on a small phone, tapping Hint twice clears the tray

**Input.** Open Thimble No. 1 on a touch screen of 360 by 800. Put the blue square in A1 and the blue flower in B1. Without scrolling, tap the middle of Hint, and 0.7 s later tap the same spot for the explanation.

**The right answer.** The hint is explained, and the tray stays as it is. README.md says that Hint "says where to look, then explains one step, and then makes it for you", and at 390 wide each tap on that spot does the next of those.

**What it did.** The second tap was Start over. After the first, Explain is a row higher, and Start over's unlabelled eraser has moved from the far right to where Hint was. The tray is emptied and saved that way, with no question and no message. Undo brings it back, but after a reload it's gone.

It also happened at 320 by 568. With the taps on Hint's bulb, it happened at 344, 360 and 368 wide, and on a phone held sideways, at 844 by 390 and 852 by 393. It didn't at 375, 390, 412 or 896 wide, nor with the taps only 0.15 s apart. Those widths are with the Liberation fonts, and may differ a little with a phone's own.

### Bug 2: in high contrast, a "no" note is drawn as a "yes"

**Input.** Turn on forced colors, as Windows' contrast themes do. (It was emulated here, by `forced-colors: active`.) In Thimble No. 1, note "not red" and "not four holes" in B2, and "red" and "four holes" in C2. Press Escape.

**The right answer.** B2's two notes are struck through, as they are in ordinary colors, since they say the opposite of C2's.

**What it did.** Both compartments show a plain red spool and four plain dots, B2's only a little smaller. The stroke shows only while its compartment is chosen. Pins lose their tags as well, so the "four holes" that's pinned in A2 looks just like B2's "not four holes". It's the same in a dark theme and a light one. Hints write such notes too.

### Bug 3: a click on the rim of one button can place its neighbor

**Input.** Open Thimble No. 1 at 1280 by 800, and choose A1. Click at (985, 285), which is on the yellow square, about 4 pixels inside its upper right edge and well clear of any other button.

**The right answer.** The yellow square goes into A1.

**What it did.** The blue square went into A1. In Heirloom No. 1, a click at (856, 432), on the yellow flower with four holes, placed the blue round button with four holes. Over handful No. 1 at each size, and at 390, 1280 and 1920 wide, up to 1.5% of a button's face belongs to a neighbor, and up to 2.6% to no button.

### Bug 4: Cross out comes back on by itself

**Input.** In Thimble No. 1, put the blue square in A1, choose A1 and press Put back. Press Cross out, and then Undo, which fills A1 and turns Cross out off. Press Put back, and click the blue square.

**The right answer.** The blue square goes into A1. README.md says that Cross out stays on until "the compartment is let go or filled", and that "otherwise a click places a button".

**What it did.** Put back turned Cross out on again, as the pad and the guide showed, and the click crossed out the blue square.

### For the owner to decide

- **A swipe that's meant to scroll can change the tray.** At 390 by 664, Heirloom's Hint is below the screen, and buttons cover most of the tin. A swipe up that starts on one doesn't scroll, but drops it where the finger lifts, in place of any button there. One that starts on a placed button and ends outside the tray takes it out. Undo brings either back.
- **Large text doesn't fit a phone.** With the browser's font at 24 pixels, the page is 497 wide on a screen of 390. Heirloom's link, Copy link and How to play are off its edge, and the three labels for holes overlap.
- **Letter keys depend on the keyboard's layout.** On a Russian one, the R key notes nothing.

### Tried, and found right

- Today's handful in Arabic, Persian, Hebrew, Thai, German and Japanese locales, from UTC-11 to UTC+14.
- The dark scheme, and Chromium's automatic darkening.
- With storage blocked, the game plays on and says that it couldn't save.
- Keys don't reach the tray behind How to play or Unfinished. A capital letter works, and so does a digit that needs Shift.
- Hint, Try an idea, Undo, Escape and a right click in the middle of a drag. By touch, a cancelled drag, two fingers at once, a long press, and a tap that wobbles by up to 14 pixels.
- Double clicks on a trial's buttons, on Hide hint, and on the last button as the lid closes.
- A number's tooltip is never left over after Undo or Redo.
- Heirloom No. 1 by hints alone, in a trial, at 390, 412, 1024 and 1280 wide. No other button ever took Hint's place.
- With 200 Heirlooms saved and the processor slowed four times, a move takes under 0.1 s, and a new handful 0.7 s.

No other browser, real phone or screen reader was tried.

## 2027-01-09, at 01bd6b5

One bug was found. Everything below was seen on the built site in Chromium, with real mouse, touch and key events.

### Bug: opening a link with a tray erases what another tab saves while it loads

**Input.** Put any button in A1 of Heirloom No. 1, and copy the link with the tray. Do the same for Heirloom No. 2. In a fresh browser, middle-click both links on another page, half a second apart.

**The right answer.** Each tab shows its link's tray, and Unfinished lists both games. README.md says that a link's tray is "saved and listed like any other game", and that "an unfinished game is never lost to make room, unless 100 other unfinished games have been played since". It lets a move be dropped only when two tabs move on *one* tray.

**What it did.** Only one game is saved. The other tab has an empty tray, Undo greyed out and no message. Its address has already lost its `&with=`, so a reload doesn't bring the tray back. That happened 12 times in 12 with the clicks 0, 0.3, 0.5 and 0.7 s apart, and never at 1.5 s. Two Thimble links did it up to 0.2 s apart. These times are from a 4-core machine.

The same happens to the player's own moves, made in one tab 0.15 or 0.3 s after a second tab begins to load the link for Heirloom No. 1:

- **In another handful.** Put a button in B2 of Thimble No. 1. It shows, and then goes back to the tin, with Undo greyed out and no message. It should stay, as it does when the second tab loads an ordinary link.
- **In the same handful.** Put a first button in A2 of Heirloom No. 1. It shows, and then the link's tray replaces it, with no question in either tab. README.md says "A link never replaces a tray that you've begun or solved, unless you say so."

### For the owner to decide

- **"Undo brings yours back until you reload" promises too much.** Begin a handful in one tab, open a link for it in a second, and take the link's tray. The first tab follows, with Undo greyed out. Make one note there, and the second tab's Undo is greyed out too, with no reload. README.md says that another tab ends Undo, but the question doesn't, and a link usually opens in a new tab.
- **Pressing twice for "no" can rub out a right note.** In B1 of Thimble No. 1, note "red", and then press blue twice. Only "not blue" is left, since the first press noted "blue". "Red" and "not blue" don't contradict each other. Undo brings it back.
- **A link that's damaged before its tray's part opens another handful without a word.** `?tray=heirloom&handful=1)`, as a messenger may link it, opens today's Thimble in a fresh browser. So does a link with a tray whose `&` became `&amp;`, and the page doesn't say that a tray was lost.
- **A drag that's called off can still place the button.** Choose A1, drag a button from the tin over the tray and back to its own spot, and let go. It goes into A1. So it does if you press Escape and let go while still over its spot.

### Tried, and found right

- 20 puzzles, five at each size and with seeds 0 and 99,999,999, each have one solution by a separate search. After random buttons, notes, crosses and trials, hints finished each, and none of the 444 concluded anything false. The slowest took under 0.1 s.
- 23 trays from those games arrived whole in a fresh browser.
- Links that were cut short, given a trailing `.` or `)`, or had more added to the query.
- Taking a link's tray over a trial, playing another handful, and getting the tray back by Undo.
- A link onto 100 unfinished games, full storage, a save with one damaged game, and Back to a cached page after another tab had moved.
- Dragging, swapping and right clicks, the keys after the focused button has gone, and screens from 320 to 1280 wide.
- 12,464 more deals, with the dates of 2030 to 2032, are all set without a panic.

No other browser was tried.
