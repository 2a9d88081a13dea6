# Reviews

## 2027-01-09, at 01bd6b5

One bug was found. Everything below was seen on the built site in Chromium, with real mouse, touch and key events.

### Bug: opening a link with a tray erases what another tab saves while it loads

**Input.** Put any button in A1 of Heirloom No. 1, and copy the link with the tray. Do the same for Heirloom No. 2. In a fresh browser, middle-click both links on another page, half a second apart.

**The right answer.** Each tab shows its link's tray, and Unfinished lists both games. README.md says that a link's tray is "saved and listed like any other game", and that "an unfinished game is never lost to make room, unless 100 other unfinished games have been played since". It lets a move be dropped only when two tabs move on *one* tray.

**What it did.** Only one game is saved. The other tab has an empty tray, Undo greyed out and no message. Its address has already lost its `&with=`, so a reload doesn't bring the tray back. That happened 12 times in 12 with the clicks 0, 0.3, 0.5 and 0.7 s apart, and never at 1.5 s. Two Thimble links did it up to 0.2 s apart. These times are from a 4-core machine.

The same happens to the player's own moves, made in one tab 0.15 or 0.3 s after a second tab begins to load the link for Heirloom No. 1:

- **In another handful.** Put a button in B2 of Thimble No. 1. It shows, and then goes back to the tin, with Undo greyed out and no message. It should stay, as it does when the second tab loads an ordinary link.
- **In the same handful.** Put a first button in A2 of Heirloom No. 1. It shows, and then the link's tray replaces it, with no question in either tab. README.md says "A link never replaces a tray that you've begun or solved, unless you say so."

### For the owner to decide

- **"Undo brings yours back until you reload" promises too much.** Begin a handful in one tab, open a link for it in a second, and take the link's tray. The first tab follows, with Undo greyed out. Make one note there, and the second tab's Undo is greyed out too, with no reload. README.md says that another tab ends Undo, but the question doesn't, and a link usually opens in a new tab.
- **Pressing twice for "no" can rub out a right note.** In B1 of Thimble No. 1, note "red", and then press blue twice. Only "not blue" is left, since the first press noted "blue". "Red" and "not blue" don't contradict each other. Undo brings it back.
- **A link that's damaged before its tray's part opens another handful without a word.** `?tray=heirloom&handful=1)`, as a messenger may link it, opens today's Thimble in a fresh browser. So does a link with a tray whose `&` became `&amp;`, and the page doesn't say that a tray was lost.
- **A drag that's called off can still place the button.** Choose A1, drag a button from the tin over the tray and back to its own spot, and let go. It goes into A1. So it does if you press Escape and let go while still over its spot.

### Tried, and found right

- 20 puzzles, five at each size and with seeds 0 and 99,999,999, each have one solution by a separate search. After random buttons, notes, crosses and trials, hints finished each, and none of the 444 concluded anything false. The slowest took under 0.1 s.
- 23 trays from those games arrived whole in a fresh browser.
- Links that were cut short, given a trailing `.` or `)`, or had more added to the query.
- Taking a link's tray over a trial, playing another handful, and getting the tray back by Undo.
- A link onto 100 unfinished games, full storage, a save with one damaged game, and Back to a cached page after another tab had moved.
- Dragging, swapping and right clicks, the keys after the focused button has gone, and screens from 320 to 1280 wide.
- 12,464 more deals, with the dates of 2030 to 2032, are all set without a panic.

No other browser was tried.
