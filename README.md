# Buttons From the Biscuit Tin

A logic puzzle in a web page. Sort a handful of buttons into a tray, where the number on a divider says exactly how many features its two buttons share, out of color, shape, size and holes. A pinned tag gives away one feature of a compartment's button.

- Choose a compartment, and the tin dims to show what still fits. Choose a button or drag it to place it.
- Note a feature on the pad before you know the button: once for yes, and twice for no.
- **Cross out** a button that can't go in the chosen compartment: press Cross out on the pad, or **X**, and then the button. A right click on the button does it in one go. The same again takes the cross off.
- **Try an idea** when you want to test a guess. All that you add is tacked in, until you **Keep** it or **Unpick** it. The keys are **T**, **K** and **U**, and **C** for Unpick and cross out.
- **Hint** says where to look, then explains one step, and then makes it for you. If you've made a mistake, it shows you that first.
- There are four sizes of tray, each with a handful of the day and as many others as you like. The address names the handful, so you can send it to a friend. Your games are kept in the browser, and **Unfinished** lists those that you've begun and not solved.
- **Copy link with my tray**, or **M**, makes a link that also takes your buttons, notes and crosses, to another device or to a friend.
- **Undo** is kept for each handful until you reload, or until another tab changes that tray. If two tabs move on one tray at once, the later move is dropped.
- Rest the pointer on a number, or press **N**, to see what its buttons really share.
- **?** has the rules and the keys, and a switch that stops the tin from dimming by the numbers.

It's written in Stet, whose pages are experimental. It has been tried only in Chromium.

    stet run --watch       # serves it at http://127.0.0.1:8080
    stet prove             # proves the claims
    stet test --scripts    # runs the tests, which need Chromium and Node 22.15 or later
    stet release           # writes the site to site/dist

## Clicks, taps and contrast

These must always hold:

- A click or a tap does what you aimed it at.
- In high contrast you can read all that you can in ordinary colors.

**Hint**

- From 320 wide up, another tap on Hint's spot while a hint is showing takes the hint's next step, or at worst does nothing, when a long explanation has pushed Hint down. It never reaches another control.
- For that, the guide's rows of buttons never wrap, and after a press of Hint its message takes at least the room that it did before, until your own next move.

**Buttons**

- A click, a right click or a drag that starts on a button's drawn face is for that button, dimmed or not.
- A button that's in hand is let go for good once Undo, Redo or another tab places it.
- Off every face, a press is for the button whose circle it's in. That's as large for a small button as for a large one.

**High contrast**

- In forced colors, dark or light, the tray, the tin and the pad keep their own colors, since the puzzle is told by them. The rest of the page takes yours.
- A number that's met is then also round and ringed, so that it differs from an open one by more than its color.

## Crosses and trials

These must always hold:

- Unpick brings back exactly the buttons, notes and crosses on which the trial began, whatever happened in between.
- While your buttons, notes and crosses are right, the right button is never dimmed, and Hint has a true next step until the tray is solved.
- Every link and every saved game opens just what it did before there were crosses and trials.

**Crosses**

- Any button in the tin can be crossed out for an empty compartment. It then doesn't fit there, for the page or for a hint, however the dimming switch is set.
- Cross out stays on until it's pressed again, the compartment is let go or filled, you go to another handful, or a trial begins or ends. Once it's off, only you turn it on again. While it's off a click places a button. A drag always does, and one that places nothing leaves Cross out on.
- An empty compartment shows how many crosses it has, with any tacked ones counted apart. That includes any whose button is now in another compartment, which can be taken off once that button is back in the tin.
- A cross counts as a note for saving, Undo, Start over and unfinished games. Placing or moving a button never removes one.
- A button can still be put where it's crossed out. The cross then clashes, and doesn't prevent a win.
- Hint shows a wrong button first, then a wrong note, and then a wrong cross, all before any deduction. Its reason mentions your crosses when one of them rules out a button that would otherwise fit where it's looking.

**Trials**

- An unsolved tray can have one trial at a time. Each button, note or cross in the tray that wasn't in that place when the trial began is **tacked in**, and is drawn with a dashed thread round it.
- **Keep** ends the trial and leaves the tray as it is. **Unpick** ends it and brings back the tray on which it began.
- **Unpick and cross out** is offered if the trial's first move put a button from the tin into an empty compartment. It also crosses out that button there, right or not. A move that was undone isn't the first, but one that was reversed by hand is.
- Beginning a trial is one move for Undo and Redo, and so is each way of ending it. Solving the tray keeps the trial, and Start over ends it and clears the tray. Undo brings it back after either.
- A trial is saved with its game, and other tabs follow it. Its entry in the list says "Trying an idea".
- In a trial, hints go by the tray as it stands, and following one is a move of the trial. Unpicking never lowers the count of hints.

## Links that carry a tray

These must always hold:

- The link carries exactly the buttons, notes and crosses that the tray held when it was copied.
- No link, however damaged, breaks the page or lays out a tray that couldn't be made by playing.
- A link never replaces a tray that you've begun or solved, unless you say so.

**Copying**

- **Copy link with my tray** is on offer while the tray holds a button, a note or a cross, and isn't solved. It says what it copied, or shows the link if the browser won't copy it. Copying isn't a move.
- The link is the handful's ordinary one, and then `&with=` and the tray, in 400 more characters at most. It needs no server.
- What's tacked in is sent along with the rest. The trial, the count of hints and the order in which things were added aren't sent.

**Opening**

- The link's tray is laid out, mistakes included, as one move that Undo takes back. It's saved and listed like any other game, and the address becomes the handful's ordinary one. Your own count of hints stays as it was.
- If you've begun or solved that handful, the page asks first, which the ticket left open. Undo alone wouldn't do, since it's gone after a reload. Taking the link's tray ends your trial, as Start over does, and Escape keeps your own tray.
- A move that another tab makes while the link is loading begins that handful, so the page asks. If it hadn't yet heard of the move, the link's tray shows for a moment first.
- If your tray already holds just what the link does, nothing is asked and nothing changes, so any trial goes on.
- If the tray's part is cut short, altered or meant for another handful, the handful opens as by its ordinary link, and the page says that the tray couldn't be read. So it does for a blank or a solved tray, which the page never sends.

## Saved games

A game is **unfinished** when it isn't solved, and its tray holds a button, a note or a cross, or has a trial on. So a full but wrong tray is unfinished, and one that was started over, or where hints were only looked at, isn't. **Playing** a game means making a move or taking a counted hint.

These must always hold:

- An unfinished game is never lost to make room, unless 100 other unfinished games have been played since.
- What one tab saves for a handful never erases what another saved for a different one.
- The list shows every saved unfinished game exactly once, and nothing else.
- Opening the list, or a game from it, changes nothing that's saved.

The owner has also settled these:

- **The list** has all sizes, with the last one played first, and marks the game on the table. An entry opens its game at its own address, and Back returns to the one before. An open list follows what other tabs save, and no key plays the tray behind it.
- **The latest 100 unfinished games are kept, and the latest 100 others,** solved or blank. When a save would make 101 of one kind, the one of that kind that was played longest ago goes. A move that solves, unsolves, clears or begins a tray changes its kind at once.
- **A size's link** goes on with the latest saved game of that size if that's unfinished, and otherwise opens today's handful. The bare address does the same for the size that was played last. Only saved games count, so once a size's later solved games have been pushed off, its link goes on with an earlier unfinished one.
- **A bookmark keeps its handful,** since the address names it. The lid of a solved handful offers "Today's handful" first, whenever today's at that size isn't solved.
- **Start over doesn't ask first,** since Undo takes it back.
- **The count of hints belongs to the handful.** It outlasts Start over, and a hint that's asked for again after a reload counts again.

The browser has no lock on its storage, which leaves these limits when two tabs save before either has heard of the other. That takes a few milliseconds, or as long as one of them is busy.

- Of two moves on one tray, the later is dropped. A hint is a move for this, and a link's tray always counts as the later. If a tab makes several in that time, the tab that made more wins.
- Each makes room by the games that it knows of, so a kind can have more than 100 until the next moves.

Each game is saved under a key of its own, which earlier versions of the page don't read. A game that one of them saved moves to such a key when it's next played. So a tab that's still running an earlier version should be reloaded.

## The rules that it keeps

The game's rules are stated once, as `obeys_rules` in site/src/puzzle.stet: every button is different and is used exactly once, every pin is right, and every number is the exact count of matching features.

The proofs are about the game's logic. Apart from the three rules under "Proved about the whole page", what joins that logic to the screen is only tested: what's drawn or dimmed, which move a click or a key makes, Undo, the clipboard, the address and the browser's storage.

**Proved about puzzles**

- Any puzzle that's dealt has exactly one solution, so no mirrored or swapped arrangement also works.
- You never have to guess. Whichever right moves you've made, there's a deduction to make until the tray is full.
- Every clue has a place to be drawn. The buttons are all different and fill their level's rows, a number is only between compartments that touch, no divider has two, and no pin hides a different one.

**Proved about playing**

- A tray counts as won exactly when it holds the solution. One that holds the whole handful is either won or has a broken clue.
- A button fits a compartment exactly when it goes against no pin, note, cross or number there, counting the numbers whose other button is placed. While your buttons, notes and crosses are right, the right button always fits.
- A number or a pin counts as broken exactly when the buttons in the tray go against it, and so never while they're right.
- No button is ever in two compartments, and no compartment has two notes about one trait.
- Placing a button, putting one back and rubbing out a note change nothing else, except that a button from the tray swaps places. A new note removes just the notes that it contradicts. (Pressing twice for no makes a yes first, so "not blue" made that way removes "red".) None of these touches a cross, and making a cross or taking one off changes nothing else.

**Proved about trials**

- A trial begins only on an unsolved tray that has none, and nothing changes the tray that it remembers. So after any moves that don't solve the tray, Unpick brings back exactly the buttons, notes and crosses on which it began.
- Keep leaves the tray as it is, Start over leaves no trial and a blank tray, and taking a link's tray leaves no trial and just that tray. Any other move on the tray ends the trial exactly when it solves it.
- "Unpick and cross out" has a button to cross out only if the trial's first move put one from the tin into an empty compartment, and then it always has that one. It adds just that cross to the tray on which the trial began.
- What counts as tacked is just what Unpick would take away.

**Proved about saving**

All but the last two are about one tab's change to the saved games, as that tab last saw them. Turning that change into saves in the browser's storage, and those back into games, is only tested, apart from those two.

- A move changes only its game's board and trial, so Unpick can't lower the count of hints. It is saved as a win exactly when it's one. A hint changes only its game's count of hints.
- A move or a hint is saved only if the saved tray is still the one that it was made on. For a move, the trial has to be the same too. That the page compares with the tray that was showing is only tested.
- The other games stay as they were and in order, except that the oldest of a kind goes when there would be more than 100 of that kind.
- A move or a hint never loses another unfinished game, unless 100 unfinished games that were all played after it are still saved.
- The games to be listed are just the saved unfinished ones, each once, with the last one played first. If a save was edited to hold a handful twice, or a tray of the wrong size, it's only proved that nothing else is listed, and nothing twice.
- A saved game is loaded exactly when its tray is the right size and holds only the handful's buttons. In a trial, that also goes for the tray on which it began. Once it's been read from storage, no saved game can make loading, saving or listing panic.
- A size of tray goes on with its latest saved game whenever that's begun and unfinished.
- Whatever saves several tabs have left, a handful that has any has one that counts, which is one of its own. A move's save counts over all that its tab had seen for that handful, unless one was edited by hand. Which of two moves made at once counts, as when a link gives way, is only tested.
- Saving one handful never marks for removal the save that counts for another, unless that game has had to make room.

**Proved about links**

A *playable* tray here has only the handful's buttons, each in one place at most, no note on a pinned feature, no two notes that contradict each other, and no cross twice or on a button from outside the handful. That playing makes only such trays is only tested.

- A tray can be sent exactly when it holds a button, a note or a cross, and isn't solved.
- Any playable tray that can be sent is unpacked with exactly the buttons, notes and crosses that it was packed with. For 16 compartments or fewer, it takes 250 characters at most.
- Whatever the text is, unpacking never panics, and gives either nothing or a playable tray that's neither blank nor solved.
- Text that's cut short gives nothing. That rests on a check at every unpacking, that packing the tray again gives the very same text. That the checksum notices a changed character, or another handful, is only tested.
- Your tray counts as the same as a link's exactly when they hold the same buttons, notes and crosses, if both are playable.

**Proved about hints**

- There's always a hint, unless the tray is finished and has no mistake. Working it out never panics. That it ends, and that hints finish a tray, is only tested.
- What a hint concludes is true of the solution, follows from the tray as it is, and isn't shown there already. What it calls a mistake is one. If you've made a mistake, the hint is about a mistake.
- Following a hint makes the move that it describes, and never removes a right button, note or cross. A tray that had no mistake still has none.
- The buttons that a hint tags for a compartment include the right one.
- The features that a hint finds to "already match", or to "differ", are just those that do in the solution, provided that it looks at the right compartment on each side. That it does is only tested, as are all of a hint's words and counts, and whether it mentions your crosses.

**Proved about the whole page** (in app.stet, and resting on Stet's experimental model of a page)

- Only three things can save: a move, counting a hint, and the dimming switch. A hint is counted only if one was found. That they save nothing more, and that opening the list or a game from it does none of them, is only tested.
- Every move that's saved has gone through Undo's history, or is an Undo or a Redo. That the history is kept, so that Undo can take the move back, is only tested.
- A link lays out only a tray that was unpacked, and only after you said yes or a check for a blank tray passed. That check is only tested, so it isn't proved that a link asks before it replaces your tray.

**Checked each time, with a panic if it fails**

- Deduction alone finishes the setter's puzzle. So it isn't proved that every seed gives a puzzle, though every one that's been tried does.

**Only tested**

- Every seed keeps the puzzle that it first gave. The tests compare 200 whole puzzles, 50 at each level, and load a game as the first version saved it, and one with crosses and a trial. slow/seeds.stet compares 12,464.
- A separate search of every arrangement agrees that 48 sample puzzles each have one solution.
- A hint's words, counts and tags are right. Over whole games at every level, with crosses and without, each is compared with what a separate, plain model can see on the table.
- The page agrees with a plain model over random sessions in one small tray: buttons, notes, crosses, trials, what's tacked, dimming, broken clues, the win, Undo, the list of unfinished games, links with a tray, reloading and a second tab.
- The shelf agrees with a plain model that has a pile for each kind, over long runs that fill both.
- An open list follows another tab, works by the keys, keeps them from the tray, and fits a phone with 100 entries.
- Crosses and trials work by mouse, by touch and by keys, and a screen reader's labels name them. On a phone, a trial shows without scrolling, and crosses cover no number.
- Every cross reads back as it was saved, and a full shelf of the fullest trays takes under 4 MB.
- A link with a tray is copied by mouse, by touch and by keys, and one as this version writes it still opens. test/links.mjs makes the fullest tray on the built page, and sends it from a browser that won't copy.
- Keeping your own tray saves nothing, and taking a link's never overwrites a move that another tab made while the page was asking.
- No other control comes where Hint was. test/hints.mjs taps without looking, and takes 120 hints on screens from 320 to 1280 wide.
- Tabs that haven't heard of each other lose nothing in different handfuls, and a link asks after a move that it had missed. test/tabs.mjs races real tabs.
- Games that earlier versions saved open, and don't come back once they've made room. What the browser refuses to save is saved at a later move, if there's room by then.
- In emulated forced colors, each state of the tray, the tin and the pad changes the picture about as much as it does in ordinary colors, which test/contrast.mjs measures. The rest of the page was only checked by eye.
- Every part of a button's face is that button's. test/rims.mjs surveys one handful of each size, and presses each button's farthest tip.
- A lid offers today's handful just while that's unsolved.
- After every event in any page test, what's chosen can still be played, no Cross out or button in hand lies hidden where it could come back, the saved win is right, no solved tray has a trial on, and the hint that's showing is about this board.
- Numbers and pins are drawn where they apply. Buttons, pins, notes and the pad are drawn in their own colors, which test/pictures.mjs reads from the built page's pixels. It also checks the buttons' shapes and sizes, that dimming and crossing out show, that tacking is dashed, and that a number turns green or red. The page's other colors were only checked by eye.
- A damaged game doesn't take the other saved games with it, and a key that changes nothing saves nothing.
- The keys can show every tooltip but those of pins and notes, which the pad names.
- The rest of what the page does: dragging, keys, saving, links and layout.

## The code

It's all in site/src, where a view's styles and a file's tests are beside it.

| Part | Files |
|-|-|
| The rules | button, puzzle, board, fitting, checking, trial |
| Reasoning | counting and deduction make single steps, solver runs them to the end, and route finds the few that the next button needs. progress is the proof that nobody gets stuck |
| Setting and hinting | setter, hint, explaining, words |
| State | shelf (what's saved), saves and saving (how that's stored), parcel (what a link carries), deals, play, advice, hand (dragging), keys |
| Views | app, masthead, tray, marks, tin, lid, notepad, guide, sharing (which also opens a link's tray), help, unfinished, pictures |

Links and saved games name their puzzle only by a level and a seed. So a change to the setter, or to the order of the solver's steps, can change what they open, which must never happen. After touching either, also run `stet build slow/seeds.stet && tmp/seeds`, which takes a minute or two. Never rewrite its digests or site/src/seeds.txt to make them pass. A saved cross names its button by its place in `whole_tin`, so that order can't change either, and nor can that of `possible_marks`, by which a link names what's in its tray.

The page uses Stet's look, icons, dialog, toasts, tooltips, shortcuts, extra/undo and extra/sortable's dragging. It leaves out `Sortable` itself, which reorders a list, since a tray has fixed places that may be empty. It also leaves out widgets/list_keys, which moves along one axis, and widgets/tabs, since the four sizes are links to addresses. The list of unfinished games is plain links in a dialog. It leaves out extra/data_table, since it has one fixed order and nothing to sort or filter, and widgets/menus, since it also has to show a heading, or a sentence in place of entries. A trial's three endings are plain buttons and not a menu, so that each takes one press. For the same reason "Copy link with my tray" doesn't share a menu with Copy link. It hangs below the guide, since a phone's masthead has no room for it.

The list doesn't set each game's puzzle, which would be slow for 100. So a save that was edited by hand to hold another handful's buttons is listed, and opens blank.

`stet test` says that a few lines of play.stet are "partly tested". Those are its own generated tries of `Board`'s and `Position`'s claims on the closures there, and the claims are proved.
