# Buttons From the Biscuit Tin

This is a logic puzzle in a web page. You get a handful of buttons, all different, and a tray with a compartment for each. Every button has four features:

- Its **color** is red, yellow, green or blue.
- Its **shape** is round, square or flower.
- Its **size** is small or large.
- It has two, three or four **holes**.

A number between two compartments says exactly how many features their buttons share, and a pinned tag gives away one feature of a compartment's button. Just one arrangement uses every button and fits every clue.

There are four sizes of tray: Thimble takes 6 buttons, Pincushion 9, Workbasket 12 and Heirloom 16. Each has a handful of the day, and as many others as you like.

## Run it

You need Stet, and Node 22.15 or later. In this folder, run:

    stet run --watch

Then open <http://127.0.0.1:8080/?tray=thimble&handful=1>. That's Thimble No. 1, which has these pins and numbers:

             A                B                C
    1   [  large   ]  2  [          ]  0  [four holes]
             0                0                3
    2   [four holes]     [          ]  1  [          ]

The 0 between A1 and A2 means that they share nothing. A1 is large, so A2 is small. A2 also has four holes, and the only small button with four holes is the green flower. Click A2, and then that flower.

`stet prove` proves the claims, `stet test --scripts` runs the tests, which need Chromium, and `stet release` writes the site to site/dist.

## The page's rules

The page's **?** explains how to play, and lists the keys.

### Buttons, notes and crosses

- Choose a compartment and a button in either order, or drag the button. A click or a tap does what you aimed it at, so a press on a button's drawn face is for that button, dimmed or not. Off every face, it's for the button whose circle it's in, which is as large for a small one.
- The tin dims the buttons that don't fit the chosen compartment, and so never the right one unless you've made a mistake. A switch under **?** stops it from going by the numbers. Rest the pointer on a number to see what its buttons really share.
- Note a feature on the pad by pressing once for yes and twice for no. A right click goes straight to no.
- To rule out a button for an empty compartment, press **Cross out** and then the button, or right-click the button. The same again takes the cross off. A crossed button doesn't fit there, for the page or for a hint, however the switch is set. You can still put it there, and then the cross clashes but doesn't prevent a win.
- Cross out stays on until it's pressed again, its compartment is let go or filled, you go to another handful, or a trial begins or ends. Only you turn it on again. A drag still places a button, and one that places nothing leaves Cross out on.
- A button in hand is let go for good once Undo, Redo or another tab places it.
- An empty compartment shows how many crosses it has. A cross stays when its button is placed or moved, and you can take it off once that button is back in the tin.
- **Undo** is kept for each handful until you reload, or another tab changes that tray. **Start over** clears the tray and ends any trial without asking, since Undo takes that back.
- In high contrast you can read all that you can in ordinary colors. The tray, the tin and the pad keep their own colors, and a number that's met is also round and ringed.

### Hints

- **Hint** says where to look, then explains one step, and then makes it. Before any step it shows a wrong button, then a wrong note, and then a wrong cross. Its reason mentions your crosses when one of them rules out a button that would otherwise fit.
- The count of hints belongs to the handful, so Start over, Unpick and links don't change it. A hint that's asked for again after a reload counts again.
- From 320 pixels wide up, another tap on Hint's spot while a hint is showing takes the next step or does nothing. For that, the guide's buttons stay in their rows, and its message keeps its height until your own next move.

### Trials

- **Try an idea** begins a trial, and an unsolved tray can have one at a time. Each button, note or cross that wasn't in its place at the start is *tacked in*, and has a dashed thread round it. Tacked crosses are counted apart.
- **Keep** ends the trial and leaves the tray as it is, and so does solving the tray. **Unpick** brings back exactly the tray on which the trial began.
- **Unpick and cross out** is offered if the trial's first move put a button from the tin into an empty compartment. It also crosses out that button there, right or not. A move that was undone isn't the first, but one that was reversed by hand is.
- Beginning a trial is one move for Undo and Redo, and so is each way of ending it. Hints go by the tray as it stands, and following one is a move of the trial.

### Links

- The address names the handful, so a bookmark keeps it and **Copy link** sends it to a friend. Old links and saved games must always open what they first did.
- **Copy link with my tray** is on offer while an unsolved tray holds a button, a note or a cross. The link carries exactly those, tacked or not, in at most 400 more characters after `&with=`. It leaves out their order, the trial and the count of hints. Copying isn't a move, and the page says what it copied, or shows the link if the browser won't copy.
- Opening that link lays out its tray, mistakes included, as one move that ends any trial. The address then becomes the ordinary one. If your tray already holds the same things, nothing changes.
- A link never replaces a tray that you've begun or solved without asking, and Escape keeps yours. It also asks if another tab begins that tray while the link is loading, though the link's tray may show for a moment first.
- No link breaks the page, or lays out a tray that playing couldn't make. If the tray's part is cut short, altered, blank, solved or meant for another handful, the handful opens as usual, and the page says that the tray couldn't be read.

### Saved games

Each move or counted hint *plays* a game, which saves it in the browser with its trial, and other tabs follow. A game is *unfinished* if it isn't solved, and has a button, a note, a cross or a trial.

- **Unfinished** lists every such game once, with the last one played first, and marks any trial and the game on the table. An entry opens its game at its own address, and Back returns. Neither the list nor opening a game saves anything, and no key plays the tray behind the list.
- The latest 100 unfinished games are kept, and the latest 100 others. When a save would make 101 of a kind, the one of that kind that was played longest ago goes.
- A size's link opens the latest saved game of that size if that's unfinished, and otherwise today's handful. The bare address does the same for the size that was played last. A solved tray's lid offers "Today's handful" first, until that's solved.
- What one tab saves for a handful never erases what another saved for a different one.
- If the browser refuses a save, the game goes on, and the page says so once until saving works again. Each later move tries again.

## Limits

- The page has been tried only in Chromium, and Stet's pages are experimental.
- Pressing twice for "no" rubs out a "yes" on that feature, and a right click doesn't.
- A link that's damaged before its tray's part can open another handful without a word.
- The link's question promises Undo "until you reload", but another tab's move ends it too.
- A drag that's let go over its own spot is a click. A swipe that starts on a button drags it, and doesn't scroll.
- If you follow Hint down after a long explanation, one tap too many there can reach the trial's buttons.
- A pixel at a square's very tip may belong to no button.
- Large text overflows a phone, and letter keys need a Latin layout.
- If two tabs play one tray before either has heard of the other, the later move or hint is dropped. A link's tray counts as the later, and a tab that made more moves in that time wins. Such tabs can also leave more than 100 games of a kind, until the next moves.
- Earlier versions of the page can't see a game once this one has played it, so reload any tab that's still running one.
- A save that was edited by hand to hold another handful's buttons is listed, and opens blank.

## What's proved

The proofs are about the game's logic, whose rules are `obeys_rules` in site/src/puzzle.stet. What joins that logic to the screen and the browser is only tested, apart from the last group below.

**Puzzles**

- Any puzzle that's dealt has exactly one solution, so no mirrored or swapped arrangement works. Whichever right moves you've made, there's a deduction to make until the tray is full.
- The buttons are all different and fill their rows, and every clue has a place of its own to be drawn.
- It isn't proved that every seed gives a puzzle. The setter checks each time that deduction finishes its puzzle, and panics otherwise.

**Playing**

- A tray is won exactly when it holds the solution, and one that holds the whole handful is either won or has a broken clue. A clue is broken exactly when the buttons in the tray go against it.
- A button fits a compartment exactly when it goes against no pin, note or cross there, and no number whose other button is placed. While your buttons, notes and crosses are right, the right button always fits.
- No button is in two compartments, and no compartment has two notes about one trait, such as red. Placing, putting back, noting, rubbing out and crossing change nothing else, except that a button from the tray swaps places and a new note removes those that it contradicts.

**Trials**

- A trial begins only on an unsolved tray that has none. After any moves that don't solve it, Unpick brings back exactly that tray, and takes away just what counts as tacked.
- Keep leaves the tray as it is, Start over leaves it blank, and a link leaves just its own tray. Each ends the trial. Any other move on the tray ends it exactly when it solves the tray.
- "Unpick and cross out" has a button exactly when the first move put one from the tin into an empty compartment, and adds just that cross.

**Hints**

- There's always a hint, unless the tray is finished and has no mistake, and working it out never panics. If you've made a mistake, the hint is about one, and what it calls a mistake is one.
- What a hint concludes is true, follows from the tray and isn't shown there already. The buttons that it tags include the right one. What it finds to "already match" or to "differ" is right, if it looks at the right compartments, which is only tested.
- Following a hint makes the move that it describes, removes nothing that's right and adds no mistake.

**Links**

A *playable* tray has only the handful's buttons, no note on a pinned feature, no notes that contradict each other and no cross twice. That playing makes only such trays is only tested.

- A tray can be sent exactly when it holds a button, a note or a cross, and isn't solved. If it's playable, it's unpacked just as it was packed, from at most 250 characters. Two playable trays count as the same exactly when they hold the same things.
- Unpacking any text never panics, and gives nothing or a playable tray that could be sent. Text that's cut short gives nothing, which is checked on every call by packing the tray again. That the checksum notices other damage is only tested.

**Saving**

All but the last of these are about one tab's change to the games as it last saw them. Writing that change to storage, and reading it back, is only tested.

- A move changes only its game's tray and trial, and is saved as a win exactly when it's one. A hint changes only the count of hints. Either is saved only over the tray that it was made on, and a move only over the same trial.
- The other games stay as they were and in order, except that the oldest of a kind makes room for the 101st. So an unfinished game is lost only if 100 later unfinished ones are still saved.
- The games to be listed are just the unfinished ones, each once and latest first. For saves that were edited by hand, it's only proved that nothing else is listed, and nothing twice. A size goes on with its latest game whenever that's unfinished.
- A game is loaded exactly when its tray, and its trial's, have the right size and only the handful's buttons. Once it's been read, no game makes loading, saving or listing panic.
- Of the saves that several tabs leave for a handful, one counts. A move's save counts over all that its tab had seen, unless one was edited by hand. It never marks another handful's counting save for removal, except to make room. Which of two moves made at once counts is only tested.

**The whole page**

These are in app.stet, and rest on Stet's experimental model of a page.

- Only a move, a hint that was found and the dimming switch can save. Every saved move has gone through Undo's history, or is an Undo or a Redo. That they save nothing more, and that the history is kept, is only tested.
- A link lays out only a tray that was unpacked, and only after you said yes or a check for a blank tray passed. That check is only tested, so it isn't proved that a link asks first.

## What's only tested

The page's other rules are only tested. These are the widest checks:

- Each seed keeps its puzzle, by 200 recorded ones, and a separate search finds one solution for each of 48. Recorded links and saves of both stored forms still open.
- Separate, plain models check hints' words, counts and tags over whole games, the page over random sessions, and the saved games over long runs. Tests also show that hints end, and finish a tray.
- After every event in a page test, what's chosen can still be played, the saved win is right, no solved tray has a trial, and any hint is about this tray.
- Page tests play by mouse, touch and keys, and read the labels for screen readers. They try phones' layouts, racing tabs, and full or damaged storage. The fullest 200 games take under 4 MB.
- The scripts in test/ use the built page to check the buttons' colors, shapes and rims, high contrast, blind taps on Hint, the longest link and real tabs. Colors outside the puzzle were only checked by eye.

## The code

It's all in site/src, where a view's styles and a file's tests are beside it.

| Part | Files |
|-|-|
| The rules | button, puzzle, board, fitting, checking, trial |
| Reasoning | counting and deduction (single steps), solver, route (the steps to the next button), progress (the proof that nobody gets stuck) |
| Setting and hinting | setter, hint, explaining, words |
| Saving and links | shelf (the games), save_rules (which saves count), save_storage (reading and writing), old_key (earlier versions' saves), parcel (a link's tray) |
| State | deals (which handful), play (its game), choice, moves, history (Undo), dimming, advice (the hint), hand (dragging), keys |
| Views | app, masthead, tray, marks, tin, lid, notepad, guide, sharing, help, unfinished, pictures |
| Test helpers | player, planting (saved games), samples, boxes, onlooker (a plain model) |

Spec functions and the tests' plain models look like the code that they check, and must be kept apart from it.

Links and saves name a puzzle only by its level and seed. So after touching the setter or the order of the solver's steps, run `stet build slow/seeds.stet && tmp/seeds`, which compares 12,464 puzzles. Never rewrite its digests or seeds.txt to make them pass. The order of `whole_tin` and of `possible_marks` can't change either, since saves and links go by them.

The page uses Stet's look, icons, dialog, toasts, tooltips, shortcuts, undo and dragging. It leaves out these parts:

- `Sortable` and list_keys suit a list, while a tray is a grid whose places may be empty.
- The sizes are links to addresses, so they aren't tabs.
- The list of unfinished games has nothing for a data_table to sort or filter, and has a heading and a sentence that a menu couldn't show.
- A trial's endings and the two kinds of link aren't in menus, so that each takes one press.
