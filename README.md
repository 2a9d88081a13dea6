# Buttons From the Biscuit Tin

A logic puzzle in a web page. Sort a handful of buttons into a tray, where the number on a divider says exactly how many features its two buttons share, out of color, shape, size and holes. A pinned tag gives away one feature of a compartment's button.

- Choose a compartment, and the tin dims to show what still fits. Choose a button or drag it to place it.
- Note a feature on the pad before you know the button: once for yes, and twice for no.
- **Hint** says where to look, then explains one step, and then makes it for you. If you've made a mistake, it shows you that first.
- There are four sizes of tray, each with a handful of the day and as many others as you like. The address names the handful, so you can send it to a friend. Your latest 100 games are kept in the browser.
- **?** has the rules and the keys, and a switch that stops the tin from dimming by the numbers.

It's written in Stet, whose pages are experimental. It has been tried only in Chromium.

    stet run --watch    # serves it at http://127.0.0.1:8080
    stet prove          # proves the claims
    stet test           # runs the tests, which need Chromium and Node 22.15 or later
    stet release        # writes the site to site/dist

## The rules that it keeps

The game's rules are stated once, as `obeys_rules` in site/src/puzzle.stet: every button is different and is used exactly once, every pin is right, and every number is the exact count of matching features.

**Proved**

- Any puzzle that's dealt has exactly one solution, so no mirrored or swapped arrangement also works. The page deals only a `Solved`, and that type carries the claim.
- A tray counts as won exactly when it holds that solution.
- No button is ever in two compartments, and a saved game is loaded only if its buttons belong to the handful.
- While your notes and buttons are right, the right button always counts as fitting its compartment, and no number or pin counts as broken.
- What a hint concludes is true of the solution, and what it calls a mistake is one. If you've made a mistake, the hint is about a mistake.

**Checked each time, with a panic if it fails**

- Deduction alone, with no guessing, finishes the setter's puzzle.
- A hint's step follows from what's in the tray at that moment.

**Only tested**

- Those two checks pass, for generated seeds and for trays that are full of random moves, and hints go on until the tray is finished. A separate search of every arrangement agrees that 48 sample puzzles each have one solution.
- A button that doesn't fit is dimmed, and a clue that's broken is pointed out.
- The hints' wording, and that numbers go only between compartments that touch.
- All that the page draws and does: pictures, notes, dragging, keys, Undo, saving, links and layout. The style sheets' colors were only checked by eye.

## The code

It's all in site/src, where a view's styles and a file's tests are beside it.

| Part | Files |
|-|-|
| The rules | button, puzzle, board, fitting, checking |
| Reasoning | counting and deduction make single steps, solver runs them to the end, and route finds the few that the next button needs |
| Setting and hinting | setter, hint, explaining, words |
| State | shelf (what's saved), deals, play, advice, hand (dragging), keys |
| Views | app, masthead, tray, marks, tin, lid, notepad, guide, help, pictures |

Links and saved games hold only a level and a seed. So a change to the setter, or to the order of the solver's steps, changes what they open. One test pins a seed's puzzle to catch that.

The page uses Stet's look, icons, dialog, toasts, tooltips, shortcuts, extra/undo and extra/sortable's dragging. It leaves out `Sortable` itself, which reorders a list, since a tray has fixed places that may be empty. It also leaves out widgets/list_keys, which moves along one axis, and widgets/tabs, since the four sizes are links to addresses.
