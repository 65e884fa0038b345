# Levels by Their Solutions

A level library for a puzzle about folding paper until matching ink marks meet. The page solves every level within a fold limit of 2 to 5, and lets a designer browse by what solving it involves. It's written in Stet, whose pages are experimental, and has been tried only in Chromium.

    stet run --watch    # serves it on port 8080
    stet test           # checks the code and runs its tests
    stet test --scripts # also tries the built page, with Python and Chromium
    stet release        # writes the site to site/dist

1. **Find a level.** Tick the tricks that the player knows. Then choose a role, a trick, the length of the shortest solution, or the number of good openings. Each choice shows how many levels it has.
2. **Look at it.** Play any of its shortest solutions, or fold it yourself. An optional trick comes with a solution that does without it.
3. **Gather a sequence** of up to eight with + or Suggest, which go by difficulty alone, or with "Plan a lesson". Suggest is on during a solve, and may pick levels that differ only in their inks. You can drag them or swap one for another like it, and a dip is pointed out. Download writes them out with their solutions.

The keys j and k go to the next level and the previous one, a gathers it or takes it out, and ? opens the help. They also work in the level's drawer, in a narrow window. They do nothing while you type, or in the editor, the help, the menu of lessons or the drawer of filters.

The page opens on a generated sample of 480 levels, of which 353 are distinct. Type, paste or open your own under "Your levels". Those, the limit, the ticks and the sequence are saved in the browser. The editor asks before it discards what you've typed, or replaces what another tab has saved.

Only the strip by "Add from a file" takes a dropped file, and Ctrl+Z doesn't take back one that was added. Files go at the end of the text, in order, and the cursor goes there with them. They're UTF-8, and a line that begins with # is a comment. A name can't look like a row, so it needs something besides dots and the letters a to d.

Two slips can't be told from what's meant, so the text is read as it stands, and the editor warns, by line number, of each:

- comment that's under a level's name, before the blank line that ends the level, is as long as its rows, and has only #, dots and the letters a to d;
- name that's as long as its level's rows, and would be a row but for exactly one character.

All warnings show, in line order, and don't stop you saving. While there's a mistake, only that shows. Other slips can pass without a word, such as a top row with two typos and no name above it, which becomes the level's name.

## Small windows and high contrast

Gathering levels never puts the library out of reach. In any window of at least 320 by 320, with up to eight levels gathered, the library has room for a whole tile. If the header and the tray then don't fit, the page scrolls. The tiles scroll by themselves, so scroll the page by the header or the tray, one of which is always in view. The search bar stays above the tiles only where a whole one fits under it.

In a high-contrast theme, light or dark, every tile's name can be read, and the selected tile has a frame. Its name, a chosen filter and a preview's current step are in the theme's highlight.

## Teaching one trick at a time

No trick is ticked as known at first. For a player who knows some tricks, a solved level has one role, and an unsolved level has none.

- **Practice:** one of its shortest solutions uses no unknown trick.
- **Teaches Tuck,** and likewise for each trick: Tuck is unknown, the level requires it, and one of its shortest solutions uses no other unknown trick.
- **Too soon:** any other, even if it requires nothing.

Tiles and the Role facet go by the ticks alone. In the sequence, the player also knows what earlier levels teach, and a level that's too soon or unsolved teaches nothing. The tray shows those roles, and counts the levels that are too soon, if there are any. The download has each role straight after the number of folds.

A level's details give its role in the sequence if it's gathered, in any orientation, and otherwise its role in the library. For that same player, the preview opens on the first of the shortest solutions with the fewest unknown tricks, and the details name those tricks. It moves if a change makes that another solution. The download writes that solution, for the sheet as it was gathered.

**Plan a lesson** takes an unknown trick, and replaces the sequence, using only the levels shown.

1. First come the fewest lessons that lead to one that teaches the trick. Each teaches a trick in its place, and none is easier than the one before. Between equally short runs, the last lesson is chosen first, and so on backward, each the easiest that will do.
2. Then comes practice, from the other levels that require the trick, are Practice by then, and are no easier than the last lesson. It's the easiest for each number of folds, fewest first, while there's room.

Of equally difficult levels, a plan prefers the one that was delivered first, however the library is sorted. If there's no such run of lessons, the page says so and changes nothing. The button is off while the library is being solved, and when every trick is ticked.

## Swapping a level

**Swap for another,** in the details of a level that's gathered in any orientation, puts a stand-in at its place in the sequence. The details move to the stand-in, so you can press again to look through them. No other place changes, and every place keeps its role, but the difficulty may dip.

A stand-in is one of the levels shown. It takes the same number of folds, requires exactly the same tricks, and has the same role at that place. It can't be gathered already, in any orientation, since a sequence never has a level twice.

Stand-ins go by difficulty and then by order of delivery, however the library is sorted. A swap takes the first that comes after the present level, or goes round to the first if none does. A level counts as delivered when the first of its rotations and reflections was, or last if it's not in the library.

If there's no stand-in, the page says so and changes nothing. The button is off for an unsolved level, and while the library is being solved.

## Keeping your work

- **The sequence keeps its own copy of each level.** One is marked "Not in the library" exactly when the library has no rotation or reflection of its sheet, itself included. The mark is in the tray, in its details, and first among its notes in the download. Names, filters and searches play no part, and it doesn't wait for the library to be solved.
- **However often you press the details' add-or-remove button or the key a, only the level that you had open comes or goes.** Once you've taken a level out that way, the details stay on it and offer "Add to sequence", even if it's hidden or "Not in the library", and that mark stays too. They stay until you open another level, or the search, the filter, the ticks, the limit or your levels change, in this tab or another. They stay in the same way on a level that you add while the library is being solved.
- **When you can save, every file that you chose has been added or named as left out.** While any is still to be added, the editor says "Adding files…" and "Save and solve" is off. What you type meanwhile is kept, and if you cancel and discard, none of those files turns up later. The notice of files that were left out lasts until you choose more, and is added to if you do that before the earlier ones are in.
- **Undo, in the tray, takes back one Suggest, plan, swap or Clear at each press,** latest first, as far as the last change by hand: adding, taking out, dragging or sorting. It has no time limit, and a press that changed nothing isn't a step. A change by hand, a change to the sequence in another tab, or a reload leaves nothing to undo. Changing the filter, the limit, the ticks or your levels doesn't. Undo doesn't cover taking a level out, even one that's "Not in the library".
- **If your saved levels are damaged, the library says that they couldn't be read,** with the line and the reason, and points you to "Your levels". The saved text stays untouched. If the JSON round the text is what's damaged, there's no line to give: the editor opens empty, and the next save moves the old value to the storage key `sources.unread`. A damaged sequence opens empty, and the tray says that it couldn't be read. The next change to the sequence replaces it. Damaged ticks open as none, with a notice above them.

## The puzzle

The brief leaves the puzzle open. These are its rules.

- A sheet is up to 6 by 6 squares, with up to four pairs of marks. Ink soaks through, so a mark is on both faces.
- A fold lifts every layer on one side of a line, and lays it over the other side. The two ways to fold a line are different folds.
- Two marks **meet** when they're pressed together with no paper between them. A level is solved when every pair has met.
- A **good opening** begins a shortest solution. A **difficulty** of 3.75 means 3 folds, and that 75% of the openings aren't good. It's a rough guide, and hasn't been tried on players.
- A **Cover-up** brings a flap down on a pair that has already met. A matched pair that rides on the flap isn't one. "How it works" defines the other five tricks.
- Only rotations and reflections are duplicates. Levels that differ in their inks are both listed.

## What's proved

The rules below are proved, and the page that uses them is only tested. So no proof shows that the page gives a rule the right levels, ticks, limit and place in the sequence, that it draws, saves and downloads the answer faithfully, or that it never panics.

- **Duplicates appear once.** No two levels in the library are rotations or reflections of each other, however many times one is turned and mirrored. Every level that was read is there in some orientation, none is made up, and the distinct levels and the duplicates add up to the number read. (symmetry.stet, families.stet, library.stet)
- **A trick is required exactly when all the shortest solutions use it,** and unused exactly when none does. So any solution that avoids a required trick is longer. (profile.stet)
- **Every solution that's offered for a preview is legal.** A level's list has each of its shortest solutions once, and nothing else, and a solution's steps are its folds in order. Its good openings are exactly their first folds, once each, out of two for each line of the grid. (solver.stet, profile.stet, tricks.stet)
- **A level is unsolved exactly when it has no solution within the limit.** It then has no tricks and no solutions to preview. If the worker that usually solves them can't be loaded, the page solves the same levels with the same limit itself. (library.stet, ui/catalog.stet)
- **A filter shows just the levels that fit it,** which means one of your choices in each facet where you've made any. A choice's count is how many levels would show if it were the only one in its facet. Sorting by difficulty loses no level, and puts the unsolved ones last. (facets.stet)
- **A level that takes more folds always counts as harder,** since a difficulty's whole part is its number of folds. Its decimals, which order the levels that take equally many, are only tested. (profile.stet, sequence.stet)
- **A sequence never has a level twice,** in any orientation. A suggested or sorted one never falls in difficulty, and adding a level keeps it that way. Unsolved levels count as hardest, in no order among themselves. The rules for adding, removing, moving and sorting lose no other level. That the page hands them the level that you have open is only tested. (sequence.stet)
- **"Not in the library" means exactly that the library has no rotation or reflection of that sheet,** even before the library has been solved. (library.stet)
- **Suggest picks five of the solved levels shown,** or all if there are fewer, including an easiest and a hardest. While the library is being solved again, the old levels are still shown, so a pick may turn out to be unsolved or gone. (sequence.stet)
- **Roles are as they're defined above,** whichever tricks are known. Every solved level has one, and no unsolved level does. At each place in a sequence, the player knows exactly the ticked tricks and those that earlier levels teach. (roles.stet)
- **The solution to preview and download is the first of the shortest with the fewest unknown tricks.** For Practice it has no unknown trick, and for a lesson it has just the one that's taught. (roles.stet)
- **A plan has no level that's too soon, never falls in difficulty, and teaches your trick,** using only the levels shown. No such sequence gets to the trick in fewer levels, and a plan is refused only if there's no such sequence. Which of several equally short runs is chosen, and which practice follows, are only tested. (plan.stet)
- **A swap changes that one place alone, and every place keeps its role.** The stand-in is as it's defined above, and is the next in turn. A swap is refused only if no level shown could take the place. (swap.stet)
- **No number of Suggests, plans, swaps and Clears puts a hand-made sequence out of Undo's reach.** Each Undo takes back just the latest of them. Undo never erases a sequence that it finds another tab has saved. Which presses count as steps, and what leaves nothing to undo, are only tested. (history.stet)
- **The advice in "Fold it yourself" is true.** An attempt is called solved exactly when it is, and on course only if it begins a shortest solution. You're told that some marks can no longer meet only if no more folds could solve it, though you may not be told at once. (outlook.stet)

## What's only tested

The proofs rest on three definitions, and tests check that each means what it should.

- What a fold does, and when marks meet. These are compared with a separate model of every layer of the paper, on which all the sample's solutions are also replayed.
- What counts as each trick. Each is defined again on those layers. The two are compared on random folds, on every way to fold five crowded sheets, and on all the sample's solutions.
- That only rotations and reflections count as duplicates. That's checked on every 2 by 3 and 3 by 3 sheet of rings, with or without diamonds. That duplicates get the same labels is checked on random levels and on the sample.

Whole plans are compared with a planner that lists every run of lessons, on 250 shuffled parts of the sample. Swaps are compared with a walk round the library, at every place of 300 random sequences, whose levels may be turned or missing. That a level has the same role however it's turned is checked on random levels.

That the details' button and the key a touch only the open level is checked after random searches, filters and changes to the library. That a tile, the tray and the header are in reach is checked on both sides of each width where the layout changes, at random heights from 320.

Two scripts in test/ drive the built page, for what a page test can't see. One holds files back while it chooses, drops, types and cancels at random, and times a thousand of them. The other measures the contrast of the main screen's words in forced colors, which Chromium emulates.

Also only tested are reading and writing levels, the editor's warnings, the notices of damage, the keys, the download, what the worker is given and sends back, the search by name, how Suggest spaces its middle levels, saving, and everything that's drawn or worded. The fold's animation was checked by eye. No test runs the page without a worker, since a test's always loads, but that was tried by hand.

A level's size, its one to four pairs, and that a fold made by hand fits the paper are checked at run time.

On one machine the sample took under two seconds to open. Adding 600 random 6 by 6 levels at a limit of 5 made that about 12. A plan from the sample took under a tenth of a second, and one from 1,048 levels hardly longer. A swap among 2,383 levels took about a tenth of a second. Adding 1,000 files of one level each to the editor took about a second, and 10,000 took about eight. The library is solved in a worker, at every visit.

## The code

The rules are in site/src, with no vars or views apart from app.stet. Begin with fold.stet, packet.stet and solver.stet. The lemmas about roles, plans and swaps are in site/src/proofs. The page's state and views are in site/src/ui.

Of Stet's parts it uses the look, icons, sortable, code_view, uploads, dialog, menus, tabs, toasts, tooltips and shortcuts. It leaves these:

- data_table, since levels are chosen by their pictures, and the grid of tricks is a set of filter buttons.
- panes, since the side panels hold things of a fixed size, and become drawers in a narrow window.
- combobox and range_slider, since a facet should show all its counts at once, and the six ticks should all be in sight.
- undo, since it forgets its oldest step at a set number, and this page's Undo is proved never to. It also has to notice another tab's save, and needs no Redo.
