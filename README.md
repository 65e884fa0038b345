# Levels by Their Solutions

This web page helps a puzzle designer choose levels. It solves each one, lets you browse them by what solving them involves, and gathers a short sequence that teaches one idea at a time.

## The puzzle

A level is a sheet of up to 6 by 6 squares, with one to four pairs of matching ink marks. The ink soaks through, so a mark is on both faces. A **fold** lifts every layer on one side of a line, and lays it over the other side. Two marks **meet** when they're pressed together with no paper between them, and the level is solved when every pair has met.

A **good opening** is a first fold that begins a shortest solution. The two ways to fold a line are different folds. A **trick** is an idea that a solution can use, and there are six.

- A **Cover-up** brings a flap down on a pair that has already met. A pair that rides on the flap doesn't count.
- A **Tuck** hides a mark that's still waiting for its match.
- An **Overhang** folds a flap that's longer than what it lands on.
- A **Double** matches two or more pairs with one fold.
- A **Hold back** matches nothing, when another fold would match a pair.
- A **Roll** folds the same edge twice running.

## Plan your first lesson

Run `stet run --watch` in this folder, and open http://127.0.0.1:8080. The page is written in Stet, whose pages are experimental, and has been tried only in Chromium. It opens on a generated sample of 480 levels, of which 353 are distinct.

1. Press **Your levels**, untick **Include the sample batch**, and paste the text below. A dot is blank paper, and each letter is a mark.

```
Half
abba

Coil
abab

Gap
.a
..
a.
```

2. Press **Save and solve**. The three levels appear as tiles, and pressing a tile opens its details.
3. In the tray at the bottom, press **Plan a lesson**, and then **Teach Roll**. Coil teaches Roll but also needs a Tuck, so the plan puts Gap before it.
4. Press **Download**. The file sequence.txt says this:

```
Gap
.a
..
a.
# 3 folds
# Teaches Tuck
# Requires: Tuck
# 1. Fold the left column over
# 2. Fold the top row over
# 3. Fold the bottom row over

Coil
abab
# 3 folds
# Teaches Roll
# Requires: Tuck
# Requires: Roll
# 1. Fold the left column over
# 2. Fold the left column over
# 3. Fold the left column over
```

## What's proved, and what's only tested

These parts of [the rules](#the-rules) are proved for every input.

- **The four promises** are proved, for folds, tricks and duplicates as the code defines them.
- **Filters, their counts, sorting and good openings** are proved, and so is the advice in "Fold it yourself". The search by name is only tested.
- **A level that takes more folds counts as harder.** The decimals of a difficulty are only tested.
- **A sequence** is proved to have no level twice, to keep its order of difficulty when you add to it, and to lose no other level when you change one. Suggest is proved, but for how it spaces its middle levels.
- **Roles, the given solution and swaps** are proved.
- **A plan** has no level that's too soon, never falls in difficulty, and teaches your trick as soon as any such sequence of the levels shown could. It's refused only if there's none. Which of several equally short runs is chosen, and which practice follows, are only tested.
- **Undo** takes back just the latest step, forgets no earlier one, and never erases what it finds another tab has saved. What counts as a step, and what leaves nothing to undo, are only tested.
- **Whether the library has a sheet** is proved. Where "Not in the library" then shows is only tested.
- **If the worker that solves the levels can't be loaded,** the page solves the same ones itself.

Everything else is only tested, including the editor and the page that uses those rules. No proof shows that the page gives a rule the right levels, ticks, limit and place, that it draws, saves and downloads the answer faithfully, or that it never panics.

The three definitions are only tested too. Folds and tricks are compared with a separate model of every layer of the paper, and duplicates are checked on small sheets and on the sample. Plans and swaps are also compared with slow models. A level's size, its number of pairs, and that a fold made by hand fits are checked at run time. The fold's animation and the page without a worker were tried by hand, and phones and high-contrast themes were emulated.

## The rules

### The four promises

These are the rules that SPEC.md insists on.

1. **Levels that are rotations or reflections of one another appear once.** Every level that was read is there in some orientation, none is made up, and the distinct levels and the duplicates add up to the number read. Nothing else is a duplicate, so levels that differ only in their inks are both listed.
2. **A level requires a trick exactly when all its shortest solutions use it.** The trick is unused if none does, and otherwise it's optional.
3. **Every preview is a legal solution.** A level offers each of its shortest solutions once, with its folds in order, and nothing else.
4. **A level is labeled unsolved exactly when it has no solution within the fold limit,** which is 4 at first, and can be from 2 to 5. It then has no tricks, no role and no preview.

### Finding a level

A **difficulty** of 3.75 means that a level takes 3 folds, and that 75% of its openings aren't good. It's a rough guide, and hasn't been tried on players.

A filter shows just the levels that fit one of your choices in each facet where you've made any. A choice's count is how many would show if it were the only one in its facet. Sorting by difficulty loses no level, and puts the unsolved ones last.

The library is solved at every visit, and again when the limit or your levels change. The old levels are shown meanwhile. On one machine the sample took under two seconds, and 600 more levels of 6 by 6, at a limit of 5, made that about 12.

### The open level

The details show the level that you last opened, for as long as it has a tile or is in the tray, and otherwise the first tile's.

However often you press the details' add-or-remove button or the key a, only the level that you had open comes or goes. So the details stay on a level that you take out that way, or add during a solve, even if it's hidden or not in the library. They stay until you open another level, or the search, the filter, the ticks, the limit or your levels change, in this tab or another.

You can play any shortest solution, and an optional trick comes with one that does without it. Under "Fold it yourself", an attempt is called solved exactly when it is, and on course only if it begins a shortest solution. You're told that some marks can no longer meet only if that's so, though perhaps not at once.

The keys j and k go to the next level and the previous one, a gathers it or takes it out, and ? opens the help. They also work in the level's drawer, but not while you type, or in the editor, the help, the menu of lessons or the drawer of filters.

### Roles

Tick the tricks that the player knows. None is ticked at first. Each solved level then has one role.

- It's **Practice** if one of its shortest solutions uses no unknown trick.
- It **Teaches Tuck** if Tuck is unknown, the level requires it, and one of its shortest solutions uses no other unknown trick. The same goes for each trick.
- It's **Too soon** otherwise, even if it requires nothing.

Tiles and the Role facet go by the ticks alone. In the sequence, the player also knows what earlier levels teach, and a level that's too soon or unsolved teaches nothing. The tray shows those roles, and counts any that are too soon. The details go by the sequence if the level is gathered, and otherwise by the ticks.

A level's **given solution** is the first of its shortest that has the fewest unknown tricks, so it has none for Practice, and just the one for a lesson. The details name those tricks. The preview opens on that solution, and moves if a change makes it another.

### The sequence

A sequence has up to eight levels, and never one twice. A level counts as gathered in any orientation.

- **The + on a tile** adds its level by difficulty alone, before the first that's harder. Unsolved levels count as hardest, in no order among themselves. You can drag the levels, and the tray points out a dip and offers to sort it.
- **Suggest** replaces the sequence with five of the solved levels shown, or all if there are fewer, rising from an easiest to a hardest. It also goes by difficulty alone, and may pick levels that differ only in their inks. It's on during a solve, so a pick may turn out to be unsolved or gone.
- **Undo** takes back one Suggest, plan, swap or Clear at each press, latest first, however many there are and however long you wait. A press that changed nothing isn't a step. Adding, taking out, dragging or sorting by hand leaves nothing to undo, and so does a reload or a change to the sequence in another tab. Changing the filter, the limit, the ticks or your levels doesn't. So Undo can't bring back a level that you take out, even if it was your only copy.
- **"Not in the library"** marks a gathered level exactly when the library has its sheet in no orientation, whatever the names, the filter and the search, and even during a solve. The sequence keeps its own copy. The mark is in the tray and the details, where it stays while they stay on a level that you've taken out.
- **Download** writes each sheet as it was gathered. Its notes are comments, which give that mark if it has it, and then its number of folds, its role, the tricks that it requires and its given solution.

### Planning a lesson

"Plan a lesson" takes an unknown trick, and replaces the sequence, using only the levels shown.

1. First come the fewest lessons that lead to one that teaches the trick. Each teaches a trick in its place, and none is easier than the one before. Between equally short runs, the last lesson is chosen first, and so on backward, each the easiest that will do.
2. Then comes practice, from the other levels that require the trick, are Practice by then, and are no easier than the last lesson. It's the easiest for each number of folds, fewest first, while there's room.

Of equally difficult levels, a plan prefers the one that was delivered first, however the library is sorted. If there's no such run of lessons, the page says so and changes nothing. The button is off during a solve, and when every trick is ticked.

### Swapping a level

"Swap for another", in a gathered level's details, puts a stand-in at its place, and the details move to that. No other place changes, and every place keeps its role, but the difficulty may dip. A **stand-in** is a level that's shown and isn't gathered, takes the same number of folds, requires exactly the same tricks, and has the same role at that place.

Stand-ins go by difficulty and then by delivery, however the library is sorted. Each press takes the first that comes after the present level, or goes round to the first of all. A level counts as delivered when the first of its rotations and reflections was, or last if it's not in the library. If there's no stand-in, the page says so and changes nothing. The button is off during a solve, and for an unsolved level.

### Your own levels

A level is a name and then its rows, and a blank line ends it. A row has only dots and the letters a to d, so a name needs something else too. A line that begins with # is a comment.

The editor reads these two possible slips as they stand, and warns of each by its line number.

- A comment inside a level, under its name, is as long as its rows and has only #, dots and a to d.
- A name is as long as its rows, and would be a row but for exactly one character.

All warnings show, in line order, and don't stop you saving, but while there's a mistake only that shows. Other slips can pass without a word, such as a top row with two typos and no name above it, which becomes the name.

Files have to be UTF-8. They go at the end of the text, in order, and the cursor goes with them. Only the strip by "Add from a file" takes a dropped file, and Ctrl+Z doesn't take one back. A thousand small files took about a second, and 10,000 about eight.

When you can save, every file that you chose has been added or named as left out. Until then the editor says "Adding files…", and keeps what you type. If you cancel and discard, none of those files turns up later. The notice of files that were left out lasts until you choose more, and is added to if the earlier ones aren't in yet.

The editor asks before it discards your changes, or replaces what another tab has saved.

### Saved work

Your levels, the limit, the ticks and the sequence are saved in the browser. This is what happens if one is damaged.

- For your levels, the library gives the line and the reason, points you to "Your levels", and leaves the text untouched. If the JSON round the text is damaged, there's no line to give. The editor then opens empty, and the next save moves the old value to the storage key `sources.unread`.
- The sequence opens empty, and the tray says that it couldn't be read. The next change to the sequence replaces it.
- The ticks open as none, with a notice above them.
- The limit goes back to 4, with no notice.

### Small windows and high contrast

The filters become a drawer in a window under 1120 pixels wide, and the details under 820. In any window of at least 320 by 320, however many levels are gathered, the library has room for a whole tile. If the header and the tray then don't fit, the page scrolls. The tiles scroll by themselves, so scroll the page by the header or the tray, one of which is always in view. The search bar stays above the tiles only where a whole one fits under it.

In a high-contrast theme, light or dark, every tile's name can be read, and the selected tile has a frame. Its name, a chosen filter and a preview's current step are in the theme's highlight.

## The code

    stet prove          # proves the claims
    stet test           # runs the tests
    stet test --scripts # also tries the built page, with Python and Chromium
    stet release        # writes the site to site/dist

The rules and their claims are in site/src, which has no vars or views apart from app.stet. Begin with fold.stet, packet.stet and solver.stet. The longer proofs are in site/src/proofs. The page's state and views are in site/src/ui, each with its style sheet beside it.

A rule is tested in the .tests file of its own name. For example, site/src/swap.tests tries the swap itself, and site/src/ui/swap.tests tries it on the page. They share helpers.tests and ui/fixture.tests. The scripts in test/ try what a page test can't, which is files that are slow to read and forced colors. Keep each spec function and slow model apart from the code that it checks.

Of Stet's parts, the page uses the look, icons, sortable, code_view, uploads and most widgets.

- It leaves data_table, since levels are chosen by their pictures, and the grid of tricks is a set of filter buttons.
- It leaves panes, since the side panels hold things of a fixed size, and become drawers in a narrow window.
- It leaves combobox and range_slider, since a facet should show all its counts at once, and the six ticks should all be in sight.
- It leaves undo, since that forgets its oldest step at a set number. This page's Undo never does, has to notice another tab's save, and needs no Redo.
