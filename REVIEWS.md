# Reviews

Bugs 1 to 5 below have been fixed. The owner has settled the seven questions: all stay as they are, and README.md gives those limits.

## 2027-01-08, of 6eb2ce7

Two bugs, both in the page. I found no wrong label, solution, plan or swap.

### Bugs, worst first

**1. A double click on "Remove from sequence" also takes out a level that she never opened, and Undo can't bring it back.**

- Input: on the sample, gather Tsuru 1 and Kame 2. Search for "Tsuru 1", which hides Kame 2. Open Kame 2 from the tray, and double-click "Remove from sequence".
- Right answer: Tsuru 1 is still gathered. She only asked about Kame 2, and README.md says that removing loses no other level.
- What it did: after the first click the details were Tsuru 1's, with the same button under the pointer, and the second click took that out too. The tray was empty, Undo was off, and it was still empty after a reload. It's the same in the drawer, at 390 wide.
- If only Kame 2 is gathered, the double click leaves Tsuru 1 in the sequence, though she never chose it. No search is needed if the level that she removes is marked "Not in the library".

**2. On a phone that's held sideways, gathering one level hides the library.**

- Input: open the sample in a window of 667 by 375, and press + on Tsuru 1.
- Right answer: she can scroll to another level and gather it. Browsing and gathering are the page's job, and the owner's tickets ask for it to work on a phone.
- What it did: the header, the search bar and the tray filled the window. No part of any tile showed, however the library was scrolled, and the page itself doesn't scroll. At 844 by 390 the tiles had a strip 17 pixels high, and at 915 by 412 it was 39. A tile's picture is 136. These were emulated screens, with no room taken by a browser's own bars.

### For the owner to decide

README.md allows each of these, but each could hurt.

- **Should Suggest be off while the library is being solved,** as Plan and Swap are? With 900 levels, I lowered the limit from 5 to 4 and pressed Suggest at once. It picked a level of 5 folds, which the tray then showed as unsolved.
- **Should a level with no name be able to lose its top row without a warning?** The lines `# Level 1`, `AA..` and `.b.b` are read as a one-row level named "AA..", which is solved and labeled. A top row of `e..e`, `ａ．．ａ` or `a..a # top` also becomes a name, unwarned.
- **Should Undo cover taking a level out?** One that's marked "Not in the library" may be her only copy, and one press loses it.
- **Should a damaged sequence be kept?** With one character cut from the second of two saved levels, the next + wrote over both, and no copy was left in storage.
- **Should Suggest pass over a level that differs only in its inks?** From `abba` and `baab` it picks both, which a player meets as the same puzzle twice.

### What I tried

All of it was on the built page, in Chromium.

- **A separate solver,** on real layers of paper, with 700 random levels (388 distinct) at a limit of 5. It agreed on the duplicates, every tile and the counts of tricks as the ticks changed, and on 55 plans, 112 presses of Swap and the downloads. On 40 more levels it agreed with the previews and the advice in "Fold it yourself".
- **Saved work:** two tabs, going back to a page after another tab saved, Undo after swaps and Suggests, a reload during a solve, full or blocked storage, and a blocked worker.
- **Text:** Japanese input, odd and repeated names, a byte order mark, Windows line ends, an empty file, one file added twice, and a download read back in.
- **Keys and the pointer:** the keys in the drawers, dragging, gathering during a drag, and windows from 320 to 1440 wide.
- **Size:** 3,000 levels of 6 by 6 opened in about 5 seconds at a limit of 4, and so did 900 at a limit of 5. With those, no other press took a second, apart from saving them.

## 2027-01-08, a second review, of 782abc7

Three new bugs. The code is the same as above, so that review's two still stand. I looked where it didn't, and didn't check the solver again.

### Bugs, worst first

**3. Saving while files are still being added leaves the rest out, without a word.**

- Input: make 300 files, each with one named level of 6 by 6. Under "Your levels", untick the sample, press "Add from a file" and choose them all. About two seconds later, press "Save and solve".
- Right answer: the library has all 300, or she's told which were left out. The studio has hundreds of levels, the chooser takes many files at once, and a file that can't be read is named as left out.
- What it did: the editor closed, and the header said "69 distinct levels, with 7 duplicates folded in". Only 76 levels were saved, and the other 224 never came. A second try saved 75. There was no notice, then or on opening the editor again. Before the press, the only sign that it hadn't finished was the rising count of levels.

**4. Adding many small files takes minutes.**

- Input: choose 1,000 such files at once under "Add from a file". They're 47 KB in all.
- Right answer: a few seconds at most. The same 1,000 levels in one file were added in a quarter of a second.
- What it did: it took 135 seconds. 600 files took 55, 300 took 18 and 100 took 3. Dropping the 600 took 48. This wait is what makes bug 3 easy to meet.

**5. In a high-contrast theme, the selected tile has no name.** This one is small.

- Input: open the sample with forced colors on, as in a Windows contrast theme. I emulated a light one.
- Right answer: the first tile says "Tsuru 1", and can be seen to be selected.
- What it did: the name's place was blank, and nothing else marked the tile. The other tiles had their names.

**Another way to bug 1.** With its input, hold the key a until it repeats once, in place of the double click. That also took out both levels, with Undo off, so a cure for the button alone won't do.

### For the owner to decide

- **Should a file that's dropped on the editor's text be added?** Only the strip by "Add from a file" takes one. On the text, which is the larger target, the browser opens the file in a new tab. Nothing is lost.
- **Should Ctrl+Z take back a file that was added?** It does nothing then, so a wrong file has to be deleted by hand, or discarded along with whatever else she has typed.

### What I tried

All of it was on the built page, in headless Chromium.

- **Files:** many at once, a folder, Shift JIS, UTF-16, old Mac line ends, wide spaces and HTML in a name. Each was read, refused, or had its odd characters marked in the editor.
- **Doing things twice:** double clicks on the tray's ×, on each lesson in the menu and on a tile that opens the drawer. None of those did harm.
- **Touch and keys:** dragging, scrolling and tapping the tray by touch, a drag by keyboard while another tab changes or clears the sequence, the keys after the focused button has gone, and Back with unsaved text.
- **The animation:** the last frame of 27 folds against the still picture of each. They differed only in the flap's shadow.
- **2,700 random clicks and keys,** at three widths. Nothing panicked, the tray always agreed with storage and the tiles, and a preview had every pair met at its last step alone.
- **Size:** all 2,506 sheets of one pair that are no taller than wide opened in 4 seconds at a limit of 5. No level's details took much over a tenth of a second, even with 224 solutions. Changing the limit 17 times during a solve left no work queued.
- **Also** dark mode, the editor on a small phone, and searches in full-width letters.
