# Reviews

## 2027-01-08, of 6eb2ce7

Two bugs, both in the page. I found no wrong label, solution, plan or swap.

### Bugs, worst first

**1. A double click on "Remove from sequence" also takes out a level that she never opened, and Undo can't bring it back.**

- Input: on the sample, gather Tsuru 1 and Kame 2. Search for "Tsuru 1", which hides Kame 2. Open Kame 2 from the tray, and double-click "Remove from sequence".
- Right answer: Tsuru 1 is still gathered. She only asked about Kame 2, and README.md says that removing loses no other level.
- What it did: after the first click the details were Tsuru 1's, with the same button under the pointer, and the second click took that out too. The tray was empty, Undo was off, and it was still empty after a reload. It's the same in the drawer, at 390 wide.
- If only Kame 2 is gathered, the double click leaves Tsuru 1 in the sequence, though she never chose it. No search is needed if the level that she removes is marked "Not in the library".

**2. On a phone that's held sideways, gathering one level hides the library.**

- Input: open the sample in a window of 667 by 375, and press + on Tsuru 1.
- Right answer: she can scroll to another level and gather it. Browsing and gathering are the page's job, and the owner's tickets ask for it to work on a phone.
- What it did: the header, the search bar and the tray filled the window. No part of any tile showed, however the library was scrolled, and the page itself doesn't scroll. At 844 by 390 the tiles had a strip 17 pixels high, and at 915 by 412 it was 39. A tile's picture is 136. These were emulated screens, with no room taken by a browser's own bars.

### For the owner to decide

README.md allows each of these, but each could hurt.

- **Should Suggest be off while the library is being solved,** as Plan and Swap are? With 900 levels, I lowered the limit from 5 to 4 and pressed Suggest at once. It picked a level of 5 folds, which the tray then showed as unsolved.
- **Should a level with no name be able to lose its top row without a warning?** The lines `# Level 1`, `AA..` and `.b.b` are read as a one-row level named "AA..", which is solved and labeled. A top row of `e..e`, `ａ．．ａ` or `a..a # top` also becomes a name, unwarned.
- **Should Undo cover taking a level out?** One that's marked "Not in the library" may be her only copy, and one press loses it.
- **Should a damaged sequence be kept?** With one character cut from the second of two saved levels, the next + wrote over both, and no copy was left in storage.
- **Should Suggest pass over a level that differs only in its inks?** From `abba` and `baab` it picks both, which a player meets as the same puzzle twice.

### What I tried

All of it was on the built page, in Chromium.

- **A separate solver,** on real layers of paper, with 700 random levels (388 distinct) at a limit of 5. It agreed on the duplicates, every tile and the counts of tricks as the ticks changed, and on 55 plans, 112 presses of Swap and the downloads. On 40 more levels it agreed with the previews and the advice in "Fold it yourself".
- **Saved work:** two tabs, going back to a page after another tab saved, Undo after swaps and Suggests, a reload during a solve, full or blocked storage, and a blocked worker.
- **Text:** Japanese input, odd and repeated names, a byte order mark, Windows line ends, an empty file, one file added twice, and a download read back in.
- **Keys and the pointer:** the keys in the drawers, dragging, gathering during a drag, and windows from 320 to 1440 wide.
- **Size:** 3,000 levels of 6 by 6 opened in about 5 seconds at a limit of 4, and so did 900 at a limit of 5. With those, no other press took a second, apart from saving them.
