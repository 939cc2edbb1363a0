# Reviews

## 2027-01-08, of 46ce0e0

Two small bugs, both in what the page shows. None was found in the rules, the scores or the saves.

### Bugs

**1. The caption at the pointer promises settlers that never come.**
- Input: in a new game of First Fall, in month 0, drop a skull and a log at (445, 320). Take a log,
  and point at (740, 320). Read the caption, drop the log there, and press Play.
- Right answer: the caption doesn't say "Will". The crabs die out in month 28, which stops time
  before any clams get there, and the timeline already says "Loses in month 28". README.md keeps
  "Will" for what does happen, and the cards on the same screen say "Would" of anything later.
- What it did: the caption said "Start a town. Will be settled by clams". The crossing was lost in
  month 28 with nobody at the new town, Lantern Quay, and its 20 wood untouched. The family tree
  has no colony there.

**2. On a narrow phone, the month is printed over the Start over button.**
- Input: open the page on a touch screen that's 360 or 375 pixels wide, and go to month 12.
- Right answer: the month and the button can both be read, as they don't overlap at 320, 390 or 412.
- What it did: the word "Month" ran from pixel 10 to 45, and the button's icon from 22 to 41 (34 to
  53 on the wider screen). At 360 the icon is wholly under the text.

### For the owner to decide

README.md names the first three as gaps. Each was tried, and could hurt a player.

- **One damaged move costs every crossing and every star, without a word.** With one piece's name
  misspelled in the save of The Abyss, the page opened on a new First Fall, whose three stars were
  gone. A save that's cut short does the same. The old text is kept in the browser, but the page
  doesn't say so or offer it back. Should it tell the player, or keep the crossings that it can read?
- **A tab on the previous build changes a game of Open Water, even from another crossing.** Case 5's
  chain with luck 77 said "Current runs southwest" and "Loses in month 63". One Next month on First
  Fall in an old tab made that "southeast" and "Wins in month 65", with no notice.
- **Two tabs can lose a move even on different crossings.** With The Abyss and The Brine Lake both
  playing at triple speed, one tab paused by itself in month 7, as it would after a lost save. That
  happened once in twelve runs of 13 seconds.
- **A double click acts on whatever comes under the pointer next.** On "Take back" it takes back two
  different pieces, though Undo restores them. On a crossing in the chooser, or on "Clear the
  floor", it also drops a piece on the floor behind. That drop empties Redo, so four undone drops
  were gone for good. A held shortcut acts only once. Should a double click too?
- **A phone on its side leaves little floor.** At 740 by 360 the floor is about 120 pixels high, and
  the buttons on the winning card are cut off at the bottom.

### What was tried

All of it was on the built page, in Chromium.

- 61 games on all six crossings, with and without luck, and 2,135 random turns: drops, jumps, moves
  of pieces and towns, new months, taking back, Undo, Redo and reloads. After each, the cards, the
  timeline's end, the plan, the cargo and the best score matched a model written for this review.
  So did the cards before each Confirm, and the totals of each win.
- The ticket's cases 2, 3 (in all eight currents) and 5, which came out as it says.
- New months that are negative, fractional, or up to 2^63 - 1 and beyond, each with a reload.
- All 85 of Open Water's pieces with 1,000 revisions. Opening it, Undo and Redo each took under a
  second.
- A tab that was frozen, or brought back with Back, while another played its crossing. It caught up.
- Full storage, which the page reports. Shortcuts behind each dialog, and Enter held on a button.
