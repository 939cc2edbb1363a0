# Reviews

## 2027-01-08, of 46ce0e0

Two small bugs, both in what the page shows. None was found in the rules, the scores or the saves.

### Bugs

**1. The caption at the pointer promises settlers that never come.**
- Input: in a new game of First Fall, in month 0, drop a skull and a log at (445, 320). Take a log,
  and point at (740, 320). Read the caption, drop the log there, and press Play.
- Right answer: the caption doesn't say "Will". The crabs die out in month 28, which stops time
  before any clams get there, and the timeline already says "Loses in month 28". README.md keeps
  "Will" for what does happen, and the cards on the same screen say "Would" of anything later.
- What it did: the caption said "Start a town. Will be settled by clams". The crossing was lost in
  month 28 with nobody at the new town, Lantern Quay, and its 20 wood untouched. The family tree
  has no colony there.

**2. On a narrow phone, the month is printed over the Start over button.**
- Input: open the page on a touch screen that's 360 or 375 pixels wide, and go to month 12.
- Right answer: the month and the button can both be read, as they don't overlap at 320, 390 or 412.
- What it did: the word "Month" ran from pixel 10 to 45, and the button's icon from 22 to 41 (34 to
  53 on the wider screen). At 360 the icon is wholly under the text.

### For the owner to decide

README.md names the first three as gaps. Each was tried, and could hurt a player.

- **One damaged move costs every crossing and every star, without a word.** With one piece's name
  misspelled in the save of The Abyss, the page opened on a new First Fall, whose three stars were
  gone. A save that's cut short does the same. The old text is kept in the browser, but the page
  doesn't say so or offer it back. Should it tell the player, or keep the crossings that it can read?
- **A tab on the previous build changes a game of Open Water, even from another crossing.** Case 5's
  chain with luck 77 said "Current runs southwest" and "Loses in month 63". One Next month on First
  Fall in an old tab made that "southeast" and "Wins in month 65", with no notice.
- **Two tabs can lose a move even on different crossings.** With The Abyss and The Brine Lake both
  playing at triple speed, one tab paused by itself in month 7, as it would after a lost save. That
  happened once in twelve runs of 13 seconds.
- **A double click acts on whatever comes under the pointer next.** On "Take back" it takes back two
  different pieces, though Undo restores them. On a crossing in the chooser, or on "Clear the
  floor", it also drops a piece on the floor behind. That drop empties Redo, so four undone drops
  were gone for good. A held shortcut acts only once. Should a double click too?
- **A phone on its side leaves little floor.** At 740 by 360 the floor is about 120 pixels high, and
  the buttons on the winning card are cut off at the bottom.

### What was tried

All of it was on the built page, in Chromium.

- 61 games on all six crossings, with and without luck, and 2,135 random turns: drops, jumps, moves
  of pieces and towns, new months, taking back, Undo, Redo and reloads. After each, the cards, the
  timeline's end, the plan, the cargo and the best score matched a model written for this review.
  So did the cards before each Confirm, and the totals of each win.
- The ticket's cases 2, 3 (in all eight currents) and 5, which came out as it says.
- New months that are negative, fractional, or up to 2^63 - 1 and beyond, each with a reload.
- All 85 of Open Water's pieces with 1,000 revisions. Opening it, Undo and Redo each took under a
  second.
- A tab that was frozen, or brought back with Back, while another played its crossing. It caught up.
- Full storage, which the page reports. Shortcuts behind each dialog, and Enter held on a button.

## 2027-01-08, of 385a803

This is the same code, so all of the above still stands. This review looked at the family tree, the
advice, other sizes of screen, gestures and the gaps that weren't tried. It found four small bugs,
all in the page, and none in the rules, the scores or the saves.

### Bugs

**3. On a small phone on its side, the floor all but disappears.**
- Input: open a new game on a touch screen that's 667 by 375, 640 by 360 or 568 by 320.
- Right answer: enough floor to see the whale and aim a piece, since that's the whole game. The first
  review left 740 by 360 to the owner as cramped. At 704 pixels wide or less it's far worse.
- What it did: the floor was 62, 47 and 7 pixels high, and the page didn't scroll. At the first two
  sizes the story line hid the whale and the canyon, and the advice was cut off or out of sight.
  After a win at 667 by 375, the card showed only its heading, with no totals and no buttons.

**4. The family tree loses the names of its later generations.**
- Input: in a new game of Open Water, drop a skull, a rib, a log and a rock at each of (430, 400),
  (670, 400), (910, 400), (1150, 400), (1150, 640), (910, 640), (670, 640) and (430, 640), one town
  every 20 months from month 0. Then add a skull, a rib and a log to the first four, in months 160,
  180, 200 and 220. Go to the end, and open the family tree.
- Right answer: each row says which colony it is. The tree is what SPEC.md has the player leave
  behind.
- What it did: the tenth generation of worms read "M…" and the eleventh "L..". The twelfth and
  thirteenth had no name at all, and their months wrapped onto two lines. Choosing such a row names
  only its parent's town. A window 2,560 pixels wide was no better, and each of ten other lucks also
  had rows with no name.

**5. The advice says that a colony will starve when it never does.**
- Input: in a new game of First Fall, drop a skull at (450, 300). Go to month 25, and drop a rock
  there. Read the advice, and press Play.
- Right answer: the advice doesn't say "will". The clams die out in month 28, which stops time, and
  the crabs' card on the same screen says "Would die out in 5 months". This is bug 1's mistake in a
  second place.
- What it did: it said "Crabs will starve at Marrowgate before they spawn. Add food there." The
  crossing was lost in month 28 with those crabs alive, and 6 bone left there. Adding a rib, as it
  asked, still gave "Loses in month 28".

**6. In a narrower window, Enter drops a piece under the panel.**
- Input: in a window of 890 by 800, in a new game of First Fall, press 2, the right arrow five times,
  F, and then Enter.
- Right answer: nothing drops. The project's own test is named "Enter drops nothing once the panel
  has covered the place that was aimed at", and that holds in a window 1,280 wide.
- What it did: a skull left the cargo and started a town at (802, 280), out of sight behind the
  family tree. It happens at 500 wide too. Undo takes it back.

### For the owner to decide

- **One chain still wins Open Water for ever, with three stars.** The ticket's rules are kept, but
  its complaint was that a chain that has won once always wins. This one won all 200 games of random
  luck on the page, and in a model it wins under every possible run of currents. Should the current
  matter more? For comparison, case 5's chain wins about three games in ten in that model.

  | Town | Skull's month | Log's month | Rock's month |
  |-|-|-|-|
  | (446, 400) | 14 | 0 | 0 |
  | (708, 400) | 12 | 14 | 34 |
  | (970, 400) | 17 | 11 | 0 |
  | (1245, 400) | 31 | 14 | 50 |

  That also tries a gap that README.md names: by the model, no luck puts three stars out of reach.
- **In a window 897 to 999 pixels wide, Revise zooms in on the whale.** Half of a 1,920-pixel screen
  is in that range. On The Abyss the whole floor was on show, and after Revise the town to be moved
  was out of sight. Should opening the panel keep the player's view?

### What was tried

The page was the built one, in Chromium. The model was written for this review.

- 172 games on First Fall, The Brine Lake, The Abyss and Open Water. Every row of the family tree and
  of the table of towns matched the model, and so did the journeys of 516 chosen colonies. Bug 5 came
  from checking the advice in those games.
- A win that takes 319 months, one with 78 colonies, and a long plan of 84 pieces. Aiming in that
  plan took under a tenth of a second a move.
- A drag that comes back to its start or ends off the floor, a two-finger tap, a pinch through zero,
  a long press, and a drop after zooming, which landed on the right meter.
- The timeline ticket's case 3, with its slider. Shortcuts from the slider and the tree, and after
  the button in focus had been disabled. Escape in a dialog over a move that wasn't yet confirmed.
- Blocked storage. The page says that it can't save, and keeps games and stars while it's open.
- Sound, which started one tone for each new colony in a win. Still nobody has listened to it.
