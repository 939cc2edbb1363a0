# Stepping Stones of Bone

This is a puzzle game that runs in a browser. A whale has fallen to the deep seafloor, and worms,
crabs and clams are eating it out from under themselves. You drop ribs, skulls, logs and rocks to
build a chain of short-lived towns, so that their larvae can reach a new home before each old one is
eaten. You win when all three species live in the canyon. There are six crossings, with brine lakes,
wrecks and currents.

## Running it

    stet run --watch

Then open the address that it prints. The page is written in Stet, whose pages are experimental. To
check a change, run `stet prove --thorough`, and then `stet test --thorough --scripts`, which needs
Chromium.

## Winning First Fall

The game opens on First Fall, with time stopped. The whale is on the left, and the canyon's green
light is on the right. The three rings show how far each species' larvae can drift. Worms need bone,
clams need wood, and crabs need a rock and either food. On a phone the view starts close in, so
first press the button to the right of **+** and **−** to see the whole floor.

1. Choose **Skull** at the bottom of the page. Click the floor straight to the right of the whale,
   just inside the gold ring, which is the smallest. That starts a town called Marrowgate.
2. Choose **Rock** and click the same place, and then do the same with **Log**. The rings move on to
   the new town.
3. Drop a skull, a rock and a log halfway between Marrowgate and the canyon's light. The page now
   says "The chain is complete. Let time run, and watch them cross."
4. Press **Play**. Everyone is across in about month 43, and your six pieces earn all three stars.

If the page doesn't say that the chain is complete, press **Undo** and drop the pieces again. Dotted
lines show the journeys to come, and each species' card says how it will fare.

Later crossings need more planning. Larvae from a shared town go further, so it pays to keep the
species together. You can go to any month on the timeline and drop a piece then, and **Revise** lets
you change any piece. Fewer pieces earn more stars, and the family tree traces any colony back to
the whale. Drag to look around, and scroll or pinch to zoom. The **?** button has the figures and
the keys.

## What is proved, and what is only tested

"Proved" means that a rule holds in every game, and "only tested" means that it held in the games
that were tried. The rules themselves are in the next section. All of the proofs share three limits.

- They stop short of the page. It's only tested that a click or a key makes the move that was meant,
  and that the page shows what the rules worked out.
- They take the game's figures as given. So it's only tested that each crossing starts with the
  right floor and cargo, and that the distances, portions, ages and a town's seven places are right.
- They don't rule out a crash or a hang, such as a forecast that never ends. Indexes, overflow and
  the size of a saved move's coordinates are checked as the game runs.

### Food and pieces

These are proved:
- Every portion that was laid down is still in its piece or has been eaten, and no month adds food
  to a piece. Every piece came with the whale or a wreck, or from the cargo, which is never
  overdrawn.
- A drop adds just one whole piece. It changes no other piece, town, colony or larvae in that month,
  and a refused drop changes nothing.
- A piece joins the nearest town within 110 meters, or starts one on firm floor if there's none.
  It's only refused if none is left, if that town is full or is the canyon, or if a new town would
  be in brine or off the plain.
- Outside the canyon, a colony lives through a month only if some of its food there is eaten, and
  dies only if that food is all gone. In the canyon it lives on. A meal is a colony's whole
  appetite, or else all that's left for it.

Adding up what a crossing carries is only tested, and so is telling brine and the plain's edge from
firm floor. It's tested against a model that each living colony has one meal a month and no other
food goes, that the older eats first, and that crabs eat bone first.

### Larvae and the family tree

These are proved:
- Each month's new colonies come from larvae that were adrift and had got that far, within their
  range and lifespan. The town suited them, and no suitable town in reach was nearer, or as near and
  older. A town that others of their species took earlier that month no longer counts.
- Larvae that have got to that town do settle. Otherwise they drift on, and are only lost at the end
  of their lifespan, with no suitable town in reach.
- "In reach" leaves out no place that larvae could ever be, so long as they outswim the current.
- A town never has two living colonies of one species, and no month moves a town.
- A colony spawns in just the months when it's due. Its larvae get that month's current, and a true
  count of their neighbors.
- Every colony but the three founders has one parent that was alive when its larvae set out. The
  parent is of the same species and comes earlier in the record, so nobody is their own ancestor.
- No month or drop removes a colony, changes its species, parent, town or birth, shortens its life,
  or revives it. Going back and revising are outside this, since they build the sea afresh.

It's only tested that larvae outswim the six crossings' currents, that older larvae get the first
choice of towns, that a colony sends out just one cloud of larvae each time that it spawns, and that
the rings match the larvae's reach.

### Winning and scores

These are proved:
- A crossing is won just when all three species live in the canyon, and is lost just when one has no
  living colony and no larvae. Asking for another month then changes nothing.
- A win's score is the number of pieces that landed, which are those that were due before the month
  of the win.

It's only tested that the page takes no more pieces after the end, that it gives the right cause for
a loss, and that a score earns the right stars. Tests win each crossing with three stars, though
they try Open Water in a hundred games and not for every luck.

### Planning

These are proved:
- After any drop, revision, month, jump, Undo, Redo or reload, the sea is the one that comes of
  dropping each planned piece on its town in its month, in order, until the crossing ends. A jump or
  a revision shows the month that it should, or the end if that's sooner.
- What has left the cargo is just what's in the plan, once each, and all of it could be dropped by
  hand. That each piece then finds its own town is checked on every landing.
- Taking a piece back, giving it another month or moving a town does just that. Whatever the change,
  every other piece keeps its month, its town and its order of landing. A refused change leaves the
  plan alone.
- A piece is dropped or moved by the rules for a drop, as if every other planned piece had landed. A
  town can be moved just when the player started it, and the place is new, firm and over 110 meters
  from every other town.

The step that hands a revision to those rules is only tested. So it isn't proved that every allowed
revision is accepted, or that a moved piece is sent to the place that was chosen. A model on all six
crossings tests that Undo, Redo and a reload bring back the right plan and month, where the timeline
ends, and which drops are called too late.

### The forecast and the advice

It's proved that the cargo has each piece that the advice names, and that a town that it sends one
to has room. If it says that something has run out, that's so, and it only gives up once the cargo
is empty. Once a piece is planned, it calls the chain complete just when every species arrives in
the forecast.

It's only tested, in generated games on all six crossings, that the forecast comes true, and with it
each "will" of the cards, the caption and the advice. It's also only tested that the advice allows
for the whole plan, picks the right species, town and words, and points to a ring that has somewhere
to drop a piece.

### Currents

These are proved:
- Open Water's current turns every twelve months and at no other time, even in a game from an old
  save. In a new game it always turns to another of the eight directions, and runs at 7 meters a
  month, or on a diagonal at 5 each way.
- Luck changes nothing about Open Water but its current, and nothing at all about the other five
  crossings. No drop, revision, month, jump, Undo or Redo changes a game's currents.

It's only tested that the directions are random and equally likely, that each new game gets new
luck, and that its luck lasts through a reload and is shared between tabs. The same goes for which
way the other crossings' currents run, and when they turn.

### Saving

These are proved:
- Saving a game changes its crossing's best score just when it's a better win. It leaves the other
  crossings alone, and never takes away a message about a damaged save.
- Start over, Try again and Play again wait for the player to say yes in a dialog.

It's only tested that nothing else clears a game, that the page saves each game in the browser, and
that it takes one up where it was left. Saves from earlier builds are tested on a few examples.
Reading a damaged save is only tested too. The tests take a save of three crossings, and cut it
short, or leave out, change or add one character, at every place.

### The page

The rest is only tested. Tests read back the page's figures and sample the canvas's pixels in
Chromium. They try a double click on the buttons of each dialog and card and of the plan, some
double taps, and phones on their side at six sizes. None has run on a real phone. The look was
checked by eye, and nobody has listened to the sound.

## The rules

### What must always hold

The first three come from [SPEC.md](SPEC.md).

1. Food is counted in whole portions, and never grows back.
2. Larvae settle on the nearest suitable site within their drifting range and lifespan.
3. Every colony has one recorded parent that was alive when its larvae set out. Only the three
   founders have none, since a tree has to start somewhere.
4. In every month, however the player got there, the sea is just what they'd have had by dropping
   the plan's pieces by hand in their months.
5. Every piece that's carried is either in the cargo or in the plan, once. Changing one piece never
   loses, moves or delays another.
6. Whatever the page says will happen does happen, if nothing is changed.
7. Open Water's current turns every twelve months and at no other time, and always to another
   direction.
8. Luck plays no part in the other five crossings.
9. Damage to one crossing's save never costs another crossing its game or its stars, and the player
   is always told of a loss.
10. A double click never acts on something that only came under the pointer because of its first
    click.

### Towns and larvae

- A piece joins a town within 110 meters, even a planned one, and elsewhere it starts one. A town
  has seven places. It stays put while it has any piece, and goes with its last.
- The older of two towns is the one whose first piece lands first. Towns are named in that order, so
  a revision can rename them.
- A site is suitable if it has what the species needs, and no living colony of it. The canyon suits
  every species, and colonies there neither eat nor spawn.
- The nearest site is measured from the parent's town in the month of settling, so a new piece can
  lure or rescue larvae that are adrift. The older town wins a tie.
- Larvae keep the current that they set out in, even if it turns behind them.

### Time and drops

- Time stops when all three species are in the canyon, or when the first dies out. The timeline runs
  from month 0 to that month, and marks each drop, arrival and dying out on the way.
- Going to a month pauses, and reaching the end that way counts like playing to it. Neither the
  timeline nor Rewind takes a piece back.
- A drop belongs to the month on show, and doesn't pause. It lands when that month comes, and a
  month's drops land in the order in which they were given that month. Until then a piece feeds and
  lures nobody, but it's out of the cargo, counts in the tally, and takes one of its town's places.
- The month of a win or a loss takes no new drop. A piece that's planned for that month or later is
  too late, and never lands. Stars count only the pieces that landed.

### Revising

- Any of the player's pieces can be taken back, given another month or moved, even after a win or a
  loss. A town that they started can be moved to firm floor over 110 meters from every other.
  Revising costs nothing, and neither do Undo and Redo.
- A piece that's moved keeps its turn in its month, and is never in its own way. So a town's only
  piece can be nudged, and takes the town with it. A change that would change nothing is refused.
- The cards show what would come of a move or a new month before it's confirmed. Any other move, in
  this tab or another, drops a revision that isn't confirmed.
- A revision pauses, and stays in the month on show, or goes to the end if that's now sooner.
- Going back or revising builds the whole sea afresh from the plan. Food comes back only along with
  the months in which it was eaten.
- Undo reverses the latest drop or revision, and returns to the month when it was made. It goes all
  the way back to the start, or to when the floor was last cleared. Redo makes the change again,
  until a new one is made.

### What the page foretells

- The forecast follows each species to its own end, as though time went on and late pieces landed.
  The cards, the caption at the pointer and the advice say "will" of what happens up to and in the
  crossing's last month, and "would" of anything later. A caption gives both if a town has settlers
  of both kinds.
- The advice is a rule of thumb, so following it may not win. When a species' own pieces have run
  out, it can't tell whether the others would help, and says that they may.

### Open Water's current

- In month 0, and at each turn, the current takes one of the eight compass directions at random. It
  runs at 7 meters a month, or on a diagonal at 5 each way.
- Each new game draws its own luck once, when it begins. Starting over, trying again and playing
  again all begin one.
- The luck is saved with the game, so going back, revising, Undo, Redo, a reload and a second tab
  all meet the same currents. The cards, rings and dotted lines allow for those that are still to
  come, and the timeline lets the player look ahead at them.
- A game that was saved before the current wandered keeps the old currents, southeast and northeast
  by turns, until it's started over. That goes for one with nothing dropped, too.

### Saves and tabs

- Each crossing is saved in the browser, so its plan, its month, Undo and Redo all last through a
  reload. In a save from before there were plans, each drop is one step of Undo.
- Two tabs on one crossing play one game. When either saves, the other pauses and catches up.
- Clearing the floor always asks first.

### A damaged save

- Every game and best score that can still be read is kept. A game that can't be read starts afresh.
  A move that the rules refuse is left out, along with whatever there was to redo, and the rest of
  its game is kept. Each such loss gets a message that names its crossing, and so does a lost score.
- If a crossing's name can't be read, it loses its game and its stars, and the message can't name
  it. If two have the same name, that crossing gets the sounder or longer game, and the better score.
- If the save can't be read at all, as when it's cut short, everything starts afresh and a message
  says so.
- A message stays until it's dismissed, through reloads and in every tab. The latest damaged text is
  kept in the browser under "progress.unread", if there's room.
- A tab that's open keeps the game that it's playing, and saves it again at the next move.

### Clicks, keys and small screens

- A control that stays put acts once for each click, even the button that turns from Play to Pause.
  A double tap is a second tap within half a second and 40 pixels of the first.
- A shortcut that's held down acts once, apart from N for the next month.
- On a phone on its side, from 568 by 320 up, the floor has at least half of the screen's height and
  width. The story and the advice keep to the east of the whale. The panel and dialogs scroll, and
  an open panel may cover the floor.
- At every width from 320 up, the month and the buttons are clear of one another.

## Limits that a player can meet

- The family tree's names shrink to a letter by the tenth generation, and are gone by the twelfth or
  thirteenth.
- In a window up to 896 pixels wide, Enter can drop a piece out of sight under the open panel. Undo
  takes it back.
- In a window 897 to 999 pixels wide, opening the panel zooms in on the whale.
- If two tabs save within a few milliseconds of each other, even on different crossings, one's
  latest move can be lost.
- Damage that leaves a good save can't be noticed, such as one number in place of another, or a best
  score that's cleanly gone.
- A build from before the current wandered drops the luck when it saves. So after a rollback, or a
  move on any crossing in a tab that's still running that build, a game of Open Water has the old
  currents.
- A well-timed chain wins Open Water in any current.

## The code

| In site/src | What it has |
|-|-|
| rules/ | Food, larvae, the family tree, the crossings and their currents, the plan, the forecast and the choice of advice, all apart from the page |
| rules/month.stet, rules/by_hand.stet | What a month and a plan have to do, for the proofs. Keep these, and the model in rules/planner.tests, apart from the code that they check |
| rules/progress.stet, rules/logbook.stet | What's stored |
| rules/save_text.stet, rules/salvage.stet | Finding the parts of a save, and reading what can be read of them |
| game.stet, draft.stet, viewport.stet | The player's moves, a revision that's not yet confirmed, and where the player is looking |
| saving.stet | The save in the browser, and the messages about damage |
| double_click.stet | Which presses are the rest of a double click on something that's gone |
| words.stet, advice.stet | What the page says |
| paint/ | The canvas |
| views/ | The page around it, whose layouts are listed at the top of site/style.css |

A file's tests are beside it, under the same name. Subjects that span several files have their own:
two_tabs.tests, old_saves.tests, damaged_saves.tests, luck.tests and layout.tests. The steps that
tests share are in helpers.tests and rules/games.tests, and test/double_tap.py makes double taps.

The page uses Stet's look, icons, dialog, toasts, tabs, tooltips, shortcuts, data_table, tree_view
and gestures, and zoomable's rules and buttons. Three parts were left. `Zoomable` itself enlarges
markup and takes the double click and the arrow keys, while this canvas is repainted at each scale
and needs those to drop and aim. extra/undo keeps copies in memory, while the list of changes lasts
through a reload and is shared between tabs. widgets/range_slider has two thumbs, so the timeline is
the browser's own slider. The plan's panel is a list of buttons under each town, and not a table.
Stet drops the rest of a double click on a button by itself, but not on a canvas or a slider, so
double_click.stet does that.
