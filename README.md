# Stepping Stones of Bone

A whale has fallen to the deep seafloor, and worms, crabs and clams are eating it out from under
themselves. Drop ribs, skulls, logs and rocks to build a chain of glowing, short-lived towns, and
pass all three species to the canyon. There are six crossings, with brine lakes, wrecks and currents.

    stet run --watch

Then open the address that it prints. The page is written in Stet, whose pages are experimental.

## How to play

- Choose a piece and click the seafloor. Near a town it joins that town, and elsewhere it starts one.
- Worms need bone, clams need wood, and crabs need a rock and either food.
- Rings show how far larvae can drift, and dotted lines show the journeys to come. Larvae from a
  shared town go further, so it pays to keep the species together.
- Press Play, or go to any month on the timeline. A piece that you drop belongs to that month.
- Press Revise to take back any piece, give it another month, or move it or its town. That costs
  nothing, and neither do Undo and Redo.
- Fewer pieces earn more stars. The family tree traces any colony back to the whale.

Drag to look around, and scroll or pinch to zoom. The **?** button has the figures and the keys.
Each crossing is saved in the browser.

## Open Water's current

These must always hold:
- Open Water's current turns every twelve months and at no other time, and always to another
  direction.
- Luck plays no part in the other five crossings.

And these are the rules:
- **In month 0, and every twelve months after,** it takes one of the eight compass directions at
  random, but never the one that it had the year before. It runs at 7 meters a month, or on a
  diagonal at 5 each way.
- **Each new game has its own luck.** Starting over, trying again and playing again all begin one.
- **A game that was saved before the current wandered** keeps its old currents, southeast and
  northeast by turns, until it's started over. That goes for one with nothing dropped, too.

Where the ticket was open:
- **A game's luck is drawn once, when it begins, and is saved with it.** The cards have to come
  true, and a month has to be the same however it's reached. So going back, revising, Undo, Redo, a
  reload and a second tab all meet the same currents. The cards, rings and dotted lines allow for
  those that are still to come, and the timeline lets the player look ahead at them.
- **A build from before the current wandered drops the luck when it saves.** So after a rollback, or
  a move in a tab that's still running that build, a game of Open Water has the old currents.

## Planning

These must always hold:
- In every month, however the player got there, the sea is just what they'd have had by dropping the
  plan's pieces by hand in their months.
- Every piece that's carried is either in the cargo or in the plan, once. Changing one piece never
  loses, moves or delays another.
- Whatever the page says will happen does happen, if nothing is changed.

And these are the rules:
- **The timeline** runs from month 0 to the month when the plan wins or loses, and marks each drop,
  arrival and dying out. Going to a month pauses. Reaching the end that way counts like playing to
  it. Neither the timeline nor Rewind takes a piece back.
- **A drop belongs to the month on show,** and lands when that month comes. A month's drops land in
  the order in which they were given that month. Until then a piece feeds and lures nobody, but it's
  out of the cargo, counts in the tally, and takes one of its town's seven places.
- **A piece joins a town within 110 meters, even a planned one.** A town stays put while it has any
  piece, and goes with its last.
- **Towns are named in the order in which they start,** even though a revision can then rename them.
- **Any of the player's pieces can be taken back, given another month or moved,** even after a win
  or a loss. A town that they started can be moved to firm floor over 110 meters from every other.
  The cards show what would come of a move or a new month before it's confirmed. A revision pauses,
  and stays in the month on show, or goes to the end if that's now sooner.
- **A drop for the month when the crossing ends, or later, is too late,** and never lands. Stars
  count only the pieces that landed. A card's "Would" treats such drops as though time went on.
- **Undo** reverses the latest drop or revision, and returns to the month when it was made. **Redo**
  makes it again, until a new change is made. Both last through a reload, with the plan and the month.

Where the ticket was open:
- **A drop doesn't pause,** though a revision does. The month of a win or a loss takes no new drop.
- **A piece that's moved keeps its turn in its month,** and is never in its own way. So a town's only
  piece can be nudged, and takes the town with it. A change that would change nothing is refused.
- **The older town is the one whose first piece lands first.**
- **A revision that isn't confirmed is dropped** by any other move, in this tab or another.
- **Undo goes all the way back** to the start, or to when the floor was last cleared. Each drop in a
  save from before there were plans is one step.

## Where the brief was open

- **The three founders have no parent,** since a tree has to start somewhere. No other colony lacks one.
- **The canyon ends the story.** It suits every species, and colonies there neither eat nor spawn.
- **A site is suitable** if it has what the species needs, and no living colony of it.
- **Nearest** is measured from the parent's town, in the month of settling, so a new piece can lure
  or rescue larvae that are adrift. The older town wins a tie.
- **Larvae keep the current that they set out in,** even if it turns behind them.
- **Going back or revising builds the whole sea afresh** from the plan. Food comes back only along
  with the months in which it was eaten.
- **The forecast follows each species to its own end,** though time stops when the first dies out.
  The cards, the caption at the pointer and the advice say "will" of what happens up to and in that
  month, and "would" of anything later. A caption gives both if a town has settlers of both kinds.
- **Clearing the floor always asks first,** and a shortcut that's held down acts once, apart from N.
- **Two tabs on one crossing play one game.** When either saves, the other pauses and catches up.
- **The advice is a rule of thumb,** so following it may not win.

## Double clicks and small screens

This must always hold: a double click never acts on something that only came under the pointer
because of its first click.

- **What stays put acts once for each click,** even the button that turns from Play to Pause. A
  double tap is a second tap within half a second and 40 pixels of the first.
- **On a phone on its side,** from 568 by 320 up, the floor has at least half of the screen's height
  and width. The story and the advice keep to the east of the whale. The panel and dialogs scroll,
  and an open panel may cover the floor.
- **At every width from 320 up,** the month and the buttons are clear of one another.

## A damaged save

This must always hold: damage to one crossing's save never costs another crossing its game or its
stars, and the player is always told of a loss.

- **Every game and best score that can still be read is kept.** A game that can't be read starts
  afresh, and a message names its crossing. If the save can't be read at all, as when it's cut
  short, everything starts afresh and a message says so.
- **A message stays until it's dismissed,** through reloads and in every tab. The latest damaged
  text is kept in the browser under "progress.unread", if there's room.

Where the ticket was open:
- **A move that the rules refuse is left out,** along with whatever there was to redo. The rest of
  its game is kept, and a message says so. A best score that can't be read gets a message too.
- **If a crossing's name can't be read,** it loses its game and its stars, and the message can't
  name it. If two have the same name, it gets the sounder or longer game, and the better score.
- **A tab that's open keeps the game that it's playing,** and saves it again at the next move.
- **Damage that leaves a good save can't be noticed,** such as one number in place of another, or a
  best score that's cleanly gone.

## Limits that a player can meet

- The family tree's names shrink to a letter by the tenth generation, and are gone by the twelfth or
  thirteenth.
- In a window up to 896 pixels wide, Enter can drop a piece out of sight under the open panel. Undo
  takes it back.
- In a window 897 to 999 pixels wide, opening the panel zooms in on the whale.
- If two tabs save within a few milliseconds of each other, even on different crossings, one's
  latest move can be lost.
- A move in a tab that's still running a build from before the current wandered, even on another
  crossing, gives a game of Open Water the old currents.
- A well-timed chain wins Open Water in any current.

## The rules, and how they're kept

The rules are in site/src/rules, apart from the page. There, month.stet says what a month has to do,
and by_hand.stet says what a plan has to do. "Proved" means that a rule holds in every game, and
"only tested" that it held in the games that were tried. All of the proofs share these limits:
- **They stop short of the page.** It's only tested that a click or a key makes the move that was
  meant, and that the page shows what the rules worked out.
- **They take the game's figures as given.** So it's only tested that each crossing starts with the
  right floor and cargo, and that the distances, portions, ages and a town's seven places are right.
- **They don't rule out a crash or a hang,** such as a forecast that never ends. Indexes, overflow
  and the size of a saved move's coordinates are checked as the game runs.

**Food is counted in whole portions, and never grows back.**
- Proved: every portion that was laid down is still in its piece or has been eaten, and no month
  adds food to a piece. Every piece came with the whale or a wreck, or from the cargo, which is
  never overdrawn. Adding up what a crossing carries is only tested.
- Proved: a drop adds just one whole piece. It changes no other piece, town, colony or larvae in
  that month, and a refused drop changes nothing.
- Proved: a piece joins the nearest town within 110 meters, or starts one on firm floor if there's
  none. It's only refused if none is left, if that town is full or is the canyon, or if a new town
  would be in brine or off the plain. Telling brine and the plain's edge from firm floor is only
  tested.
- Proved: outside the canyon, a colony lives through a month only if some of its food there is
  eaten, and dies only if that food is all gone. In the canyon it lives on. A meal is a colony's
  whole appetite, or else all that's left for it.
- Only tested, against a model: that each living colony has one meal a month and no other food goes,
  that the older eats first, and that crabs eat bone first.

**Larvae settle on the nearest suitable site within their range and lifespan.**
- Proved: each month's new colonies come from larvae that were adrift and had got that far, within
  their range and lifespan. The town suited them, and no suitable town in reach was nearer, or as
  near and older. A town that others of their species took earlier that month no longer counts.
- Proved: larvae that have got to that town do settle. Otherwise they drift on, and are only lost
  at the end of their lifespan, with no suitable town in reach.
- Proved: a town never has two living colonies of one species, and no month moves a town.
- Proved: a colony spawns in just the months when it's due. Its larvae get that month's current, and
  a true count of their neighbors.
- Proved: "in reach" leaves out no place that larvae could ever be, so long as they outswim the
  current. That they do on the six crossings is tested.
- Only tested: that older larvae get the first choice of towns, and that a colony sends out just one
  cloud of larvae each time that it spawns.

**Every colony has one recorded parent that was alive when its larvae set out.**
- Proved, for all but the three founders. The parent is of the same species and comes earlier in
  the record, so nobody is their own ancestor.
- Proved: the family tree is never rewritten. No month or drop removes a colony, changes its
  species, parent, town or birth, shortens its life, or revives it. Going back and revising are
  outside this, since they build the sea afresh.

**The goal is to pass every species to the canyon.**
- Proved: a crossing is won just when all three live in the canyon, and is lost just when one has no
  living colony and no larvae. Asking for another month then changes nothing.
- Only tested: that the page takes no more pieces then, and the cause that it gives for a loss.

**The sea is what dropping the plan by hand would make.**
- Proved: after any drop, revision, month, jump, Undo, Redo or reload, the sea is the one that comes
  of dropping each planned piece on its town in its month, in order, until the crossing ends. A jump
  or a revision shows the month that it should, or the end if that's sooner.
- Proved: what has left the cargo is just what's in the plan, once each, and all of it could be
  dropped by hand. That each piece then finds its own town is checked on every landing.
- Proved: taking a piece back, giving it another month or moving a town does just that. Whatever the
  change, every other piece keeps its month, its town and its order of landing. A refused change
  leaves the plan alone.
- Proved: a piece is dropped or moved by the rules for a drop, as if every other planned piece had
  landed. A town can be moved just when the player started it, and the place is new, firm and over
  110 meters from every other town.
- Only tested: the step that hands a revision to those rules. So it isn't proved that every allowed
  revision is accepted, or that a moved piece is sent to the place that was chosen.
- Only tested, against a model on all six crossings: that Undo, Redo and a reload bring back the
  right plan and month, where the timeline ends, which drops are called too late, and that the
  forecast behind the cards comes true. Opening an old save is tested on one example.

**Open Water's current wanders, and no other does.**
- Proved: it turns every twelve months and at no other time, even in a game from an old save. In a
  new game it always turns to another of the eight directions, and runs at 7 meters a month, or on
  a diagonal at 5 each way.
- Proved: luck changes nothing about Open Water but its current, and nothing at all about the other
  five crossings. No drop, revision, month, jump, Undo or Redo changes a game's currents.
- Only tested: that the directions are random and equally likely, that each new game gets new luck,
  and that its luck lasts through a reload and is shared between tabs.
- Only tested: which way the other crossings' currents run, and when they turn. That an old game
  keeps its old currents is tested on one save.

**The advice only asks for what the player can supply.**
- Proved: the cargo has each piece that it names, and a town that it sends one to has room. If it
  says that something has run out, that's so, and it only gives up once the cargo is empty. Once a
  piece is planned, it calls the chain complete just when every species arrives in the forecast.
- Only tested: that it allows for the whole plan, which species and town it picks, its wording, and
  that the ring it points to has somewhere to drop a piece. When a species' own pieces have run
  out, it can't tell whether the others would help, and says that they may.

**The best score is kept, and so is a game.**
- Proved: a win's score is the number of pieces that landed, which are those that were due before
  the month of the win. Saving a game changes its crossing's best score just when it's a better
  win, and leaves the other crossings alone.
- Proved: Start over, Try again and Play again wait for the player to say yes in a dialog.
- Only tested: that nothing else clears a game, so that choosing a crossing or reloading takes it up
  where it was left.
- Only tested: that the page saves each game, the stars that a score earns, and the browser's
  storage.
- Proved: saving a game never takes away a message about a damaged save.
- Only tested: reading a damaged save, and its messages. The tests try a save of three crossings
  with one character left out, changed or added at every place in each, and cut short at every place.

The rest is only tested. Each crossing can be won with three stars, though Open Water is tried in a
hundred games and not for every luck. The rings match the larvae's reach. The forecast comes true
for as long as the crossing lasts, in generated games on all six, and so does each "will" of the
cards, the caption and the advice. A double click is tried on the buttons of each dialog and card
and of the plan, and test/double_tap.py tries some double taps. Phones on their side are tried at
six sizes. Tests read back the page's figures and sample the canvas's pixels, in Chromium, and none
has run on a real phone. The look was checked by eye, and nobody has listened to the sound.

## The code

| In site/src | |
|-|-|
| rules/ | Food, larvae, the family tree, the month's work, the crossings and their currents, the plan, the save and what can be read of a damaged one, the forecast and the choice of advice |
| game.stet, draft.stet, viewport.stet | The game's state, a revision that's not yet confirmed, and where the player is looking |
| double_click.stet | Which presses are the rest of a double click on something that's gone |
| words.stet, advice.stet | What the page says |
| paint/ | The canvas |
| views/ | The page around it |

It uses Stet's look, icons, dialog, toasts, tabs, tooltips, shortcuts, data_table, tree_view and
gestures, and zoomable's rules and buttons. Three parts were left. `Zoomable` itself enlarges markup
and takes the double click and the arrow keys, while this canvas is repainted at each scale and
needs those to drop and aim. extra/undo keeps copies in memory, while the list of changes lasts
through a reload and is shared between tabs. widgets/range_slider has two thumbs, so the timeline is
the browser's own slider. The plan's panel is a list of buttons under each town, and not a table.
Stet drops the rest of a double click on a button by itself, but not on a canvas or a slider, so
double_click.stet does that.
