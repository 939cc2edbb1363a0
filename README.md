# Stepping Stones of Bone

A whale has fallen to the deep seafloor, and worms, crabs and clams are eating it out from under
themselves. Drop ribs, skulls, logs and rocks to build a chain of glowing, short-lived towns, and
pass all three species to the canyon. There are six crossings, with brine lakes, wrecks and currents.

    stet run --watch

Then open the address that it prints. The page is written in Stet, whose pages are experimental.

## How to play

- Choose a piece and click the seafloor. Near a town it joins that town, and elsewhere it starts one.
- Worms need bone, clams need wood, and crabs need a rock and either food.
- Rings show how far larvae can drift, and dotted lines show the journeys to come. Larvae from a
  shared town go further, so it pays to keep the species together.
- Press Play. You can drop pieces while time runs, and Undo and Rewind cost nothing.
- Fewer pieces earn more stars. The family tree traces any colony back to the whale.

Drag to look around, and scroll or pinch to zoom. The **?** button has the figures and the keys.
Each crossing is saved in the browser.

## Where the brief was open

- **The three founders have no parent,** since a tree has to start somewhere. No other colony lacks one.
- **The canyon ends the story.** It suits every species, and colonies there neither eat nor spawn.
- **A site is suitable** if it has what the species needs, and no living colony of it.
- **Nearest** is measured from the parent's town, in the month of settling, so a new piece can lure
  or rescue larvae that are adrift. The older town wins a tie.
- **Larvae keep the current that they set out in,** even if it turns behind them.
- **Undo and Rewind turn back the whole sea,** by replaying its moves. Food comes back only along
  with the months in which it was eaten.
- If two tabs play the same crossing, the later save wins. The best score is kept.

## The rules, and how they're kept

The rules are in site/src/rules, which knows nothing of the page. A proof covers every call that
returns.

**Food is counted in whole portions, and never grows back.**
- Proved: every portion that was laid down is still in its piece or has been eaten. No month adds
  food to a piece, and a new piece leaves the old ones as they were.
- Only tested: that every colony outside the canyon eats in each month after its first, and the
  totals on the page.

**Larvae settle on the nearest suitable site within their range and lifespan.**
- Proved: every colony but a founder lies within its larvae's range of its parent, and began within
  their lifespan. When larvae settle, the town suits them, and no suitable town in reach is nearer.
- Only tested: exactly which places are in reach, that a town never has two living colonies of one
  species, and that larvae aren't lost while they have somewhere to settle.

**Every colony has one recorded parent that was alive when its larvae set out.**
- Proved, for all but the three founders. The parent is of the same species and comes earlier in
  the record, so nobody is their own ancestor, and passing a month never revives a dead colony.

The rest is only tested: where a piece may land, that each crossing can be won with three stars,
that the forecast comes true, that the rings match the larvae's reach, saving, and the controls.
Tests read back the page's figures and sample the canvas's pixels, in Chromium. The look was checked
by eye, and nobody has listened to the sound.

## The code

| In site/src | |
|-|-|
| rules/ | Food, larvae, the family tree, the month's work, the crossings and the forecast |
| game.stet, viewport.stet | The game's state, and where the player is looking |
| words.stet, advice.stet | What the page says |
| paint/ | The canvas |
| views/ | The page around it |

It uses Stet's look, icons, dialog, toasts, tabs, tooltips, shortcuts, data_table, tree_view and
gestures, and zoomable's rules and buttons. Two parts were left. `Zoomable` itself enlarges markup
and takes the double click and the arrow keys, while this canvas is repainted at each scale and
needs those to drop and aim. extra/undo keeps copies in memory, while the list of moves also gives
Rewind, and lasts through a reload.
