// Tabs that are open at the same time, and share one save.
import random
import test_tabs { BrowserTab, css }
import ./game { months_to_rewind }
import ./helpers { build_chain, cargo, choose, crossing, lay, month, open_game, stars, step, tally }
import ./rules/games { any_luck }
import ./rules/point { Point }
import ./rules/voyage { Voyage }

with test_tabs

test "a best score that one tab earns is kept when another takes the win back" {
  set_time_limit(120s)
  winner = open_game()
  build_chain(winner)
  step(winner, 42)

  // This tab opens before there's a score to keep.
  straggler = open_game()
  step(winner, 1)
  expect month(winner) == "Month 43" and winner.has_text(css(".ending"), "Everyone is across")
  straggler.click("Undo")
  step(straggler, 2)
  winner.reload()
  expect month(winner) == "Month 2" and tally(winner) == "5 pieces · par 6"
  expect stars(winner) == [3, 0, 0, 0, 0, 0]
}

test "a tab that was left open doesn't wipe out a game that's been played in another" {
  set_time_limit(120s)
  forgotten = open_game()
  played = open_game()
  lay(played, ["skull", "log"], 450, 300)
  step(played, 2)
  played.close()
  step(forgotten, 1)
  forgotten.reload()
  expect month(forgotten) == "Month 3"
  expect tally(forgotten) == "2 pieces · par 6"
}

type Turn = drop | next_month | undo | redo | rewind

// Takes the same turn in a tab, and in a voyage that knows nothing of tabs.
fn take_turn(turn: Turn, tab: BrowserTab, edit alone: Voyage) {
  match turn {
    :drop => {
      lay(tab, ["rib"], 450, 300)
      _ = alone.lay(:rib, Point(450, 300))
    }
    :next_month => {
      tab.press("n")
      alone.advance_to(alone.sea.month() + 1)
    }
    :undo => {
      tab.press("ctrl+z")
      alone = alone.undone() else return
    }
    :redo => {
      tab.press("ctrl+shift+z")
      alone = alone.redone() else return
    }
    :rewind => {
      tab.press("r")
      alone = alone.in_month(alone.sea.month() - months_to_rewind)
    }
  }
}

test "two tabs that take turns at one crossing play a single game" {
  set_time_limit(120s)
  var dice = random.new(each(1, 2))
  var turns = Turn.all[..] + [:drop, :drop, :next_month, :next_month, :next_month]
  dice.shuffle(edit turns)
  tabs = [open_game(), open_game()]
  var alone = Voyage(:first_fall, any_luck)
  for i, turn in turns {
    take_turn(turn, tabs[i % 2], edit alone)
    for tab in tabs {
      expect month(tab) == "Month {alone.sea.month()}"
      expect cargo(tab) == "Rib ×{alone.plan.layout.cargo_left(:rib)}, Skull ×2, Log ×3, Rock ×2"
    }
  }
}

test "a game plays on while another crossing is saved, or the save is damaged" {
  set_time_limit(120s)
  playing = open_game()
  other = open_game()
  choose(other, :abyss)
  lay(playing, ["rib"], 450, 300)
  playing.click("Play")
  step(other, 1)
  playing.store(:local, "progress", "?")
  expect playing.is_visible("Pause") and tally(playing) == "1 piece · par 6"
  expect crossing(other) == "The Abyss" and month(other) == "Month 1"
}

test "a game that couldn't be saved isn't set back by a save of another crossing" {
  set_time_limit(120s)
  tab = open_game()
  step(tab, 1)
  tab.set_storage_full(true)
  lay(tab, ["rib"], 450, 300)
  tab.set_storage_full(false)
  other = open_game()
  choose(other, :abyss)
  expect tally(tab) == "1 piece · par 6"
}
