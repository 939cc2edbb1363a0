import json
import ./games { any_luck, solved }
import ./sea { Refusal }

const halfway = Point(450, 300)

// All but what there is to redo.
fn state(voyage: Voyage) -> (Plan, Sea, List<Step>) { (voyage.plan, voyage.sea, voyage.steps) }

test "undoing a piece also takes back the months in which it was eaten" {
  var voyage = Voyage(:first_fall, any_luck)
  expect voyage.undone() is none
  voyage.advance_to(4)
  before = copy voyage
  _ = voyage.lay(:rib, halfway)
  voyage.advance_to(15)
  expect voyage.undone().map(state) == state(before)
}

test "Redo makes a change again in its month, until a new one is made" {
  var voyage = Voyage(:first_fall, any_luck).in_month(4)
  _ = voyage.lay(:rib, halfway)
  expect voyage.redone() is none
  var earlier = (voyage.undone() else panic("there's a drop")).in_month(9)
  expect earlier.lay(:rib, earlier.sea.chart.canyon) fails Refusal.at_canyon
  expect earlier.redone() == voyage
  _ = earlier.lay(:log, halfway)
  expect earlier.redone() is none
}

test "going back keeps the later pieces in the plan, and they land again in their month" {
  var voyage = Voyage(:first_fall, any_luck)
  _ = voyage.lay(:rib, halfway)
  voyage.advance_to(9)
  _ = voyage.lay(:log, halfway)
  voyage.advance_to(15)
  expect voyage.in_month(9).sea.laid == [:rib, :log] and voyage.in_month(8).sea.laid == [:rib]
  var earliest = voyage.in_month(-84)
  expect earliest.sea.month() == 0 and earliest.sea.laid == [:rib] and earliest.plan == voyage.plan
  earliest.advance_to(15)
  expect earliest == voyage
}

test "a revision that ends the crossing sooner shows the end, and Undo returns to its month" {
  before = solved(:brine_lake, any_luck).in_month(60)
  after = before.revised(:change_month(8, 26))
  expect after.sea.month() == 33 and after.sea.outcome() == :lost(:crabs)
  expect after.undone().map(state) == state(before) and after.undone()?.redone() == after
}

test "a drop for the month of the win never lands, but one for the month before does" {
  var voyage = solved(:first_fall, any_luck).in_month(42)
  _ = voyage.lay(:rib, halfway)
  voyage.advance_to(43)
  expect voyage.sea.outcome() == :won and voyage.sea.laid.size == 7
  late = voyage.revised(:change_month(6, 43))
  expect late.sea.outcome() == :won and late.sea.laid.size == 6 and late.plan.drops.size == 7
  expect late.revised(:change_month(6, Int.max_value())).sea == late.sea
}

test "every step can be undone after a reload, however many there are" {
  var voyage = solved(:first_fall, any_luck)
  for month in 1..=150 { voyage = voyage.revised(:change_month(5, month)) }
  voyage = replay(json.decode<Logbook>(json.encode(voyage.logbook())))
  for _ in 0..150 { voyage = voyage.undone() else panic("a step was forgotten") }
  expect state(voyage) == state(solved(:first_fall, any_luck))
}

test "a forged logbook gets no extra cargo, and can't run for ever" {
  steps = List.filled(5, Step { month: 0, change: :drop(:skull, halfway) })
  voyage = replay(Logbook { steps, month: Int.max_value() })
  expect voyage.sea.laid == [:skull, :skull] and voyage.sea.month() == 28
}

type Turn { months: u8, kind: Kind, x: u8, y: u8 }

test "any voyage is restored exactly from its logbook" (
  chapter: Chapter,
  luck: Luck?,
  turns: List<Turn>,
) {
  var voyage = Voyage(chapter, luck)
  for turn in turns {
    voyage.advance_to(voyage.sea.month() + turn.months % 4)
    _ = voyage.lay(turn.kind, Point(Int(turn.x) * 4, Int(turn.y) * 2)) catch _ { continue }
  }

  expect replay(json.decode<Logbook>(json.encode(voyage.logbook()))) == voyage
}

test "Undo and Rewind give back exactly what there was" (
  chapter: Chapter,
  luck: Luck?,
  turns: List<Turn>,
  back: u8,
) {
  var voyage = Voyage(chapter, luck)
  var before_last_piece: Voyage? = none
  var at_end_of_month = List<Voyage>()
  for turn in turns {
    for _ in 0..turn.months % 4 {
      if voyage.sea.outcome() != :under_way { break }
      at_end_of_month.push(voyage)
      voyage.advance_to(voyage.sea.month() + 1)
    }

    before = copy voyage
    _ = voyage.lay(turn.kind, Point(Int(turn.x) * 4, Int(turn.y) * 2)) catch _ { continue }
    before_last_piece = before
  }

  at_end_of_month.push(voyage)
  month = Int(back) % at_end_of_month.size
  expect voyage.in_month(month).sea == at_end_of_month[month].sea
  expect voyage.in_month(month).plan == voyage.plan
  expect voyage.undone().map(state) == before_last_piece.map(state)
}

test "luck plays no part in the other five crossings, and isn't saved for them" (luck: Luck) {
  for chapter in Chapter.all.filter(it => it != :open_water) {
    expect Voyage(chapter, luck) == Voyage(chapter, none)
      and chapter.chart(luck) == chapter.chart(none)
  }
}

test "worms cross 300 meters of Open Water as fast as the first current lets them" {
  var tried = Set<Point>()
  for luck in 0..60 {
    var voyage = Voyage(:open_water, Luck(luck))
    current = voyage.sea.chart.current_in(0)
    tried.add(current)
    town = voyage.lay(:skull, Point(490, 400))
    voyage.advance_to(13)
    worms = voyage.sea.family.colonies.filter(it => it.town == town and it.species == :worms)
    month = if current == Point(7, 0) { 10 } else if current.x < 0 { 12 } else { 11 }
    expect worms.map(it => (it.origin?.from, it.origin?.set_out, it.born))
      == [(some(Point(190, 400)), some(5), month)]
  }

  expect tried.size == 8
}

test "with nothing dropped, Open Water is lost in month 28, whatever the currents" (luck: Luck) {
  end = Voyage(:open_water, luck).in_month(99).sea
  expect end.outcome() is :lost(_) and end.month() == 28
}
