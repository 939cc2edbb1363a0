const halfway = Point(450, 300)

test "undoing a piece also takes back the months in which it was eaten" {
  var voyage = Voyage(:first_fall)
  expect voyage.undone() is none
  voyage.advance_to(4)
  before = copy voyage
  _ = voyage.lay(:rib, halfway)
  voyage.advance_to(15)
  expect voyage.undone() == before
}

test "rewinding returns only the pieces that were dropped later" {
  var voyage = Voyage(:first_fall)
  _ = voyage.lay(:rib, halfway)
  voyage.advance_to(9)
  _ = voyage.lay(:log, halfway)
  voyage.advance_to(15)
  expect voyage.rewound(6).sea.laid == [:rib, :log]
  expect voyage.rewound(7).sea.laid == [:rib]
  expect voyage.rewound(99).sea.month() == 0 and voyage.rewound(99).sea.laid == [:rib]
}

test "a forged logbook gets no extra cargo, and can't run for ever" {
  moves = List.filled(5, Move { month: 0, kind: :skull, at: halfway })
  voyage = Logbook { moves, month: Int.max_value() }.replay()
  expect voyage.sea.laid == [:skull, :skull] and voyage.sea.month() == 28
}

type Step { months: u8, kind: Kind, x: u8, y: u8 }

test "any voyage is restored exactly from its logbook" (chapter: Chapter, steps: List<Step>) {
  var voyage = Voyage(chapter)
  for step in steps {
    voyage.advance_to(voyage.sea.month() + step.months % 4)
    _ = voyage.lay(step.kind, Point(Int(step.x) * 4, Int(step.y) * 2)) catch _ { continue }
  }

  expect json.decode<Logbook>(json.encode(voyage.logbook())).replay() == voyage
}
