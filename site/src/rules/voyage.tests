const halfway = Point(450, 300)

test "undoing a piece also takes back the months in which it was eaten" {
  var voyage = Voyage(:first_fall)
  expect voyage.undone() is none
  voyage.advance_to(4)
  before = copy voyage
  _ = voyage.lay(:rib, halfway)
  voyage.advance_to(15)
  expect voyage.undone() == before
}

test "rewinding returns only the pieces that were dropped later" {
  var voyage = Voyage(:first_fall)
  _ = voyage.lay(:rib, halfway)
  voyage.advance_to(9)
  _ = voyage.lay(:log, halfway)
  voyage.advance_to(15)
  expect voyage.rewound(6).sea.laid == [:rib, :log]
  expect voyage.rewound(7).sea.laid == [:rib]
  expect voyage.rewound(99).sea.month() == 0 and voyage.rewound(99).sea.laid == [:rib]
}

test "a forged logbook gets no extra cargo, and can't run for ever" {
  moves = List.filled(5, Move { month: 0, kind: :skull, at: halfway })
  voyage = Logbook { moves, month: Int.max_value() }.replay()
  expect voyage.sea.laid == [:skull, :skull] and voyage.sea.month() == 28
}

type Step { months: u8, kind: Kind, x: u8, y: u8 }

test "any voyage is restored exactly from its logbook" (chapter: Chapter, steps: List<Step>) {
  var voyage = Voyage(chapter)
  for step in steps {
    voyage.advance_to(voyage.sea.month() + step.months % 4)
    _ = voyage.lay(step.kind, Point(Int(step.x) * 4, Int(step.y) * 2)) catch _ { continue }
  }

  expect json.decode<Logbook>(json.encode(voyage.logbook())).replay() == voyage
}

test "Undo and Rewind give back exactly what there was" (
  chapter: Chapter,
  steps: List<Step>,
  back: u8,
) {
  var voyage = Voyage(chapter)
  var before_last_piece: Voyage? = none
  var at_end_of_month = List<Voyage>()
  for step in steps {
    for _ in 0..step.months % 4 {
      if voyage.sea.outcome() != :under_way { break }
      at_end_of_month.push(voyage)
      voyage.advance_to(voyage.sea.month() + 1)
    }

    before = copy voyage
    _ = voyage.lay(step.kind, Point(Int(step.x) * 4, Int(step.y) * 2)) catch _ { continue }
    before_last_piece = before
  }

  at_end_of_month.push(voyage)
  months = Int(back) % at_end_of_month.size
  expect voyage.rewound(months) == at_end_of_month[voyage.sea.month() - months]
  expect voyage.undone() == before_last_piece
}
