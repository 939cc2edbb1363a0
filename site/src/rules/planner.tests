// A slow model of planning, from README.md's rules. It shares no code with a plan or a voyage, and
// gets its sea by dropping the pieces by hand.
import json
import random { Rng }
import ./chapters { Chapter, old_currents }
import ./currents { Luck }
import ./forecast { Forecast }
import ./games
import ./larder { Kind }
import ./logbook { Change, Logbook }
import ./point { Point }
import ./sea { Sea }
import ./species { Species }
import ./voyage { Voyage, replay }

// `given` counts up each time that a piece is given a month.
data Piece { kind: Kind, month: Int, given: Int, town: Point }

data Memory { before: List<Piece>, after: List<Piece>, month: Int }

data Model {
  bare: Sea,
  pieces: List<Piece> = [],
  month: Int = 0,
  clock: Int = 0,
  done: List<Memory> = [],
  undone: List<Memory> = [],
}

fn in_order(pieces: [Piece]) -> List<Piece> { pieces.sorted_by(it => (it.month, it.given)) }

fn Model.towns(self, pieces: [Piece]) -> List<Point> {
  var towns = copy @bare.towns
  for piece in in_order(pieces) {
    if not towns.has(piece.town) { towns.push(piece.town) }
  }

  towns
}

fn Model.is_firm(self, place: Point) -> Bool {
  @bare.chart.has_floor(place) and not @bare.chart.is_brine(place)
}

// Where a piece would end up among the others, unless it's refused.
fn Model.home(self, others: [Piece], kind: Kind, place: Point) -> Point? {
  if others.count(it => it.kind == kind) >= @bare.chart.supply(kind) { return none }
  near = @towns(others).filter(town => town.squared_distance(place) <= 110 * 110)
  town = near.min_by(it => it.squared_distance(place))
    else return if @is_firm(place) { place } else { none }
  there_already = @bare.larder.pieces.count(it => @bare.towns[it.town] == town)
  is_full = there_already + others.count(it => it.town == town) >= 7
  if is_full or town == @bare.chart.canyon { none } else { town }
}

fn Model.pieces_after(self, change: Change) -> List<Piece>? {
  var pieces = in_order(@pieces)
  match change {
    :drop(kind, at) => {
      town = try @home(pieces, kind, at)
      pieces.push(Piece { kind, month: @month, given: @clock, town })
    }
    :take_back(number) => _ = pieces.remove(number)
    :change_month(number, month) => {
      if month < 0 or month == pieces[number].month { return none }
      pieces[number] = Piece { ..pieces[number], month, given: @clock }
    }
    :move_piece(number, to) => {
      piece = pieces.remove(number)
      town = try @home(pieces, piece.kind, to)
      if town == piece.town { return none }
      pieces.push(Piece { ..piece, town })
    }
    :move_town(number, to) => {
      var others = @towns(pieces)
      town = others.remove(number)
      if @bare.towns.has(town) or town == to or not @is_firm(to) { return none }
      if others.any(other => other.squared_distance(to) <= 110 * 110) { return none }
      for edit piece in pieces {
        if piece.town == town { piece.town = to }
      }
    }
  }

  pieces
}

fn Model.by_hand(self, until: Int, goes_on: Bool = false) -> Sea {
  var sea = copy @bare
  while goes_on or sea.outcome() == :under_way {
    for piece in in_order(@pieces.filter(it => it.month == sea.month())) {
      _ = sea.lay(piece.kind, piece.town)
    }

    if sea.month() >= until { break }
    sea.advance()
  }

  sea
}

fn Model.show(edit self, pieces: List<Piece>, month: Int) {
  @pieces = pieces
  @month = @by_hand(month).month()
}

fn make(change: Change, edit voyage: Voyage, edit model: Model) {
  expected = model.pieces_after(change)
  var is_refused = false
  {
    if change is :drop(kind, at) {
      _ = voyage.lay(kind, at)
    } else {
      voyage = voyage.revised(change)
    }
  } catch _ {
    is_refused = true
  }

  expect (change, is_refused) == (change, expected is none)
  after = expected else return
  model.done.push(Memory { before: model.pieces, after, month: model.month })
  model.undone.clear()
  model.clock += 1
  model.show(after, model.month)
}

// A grid of 55 meters makes for ties, and for places that are just 110 meters apart.
fn some_change(model: Model, edit dice: Rng) -> Change {
  towns = model.towns(model.pieces)
  near = towns[dice.below(towns.size)]
  place = Point(near.x + 55 * (dice.below(7) - 3), near.y + 55 * (dice.below(7) - 3))
  if model.pieces.is_empty() or dice.chance(0.3) { return :drop(Kind.all[dice.below(4)], place) }
  piece = dice.below(model.pieces.size)
  match dice.below(7) {
    0 => :take_back(piece)
    1 => :change_month(piece, dice.below(90) - 2)
    2 => :change_month(piece, model.pieces[dice.below(model.pieces.size)].month)
    3 => :change_month(piece, model.by_hand(9999).month() - dice.below(2))
    4 => :move_piece(piece, place)
    else => :move_town(dice.below(towns.size), place)
  }
}

fn take_turn(edit voyage: Voyage, edit model: Model, edit dice: Rng) {
  match dice.below(10) {
    0 => {
      month = dice.below(80)
      voyage = voyage.in_month(month)
      model.show(model.pieces, month)
    }
    1 => {
      month = model.month + dice.below(12)
      voyage.advance_to(month)
      model.show(model.pieces, month)
    }
    2 => {
      expect (voyage.undone() is none) == model.done.is_empty()
      voyage = voyage.undone() else return
      memory = model.done.pop() else return
      model.undone.push(memory)
      model.show(memory.before, memory.month)
    }
    3 => {
      expect (voyage.redone() is none) == model.undone.is_empty()
      voyage = voyage.redone() else return
      memory = model.undone.pop() else return
      model.done.push(memory)
      model.show(memory.after, memory.month)
    }
    4 => voyage = replay(json.decode<Logbook>(json.encode(voyage.logbook())))
    else => make(some_change(model, edit dice), edit voyage, edit model)
  }
}

fn check_pieces(voyage: Voyage, model: Model) {
  expect voyage.sea == model.by_hand(model.month)
  expect voyage.plan.drops.map(it => (it.kind, it.month, it.at))
    == in_order(model.pieces).map(it => (it.kind, it.month, it.town))
  expect voyage.plan.layout.towns == model.towns(model.pieces)
  for (kind, carried) in model.bare.chart.cargo {
    expect voyage.plan.layout.cargo_left(kind) + model.pieces.count(it => it.kind == kind)
      == carried
  }
}

// What a card says Will of happens in the crossing, and the rest would if time went on.
fn check_cards(forecast: Forecast, model: Model) {
  end = model.by_hand(9999)
  expect forecast.last_month() == end.month() and forecast.is_winning() == (end.outcome() == :won)
  expect forecast.planned.laid == in_order(model.pieces).map(it => it.kind)
  expect forecast.planned.towns == model.towns(model.pieces)
  expect model.pieces.count(it => it.month < end.month()) == end.laid.size
  for species in Species.all {
    match forecast.fate(species) {
      :arrives(month) => {
        expect forecast.is_lost_before(month) == not end.has_arrived(species)
        expect model.by_hand(month, goes_on: true).has_arrived(species)
        expect not model.by_hand(month - 1, goes_on: true).has_arrived(species)
      }
      :dies_out(month) => {
        expect forecast.is_lost_before(month) == end.family.survives(species)
        expect not model.by_hand(month, goes_on: true).family.survives(species)
        expect model.by_hand(month - 1, goes_on: true).family.survives(species)
      }
      :extinct => expect not model.by_hand(model.month).family.survives(species)
    }
  }
}

test "however a solution is revised, the sea, the cargo and the cards match dropping it by hand" (
  chapter: Chapter,
  seed: u32,
) {
  set_time_limit(120s)
  revise_at_random(chapter, old_currents, seed)
}

test "the same goes for Open Water, whatever its luck" (luck: Luck, seed: u32) {
  set_time_limit(120s)
  revise_at_random(:open_water, luck, seed)
}

fn revise_at_random(chapter: Chapter, luck: Luck?, seed: Int) {
  var dice = random.new(seed)
  var voyage = Voyage(chapter, luck)
  var model = Model { bare: Sea(chapter.chart(luck)) }
  for (month, place, kinds) in games.solution(chapter) {
    voyage.advance_to(month)
    model.show(model.pieces, month)
    for kind in kinds { make(:drop(kind, place), edit voyage, edit model) }
  }

  for turn in 1..=24 {
    take_turn(edit voyage, edit model, edit dice)
    check_pieces(voyage, model)
    if turn % 8 == 0 { check_cards(voyage.forecast(), model) }
  }
}
