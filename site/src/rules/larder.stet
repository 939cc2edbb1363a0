// The pieces that lie on the seafloor, and the food that's left in them.
import json { Json }

pub type Material = bone | wood | stone

pub table Kind | label: Str | material: Material | portions: Size {
  rib          | "Rib"      | :bone              | 16
  skull        | "Skull"    | :bone              | 44
  log          | "Log"      | :wood              | 20
  rock         | "Rock"     | :stone             | 0
  whale        | "Whale"    | :bone              | 80
}

Kind is Json

// `town` is the number of the town that the piece is part of.
pub data Piece { kind: Kind, town: Int, food: Size }

pub fn Piece.offers(self, town: Int, material: Material) -> Bool {
  @town == town and @kind.material == material and @food > 0
}

// No other file can write these fields, so `add` and `bite` are the only ways that food changes.
pub type Larder { pub readonly pieces: List<Piece>, pub readonly eaten: Int }
  claim every piece in @pieces { piece.food <= piece.kind.portions }
  // Every portion that was ever laid down is still there, or has been eaten.
  claim @pieces.sum(piece => Int(piece.food)) + @eaten
    == @pieces.sum(piece => Int(piece.kind.portions))

pub fn Larder.new() -> Larder { Larder { pieces: [], eaten: 0 } }

pub fn Larder.add(edit self, kind: Kind, town: Int) {
  claim @pieces == old @pieces + [Piece { kind, town, food: kind.portions }]
  claim @eaten == old @eaten

  @pieces.push(Piece { kind, town, food: kind.portions })
}

// Takes one portion from the town's oldest piece that has any. Returns false if none has.
pub fn Larder.bite(edit self, town: Int, material: Material) -> Bool {
  claim result == old @has_food(town, material)
  claim @eaten == old @eaten + (if result { 1 } else { 0 })
  claim is_no_fuller(self, old self)

  // Nobody eats from another town, or eats what they didn't ask for.
  claim every i, piece in old @pieces { piece.offers(town, material) or @pieces[i] == piece }

  at = @pieces.find_where(piece => piece.offers(town, material)) else return false
  @pieces[at].food -= 1
  @eaten += 1
  true
}

// The same pieces lie in the same towns, and none of them has gained any food.
pub spec fn is_no_fuller(later: Larder, earlier: Larder) -> Bool {
  later.pieces.size == earlier.pieces.size and every i, piece in earlier.pieces {
    later.pieces[i].food <= piece.food
      and later.pieces[i].kind == piece.kind
      and later.pieces[i].town == piece.town
  }
}

pub fn Larder.has_food(self, town: Int, material: Material) -> Bool {
  @pieces.any(piece => piece.offers(town, material))
}

pub fn Larder.has_rock(self, town: Int) -> Bool {
  @pieces.any(piece => piece.town == town and piece.kind == :rock)
}

pub fn Larder.portions(self, town: Int, material: Material) -> Int {
  @pieces.filter(piece => piece.offers(town, material)).sum(piece => Int(piece.food))
}

pub fn Larder.pieces_in(self, town: Int) -> List<Piece> {
  @pieces.filter(piece => piece.town == town)
}
