test "a rib gives sixteen bites, and no more" {
  var larder = Larder()
  larder.add(:rib, 0)
  for _ in 0..16 { expect larder.bite(0, :bone) }
  expect not larder.bite(0, :bone)
  expect larder.eaten == 16 and larder.portions(0, :bone) == 0
}

test "a bite comes from the oldest piece of that material in that town" {
  var larder = Larder()
  larder.add(:rib, 1)
  larder.add(:log, 0)
  larder.add(:skull, 0)
  larder.add(:rib, 0)
  expect larder.bite(0, :bone)
  expect larder.pieces.map(piece => piece.food) == [16, 20, 43, 16]
  expect larder.portions(0, :bone) == 59
}

test "a rock is shelter, and never food" {
  var larder = Larder()
  larder.add(:rock, 2)
  expect larder.has_rock(2) and not larder.has_rock(0)
  expect not larder.bite(2, :stone)
}
