import ./sketch { letters, sketch, square }

fn placed(action: Action, name: Str) -> Floor {
  Move { action, square: square(name), direction: :left }.placed(sketch("A#b."), letters("EX"))
}

test "a tile from the bag can be dropped only on an empty square" {
  expect placed(:drop('E'), "d1") == sketch("A#bE")
  expect placed(:drop('A'), "d1") fails :not_in_bag
  expect placed(:drop('E'), each("a1", "b1", "c1")) fails :square_taken
}

test "the README's example stops a dropped tile against a wedge" {
  move = Move { action: :drop('T'), square: square("g1"), direction: :left }
  expect move.placed(sketch(".C.a ..# ....E"), letters("T")).tilted(:left) == sketch("C..aT ..# E")
}

test "only a loose tile can be wedged" {
  expect placed(:wedge, "a1") == sketch("a#b")
  expect placed(:wedge, each("b1", "c1", "d1")) fails :no_loose_tile
}
