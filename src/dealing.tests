import ./sketch { letters, sketch }

test "a word needs each letter as often as it has it, from the bag or the floor" {
  expect can_spell("TOOT", letters("OT"), sketch("O.t"))
  expect not can_spell("TOOT", letters("OTX"), sketch("O#"))
  expect not can_spell("CAT", [], sketch(""))
}

test "the deck gives the nearest size that can be spelled and isn't on the floor" {
  var deck: List<Word> = ["ZOO", "CAT", "CATS", "ACT", "SAT"]
  drawn = List.filled_by(4, _ => draw(edit deck, 3, letters("S"), sketch("CAT")) else "nothing")
  expect drawn == ["ACT", "SAT", "CATS", "nothing"]
  expect deck == ["ZOO", "CAT"]
}
