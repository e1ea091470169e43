import ./sketch { letters, sketch }

test "a word needs each letter as often as it has it, from the bag or the floor" {
  expect can_spell("TOOT", letters("OT"), sketch("O.t"))
  expect not can_spell("TOOT", letters("OTX"), sketch("O#"))
  expect not can_spell("CAT", [], sketch(""))
}

test "the deck gives the nearest size that can be spelled and isn't on the floor" {
  var deck: List<Word> = ["ZOO", "CAT", "CATS", "ACT", "SAT"]
  drawn = List.filled_by(4, _ => draw(edit deck, 3, letters("S"), sketch("CAT")) else "nothing")
  expect drawn == ["ACT", "SAT", "CATS", "nothing"]
  expect deck == ["ZOO", "CAT"]
}

test "short words go before long ones, then the nearest size, and then the first in the deck" {
  (size, order) = each(
    (3, "SEA ARM STARE STREAM MASTER MASTERS"),
    (4, "STARE SEA ARM STREAM MASTER MASTERS"),
    (6, "STARE SEA ARM STREAM MASTER MASTERS"),
    (7, "STARE SEA ARM MASTERS STREAM MASTER"),
  )
  var deck: List<Word> = ["MASTERS", "STREAM", "STARE", "ZOO", "MASTER", "SEA", "ARM"]
  drawn = List.filled_by(6, _ => draw(edit deck, size, letters("AEMRSST"), sketch("")) else "none")
  expect drawn.join(" ") == order
}
