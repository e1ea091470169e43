import ./sketch { square }

test "a move can be typed in either case, with a tilt's name or its initial" {
  dropped = Move { action: :drop('E'), square: square("a7"), direction: :left }
  expect parse(each("drop e a7 left", " DROP  E\tA7 L ")) == :order(:play(dropped))
  expect parse("wedge g1 d")
    == :order(:play(Move { action: :wedge, square: square("g1"), direction: :down }))
}

test "a bad move gets advice on the part that's wrong" {
  expect parse("drop {each("ee", "4", "é")} a1 up") fails Mistake {
    advice: "A tile is one letter, A to Z.",
  }

  expect parse("wedge {each("h1", "a8", "a0", "1a", "a", "a11", "é")} up") fails Mistake {
    advice: "Squares go from a1 to g7.",
  }

  expect parse("wedge a1 north") fails Mistake { advice: "Tilt left, right, up or down." }
  expect parse(each("drop", "drop e a1", "wedge a1 up up")) fails Mistake {
    advice: "A move looks like drop E c3 left, or wedge c3 up.",
  }
}

test "a full stop is ignored directly after a move's direction, and nowhere else" {
  line = each(
    "drop e a7 left",
    "wedge g1 d",
    "try drop e a7 r",
    "try wedge g1 up",
    "look",
    "join crypt",
    "bot hard",
    "handover easy",
  )
  plain = parse(line)
  at = each(0..=line.size)
  stop = each(".", "..", " .")
  typed = "{line[..at]}{stop}{line[at..]}"
  if plain is some(:order(:play(_) | :preview(_))) and typed == "{line}." {
    expect parse(typed) == plain
  } else {
    expect parse(typed) fails Mistake { .. }
  }
}

test "any bytes are a command, a blank or a mistake" (
  tile: List<u8>,
  place: List<u8>,
  tilt: List<u8>,
) {
  _ = parse(concat(["drop ", tile, " ", place, " ", tilt])) catch mistake {
    expect not mistake.advice.is_empty()
  }
}

// A new way for a match to end needs a row here, and so has to be in the help.
table warning_of(ending: game.Ending) -> Str {
  :last_player => "only one player remains"
  :last_round  => "after 15 rounds"
  :no_targets  => "nobody has a target left"
  :empty_bag   => "the bag is empty"
  :full_floor  => "the floor is full"
}

test "help tells of every way that a match can end" {
  expect help(120).replace("\n", " ").contains(warning_of(each(game.Ending.all)))
}
