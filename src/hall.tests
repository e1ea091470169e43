import ./sketch { letters, sketch }

const word_file: [u8] = embed "../words.txt"
const word_list = WordList.parse(word_file)

fn Hall.hear(edit self, name: Str) -> Text { @take_outbox(name).text }

fn Hall.type_line(edit self, name: Str, line: Str) {
  var tx = Tx.for_test()
  @obey(edit tx, name, command.parse(line) else panic("the line is blank"), word_list)
}

fn Hall.enter(edit self, name: Name, room: Str) {
  var tx = Tx.for_test()
  expect @arrive(edit tx, name)
  @type_line(name, "join {room}")
  _ = @hear(name)
}

test "a long list of rooms is cut short" {
  var hall = Hall {}
  for i in 10..35 { hall.enter("guest{i}", "room{i}") }
  lines = hall.room_list().lines().map(line => Text(line))
  expect lines[19..] == ["room29: guest29", "and 5 more"]
}

test "a guest who doesn't read is cut off, and doesn't hold up the others" {
  var hall = Hall {}
  for name in ["ann", "bob"] { hall.enter(name, "temple") }
  for _ in 0..2000 {
    hall.type_line("bob", "leave")
    hall.type_line("bob", "join")
    expect hall.hear("bob").starts_with("bob leaves temple.\nbob joins temple.")
  }

  outbox = hall.take_outbox("ann")
  expect outbox.is_last and outbox.text.ends_with("You fell too far behind. Goodbye.\n")
  expect outbox.text.size < max_outbox_size + 100
}

// ann holds DOG, COD, DOGS and GOADS, and bob holds CAT, SOD, GODS and GOATS.
fn hall_with_match() -> Hall {
  var hall = Hall {}, tx = Tx.for_test()
  for name in ["ann", "bob"] { hall.enter(name, "temple") }
  deck: List<word.Word> = [
    "DOG", "CAT", "COD", "SOD", "DOGS", "GODS", "GOADS", "GOATS", "GOD", "GAS",
  ]
  hall.start(edit tx, "ann", Setup { floor: sketch(".C.A .#"), bag: letters("ADGOST"), deck })
  hall
}

test "each player hears of their own targets, and of others' only when they score" {
  var hall = hall_with_match()
  hall.type_line("ann", "drop t g1 left")
  ann = hall.hear("ann")
  bob = hall.hear("bob")
  for heard in [ann, bob] {
    expect heard.contains("ann drops T on g1 and tilts the floor left.")
    expect heard.contains("1 |*C**A**T* .  .  .  . |")
    expect heard.contains("bob claims CAT for 3 points!")
  }

  expect ann.contains("The tiles can't spell COD any more")
  expect ann.ends_with("DOG (3)  GOD (3)  DOGS (6)  GOADS (10)\nWaiting for bob.\n")
  expect bob.contains("The tiles can't spell GOATS any more")
  expect bob.contains("Your targets: GAS (3)  SOD (3)  GODS (6)\nYour turn")
  for secret in ["SOD", "GODS", "GOATS", "GAS"] { expect not ann.contains(secret) }
  for secret in ["DOG", "COD", "GOADS", "GOD "] { expect not bob.contains(secret) }
}

test "a move that's refused says why" {
  (name, line, advice) = each(
    ("bob", "drop t g1 left", "It isn't your turn."),
    ("ann", "drop z g1 left", "That letter isn't in the bag."),
    ("ann", "drop t b2 left", "That square isn't empty."),
    ("ann", "wedge b2 left", "There's no loose tile on that square."),
    ("ann", "start", "The match has started already."),
  )
  var hall = hall_with_match()
  expect hall.type_line(name, line) fails Mistake { advice }
}

test "trying a move shows only your own words, tells nobody else, and changes nothing" {
  var hall = hall_with_match()
  for name in ["ann", "bob"] { _ = hall.hear(name) }
  start = copy hall.game_of("ann")

  hall.type_line("ann", "try drop t g1 left")
  ann = hall.hear("ann")
  expect ann.contains("1 | C  A  T  .  .  .  . |")
  expect ann.ends_with("That would make none of your targets. Nothing has moved.\n")
  expect hall.hear("bob") == ""

  hall.type_line("bob", "try drop t g1 left")
  expect hall.hear("bob").ends_with("That would make CAT. Nothing has moved.\n")
  expect hall.type_line("bob", "try wedge a1 up") fails Mistake {
    advice: "There's no loose tile on that square.",
  }

  expect hall.game_of("ann") == start
}
