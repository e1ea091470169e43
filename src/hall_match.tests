import ./onlooker { read_view, words_in }
import ./sketch { letters, parse_words, sketch }
import ./test_player

// The squares of the first floor that's drawn in a text.
fn first_floor(text: Str) -> Text {
  rows = text.lines().filter_map(line => line.split('|').get(1))
  rows[..7].join("")
}

fn unmarked(squares: Str) -> List<u8> { squares.bytes.chunks(3).map(square => square[1]) }

// Plays four rounds, after which ann has 6 points and only CAT, bob has none and only OIL, and cy,
// if he's there, has 3 points and no targets. No word is left to be dealt.
fn hall_with_last_targets(has_cy: Bool) -> Hall {
  var names = "ann bob", deck = "CAT OIL RUBY", bag = "ABCEILNORSTUY"
  var moves: List<Str> = [
    "drop r g1", "wedge g1", "drop u g2", "wedge g2", "drop b g3", "drop y g4",
  ]
  if has_cy {
    names = "ann bob cy"
    deck = "CAT OIL GUM RUBY"
    bag = "ABCEGILMNORSTUUY"
    moves += ["drop g a1", "wedge a1", "drop u a2", "drop m a3"]
  }

  setup = Setup {
    floor: sketch(". .#...# .# . . .#...#"),
    bag: letters(bag),
    deck: parse_words(deck),
  }

  var hall = hall_of(names, setup)
  seats = names.words().list()
  for turn, move in moves + ["drop c b1", "drop a d1"] {
    hall.type_line(seats[turn % seats.size], "{move} up")
  }

  for seat, name in seats {
    _ = hall.hear(name)
    view = read_view(hall.look(name) else panic("the match is over"))
    expect view.round == 5 and view.turn == 0 and view.standings[seat].score == [6, 0, 3][seat]
    expect view.floor == sketch(".C.A .#...# .# . . .#...#") and view.bag == letters("EILNOST")
    expect view.targets == parse_words(["CAT", "OIL", ""][seat])
  }

  hall
}

// Goes on from there, until ann has claimed CAT and it's bob's turn.
fn hall_where_ann_has_no_targets(has_cy: Bool = false) -> Hall {
  var hall = hall_with_last_targets(has_cy)
  hall.type_line("ann", "drop T g1 left")
  hall.skip_output()
  hall
}

test "a move that's refused says why" {
  (name, line, advice) = each(
    ("bob", "drop t g1 left", "It isn't your turn."),
    ("ann", "drop z g1 left", "That letter isn't in the bag."),
    ("ann", "drop t b2 left", "That square isn't empty."),
    ("ann", "wedge b2 left", "There's no loose tile on that square."),
    ("ann", "start", "The match has started already."),
  )
  var hall = hall_of("ann bob", cat_setup())
  expect hall.type_line(name, line) fails Mistake { advice }
}

test "trying a move shows only your own words, tells nobody else, and changes nothing" {
  var hall = hall_of("ann bob", cat_setup())
  start = copy hall.rooms.at("temple")

  hall.type_line("ann", "try drop t g1 left")
  ann = hall.hear("ann")
  expect ann.contains("1 | C  A  T  .  .  .  . |")
  expect ann.ends_with("That would make none of your targets. Nothing has moved.\n")
  expect hall.hear("bob") == ""

  hall.type_line("bob", "try drop t g1 left")
  expect hall.hear("bob").ends_with("That would make CAT. Nothing has moved.\n")
  expect hall.type_line("bob", "try wedge a1 up") fails Mistake {
    advice: "There's no loose tile on that square.",
  }

  expect hall.rooms.at("temple") == start
}

test "a move does just what trying it showed, in any direction" {
  var rng = random.new(each(0..5)), scored = 0
  var hall = hall_of("ann bob", Setup.random(busy_list, edit rng))
  for turn in 0..30 {
    name = crowd[turn % 2]
    _ = hall.hear(name)
    move = test_player.choose(read_view(hall.look(name) else break), edit rng, 2)
    hall.type_line(name, "try {line_for(move)}")
    tried = hall.hear(name)
    hall.type_line(name, line_for(move))
    played = hall.hear(name)

    // Trying a move doesn't star the other player's words.
    if played.contains("{crowd[1 - turn % 2]} claims ") {
      expect unmarked(first_floor(tried)) == unmarked(first_floor(played))
    } else {
      expect first_floor(tried) == first_floor(played)
    }

    claims = played.lines().filter(line => line.starts_with("{name} claims "))
    expect words_in(tried) == claims.flat_map(line => words_in(line))
    scored += claims.size
  }

  expect scored > 0
}

test "a target that a wedge keeps from ever reading isn't replaced" {
  hands = ["TIN OIL LION LINER", "ORE SIR ROSE SNORE"]
  var hall = hall_of("ann bob", dealing_of(". .#...# .# . . .#...#T", "ADEEGILNORS", hands, "DOG"))
  hall.type_line("ann", "wedge g6 left")
  heard = hall.hear("ann")
  expect heard.contains("[T]|") and not heard.contains("can't spell")
  expect heard.ends_with(
    "\nYour targets: TIN (3)  OIL (3)  LION (6)  LINER (10)\nWaiting for bob.\n"
  )
}

test "a match that ends because the deck has run out doesn't blame the tiles" {
  setup = Setup { floor: sketch(".C.A"), bag: letters("ACDGOTT"), deck: ["CAT"] }
  var hall = hall_of("ann bob", setup)

  // The bag can still spell the word after this.
  hall.type_line("ann", "drop t g1 left")
  expect hall.hear("bob").contains("\nNobody has a target left. ann wins!\n")
}

test "a match goes on when a player claims their last target, and only they are told" {
  var hall = hall_with_last_targets(false)
  hall.type_line("ann", "drop T g1 left")
  (ann, bob) = (hall.hear("ann"), hall.hear("bob"))
  common = ann.cut_text("Your targets: ").0
  expect common.contains("\nann claims CAT for 3 points!\n")
  expect ann == "{common}Your targets: none\nWaiting for bob.\n"
  expect bob.starts_with("{common}Your targets: OIL (3)\nYour turn: ") and mover_is_reader(bob)
}

test "a player with no targets tries moves, makes them, and wins once nobody has a target" {
  var hall = hall_where_ann_has_no_targets()
  hall.type_line("bob", "drop O a7 left")
  heard = hall.hear("ann")
  expect heard.contains("Round 6 of 15") and mover_is_reader(heard)
  hall.type_line("ann", "try drop I g7 left")
  expect hall.hear("ann").ends_with("\nThat would make none of your targets. Nothing has moved.\n")

  hall.type_line("ann", "drop I g7 left")
  hall.type_line("bob", "drop L g7 left")
  for name in ["ann", "bob"] {
    ending = hall.hear(name).cut_text("\nbob claims OIL for 3 points!\n").1.map(rest => Text(rest))
      else panic("bob didn't score")
    expect ending.contains("|  ann 9\n") and ending.contains("|  bob 3\n")
    expect ending.contains("\nNobody has a target left. ann wins!\n")
  }
}

test "a player with no targets has the usual clock" {
  var hall = hall_where_ann_has_no_targets()
  hall.type_line("bob", "drop O a7 left")
  _ = hall.hear("bob")
  _ = tasks.sleep(120s)
  expect hall.overdue_rooms(Clock.monotonic()).is_empty()
  hall.run_out()
  heard = hall.hear("bob")
  expect heard.starts_with("ann ran out of time.\n") and mover_is_reader(heard)
}

test "a computer that's handed no targets still moves" {
  level = each("easy", "hard")
  var hall = hall_where_ann_has_no_targets()
  hall.type_line("ann", "handover {level}")
  hall.type_line("bob", "drop O a7 left")
  _ = hall.hear("bob")
  expect hall.let_computer_move() and not hall.let_computer_move()
  heard = hall.hear("bob")
  expect heard.starts_with("\n{level}-1 ") and heard.count("tilts the floor") == 1
  expect heard.contains("Round 6 of 15") and heard.contains(" {level}-1 9\n")
  expect mover_is_reader(heard)
}

test "a player with no targets gets a hint that they can play" {
  var hall = hall_where_ann_has_no_targets()
  hall.type_line("bob", "handover")
  expect hall.let_computer_move()
  _ = hall.hear("ann")
  hall.type_line("ann", "hint")
  hall.type_line("ann", hall.hear("ann").trim_prefix("Try "))
  expect hall.hear("ann").ends_with("Your targets: none\nWaiting for easy-1.\n")
}

test "a match ends when the only player who has a target leaves" {
  var hall = hall_where_ann_has_no_targets(has_cy: true)
  hall.type_line("bob", "leave")
  for name in ["ann", "cy"] {
    heard = hall.hear(name)
    expect heard.starts_with("bob leaves temple.\n")
    expect heard.contains("\nNobody has a target left. ann wins!\n")
  }
}

test "a match goes on when a player who has no targets leaves" {
  var hall = hall_where_ann_has_no_targets(has_cy: true)
  hall.type_line("cy", "leave")
  expect hall.hear("ann").ends_with("Waiting for bob.\n") and mover_is_reader(hall.hear("bob"))
}
