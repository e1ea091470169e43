import ./onlooker { read_view, words_in }
import ./sample { sample_list }
import ./sketch { letters, parse_words, sketch }
import ./test_player

fn Hall.hear(edit self, name: Str) -> Text { @take_outbox(name).text }

// Has every guest read what they've been sent so far.
fn Hall.skip_output(edit self) {
  for name in @guests.keys() { _ = @hear(name) }
}

// Carries out a line, as a connection does. A mistake fails, so that a test can't overlook one.
// `words` is the list that a `start` deals from.
fn Hall.type_line(edit self, name: Str, line: Str, words: WordList = sample_list) {
  var tx = Tx.for_test()
  typed = command.parse(line) else panic("the line is blank")
  match typed {
    :order(order) => @obey(edit tx, name, order, words)
    :hint => {
      position = @hint_position(name)
      expect @give_hint(edit tx, name, position.choose())
    }
  }
}

// Types a line that may be refused. As on the server, a mistake drops whatever the line did, and
// its advice is sent instead.
fn Hall.attempt(edit self, name: Str, line: Str, words: WordList = sample_list) {
  var tx = Tx.for_test(), draft = copy self
  draft.type_line(name, line, words) catch mistake {
    @tell(edit tx, name, mistake.advice)
    return
  }

  self = draft
}

// The line that makes a move.
fn line_for(move: Move) -> Text { screen.draw_hint(move).trim_prefix("Try ").trim_suffix(".") }

fn Hall.enter(edit self, name: Name, room: Str) {
  var tx = Tx.for_test()
  expect @arrive(edit tx, name)
  @type_line(name, "join {room}")
  _ = @hear(name)
}

test "a long list of rooms is cut short" {
  var hall = Hall {}
  for i in 10..35 { hall.enter("guest{i}", "room{i}") }
  lines = hall.room_list().lines().map(line => Text(line))
  expect lines[19..] == ["room29: guest29", "and 5 more"]
}

test "a guest who doesn't read is cut off, and doesn't hold up the others" {
  var hall = Hall {}
  for name in ["ann", "bob"] { hall.enter(name, "temple") }
  for _ in 0..2000 {
    hall.type_line("bob", "leave")
    hall.type_line("bob", "join")
    expect hall.hear("bob").starts_with("bob leaves temple.\nbob joins temple.")
  }

  outbox = hall.take_outbox("ann")
  expect outbox.is_last and outbox.text.ends_with("You fell too far behind. Goodbye.\n")
  expect outbox.text.size < max_outbox_size + 100
}

// `drop t g1 left` scores the second player's CAT, and uses up the only C and the only T.
fn cat_setup() -> Setup {
  dealing_of(".C.A .#", "ADGOST", ["DOG COD DOGS GOADS", "CAT SOD GODS GOATS"], "GOD GAS")
}

test "each player hears of their own targets, and of others' only when they score" {
  var hall = hall_at_start("ann bob", cat_setup())
  hall.type_line("ann", "drop t g1 left")
  ann = hall.hear("ann")
  bob = hall.hear("bob")
  for heard in [ann, bob] {
    expect heard.contains("ann drops T on g1 and tilts the floor left.")
    expect heard.contains("1 |*C**A**T* .  .  .  . |")
    expect heard.contains("bob claims CAT for 3 points!")
  }

  expect ann.contains("The tiles can't spell COD any more")
  expect ann.ends_with("DOG (3)  GOD (3)  DOGS (6)  GOADS (10)\nWaiting for bob.\n")
  expect bob.contains("The tiles can't spell GOATS any more")
  expect bob.contains("Your targets: GAS (3)  SOD (3)  GODS (6)\nYour turn")
  for secret in ["SOD", "GODS", "GOATS", "GAS"] { expect not ann.contains(secret) }
  for secret in ["DOG", "COD", "GOADS", "GOD "] { expect not bob.contains(secret) }
}

test "a match that ends because the deck has run out doesn't blame the tiles" {
  setup = Setup { floor: sketch(".C.A"), bag: letters("ACDGOTT"), deck: ["CAT"] }
  var hall = hall_of("ann bob", setup)

  // The bag can still spell the word after this.
  hall.type_line("ann", "drop t g1 left")
  expect hall.hear("bob").contains("\nNobody has a target left. ann wins!\n")
}

test "a target that a wedge keeps from ever reading isn't replaced" {
  hands = ["TIN OIL LION LINER", "ORE SIR ROSE SNORE"]
  var hall = hall_of("ann bob", dealing_of(". .#...# .# . . .#...#T", "ADEEGILNORS", hands, "DOG"))
  hall.type_line("ann", "wedge g6 left")
  heard = hall.hear("ann")
  expect heard.contains("[T]|") and not heard.contains("can't spell")
  expect heard.ends_with(
    "\nYour targets: TIN (3)  OIL (3)  LION (6)  LINER (10)\nWaiting for bob.\n"
  )
}

// Lets the turn in the temple run out.
fn Hall.run_out(edit self) {
  var tx = Tx.for_test()
  now = Clock.monotonic()
  _ = tasks.sleep(@next_deadline(now) - now)
  @call_time(edit tx, "temple")
}

test "a second miss in a row goes just as leaving would have, after the line about time" {
  names = crowd[..each(2..=4)]
  var rng = random.new(1)
  var hall = hall_of(names.join(" "), Setup.random(sample_list, edit rng))

  // The same seat misses two rounds running, which may be the last two.
  silent = names[each(0..names.size)]
  first_miss = each(1, 14)
  for turn in 0..first_miss * names.size + (names.find(silent) else panic("no such seat")) {
    name = names[turn % names.size]
    if name == silent and turn / names.size + 1 == first_miss {
      hall.run_out()
    } else {
      seen = hall.rooms.at("temple").look(name)
      hall.type_line(name, line_for(test_player.choose(read_view(seen), edit rng, 1)))
    }

    hall.skip_output()
  }

  var left = copy hall
  hall.run_out()
  left.type_line(silent, "leave")
  for name in names {
    expect hall.hear(name) == "{silent} ran out of time.\n{left.hear(name)}"
  }

  expect hall.rooms.at("temple") == left.rooms.at("temple")
  expect hall.guests.at(silent).room_name is none
}

test "calling time on a room that has moved on, or has closed, does nothing" {
  var hall = hall_of("ann bob", cat_setup()), tx = Tx.for_test()
  _ = tasks.sleep(121s)
  expect hall.overdue_rooms(Clock.monotonic()) == ["temple"]
  lines: List<(Text, Text)> = each(
    [("ann", "drop t g1 left")],
    [("ann", "leave")],
    [("ann", "leave"), ("bob", "leave")],
    [("ann", "leave"), ("bob", "leave"), ("ann", "join"), ("bob", "join"), ("ann", "start")],
  )
  for (name, line) in lines { hall.type_line(name, line) }
  hall.skip_output()

  hall.call_time(edit tx, "temple")
  expect hall.hear("ann") == "" and hall.hear("bob") == ""
}

test "a move that's refused says why" {
  (name, line, advice) = each(
    ("bob", "drop t g1 left", "It isn't your turn."),
    ("ann", "drop z g1 left", "That letter isn't in the bag."),
    ("ann", "drop t b2 left", "That square isn't empty."),
    ("ann", "wedge b2 left", "There's no loose tile on that square."),
    ("ann", "start", "The match has started already."),
  )
  var hall = hall_of("ann bob", cat_setup())
  expect hall.type_line(name, line) fails Mistake { advice }
}

test "trying a move shows only your own words, tells nobody else, and changes nothing" {
  var hall = hall_of("ann bob", cat_setup())
  start = copy hall.rooms.at("temple")

  hall.type_line("ann", "try drop t g1 left")
  ann = hall.hear("ann")
  expect ann.contains("1 | C  A  T  .  .  .  . |")
  expect ann.ends_with("That would make none of your targets. Nothing has moved.\n")
  expect hall.hear("bob") == ""

  hall.type_line("bob", "try drop t g1 left")
  expect hall.hear("bob").ends_with("That would make CAT. Nothing has moved.\n")
  expect hall.type_line("bob", "try wedge a1 up") fails Mistake {
    advice: "There's no loose tile on that square.",
  }

  expect hall.rooms.at("temple") == start
}

// Words of just As and Bs score often, and those with a rare letter are lost when it runs out.
fn busy_words() -> List<Text> {
  threes = "AAA AAB ABA ABB BAA BAB BBA BBB".words().list()
  rare = "CDEFGHIJ".char_list().flat_map(c => ["{c}AB", "A{c}B", "AB{c}", "{c}ABA", "BA{c}AB"])
  threes.flat_map(word => [Text(word), "{word}A", "{word}B"]) + rare
}

const busy_list = WordList.parse(busy_words().join("\n"))

const crowd: List<Name> = ["ann", "bob", "cy", "di", "ed", "flo"]

// The next line of a guest who does just what they're told, or joins a room that's listed.
fn advised_line(heard: Str) -> Text? {
  advice = heard.cut_text("Type ").1 else {
    (listed, members) = heard.cut_text(": ")
    return if members is none { none } else { "join {listed}" }
  }

  if advice.starts_with("join and a new room name") { return "join annex" }
  Text(try advice.split_in(ascii_set(" .,")).first())
}

test "a newcomer who does what they're told gets a seat, however busy the rooms are" {
  var hall = Hall {}, tx = Tx.for_test()
  for room in ["temple", "crypt"] {
    (size, is_playing) = each((0, false), (1, false), (4, false), (2, true))
    for seat in 0..size { hall.enter("{room}{seat}", room) }
    if is_playing { hall.type_line("{room}0", "start") }
  }

  expect hall.arrive(edit tx, "ann")
  greeting = hall.hear("ann")
  var line: Text? = each(advised_line(greeting), "rooms", "join crypt", "look", "start", "leave")
  for _ in 0..3 {
    hall.attempt("ann", line else break)
    if hall.guests.at("ann").room_name is not none { break }
    line = advised_line(hall.hear("ann"))
  }

  expect hall.guests.at("ann").room_name is not none
}

// What `look` shows the guest, if they're in a match.
fn Hall.look(edit self, name: Str) -> Text? {
  @attempt(name, "look")
  seen = @hear(name)
  if seen.contains("Your targets") { seen } else { none }
}

fn targets_on(seen: Text?) -> List<word.Word> { read_view(seen else return []).targets }

// What a guest might type next, given what `look` shows them.
fn some_line(seen: Text?, edit rng: random.Rng) -> Text {
  other_lines = ["join temple", "join crypt", "start", "rooms", "leave"]
  view = read_view(seen else return other_lines[rng.below(other_lines.size)])
  move = test_player.choose(view, edit rng, 8)
  match rng.below(40) {
    0 => other_lines[rng.below(other_lines.size)]
    1..=4 => "try {line_for(move)}"
    5..=8 => line_for(Move { ..move, action: :wedge })
    else => line_for(move)
  }
}

// The squares of the first floor that's drawn in a text.
fn first_floor(text: Str) -> Text {
  rows = text.lines().filter_map(line => line.split('|').get(1))
  rows[..7].join("")
}

fn unmarked(squares: Str) -> List<u8> { squares.bytes.chunks(3).map(square => square[1]) }

test "a move does just what trying it showed, in any direction" {
  var rng = random.new(each(0..5)), scored = 0
  var hall = hall_of("ann bob", Setup.random(busy_list, edit rng))
  for turn in 0..30 {
    name = crowd[turn % 2]
    _ = hall.hear(name)
    move = test_player.choose(read_view(hall.look(name) else break), edit rng, 2)
    hall.type_line(name, "try {line_for(move)}")
    tried = hall.hear(name)
    hall.type_line(name, line_for(move))
    played = hall.hear(name)

    // Trying a move doesn't star the other player's words.
    if played.contains("{crowd[1 - turn % 2]} claims ") {
      expect unmarked(first_floor(tried)) == unmarked(first_floor(played))
    } else {
      expect first_floor(tried) == first_floor(played)
    }

    claims = played.lines().filter(line => line.starts_with("{name} claims "))
    expect words_in(tried) == claims.flat_map(line => words_in(line))
    scored += claims.size
  }

  expect scored > 0
}

fn is_in_crowd(name: Str) -> Bool { crowd.any(guest => guest == name) }

fn Hall.expect_rooms_in_order(self) {
  for name in crowd {
    rooms = @rooms.keys_where((_, room) => room.members.has(name))
    expect rooms.size <= 1 and rooms.first() == @guests.at(name).room_name
  }

  expect not @rooms.any((_, room) => not room.members.any(member => is_in_crowd(member)))
}

// Has the crowd act at random. Returns how many targets scored, and how many were lost.
fn watch_crowd(seed: Int, steps: Int) -> (Int, Int) {
  var hall = Hall {}, tx = Tx.for_test(), rng = random.new(seed), scored = 0, lost = 0
  for name in crowd {
    hall.enter(name, ["temple", "crypt"][rng.below(2)]) catch _ {}
  }

  hall.skip_output()

  var screens = List.filled<Text?>(crowd.size, none)
  for _ in 0..steps {
    actor = rng.below(crowd.size)
    rooms_before = crowd.map(name => copy hall.guests.at(name).room_name)
    if rng.below(100) == 0 {
      hall.depart(edit tx, crowd[actor])
      expect hall.arrive(edit tx, crowd[actor])
    } else {
      hall.attempt(crowd[actor], some_line(screens[actor], edit rng), busy_list)
    }

    hall.expect_rooms_in_order()
    actor_room = rooms_before[actor] else hall.guests.at(crowd[actor]).room_name
    hands_before = screens.map(seen => targets_on(seen))
    for guest, name in crowd {
      heard = hall.hear(name)
      if guest != actor and (actor_room is none or rooms_before[guest] != actor_room) {
        expect heard == ""
      }

      // Nobody is left with a screen that's out of date, or is sent somebody else's.
      seen = hall.look(name)
      if seen is some(drawn) and seen != screens[guest] { expect heard.ends_with(drawn) }
      hand = targets_on(seen)
      for line in heard.lines() {
        match line.words().list() {
          [holder, "claims", word, ..] => {
            expect hands_before[
              crowd.find_where(each => each == holder) else panic("no such guest")
            ].has(word)
            if holder == name { scored += 1 }
          }
          ["The", "tiles", "can't", "spell", word, "any", ..] => {
            expect hands_before[guest].has(word) and not hand.has(word)
            lost += 1
          }
          ["Your", "turn:", ..] => expect line.starts_with("Your turn: drop LETTER SQUARE TILT")
          else => expect words_in(line).all(word => hand.has(word))
        }
      }

      // No target goes without its holder being told why.
      if seen is not none {
        for word in hands_before[guest].filter(word => not hand.has(word)) {
          expect heard.contains("{name} claims {word} ") != heard.contains("can't spell {word} ")
        }
      }

      screens[guest] = seen
    }
  }

  (scored, lost)
}

test "whatever a crowd does, each hears only of their own room and their own targets" (seed: u32) {
  _ = watch_crowd(seed, 100)
}

test "a crowd that plays for long both scores targets and loses them" {
  (scored, lost) = watch_crowd(1, 3000)
  expect scored >= 20 and lost >= 3
}

test "until bob scores, the others are sent the same text whatever he holds" (seed: u32) {
  bag = "{"A".repeat(20)}{"B".repeat(20)}DDDDDEEEEEFFFFFFF"

  // With the first hand, bob loses a target as soon as ann or cy scores with the only C.
  var halls = ["FAC FAF FABF FFFFF", "FBF ABA FDFD FAFAF"].map(hand => {
    hands = ["AAA ABC ABAB DDDDD", hand, "BBB BAC BABA EEEEE"]
    hall_at_start("ann bob cy", dealing_of(".A.B.C .#", bag, hands))
  })

  var rng = random.new(seed)
  for _ in 0..150 {
    heard = List.filled_by(2, i => crowd[..3].map(name => halls[i].hear(name)))
    all_heard = heard.flat_map(texts => texts).join("")
    if all_heard.contains("bob claims") { break }
    expect heard[0][0] == heard[1][0] and heard[0][2] == heard[1][2]

    // Each hall would lay out a different second match.
    if all_heard.contains("another match") { break }
    actor = crowd[rng.below(3)]
    seen = halls[0].look(actor)
    expect halls[1].look(actor) == seen or actor == "bob"
    line = some_line(seen, edit rng)
    for edit hall in halls { hall.attempt(actor, line) }
  }
}

test "the others are sent the same text whether or not cy has a target" (seed: u32) {
  bag = letters("{"A".repeat(20)}{"B".repeat(20)}FFF")
  var halls = ["ABA BAB", "ABA BAB FFF"].map(deck => {
    hall_of("ann bob cy", Setup { floor: sketch(".A.B .#"), bag, deck: parse_words(deck) })
  })

  var rng = random.new(seed)
  for _ in 0..100 {
    for name in crowd[..2] { expect halls[0].look(name) == halls[1].look(name) }
    actor = crowd[rng.below(3)]
    line = some_line(halls[0].look(actor), edit rng)
    for edit hall in halls { hall.attempt(actor, line) }

    // They may learn of it once neither of them has a target, or if cy scores.
    heard = List.filled_by(2, i => crowd[..3].map(name => halls[i].hear(name)))
    if heard[0].any(text => text.contains("Nobody has a target left.")) { break }
    if heard[1].any(text => text.contains("cy claims")) { break }
    expect heard[0][..2] == heard[1][..2]
    if heard[0].any(text => text.contains("another match")) { break }
  }
}

// Seats guests and computers in the temple, in this order, and starts a match. Nobody has read
// their first screen yet.
fn hall_at_start(names: Str, take setup: Setup) -> Hall {
  var hall = Hall {}, tx = Tx.for_test()
  seats = names.words().list()
  for name in seats {
    if computer.level_of(name) is some(level) {
      hall.type_line(seats[0], "bot {level.name}")
    } else {
      hall.enter(Name.of(name) else panic("not a name"), "temple")
    }
  }

  hall.start(edit tx, seats[0], setup)
  hall
}

// The same, with nothing left to read.
fn hall_of(names: Str, take setup: Setup) -> Hall {
  var hall = hall_at_start(names, setup)
  hall.skip_output()
  hall
}

// Deals these hands, each of 3, 3, 4 and 5 letters, and leaves the deck with `spare`.
fn dealing_of(rows: Str, bag: Str, hands: [Str], spare: Str = "") -> Setup {
  held = hands.map(hand => parse_words(hand))
  deck = List.filled_by(4 * held.size, i => held[i % held.size][i / held.size])
  Setup { floor: sketch(rows), bag: letters(bag), deck: deck + parse_words(spare) }
}

fn seeded_setup(seed: Int) -> Setup {
  var rng = random.new(seed)
  Setup.random(sample_list, edit rng)
}

fn Hall.think(edit self) -> Choice {
  (@take_computer_turn() else panic("no computer is to move")).position.choose()
}

// Makes the move that has waited longest, as the thinker does. Returns false if there's none.
fn Hall.let_computer_move(edit self) -> Bool {
  var tx = Tx.for_test()
  turn = @take_computer_turn() else return false
  @play_choice(edit tx, turn.room_name, turn.position.choose())
  true
}

const wedge_floor = "..C .#.A.# .#.T . . .#...#"

test "a computer's move is reported as a person's is, and shows none of its other targets" {
  name = each("easy-1", "hard-1")
  setup = dealing_of(wedge_floor, "EILNORS", ["ORE SIR ROSE LINER", "CAT OIL LION STONE"])
  var hall = hall_of("ann {name}", setup)
  hall.run_out()
  _ = hall.hear("ann")
  expect hall.let_computer_move() and not hall.let_computer_move()
  heard = hall.hear("ann")
  expect heard.starts_with("\n{name} wedges c1 and tilts the floor left.\n")
  expect heard.contains("\n{name} claims CAT for 3 points!\n")
  for secret in ["OIL", "LION", "STONE"] { expect not heard.contains(secret) }
}

test "a computer makes the same move whatever the others hold, even if it scores for them" {
  name = each("easy-1", "hard-1")
  heard = ["OIL ONE LINE LATER", "TAR ONE LINE LATER"].map(hand => {
    setup = dealing_of("CA .#...# .# STA . .#...#", "EILNORT", [hand, "CAT ORE STAR OCEAN"])
    var hall = hall_of("ann {name}", setup)
    hall.run_out()
    _ = hall.hear("ann")
    expect hall.let_computer_move()
    hall.hear("ann")
  })

  expect heard[0].lines()[1] == heard[1].lines()[1] and heard[1].contains("ann claims TAR")
  for each in heard { expect each.contains("{name} claims STAR for 6 points!") }
}

test "a computer is never out of time, and the next person's clock starts with their own turn" {
  var hall = hall_of("ann easy-1", seeded_setup(1)), tx = Tx.for_test()
  hall.run_out()
  _ = hall.hear("ann")
  _ = tasks.sleep(1h)
  expect hall.overdue_rooms(Clock.monotonic()).is_empty()
  hall.call_time(edit tx, "temple")
  expect hall.hear("ann") == ""

  expect hall.let_computer_move()
  expect hall.rooms.at("temple").turn_began == Clock.monotonic()
}

test "a choice is played once, even if another computer is next" {
  var hall = hall_of("ann easy-1 easy-2", seeded_setup(1)), tx = Tx.for_test()
  hall.run_out()
  choice = hall.think()
  for _ in 0..2 { hall.play_choice(edit tx, "temple", choice) }
  heard = hall.hear("ann")
  expect heard.count("tilts the floor") == 1 and heard.ends_with("Waiting for easy-2.\n")
}

test "a computer moves once if someone leaves or hands over while it's thinking" {
  var hall = hall_of("ann hard-1 bob", seeded_setup(1)), tx = Tx.for_test()
  hall.run_out()
  choice = hall.think()
  hall.type_line("ann", each("leave", "handover"))
  if each(false, true) { expect hall.let_computer_move() }
  hall.play_choice(edit tx, "temple", choice)
  while hall.let_computer_move() {}
  heard = hall.hear("bob")
  expect heard.count("tilts the floor") == 1 and mover_is_reader(heard)
}

fn mover_is_reader(heard: Str) -> Bool { heard.ends_with("or wedge SQUARE TILT.\n") }

test "a move that's chosen for a room that then closes is never made" {
  var hall = hall_of("ann hard-1", seeded_setup(1)), tx = Tx.for_test()
  hall.run_out()
  choice = (copy hall).think()
  hall.type_line("ann", "leave")
  expect hall.rooms.is_empty() and not hall.let_computer_move()

  // Another room of that name may have come as far as the same computer's turn.
  lines = ["join", "bot hard", "start"][..each(0..=3)]
  for line in lines { hall.type_line("ann", line) }
  if lines.size == 3 { hall.run_out() }
  _ = hall.hear("ann")
  hall.play_choice(edit tx, "temple", choice)
  expect hall.hear("ann") == ""
}

test "a hint is hard's move, and changes nothing" {
  setup = dealing_of(wedge_floor, "EILNORS", ["CAT OIL LION STONE", "ORE SIR ROSE LINER"])
  var hall = hall_of("ann easy-1", setup)
  before = copy hall.rooms.at("temple")
  seen = hall.look("ann")
  _ = tasks.sleep(1s)
  hall.type_line("ann", "hint")
  expect hall.hear("ann") == "Try wedge c1 left.\n"
  expect hall.look("ann") == seen and hall.rooms.at("temple") == before
  expect not hall.let_computer_move()
}

test "a hint is the move that a hard computer makes in that seat, when nothing scores" {
  (mine, other) = ("CAT OIL LION STONE", "ORE SIR ROSE LINER")
  var asking = hall_of("ann easy-1", dealing_of(".#.A", "CEILNORST", [mine, other]))
  var watching = hall_of("ann hard-1", dealing_of(".#.A", "CEILNORST", [other, mine]))
  watching.run_out()
  asking.type_line("ann", "hint")
  expect asking.hear("ann") == "{screen.draw_hint(watching.think().move)}\n"
}

test "a hint that's ready only after its turn has run out isn't given" {
  var hall = hall_of("ann easy-1", seeded_setup(1)), tx = Tx.for_test()
  choice = hall.hint_position("ann").choose()
  hall.run_out()
  expect hall.give_hint(edit tx, "ann", choice) fails Mistake { advice: "It isn't your turn." }
  expect hall.let_computer_move()
  _ = hall.hear("ann")
  expect not hall.give_hint(edit tx, "ann", choice) and hall.hear("ann") == ""
}

// One step of a guest who may also seat computers, dismiss them, ask for hints and hand over.
fn line_among_computers(seen: Text?, edit rng: random.Rng) -> Text {
  match rng.below(20) {
    0..=3 if seen is none => "bot {Level.all[rng.below(2)].name}"
    4 => "dismiss {["easy-1", "hard-1", "ann"][rng.below(3)]}"
    5 => "hint"
    6 => "leave"
    7 => "handover {Level.all[rng.below(2)].name}"
    else => some_line(seen, edit rng)
  }
}

// Whatever a guest has just read of who comes to this room or goes from it is so.
fn Hall.expect_seats_as_told(self, heard: Str, room: Str) {
  members = @rooms.get(room).map(found => copy found.members) else []
  for line in heard.lines() {
    match line.trim_suffix(".").words().list() {
      [name, "joins", ..] | [_, "hands", "the", "seat", "to", name] => expect members.has(name)
      [name, "leaves", _] => expect not members.has(name)
      ["No", "other", "person", ..] => expect not @rooms.has(room)
      else => {}
    }
  }
}

// Computers take any time to think, so their choices come late and in any order. Returns how many
// moves they made.
fn watch_computers(seed: Int, steps: Int) -> Int {
  var hall = Hall {}, tx = Tx.for_test(), rng = random.new(seed)
  var thinking = List<ComputerTurn>(), move_count = 0
  for name in crowd { expect hall.arrive(edit tx, name) }
  for _ in 0..steps {
    hall.skip_output()
    actor = crowd[rng.below(3)]
    match rng.below(12) {
      0..=1 => if hall.take_computer_turn() is some(turn) { thinking.push(turn) }
      2..=3 if not thinking.is_empty() => {
        turn = thinking.remove(rng.below(thinking.size))
        before = hall.look(actor)
        hall.play_choice(edit tx, turn.room_name, turn.position.choose())
        heard = hall.hear(actor)
        if before is some(seen) and not heard.is_empty() {
          view = read_view(seen)
          mover = view.standings[view.turn].name
          expect not is_in_crowd(mover) and heard.starts_with("\n{mover} ")
          expect heard.count("tilts the floor") == 1
          move_count += 1
        } else {
          expect heard == "" and hall.look(actor) == before
        }
      }
      4 => {
        _ = tasks.sleep(60s)
        for room in hall.overdue_rooms(Clock.monotonic()) { hall.call_time(edit tx, room) }
      }
      else => {
        room = copy hall.guests.at(actor).room_name
        hall.attempt(actor, line_among_computers(hall.look(actor), edit rng), busy_list)
        hall.expect_seats_as_told(
          hall.hear(actor),
          room else hall.guests.at(actor).room_name else "",
        )
      }
    }

    hall.expect_rooms_in_order()

    // No computer's turn is forgotten, which would stall its match for good.
    for room in hall.rooms.keys() {
      if hall.rooms.at(room).computer_position() is some(position) {
        expect hall.computer_turns.has(room)
          or thinking.has(ComputerTurn { room_name: room, position })
      }
    }
  }

  move_count
}

test "whatever a crowd does, a computer moves just on its turn, and is never left alone" (
  seed: u32,
) {
  _ = watch_computers(seed, 100)
}

test "a crowd that plays for long sees computers move" { expect watch_computers(1, 3000) >= 20 }

test "a computer plays on with the score and the targets that it's handed" {
  hands = ["CAT OIL ROSE STONE", "ONE SIR ORES LINER"]
  setup = dealing_of("..Co.e .#.AO# .#.TS ....e . .#...#", "EILNORRSS", hands, "LION RISE")
  var hall = hall_of("ann bob", setup)

  // These four rounds score ROSE for ann and ORES for bob.
  for (first, second) in [("wedge e3", "wedge e2"), ("drop s g1", "drop r e1")] {
    hall.type_line("ann", "{first} right")
    hall.type_line("bob", "{second} right")
    for _ in 0..2 { hall.run_out() }
  }

  view = read_view(hall.rooms.at("temple").look("ann"))
  expect view.round == 5 and view.turn == 0 and view.standings[0].score == 6
  expect view.floor == sketch(wedge_floor) and view.bag == letters("EILNORS")
  expect view.targets == parse_words("CAT OIL LION STONE")

  hall.skip_output()
  hall.type_line("ann", "handover")
  expect hall.let_computer_move() and not hall.let_computer_move()
  heard = hall.hear("bob")
  expect heard.contains("\neasy-1 wedges c1 and tilts the floor left.\n")
  expect heard.contains("\neasy-1 claims CAT for 3 points!\n") and heard.contains(" easy-1 9\n")
  for secret in ["OIL", "LION", "STONE"] { expect not heard.contains(secret) }
  expect hall.hear("ann") == "ann hands the seat to easy-1.\nann leaves temple.\n"
}

test "a computer isn't put out for the time or the miss of the player whose seat it took" {
  var hall = hall_of("ann bob", seeded_setup(1)), tx = Tx.for_test()
  for _ in 0..2 { hall.run_out() }
  _ = tasks.sleep(121s)
  expect hall.overdue_rooms(Clock.monotonic()) == ["temple"]
  hall.type_line("ann", "handover")
  _ = hall.hear("bob")
  hall.call_time(edit tx, "temple")
  expect hall.hear("bob") == "" and hall.let_computer_move()

  // bob's own miss still stands.
  hall.run_out()
  expect hall.hear("bob").ends_with("bob ran out of time.\nbob leaves temple.\n")
}

test "no computer moves once the last person has handed over" {
  var hall = hall_of("ann hard-1", seeded_setup(1)), tx = Tx.for_test()
  hall.run_out()
  choice = (copy hall).think()
  _ = hall.hear("ann")
  hall.type_line("ann", "handover hard")
  hall.play_choice(edit tx, "temple", choice)
  expect hall.rooms.is_empty() and not hall.let_computer_move()
  expect hall.hear("ann") == "No other person is here, so the match ends.\nann leaves temple.\n"
}

// Plays four rounds, after which ann has 6 points and only CAT, bob has none and only OIL, and cy,
// if he's there, has 3 points and no targets. No word is left to be dealt.
fn hall_with_last_targets(has_cy: Bool) -> Hall {
  var names = "ann bob", deck = "CAT OIL RUBY", bag = "ABCEILNORSTUY"
  var moves: List<Str> = [
    "drop r g1", "wedge g1", "drop u g2", "wedge g2", "drop b g3", "drop y g4",
  ]
  if has_cy {
    names = "ann bob cy"
    deck = "CAT OIL GUM RUBY"
    bag = "ABCEGILMNORSTUUY"
    moves += ["drop g a1", "wedge a1", "drop u a2", "drop m a3"]
  }

  setup = Setup {
    floor: sketch(". .#...# .# . . .#...#"),
    bag: letters(bag),
    deck: parse_words(deck),
  }

  var hall = hall_of(names, setup)
  seats = names.words().list()
  for turn, move in moves + ["drop c b1", "drop a d1"] {
    hall.type_line(seats[turn % seats.size], "{move} up")
  }

  for seat, name in seats {
    _ = hall.hear(name)
    view = read_view(hall.look(name) else panic("the match is over"))
    expect view.round == 5 and view.turn == 0 and view.standings[seat].score == [6, 0, 3][seat]
    expect view.floor == sketch(".C.A .#...# .# . . .#...#") and view.bag == letters("EILNOST")
    expect view.targets == parse_words(["CAT", "OIL", ""][seat])
  }

  hall
}

// Goes on from there, until ann has claimed CAT and it's bob's turn.
fn hall_where_ann_has_no_targets(has_cy: Bool = false) -> Hall {
  var hall = hall_with_last_targets(has_cy)
  hall.type_line("ann", "drop T g1 left")
  hall.skip_output()
  hall
}

test "a match goes on when a player claims their last target, and only they are told" {
  var hall = hall_with_last_targets(false)
  hall.type_line("ann", "drop T g1 left")
  (ann, bob) = (hall.hear("ann"), hall.hear("bob"))
  common = ann.cut_text("Your targets: ").0
  expect common.contains("\nann claims CAT for 3 points!\n")
  expect ann == "{common}Your targets: none\nWaiting for bob.\n"
  expect bob.starts_with("{common}Your targets: OIL (3)\nYour turn: ") and mover_is_reader(bob)
}

test "a player with no targets tries moves, makes them, and wins once nobody has a target" {
  var hall = hall_where_ann_has_no_targets()
  hall.type_line("bob", "drop O a7 left")
  heard = hall.hear("ann")
  expect heard.contains("Round 6 of 15") and mover_is_reader(heard)
  hall.type_line("ann", "try drop I g7 left")
  expect hall.hear("ann").ends_with("\nThat would make none of your targets. Nothing has moved.\n")

  hall.type_line("ann", "drop I g7 left")
  hall.type_line("bob", "drop L g7 left")
  for name in ["ann", "bob"] {
    ending = hall.hear(name).cut_text("\nbob claims OIL for 3 points!\n").1.map(rest => Text(rest))
      else panic("bob didn't score")
    expect ending.contains("|  ann 9\n") and ending.contains("|  bob 3\n")
    expect ending.contains("\nNobody has a target left. ann wins!\n")
  }
}

test "a player with no targets has the usual clock" {
  var hall = hall_where_ann_has_no_targets()
  hall.type_line("bob", "drop O a7 left")
  _ = hall.hear("bob")
  _ = tasks.sleep(120s)
  expect hall.overdue_rooms(Clock.monotonic()).is_empty()
  hall.run_out()
  heard = hall.hear("bob")
  expect heard.starts_with("ann ran out of time.\n") and mover_is_reader(heard)
}

test "a computer that's handed no targets still moves" {
  level = each("easy", "hard")
  var hall = hall_where_ann_has_no_targets()
  hall.type_line("ann", "handover {level}")
  hall.type_line("bob", "drop O a7 left")
  _ = hall.hear("bob")
  expect hall.let_computer_move() and not hall.let_computer_move()
  heard = hall.hear("bob")
  expect heard.starts_with("\n{level}-1 ") and heard.count("tilts the floor") == 1
  expect heard.contains("Round 6 of 15") and heard.contains(" {level}-1 9\n")
  expect mover_is_reader(heard)
}

test "a player with no targets gets a hint that they can play" {
  var hall = hall_where_ann_has_no_targets()
  hall.type_line("bob", "handover")
  expect hall.let_computer_move()
  _ = hall.hear("ann")
  hall.type_line("ann", "hint")
  hall.type_line("ann", hall.hear("ann").trim_prefix("Try "))
  expect hall.hear("ann").ends_with("Your targets: none\nWaiting for easy-1.\n")
}

test "a match ends when the only player who has a target leaves" {
  var hall = hall_where_ann_has_no_targets(has_cy: true)
  hall.type_line("bob", "leave")
  for name in ["ann", "cy"] {
    heard = hall.hear(name)
    expect heard.starts_with("bob leaves temple.\n")
    expect heard.contains("\nNobody has a target left. ann wins!\n")
  }
}

test "a match goes on when a player who has no targets leaves" {
  var hall = hall_where_ann_has_no_targets(has_cy: true)
  hall.type_line("cy", "leave")
  expect hall.hear("ann").ends_with("Waiting for bob.\n") and mover_is_reader(hall.hear("bob"))
}
