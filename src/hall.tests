// The helpers that the tests of the hall's parts share, and then tests of what each guest is sent.
import ./onlooker { read_view, words_in }
import ./sample { sample_list }
import ./sketch { letters, parse_words, sketch }
import ./test_player

// Words of just As and Bs score often, and those with a rare letter are lost when it runs out.
fn busy_words() -> List<Text> {
  threes = "AAA AAB ABA ABB BAA BAB BBA BBB".words().list()
  rare = "CDEFGHIJ".char_list().flat_map(c => ["{c}AB", "A{c}B", "AB{c}", "{c}ABA", "BA{c}AB"])
  threes.flat_map(word => [Text(word), "{word}A", "{word}B"]) + rare
}

const busy_list = WordList.parse(busy_words().join("\n"))

const crowd: List<Name> = ["ann", "bob", "cy", "di", "ed", "flo"]

fn Hall.hear(edit self, name: Str) -> Text { @take_outbox(name).text }

// Has every guest read what they've been sent so far.
fn Hall.skip_output(edit self) {
  for name in @guests.keys() { _ = @hear(name) }
}

// Carries out a line, as a connection does. A mistake fails, so that a test can't overlook one.
// `words` is the list that a `start` deals from.
fn Hall.type_line(edit self, name: Str, line: Str, words: WordList = sample_list) {
  var tx = Tx.for_test()
  typed = command.parse(line) else panic("the line is blank")
  match typed {
    :order(order) => @obey(edit tx, name, order, words)
    :hint => {
      position = @hint_position(name)
      expect @give_hint(edit tx, name, position.choose())
    }
  }
}

// Types a line that may be refused. As on the server, a mistake drops whatever the line did, and
// its advice is sent instead.
fn Hall.attempt(edit self, name: Str, line: Str, words: WordList = sample_list) {
  var tx = Tx.for_test(), draft = copy self
  draft.type_line(name, line, words) catch mistake {
    @tell(edit tx, name, mistake.advice)
    return
  }

  self = draft
}

// What `look` shows the guest, if they're in a match.
fn Hall.look(edit self, name: Str) -> Text? {
  @attempt(name, "look")
  seen = @hear(name)
  if seen.contains("Your targets") { seen } else { none }
}

// Lets the turn in the temple run out.
fn Hall.run_out(edit self) {
  var tx = Tx.for_test()
  now = Clock.monotonic()
  _ = tasks.sleep(@next_deadline(now) - now)
  @call_time(edit tx, "temple")
}

// Makes the move that has waited longest, as the thinker does. Returns false if there's none.
fn Hall.let_computer_move(edit self) -> Bool {
  var tx = Tx.for_test()
  turn = @take_computer_turn() else return false
  @play_choice(edit tx, turn.room_name, turn.position.choose())
  true
}

fn Hall.enter(edit self, name: Name, room: Str) {
  var tx = Tx.for_test()
  expect @arrive(edit tx, name)
  @type_line(name, "join {room}")
  _ = @hear(name)
}

// Seats guests and computers in the temple, in this order, and starts a match. Nobody has read
// their first screen yet.
fn hall_at_start(names: Str, take setup: Setup) -> Hall {
  var hall = Hall {}, tx = Tx.for_test()
  seats = names.words().list()
  for name in seats {
    if computer.level_of(name) is some(level) {
      hall.type_line(seats[0], "bot {level.name}")
    } else {
      hall.enter(Name.of(name) else panic("not a name"), "temple")
    }
  }

  hall.start(edit tx, seats[0], setup)
  hall
}

// The same, with nothing left to read.
fn hall_of(names: Str, take setup: Setup) -> Hall {
  var hall = hall_at_start(names, setup)
  hall.skip_output()
  hall
}

// Deals these hands, each of 3, 3, 4 and 5 letters, and leaves the deck with `spare`.
fn dealing_of(rows: Str, bag: Str, hands: [Str], spare: Str = "") -> Setup {
  held = hands.map(hand => parse_words(hand))
  deck = List.filled_by(4 * held.size, i => held[i % held.size][i / held.size])
  Setup { floor: sketch(rows), bag: letters(bag), deck: deck + parse_words(spare) }
}

// `drop t g1 left` scores the second player's CAT, and uses up the only C and the only T.
fn cat_setup() -> Setup {
  dealing_of(".C.A .#", "ADGOST", ["DOG COD DOGS GOADS", "CAT SOD GODS GOATS"], "GOD GAS")
}

fn seeded_setup(seed: Int) -> Setup {
  var rng = random.new(seed)
  Setup.random(sample_list, edit rng)
}

// The line that makes a move.
fn line_for(move: Move) -> Text { screen.draw_hint(move).trim_prefix("Try ").trim_suffix(".") }

// What a guest might type next, given what `look` shows them.
fn some_line(seen: Text?, edit rng: random.Rng) -> Text {
  other_lines = ["join temple", "join crypt", "start", "rooms", "leave"]
  view = read_view(seen else return other_lines[rng.below(other_lines.size)])
  move = test_player.choose(view, edit rng, 8)
  match rng.below(40) {
    0 => other_lines[rng.below(other_lines.size)]
    1..=4 => "try {line_for(move)}"
    5..=8 => line_for(Move { ..move, action: :wedge })
    else => line_for(move)
  }
}

fn mover_is_reader(heard: Str) -> Bool { heard.ends_with("or wedge SQUARE TILT.\n") }

fn targets_on(seen: Text?) -> List<word.Word> { read_view(seen else return []).targets }

fn is_in_crowd(name: Str) -> Bool { crowd.any(guest => guest == name) }

fn Hall.expect_rooms_in_order(self) {
  for name in crowd {
    rooms = @rooms.keys_where((_, room) => room.members.has(name))
    expect rooms.size <= 1 and rooms.first() == @guests.at(name).room_name
  }

  expect not @rooms.any((_, room) => not room.members.any(member => is_in_crowd(member)))
}

// Has the crowd act at random. Returns how many targets scored, and how many were lost.
fn watch_crowd(seed: Int, steps: Int) -> (Int, Int) {
  var hall = Hall {}, tx = Tx.for_test(), rng = random.new(seed), scored = 0, lost = 0
  for name in crowd {
    hall.enter(name, ["temple", "crypt"][rng.below(2)]) catch _ {}
  }

  hall.skip_output()

  var screens = List.filled<Text?>(crowd.size, none)
  for _ in 0..steps {
    actor = rng.below(crowd.size)
    rooms_before = crowd.map(name => copy hall.guests.at(name).room_name)
    if rng.below(100) == 0 {
      hall.depart(edit tx, crowd[actor])
      expect hall.arrive(edit tx, crowd[actor])
    } else {
      hall.attempt(crowd[actor], some_line(screens[actor], edit rng), busy_list)
    }

    hall.expect_rooms_in_order()
    actor_room = rooms_before[actor] else hall.guests.at(crowd[actor]).room_name
    hands_before = screens.map(seen => targets_on(seen))
    for guest, name in crowd {
      heard = hall.hear(name)
      if guest != actor and (actor_room is none or rooms_before[guest] != actor_room) {
        expect heard == ""
      }

      // Nobody is left with a screen that's out of date, or is sent somebody else's.
      seen = hall.look(name)
      if seen is some(drawn) and seen != screens[guest] { expect heard.ends_with(drawn) }
      hand = targets_on(seen)
      for line in heard.lines() {
        match line.words().list() {
          [holder, "claims", word, ..] => {
            expect hands_before[
              crowd.find_where(each => each == holder) else panic("no such guest")
            ].has(word)
            if holder == name { scored += 1 }
          }
          ["The", "tiles", "can't", "spell", word, "any", ..] => {
            expect hands_before[guest].has(word) and not hand.has(word)
            lost += 1
          }
          ["Your", "turn:", ..] => expect line.starts_with("Your turn: drop LETTER SQUARE TILT")
          else => expect words_in(line).all(word => hand.has(word))
        }
      }

      // No target goes without its holder being told why.
      if seen is not none {
        for word in hands_before[guest].filter(word => not hand.has(word)) {
          expect heard.contains("{name} claims {word} ") != heard.contains("can't spell {word} ")
        }
      }

      screens[guest] = seen
    }
  }

  (scored, lost)
}

test "a guest who doesn't read is cut off, and doesn't hold up the others" {
  var hall = Hall {}
  for name in ["ann", "bob"] { hall.enter(name, "temple") }
  for _ in 0..2000 {
    hall.type_line("bob", "leave")
    hall.type_line("bob", "join")
    expect hall.hear("bob").starts_with("bob leaves temple.\nbob joins temple.")
  }

  outbox = hall.take_outbox("ann")
  expect outbox.is_last and outbox.text.ends_with("You fell too far behind. Goodbye.\n")
  expect outbox.text.size < max_outbox_size + 100
}

test "each player hears of their own targets, and of others' only when they score" {
  var hall = hall_at_start("ann bob", cat_setup())
  hall.type_line("ann", "drop t g1 left")
  ann = hall.hear("ann")
  bob = hall.hear("bob")
  for heard in [ann, bob] {
    expect heard.contains("ann drops T on g1 and tilts the floor left.")
    expect heard.contains("1 |*C**A**T* .  .  .  . |")
    expect heard.contains("bob claims CAT for 3 points!")
  }

  expect ann.contains("The tiles can't spell COD any more")
  expect ann.ends_with("DOG (3)  GOD (3)  DOGS (6)  GOADS (10)\nWaiting for bob.\n")
  expect bob.contains("The tiles can't spell GOATS any more")
  expect bob.contains("Your targets: GAS (3)  SOD (3)  GODS (6)\nYour turn")
  for secret in ["SOD", "GODS", "GOATS", "GAS"] { expect not ann.contains(secret) }
  for secret in ["DOG", "COD", "GOADS", "GOD "] { expect not bob.contains(secret) }
}

test "whatever a crowd does, each hears only of their own room and their own targets" (seed: u32) {
  _ = watch_crowd(seed, 100)
}

test "a crowd that plays for long both scores targets and loses them" {
  (scored, lost) = watch_crowd(1, 3000)
  expect scored >= 20 and lost >= 3
}

test "until bob scores, the others are sent the same text whatever he holds" (seed: u32) {
  bag = "{"A".repeat(20)}{"B".repeat(20)}DDDDDEEEEEFFFFFFF"

  // With the first hand, bob loses a target as soon as ann or cy scores with the only C.
  var halls = ["FAC FAF FABF FFFFF", "FBF ABA FDFD FAFAF"].map(hand => {
    hands = ["AAA ABC ABAB DDDDD", hand, "BBB BAC BABA EEEEE"]
    hall_at_start("ann bob cy", dealing_of(".A.B.C .#", bag, hands))
  })

  var rng = random.new(seed)
  for _ in 0..150 {
    heard = List.filled_by(2, i => crowd[..3].map(name => halls[i].hear(name)))
    all_heard = heard.flat_map(texts => texts).join("")
    if all_heard.contains("bob claims") { break }
    expect heard[0][0] == heard[1][0] and heard[0][2] == heard[1][2]

    // Each hall would lay out a different second match.
    if all_heard.contains("another match") { break }
    actor = crowd[rng.below(3)]
    seen = halls[0].look(actor)
    expect halls[1].look(actor) == seen or actor == "bob"
    line = some_line(seen, edit rng)
    for edit hall in halls { hall.attempt(actor, line) }
  }
}

test "the others are sent the same text whether or not cy has a target" (seed: u32) {
  bag = letters("{"A".repeat(20)}{"B".repeat(20)}FFF")
  var halls = ["ABA BAB", "ABA BAB FFF"].map(deck => {
    hall_of("ann bob cy", Setup { floor: sketch(".A.B .#"), bag, deck: parse_words(deck) })
  })

  var rng = random.new(seed)
  for _ in 0..100 {
    for name in crowd[..2] { expect halls[0].look(name) == halls[1].look(name) }
    actor = crowd[rng.below(3)]
    line = some_line(halls[0].look(actor), edit rng)
    for edit hall in halls { hall.attempt(actor, line) }

    // They may learn of it once neither of them has a target, or if cy scores.
    heard = List.filled_by(2, i => crowd[..3].map(name => halls[i].hear(name)))
    if heard[0].any(text => text.contains("Nobody has a target left.")) { break }
    if heard[1].any(text => text.contains("cy claims")) { break }
    expect heard[0][..2] == heard[1][..2]
    if heard[0].any(text => text.contains("another match")) { break }
  }
}
