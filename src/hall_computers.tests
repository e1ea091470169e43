import ./onlooker { read_view }
import ./sketch { letters, parse_words, sketch }

const wedge_floor = "..C .#.A.# .#.T . . .#...#"

fn Hall.think(edit self) -> Choice {
  (@take_computer_turn() else panic("no computer is to move")).position.choose()
}

// One step of a guest who may also seat computers, dismiss them, ask for hints and hand over.
fn line_among_computers(seen: Text?, edit rng: random.Rng) -> Text {
  match rng.below(20) {
    0..=3 if seen is none => "bot {Level.all[rng.below(2)].name}"
    4 => "dismiss {["easy-1", "hard-1", "ann"][rng.below(3)]}"
    5 => "hint"
    6 => "leave"
    7 => "handover {Level.all[rng.below(2)].name}"
    else => some_line(seen, edit rng)
  }
}

// Whatever a guest has just read of who comes to this room or goes from it is so.
fn Hall.expect_seats_as_told(self, heard: Str, room: Str) {
  members = @rooms.get(room).map(found => copy found.members) else []
  for line in heard.lines() {
    match line.trim_suffix(".").words().list() {
      [name, "joins", ..] | [_, "hands", "the", "seat", "to", name] => expect members.has(name)
      [name, "leaves", _] => expect not members.has(name)
      ["No", "other", "person", ..] => expect not @rooms.has(room)
      else => {}
    }
  }
}

// Computers take any time to think, so their choices come late and in any order. Returns how many
// moves they made.
fn watch_computers(seed: Int, steps: Int) -> Int {
  var hall = Hall {}, tx = Tx.for_test(), rng = random.new(seed)
  var thinking = List<ComputerTurn>(), move_count = 0
  for name in crowd { expect hall.arrive(edit tx, name) }
  for _ in 0..steps {
    hall.skip_output()
    actor = crowd[rng.below(3)]
    match rng.below(12) {
      0..=1 => if hall.take_computer_turn() is some(turn) { thinking.push(turn) }
      2..=3 if not thinking.is_empty() => {
        turn = thinking.remove(rng.below(thinking.size))
        before = hall.look(actor)
        hall.play_choice(edit tx, turn.room_name, turn.position.choose())
        heard = hall.hear(actor)
        if before is some(seen) and not heard.is_empty() {
          view = read_view(seen)
          mover = view.standings[view.turn].name
          expect not is_in_crowd(mover) and heard.starts_with("\n{mover} ")
          expect heard.count("tilts the floor") == 1
          move_count += 1
        } else {
          expect heard == "" and hall.look(actor) == before
        }
      }
      4 => {
        _ = tasks.sleep(60s)
        for room in hall.overdue_rooms(Clock.monotonic()) { hall.call_time(edit tx, room) }
      }
      else => {
        room = copy hall.guests.at(actor).room_name
        hall.attempt(actor, line_among_computers(hall.look(actor), edit rng), busy_list)
        hall.expect_seats_as_told(
          hall.hear(actor),
          room else hall.guests.at(actor).room_name else "",
        )
      }
    }

    hall.expect_rooms_in_order()

    // No computer's turn is forgotten, which would stall its match for good.
    for room in hall.rooms.keys() {
      if hall.rooms.at(room).computer_position() is some(position) {
        expect hall.computer_turns.has(room)
          or thinking.has(ComputerTurn { room_name: room, position })
      }
    }
  }

  move_count
}

test "a computer's move is reported as a person's is, and shows none of its other targets" {
  name = each("easy-1", "hard-1")
  setup = dealing_of(wedge_floor, "EILNORS", ["ORE SIR ROSE LINER", "CAT OIL LION STONE"])
  var hall = hall_of("ann {name}", setup)
  hall.run_out()
  _ = hall.hear("ann")
  expect hall.let_computer_move() and not hall.let_computer_move()
  heard = hall.hear("ann")
  expect heard.starts_with("\n{name} wedges c1 and tilts the floor left.\n")
  expect heard.contains("\n{name} claims CAT for 3 points!\n")
  for secret in ["OIL", "LION", "STONE"] { expect not heard.contains(secret) }
}

test "a computer makes the same move whatever the others hold, even if it scores for them" {
  name = each("easy-1", "hard-1")
  heard = ["OIL ONE LINE LATER", "TAR ONE LINE LATER"].map(hand => {
    setup = dealing_of("CA .#...# .# STA . .#...#", "EILNORT", [hand, "CAT ORE STAR OCEAN"])
    var hall = hall_of("ann {name}", setup)
    hall.run_out()
    _ = hall.hear("ann")
    expect hall.let_computer_move()
    hall.hear("ann")
  })

  expect heard[0].lines()[1] == heard[1].lines()[1] and heard[1].contains("ann claims TAR")
  for each in heard { expect each.contains("{name} claims STAR for 6 points!") }
}

test "a choice is played once, even if another computer is next" {
  var hall = hall_of("ann easy-1 easy-2", seeded_setup(1)), tx = Tx.for_test()
  hall.run_out()
  choice = hall.think()
  for _ in 0..2 { hall.play_choice(edit tx, "temple", choice) }
  heard = hall.hear("ann")
  expect heard.count("tilts the floor") == 1 and heard.ends_with("Waiting for easy-2.\n")
}

test "a computer moves once if someone leaves or hands over while it's thinking" {
  var hall = hall_of("ann hard-1 bob", seeded_setup(1)), tx = Tx.for_test()
  hall.run_out()
  choice = hall.think()
  hall.type_line("ann", each("leave", "handover"))
  if each(false, true) { expect hall.let_computer_move() }
  hall.play_choice(edit tx, "temple", choice)
  while hall.let_computer_move() {}
  heard = hall.hear("bob")
  expect heard.count("tilts the floor") == 1 and mover_is_reader(heard)
}

test "a move that's chosen for a room that then closes is never made" {
  var hall = hall_of("ann hard-1", seeded_setup(1)), tx = Tx.for_test()
  hall.run_out()
  choice = (copy hall).think()
  hall.type_line("ann", "leave")
  expect hall.rooms.is_empty() and not hall.let_computer_move()

  // Another room of that name may have come as far as the same computer's turn.
  lines = ["join", "bot hard", "start"][..each(0..=3)]
  for line in lines { hall.type_line("ann", line) }
  if lines.size == 3 { hall.run_out() }
  _ = hall.hear("ann")
  hall.play_choice(edit tx, "temple", choice)
  expect hall.hear("ann") == ""
}

test "no computer moves once the last person has handed over" {
  var hall = hall_of("ann hard-1", seeded_setup(1)), tx = Tx.for_test()
  hall.run_out()
  choice = (copy hall).think()
  _ = hall.hear("ann")
  hall.type_line("ann", "handover hard")
  hall.play_choice(edit tx, "temple", choice)
  expect hall.rooms.is_empty() and not hall.let_computer_move()
  expect hall.hear("ann") == "No other person is here, so the match ends.\nann leaves temple.\n"
}

test "a computer plays on with the score and the targets that it's handed" {
  hands = ["CAT OIL ROSE STONE", "ONE SIR ORES LINER"]
  setup = dealing_of("..Co.e .#.AO# .#.TS ....e . .#...#", "EILNORRSS", hands, "LION RISE")
  var hall = hall_of("ann bob", setup)

  // These four rounds score ROSE for ann and ORES for bob.
  for (first, second) in [("wedge e3", "wedge e2"), ("drop s g1", "drop r e1")] {
    hall.type_line("ann", "{first} right")
    hall.type_line("bob", "{second} right")
    for _ in 0..2 { hall.run_out() }
  }

  view = read_view(hall.rooms.at("temple").look("ann"))
  expect view.round == 5 and view.turn == 0 and view.standings[0].score == 6
  expect view.floor == sketch(wedge_floor) and view.bag == letters("EILNORS")
  expect view.targets == parse_words("CAT OIL LION STONE")

  hall.skip_output()
  hall.type_line("ann", "handover")
  expect hall.let_computer_move() and not hall.let_computer_move()
  heard = hall.hear("bob")
  expect heard.contains("\neasy-1 wedges c1 and tilts the floor left.\n")
  expect heard.contains("\neasy-1 claims CAT for 3 points!\n") and heard.contains(" easy-1 9\n")
  for secret in ["OIL", "LION", "STONE"] { expect not heard.contains(secret) }
  expect hall.hear("ann") == "ann hands the seat to easy-1.\nann leaves temple.\n"
}

test "a hint is hard's move, and changes nothing" {
  setup = dealing_of(wedge_floor, "EILNORS", ["CAT OIL LION STONE", "ORE SIR ROSE LINER"])
  var hall = hall_of("ann easy-1", setup)
  before = copy hall.rooms.at("temple")
  seen = hall.look("ann")
  _ = tasks.sleep(1s)
  hall.type_line("ann", "hint")
  expect hall.hear("ann") == "Try wedge c1 left.\n"
  expect hall.look("ann") == seen and hall.rooms.at("temple") == before
  expect not hall.let_computer_move()
}

test "a hint is the move that a hard computer makes in that seat, when nothing scores" {
  (mine, other) = ("CAT OIL LION STONE", "ORE SIR ROSE LINER")
  var asking = hall_of("ann easy-1", dealing_of(".#.A", "CEILNORST", [mine, other]))
  var watching = hall_of("ann hard-1", dealing_of(".#.A", "CEILNORST", [other, mine]))
  watching.run_out()
  asking.type_line("ann", "hint")
  expect asking.hear("ann") == "{screen.draw_hint(watching.think().move)}\n"
}

test "a hint that's ready only after its turn has run out isn't given" {
  var hall = hall_of("ann easy-1", seeded_setup(1)), tx = Tx.for_test()
  choice = hall.hint_position("ann").choose()
  hall.run_out()
  expect hall.give_hint(edit tx, "ann", choice) fails Mistake { advice: "It isn't your turn." }
  expect hall.let_computer_move()
  _ = hall.hear("ann")
  expect not hall.give_hint(edit tx, "ann", choice) and hall.hear("ann") == ""
}

test "whatever a crowd does, a computer moves just on its turn, and is never left alone" (
  seed: u32,
) {
  _ = watch_computers(seed, 100)
}

test "a crowd that plays for long sees computers move" { expect watch_computers(1, 3000) >= 20 }
