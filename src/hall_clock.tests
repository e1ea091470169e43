import ./onlooker { read_view }
import ./sample { sample_list }
import ./test_player

test "a second miss in a row goes just as leaving would have, after the line about time" {
  names = crowd[..each(2..=4)]
  var rng = random.new(1)
  var hall = hall_of(names.join(" "), Setup.random(sample_list, edit rng))

  // The same seat misses two rounds running, which may be the last two.
  silent = names[each(0..names.size)]
  first_miss = each(1, 14)
  for turn in 0..first_miss * names.size + (names.find(silent) else panic("no such seat")) {
    name = names[turn % names.size]
    if name == silent and turn / names.size + 1 == first_miss {
      hall.run_out()
    } else {
      seen = hall.rooms.at("temple").look(name)
      hall.type_line(name, line_for(test_player.choose(read_view(seen), edit rng, 1)))
    }

    hall.skip_output()
  }

  var left = copy hall
  hall.run_out()
  left.type_line(silent, "leave")
  for name in names {
    expect hall.hear(name) == "{silent} ran out of time.\n{left.hear(name)}"
  }

  expect hall.rooms.at("temple") == left.rooms.at("temple")
  expect hall.guests.at(silent).room_name is none
}

test "calling time on a room that has moved on, or has closed, does nothing" {
  var hall = hall_of("ann bob", cat_setup()), tx = Tx.for_test()
  _ = tasks.sleep(121s)
  expect hall.overdue_rooms(Clock.monotonic()) == ["temple"]
  lines: List<(Text, Text)> = each(
    [("ann", "drop t g1 left")],
    [("ann", "leave")],
    [("ann", "leave"), ("bob", "leave")],
    [("ann", "leave"), ("bob", "leave"), ("ann", "join"), ("bob", "join"), ("ann", "start")],
  )
  for (name, line) in lines { hall.type_line(name, line) }
  hall.skip_output()

  hall.call_time(edit tx, "temple")
  expect hall.hear("ann") == "" and hall.hear("bob") == ""
}

test "a computer is never out of time, and the next person's clock starts with their own turn" {
  var hall = hall_of("ann easy-1", seeded_setup(1)), tx = Tx.for_test()
  hall.run_out()
  _ = hall.hear("ann")
  _ = tasks.sleep(1h)
  expect hall.overdue_rooms(Clock.monotonic()).is_empty()
  hall.call_time(edit tx, "temple")
  expect hall.hear("ann") == ""

  expect hall.let_computer_move()
  expect hall.rooms.at("temple").turn_began == Clock.monotonic()
}

test "a computer isn't put out for the time or the miss of the player whose seat it took" {
  var hall = hall_of("ann bob", seeded_setup(1)), tx = Tx.for_test()
  for _ in 0..2 { hall.run_out() }
  _ = tasks.sleep(121s)
  expect hall.overdue_rooms(Clock.monotonic()) == ["temple"]
  hall.type_line("ann", "handover")
  _ = hall.hear("bob")
  hall.call_time(edit tx, "temple")
  expect hall.hear("bob") == "" and hall.let_computer_move()

  // bob's own miss still stands.
  hall.run_out()
  expect hall.hear("bob").ends_with("bob ran out of time.\nbob leaves temple.\n")
}
