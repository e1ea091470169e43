// The next line of a guest who does just what they're told, or joins a room that's listed.
fn advised_line(heard: Str) -> Text? {
  advice = heard.cut_text("Type ").1 else {
    (listed, members) = heard.cut_text(": ")
    return if members is none { none } else { "join {listed}" }
  }

  if advice.starts_with("join and a new room name") { return "join annex" }
  Text(try advice.split_in(ascii_set(" .,")).first())
}

test "a long list of rooms is cut short" {
  var hall = Hall {}
  for i in 10..35 { hall.enter("guest{i}", "room{i}") }
  lines = hall.room_list().lines().map(line => Text(line))
  expect lines[19..] == ["room29: guest29", "and 5 more"]
}

test "a newcomer who does what they're told gets a seat, however busy the rooms are" {
  var hall = Hall {}, tx = Tx.for_test()
  for room in ["temple", "crypt"] {
    (size, is_playing) = each((0, false), (1, false), (4, false), (2, true))
    for seat in 0..size { hall.enter("{room}{seat}", room) }
    if is_playing { hall.type_line("{room}0", "start") }
  }

  expect hall.arrive(edit tx, "ann")
  greeting = hall.hear("ann")
  var line: Text? = each(advised_line(greeting), "rooms", "join crypt", "look", "start", "leave")
  for _ in 0..3 {
    hall.attempt("ann", line else break)
    if hall.guests.at("ann").room_name is not none { break }
    line = advised_line(hall.hear("ann"))
  }

  expect hall.guests.at("ann").room_name is not none
}
