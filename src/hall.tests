fn Hall.hear(edit self, name: Str) -> Text { @take_outbox(name).text }

fn Hall.type_line(edit self, name: Str, line: Str) {
  var tx = Tx.for_test()
  @obey(edit tx, name, command.parse(line) else panic("the line is blank"))
}

fn Hall.enter(edit self, name: Name, room: Str) {
  var tx = Tx.for_test()
  expect @arrive(edit tx, name)
  @type_line(name, "join {room}")
  _ = @hear(name)
}

test "a long list of rooms is cut short" {
  var hall = Hall {}
  for i in 10..35 { hall.enter("guest{i}", "room{i}") }
  lines = hall.room_list().lines().map(line => Text(line))
  expect lines[19..] == ["room29: guest29", "and 5 more"]
}

test "a guest who doesn't read is cut off, and doesn't hold up the others" {
  var hall = Hall {}
  for name in ["ann", "bob"] { hall.enter(name, "temple") }
  for _ in 0..2000 {
    hall.type_line("bob", "leave")
    hall.type_line("bob", "join")
    expect hall.hear("bob").starts_with("bob leaves temple.\nbob joins temple.")
  }

  outbox = hall.take_outbox("ann")
  expect outbox.is_last and outbox.text.ends_with("You fell too far behind. Goodbye.\n")
  expect outbox.text.size < max_outbox_size + 100
}
