// Listing the rooms, coming to one and going from it.
part of hall

const max_rooms_listed = 20

fn Hall.room_list(self) -> Text {
  open = @rooms.keys_where((_, room) => room.has_free_seat()).sorted()
  if open.is_empty() {
    return "No room is waiting for players. {command.how_to_open_room} to open one."
  }

  var lines =
    open.first_items(max_rooms_listed).map(name => "{name}: {@rooms.at(name).members.join(", ")}")
  if open.size > max_rooms_listed { lines.push("and {open.size - max_rooms_listed} more") }
  lines.join("\n")
}

fn Hall.join(edit self, edit tx: Tx, name: Str, room_name: Name) {
  if @guests.at(name).room_name is some(current) {
    fail Mistake { advice: "You're in {current} already. Type leave first." }
  }

  // allow(slow-guard): it looks through one name, and four members at most.
  @rooms.get_or_insert(room_name, Room()).join(name)
  @guests.at_to_edit(name).room_name = room_name
  @announce_joining(edit tx, name, room_name)
}

fn Hall.seat_computer(edit self, edit tx: Tx, room_name: Str, level: Level) {
  seated = @rooms.at_to_edit(room_name).seat_computer(level)
  @announce_joining(edit tx, seated, room_name)
}

fn Hall.announce_joining(edit self, edit tx: Tx, name: Str, room_name: Str) {
  members = @rooms.at(room_name).members
  advice = if members.size < min_players {
    "Waiting for players.\n{command.how_to_add_computer}"
  } else {
    "Type start to play."
  }

  @tell_room(edit tx, room_name, "{name} joins {room_name}. Here: {members.join(", ")}. {advice}")
}

fn leaving_line(name: Str, room_name: Str) -> Text { "{name} leaves {room_name}." }

fn Hall.dismiss(edit self, edit tx: Tx, room_name: Str, dismissed: Str) {
  @rooms.at_to_edit(room_name).dismiss(dismissed)
  @tell_room(edit tx, room_name, leaving_line(dismissed, room_name))
}

fn Hall.leave(edit self, edit tx: Tx, name: Str, room_name: Str) {
  // allow(slow-guard): it looks through four members at most.
  screens = @rooms.at_to_edit(room_name).leave(name, Clock.monotonic())
  @see_off(edit tx, name, room_name, [], screens)
}

fn Hall.hand_over(edit self, edit tx: Tx, name: Str, room_name: Str, level: Level) {
  // allow(slow-guard): it looks through four members at most.
  handover = @rooms.at_to_edit(room_name).hand_over(name, level)
  (news, screens): (Text, List<Message>) = match take handover {
    some(Handover { successor, screens }) => ("{name} hands the seat to {successor}.", screens)
    none => ("No other person is here, so the match ends.", [])
  }

  @see_off(edit tx, name, room_name, [news], screens)
}

// The room has just let this guest go. They and those who stay read any `news`, and then that
// they leave. `screens` are only for those who stay.
fn Hall.see_off(
  edit self,
  edit tx: Tx,
  name: Str,
  room_name: Str,
  news: [Text],
  screens: [Message],
) {
  for line in news + [leaving_line(name, room_name)] {
    @tell(edit tx, name, line)
    @tell_room(edit tx, room_name, line)
  }

  @guests.at_to_edit(name).room_name = none
  if @rooms.at(room_name).members.is_empty() { @rooms.remove(room_name) }
  @show_turn(edit tx, room_name, screens)
}
