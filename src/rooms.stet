// Rooms, where guests gather for a match.
part of hall

const max_rooms_listed = 20

// While a match is on, its players are the members, in the same order.
type Room { members: List<Text> = [], game: Game? = none }

fn Room.has_free_seat(self) -> Bool { @game is none and @members.size < max_players }

fn Hall.room_of(self, name: Str) -> Text {
  @guests.at(name).room else fail Mistake { advice: "You aren't in a room. Type join." }
}

fn Hall.tell_room(edit self, edit tx: Tx, room_name: Str, lines: Str) {
  for member in copy @rooms.at(room_name).members { @tell(edit tx, member, lines) }
}

fn Hall.room_list(self) -> Text {
  open = @rooms.keys_where((_, room) => room.has_free_seat()).sorted()
  if open.is_empty() {
    return "No room is waiting for players. Type join to open one."
  }

  var lines =
    open.first_items(max_rooms_listed).map(name => "{name}: {@rooms.at(name).members.join(", ")}")
  if open.size > max_rooms_listed { lines.push("and {open.size - max_rooms_listed} more") }
  lines.join("\n")
}

fn Hall.join(edit self, edit tx: Tx, name: Str, room_name: Name) {
  if @guests.at(name).room is some(current) {
    fail Mistake { advice: "You're in {current} already. Type leave first." }
  }

  edit room = @rooms.get_or_insert(room_name, Room {})
  if room.game is not none {
    fail Mistake { advice: "A match is on in that room. Try another." }
  }

  if not room.has_free_seat() { fail Mistake { advice: "That room is full." } }
  room.members.push(name)
  hint = if room.members.size < min_players {
    "Waiting for players."
  } else {
    "Type start to play."
  }

  news = "{name} joins {room_name}. Here: {room.members.join(", ")}. {hint}"
  @guests.at_to_edit(name).room = room_name
  @tell_room(edit tx, room_name, news)
}

fn Hall.leave(edit self, edit tx: Tx, name: Str, room_name: Str) {
  @tell_room(edit tx, room_name, "{name} leaves {room_name}.")
  @guests.at_to_edit(name).room = none
  edit room = @rooms.at_to_edit(room_name)
  room.members.retain(member => member != name)
  if edit room.game is some(current) { current.leave(name) }
  if room.members.is_empty() { @rooms.remove(room_name) } else { @show_game(edit tx, room_name) }
}
