// What the scenes share: talking to the server as a player does, and reading its replies.
import server/scenarios { checkpoint, write_bytes }

pub const welcome = "Welcome to the Tilting Letter Floor. What's your name?\n"

pub const move_prompt = "Your turn: drop LETTER SQUARE TILT, or wedge SQUARE TILT.\n"

pub const bot_advice = "Type bot to add a computer player.\n"

// `write_bytes` takes a reply to be complete, and returns, once nothing has arrived for this long.
const pause_after_reply = 100ms

// Sends text on the named connection, which stays open, and returns what arrives. It gives up if
// nothing has come within `patience`.
pub fn send(connection: Str, text: Str, patience: Duration = 1s) -> Text {
  write_bytes(connection, text, patience).bytes().utf8_lossy()
}

pub fn receive(connection: Str, patience: Duration = 1s) -> Text { send(connection, "", patience) }

pub fn now() -> Duration { Duration.from_ms(checkpoint().at) }

// What a connection was sent, and when the last of it came.
pub data Heard { text: Text, at: Duration }

// Adds its time to what `send` or `receive` has just returned.
pub fn timed(take text: Text) -> Heard {
  at = if text.is_empty() { now() } else { now() - pause_after_reply }
  Heard { text, at }
}

pub fn arrive(name: Str) { expect send(name, "{name}\n").contains("Hello, {name}.") }

// Brings each guest into a room, and reads all that they've been told.
pub fn gather(room: Str, names: [Str]) {
  for name in names {
    arrive(name)
    expect send(name, "join {room}\n").starts_with("{name} joins {room}.")
  }

  for name in names { _ = receive(name) }
}

// Starts a match in a room of these guests, and returns the first one's screen.
pub fn start_match(room: Str, names: [Str]) -> Heard {
  gather(room, names)
  timed(send(names[0], "start\n"))
}

// Waits for the listener to be told that `late` ran out of time, in the second after `due`.
pub fn expect_miss(listener: Str, late: Str, due: Duration) -> Heard {
  heard = timed(receive(listener, 10s))
  expect heard.text.starts_with("{late} ran out of time.\n")
  expect due <= heard.at <= due + 1s
  heard
}

// Drops the bag's first letter on the first empty square that a player's screen shows.
pub fn some_move(screen: Str) -> Text {
  letter = screen.lines().last_where(line => line.starts_with("Bag: ")) else panic("no bag")
  rows = screen.lines().filter(line => line.get(2) == '|').last_items(7)
  row = rows.first_where(line => line.contains(".")) else panic("the floor is full")
  column = ((row.find('.') else panic("the row is full")) - 3) / 3
  "drop {letter[5..6]} {Char(u8('a' + column))}{row[..1]} down\n"
}

pub fn mover_on(screen: Str) -> Text {
  marked = screen.lines().last_where(line => line.contains("|  > ")) else panic("no turn is shown")
  Text(marked.cut_last('>').1?.words().first() else panic("no name follows the mark"))
}

// Who made each of the moves that a text reports.
pub fn movers_in(heard: Str) -> List<Text> {
  heard.lines().filter(line => line.contains(" and tilts ")).map(line => Text(line.cut(' ').0))
}
