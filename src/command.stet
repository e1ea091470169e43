// The lines that a guest can type.
import ./name { Name }

pub type Command = help | quit | rooms | join(Name) | leave

// Says what to type instead. It never repeats the guest's own text.
pub data Mistake { advice: Text }

const default_room: Name = "temple"

pub const help = """
  rooms              list the rooms that have a seat free
  join [ROOM]        join a room, or open a new one
  leave              leave your room
  help, quit
  """

// Returns none for a blank line.
pub fn parse(line: [u8]) -> Command? fails Mistake {
  text = line.lower_ascii().utf8_lossy()
  match text.words().list() {
    [] => none
    ["help"] => :help
    ["quit"] => :quit
    ["rooms"] => :rooms
    ["leave"] => :leave
    ["join"] => :join(default_room)
    ["join", room] if Name.of(room) is some(name) => :join(name)
    ["join", ..] => fail Mistake { advice: "A room's name is 1 to 16 letters or digits." }
    else => fail Mistake { advice: "I don't know that command. Type help for the list." }
  }
}
