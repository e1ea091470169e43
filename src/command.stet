// The lines that a guest can type.
import ./computer { Level }
import ./floor { Direction, Index, Square }
import ./game
import ./lane { Letter }
import ./move { Action, Move }
import ./name { Name }

// The hall carries out an order in one step. A hint takes too long for that.
pub type Command = order(Order) | hint

pub type Order =
  | help
  | quit
  | rooms
  | join(Name)
  | leave
  | handover(Level)
  | bot(Level)
  | dismiss(Text)
  | start
  | look
  | play(Move)
  | preview(Move)

// Says what to type instead. It never repeats the guest's own text.
pub data Mistake { advice: Text }

const default_room: Name = "temple"

// `join` alone won't do, since the default room may be full or in a match.
pub const how_to_open_room = "Type join and a new room name"

pub const how_to_add_computer = "Type bot to add a computer player."

pub fn help(turn_seconds: Int) -> Text {
  """
    Make your secret targets read across or down. On your turn, drop any letter
    from the bag or wedge a loose tile, and then tilt the floor. Loose tiles slide
    until they meet a wall, a pillar ###, a wedged tile [A] or each other. Every
    target that then reads scores for its holder, whoever tilted, and its tiles
    leave the match. The highest score after {game.last_round} rounds wins. A match ends sooner if
    the floor is full, the bag is empty, nobody has a target left or only one
    player remains.

    Each turn has a limit of {turn_seconds} s, and nothing stops the clock. If it runs out,
    you miss that turn. Miss two of your turns in a row, and you're out of the
    match and its room.

    rooms              list the rooms that have a seat free
    join [ROOM]        join a room, or open a new one
    bot [easy|hard]    seat a computer player in your room (easy, if you don't say)
    dismiss NAME       remove a computer player, between matches
    start              start a match for the 2 to 4 players in your room
    drop E c3 left     drop an E on c3, and tilt left, right, up or down (l r u d)
    wedge c3 up        fix the tile on c3 in place, and tilt
    try MOVE           see what a move would do, without making it
    hint               get a move to try, if all the other players are computers
    look               draw the floor again
    leave              leave your room, and give up its match
    handover [LEVEL]   leave a match, and have an easy or hard computer play on in
                       your seat (easy, if you don't say), if another person stays
    help, quit
    """
}

fn parse_square(text: Str) -> Square? {
  [column, row] = text.bytes else return none
  Square { row: try Index.of(Int(row) - '1'), column: try Index.of(Int(column) - 'a') }
}

fn parse_move(words: [Str]) -> Move {
  (action, square, tilt) = match words {
    ["drop", tile, square, tilt] => {
      letter = if tile.size == 1 { Letter.of(tile[0].upper_ascii()) } else { none }
      (
        Action.drop(letter else fail Mistake { advice: "A tile is one letter, A to Z." }),
        square,
        tilt,
      )
    }
    ["wedge", square, tilt] => (Action.wedge, square, tilt)
    else => fail Mistake { advice: "A move looks like drop E c3 left, or wedge c3 up." }
  }

  way = tilt.trim_suffix(".")  // A hint ends with a full stop, and may be pasted with it.
  Move {
    action,
    square: parse_square(square) else fail Mistake { advice: "Squares go from a1 to g7." },
    direction: Direction.all.first_where(each => way == each.name or way == each.name[..1])
      else fail Mistake { advice: "Tilt left, right, up or down." },
  }
}

fn parse_level(words: [Str]) -> Level {
  match words {
    [] => :easy
    [typed] if Level.from_name(typed) is some(level) => level
    else => fail Mistake { advice: "A computer is easy or hard." }
  }
}

fn parse_order(words: [Str]) -> Order {
  match words {
    ["help"] => :help
    ["quit"] => :quit
    ["rooms"] => :rooms
    ["leave"] => :leave
    ["handover", ..] => :handover(parse_level(words[1..]))
    ["bot", ..] => :bot(parse_level(words[1..]))
    ["dismiss", ..] => :dismiss(words[1..].join(" "))
    ["start"] => :start
    ["look"] => :look
    ["drop" | "wedge", ..] => :play(parse_move(words))
    ["try", ..] => :preview(parse_move(words[1..]))
    ["join"] => :join(default_room)
    ["join", room] if Name.of(room) is some(name) => :join(name)
    ["join", ..] => fail Mistake { advice: "A room's name is 1 to 16 letters or digits." }
    else => fail Mistake { advice: "I don't know that command. Type help for the list." }
  }
}

// Returns none for a blank line.
pub fn parse(line: [u8]) -> Command? fails Mistake {
  text = line.lower_ascii().utf8_lossy()
  words = text.words().list()
  match words {
    [] => none
    ["hint"] => :hint
    else => :order(parse_order(words))
  }
}
