// Giving a name, typing lines, asking for help, and coming to rooms and going from them.
import tasks
import server/scenarios { close, wait, write_bytes }
import /src/main { with_server }
import /src/sample { sample_file }
import ./client { arrive, gather, receive, send, welcome }

// What `rooms` says of 20 rooms in a row, each with its one guest.
fn twenty_rooms_from(first: Int) -> Text {
  List.filled_by(20, i => "r{first + i}: g{first + i}\n").join("")
}

test "a guest is asked for a name until they give a good one that's free" with scenarios {
  with_server(() => {
    expect receive("a") == welcome
    expect send("a", " Ann\r\n").starts_with("Hello, ann.")
    expect send("b", "ANN\n") == "{welcome}That name is taken. What's your name?\n"
    for bad in ["", "b b", "bób", "b\rb", "abcdefghijklmnopq"] {
      expect send("b", "{bad}\n") == "A name is 1 to 16 letters or digits. What's your name?\n"
    }

    expect send("b", "abcdefghijklmnop\n").starts_with("Hello, abcdefghijklmnop.")
  })
}

test "a guest may have a command's name, and a room's name is as strict as theirs" with scenarios {
  with_server(words: sample_file, () => {
    for name in ["quit", "help"] {
      expect send(name, "{name}\n")
        == "{welcome}Hello, {name}. Type join to find a match, or help for the rules.\n"
    }

    for bad in ["abcdefghijklmnopq", "easy-1"] {
      expect send("help", "join {bad}\n") == "A room's name is 1 to 16 letters or digits.\n"
    }

    expect send("help", "join ABCDEFGHIJKLMNOP\n")
      .starts_with("help joins abcdefghijklmnop. Here: help.")
  })
}

test "a name is free again once its guest quits or hangs up" with scenarios {
  with_server(() => {
    arrive("ann")
    reply = write_bytes("ann", "quit\n", 1s)
    expect reply.bytes() == "Goodbye.\n"
    expect reply.is_closed()

    expect send("second", "ann\n").contains("Hello, ann.")
    close("second")
    wait(1s)
    expect send("third", "ann\n").contains("Hello, ann.")
  })
}

test "only one of the guests who ask for a name at once gets it" with scenarios {
  with_server(() => {
    replies = simulate(only: [], () => tasks.map_index(3, i => send("client-{i}", "ann\n")))
    expect replies.count(reply => reply.contains("Hello, ann.")) == 1
    expect replies.count(reply => reply.contains("That name is taken.")) == 2
  })
}

test "a silent guest keeps their place, but only once they have a name" with scenarios {
  with_server(() => {
    arrive("ann")
    expect receive("nameless") == welcome
    wait(1h)
    expect receive("nameless") == "You didn't give a name in time. Goodbye.\n"
    expect send("ann", "quit\n") == "Goodbye.\n"
  })
}

test "a line that's too long ends a connection that has no name yet" with scenarios {
  with_server(() => {
    reply = write_bytes("nameless", "{"x".repeat(300)}\n", 1s)
    expect reply.bytes() == "{welcome}That line is too long. Goodbye.\n"
    expect reply.is_closed()
  })
}

test "a bad line gets advice, and the guest stays connected" with scenarios {
  with_server(() => {
    arrive("ann")
    expect send("ann", "\n  \r\n") == ""
    expect send("ann", "dance\n") == "I don't know that command. Type help for the list.\n"
    expect send("ann", "help\n").starts_with("Make your secret targets read across or down.")
    expect send("ann", "join a b\n") == "A room's name is 1 to 16 letters or digits.\n"
    expect send("ann", "{"x".repeat(5000)}\nquit\n") == "That line is too long.\nGoodbye.\n"
  })
}

test "a line may have 256 bytes before its newline, and no more" with scenarios {
  with_server(words: sample_file, () => {
    gather("temple", ["ann"])
    expect send("ann", "{"rooms".pad_end(256)}\n") == "temple: ann\n"
    expect send("ann", "{"rooms".pad_end(257)}\n") == "That line is too long.\n"
    expect send("ann", "rooms\n") == "temple: ann\n"
  })
}

test "help explains computers and hints" with scenarios {
  with_server(() => {
    arrive("ann")
    help = send("ann", "help\n")
    for line in ["\nbot [easy|hard] ", "\ndismiss NAME ", "\nhint ", "\nhandover "] {
      expect help.contains(line)
    }
  })
}

test "help warns that a match may end before its 15 rounds" with scenarios {
  with_server(() => {
    arrive("ann")
    expect send("ann", "help\n")
      .replace("\n", " ")
      .contains(
        "after 15 rounds wins. A match ends sooner if the floor is full, the bag is empty, "
          + "nobody has a target left or only one player remains."
      )
  })
}

test "guests join and leave rooms, and an empty room closes" with scenarios {
  with_server(() => {
    gather("temple", ["ann"])
    gather("crypt", ["cy"])
    arrive("bob")
    expect send("bob", "rooms\n") == "crypt: cy\ntemple: ann\n"
    expect send("bob", "leave\n") == "You aren't in a room. Type join.\n"
    expect send("bob", "JOIN\n").starts_with("bob joins temple. Here: ann, bob.")
    expect receive("ann").starts_with("bob joins temple. Here: ann, bob.")
    expect send("bob", "join crypt\n") == "You're in temple already. Type leave first.\n"

    close("ann")
    expect receive("bob") == "ann leaves temple.\n"
    expect send("bob", "leave\nrooms\n") == "bob leaves temple.\ncrypt: cy\n"
    expect receive("cy") == ""
  })
}

test "the first 20 rooms that have a free seat are listed, by name" with scenarios {
  with_server(words: sample_file, () => {
    for number in reverse 10..30 { gather("r{number}", ["g{number}"]) }
    expect send("g29", "rooms\n") == twenty_rooms_from(10)
    gather("r30", ["g30"])
    expect send("g29", "rooms\n") == "{twenty_rooms_from(10)}and 1 more\n"
    _ = send("g10", "bot\n".repeat(3))
    expect send("g29", "rooms\n") == twenty_rooms_from(11)
  })
}

test "only one of the guests who go for the last seat at once gets it" with scenarios {
  with_server(() => {
    gather("temple", ["ann", "bob", "cy"])
    late = ["di", "ed", "flo"]
    for name in late { arrive(name) }
    replies = simulate(only: [], () => tasks.map(late, name => send(name, "join\n")))
    expect replies.count(reply => reply.contains("joins temple.")) == 1
    refusal = "That room is full. Type join and a new room name to open another.\n"
    expect replies.count(reply => reply == refusal) == 2
  })
}

test "a guest who arrives during the temple's match is told how to open a room" with scenarios {
  with_server(() => {
    gather("temple", ["ann", "bob"])
    _ = send("ann", "start\n")
    arrive("cy")
    expect send("cy", "rooms\n")
      == "No room is waiting for players. Type join and a new room name to open one.\n"
    expect send("cy", "join\n")
      == "A match is on in that room. Type join and a new room name to open another.\n"
    expect send("cy", "join crypt\n").starts_with("cy joins crypt.")
  })
}
