// Starting a match among people, playing it and leaving it.
import tasks
import server/scenarios { close, write_bytes }
import /src/main { with_server }
import /src/onlooker
import /src/sample { sample_file }
import /src/word
import ./client { arrive, bot_advice, gather, move_prompt, receive, send, some_move, start_match }

// Has two players take turns until their match ends. The first has yet to read their screen.
fn play_out(first: Str, second: Str) {
  names = [first, second]
  var turns = 0, screen = receive(first)
  while not screen.contains("Type start for another match") {
    expect turns < 30 and screen.ends_with(move_prompt)
    _ = send(names[turns % 2], some_move(screen))
    turns += 1
    screen = receive(names[turns % 2])
  }
}

test "two players play a match to its end, and the other goes first in the next" with scenarios {
  with_server(() => {
    gather("temple", ["ann"])
    expect send("ann", "start\n") == "Wait for another player to join.\n{bot_advice}"
    expect send("ann", "look\n") == "No match is on. Type start to begin one.\n"
    gather("temple", ["bob"])
    expect send("bob", "start\n").ends_with("Waiting for ann.\n")

    arrive("cy")
    expect send("cy", "join\n")
      == "A match is on in that room. Type join and a new room name to open another.\n"
    play_out("ann", "bob")
    expect receive("cy") == ""
    expect send("ann", "start\n").ends_with("Waiting for bob.\n")
  })
}

test "each connection is sent its own targets, and nobody else's" with scenarios {
  names = ["ann", "bob", "cy", "di"]
  with_server(() => {
    gather("temple", names)
    heard = simulate(only: [], () => tasks.map(names, name => send(name, "start\nlook\n")))
    hands = heard.map(text => Set.of(onlooker.words_in(text.replace(move_prompt, ""))))
    for seat, hand in hands {
      expect hand.size == 4
      for other in hands[..seat] { expect not hand.has_any(other) }
    }
  })
}

// Otherwise a player could learn every seat's targets by opening a room of their own.
test "each match is dealt afresh" with scenarios {
  with_server(() => {
    var hands = Set<List<word.Word>>()
    for room in ["temple", "crypt", "annex"] {
      gather(room, ["{room}1", "{room}2"])
      heard = send("{room}1", "start\n")
      _ = hands.add(onlooker.words_in(heard.replace(move_prompt, "")))
    }

    expect hands.size > 1  // On so short a list, two of them may be the same by chance.
  })
}

test "a match goes on when a player hangs up, and the last one left wins" with scenarios {
  with_server(() => {
    gather("temple", ["ann", "bob", "cy"])
    _ = send("ann", "start\n")
    close("ann")
    expect receive("bob").ends_with(move_prompt)
    expect send("cy", "look\n").ends_with("Waiting for bob.\n")
    expect send("cy", "leave\n") == "cy leaves temple.\n"
    expect receive("bob").contains("Only one player is left. bob wins!")
  })
}

test "a move that's sent after quit isn't made" with scenarios {
  with_server(words: sample_file, () => {
    screen = start_match("temple", ["ann", "bob"]).text
    _ = receive("bob")
    reply = write_bytes("ann", "quit\n{some_move(screen)}", 1s)
    expect reply.bytes() == "Goodbye.\n" and reply.is_closed()

    heard = receive("bob")
    lines = heard.lines()
    expect lines[0] == "ann leaves temple."

    // The floor is as it was, and only the notes beside it differ.
    expect lines[1..11].map(line => line.first_bytes(24))
      == screen.lines()[2..12].map(line => line.first_bytes(24))
    expect lines[11..]
      == ["Only one player is left. bob wins!", "Type start for another match, or leave."]
  })
}

test "the first of those who finish a match goes last, even if the first player left"
    with scenarios {
  with_server(words: sample_file, () => {
    _ = start_match("temple", ["ann", "bob", "cy"])
    _ = send("ann", "leave\n")
    play_out("bob", "cy")
    expect send("ann", "rooms\n") == "temple: cy, bob\n"
    expect send("ann", "join\n") == "ann joins temple. Here: cy, bob, ann. Type start to play.\n"
    expect send("ann", "start\n").ends_with("Waiting for cy.\n")
  })
}

test "when everyone starts, moves or leaves at once, it happens in some one order" with scenarios {
  names = ["ann", "bob", "cy"]
  with_server(() => {
    gather("temple", names)
    simulate(only: [], () => {
      starts = tasks.map(names, name => send(name, "start\n"))
      expect starts.count(reply => reply.contains("has started already")) == 2

      // All three drop a tile twice. Nobody may move twice running, or before their turn.
      move = some_move(starts[0])
      replies = tasks.map(names, name => send(name, move + move))
      for reply in replies {
        movers = reply.lines().filter(line => line.contains(" drops ")).map(line => line.cut(' ').0)
        expect not movers.is_empty()
        for i, mover in movers { expect mover == names[i % 3] }
      }

      _ = tasks.map(names, name => send(name, "quit\n"))
    })

    arrive("di")
    expect send("di", "rooms\n")
      == "No room is waiting for players. Type join and a new room name to open one.\n"
  })
}
