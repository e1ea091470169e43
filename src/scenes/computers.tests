// Seating computers, playing against them and asking for hints.
import tasks
import server/scenarios { close, wait }
import /src/main { with_server }
import /src/sample { sample_file }
import ./client {
  arrive, bot_advice, expect_miss, gather, move_prompt, movers_in, receive, send, some_move,
  start_match, timed, welcome,
}

test "the README's first match goes as it's shown" with scenarios {
  with_server(words: sample_file, () => {
    arrive("ann")
    heard = send("ann", "join\nbot\nstart\n")
    expect heard.starts_with(
      "ann joins temple. Here: ann. Waiting for players.\n{bot_advice}"
        + "easy-1 joins temple. Here: ann, easy-1. Type start to play.\n"
        + "ann starts the match.\nEach turn has a limit of 120 s.\n"
    )

    moved = send("ann", "drop E b1 down\n")
    expect moved.starts_with("\nann drops E on b1 and tilts the floor down.\n")
    expect movers_in(moved) == ["ann", "easy-1"] and moved.ends_with(move_prompt)
  })
}

test "computers are seated, named, listed and dismissed" with scenarios {
  with_server(() => {
    for name in ["ann", "bob"] { arrive(name) }
    expect send("ann", "join\n")
      == "ann joins temple. Here: ann. Waiting for players.\n{bot_advice}"
    expect send("ann", "bot\n") == "easy-1 joins temple. Here: ann, easy-1. Type start to play.\n"
    expect send("ann", "bot hard\nBOT EASY\n")
      .ends_with("easy-2 joins temple. Here: ann, easy-1, hard-1, easy-2. Type start to play.\n")
    expect send("ann", "bot\n") == "This room is full.\n"
    expect send("bob", "join\n")
      == "That room is full. Type join and a new room name to open another.\n"

    expect send("ann", "dismiss easy-1\n") == "easy-1 leaves temple.\n"
    expect send("bob", "rooms\n") == "temple: ann, hard-1, easy-2\n"
    expect send("ann", "bot\n")
      .starts_with("easy-1 joins temple. Here: ann, hard-1, easy-2, easy-1.")
    expect send("bob", "join crypt\nbot\n").contains("easy-1 joins crypt. Here: bob, easy-1.")
  })
}

test "bot and dismiss are refused, with the first reason that applies" with scenarios {
  with_server(() => {
    arrive("cy")
    for line in ["bot medium\n", "bot easy hard\n"] {
      expect send("cy", line) == "A computer is easy or hard.\n"
    }

    for line in ["bot\n", "dismiss easy-1\n", "dismiss\n"] {
      expect send("cy", line) == "You aren't in a room. Type join.\n"
    }

    gather("temple", ["ann", "bob"])
    _ = send("ann", "bot\n")
    for line in ["dismiss bob\n", "dismiss hard-1\n", "dismiss\n", "dismiss easy-1 now\n"] {
      expect send("ann", line) == "There's no computer of that name here.\n"
    }

    _ = send("ann", "bot\nstart\n")
    for line in ["bot\n", "dismiss easy-1\n", "dismiss bob\n"] {
      expect send("ann", line) == "The match has started already.\n"
    }

    expect send("ann", "bot medium\n") == "A computer is easy or hard.\n"
    expect send("new", "easy-1\n")
      == "{welcome}A name is 1 to 16 letters or digits. What's your name?\n"
  })
}

test "only one of those who go for the last seat at once, for a computer or not, gets it"
    with scenarios {
  with_server(() => {
    gather("temple", ["ann", "bob", "cy"])
    arrive("di")
    lines = [("ann", "bot\n"), ("bob", "bot hard\n"), ("di", "join\n")]
    replies = simulate(only: [], () => tasks.map(lines, ((name, line)) => send(name, line)))
    expect replies.count(reply => reply.contains("room is full.")) == 2
    expect receive("cy").count("joins temple.") == 1
  })
}

test "computers stay while any person does, and go with the last" with scenarios {
  is_playing = each(false, true)
  with_server(() => {
    gather("temple", ["ann", "easy"])
    _ = send("ann", "bot\nbot hard\n")
    expect send("easy", "dismiss HARD-1\n").ends_with("hard-1 leaves temple.\n")
    if is_playing { _ = send("ann", "start\n") }
    _ = send("ann", "leave\n")
    expect receive("easy").ends_with(if is_playing { move_prompt } else { "ann leaves temple.\n" })
    expect send("easy", "leave\n") == "easy leaves temple.\n"
    expect send("ann", "rooms\n").starts_with("No room is waiting")
    expect send("ann", "join\n").starts_with("ann joins temple. Here: ann. Waiting")
  })
}

test "a computer plays a whole match, and goes first in the next when a person starts it"
    with scenarios {
  with_server(words: sample_file, turn_seconds: 2, () => {
    gather("temple", ["ann"])
    var heard = send("ann", "bot\nstart\n")
    for _ in 0..15 {
      heard = send("ann", some_move(heard))
      expect movers_in(heard) == ["ann", "easy-1"]
    }

    expect heard.contains("That was the last round.") and heard.contains("|  easy-1 ")
    expect receive("ann", 1m) == ""
    heard = send("ann", "start\n")
    expect movers_in(heard) == ["easy-1"] and heard.ends_with(move_prompt)
  })
}

test "a computer moves when the turn comes by leaving or by a miss, until no person is left"
    with scenarios {
  with_server(words: sample_file, turn_seconds: 2, () => {
    gather("temple", ["ann"])
    _ = send("ann", "bot hard\n")
    _ = start_match("temple", ["bob"])
    left = timed(send("ann", "leave\n"))
    moved = timed(receive("bob"))
    expect movers_in(moved.text) == ["hard-1"] and moved.text.ends_with(move_prompt)

    missed = expect_miss("bob", "bob", left.at + 2s)
    expect movers_in(missed.text) == ["hard-1"] and missed.text.ends_with(move_prompt)
    expect expect_miss("bob", "bob", missed.at + 2s).text
      == "bob ran out of time.\nbob leaves temple.\n"
    expect send("bob", "rooms\n").starts_with("No room is waiting")
    expect send("bob", "join\n").starts_with("bob joins temple. Here: bob. Waiting for players.\n")
  })
}

test "a person who goes while computers are thinking leaves nothing behind" with scenarios {
  farewell = each("", "quit\n", "leave\n")
  with_server(words: sample_file, turn_seconds: 2, () => {
    gather("crypt", ["bob"])
    arrive("cy")
    screen = send("bob", "{"bot hard\n".repeat(3)}start\n")
    simulate(only: [], () => {
      _ = send("bob", some_move(screen) + farewell, 0s)
      if farewell == "" { close("bob") }
      wait(10ms)
    })

    wait(100ms)
    expect send("cy", "join crypt\n")
      == "cy joins crypt. Here: cy. Waiting for players.\n{bot_advice}"
    expect receive("cy", 10s) == ""
  })
}

test "hints are only for a person whose rivals are all computers" with scenarios {
  with_server(words: sample_file, turn_seconds: 2, () => {
    arrive("cy")
    expect send("cy", "hint\n") == "You aren't in a room. Type join.\n"
    gather("temple", ["ann"])
    _ = send("ann", "bot hard\n")
    gather("temple", ["bob"])
    expect send("bob", "hint\n") == "No match is on. Type start to begin one.\n"
    _ = send("ann", "start\n")
    _ = receive("bob")
    for name in ["ann", "bob"] {
      expect send(name, "hint\n") == "Hints are only for matches against computers.\n"
    }

    left = timed(send("ann", "leave\n"))
    screen = receive("bob")
    wait(1s)

    // The answers come in the order of the lines, though a hint takes longer.
    (hint, seen) = send("bob", "hint\nlook\n").cut('\n')
    expect hint.starts_with("Try ") and screen.ends_with(seen else panic("there's a second line"))
    _ = expect_miss("bob", "bob", left.at + 2s)
    expect receive("ann") == "" and receive("cy") == ""
  })
}

test "a hint can be pasted with its full stop" with scenarios {
  with_server(() => {
    gather("temple", ["ann"])
    _ = send("ann", "bot\nstart\n")
    hint = send("ann", "hint\n")
    tried = send("ann", hint)
    expect tried.ends_with("Nothing has moved.\n") and tried == send("ann", hint.replace(".", ""))
    expect movers_in(send("ann", hint.trim_prefix("Try "))) == ["ann", "easy-1"]

    for line in ["wedge a1 up..\n", "wedge a1 .\n"] {
      expect send("ann", line) == "Tilt left, right, up or down.\n"
    }

    expect send("ann", "try wedge a1 u.\n") == send("ann", "try wedge a1 up\n")
    expect send("ann", "look.\n") == "I don't know that command. Type help for the list.\n"
  })
}
