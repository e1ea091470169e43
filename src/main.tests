// A scene runs the real main on a simulated network and clock. These are about starting and
// stopping the server, and those in scenes/ are about what players see.
import tasks
import server/scenarios { checkpoint, close, run_command, send_sigterm, wait }
import ./onlooker
import ./sample { sample_file }
import ./scenes/client {
  arrive, bot_advice, expect_miss, gather, move_prompt, mover_on, movers_in, now, receive, send,
  some_move, start_match, timed, welcome,
}

const shortest_list =
  "ant art ear eat net rat sea ten east nest rest star earns stare tears treat".replace(" ", "\n")

// Plays a scene against a fresh server. Without `turn_seconds`, it's given no such option.
pub fn with_server(words: [u8] = shortest_list, turn_seconds: Int? = none, scene: fn()) {
  limit = turn_seconds.map(seconds => "--turn-seconds {seconds}") else ""
  options = "--listen 127.0.0.1:8090 --words words.txt {limit}"
  scenarios.run(main, settings: options.words().list(), files: [("words.txt", words)], scene)
}

test "a shutdown says goodbye, and doesn't wait for an idle guest" with scenarios {
  with_server(() => {
    arrive("ann")
    since = checkpoint()
    send_sigterm()
    expect since.exit_codes() == [0]
    expect checkpoint().at - since.at < 1000
    expect receive("ann") == "The temple is closing. Goodbye.\n"
  })
}

test "the server won't start without enough words" with scenarios {
  files: List<(Str, [u8])> = [("few.txt", shortest_list.replace("treat", "ant"))]
  scenarios.run(main, autostart: false, files: files, () => {
    few = run_command("--listen 127.0.0.1:8090 --words few.txt")
    expect few.exit_code == 2 and few.stderr.contains("needs 16 different words")
    expect run_command("--listen 127.0.0.1:8090 --words missing.txt").exit_code == 1
  })
}

test "the server won't start with a bad limit on turns" with scenarios {
  scenarios.run(main, autostart: false, files: [("words.txt", shortest_list)], () => {
    for bad in ["0", "3601", "soon", "-1", "1.5", "2s", "99999999999999999999", ""] {
      refused = run_command("--listen 127.0.0.1:8090 --words words.txt --turn-seconds {bad}")
      expect refused.exit_code == 2 and refused.stderr.contains("--turn-seconds")
      expect refused.stdout == ""
    }
  })
}

test "two players play a match to its end, and the other goes first in the next" with scenarios {
  with_server(() => {
    gather("temple", ["ann"])
    expect send("ann", "start\n") == "Wait for another player to join.\n{bot_advice}"
    expect send("ann", "look\n") == "No match is on. Type start to begin one.\n"
    gather("temple", ["bob"])
    expect send("bob", "start\n").ends_with("Waiting for ann.\n")

    arrive("cy")
    expect send("cy", "join\n")
      == "A match is on in that room. Type join and a new room name to open another.\n"
    var turns = 0, screen = receive("ann")
    while not screen.contains("Type start for another match") {
      expect turns < 30 and screen.contains("Your turn")
      _ = send(["ann", "bob"][turns % 2], some_move(screen))
      turns += 1
      screen = receive(["ann", "bob"][turns % 2])
    }

    expect receive("cy") == ""
    expect send("ann", "start\n").ends_with("Waiting for bob.\n")
  })
}

test "each connection is sent its own targets, and nobody else's" with scenarios {
  names = ["ann", "bob", "cy", "di"]
  with_server(() => {
    gather("temple", names)
    heard = simulate(only: [], () => tasks.map(names, name => send(name, "start\nlook\n")))
    hands = heard.map(text => Set.of(onlooker.words_in(text.replace(move_prompt, ""))))
    for seat, hand in hands {
      expect hand.size == 4
      for other in hands[..seat] { expect not hand.has_any(other) }
    }
  })
}

// Otherwise a player could learn every seat's targets by opening a room of their own.
test "each match is dealt afresh" with scenarios {
  with_server(() => {
    var hands = Set<List<word.Word>>()
    for room in ["temple", "crypt", "annex"] {
      gather(room, ["{room}1", "{room}2"])
      heard = send("{room}1", "start\n")
      _ = hands.add(onlooker.words_in(heard.replace(move_prompt, "")))
    }

    expect hands.size > 1  // On so short a list, two of them may be the same by chance.
  })
}

test "a match goes on when a player hangs up, and the last one left wins" with scenarios {
  with_server(() => {
    gather("temple", ["ann", "bob", "cy"])
    _ = send("ann", "start\n")
    close("ann")
    expect receive("bob").ends_with(move_prompt)
    expect send("cy", "look\n").ends_with("Waiting for bob.\n")
    expect send("cy", "leave\n") == "cy leaves temple.\n"
    expect receive("bob").contains("Only one player is left. bob wins!")
  })
}

test "when everyone starts, moves or leaves at once, it happens in some one order" with scenarios {
  names = ["ann", "bob", "cy"]
  with_server(() => {
    gather("temple", names)
    simulate(only: [], () => {
      starts = tasks.map(names, name => send(name, "start\n"))
      expect starts.count(reply => reply.contains("has started already")) == 2

      // All three drop a tile twice. Nobody may move twice running, or before their turn.
      move = some_move(starts[0])
      replies = tasks.map(names, name => send(name, move + move))
      for reply in replies {
        movers = reply.lines().filter(line => line.contains(" drops ")).map(line => line.cut(' ').0)
        expect not movers.is_empty()
        for i, mover in movers { expect mover == names[i % 3] }
      }

      _ = tasks.map(names, name => send(name, "quit\n"))
    })

    arrive("di")
    expect send("di", "rooms\n")
      == "No room is waiting for players. Type join and a new room name to open one.\n"
  })
}

test "computers are seated, named, listed and dismissed" with scenarios {
  with_server(() => {
    for name in ["ann", "bob"] { arrive(name) }
    expect send("ann", "join\n")
      == "ann joins temple. Here: ann. Waiting for players.\n{bot_advice}"
    expect send("ann", "bot\n") == "easy-1 joins temple. Here: ann, easy-1. Type start to play.\n"
    expect send("ann", "bot hard\nBOT EASY\n")
      .ends_with("easy-2 joins temple. Here: ann, easy-1, hard-1, easy-2. Type start to play.\n")
    expect send("ann", "bot\n") == "This room is full.\n"
    expect send("bob", "join\n")
      == "That room is full. Type join and a new room name to open another.\n"

    expect send("ann", "dismiss easy-1\n") == "easy-1 leaves temple.\n"
    expect send("bob", "rooms\n") == "temple: ann, hard-1, easy-2\n"
    expect send("ann", "bot\n")
      .starts_with("easy-1 joins temple. Here: ann, hard-1, easy-2, easy-1.")
    expect send("bob", "join crypt\nbot\n").contains("easy-1 joins crypt. Here: bob, easy-1.")
  })
}

test "bot and dismiss are refused, with the first reason that applies" with scenarios {
  with_server(() => {
    arrive("cy")
    for line in ["bot medium\n", "bot easy hard\n"] {
      expect send("cy", line) == "A computer is easy or hard.\n"
    }

    for line in ["bot\n", "dismiss easy-1\n", "dismiss\n"] {
      expect send("cy", line) == "You aren't in a room. Type join.\n"
    }

    gather("temple", ["ann", "bob"])
    _ = send("ann", "bot\n")
    for line in ["dismiss bob\n", "dismiss hard-1\n", "dismiss\n", "dismiss easy-1 now\n"] {
      expect send("ann", line) == "There's no computer of that name here.\n"
    }

    _ = send("ann", "bot\nstart\n")
    for line in ["bot\n", "dismiss easy-1\n", "dismiss bob\n"] {
      expect send("ann", line) == "The match has started already.\n"
    }

    expect send("ann", "bot medium\n") == "A computer is easy or hard.\n"
    expect send("new", "easy-1\n")
      == "{welcome}A name is 1 to 16 letters or digits. What's your name?\n"
  })
}

test "computers stay while any person does, and go with the last" with scenarios {
  is_playing = each(false, true)
  with_server(() => {
    gather("temple", ["ann", "easy"])
    _ = send("ann", "bot\nbot hard\n")
    expect send("easy", "dismiss HARD-1\n").ends_with("hard-1 leaves temple.\n")
    if is_playing { _ = send("ann", "start\n") }
    _ = send("ann", "leave\n")
    expect receive("easy").ends_with(if is_playing { move_prompt } else { "ann leaves temple.\n" })
    expect send("easy", "leave\n") == "easy leaves temple.\n"
    expect send("ann", "rooms\n").starts_with("No room is waiting")
    expect send("ann", "join\n").starts_with("ann joins temple. Here: ann. Waiting")
  })
}

test "only one of those who go for the last seat at once, for a computer or not, gets it"
    with scenarios {
  with_server(() => {
    gather("temple", ["ann", "bob", "cy"])
    arrive("di")
    lines = [("ann", "bot\n"), ("bob", "bot hard\n"), ("di", "join\n")]
    replies = simulate(only: [], () => tasks.map(lines, ((name, line)) => send(name, line)))
    expect replies.count(reply => reply.contains("room is full.")) == 2
    expect receive("cy").count("joins temple.") == 1
  })
}

test "a computer plays a whole match, and goes first in the next when a person starts it"
    with scenarios {
  with_server(words: sample_file, turn_seconds: 2, () => {
    gather("temple", ["ann"])
    var heard = send("ann", "bot\nstart\n")
    for _ in 0..15 {
      heard = send("ann", some_move(heard))
      expect movers_in(heard) == ["ann", "easy-1"]
    }

    expect heard.contains("That was the last round.") and heard.contains("|  easy-1 ")
    expect receive("ann", 1m) == ""
    heard = send("ann", "start\n")
    expect movers_in(heard) == ["easy-1"] and heard.ends_with(move_prompt)
  })
}

test "a computer moves when the turn comes by leaving or by a miss, until no person is left"
    with scenarios {
  with_server(words: sample_file, turn_seconds: 2, () => {
    gather("temple", ["ann"])
    _ = send("ann", "bot hard\n")
    _ = start_match("temple", ["bob"])
    left = timed(send("ann", "leave\n"))
    moved = timed(receive("bob"))
    expect movers_in(moved.text) == ["hard-1"] and moved.text.ends_with(move_prompt)

    missed = expect_miss("bob", "bob", left.at + 2s)
    expect movers_in(missed.text) == ["hard-1"] and missed.text.ends_with(move_prompt)
    expect expect_miss("bob", "bob", missed.at + 2s).text
      == "bob ran out of time.\nbob leaves temple.\n"
    expect send("bob", "rooms\n").starts_with("No room is waiting")
    expect send("bob", "join\n").starts_with("bob joins temple. Here: bob. Waiting for players.\n")
  })
}

test "a person who goes while computers are thinking leaves nothing behind" with scenarios {
  farewell = each("", "quit\n", "leave\n")
  with_server(words: sample_file, turn_seconds: 2, () => {
    gather("crypt", ["bob"])
    arrive("cy")
    screen = send("bob", "{"bot hard\n".repeat(3)}start\n")
    simulate(only: [], () => {
      _ = send("bob", some_move(screen) + farewell, 0s)
      if farewell == "" { close("bob") }
      wait(10ms)
    })

    wait(100ms)
    expect send("cy", "join crypt\n")
      == "cy joins crypt. Here: cy. Waiting for players.\n{bot_advice}"
    expect receive("cy", 10s) == ""
  })
}

test "hints are only for a person whose rivals are all computers" with scenarios {
  with_server(words: sample_file, turn_seconds: 2, () => {
    arrive("cy")
    expect send("cy", "hint\n") == "You aren't in a room. Type join.\n"
    gather("temple", ["ann"])
    _ = send("ann", "bot hard\n")
    gather("temple", ["bob"])
    expect send("bob", "hint\n") == "No match is on. Type start to begin one.\n"
    _ = send("ann", "start\n")
    _ = receive("bob")
    for name in ["ann", "bob"] {
      expect send(name, "hint\n") == "Hints are only for matches against computers.\n"
    }

    left = timed(send("ann", "leave\n"))
    screen = receive("bob")
    wait(1s)

    // The answers come in the order of the lines, though a hint takes longer.
    (hint, seen) = send("bob", "hint\nlook\n").cut('\n')
    expect hint.starts_with("Try ") and screen.ends_with(seen else panic("there's a second line"))
    _ = expect_miss("bob", "bob", left.at + 2s)
    expect receive("ann") == "" and receive("cy") == ""
  })
}

test "a hint can be pasted with its full stop" with scenarios {
  with_server(() => {
    gather("temple", ["ann"])
    _ = send("ann", "bot\nstart\n")
    hint = send("ann", "hint\n")
    tried = send("ann", hint)
    expect tried.ends_with("Nothing has moved.\n") and tried == send("ann", hint.replace(".", ""))
    expect movers_in(send("ann", hint.trim_prefix("Try "))) == ["ann", "easy-1"]

    for line in ["wedge a1 up..\n", "wedge a1 .\n"] {
      expect send("ann", line) == "Tilt left, right, up or down.\n"
    }

    expect send("ann", "try wedge a1 u.\n") == send("ann", "try wedge a1 up\n")
    expect send("ann", "look.\n") == "I don't know that command. Type help for the list.\n"
  })
}

fn handover_lines(name: Str, successor: Str) -> Text {
  "{name} hands the seat to {successor}.\n{name} leaves temple.\n"
}

test "a computer takes over a seat on its turn, plays the match out, and can then be dismissed"
    with scenarios {
  with_server(words: sample_file, turn_seconds: 2, () => {
    _ = start_match("temple", ["ann", "bob"])
    before = receive("bob").lines()[2..].join("\n")
    told = handover_lines("ann", "hard-1")
    handed = timed(send("ann", "handover hard\n"))
    expect handed.text == told

    moved = timed(receive("bob"))
    screen = before.replace("ann", "hard-1")
    for note in ["Round 1 of 15", "> hard-1 0", "bob 0", "Waiting for hard-1."] {
      expect screen.contains(note)
    }

    expect moved.text.starts_with("{told}{screen}\n\nhard-1 ") and moved.at - handed.at < 1s
    expect movers_in(moved.text) == ["hard-1"] and moved.text.count("Round 1 of 15") == 2
    expect moved.text.ends_with(move_prompt) and send("bob", "hint\n").starts_with("Try ")

    expect send("ann", "look\n") == "You aren't in a room. Type join.\n"
    expect send("ann", "join\n")
      == "A match is on in that room. Type join and a new room name to open another.\n"
    expect send("ann", "join crypt\n").starts_with("ann joins crypt.")

    var heard = copy moved.text
    for round in 1..=15 {
      heard = send("bob", some_move(heard))
      expect movers_in(heard).join(" ") == if round < 15 { "bob hard-1" } else { "bob" }
    }

    expect heard.contains("That was the last round.") and not heard.contains("ann")
    expect heard.contains("|  hard-1 ") and heard.contains("|  bob ")
    expect send("bob", "rooms\n") == "crypt: ann\ntemple: bob, hard-1\n"
    expect send("bob", "dismiss hard-1\n") == "hard-1 leaves temple.\n"
    expect receive("ann") == ""
  })
}

test "a seat is handed over out of turn in a full room, and keeps its place" with scenarios {
  with_server(words: sample_file, turn_seconds: 2, () => {
    gather("temple", ["ann"])
    _ = send("ann", "bot\n")
    gather("temple", ["bob"])
    _ = send("ann", "bot\nstart\n")
    _ = send("bob", "HANDOVER EASY\n")
    screen = receive("ann").strip_prefix(handover_lines("bob", "easy-3")).map(rest => Text(rest))
      else panic("ann wasn't told")
    expect onlooker.read_view(screen).standings.map(each => each.name)
      == ["ann", "easy-1", "easy-3", "easy-2"]
    expect screen.ends_with(move_prompt)
    expect movers_in(send("ann", some_move(screen))) == ["ann", "easy-1", "easy-3", "easy-2"]
  })
}

test "a handover doesn't touch another person's clock" with scenarios {
  with_server(turn_seconds: 3, () => {
    start = start_match("temple", ["ann", "bob", "cy"])
    wait(start.at + 2s - now())
    _ = send("cy", "handover\n")
    expect receive("ann").starts_with(handover_lines("cy", "easy-1"))
    expect mover_on(expect_miss("ann", "ann", start.at + 3s).text) == "bob"
    expect movers_in(send("bob", some_move(receive("bob")))) == ["bob", "easy-1"]
  })
}

test "a handover is refused with the first reason that applies, and changes nothing"
    with scenarios {
  with_server(words: sample_file, turn_seconds: 2, () => {
    arrive("cy")
    for line in ["handover medium\n", "handover easy hard\n"] {
      expect send("cy", line) == "A computer is easy or hard.\n"
    }

    expect send("cy", "handover\n") == "You aren't in a room. Type join.\n"
    gather("temple", ["ann", "bob"])
    expect send("ann", "handover\n") == "No match is on. Type start to begin one.\n"
    expect send("ann", "rooms\n") == "temple: ann, bob\n" and receive("bob") == ""

    _ = send("ann", "start\n")
    _ = receive("bob")
    before = send("ann", "look\n")
    expect send("ann", "handover bob\n") == "A computer is easy or hard.\n"
    expect send("ann", "look\n") == before and receive("bob") == ""
    _ = send("ann", "leave\n")
    expect receive("bob").contains("Only one player is left. bob wins!")
  })
}

fn closing_lines(name: Str) -> Text {
  "No other person is here, so the match ends.\n{name} leaves temple.\n"
}

test "the last person to hand over is told that the match ends" with scenarios {
  with_server(words: sample_file, turn_seconds: 2, () => {
    gather("temple", ["ann", "bob"])
    _ = send("ann", "bot\nstart\n")
    _ = receive("bob")
    expect send("ann", "handover\n") == handover_lines("ann", "easy-2")
    heard = receive("bob")
    expect heard.starts_with(handover_lines("ann", "easy-2")) and heard.ends_with(move_prompt)

    expect send("bob", "handover hard\n") == closing_lines("bob")
    expect send("bob", "rooms\n").starts_with("No room is waiting")
    expect send("bob", "join\n")
      == "bob joins temple. Here: bob. Waiting for players.\n{bot_advice}"
  })
}

test "a handover by the last person closes the room" with scenarios {
  (first, last) = each(("ann", "bob"), ("bob", "ann"))
  with_server(words: sample_file, turn_seconds: 2, () => {
    _ = start_match("temple", ["ann", "bob"])
    _ = send(first, "handover\n")
    _ = receive(last)
    expect send(last, "handover\n") == closing_lines(last)
    expect send(last, "join\n")
      == "{last} joins temple. Here: {last}. Waiting for players.\n{bot_advice}"
    expect receive(last, 10s) == "" and receive(first) == ""
  })
}

test "players who hand over at once get a computer each, unless nobody stays" with scenarios {
  names = ["ann", "bob", "cy", "di"]
  going = names[..each(3, 4)]
  with_server(() => {
    _ = start_match("temple", names)
    replies = simulate(only: [], () => tasks.map(going, name => send(name, "handover\n")))
    expect going.count(name => replies.any(reply => reply.ends_with(closing_lines(name))))
      == Int(going.has("di"))
    for number in 1..=3 {
      expect going.count(
        name => replies.any(reply => reply.ends_with(handover_lines(name, "easy-{number}")))
      ) == 1
    }

    if going.has("di") {
      expect send("di", "join\n").starts_with("di joins temple. Here: di. Waiting")
    } else {
      heard = receive("di")
      seats = onlooker.read_view(send("di", "look\n")).standings.map(each => each.name)
      expect movers_in(heard) == seats[..3] and heard.ends_with(move_prompt)
    }
  })
}
