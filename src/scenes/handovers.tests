// Handing a seat to a computer during a match.
import tasks
import server/scenarios { wait }
import /src/main { with_server }
import /src/onlooker
import /src/sample { sample_file }
import ./client {
  arrive, bot_advice, expect_miss, gather, move_prompt, mover_on, movers_in, now, receive, send,
  some_move, start_match, timed,
}

fn handover_lines(name: Str, successor: Str) -> Text {
  "{name} hands the seat to {successor}.\n{name} leaves temple.\n"
}

fn closing_lines(name: Str) -> Text {
  "No other person is here, so the match ends.\n{name} leaves temple.\n"
}

test "a computer takes over a seat on its turn, plays the match out, and can then be dismissed"
    with scenarios {
  with_server(words: sample_file, turn_seconds: 2, () => {
    _ = start_match("temple", ["ann", "bob"])
    before = receive("bob").lines()[2..].join("\n")
    told = handover_lines("ann", "hard-1")
    handed = timed(send("ann", "handover hard\n"))
    expect handed.text == told

    moved = timed(receive("bob"))
    screen = before.replace("ann", "hard-1")
    for note in ["Round 1 of 15", "> hard-1 0", "bob 0", "Waiting for hard-1."] {
      expect screen.contains(note)
    }

    expect moved.text.starts_with("{told}{screen}\n\nhard-1 ") and moved.at - handed.at < 1s
    expect movers_in(moved.text) == ["hard-1"] and moved.text.count("Round 1 of 15") == 2
    expect moved.text.ends_with(move_prompt) and send("bob", "hint\n").starts_with("Try ")

    expect send("ann", "look\n") == "You aren't in a room. Type join.\n"
    expect send("ann", "join\n")
      == "A match is on in that room. Type join and a new room name to open another.\n"
    expect send("ann", "join crypt\n").starts_with("ann joins crypt.")

    var heard = copy moved.text
    for round in 1..=15 {
      heard = send("bob", some_move(heard))
      expect movers_in(heard).join(" ") == if round < 15 { "bob hard-1" } else { "bob" }
    }

    expect heard.contains("That was the last round.") and not heard.contains("ann")
    expect heard.contains("|  hard-1 ") and heard.contains("|  bob ")
    expect send("bob", "rooms\n") == "crypt: ann\ntemple: bob, hard-1\n"
    expect send("bob", "dismiss hard-1\n") == "hard-1 leaves temple.\n"
    expect receive("ann") == ""
  })
}

test "a seat is handed over out of turn in a full room, and keeps its place" with scenarios {
  with_server(words: sample_file, turn_seconds: 2, () => {
    gather("temple", ["ann"])
    _ = send("ann", "bot\n")
    gather("temple", ["bob"])
    _ = send("ann", "bot\nstart\n")
    _ = send("bob", "HANDOVER EASY\n")
    screen = receive("ann").strip_prefix(handover_lines("bob", "easy-3")).map(rest => Text(rest))
      else panic("ann wasn't told")
    expect onlooker.read_view(screen).standings.map(each => each.name)
      == ["ann", "easy-1", "easy-3", "easy-2"]
    expect screen.ends_with(move_prompt)
    expect movers_in(send("ann", some_move(screen))) == ["ann", "easy-1", "easy-3", "easy-2"]
  })
}

test "a handover doesn't touch another person's clock" with scenarios {
  with_server(turn_seconds: 3, () => {
    start = start_match("temple", ["ann", "bob", "cy"])
    wait(start.at + 2s - now())
    _ = send("cy", "handover\n")
    expect receive("ann").starts_with(handover_lines("cy", "easy-1"))
    expect mover_on(expect_miss("ann", "ann", start.at + 3s).text) == "bob"
    expect movers_in(send("bob", some_move(receive("bob")))) == ["bob", "easy-1"]
  })
}

test "a handover is refused with the first reason that applies, and changes nothing"
    with scenarios {
  with_server(words: sample_file, turn_seconds: 2, () => {
    arrive("cy")
    for line in ["handover medium\n", "handover easy hard\n"] {
      expect send("cy", line) == "A computer is easy or hard.\n"
    }

    expect send("cy", "handover\n") == "You aren't in a room. Type join.\n"
    gather("temple", ["ann", "bob"])
    expect send("ann", "handover\n") == "No match is on. Type start to begin one.\n"
    expect send("ann", "rooms\n") == "temple: ann, bob\n" and receive("bob") == ""

    _ = send("ann", "start\n")
    _ = receive("bob")
    before = send("ann", "look\n")
    expect send("ann", "handover bob\n") == "A computer is easy or hard.\n"
    expect send("ann", "look\n") == before and receive("bob") == ""
    _ = send("ann", "leave\n")
    expect receive("bob").contains("Only one player is left. bob wins!")
  })
}

test "the last person to hand over is told that the match ends" with scenarios {
  with_server(words: sample_file, turn_seconds: 2, () => {
    gather("temple", ["ann", "bob"])
    _ = send("ann", "bot\nstart\n")
    _ = receive("bob")
    expect send("ann", "handover\n") == handover_lines("ann", "easy-2")
    heard = receive("bob")
    expect heard.starts_with(handover_lines("ann", "easy-2")) and heard.ends_with(move_prompt)

    expect send("bob", "handover hard\n") == closing_lines("bob")
    expect send("bob", "rooms\n").starts_with("No room is waiting")
    expect send("bob", "join\n")
      == "bob joins temple. Here: bob. Waiting for players.\n{bot_advice}"
  })
}

test "a handover by the last person closes the room" with scenarios {
  (first, last) = each(("ann", "bob"), ("bob", "ann"))
  with_server(words: sample_file, turn_seconds: 2, () => {
    _ = start_match("temple", ["ann", "bob"])
    _ = send(first, "handover\n")
    _ = receive(last)
    expect send(last, "handover\n") == closing_lines(last)
    expect send(last, "join\n")
      == "{last} joins temple. Here: {last}. Waiting for players.\n{bot_advice}"
    expect receive(last, 10s) == "" and receive(first) == ""
  })
}

test "players who hand over at once get a computer each, unless nobody stays" with scenarios {
  names = ["ann", "bob", "cy", "di"]
  going = names[..each(3, 4)]
  with_server(() => {
    _ = start_match("temple", names)
    replies = simulate(only: [], () => tasks.map(going, name => send(name, "handover\n")))
    expect going.count(name => replies.any(reply => reply.ends_with(closing_lines(name))))
      == Int(going.has("di"))
    for number in 1..=3 {
      expect going.count(
        name => replies.any(reply => reply.ends_with(handover_lines(name, "easy-{number}")))
      ) == 1
    }

    if going.has("di") {
      expect send("di", "join\n").starts_with("di joins temple. Here: di. Waiting")
    } else {
      heard = receive("di")
      seats = onlooker.read_view(send("di", "look\n")).standings.map(each => each.name)
      expect movers_in(heard) == seats[..3] and heard.ends_with(move_prompt)
    }
  })
}
