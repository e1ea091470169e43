// The limit on each turn, and what comes of running out of time.
import random
import tasks
import server/scenarios { move_clock, wait }
import /src/game
import /src/main { with_server }
import /src/onlooker
import /src/sample { sample_file }
import ./client {
  arrive, expect_miss, gather, move_prompt, mover_on, movers_in, now, receive, send, some_move,
  start_match, timed,
}

fn expect_limit_is_told(seconds: Int) {
  gather("temple", ["ann", "bob"])
  opening = "ann starts the match.\nEach turn has a limit of {seconds} s.\n"
  expect send("ann", "start\n").starts_with(opening) and receive("bob").starts_with(opening)
  expect send("bob", "help\n").contains("Each turn has a limit of {seconds} s, and nothing stops")
}

// Drops a letter that's in the bag on the first pillar that a screen shows.
fn drop_on_pillar(screen: Str) -> Text {
  row = screen.lines().first_where(line => line.contains("###")) else panic("no pillar")
  column = ((row.find('#') else panic("the row has a pillar")) - 3) / 3
  "{some_move(screen)[..6]} {Char(u8('a' + column))}{row[..1]} down\n"
}

// Anything that a player might send, from nothing at all to half of a line.
fn some_typing(screen: Str, edit rng: random.Rng) -> Text {
  move = some_move(screen)
  idle: List<Text> = [
    "",
    "\n",
    "look\n",
    "help\n",
    "rooms\n",
    "start\n",
    "join\n",
    "dance\n",
    "try {move}",
    "drop z a1 up\n",
    "dro",
    "x".repeat(300),
  ]
  match rng.below(40) {
    0 => "\nleave\n"
    1..=12 => "\n{move}"
    else => idle[rng.below(idle.size)]
  }
}

// Has ann move this long after the start. Returns whether the move was made.
fn race_the_clock(room: Str, delay: Duration) -> Bool {
  (ann, bob) = ("{room}ann", "{room}bob")
  start = start_match(room, [ann, bob])
  _ = receive(bob)
  wait(start.at + delay - now())
  (mine, turn) = tasks.all(() => timed(send(ann, some_move(start.text))), () => timed(receive(bob)))

  is_made = turn.text.contains("{ann} drops ")
  for heard in [mine.text, turn.text] {
    expect heard.count("{ann} drops ") == Int(is_made)
    expect heard.count("ran out of time.") == Int(not is_made)
    expect heard.count("Round ") == 1 and heard.contains("Round 1 of 15") and mover_on(heard) == bob
  }

  expect mine.text.ends_with("It isn't your turn.\n") == not is_made
  _ = expect_miss(bob, bob, turn.at + 1s)
  is_made
}

test "players are told that a turn has 120 s, if the host gives no limit" with scenarios {
  with_server(() => expect_limit_is_told(120))
}

test "players are told the limit that the host gives" with scenarios {
  seconds = each(1, 2, 3600)
  with_server(turn_seconds: seconds, () => expect_limit_is_told(seconds))
}

test "a player who stops typing loses their turn after two minutes" with scenarios {
  with_server(() => {
    gather("temple", ["ann", "bob"])
    _ = send("ann", some_move(send("ann", "start\n")))
    wait(2m)
    heard = receive("ann")
    expect heard.starts_with("bob ran out of time.\n") and heard.ends_with(move_prompt)
  })
}

test "a missed turn changes only whose turn it is, and a move after it is refused" with scenarios {
  with_server(turn_seconds: 2, () => {
    start = start_match("temple", ["ann", "bob"])
    before = [start.text, receive("bob")]
    after = [expect_miss("ann", "ann", start.at + 2s).text, receive("bob")]
    for seat in 0..2 {
      first = onlooker.read_view(before[seat].lines()[2..].join("\n"))
      next = after[seat].strip_prefix("ann ran out of time.\n") else panic("they weren't told")
      expect first.round == 1 and onlooker.read_view(next) == game.View { ..first, turn: 1 }
    }

    expect send("ann", some_move(after[0])) == "It isn't your turn.\n"
  })
}

test "a player who's put out stays connected, and may join again" with scenarios {
  with_server(turn_seconds: 2, () => {
    var heard = start_match("temple", ["ann", "bob"])
    for round in 1..=2 {
      moved = timed(send("ann", some_move(heard.text)))
      expect moved.text.contains("Round {round} of 15")
      _ = receive("bob")
      heard = expect_miss("ann", "bob", moved.at + 2s)
    }

    expect heard.text.starts_with("bob ran out of time.\nbob leaves temple.\n")
    expect heard.text.contains("Only one player is left. ann wins!")
    expect receive("bob") == "bob ran out of time.\nbob leaves temple.\n"
    expect send("bob", "look\n") == "You aren't in a room. Type join.\n"
    expect send("bob", "join\n").starts_with("bob joins temple. Here: ann, bob.")
  })
}

test "a player who walks away can't win by it, or keep newcomers out" with scenarios {
  with_server(() => {
    gather("temple", ["ann", "bob"])
    var heard = send("ann", "start\n")
    for _ in 0..2 {
      _ = send("ann", some_move(heard))
      wait(2m)
      heard = receive("ann")
    }

    expect heard.starts_with("bob ran out of time.\nbob leaves temple.\n")
    expect heard.contains("Only one player is left. ann wins!")
    arrive("cy")
    expect send("cy", "join\n").starts_with("cy joins temple. Here: ann, cy.")
  })
}

test "misses that aren't in a row, or in one match, put nobody out" with scenarios {
  with_server(turn_seconds: 2, () => {
    var heard = start_match("temple", ["ann", "bob"])
    for round in 1..=15 {
      moved = timed(send("ann", some_move(heard.text)))
      expect moved.text.contains("Round {round} of 15")
      screen = receive("bob")
      if round is 1 | 3 | 15 {
        heard = expect_miss("ann", "bob", moved.at + 2s)
      } else {
        _ = send("bob", some_move(screen))
        heard = timed(receive("ann"))
      }
    }

    expect heard.text.contains("That was the last round.") and heard.text.contains("|  bob ")
    expect receive("bob") == heard.text

    // Nobody is timed between matches.
    expect receive("ann", 10s) == ""
    next = timed(send("ann", "start\n"))
    expect next.text.ends_with("Waiting for bob.\n")
    missed = expect_miss("ann", "bob", next.at + 2s)
    expect missed.text.contains("|    bob 0\n") and missed.text.ends_with(move_prompt)
  })
}

test "neither a hint nor trying a move wipes a miss" with scenarios {
  with_server(words: sample_file, turn_seconds: 2, () => {
    gather("temple", ["ann"])
    start = timed(send("ann", "bot hard\nstart\n"))
    missed = expect_miss("ann", "ann", start.at + 2s)
    expect movers_in(missed.text) == ["hard-1"]
    expect missed.text.contains("Round 2 of 15") and missed.text.ends_with(move_prompt)

    expect send("ann", "hint\n").starts_with("Try ")
    expect send("ann", "try {some_move(missed.text)}").ends_with("Nothing has moved.\n")
    expect expect_miss("ann", "ann", missed.at + 2s).text
      == "ann ran out of time.\nann leaves temple.\n"
    expect send("ann", "hint\n") == "You aren't in a room. Type join.\n"
  })
}

test "nothing that a player types, short of a move, holds their clock" with scenarios {
  with_server(turn_seconds: 2, () => {
    start = start_match("temple", ["ann", "bob"])
    for (line, answer) in [
      (Text("look\n"), move_prompt),
      ("try {some_move(start.text)}", "Nothing has moved.\n"),
      (drop_on_pillar(start.text), "That square isn't empty.\n"),
    ] {
      wait(350ms)
      expect send("ann", line).ends_with(answer)
    }

    missed = expect_miss("ann", "ann", start.at + 2s)
    _ = send("bob", "x".repeat(300))
    _ = expect_miss("ann", "bob", missed.at + 2s)
  })
}

test "a player who isn't reading doesn't hold their clock" with scenarios {
  with_server(turn_seconds: 2, () => {
    start = start_match("temple", ["ann", "bob"])
    moved = timed(send("ann", some_move(start.text)))

    // The replies are far more than the network holds, and bob stops reading them at once.
    _ = send("bob", "help\n".repeat(5000), 1ms)
    _ = expect_miss("ann", "bob", moved.at + 2s)
  })
}

test "a player's leaving starts a new clock only if it was their turn" with scenarios {
  (leaver, late) = each(("cy", "ann"), ("ann", "bob"))
  with_server(turn_seconds: 4, () => {
    start = start_match("temple", ["ann", "bob", "cy"])
    for name in ["bob", "cy"] { _ = receive(name) }
    wait(start.at + 2s - now())
    left = timed(send(leaver, "leave\n"))
    expect receive("bob").starts_with("{leaver} leaves temple.\n")
    _ = expect_miss("bob", late, (if leaver == "ann" { left.at } else { start.at }) + 4s)
  })
}

test "a room's clock doesn't outlive it, and a guest who waits isn't timed" with scenarios {
  with_server(turn_seconds: 4, () => {
    gather("temple", ["cy"])
    first = start_match("crypt", ["ann", "bob"])
    wait(first.at + 2s - now())
    for line in ["leave\n", "join crypt\n"] {
      for name in ["ann", "bob"] { _ = send(name, line) }
    }

    second = timed(send("ann", "start\n"))
    expect second.text.ends_with(move_prompt) and second.at < first.at + 4s
    _ = expect_miss("ann", "ann", second.at + 4s)
    expect receive("cy", 10s) == ""
  })
}

test "setting the date doesn't change how long a turn is" with scenarios {
  shift = each(1h, -1h)
  with_server(turn_seconds: 2, () => {
    _ = start_match("temple", ["ann", "bob"])
    move_clock(shift)
    expect receive("ann", 1800ms) == ""
    expect receive("ann").starts_with("ann ran out of time.\n")
  })
}

test "a move that comes just as time runs out is either made or missed" with scenarios {
  with_server(turn_seconds: 1, () => {
    made = tasks.map_index(41, i => race_the_clock("r{i}", 900ms + i * 3ms))
    expect made.has(true) and made.has(false)
  })
}

// This goes only by what ann is told. She moves at once, and the others type whatever they like.
test "whatever is typed, a turn ends once, and runs out just when its time is up" (seed: u32)
    with scenarios {
  with_server(() => {
    var rng = random.new(seed)
    rivals = ["bob", "cy", "di"][..1 + rng.below(3)]
    gather("temple", ["ann"] + rivals)
    start = timed(send("ann", "start\n"))
    var screen = start.text, began = start.at
    while not screen.contains("Type start for another match") {
      mover = mover_on(screen)
      patience = Duration.from_ms(200 + rng.below(70_000))
      typist = if rivals.has(mover) and rng.below(2) == 0 {
        mover
      } else {
        rivals[rng.below(rivals.size)]
      }

      typing = some_typing(screen, edit rng)
      heard = if mover == "ann" {
        timed(send("ann", some_move(screen), patience))
      } else {
        tasks.all(() => timed(receive("ann", patience)), () => send(typist, typing, 10ms)).0
      }

      for line in heard.text.lines() {
        expect heard.at - began <= 121s
        match line.words().list() {
          [name, "ran", "out", "of", "time."] => {
            expect name == mover_on(screen) and heard.at - began >= 120s
            began = heard.at
          }
          [name, "drops", ..] => {
            expect name == mover_on(screen)
            began = heard.at
          }
          [name, "leaves", _] if name == mover_on(screen) => began = heard.at
          else => {}
        }

        screen.add("{line}\n")
      }

      // The turn passes only in one of those three ways.
      expect began == heard.at or screen.contains("another match") or mover_on(screen) == mover
      expect heard.at - began <= 121s
    }
  })
}
