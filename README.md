# The Tilting Letter Floor

This is a server for a word game that two to four players share, whether they're people or computers. Each turn tips the whole board, and slides every loose letter toward somebody's secret word. Players reach it over TCP, with any line-by-line client such as netcat or telnet.

## Your first match
Build the server in this folder, and start it with the sample word list.

    stet build
    tmp/main --listen 127.0.0.1:7000 --words words.txt

Once it says `listening on 127.0.0.1:7000`, connect from another terminal.

    nc 127.0.0.1 7000

If you have no netcat, `bash -c 'exec 3<>/dev/tcp/127.0.0.1/7000; cat <&3 & cat >&3'` will do. In the session below, you type the five lines that begin with `»`, without that mark.

    Welcome to the Tilting Letter Floor. What's your name?
    » ann
    Hello, ann. Type join to find a match, or help for the rules.
    » join
    ann joins temple. Here: ann. Waiting for players.
    Type bot to add a computer player.
    » bot
    easy-1 joins temple. Here: ann, easy-1. Type start to play.
    » start
    ann starts the match.
    Each turn has a limit of 120 s.
        a  b  c  d  e  f  g
      +---------------------+
    1 | .  .  V  .  .  .  . |  Round 1 of 15
    2 | .  .  .  .  .  I  . |  > ann 0
    3 | .  .  .  .  G ### L |    easy-1 0
    4 | . ### .  .  .  R  . |
    5 | . ###### .  T  .  A |
    6 | .  .  . ### .  T  . |
    7 | I  .  .  .  A  .  . |
      +---------------------+
    Bag: A:11 C:2 D:1 E:11 G:1 H:2 I:4 J:1 L:7 M:1 N:2 O:3 P:2
         R:4 S:5 T:7 Y:1
    Your targets: TAP (3)  MAT (3)  PACE (6)  OCEAN (10)
    Your turn: drop LETTER SQUARE TILT, or wedge SQUARE TILT.
    » drop E b1 down

    ann drops E on b1 and tilts the floor down.
        a  b  c  d  e  f  g
      +---------------------+
    1 | .  .  .  .  .  .  . |  Round 1 of 15
    2 | .  .  .  .  .  I  . |    ann 0
    3 | .  E  .  .  . ### . |  > easy-1 0
    4 | . ### V  .  .  .  . |
    5 | . ###### .  G  .  . |
    6 | .  .  . ### T  R  L |
    7 | I  .  .  .  A  T  A |
      +---------------------+
    Bag: A:11 C:2 D:1 E:10 G:1 H:2 I:4 J:1 L:7 M:1 N:2 O:3 P:2
         R:4 S:5 T:7 Y:1
    Your targets: TAP (3)  MAT (3)  PACE (6)  OCEAN (10)
    Waiting for easy-1.

The computer then moves, and it's your turn again. Type `hint` if you'd like a move to try, and `quit` when you're done.

The pillars, the tiles, the bag and your targets are laid out by chance, so yours will differ, and so will what the tilt does and how the computer replies. The square b1 always starts empty. In the rare match whose bag has no E, drop another of its letters.

To play with friends, have each of them connect, give a name and type `join`. That enters the room `temple`, so if it's full or playing, name another, as in `join crypt`. Once two to four are in a room, any of them types `start`.

## Playing
        a  b  c  d  e  f  g
      +---------------------+
    1 | .  C  . [A] .  .  . |  Round 4 of 15
    2 | .  . ### .  .  .  . |  > ann 3
    3 | .  .  .  .  E  .  . |    bob 0

On your turn, drop any letter from the shared bag on an empty square, or wedge a loose tile, and then tilt. Loose tiles slide until they meet a wall, a pillar `###`, a wedged tile `[A]` or each other. Above, `drop T g1 left` would send the C to a1 and stop the T against the A.

You hold four secret targets. Every target that reads across or down after a tilt scores for its holder, whoever tilted. Its tiles then leave the match, and its holder is dealt another. Words of 3 to 7 letters score 3, 6, 10, 15 and 21 points, and the highest score after 15 rounds wins. A match ends sooner if the floor is full, the bag is empty, nobody has a target left or only one player remains.

| Type | To |
|-|-|
| `drop E c3 left` | drop an E on c3, and tilt `left`, `right`, `up` or `down` (or `l`, `r`, `u`, `d`) |
| `wedge c3 up` | fix the tile on c3 in place, and tilt |
| `try drop E c3 left` | see what a move would do, without making it |
| `hint` | get the move that a hard computer would make for you, if all the other players are computers |
| `look` | draw the floor again |
| `rooms`, `join crypt`, `start`, `leave` | list the rooms with a free seat, join or open one, start its match, or leave it |
| `bot easy`, `bot hard` | seat a computer in your room, between matches (`bot` alone is easy) |
| `dismiss easy-1` | remove that computer, between matches |
| `handover easy`, `handover hard` | leave during a match, and have a computer play on in your seat (`handover` alone is easy) |
| `help`, `quit` | read the rules, or hang up |

A computer takes one of a room's four seats. It plays by the same rules as you, sees only its own targets, and moves within a second. It always takes the most points that it can get on a move. When it can get none, an easy one moves at random, and a hard one works toward its words, if it has any. Computers stay for the next match, and go when the room's last person does.

If you have to go during a match, type `handover`, on your turn or not. You leave the room and stay connected, and a computer gets your place in the order, your score, your targets and your remaining turns. From then on it's a computer like any other, and you can't take the seat back. If you were the room's last person, the match ends and the room closes instead. No other way of going seats a computer.

### What to watch out for
- Leaving or hanging up gives up the match and your score, and you can't rejoin it.
- Nothing stops your clock. If it runs out, you miss that turn, which counts as one of your 15. Miss two of your turns in a row, and you're put out of the room, as if you had typed `leave`.
- A move that arrives after your time ran out is played if it's your turn again, on a floor that may have changed. Against computers, that can be within a second.
- A wedge can leave you a target that can never score, such as TIN when the only T is wedged on g6. It isn't replaced, since the tiles still have its letters.
- If there's no word left to deal you, your hand shrinks. With no targets at all you still take your turns and can win, and nobody else is told.

NOTES.md has the finer rules.

## Hosting
Give `--listen` an address that your players can reach. Each turn has a limit of 120 seconds. For another, add `--turn-seconds N`, with a whole number from 1 to 3600.

The server is meant for people who trust each other. There are no passwords, and nothing limits joining and leaving, so a stranger can flood a waiting room with the news of it. A restart loses every match.

The word list has one word on each line, in either case. It needs at least 16 different words of 3 to 7 letters, A to Z, and other lines are skipped. words.txt has about 300.

Give at least 60 words each of 3, 4 and 5 letters. A short list keeps few secrets, since players can guess each other's targets, and players can run out of them. A lopsided list makes hands uneven: a length that's scarce goes to the earlier seats, and the others get whatever is nearest. Words of 6 and 7 letters hardly ever score, so one is dealt only when no word of 3 to 5 letters can be.

A computer's move or a hint takes a few milliseconds, on a thread other than the one that serves guests. Four cores keep every move within a second while some 400 rooms wait for a computer at once. Beyond that, computers are late, but never lose their turns.

## What's proved
`stet prove` proves these things about one match and its room. The *deck* is the words that are yet to be dealt.

- **Tiles.** A tilt slides every loose tile as far as it can go, and never past another tile, a pillar or a wedge. A move takes from the bag only the tile that it drops, and no tile is lost or made. Each player then scores exactly those of their targets that read, all judged on the same floor, and just those words' tiles are removed.
- **Targets.** Nobody holds a target that the tiles in the bag and on the floor can't spell. A target leaves its hand exactly when it scores or can't be spelled any more. A hand never grows, and starts short or shrinks only if the deck has nothing that could be dealt. No word is dealt twice in a match, or while it reads on the floor, and no word of 6 or 7 letters is dealt while the deck keeps one of 3 to 5 that could be.
- **Secrets.** What a room writes for you gives away nothing of the deck or of other players' targets, except which words score, which words you're dealt, and whether nobody has a target left. That leaves out what you might guess from the opening floor and bag, from the moves that people and computers choose, or from timing.
- **Turns.** A move is accepted exactly when the match is on, it's that player's turn and the move is legal. The turn then passes, and a refused move changes nothing. The player whose turn it is always has a move. A match ends exactly when no person is left, or for one of the reasons under "Playing", and its winners are those with the highest score.
- **The clock.** A room has a clock exactly while it's a person's turn, and starts it afresh for each such turn. Given the time and the limit, it ends a turn for time only when the turn has lasted that long. A miss passes the turn, and leaves the floor, the bag, the deck, the scores and the hands as they were. It stands against that player alone, until they move or the match ends.
- **Rooms.** A room has at most four members, and unless it's empty, one of them is a person. A guest or a computer is seated, in last place, exactly when it has a free seat and no match. A match starts exactly when none is on and there are at least two members. When it ends, the first of those who are left goes last. Only a computer can be dismissed, and only between matches. No guest can have a computer's name.
- **Going.** When someone leaves, the floor, the bag and the deck stay as they were. The others keep their order, scores and targets, and gain or lose no turn unless the match ends. A handover is accepted exactly when a match is on. If another person stays, all that changes in the match is that one seat gets an unused computer's name, of the level that was asked for. Neither way of going touches another person's running clock, unless the match ends.
- **Computers.** A computer's move, and a hint, are the same whatever the other players hold and whatever is in the deck. A room makes a computer's move exactly when it's that computer's turn and nothing that it can see has changed since it chose. The move is legal, and no other would have scored it more. A room agrees to a hint exactly when it's that player's turn and all the others are computers.
- **Panics.** A room's own code can't panic when a member starts a match, moves, leaves, hands over, looks, tries a move, asks for a hint or runs out of time. Nor can a computer's choice of move.

Some things that the proofs assume are checked on every call instead. A guest who leaves a room, hands over, looks, tries a move or asks for a hint has to be one of its members, and one who joins has to be a person who isn't. A room where a computer is seated can't be empty, and the word list has to be long enough.

## What's only tested
`stet test --scripts` runs the tests, which are all that covers these things.

- **The server around the rooms.** It reads the options, the word list and commands, knows which room each guest is in, gives that room the command and keeps its changes. It sends each message to the right connection, takes an empty room off the list, and copes with players who act at once or hang up.
- **Setting up and scoring.** That covers laying out and shuffling a match, what a word is worth, and the length of each new target, beyond short words coming first.
- **Keeping time.** The server gives each room the right time and limit, calls time within a second, and puts a player out for a second miss in a row.
- **How computers play.** Each is asked for its move within a second, and plays at the level in its name. `bot` seats the level that you asked for, each computer gets the right number, and a hint is hard's move. Hard plays well, and a computer with no targets varies its moves.
- **What players read.** That covers drawing, what `try` shows, advice, the order of refusals, and announcing a miss, a handover, and a match's reason for ending and its winners. It also covers refusing an unknown level, or a guest who's in no room.

Besides trying examples, the tests have crowds of guests act at random, time every turn of whole matches, and check a computer's choice against every move that could be typed. The scripts run the built server. test/crowd.py plays 50 matches at once with a list of half a million lines, and test/clock.py races a move against the real clock in 200 rooms. test/computers.py follows hints through 200 matches against easy, and times 25 rooms of hard computers beside a flood of hints.

## Where things are
In src/, the rules are in lane, floor, reading, move, dealing, setup and game, which use no ports. game_rules names each rule of a turn. screen draws, and command parses. computer has the levels and names, and strategy picks a move from one player's view. room keeps a match private, and writes what each member is told of it.

hall is the state that connections share, with parts for its rooms, matches, clock and computers. talk serves one connection, timekeeper ends the turns whose time is up, and thinker makes the computers' moves.

game_secrecy and room_secrecy prove that targets stay secret, and src/proofs/ has the lemmas about a tilt.

Each module's tests are beside it, and sample, sketch, onlooker and test_player have the helpers that they share. The tests in src/scenes/ play against the whole server on a simulated network. The scripts in test/ share harness.py.
