# The Tilting Letter Floor

A word game for two to four players, served over TCP to any line-by-line client. Each turn tips the whole board, and slides every loose letter toward somebody's secret word.

## Running it
    stet build
    tmp/main --listen 127.0.0.1:7000 --words words.txt

The word list has one word on each line, in either case. It needs at least 16 different words of 3 to 7 letters, A to Z, and other lines are skipped. words.txt has about 300.

Give at least 60 words each of 3, 4 and 5 letters. A short list keeps few secrets, since players can guess each other's targets, and players can run out of them. A lopsided list makes hands uneven: a length that's scarce goes to the earlier seats, and the others get whatever is nearest. Words of 6 and 7 letters hardly ever score, so one is dealt only when no word of 3 to 5 letters can be.

There are no passwords, and nothing limits joining and leaving. The server is meant for people who trust each other.

A computer's move or a hint takes a few milliseconds, on a thread other than the one that serves guests. Four cores keep every move within a second while some 400 rooms wait for a computer at once. Beyond that, computers are late, but never lose their turns.

Each turn has a limit of 120 seconds. For another, add `--turn-seconds N`, with a whole number from 1 to 3600.

Each player connects to that address with a client such as netcat or telnet, and types a name and then `join`. That enters the room `temple`, so if it's full or playing, name another, as in `join crypt`. Once two to four are in a room, any of them types `start`. Someone who's alone can type `bot` first, to play against a computer.

## Playing
        a  b  c  d  e  f  g
      +---------------------+
    1 | .  C  . [A] .  .  . |  Round 4 of 15
    2 | .  . ### .  .  .  . |  > ann 3
    3 | .  .  .  .  E  .  . |    bob 0

On your turn, drop any letter from the shared bag on an empty square, or wedge a loose tile, and then tilt. Loose tiles slide until they meet a wall, a pillar `###`, a wedged tile `[A]` or each other. Above, `drop T g1 left` would send the C to a1 and stop the T against the A.

You hold four secret targets. Every target that reads across or down after a tilt scores for its holder, whoever tilted. Its tiles then leave the match, and its holder is dealt another. Words of 3 to 7 letters score 3, 6, 10, 15 and 21 points, and the highest score after 15 rounds wins. A match ends sooner if the floor is full, the bag is empty, nobody has a target left or only one player remains.

If there's no word left to deal you, your hand shrinks. With no targets at all you still take your turns and can win, and nobody else is told.

A wedge can leave you a target that can never score, such as TIN when the only T is wedged on g6. It isn't replaced, since the tiles still have its letters.

If your time runs out, you miss that turn. It counts as one of your 15, and nothing is dropped, tilted, scored or dealt. Miss two of your turns in a row, and you're put out of the room, as if you had typed `leave`. A move that arrives after your time ran out is played if it's your turn again, on a floor that may have changed. Against computers, that can be within a second.

| Type | To |
|-|-|
| `drop E c3 left` | drop an E on c3, and tilt `left`, `right`, `up` or `down` (or `l`, `r`, `u`, `d`) |
| `wedge c3 up` | fix the tile on c3 in place, and tilt |
| `try drop E c3 left` | see what a move would do, without making it |
| `hint` | get the move that a hard computer would make for you, if all the other players are computers |
| `look` | draw the floor again |
| `rooms`, `join crypt`, `start`, `leave` | list the rooms with a free seat, join or open one, start its match, or leave it |
| `bot easy`, `bot hard` | seat a computer in your room, between matches (`bot` alone is easy) |
| `dismiss easy-1` | remove that computer, between matches |
| `handover easy`, `handover hard` | leave during a match, and have a computer play on in your seat (`handover` alone is easy) |
| `help`, `quit` | read the rules, or hang up |

Anyone in a room can seat a computer, which takes one of its four seats and is named easy-1, easy-2, hard-1 and so on. It plays by the same rules as you, sees only its own targets, and moves within a second. It always takes the most points that it can get on a move. When it can get none, an easy one moves at random, and a hard one works toward its words, if it has any. Computers stay for the next match, and go when the room's last person does.

If you have to go during a match, type `handover`, on your turn or not. You leave the room and stay connected, and a computer gets your place in the order, your score, your targets and your remaining turns. From then on it's a computer like any other, and you can't take the seat back. If you were the room's last person, you're told that the match ends, and the room closes, since computers never play by themselves. No other way of going seats a computer.

NOTES.md has the finer rules, and REVIEWS.md has what reviewers found.

## What's proved
The proofs are about one match and its room. The server around them is only tested: that it gives the room the command that you typed, keeps the room's changes, and sends each message to the right connection. The *deck* below is the words that are yet to be dealt.

**Tiles**
- A tilt slides every loose tile as far as it can go toward the edge that's named. It keeps the tiles and pillars of each row or column in order, and leaves pillars and wedges where they are.
- A move changes one square before the tilt, and takes from the bag only the tile that it drops. Neither that nor the tilt loses a tile or makes one.
- After a tilt, each player scores exactly those of their targets that read across or down, all judged on the same floor. Just those words' tiles are removed. What a word is worth is only tested.

**Targets**
- Nobody ever holds a target that the tiles in the bag and on the floor can't spell.
- A target leaves its hand exactly when it scores or can't be spelled any more. A hand has four places and never grows. It starts short, or loses a place, only if the deck has nothing that could be dealt at that moment.
- No word is dealt twice in a match, or while it reads on the floor.
- Nobody is dealt a word of 6 or 7 letters while the deck keeps one of 3 to 5 that could be dealt. Beyond that, the length of each new target is only tested.
- What a room writes for you gives away nothing of the deck or of other players' targets, except which words score, which words you're dealt, and whether nobody has a target left. So it doesn't tell you that another player has none while anyone has one. That covers its screens, reports, refusals and result, and `look`, `try` and `hint`. It leaves out what you might guess from the opening floor and bag, from the moves that people and computers choose, or from timing.

**Turns**
- A move is accepted exactly when the match is on, it's that player's turn and the move is legal. The turn then goes to the next player, and a refused move changes nothing.
- Until a match ends, somebody has a target, and the player whose turn it is has a tile to drop and a square for it.
- When someone leaves, the floor, the bag and the deck stay as they were. The others keep their order, scores and targets, and none of them gains or loses a turn unless the match ends.
- A match ends exactly when only one player is left, no person is left, everyone has had all their turns, nobody has a target, the bag is empty or the floor is full. The winners are those with the highest score. Announcing the reason and the winners is only tested.

**The clock**
- A room has a clock exactly while it's a person's turn, so a computer never runs out of time. A person's clock starts afresh when the turn comes to them because the match starts, a move is accepted, a turn is missed or the player whose turn it is leaves. A refused move, a `join` or another player's leaving doesn't touch it.
- Given the time and the limit, a room says that a player has run out of time exactly when it's their turn and it has lasted that long. Giving it the right time and limit, and asking within a second, are only tested.
- A missed turn counts as one of that player's turns and passes to the next player. The floor, the bag, the deck, every score and every hand stay as they were.
- A miss is recorded against that player alone, and stays until they move. Each match starts with none. Putting a player out for a second miss in a row, and announcing that time ran out, are only tested.

**Rooms**
- A room has at most four members, all different. While a match is on they're its players, in the same order, and each has a message written for them at every move. When it ends, the first of those who are left goes last.
- A room lets a guest join exactly when it has a free seat and no match, and starts a match exactly when it has none and at least two members. Asking to join never starts, changes or ends a match.
- A room's own code can't panic when a member starts a match, moves, leaves, hands over, looks, tries a move, asks for a hint or runs out of time, and nor can a computer's choice of move. That leaves out laying out the match, and the code that calls a room.

**Computers**
- A computer's move, and a hint, are the same whatever the other players hold and whatever is in the deck.
- A room makes a computer's move exactly when it's that computer's turn, and nothing that it can see has changed since it chose the move. Otherwise the room stays as it is. The move is legal, no other would have scored it more, and the match goes on as after a person's move. That each computer is asked for its move within a second, and plays at the level in its name, is only tested.
- A room that has any members has a person. When the last one leaves or hands over, its computers and its match go too. Taking the empty room off the list is only tested.
- A computer is seated exactly when the room has a free seat and no match. It goes last, under an unused name. That the name has the level that you asked for, and the right number, is only tested.
- No guest can have a computer's name. Only a computer can be dismissed, and only between matches.
- A room agrees to a hint exactly when it's that player's turn and all the others are computers. That the hint is hard's move is only tested.

**Handing over**
- A room agrees to a handover exactly when a match is on, and is unchanged if it refuses. Refusing an unknown level, or a guest who's in no room, is only tested.
- If another person stays, the match goes on, and all that changes in it is the name on that player's seat. The floor, the bag, the deck, every score and hand, the round and the seat that moves next stay as they were. The new name is a computer's, has the level that was asked for, and wasn't in use in that room.
- The room names a successor exactly when another person stays, and that computer then has a seat.
- If it was that player's turn, their clock stops. Another person's runs on.
- The one who goes is no longer a member, and the room writes a screen for just those who stay. The two lines that announce it, or that tell the last person that the match ends, are only tested.

## What's checked at run time
That a guest who leaves a room, hands over, looks, tries a move or asks for a hint is one of its members, that one who joins is a person and isn't, that a room where a computer is seated isn't empty, and that the word list is long enough.

## What's only tested
Reading the options, the word list and commands, laying out and shuffling a match, drawing, what `try` shows, which room each guest is in, the advice that guests are given and the order of refusals, how well hard plays, that a computer with no targets varies its moves, delivering messages, and players who act at once or hang up. src/hall.tests has six guests act at random and checks what each of them hears, and plays two matches side by side that differ only in one hand. test/crowd.py plays 50 matches at once on the built server, with a list of half a million lines. src/scenes/clock.tests times every turn of matches in which players type anything or nothing, and test/clock.py races a move against the real clock in 200 rooms at once. src/strategy.tests checks a computer's choice against every move that could be typed, and src/hall.tests has its choices arrive late and out of order, while guests leave and hand over. test/computers.py follows hints through 200 matches against easy, winning about 185 with 18 points on average, and times 25 rooms of hard computers beside a flood of hints.

## Where things are
In src/, the rules are lane, floor, reading, move, dealing, setup and game, and they use no ports. screen draws, and command parses. computer has the levels and names, and strategy picks a move from one player's view. room keeps a match private, and writes what each member is told of it. hall is the state that connections share, talk serves one connection, timekeeper ends the turns whose time is up, and thinker makes the computers' moves.

game_secrecy and room_secrecy prove that targets stay secret, from computers too, and src/proofs/ has the lemmas about a tilt.
