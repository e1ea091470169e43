# The Tilting Letter Floor

A word game for two to four players, served over TCP to any line-by-line client. Each turn tips the whole board, and slides every loose letter toward somebody's secret word.

## Running it
    stet build
    tmp/main --listen 127.0.0.1:7000 --words words.txt

The word list has one word on each line, in either case. It needs at least 16 different words of 3 to 7 letters, A to Z, and other lines are skipped. words.txt has about 300.

Each player connects to that address with a client such as netcat or telnet, and types a name and then `join`. Once two to four are in a room, any of them types `start`.

## Playing
        a  b  c  d  e  f  g
      +---------------------+
    1 | .  C  . [A] .  .  . |  Round 4 of 15
    2 | .  . ### .  .  .  . |  > ann 3
    3 | .  .  .  .  E  .  . |    bob 0

On your turn, drop any letter from the shared bag on an empty square, or wedge a loose tile, and then tilt. Loose tiles slide until they meet a wall, a pillar `###`, a wedged tile `[A]` or each other. Above, `drop T g1 left` would send the C to a1 and stop the T against the A.

You hold four secret targets. Every target that reads across or down after a tilt scores for its holder, whoever tilted. Its tiles then leave the match, and its holder is dealt another. Words of 3 to 7 letters score 3, 6, 10, 15 and 21 points, and the highest score after 15 rounds wins.

| Type | To |
|-|-|
| `drop E c3 left` | drop an E on c3, and tilt `left`, `right`, `up` or `down` (or `l`, `r`, `u`, `d`) |
| `wedge c3 up` | fix the tile on c3 in place, and tilt |
| `try drop E c3 left` | see what a move would do, without making it |
| `look` | draw the floor again |
| `rooms`, `join crypt`, `start`, `leave` | list the rooms with a free seat, join or open one, start its match, or leave it |
| `help`, `quit` | read the rules, or hang up |

NOTES.md has the finer rules.

## What's proved
- A tilt keeps the tiles and pillars of each row or column in order, leaves pillars and wedges where they are, and slides every loose tile as far as it can go. Which squares it slides along for each direction is only tested.
- After a tilt, each player scores exactly those of their targets that read across or down, all judged on the same floor. Just those words' tiles are removed. What a word is worth is only tested.
- A move changes one square before the tilt, and takes from the bag only the tile that it drops.
- Nobody ever holds a target that the tiles in the bag and on the floor can't spell.
- A move is accepted exactly when the match is on, it's that player's turn and the move is legal. The turn then goes to the next player, and a refused move changes nothing.
- Until a match ends, the player whose turn it is has a target, a tile to drop and a square for it. When someone leaves, the others keep their order, scores and targets.
- The view that a player's screen is drawn from doesn't depend on the deck or on other players' targets. Sending each screen to the right player is only tested.

## What's only tested
Reading the word list and commands, laying out a match, which word is dealt next, when a match ends and who wins, drawing, rooms, and players who act at once or hang up. test/crowd.py plays 50 matches at once on the built server, with a list of half a million lines.

## Where things are
In src/, the rules are lane, floor, reading, move, dealing, setup and game, and they use no ports. screen draws, and command parses. hall, with its parts rooms and matches, is the state that connections share, and talk serves one connection.
