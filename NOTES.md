# Notes

## Open questions about the spec
None.

## Rules that must always hold
1. A tilt slides every loose tile as far as it can go, and never past another tile, a pillar or a wedge.
2. If my target reads across or down after a tilt, I score it, whoever tilted and whatever other word shares its tiles. I score in no other way.
3. A tile leaves the floor only as part of a word that scored, and no tile comes from nowhere.
4. I never hold a target that the match's tiles can't spell.
5. Nobody else sees my target until it scores.
6. Nobody moves out of turn, and a move that's refused costs me nothing.
7. While a match is on, it's somebody's turn and they have a move, even after someone leaves. Nobody's leaving changes the floor, or gives anyone else an extra turn.
8. No turn lasts more than a second past the limit, and nobody loses a turn before their time is up.
9. Each turn ends once, by a move, a miss or leaving, even when a move arrives just as time runs out.
10. A missed turn leaves the floor, the bag, every score and every hand as they were, and shows nobody a target of another's.
11. A computer doesn't cheat. Its moves, and hints, depend on nothing that a person in that seat couldn't see: never on another's targets, or on words yet to be dealt.
12. A computer moves only on its own turn, exactly once, and legally. It never passes up the most points that it could score on that move.
13. No room or match is ever left with only computers in it.
14. A handover changes who sits in one seat, and nothing else in the match: not the floor, the bag, the words yet to be dealt, any seat's score or targets, the round, or which seat moves next. If it's by the last person, rule 13 comes first.
15. A refused handover changes nothing.
16. A match never ends for lack of targets while any player has one.
17. Nothing tells me that another player has no targets, until nobody has one.
18. I'm never dealt a word of 6 or 7 letters while one of 3 to 5 could be dealt.

## Other rules
These are the ones that neither SPEC.md nor README.md gives.

**Tiles and targets**
- The floor is 7 by 7. It starts with 5 pillars, none on an edge, and 10 loose tiles, none side by side.
- A match's tiles are the letters of 20 words picked from the list. Its deck has up to 60 words of each length.
- A first hand has words of 3, 3, 4 and 5 letters, and a replacement is as long as the word it replaces. Within what rule 18 allows, the nearest length is dealt if the deck has no such word, and of two that are as near, the first in the deck.
- To spell a word, the tiles need each letter as many times as it has it. A target that they can no longer spell is replaced, and only its holder is told.
- There's no limit on wedges. A wedged tile counts in words, and stays until one claims it.
- A tilt may move nothing. A word counts only after the tilt, and tiles don't slide into the gap that it leaves until the next one.
- Words read left to right or top to bottom only, and CAT reads inside SCATS. A target that reads in two places scores once, and loses the tiles of both.
- Players may work out a target from what's public. Nobody else holds your words, or one that reads after a tilt and doesn't score, and on a short list the open bag hints at the targets.
- A player with no targets reads "Your targets: none". Their clock and every command work as usual, and a computer with none moves as easy does.

**Turns and endings**
- Players move in the order that they joined, until the end of a match rotates it.
- A match ends at once, even partway through a round. It gives the first of these reasons that applies: one player is left, the last round is over, nobody has a target, the bag is empty or the floor is full. Players who tie share the win.
- A move counts until the server has called time, about 50 ms after the limit, which allows for sending the player's screen.
- A second miss in a row takes the place of that turn, so it gives up the player's score even in the last round. They stay connected, and may join again.

**Computers**
- A computer's name is its level, a hyphen and the lowest number that gives a name unused in that room.
- With words.txt and two players, hard beats easy in at least two matches out of three, and averages at least 12 points.
- At a handover, the room and the one who goes read "ann hands the seat to hard-1." and "ann leaves temple." Only those who stay then get their screens. For the room's last person, the first line is "No other person is here, so the match ends."

**Commands and connections**
- Names of guests and rooms are 1 to 16 letters or digits, in any case, and may be commands such as `quit`. The number of rooms isn't limited, but `rooms` lists at most 20.
- `try` works out of turn too, and shows only the player's own words. Like `hint`, it changes nothing and is shown to nobody else.
- One full stop directly after a move's direction is ignored, in `drop`, `wedge` and `try`, so a hint can be pasted. It's ignored nowhere else.
- A mistyped command gets advice. A guest who's turned away from a room is told how to open another, and one who's alone is told of `bot` when they join, and when they type `start`.
- `bot`, `dismiss`, `handover` and `hint` are refused with the first reason that applies: a level other than easy or hard, being outside a room, and a match being on (for the first two) or not (for the others). After those come a full room for `bot`, a name that's no computer's there for `dismiss`, and for `hint`, another person in the match and then its not being your turn.
- A line of over 256 bytes is skipped, and that guest's messages are held until it ends, even one that says that their time ran out. Before a name is given, such a line or a minute's silence ends the connection.
- A guest with more than 64 KB waiting to be sent is disconnected.
