# Notes

## Open questions about the spec
None.

## Rules that must always hold
1. A tilt slides every loose tile as far as it can go, and never past another tile, a pillar or a wedge.
2. If my target reads across or down after a tilt, I score it, whoever tilted and whatever other word shares its tiles. I score in no other way.
3. A tile leaves the floor only as part of a word that scored, and no tile comes from nowhere.
4. I never hold a target that the match's tiles can't spell.
5. Nobody else sees my target until it scores.
6. Nobody moves out of turn, and a move that's refused costs me nothing.
7. While a match is on, it's somebody's turn and they have a move, even after someone leaves. Nobody's leaving changes the floor, or gives anyone else an extra turn.
8. No turn lasts more than a second past the limit, and nobody loses a turn before their time is up.
9. Each turn ends once, by a move, a miss or leaving, even when a move arrives just as time runs out.
10. A missed turn leaves the floor, the bag, every score and every hand as they were, and shows nobody a target of another's.
11. A computer doesn't cheat. Its moves, and hints, depend on nothing that a person in that seat couldn't see: never on another's targets, or on words yet to be dealt.
12. A computer moves only on its own turn, exactly once, and legally. It never passes up the most points that it could score on that move.
13. No room or match is ever left with only computers in it.
14. A handover changes who sits in one seat, and nothing else in the match: not the floor, the bag, the words yet to be dealt, any seat's score or targets, the round, or which seat moves next. If it's by the last person, rule 13 comes first.
15. A refused handover changes nothing.
16. A match never ends for lack of targets while any player has one.
17. Nothing tells me that another player has no targets, until nobody has one.
18. I'm never dealt a word of 6 or 7 letters while one of 3 to 5 could be dealt.

## Other rules
- The floor is 7 by 7. It starts with 5 pillars, none on an edge, and 10 loose tiles, none side by side.
- A match's tiles are the letters of 20 words picked from the list. Its targets come from a deck of up to 60 words of each length.
- A first hand has words of 3, 3, 4 and 5 letters, and a replacement is as long as the word it replaces. Where the deck has no such word, the nearest length is dealt, and of two that are as near, the first in the deck. But words of 3 to 5 letters always come before those of 6 or 7, even to replace a long word.
- No word is dealt twice in a match, or while it already reads on the floor.
- A target that the tiles can no longer spell is replaced, and only its holder is told. If nothing can be dealt, the hand shrinks for the rest of the match.
- There's no limit on wedges. A wedged tile counts in words, and stays until one claims it.
- A tilt may move nothing. A word counts only after the tilt, and tiles don't slide into the gap that it leaves until the next one.
- A target that reads in two places scores once, and loses the tiles of both.
- A player with no targets reads "Your targets: none", and their hand stays empty. They keep their seat, score and clock, and can win. `try`, `hint` and `handover` work for them, and a computer with none still moves.
- A match ends at once if no person is left, or else for the first of these reasons that applies: one player is left, the last round is over, nobody has a target, the bag is empty or the floor is full. Players who tie share the win.
- A person's clock starts when their turn begins, even if that's because someone left, and nothing restarts or holds it. Nobody is timed outside a match, and a computer never is.
- A move counts until the server has called time, about 50 ms after the limit, which allows for sending the player's screen. After that it's answered like any other that's typed then.
- A second miss in a row goes as if that player had typed `leave` in its place, so it gives up their score even in the last round. They stay connected, and may join again. An accepted move wipes a player's miss, and each match starts with none.
- Players move in the order that they joined. Nobody can join during a match.
- `try` works out of turn too, and shows only the player's own words.
- Names of guests and rooms are 1 to 16 letters or digits, in any case. There are no passwords. `join` alone joins the room `temple`, and `rooms` lists at most 20. A guest who's turned away is told how to open another room.
- `bot` seats a computer last. A computer counts as a player in every way. Its name is its level, a hyphen and the lowest number that gives a name unused in that room, so no person can have it.
- `bot` and `dismiss` are refused, in this order, for a level other than easy or hard, outside a room, during a match, and for a full room or a name that's no computer's there.
- A guest who's alone in a room is told of `bot` when they join it, and when they type `start`.
- A computer moves within a second, however the turn came to it, and its work doesn't hold up people in other rooms.
- When no move scores for it, easy makes any legal move, and hard works toward its words, or moves as easy does if it has none. With words.txt and two players, hard beats easy in at least two matches out of three, and averages at least 12 points.
- `hint` gives a move that hard could make in the player's seat. It changes nothing, doesn't touch the clock and is shown to nobody else. It's refused as `look` is, then if another person is in the match, and then out of turn.
- `handover` puts a computer in a player's seat during a match, on their turn or not, even in a full room. It's named as by `bot`, has their place, score, targets and remaining turns, and is then a computer like any other. If it was their turn, their clock stops and the computer takes that turn. Another person's clock runs on.
- The room, with the one who goes, reads "ann hands the seat to hard-1." and "ann leaves temple." Those who stay then get their screens. The one who goes stays connected, is told no more of the match and can't take the seat back.
- The last person's `handover` is accepted, but seats no computer. They read just "No other person is here, so the match ends." and "ann leaves temple."
- `handover` is refused, in this order, for a level other than easy or hard, outside a room, and when no match is on.
- When a room's last person goes, in any way, even by `handover`, its match ends with no further move, its computers go and it closes. Otherwise computers stay for the next match, which a person has to start.
- One full stop directly after a move's direction is ignored, in `drop`, `wedge` and `try`, so a hint can be pasted. It's ignored nowhere else.
- A mistyped command gets advice, and a line of over 256 bytes is skipped, with that guest's messages held until it ends. Before a name is given, such a line or a minute's silence ends the connection.
- A guest with more than 64 KB waiting to be sent is disconnected.

## Settled by the owner
- The match's tile supply is the bag plus the floor. It has to hold each letter as many times as the word does.
- A dropped tile is any letter in a shared, open bag. There are no racks.
- CAT reads inside SCATS. Words read left to right or top to bottom only.
- A match has 15 rounds, and the highest score wins.
- A target is never shown, but players may work it out from what's public. Nobody else holds your words, or one that reads after a tilt and doesn't score, and on a short list the open bag hints at the targets.
- Leaving or hanging up gives up the match and the score. There's no rejoining, and a restart loses every match.
- Joining and leaving aren't limited. Each is announced, so a stranger can flood a waiting room.
- Any list of 16 usable words is accepted. A length that's scarce goes to the earlier seats.
- The first of those who finish a match goes last in the room's next, even if the player who went first has left.
- A guest who's partway through an overlong line has their messages held until it ends, even the one that says their time ran out.
- The 50 ms allowance on a turn stays, and so does losing your score by a second miss in round 15.
- A wedge may leave a target that can't score, and it isn't replaced.
- A move that arrives after its time ran out is played if it's that player's turn again.
- A full floor ends a match, even partway through a round.
- `quit` and `help` are allowed as names, and the number of rooms isn't limited.
