# Reviews

## 2027-01-06: independent review

### Tried
- 159 whole matches over TCP, on five word lists, against a separate model written from SPEC.md and README.md. Every floor, bag, claim, lost target and winner agreed.
- Odd names, lines on either side of 256 bytes, half-closed and reset connections, a guest who never reads, a full server, and a shutdown during a match.
- 14,000 guests in as many rooms, where `rooms` took 2 ms.
- Word lists through links and pipes, doubled, empty, with a BOM, with CR line ends and in UTF-16. The empty list and the last two are refused at startup.
- Half-typed lines left for two minutes during a match, and names that look like HTTP or telnet commands.
- `stet test --for 3m`, the list of guards, and 13 slips planted to see what the claims permit.

### Bugs, both fixed
1. **A newcomer was sent in a circle.** With a match on in `temple`, a new guest types `join`, `rooms` and `join`, as each reply suggests. They should end up with a seat. `rooms` said "Type join to open one", and `join` said "Try another" without saying how. "That room is full" was a dead end too.
2. **A match could end with a false reason.** On a short list, a player uses up their targets after the deck is empty. The result should say so, but said "The tiles can't spell another target", though they could. That ended 11 of 30 matches on a list of 27 words.

### Gaps in the claims
Each of these slips passed every proof, and the proofs now refuse it.
- Resetting the round when a player leaves, which passed the tests too. The claims were on `Game.leave`, and rooms called a wrapper that had none.
- Keeping the turn with the player who just moved, in the same kind of wrapper around `Game.play`.
- Listing a player's hand in the refusal of a `join`.
- Ending a room's match when it refuses a `join`, which passed the tests too.

These passed every proof and test, and a test now catches each. They still aren't proved.
- Leaving the third and fourth seats out of the winners that are announced.
- Having `try` always tilt left.
- Dealing every match from the same seed.

Of the other gaps that the author named, starting and moving are now proved not to panic. What a word is worth, the length of a new target, which room a guest is in and delivery to the right connection are still only tested. The tests caught a slip in each.

### For the owner to decide
The spec was silent on these. The owner has since given each turn a clock, and settled the rest as they were (NOTES.md).
1. **A player can stall a match forever.** The others can only leave, and the one who stalled then wins whatever the score. In `temple`, that also blocks a plain `join`. A clock could skip or remove them.
2. **A dropped connection loses the match,** and anyone may then take the name. A seat could be held for a while.
3. **A stranger can flood a waiting room.** Repeating `join` and `leave` sent a waiting guest 11 MB, and got one who wasn't reading disconnected. It can't touch a match. Joins could be limited.
4. **The host's list can make hands uneven.** With CAT and 15 words of 7 letters, the first player always gets CAT. Bots scored no word in nine matches on a list of only 7-letter words. On a mixed list, words of 6 and 7 letters are hardly ever dealt. The server could warn about such a list, or refuse it.
5. **A short list keeps few secrets, and can end a match early.** With 16 words and four players, all are dealt at once, so the other 12 are your opponents' and none is replaced. The minimum could be higher.
6. **If the first player leaves, the second misses their chance to go first.** With ann, bob and cy, ann leaves and the next match starts with cy. The order could stay as it is in that case.
