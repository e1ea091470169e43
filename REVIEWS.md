# Reviews

## 2027-01-06: independent review

### Tried
- 159 whole matches over TCP, on five word lists, against a separate model written from SPEC.md and README.md. Every floor, bag, claim, lost target and winner agreed.
- Odd names, lines on either side of 256 bytes, half-closed and reset connections, a guest who never reads, a full server, and a shutdown during a match.
- 14,000 guests in as many rooms, where `rooms` took 2 ms.
- Word lists through links and pipes, doubled, empty, with a BOM, with CR line ends and in UTF-16. The empty list and the last two are refused at startup.
- Half-typed lines left for two minutes during a match, and names that look like HTTP or telnet commands.
- `stet test --for 3m`, the list of guards, and 13 slips planted to see what the claims permit.

### Bugs, both fixed
1. **A newcomer was sent in a circle.** With a match on in `temple`, a new guest types `join`, `rooms` and `join`, as each reply suggests. They should end up with a seat. `rooms` said "Type join to open one", and `join` said "Try another" without saying how. "That room is full" was a dead end too.
2. **A match could end with a false reason.** On a short list, a player uses up their targets after the deck is empty. The result should say so, but said "The tiles can't spell another target", though they could. That ended 11 of 30 matches on a list of 27 words.

### Gaps in the claims
Each of these slips passed every proof, and the proofs now refuse it.
- Resetting the round when a player leaves, which passed the tests too. The claims were on `Game.leave`, and rooms called a wrapper that had none.
- Keeping the turn with the player who just moved, in the same kind of wrapper around `Game.play`.
- Listing a player's hand in the refusal of a `join`.
- Ending a room's match when it refuses a `join`, which passed the tests too.

These passed every proof and test, and a test now catches each. They still aren't proved.
- Leaving the third and fourth seats out of the winners that are announced.
- Having `try` always tilt left.
- Dealing every match from the same seed.

Of the other gaps that the author named, starting and moving are now proved not to panic. What a word is worth, the length of a new target, which room a guest is in and delivery to the right connection are still only tested. The tests caught a slip in each.

### For the owner to decide
The spec was silent on these. The owner has since given each turn a clock, and settled the rest as they were (NOTES.md).
1. **A player can stall a match forever.** The others can only leave, and the one who stalled then wins whatever the score. In `temple`, that also blocks a plain `join`. A clock could skip or remove them.
2. **A dropped connection loses the match,** and anyone may then take the name. A seat could be held for a while.
3. **A stranger can flood a waiting room.** Repeating `join` and `leave` sent a waiting guest 11 MB, and got one who wasn't reading disconnected. It can't touch a match. Joins could be limited.
4. **The host's list can make hands uneven.** With CAT and 15 words of 7 letters, the first player always gets CAT. Bots scored no word in nine matches on a list of only 7-letter words. On a mixed list, words of 6 and 7 letters are hardly ever dealt. The server could warn about such a list, or refuse it.
5. **A short list keeps few secrets, and can end a match early.** With 16 words and four players, all are dealt at once, so the other 12 are your opponents' and none is replaced. The minimum could be higher.
6. **If the first player leaves, the second misses their chance to go first.** With ann, bob and cy, ann leaves and the next match starts with cy. The order could stay as it is in that case.

## 2027-01-06: review after the clock, computers and handovers

No bug was found.

### Tried
- 400 matches over TCP, 80 at a time on each of five word lists, against a separate model. Players moved, asked for hints, ran out of time, left, hung up and handed over at random. Every floor, bag, score, turn, computer's name and winner agreed. Each hint took the most points, and no computer passed up points for the targets that it was handed.
- `handover` typed twice, with odd case, spaces and levels, at 256 and 257 bytes, half typed as time ran out, before and after `quit`, and followed at once by a close or a reset. One whose line is never ended counts as hanging up.
- 200 handovers just as time ran out. Each turn was either missed or taken by the computer, and never both.
- 1,500 guests flooding `hint`, beside whom a computer moved in 0.01 s, and a shutdown during that. In another run, 1,500 guests asked for three hints each, and got them all.
- 400 rooms running out of time together, on three lists. The next computer moved within 0.6 s. With 5,000 rooms and a limit of 5 s, no turn ended sooner than 5 s after `start`. One ended 4.4 s after its screen was read, but the one client that read them all may have been behind.
- Bad values of `--turn-seconds`, a single core, the list of guards, and 900 matches of hints against one to three computers.

### Gaps in the claims
Each of these slips, planted in a copy, passed every proof. The tests caught each, and README.md now calls these jobs only tested.
- Judging a second miss in a row by the first seat's record, whoever ran out of time.
- Seating an easy computer for `bot hard`, and a hard one for `bot easy`.
- Having every computer play as easy, whatever its name.
- Announcing a handover, and keeping the room as it was.

### For the owner to decide
The owner has since had the first three changed, and settled the rest as they were (NOTES.md).
1. **Four good players often have their match cut short, even with words.txt.** With a person following hints against three hard computers, 71 of 300 matches ended with "A player has run out of targets", as early as round 11. In one, TEA took the last E, the person lost three targets at once, and the match was over. NOTES.md allows that ending, but README.md's advice to hosts blames only a short list. It ended 1 of 200 matches with three players, and none of 200 with two. Four players could get more tiles, or the others could play on.
2. **The last person's `handover` says what doesn't happen.** ann, bob and easy-1 start, and ann and then bob hand over. bob reads "bob hands the seat to easy-3.", but the room closes with no result, and he isn't told so. This is the open question in NOTES.md. It could be refused, or say that the match has ended.
3. **Words of 6 letters can be dealt while shorter ones are left.** Take words.txt, and put 20 words of 6 letters in place of those of 5. Then 101 of 200 first hands had one, as in PEN, PAN, SEED and DINNER. That follows NOTES.md's rule of the nearest length, where 4 and 6 tie. But README.md and NOTES.md also say that such words are dealt "only when shorter ones run out", which holds only if it means those of 5 letters. A tie could go to the shorter word.
4. **Computers are late on a very busy server,** as README.md warns. With 5,000 rooms waiting at once, the slowest move took 4.4 s. None was lost. Rooms could be limited.
5. **A player partway through an overlong line can be put out with no warning.** After 300 bytes with no line end, they missed two turns, and read of it only when they ended the line. The owner has settled that such messages are held, and this is the worst that comes of it.

## 2027-01-07: review of screens, floods and long use

No bug was found.

### Tried
- 540 matches against a separate model, five of whose six word lists had only two to four different letters, so that words overlap, nest and read twice. It checked 48,000 answers to `try`, on and off turn, and the stars, claims, lost targets and scores after 24,000 moves. One tilt claimed six words. No screen named another player's target before it scored.
- 4,400 matches against computers on one connection, and 40,000 guests who each started a match and reset the connection. Memory stayed at 4 MB, and no room or socket was left over. A name was free again at once after `quit`, 2,000 times.
- 1 and 50 guests flooding `start`, `rooms`, `try`, blank lines, bad names or one endless line, and `start` with a list of 2 million words. Beside them, a turn of 2 s lasted at most 2.06 s, and a computer moved within 0.02 s.
- Bursts of 50,000 joins, bots or starts beside a guest who keeps reading, and who was never disconnected. A player who stopped reading was put out on time, and their name was freed later.
- 180,000 lines of jumbled commands from six guests at once, with control bytes, bad UTF-8 and accented letters. Nothing panicked, and no reply had anything but plain ASCII.
- SIGTERM and SIGINT during 30 matches, where nobody was told of a false win. The server paused for 7 s with a move waiting, which then counted. A minute's silence before a name, and after one.
- Telnet's opening bytes, IPv6, a port in use, and a word list that's a folder, a binary or missing.

### For the owner to decide
The owner has since had `help` tell of the early endings and a hint's full stop ignored, and settled the rest as they were (NOTES.md).
1. **A wedge can leave a target that can never score, and it isn't replaced.** In one match ann held TIN, and the only T left was wedged on g6, where no word of 3 letters can begin. Her screen listed it like any other. Following hints with words.txt, she held such a target in 49 of 400 matches against three hard computers, and in 6 of 400 against one. That fits the settled rule that the supply is the bag plus the floor. A wedged tile could count only where the word fits around it.
2. **With three or four weaker players, the floor often fills, and some get a turn fewer.** A person who dropped tiles at random against three easy computers had 122 of 200 matches end with "The floor is full", as early as round 10, and 92 of those partway through a round. It was 33 of 200 against two, and 7 of 200 for a person following hints against three. NOTES.md allows that ending, but `help` and README.md's "Playing" speak only of 15 rounds. They could mention it, or players could go on by wedging.
3. **Against computers, a move that's just too late is played as the next turn's.** With a limit of 2 s, ann sent `drop C f3 right` after 2.4 s. She had missed round 1 and hard-1 had already tilted the floor, so it became her move in round 2, on a floor that it wasn't meant for. That follows NOTES.md, but the slip costs her two turns. A move that comes right after a miss could be refused.
4. **Two small snags in typing.** `quit` or `help` at the first prompt becomes the guest's name, as in "Hello, quit." And a hint that's pasted with its full stop, as in `Try drop C f3 right.`, gets "Tilt left, right, up or down."
