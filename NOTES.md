# Notes

## Open questions about the spec
- **What is "the match's tile supply"?** Taken to be every tile that's still in the match, in the bag or on the floor. It has to hold each letter as many times as the word does.
- **Where does a dropped tile come from?** The player picks any letter in a shared, open bag. There are no racks.
- **Does CAT read inside SCATS?** Taken as yes. Words read left to right or top to bottom only.
- **How does a match end?** The spec doesn't say. It lasts a fixed number of rounds, and the highest score wins.

## Rules that must always hold
1. A tilt slides every loose tile as far as it can go, and never past another tile, a pillar or a wedge.
2. If my target reads across or down after a tilt, I score it, whoever tilted and whatever other word shares its tiles. I score in no other way.
3. A tile leaves the floor only as part of a word that scored, and no tile comes from nowhere.
4. I never hold a target that the match's tiles can't spell.
5. Nobody else sees my target until it scores.
6. Nobody moves out of turn, and a move that's refused costs me nothing.
7. While a match is on, it's somebody's turn and they have a move, even after someone leaves.
