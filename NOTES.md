# Notes

## Open questions
SPEC.md is a short brief, so these were decided here.
- **How does the pursuit end?** Always at dawn, when Apollo searches one cave. He can't catch the herd during the night, so every finished game prints the trail.
- **What does Apollo inspect?** One path an hour, anywhere on the map. If he saw all the paths at a place, an odd number of tracks would give the herd away, and their direction wouldn't matter.
- **Which hour does a backward stretch's hoofprint have?** The first of its two, which is the hour recorded for the move.
- **Is the seed a secret from a player who is Apollo?** No. It's printed at the start so that a game can be played again, though `watch` with that seed would show him the trail, and a map that he plays twice has the same trail twice. Printing it only at dawn wouldn't be enough, since the map gives away a short seed to anyone who tries them all. The alternative is a second seed for Hermes, long, random and printed at dawn. Then `--seed` alone would no longer replay a game.
- **Must a player be able to see every possible route?** No. There can be thousands, so `routes PLACE` lists the first 12 and counts the rest, and the true route may be among the rest. The alternative is a way to page through them.
- **How long may a typed line be?** Any length, so an endless one uses up the memory. The alternative is a limit, with a longer line counted as a mistake.

## Rules that must always hold
1. The true route is always among those that Apollo still considers possible.
2. The computer's Apollo chooses where to look, and which cave to search, from discovered tracks alone, and a player who is Apollo is shown nothing more until dawn.
3. Every hoofprint matches one recorded move, including its direction and hour.
4. A stretch walked backward costs Hermes two hours, and one walked forward costs one.
5. The ground never lies to Apollo about what's on it, and he keeps no route that contradicts what he found.
6. Hermes is never left without a move, and at dawn the herd is in a cave.
7. The same seed and the same commands give the same game.

## Other rules
- A map is 5 by 5, with the Meadow in the middle and 35 of the 40 possible paths. Every place can be reached, none is a dead end, and no cave is next to the Meadow or another cave.
- A move that would leave the herd in the open at dawn is refused, so Apollo doesn't consider such routes either.
- In each hour Hermes moves first. A stretch's prints can be found from the hour in which it begins, and a herd that's halfway along counts as being where it's heading.
- Apollo may inspect a path again. It may have been crossed since, or its prints may have aged enough to date them better.
- A percentage counts every possible route equally. It isn't a forecast of what a clever Hermes would do.
- A player who is Hermes sees where Apollo looks, and what he suspects.
- The computer's Hermes moves at random, by the seed, and doesn't hide before hour 8 unless he must. So a seed gives the same trail each time that you play Apollo on it.
- The computer's Apollo searches the cave that the most routes lead to. A tie goes to the first in the alphabet.
- A mistyped or refused command costs no time.
- The exit code is 0 for a finished game, whoever wins, and for `quit`. It's 1 if the input ends first, and 2 for a wrong argument or unreadable input. Output that can't be written turns a 0 into 101, and a closed pipe ends the game with 141.
