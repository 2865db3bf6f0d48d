# Notes

## Rules that must always hold
1. The true route is always among those that Apollo still considers possible. Every route that the tracks allow keeps some weight, whatever he remembers, so a place shown at 100% is the one that the true route leads to.
2. The computer's Apollo chooses where to look, and which cave to search, from discovered tracks alone, which include the trails of this match's earlier dawns. A player who is Apollo is shown nothing more until he has searched, whether by `score`, by the warning about percentages or by anything else.
3. Every hoofprint matches one recorded move, including its direction and hour.
4. A stretch walked backward costs Hermes two hours, and one walked forward costs one.
5. The ground never lies to Apollo about what's on it, and he keeps no route that contradicts what he found.
6. Hermes is never left without a move, and at dawn the herd is in a cave.
7. The same seed and the same commands give the same game.
8. A match's records agree with its dawn reports. Apollo's memory holds exactly the trails of the earlier dawns, the score counts each verdict once, and a finished night's line in `score` agrees with both its report and his memory.
9. Typing `score` changes nothing. The match goes on exactly as it would have.
10. A place can be typed as the game prints it, and adding `Cave` after it never changes what a command does.

## Other rules

### A night
- A map is 5 by 5, with the Meadow in the middle and 35 of the 40 possible paths. Every place can be reached, none is a dead end, and no cave is next to the Meadow or another cave.
- Apollo can't catch the herd during the night, so every finished game reaches dawn and prints the trail.
- A move that would leave the herd in the open at dawn is refused, so Apollo doesn't consider such routes either.
- In each hour Hermes moves first. A stretch is recorded, and its prints are dated and can be found, from the hour in which it begins. A herd that's halfway along counts as being where it's heading.
- Apollo may inspect a path again. His chart then marks what he saw last, and lists both clues.
- A player who is Hermes sees where Apollo looks, and what he suspects.
- Suspects are ranked by weight, with exact ties in alphabetical order, and the computer's Apollo searches the first. Counts of routes are plain counts.
- `routes PLACE` lists the first 12 routes and counts the rest, which may include the true one.

### A match
- Every night is played, even once the match is decided, and seed 0 follows the largest. A single night has no opening line, score or result, and no `score` command.
- A route is late until the herd has spent an hour in hiding. Arriving at a cave isn't yet hiding.
- A night's opening lists the remembered styles as early, midway, late, with forward before backward. Any warning about percentages comes straight after them, and depends on the role and the night's number alone.
- A match lists the commands on the first night only, and on `help`. The list then includes `score`, and explains styles and weights. In `watch`, each night begins with its map.
- On a first night, the computer's Hermes moves at random, and doesn't hide before hour 8 unless he must. On a later one, the styles that the map allows are all equally likely, and so are the trails of the style that he draws. His trails depend on the seed and the night alone.

### Typing
- A line may be of any length. A mistyped or refused command costs no time.
- A dash counts as a space, so `walk-nettle` and `map -` are commands. The exception is `score`, which has no short form and must be alone on its line, with no dash before or after it.
- The whole word `cave` may follow a pasture or a misspelled place too, and the line gets the answer that it would without it. Where a command's first place belongs, `cave` is read as a misspelled place, so `search cave cave` is answered like `search cave`. `c` always means Clover.
- A chart's brackets are no part of a cave's name, so `search [Sage]` gets `No place on the map has that name.`
- The question about the role takes any start of a role's name, or `quit`, in any capitals. After anything else it's asked again.
- The exit code is 0 for a finished game, whoever wins, and for `quit`. It's 1 if the input ends first, and 2 for a wrong argument or unreadable input. A `quit` or the end of input stops a whole match, with no result. Output that can't be written turns a 0 into 101, and a closed pipe ends the game with 141.
