# Notes

## Open questions
- **Are a chart's brackets part of a cave's name?** Taken as no: they're the map's mark for a cave, as `*` is for the herd. So rule 14 doesn't cover them, and `search [Sage]` gets `No place on the map has that name.`

## Rules that must always hold
1. The true route is always among those that Apollo still considers possible.
2. The computer's Apollo chooses where to look, and which cave to search, from discovered tracks alone, and a player who is Apollo is shown nothing more until dawn. The trails that a match has shown at dawn count as discovered tracks.
3. Every hoofprint matches one recorded move, including its direction and hour.
4. A stretch walked backward costs Hermes two hours, and one walked forward costs one.
5. The ground never lies to Apollo about what's on it, and he keeps no route that contradicts what he found.
6. Hermes is never left without a move, and at dawn the herd is in a cave.
7. The same seed and the same commands give the same game.
8. Apollo's memory holds exactly the trails of this match's earlier dawns. Nothing of tonight's trail reaches it before he has searched.
9. Memory never rules a route out. Every route that the tracks allow keeps some weight, the true one included.
10. The score counts each night's verdict once.
11. Typing `score` changes nothing. The match goes on exactly as it would have.
12. A finished night's line in `score` agrees with that night's dawn report, and with what Apollo remembers of it.
13. The warning about percentages depends on the role and the night's number alone, so it gives nothing of tonight's trail away.
14. A place can be typed as the game prints it, and adding `Cave` after it never changes what a command does.
15. A place shown at 100% is the one that the true route leads to.

## Other rules
- A map is 5 by 5, with the Meadow in the middle and 35 of the 40 possible paths. Every place can be reached, none is a dead end, and no cave is next to the Meadow or another cave.
- The pursuit always ends at dawn, when Apollo searches one cave. He can't catch the herd during the night, so every finished game prints the trail.
- A move that would leave the herd in the open at dawn is refused, so Apollo doesn't consider such routes either.
- A backward stretch's hoofprint has the first of its two hours, which is the hour recorded for the move.
- In each hour Hermes moves first. A stretch's prints can be found from the hour in which it begins, and a herd that's halfway along counts as being where it's heading.
- Apollo inspects one path an hour, anywhere on the map, and may inspect a path again. It may have been crossed since, or its prints may have aged enough to date them better.
- `--nights N`, from 1 to 9, plays N nights in one role, each on the next seed's map, with 0 following the largest. All are played, even once the match is decided. A single night has no opening line, score or result.
- A route's style is early if the herd's first hour in hiding is hour 5 or before, midway if that's hour 6 or 7, and otherwise late. It's also forward, or backward if it has any backward stretch. A route is judged as it stands, so it's late until the herd has spent an hour in hiding. Arriving at a cave isn't yet hiding.
- Apollo remembers the style of each dawn's trail, whoever won. A night's opening lists them as early, midway, late, with forward before backward.
- In each hour, one vote is shared equally among all the routes that Hermes could have taken by then, ignoring clues. Each remembered trail adds a vote, shared equally among those of its style, or lost if there are none. A route that a clue rules out takes its weight away with it.
- A percentage is a place's share of the weight that's left, so with nothing remembered it counts every possible route equally. Suspects are ranked by weight, with exact ties in alphabetical order. Counts of routes are plain counts.
- In `apollo` and `watch`, the warning about percentages comes straight after the last `Apollo remembers` line. A player who is Hermes never gets it.
- In a match, `help` also lists `score`, and explains styles and what a percentage means.
- A match lists the commands on the first night only, and on `help`. In `watch`, each night begins with its map.
- `score` is a command at every prompt of a night, in a match of two nights or more. It has no short form, and nothing may follow it. It prints each night's trail, style and winner, oldest first and with `?` for what isn't known yet, and then the score of the finished nights.
- `score` tells a player who is Apollo nothing about tonight, even at the dawn prompt. His line is always like `Night 2: ?, ?, winner ?`, and he never gets the `Hiding now` line.
- When the herd is free to hide where it stands, `score` also tells Hermes the style that the night would then be remembered by.
- A player who is Hermes sees where Apollo looks, and what he suspects.
- On a first night, the computer's Hermes moves at random, and doesn't hide before hour 8 unless he must. On each later night he draws one of the styles that the map allows, all equally likely, and drives any trail of that style, all equally likely. His trails depend on the seed and the night alone, and not on how Apollo plays.
- The computer's Apollo uses the weights to choose his looks, and searches the cave with the most weight. A tie goes to the first in the alphabet.
- The seed is printed, and is no secret from a player who is Apollo.
- `routes PLACE` lists the first 12 routes and counts the rest, which may include the true one.
- The whole word `cave` may follow a pasture or a misspelled place too, and the line gets the answer that it would without it. `cave` alone is read as a misspelled place, so `search cave cave` is answered like `search cave`. `c` always means Clover.
- A typed line may be of any length.
- A mistyped or refused command costs no time.
- The exit code is 0 for a finished game, whoever wins, and for `quit`. It's 1 if the input ends first, and 2 for a wrong argument or unreadable input. A `quit` or the end of input stops a whole match, with no result. Output that can't be written turns a 0 into 101, and a closed pipe ends the game with 141.
