# Notes

## Open questions
SPEC.md is a short brief, so these were decided here.
- **How does the pursuit end?** Always at dawn, when Apollo searches one cave. He can't catch the herd during the night, so every finished game prints the trail.
- **What does Apollo inspect?** One path an hour, anywhere on the map. If he saw all the paths at a place, an odd number of tracks would give the herd away, and their direction wouldn't matter.
- **Which hour does a backward stretch's hoofprint have?** The first of its two, which is the hour recorded for the move.

## Rules that must always hold
1. The true route is always among those that Apollo still considers possible.
2. The computer's Apollo chooses where to look from discovered tracks alone, and a player who is Apollo is shown nothing more until dawn.
3. Every hoofprint matches one recorded move, including its direction and hour.
4. A stretch walked backward costs Hermes two hours, and one walked forward costs one.
5. The ground never lies to Apollo about what's on it, and he keeps no route that contradicts what he found.
6. Hermes is never left without a move, and at dawn the herd is in a cave.
7. The same seed and the same commands give the same game.
