# The Backward Cattle

A hidden pursuit for the terminal. Hermes has stolen Apollo's cattle, and has ten hours to drive them into one of eight caves. He can walk them backward, so that their hoofprints point the wrong way. Apollo inspects the tracks, and reasons over every route that they still allow. At dawn he searches one cave, and the true trail is printed beside his suspicions.

    stet build -o tmp/backward-cattle
    tmp/backward-cattle                     # asks for your part, and picks a map
    tmp/backward-cattle apollo --seed 7     # or hermes, or watch to see the computer play both

## How to play
- Walking a path takes Hermes one hour. Backing along it takes two.
- The herd treads no path twice. It stops only in a cave, and then for good.
- From hour 5, Apollo inspects one path an hour, anywhere on the map. He sees which way any prints point, and whether they're fresh (0 to 1 hours old), cool (2 to 4) or stale (5 or more).
- Apollo wins if the herd is in the cave that he searches. Otherwise Hermes does.

| Who | Types | To |
|-|-|-|
| Hermes | `walk nettle`, `back olive`, `hide` | drive the herd forward or backward, or stay in a cave |
| Apollo | `look meadow nettle`, and at dawn `search sage` | inspect a path, or search a cave |
| Either | `routes`, `routes olive` | list the routes that are still possible |
| Either | `map`, `help`, `quit` | |

Initials will do, as in `w n` or `l m n`. Here Hermes backs into the nearest cave, and gets away with it:

    printf 'walk nettle\nback olive\nhide\n' | tmp/backward-cattle hermes --seed 7

```
  THE TRUE TRAIL                          APOLLO'S SUSPICIONS

  [A]---- B ---- C ----[D]---- E          [A]---- B -xx- C ----[D]---- E
                                                               85%
   |      |      |      |      |           |      |      |      |      |
   F     [G]     H ---- I      J           F     [G]     H ---- I      J
                                                 5%
   |      |      |      |      |           |      |      |      x      |
   K ---- L ---- M >>>> N ~>~>[O]          K ---- L ---- M >>>> N ----[O]
                             herd                                     5%
  ...
Apollo searches Dew Cave, and finds only bats.
The cattle are in Olive Cave. Hermes wins!
```

## What's proved
For every map and every way of playing:
- The true route is always among those that Apollo still considers possible.
- Every hoofprint matches exactly one recorded move, in its path and hour. It points the way that the herd went, or the opposite way if it went backward. Every move has its hoofprint.
- Apollo's notebook changes only as time passes and by what he finds on the path that he inspects. Hermes's orders have no other effect on it. The computer's Apollo is given that notebook and nothing else, which the compiler checks.
- The ground never lies: a path looks bare just when it is, and the direction and age that Apollo sees are true of its prints.
- The trail starts at the Meadow, keeps to the paths and has no gaps. A backward stretch takes two hours, and a forward one takes one.
- Hermes is never left without a move, and at dawn the herd is in a cave. That a cave can be reached at the start is checked as each game begins.

A few claims assume that `Route.refusal` and `Route.can_hide_by_dawn` return, as `stet prove` says. Both are proved to end, and not to panic unless the stack runs out. That leaves the assumption that there's enough stack and memory for their search, which looks at most ten hours ahead.

## What's only tested
- That Apollo keeps no impossible route and counts none twice. It's proved that each of his routes passes the game's own test against every clue, and the whole list is compared, hour by hour, with a separate model of the rules.
- That a player who is Apollo is shown nothing secret before dawn.
- The maps, the commands, the percentages, the verdict and all else that's printed, and that a seed repeats its game.
- How well the computer plays. Its Apollo beats its Hermes in about three games out of four.
