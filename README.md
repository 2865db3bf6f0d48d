# The Backward Cattle

This is a game of bluff and deduction for the terminal. Hermes has stolen Apollo's cattle, and has ten hours to drive them unseen into one of eight caves. He can walk them backward, so that their hoofprints point the wrong way. Apollo inspects the tracks, and reasons over every route that they still allow. You play either part against the computer, or watch it play both.

    stet build -o tmp/backward-cattle
    tmp/backward-cattle                     # asks for your part, and picks a map
    tmp/backward-cattle apollo --seed 7     # or hermes or watch, on the map of seed 7
    tmp/backward-cattle hermes --nights 5   # a match, in which Apollo learns your habits

## How to play
- Walking a path takes Hermes one hour. Backing along it takes two.
- The herd treads no path twice. It stops only in a cave, and then for good.
- From hour 5, Apollo inspects one path an hour, anywhere on the map. He sees which way any prints point, and whether they're fresh (0 to 1 hours old), cool (2 to 4) or stale (5 or more).
- A place's percentage is the share of his possible routes that lead there. It's about where the herd is or is heading in that hour.
- At dawn Apollo searches one cave, and wins if the herd is in it. Otherwise Hermes wins.

| Who | Types | To |
|-|-|-|
| Hermes | `walk nettle`, `back olive`, `hide` | drive the herd forward or backward, or stay in a cave |
| Apollo | `look meadow nettle`, and at dawn `search sage` | inspect a path, or search a cave |
| Either | `routes`, `routes olive` | count the possible routes to each place, or list those to one |
| Either | `map`, `help`, `quit` | see the map or the commands again, or stop |

Initials will do, as in `w n` or `l m n`. The word `cave` may follow any place once, in any capitals, so `search Sage Cave` is `search sage`.

Here Hermes backs into the nearest cave, and gets away with it. The game ends with the true trail beside Apollo's suspicions.

    printf 'walk nettle\nback olive\nhide\n' | tmp/backward-cattle hermes --seed 7 | tail -n 35

```
  THE TRUE TRAIL                          APOLLO'S SUSPICIONS

  [A]---- B ---- C ----[D]---- E          [A]---- B -xx- C ----[D]---- E
                                                               85%
   |      |      |      |      |           |      |      |      |      |
   F     [G]     H ---- I      J           F     [G]     H ---- I      J
                                                 5%
   |      |      |      |      |           |      |      |      x      |
   K ---- L ---- M >>>> N ~>~>[O]          K ---- L ---- M >>>> N ----[O]
                             herd                                     5%
   |      |      |      |      |           |      |      |      x      x
  [P]---- Q ---- R ----[S]---- T          [P]---- Q ---- R ----[S]---- T
                                                               5%
   |                    |      |           |                    |      |
   U ---- V ----[W]---- X ----[Y]          U ---- V ----[W]---- X ----[Y]


  >> walked   ~> walked backward          >> prints found   x none found

Hour  Hermes         Apollo found    Routes  Suspected    Truth
   1  walked M to N                       8  Heather 25%  Nettle 25%
   2  backed N to O                      24  Ivy 17%      Olive 8%
   3  still backing                      76  Sage 11%     Olive 5%
   4  hid in O                          219  Dew 8%       Olive 5%
   5  hid in O       M-N cool, to N     127  Yarrow 14%   Olive 6%
   6  hid in O       N-S nothing        161  Dew 12%      Olive 2%
   7  hid in O       I-N nothing        164  Willow 12%   Olive 1%
   8  hid in O       O-T nothing         81  Dew 20%      Olive 2%
   9  hid in O       B-C nothing         66  Dew 30%      Olive 3%
  10  hid in O       I-N nothing         40  Dew 85%      Olive 5%

The true trail is one of the 40 routes that Apollo still thought possible.

Apollo searches Dew Cave, and finds only bats.
The cattle are in Olive Cave. Hermes wins!
```

## A match
`--nights N`, from 1 to 9, plays N nights in one role, each on the next seed's map. Each verdict is a point, and whoever has more at the end takes the match.

Apollo remembers the style of every earlier night's trail, whoever won, and gives more weight to the routes of those styles. **That catches a Hermes who keeps hiding early or midway, but costs a late one little.**
- A route is **early** if the herd's first hour in hiding is hour 5 or before, **midway** if that's hour 6 or 7, and otherwise **late**. It's **forward** if it has no backward stretch, and otherwise **backward**. During the night it's judged as it stands.
- In each hour, one vote is shared equally among all the routes that Hermes could have taken by then, ignoring clues. Each remembered trail adds a vote, shared equally among those of its style, or lost if there are none. A route that a clue rules out takes its weight away with it.
- A percentage is then a place's share of the weight that's left. The computer's Apollo chooses his looks and his search by weight.

**Against the computer's Hermes, the percentages can mislead.** They expect a repeat, but from the second night he draws each night's style at random. On a second night, a cave shown at 80% to 99% at dawn holds the herd only about one time in three. Only 100% is sure. In `apollo` and `watch`, every night after the first opens with a warning of this, which a player who is Hermes never gets.

Type `score` at any prompt of a night to see each night's trail, style and winner so far. Here Hermes has hidden early three nights running, and on the third Apollo was waiting for it.

    printf 'w n\nb o\nhide\nw l\nw k\nhide\nw n\nw o\nhide\nscore\nquit\n' | tmp/backward-cattle hermes --seed 7 --nights 4 | tail -n 6

```
Night 1: M > N ~> O, early backward, winner Hermes
Night 2: M > L > K, early forward, winner Hermes
Night 3: M > N > O, early forward, winner Apollo
Night 4: M, late forward, winner ?
Score: Hermes 2, Apollo 1.
The herd is at Meadow. Your move? (walk H/L/N/R, back H/L/N/R)
```

If the herd is free to hide where it stands, `score` also tells Hermes the style that hiding would give the night. A player who is Apollo sees only `?, ?, winner ?` for tonight.

## What's proved
The compiler proves these for every map and every way of playing.
- **The herd keeps the rules.** Its trail runs from the Meadow along the paths, treads none twice and fits in ten hours. An order is refused only if it breaks a rule or leaves no way to a cave. Hermes always has a move, and at dawn the herd is in a cave.
- **The tracks are true.** Each move leaves exactly one hoofprint, with its path and hour, which is reversed just when the move was backward. What Apollo finds on a path is true of it.
- **Apollo never loses the true route.** Each hour, his routes branch by just the orders that Hermes could have given, and a clue removes just those that contradict it. None is counted twice, and each has some weight. So a place that has all the weight is where the true route leads, and only such a share is written as 100%.
- **Nobody peeks.** Apollo gets one look an hour from the fifth, and his notebook (the map, the hour, his memory, his clues and his routes) changes only by those looks and the passing of time. The computer's Apollo chooses from that alone, and searches a place with the most weight. From the first hour until he has chosen a cave, a player who is Apollo is shown only what comes from his notebook or his prompts.
- **A player's choice is the one that's played.** The game takes the first legal move, look or search that a prompt reads, and never takes `score` for one.
- **A match keeps true records.** Its nights are played in turn, on the right maps. Apollo's memory, the score and the finished nights that `score` is given are just what the earlier dawns reported. Every route gets the style that the rules say, and the style worked out for hiding now is the one that the trail would have at dawn.
- **The weights follow the votes.** Given an hour's routes and the remembered styles, the votes are shared as described above. Suspects are ranked by weight. The warning about percentages comes before any hour of a night that needs it.
- **The computer's Hermes is set up from the seed and the night alone.** As he's set up for a first night, he doesn't hide before hour 8 unless he must.
- **A game can be replayed.** Once its seed is chosen, it uses no clock, setting or random number.

Some proofs assume that memory doesn't run out, and that the code they speak of returns, such as the making of a map or the computer's choice of a path. `stet prove -v` lists those. The program as a whole isn't proved to end or to be free of panics. Secrecy doesn't cover how long a reply takes, or the seed, which is printed first: `watch` with the same seed shows the computer's trail.

## What's only tested
- **All that's drawn and worded is only tested.** The proofs don't say that a chart, a report or a recap shows the right thing, or names the right winner. Tests read them back from random games, and compare whole games with saved text.
- **So is all that's typed.** That covers the command line, the reading of each command, the exit codes, and that `score` changes nothing.
- **Tests check that nothing else reaches Apollo.** That covers a night's opening lines, and that his prompts are given no more of tonight than his notebook.
- **A separate model of the rules checks the percentages,** and Apollo's whole list of routes, hour by hour. No proof says that the right routes and styles go into the votes, or that each route gets its own share. Tests also check the maps, that the weights never overflow, and that nobody else gets the warning.
- **Tests check that the computer's Hermes plays as he was set up.** On later nights he draws each style about as often, and drives the trail that he drew. That a cave can be reached, and that each order in his plan is legal, is checked as the game runs.
- **Scripts and tests measure how hard the game is.** The computer's Apollo beats its Hermes on about seven single nights in ten. Two walks and `hide` beat him on about three first nights in four, but on only about one second night in nine. A Hermes who keeps to one early or midway style wins at least half of his first nights, and at most one fifth night in ten. With a late style he keeps at least two thirds of his wins.
