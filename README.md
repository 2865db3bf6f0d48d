# The Backward Cattle

A hidden pursuit for the terminal. Hermes has stolen Apollo's cattle, and has ten hours to drive them into one of eight caves. He can walk them backward, so that their hoofprints point the wrong way. Apollo inspects the tracks, and reasons over every route that they still allow. At dawn he searches one cave, and the true trail is printed beside his suspicions.

    stet build -o tmp/backward-cattle
    tmp/backward-cattle                     # asks for your part, and picks a map
    tmp/backward-cattle apollo --seed 7     # or hermes, or watch to see the computer play both
    tmp/backward-cattle hermes --nights 5   # a match, in which Apollo learns your habits

## How to play
- Walking a path takes Hermes one hour. Backing along it takes two.
- The herd treads no path twice. It stops only in a cave, and then for good.
- From hour 5, Apollo inspects one path an hour, anywhere on the map. He sees which way any prints point, and whether they're fresh (0 to 1 hours old), cool (2 to 4) or stale (5 or more).
- Apollo wins if the herd is in the cave that he searches. Otherwise Hermes does.

| Who | Types | To |
|-|-|-|
| Hermes | `walk nettle`, `back olive`, `hide` | drive the herd forward or backward, or stay in a cave |
| Apollo | `look meadow nettle`, and at dawn `search sage` | inspect a path, or search a cave |
| Either | `routes`, `routes olive` | count the routes that are still possible, with an example for each place, or list up to 12 for one |
| Either | `score` | in a match, recap the nights so far |
| Either | `map`, `help`, `quit` | |

Initials will do, as in `w n` or `l m n`. The word `cave` may follow any place once, in any capitals, and changes nothing, so `search Sage Cave` is `search sage`.

Here Hermes backs into the nearest cave, and gets away with it:

    printf 'walk nettle\nback olive\nhide\n' | tmp/backward-cattle hermes --seed 7

```
  THE TRUE TRAIL                          APOLLO'S SUSPICIONS

  [A]---- B ---- C ----[D]---- E          [A]---- B -xx- C ----[D]---- E
                                                               85%
   |      |      |      |      |           |      |      |      |      |
   F     [G]     H ---- I      J           F     [G]     H ---- I      J
                                                 5%
   |      |      |      |      |           |      |      |      x      |
   K ---- L ---- M >>>> N ~>~>[O]          K ---- L ---- M >>>> N ----[O]
                             herd                                     5%
  ...
Apollo searches Dew Cave, and finds only bats.
The cattle are in Olive Cave. Hermes wins!
```

## A match
`--nights N`, from 1 to 9, plays N nights in one role, each on the next seed's map. Each verdict is a point, and whoever has more at the end takes the match.

Apollo remembers the style of every trail that the match has shown at dawn. That memory catches a Hermes who keeps hiding early or midway, and costs a late one little.
- A route is **early** if the herd's first hour in hiding is hour 5 or before, **midway** if that's hour 6 or 7, and otherwise **late**. It's **forward** if it has no backward stretch, and otherwise **backward**. During the night it's judged as it stands.
- In each hour, one vote is shared equally among all the routes that Hermes could have taken by then. Each remembered trail adds a vote, shared among those of its style, or lost if there are none. A route that a clue rules out takes its weight away with it.
- A percentage is a place's share of the weight that's left. The computer's Apollo chooses his looks by weight, and searches the cave that has the most.
- From the second night, the computer's Hermes draws a style, and drives a random trail of that style.
- **So against him the percentages can mislead.** They expect a repeat, and he draws each night's style at random. On a second night, a cave shown at 80% to 99% at dawn holds the herd only about one time in three. Only 100% is sure. In `apollo` and `watch`, every night after the first opens with a warning of this.

Here Hermes hides early three nights running, and on the third Apollo is waiting for it:

    printf 'w n\nb o\nhide\nw l\nw k\nhide\nw n\nw o\nhide\n' | tmp/backward-cattle hermes --seed 7 --nights 3

```
=== Night 1 of 3 (seed 7) ===
  ...
The cattle are in Olive Cave. Hermes wins!
Score: Hermes 1, Apollo 0.

=== Night 2 of 3 (seed 8) ===
Apollo remembers 1 early backward night.
  ...
The cattle are in Kestrel Cave. Hermes wins!
Score: Hermes 2, Apollo 0.

=== Night 3 of 3 (seed 9) ===
Apollo remembers 1 early forward night.
Apollo remembers 1 early backward night.
  ...
Apollo searches Olive Cave, and finds his cattle. Apollo wins!
Score: Hermes 2, Apollo 1.
Hermes takes the match.
```

Type `score` at any prompt of a night to see each night's trail, style and winner so far. It costs no time. If the herd is free to hide where it stands, it also gives the style that Apollo would then remember:

    printf 'w n\nb o\nhide\nw l\nw k\nscore\nquit\n' | tmp/backward-cattle hermes --seed 7 --nights 4

```
Night 1: M > N ~> O, early backward, winner Hermes
Night 2: M > L > K, late forward, winner ?
Hiding now would make it early forward.
Score: Hermes 1, Apollo 0.
```

A player who is Apollo doesn't know tonight's trail, so he sees `Night 2: ?, ?, winner ?`, and no line on hiding.

## What's proved
For every map and every way of playing:

**The herd**
- The trail starts at the Meadow, keeps to the paths, treads none twice and has no gaps. A backward stretch takes two hours, a forward one takes one, and together they take at most ten.
- An order is refused only if it breaks a rule under "How to play", or leaves no way to a cave by dawn.
- Hermes is never left without a move, and at dawn the herd is in a cave.
- On a first night, the computer's Hermes doesn't hide before hour 8 unless he must.
- A player who is Hermes is asked whenever the herd is ready, and it obeys the first legal order that his prompt hands to the game.

**The tracks**
- Every hoofprint matches exactly one recorded move, in its path and hour. It points the way that the herd went, or the opposite way if it went backward. Every move has its hoofprint.
- The ground never lies: a path looks bare just when it is, and the direction and age that Apollo sees are true of its prints.

**Apollo's notebook**, which holds the map, the hour, his memory, his clues and the routes that they allow
- The true route is always among those that Apollo still considers possible, and the herd's place is among his suspects.
- Each hour, his routes branch by every order that Hermes could have given, and by no other. A clue then removes just the routes that contradict it.
- He counts no route twice.
- A share is written as 100% just when it's the whole weight, and a place that has the whole weight is the one that the true route leads to in that hour. That each chart and line puts the right share by the right place is only tested.
- His notebook changes only as time passes and by what he finds on the path that he inspects. Hermes's orders have no other effect on it.

**A match**
- Its nights are played in turn, in one role, each on the next seed's map, until all are done or one is stopped. The computer's Hermes is set up for each from just the seed and the night's number.
- Every route is given the style that the rules say.
- Apollo's memory holds exactly the styles of the trails that this match's earlier dawns reported. It doesn't change during a night, so nothing of tonight's trail reaches it.
- Memory never rules a route out: every route has some weight. A place's weight is that of the routes that lead there, and suspects are ranked by it, with exact ties in alphabetical order.
- Given an hour's routes and the remembered styles, the votes are shared exactly as described above. That the right routes and styles go in, and that each route then gets its own share, is only tested.
- In `apollo` and `watch`, every night after the first gives the warning about percentages before any hour is played. That it comes straight after what Apollo remembers, and that no other night or role gets it, is only tested.
- Every score, including the final one, counts each finished night once. The point is Apollo's just when the herd was in the cave that he searched.
- `score` is never taken for a move, a look or a search. The finished nights that it's given are just those that the dawns reported, in order, with the styles that Apollo remembers.
- The style worked out for `Hiding now` is the one that the trail would have at dawn. That `score` shows it, just when the herd is free to hide, is only tested.

**No peeking**
- The computer's Apollo chooses each look, and his search, from his notebook alone. He searches a place that has the most weight.
- Apollo gets exactly one look in each hour from the fifth, and the verdict is given on the cave that he chose. If a player is Apollo, those are the first real path and the first cave that his prompts hand to the game.
- Nothing changes the trail or the notebook between turns.
- From dusk until he has chosen a cave, all that a player who is Apollo is shown comes from his notebook or from his two prompts. The trail can't add a line, drop one or change their order outside those prompts.
- The recap that his prompts are given for `score` is made from the earlier dawns and the count of nights alone.

The compiler also checks that a game uses no clock, setting or random number once its seed is chosen, so the same seed and commands give the same game.

### Where the proofs stop
- A few claims assume that `Route.refusal` and `Route.can_hide_by_dawn` return, as `stet prove` says. Both are proved to end, and not to panic unless the stack runs out. That leaves the assumption that there's enough stack and memory for their search, which looks at most ten hours ahead.
- Some also assume that the computer's Apollo returns a choice, and that a night's map, Apollo's memory, Hermes's plan and a recap can be worked out. That's only tested. So is that the weights never overflow.
- The rest of the program isn't proved to end or to be free of panics.
- That a prompt reads each typed line rightly, and drops no move, look or search, is only tested.
- That the computer's Hermes plays each night as he was set up for it is only tested. The rule about hour 8 relies on that.
- Secrecy covers what's printed, and not how long it takes. Nor does it hide the seed, which is printed first, and decides the computer's trail: `watch` with the same seed shows it.
- Apollo's two prompts are proved to be given his real notebook. That they're given nothing else of the night is only tested, since a claim can't forbid a function a new argument. So is that a night's opening lines give nothing away.
- The proofs are about the notebook and the trail. They don't say that any chart, report or recap shows them rightly.

## What's checked as it runs
- That a cave can be reached from the Meadow, as each night begins.
- That each order in the plan of the computer's Hermes is a legal one, before he gives it.

## What's only tested
- That the dawn report shows the true trail and what Apollo thought in each hour. Both are read back from the reports of random games.
- That each line of `score` agrees with its dawn report and with what Apollo remembers, and that a match prints the same with `score` as without it, apart from the recaps and the questions that follow them. Both are read back from random matches, in both roles.
- That a place can be typed as the game's sentences name it, and that `cave` after a place changes nothing. Both are tried on random lines, for every command that takes a place.
- That the role, the seed and the number of nights on the command line are the ones played.
- The maps, the percentages, who is named the winner of a night or a match and all else that's printed, the exit codes, and how a tie between caves is broken.
- That on later nights the computer's Hermes draws each style about as often, and drives the trail that he drew however Apollo plays.
- How well the computer plays. On a single night its Apollo beats its Hermes about seven times out of ten. Two walks and `hide` beat him on about three first nights in four, but on only about one second night in nine.
- What memory costs a Hermes who drives random trails of one style. With an early or midway style he wins at least half of his first nights, and at most one fifth night in ten. With a late one he keeps at least two thirds of his wins.

Apollo's whole list of routes, and each place's share of the weight, are also compared, hour by hour, with a separate model of the rules.
