THE BACKWARD CATTLE (seed 78)

Hermes is one day old, and has stolen Apollo's cattle from the Meadow. He has
ten hours to drive them, unseen, into one of the [caves].

- Walking a path takes an hour. Backing along it takes two, and leaves prints
  that point the wrong way.
- The herd treads no path twice. It stops only in a cave, and then for good.
- From hour 5, Apollo inspects one path an hour. He sees which way any prints
  point, and if they're fresh (0-1 hours old), cool (2-4) or stale (5 or more).
- At dawn he searches one cave, and wins if the herd is in it.

=== Night 1 of 2 (seed 78) ===
You are Apollo. A place's initial will do for its name.
  look PLACE PLACE   (or l) inspect the path between two neighbors
  search CAVE        (or s) at dawn, go in after the herd
  routes [PLACE]     (or r) list the routes that the tracks still allow
  score              recap the match so far
  map, help, quit
The map shows the prints that you've found as >>, and bare paths as x.
Every route has a style. It's early if the herd's first hour in hiding is hour
5 or before, midway if that's hour 6 or 7, and otherwise, or until then, late.
It's also forward, or backward once it has a backward stretch.
In each hour, one vote is shared among all the routes that Hermes could have
taken, and each earlier night's trail adds a vote for the routes of its style.
A route that a clue rules out takes its weight away with it.
A percentage is a place's share of the weight that's left.

== Hour 1 of 10 ==
Apollo sleeps. By now the herd could have taken 8 routes.

== Hour 2 of 10 ==
Apollo sleeps. By now the herd could have taken 24 routes.

== Hour 3 of 10 ==
Apollo sleeps. By now the herd could have taken 79 routes.

== Hour 4 of 10 ==
Apollo sleeps. By now the herd could have taken 214 routes.

== Hour 5 of 10 ==
Apollo lifts his torch. By now the herd could have taken 510 routes.
   [Alder] ------  Briar  ------[Clover] ------   Dew   ------   Elm
     5%             4%             7%             4%             7%
      |              |              |              |              |
    Fern   ------ [Gorse] ------ Heather ------  [Ivy]  ------ Juniper
     2%             4%             4%             3%             3%
                                    |              |
   Kestrel ------ Laurel  ------ Meadow  ------ Nettle  ------ [Olive]
     3%             2%             5%             2%             4%
      |              |              |                             |
   Poplar  ------[Quince] ------  Reed   ------  Sage   ------  Thyme
     4%             3%             3%             4%             4%
      |              |              |              |              |
    [Urn]  ------  Vine          Willow  ------[Xanthe] ------ Yarrow
     8%             3%             3%             5%             5%
Which path will you inspect? (look PLACE PLACE)
Apollo inspects Heather-Meadow: cool prints pointing to Meadow (hours 1-3).
51 routes left. Most suspected: Alder 12%, Briar 12%, Clover 12%.

== Hour 6 of 10 ==
Apollo lifts his torch. By now the herd could have taken 115 routes.
   [Alder] ------  Briar  ------[Clover] ------   Dew   ------   Elm
     16%            5%             12%            5%             13%
      |              |              |              |              |
    Fern   ------ [Gorse] ------ Heather ------  [Ivy]  ------ Juniper
     6%             7%             7%             7%             4%
                                    v              |
   Kestrel ------ Laurel  ------ Meadow  ------ Nettle  ------ [Olive]
                    2%             4%             3%             5%
      |              |              |                             |
   Poplar  ------[Quince] ------  Reed   ------  Sage   ------  Thyme
                                   2%                            2%
      |              |              |              |              |
    [Urn]  ------  Vine          Willow  ------[Xanthe] ------ Yarrow

  Heather-Meadow: cool prints pointing to Meadow (hours 1-3)
Which path will you inspect? (look PLACE PLACE)
Apollo inspects Heather-Ivy: no prints by hour 6.
67 routes left. Most suspected: Alder 27%, Clover 12%, Gorse 12%.

== Hour 7 of 10 ==
Apollo lifts his torch. By now the herd could have taken 149 routes.
   [Alder] ------  Briar  ------[Clover] ------   Dew   ------   Elm
     17%            5%             8%             5%             4%
      |              |              |              |              |
    Fern   ------ [Gorse] ------ Heather --xx--  [Ivy]  ------ Juniper
     14%            11%            13%            11%            5%
                                    v              |
   Kestrel ------ Laurel  ------ Meadow  ------ Nettle  ------ [Olive]
                                   1%             5%             1%
      |              |              |                             |
   Poplar  ------[Quince] ------  Reed   ------  Sage   ------  Thyme

      |              |              |              |              |
    [Urn]  ------  Vine          Willow  ------[Xanthe] ------ Yarrow

  Heather-Meadow: cool prints pointing to Meadow (hours 1-3)
  Heather-Ivy: no prints by hour 6
Which path will you inspect? (look PLACE PLACE)
Apollo inspects Clover-Heather: no prints by hour 7.
57 routes left. Most suspected: Alder 28%, Clover 18%, Briar 12%.

== Hour 8 of 10 ==
Apollo lifts his torch. By now the herd could have taken 114 routes.
   [Alder] ------  Briar  ------[Clover] ------   Dew   ------   Elm
     14%            8%             16%            10%            4%
      |              |              x              |              |
    Fern   ------ [Gorse] ------ Heather --xx--  [Ivy]  ------ Juniper
     8%             19%            9%             9%             2%
                                    v              |
   Kestrel ------ Laurel  ------ Meadow  ------ Nettle  ------ [Olive]
                                                  2%
      |              |              |                             |
   Poplar  ------[Quince] ------  Reed   ------  Sage   ------  Thyme

      |              |              |              |              |
    [Urn]  ------  Vine          Willow  ------[Xanthe] ------ Yarrow

  Heather-Meadow: cool prints pointing to Meadow (hours 1-3)
  Heather-Ivy: no prints by hour 6
  Clover-Heather: no prints by hour 7
Which path will you inspect? (look PLACE PLACE)
Apollo inspects Briar-Gorse: no prints by hour 8.
33 routes left. Most suspected: Clover 30%, Briar 27%, Alder 24%.

== Hour 9 of 10 ==
Apollo lifts his torch. By now the herd could have taken 64 routes.
   [Alder] ------  Briar  ------[Clover] ------   Dew   ------   Elm
     13%            6%             34%            9%
      |              x              x              |              |
    Fern   ------ [Gorse] ------ Heather --xx--  [Ivy]  ------ Juniper
                    22%            9%             6%
                                    v              |
   Kestrel ------ Laurel  ------ Meadow  ------ Nettle  ------ [Olive]

      |              |              |                             |
   Poplar  ------[Quince] ------  Reed   ------  Sage   ------  Thyme

      |              |              |              |              |
    [Urn]  ------  Vine          Willow  ------[Xanthe] ------ Yarrow

  Heather-Meadow: cool prints pointing to Meadow (hours 1-3)
  Heather-Ivy: no prints by hour 6
  Clover-Heather: no prints by hour 7
  Briar-Gorse: no prints by hour 8
Which path will you inspect? (look PLACE PLACE)
Apollo inspects Briar-Clover: no prints by hour 9.
26 routes left. Most suspected: Gorse 54%, Alder 31%, Briar 15%.

== Hour 10 of 10 ==
Apollo lifts his torch. By now the herd could have taken 30 routes.
   [Alder] ------  Briar  --xx--[Clover] ------   Dew   ------   Elm
     27%                           13%
      |              x              x              |              |
    Fern   ------ [Gorse] ------ Heather --xx--  [Ivy]  ------ Juniper
                    60%
                                    v              |
   Kestrel ------ Laurel  ------ Meadow  ------ Nettle  ------ [Olive]

      |              |              |                             |
   Poplar  ------[Quince] ------  Reed   ------  Sage   ------  Thyme

      |              |              |              |              |
    [Urn]  ------  Vine          Willow  ------[Xanthe] ------ Yarrow

  Heather-Meadow: cool prints pointing to Meadow (hours 1-3)
  Heather-Ivy: no prints by hour 6
  Clover-Heather: no prints by hour 7
  Briar-Gorse: no prints by hour 8
  Briar-Clover: no prints by hour 9
Which path will you inspect? (look PLACE PLACE)
Apollo inspects Briar-Gorse: fresh prints pointing to Gorse (hours 9-10).
10 routes left. Most suspected: Gorse 100%.

== Dawn ==
   [Alder] ------  Briar  --xx--[Clover] ------   Dew   ------   Elm

      |              v              x              |              |
    Fern   ------ [Gorse] ------ Heather --xx--  [Ivy]  ------ Juniper
                   100%
                                    v              |
   Kestrel ------ Laurel  ------ Meadow  ------ Nettle  ------ [Olive]

      |              |              |                             |
   Poplar  ------[Quince] ------  Reed   ------  Sage   ------  Thyme

      |              |              |              |              |
    [Urn]  ------  Vine          Willow  ------[Xanthe] ------ Yarrow

  Heather-Meadow: cool prints pointing to Meadow (hours 1-3)
  Heather-Ivy: no prints by hour 6
  Clover-Heather: no prints by hour 7
  Briar-Gorse: no prints by hour 8
  Briar-Clover: no prints by hour 9
  Briar-Gorse: fresh prints pointing to Gorse (hours 9-10)
Which cave will you search? (search A/C/G/I/O/Q/U/X)
  THE TRUE TRAIL                          APOLLO'S SUSPICIONS

  [A]~>~> B ----[C]---- D ---- E          [A]---- B -xx-[C]---- D ---- E

  ~^~     v      |      |      |           |      v      x      |      |
   F <~<~[G]<<<< H ----[I]---- J           F ----[G]---- H -xx-[I]---- J
        herd                                    100%
                ~^~     |                                v      |
   K ---- L ---- M ---- N ----[O]          K ---- L ---- M ---- N ----[O]

   |      |      |             |           |      |      |             |
   P ----[Q]---- R ---- S ---- T           P ----[Q]---- R ---- S ---- T

   |      |      |      |      |           |      |      |      |      |
  [U]---- V      W ----[X]---- Y          [U]---- V      W ----[X]---- Y


  >> walked   ~> walked backward          >> prints found   x none found

Hour  Hermes         Apollo found     Routes  Suspected    Truth
   1  backed M to H                        8  Heather 25%  Heather 25%
   2  still backing                       24  Ivy 17%      Heather 4%
   3  walked H to G                       79  Ivy 10%      Gorse 5%
   4  backed G to F                      214  Dew 7%       Fern 2%
   5  still backing  H-M cool, to M       51  Alder 12%    Fern 6%
   6  backed F to A  H-I nothing          67  Alder 27%    Alder 27%
   7  still backing  C-H nothing          57  Alder 28%    Alder 28%
   8  backed A to B  B-G nothing          33  Clover 30%   Briar 27%
   9  still backing  B-C nothing          26  Gorse 54%    Briar 15%
  10  walked B to G  B-G fresh, to G      10  Gorse 100%   Gorse 100%

The true trail is one of the 10 routes that Apollo still thought possible.

Apollo searches Gorse Cave, and finds his cattle. Apollo wins!
Score: Hermes 0, Apollo 1.

=== Night 2 of 2 (seed 79) ===
Apollo remembers 1 late backward night.
The percentages expect a repeat, but Hermes draws each night's style at random.
Only 100% is sure.

== Hour 1 of 10 ==
Apollo sleeps. By now the herd could have taken 8 routes.

== Hour 2 of 10 ==
Apollo sleeps. By now the herd could have taken 22 routes.

== Hour 3 of 10 ==
Apollo sleeps. By now the herd could have taken 69 routes.

== Hour 4 of 10 ==
Apollo sleeps. By now the herd could have taken 185 routes.

== Hour 5 of 10 ==
Apollo lifts his torch. By now the herd could have taken 452 routes.
   [Alder] ------  Briar  ------ Clover  ------   Dew   ------   Elm
     9%             4%             7%             5%             7%
      |              |              |              |              |
    Fern   ------  Gorse  ------ Heather ------  [Ivy]  ------ Juniper
     3%             2%             3%             6%             4%
                     |              |                             |
  [Kestrel]------ Laurel  ------ Meadow  ------ Nettle  ------ [Olive]
     4%             2%             3%             1%             4%
      |                             |                             |
   Poplar  ------[Quince] ------  Reed   ------ [Sage]  ------  Thyme
     3%             2%             2%             4%             3%
      |              |              |              |              |
     Urn   ------  Vine         [Willow] ------ Xanthe  ------[Yarrow]
     5%             2%             2%             3%             7%
Which path will you inspect? (look PLACE PLACE)
Apollo inspects Heather-Meadow: cool prints pointing to Meadow (hours 1-3).
49 routes left. Most suspected: Alder 13%, Briar 13%, Dew 13%.

== Hour 6 of 10 ==
Apollo lifts his torch. By now the herd could have taken 120 routes.
   [Alder] ------  Briar  ------ Clover  ------   Dew   ------   Elm
     14%            5%             9%             5%             13%
      |              |              |              |              |
    Fern   ------  Gorse  ------ Heather ------  [Ivy]  ------ Juniper
     6%             4%             7%             5%             6%
                     |              v                             |
  [Kestrel]------ Laurel  ------ Meadow  ------ Nettle  ------ [Olive]
     5%             3%             4%             3%             5%
      |                             |                             |
   Poplar  ------[Quince] ------  Reed   ------ [Sage]  ------  Thyme
     2%                            2%                            2%
      |              |              |              |              |
     Urn   ------  Vine         [Willow] ------ Xanthe  ------[Yarrow]

  Heather-Meadow: cool prints pointing to Meadow (hours 1-3)
Which path will you inspect? (look PLACE PLACE)
Apollo inspects Gorse-Heather: no prints by hour 6.
73 routes left. Most suspected: Elm 21%, Juniper 10%, Ivy 9%.

== Hour 7 of 10 ==
Apollo lifts his torch. By now the herd could have taken 160 routes.
   [Alder] ------  Briar  ------ Clover  ------   Dew   ------   Elm
     6%             5%             4%             5%             8%
      |              |              |              |              |
    Fern   ------  Gorse  --xx-- Heather ------  [Ivy]  ------ Juniper
     7%             8%             9%             8%             14%
                     |              v                             |
  [Kestrel]------ Laurel  ------ Meadow  ------ Nettle  ------ [Olive]
     1%             5%             3%             3%             8%
      |                             |                             |
   Poplar  ------[Quince] ------  Reed   ------ [Sage]  ------  Thyme
                                                  1%             5%
      |              |              |              |              |
     Urn   ------  Vine         [Willow] ------ Xanthe  ------[Yarrow]
                                                                 1%
  Heather-Meadow: cool prints pointing to Meadow (hours 1-3)
  Gorse-Heather: no prints by hour 6
Which path will you inspect? (look PLACE PLACE)
Apollo inspects Clover-Heather: no prints by hour 7.
72 routes left. Most suspected: Elm 12%, Olive 11%, Briar 10%.

== Hour 8 of 10 ==
Apollo lifts his torch. By now the herd could have taken 142 routes.
   [Alder] ------  Briar  ------ Clover  ------   Dew   ------   Elm
     7%             8%             4%             6%             1%
      |              |              x              |              |
    Fern   ------  Gorse  --xx-- Heather ------  [Ivy]  ------ Juniper
     1%             4%                            15%            6%
                     |              v                             |
  [Kestrel]------ Laurel  ------ Meadow  ------ Nettle  ------ [Olive]
                    3%             4%                            11%
      |                             |                             |
   Poplar  ------[Quince] ------  Reed   ------ [Sage]  ------  Thyme
                                   3%             7%             8%
      |              |              |              |              |
     Urn   ------  Vine         [Willow] ------ Xanthe  ------[Yarrow]
                                                  3%             7%
  Heather-Meadow: cool prints pointing to Meadow (hours 1-3)
  Gorse-Heather: no prints by hour 6
  Clover-Heather: no prints by hour 7
Which path will you inspect? (look PLACE PLACE)
Apollo inspects Ivy-Juniper: no prints by hour 8.
53 routes left. Most suspected: Alder 19%, Olive 19%, Briar 17%.

== Hour 9 of 10 ==
Apollo lifts his torch. By now the herd could have taken 92 routes.
   [Alder] ------  Briar  ------ Clover  ------   Dew   ------   Elm
     26%            4%
      |              |              x              |              |
    Fern   ------  Gorse  --xx-- Heather ------  [Ivy]  --xx-- Juniper
     7%                                           14%            4%
                     |              v                             |
  [Kestrel]------ Laurel  ------ Meadow  ------ Nettle  ------ [Olive]
     2%             7%                                           24%
      |                             |                             |
   Poplar  ------[Quince] ------  Reed   ------ [Sage]  ------  Thyme
                                                  2%             7%
      |              |              |              |              |
     Urn   ------  Vine         [Willow] ------ Xanthe  ------[Yarrow]
                                                                 2%
  Heather-Meadow: cool prints pointing to Meadow (hours 1-3)
  Gorse-Heather: no prints by hour 6
  Clover-Heather: no prints by hour 7
  Ivy-Juniper: no prints by hour 8
Which path will you inspect? (look PLACE PLACE)
Apollo inspects Elm-Juniper: no prints by hour 9.
44 routes left. Most suspected: Alder 56%, Fern 14%, Laurel 14%.

== Hour 10 of 10 ==
Apollo lifts his torch. By now the herd could have taken 44 routes.
   [Alder] ------  Briar  ------ Clover  ------   Dew   ------   Elm
     79%
      |              |              x              |              x
    Fern   ------  Gorse  --xx-- Heather ------  [Ivy]  --xx-- Juniper
                                                  2%
                     |              v                             |
  [Kestrel]------ Laurel  ------ Meadow  ------ Nettle  ------ [Olive]
     19%
      |                             |                             |
   Poplar  ------[Quince] ------  Reed   ------ [Sage]  ------  Thyme

      |              |              |              |              |
     Urn   ------  Vine         [Willow] ------ Xanthe  ------[Yarrow]

  Heather-Meadow: cool prints pointing to Meadow (hours 1-3)
  Gorse-Heather: no prints by hour 6
  Clover-Heather: no prints by hour 7
  Ivy-Juniper: no prints by hour 8
  Elm-Juniper: no prints by hour 9
Which path will you inspect? (look PLACE PLACE)
Apollo inspects Gorse-Laurel: no prints by hour 10.
36 routes left. Most suspected: Alder 97%, Ivy 3%.

== Dawn ==
   [Alder] ------  Briar  ------ Clover  ------   Dew   ------   Elm
     97%
      |              |              x              |              x
    Fern   ------  Gorse  --xx-- Heather ------  [Ivy]  --xx-- Juniper
                                                  3%
                     x              v                             |
  [Kestrel]------ Laurel  ------ Meadow  ------ Nettle  ------ [Olive]

      |                             |                             |
   Poplar  ------[Quince] ------  Reed   ------ [Sage]  ------  Thyme

      |              |              |              |              |
     Urn   ------  Vine         [Willow] ------ Xanthe  ------[Yarrow]

  Heather-Meadow: cool prints pointing to Meadow (hours 1-3)
  Gorse-Heather: no prints by hour 6
  Clover-Heather: no prints by hour 7
  Ivy-Juniper: no prints by hour 8
  Elm-Juniper: no prints by hour 9
  Gorse-Laurel: no prints by hour 10
Which cave will you search? (search A/I/K/O/Q/S/W/Y)
  THE TRUE TRAIL                          APOLLO'S SUSPICIONS

  [A]---- B ---- C ---- D ---- E          [A]---- B ---- C ---- D ---- E
                                          97%
   |      |      |      |      |           |      |      x      |      x
   F ---- G ---- H >>>>[I]---- J           F ---- G -xx- H ----[I]-xx- J
                      herd                                     3%
          |     ~^~            |                  x      v             |
  [K]---- L ---- M ---- N ----[O]         [K]---- L ---- M ---- N ----[O]

   |             |             |           |             |             |
   P ----[Q]---- R ----[S]---- T           P ----[Q]---- R ----[S]---- T

   |      |      |      |      |           |      |      |      |      |
   U ---- V     [W]---- X ----[Y]          U ---- V     [W]---- X ----[Y]


  >> walked   ~> walked backward          >> prints found   x none found

Hour  Hermes         Apollo found    Routes  Suspected    Truth
   1  backed M to H                       8  Heather 25%  Heather 25%
   2  still backing                      22  Gorse 17%    Heather 6%
   3  walked H to I                      69  Gorse 11%    Ivy 6%
   4  hid in I                          185  Briar 10%    Ivy 4%
   5  hid in I       H-M cool, to M      49  Alder 13%    Ivy 6%
   6  hid in I       G-H nothing         73  Elm 21%      Ivy 9%
   7  hid in I       C-H nothing         72  Elm 12%      Ivy 7%
   8  hid in I       I-J nothing         53  Alder 19%    Ivy 2%
   9  hid in I       E-J nothing         44  Alder 56%    Ivy 2%
  10  hid in I       G-L nothing         36  Alder 97%    Ivy 3%

The true trail is one of the 36 routes that Apollo still thought possible.

Apollo searches Alder Cave, and finds only bats.
The cattle are in Ivy Cave. Hermes wins!
Score: Hermes 1, Apollo 1.
The match is drawn.
