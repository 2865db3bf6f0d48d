THE BACKWARD CATTLE (seed 7)

Hermes is one day old, and has stolen Apollo's cattle from the Meadow. He has
ten hours to drive them, unseen, into one of the [caves].

- Walking a path takes an hour. Backing along it takes two, and leaves prints
  that point the wrong way.
- The herd treads no path twice. It stops only in a cave, and then for good.
- From hour 5, Apollo inspects one path an hour. He sees which way any prints
  point, and if they're fresh (0-1 hours old), cool (2-4) or stale (5 or more).
- At dawn he searches one cave, and wins if the herd is in it.

=== Night 1 of 3 (seed 7) ===
You are Hermes. A place's initial will do for its name.
  walk PLACE      (or w) drive the herd forward, in one hour
  back PLACE      (or b) drive it backward, in two
  hide            stay in this cave until dawn
  routes [PLACE]  (or r) list the routes that Apollo thinks possible
  score           recap the match, and see what style hiding would give
  map, help, quit
The map shows your trail, >> forward and ~> backward, and the herd as *.
Every route has a style. It's early if the herd's first hour in hiding is hour
5 or before, midway if that's hour 6 or 7, and otherwise, or until then, late.
It's also forward, or backward once it has a backward stretch.
In each hour, one vote is shared among all the routes that Hermes could have
taken, and each earlier night's trail adds a vote for the routes of its style.
A route that a clue rules out takes its weight away with it.
A percentage is a place's share of the weight that's left.

== Hour 1 of 10 ==
   [Alder] ------  Briar  ------ Clover  ------  [Dew]  ------   Elm

      |              |              |              |              |
    Fern          [Gorse]        Heather ------   Ivy          Juniper

      |              |              |              |              |
   Kestrel ------ Laurel  ------ Meadow  ------ Nettle  ------ [Olive]
                                * 100% *
      |              |              |              |              |
  [Poplar] ------ Quince  ------  Reed   ------ [Sage]  ------  Thyme

      |                                            |              |
     Urn   ------  Vine   ------[Willow] ------ Xanthe  ------[Yarrow]

The herd is at Meadow. Your move? (walk H/L/N/R, back H/L/N/R)
Hermes walks the herd from Meadow to Nettle.

== Hour 2 of 10 ==
   [Alder] ------  Briar  ------ Clover  ------  [Dew]  ------   Elm

      |              |              |              |              |
    Fern          [Gorse]        Heather ------   Ivy          Juniper
                                   25%
      |              |              |              |              |
   Kestrel ------ Laurel  ------ Meadow  >>>>>> Nettle  ------ [Olive]
                    25%                         * 25% *
      |              |              |              |              |
  [Poplar] ------ Quince  ------  Reed   ------ [Sage]  ------  Thyme
                                   25%
      |                                            |              |
     Urn   ------  Vine   ------[Willow] ------ Xanthe  ------[Yarrow]

The herd is at Nettle. Your move? (walk I/O/S, back I/O/S)
Hermes backs the herd from Nettle to Olive. The prints point to Nettle.

== Hour 3 of 10 ==
The herd shuffles on backward, and reaches Olive.

== Hour 4 of 10 ==
   [Alder] ------  Briar  ------ Clover  ------  [Dew]  ------   Elm
                    5%             4%             8%
      |              |              |              |              |
    Fern          [Gorse]        Heather ------   Ivy          Juniper
     3%             5%             3%             8%             3%
      |              |              |              |              |
   Kestrel ------ Laurel  ------ Meadow  >>>>>> Nettle  ~>~>~> [Olive]
     4%             3%                            5%           * 5% *
      |              |              |              |              |
  [Poplar] ------ Quince  ------  Reed   ------ [Sage]  ------  Thyme
     8%             8%             5%             11%            8%
      |                                            |              |
     Urn   ------  Vine   ------[Willow] ------ Xanthe  ------[Yarrow]
                                                  5%
The herd is at Olive. Your move? (walk J/T, back J/T, hide)
The herd lies hidden in Olive Cave.

== Hour 5 of 10 ==
The herd lies hidden in Olive Cave.
Apollo inspects Meadow-Nettle: cool prints pointing to Nettle (hours 1-3).
127 routes left. Most suspected: Yarrow 14%, Clover 8%, Elm 8%.

== Hour 6 of 10 ==
The herd lies hidden in Olive Cave.
Apollo inspects Nettle-Sage: no prints by hour 6.
161 routes left. Most suspected: Dew 12%, Briar 9%, Reed 9%.

== Hour 7 of 10 ==
The herd lies hidden in Olive Cave.
Apollo inspects Ivy-Nettle: no prints by hour 7.
164 routes left. Most suspected: Willow 12%, Sage 11%, Xanthe 11%.

== Hour 8 of 10 ==
The herd lies hidden in Olive Cave.
Apollo inspects Olive-Thyme: no prints by hour 8.
81 routes left. Most suspected: Dew 20%, Clover 15%, Heather 15%.

== Hour 9 of 10 ==
The herd lies hidden in Olive Cave.
Apollo inspects Briar-Clover: no prints by hour 9.
66 routes left. Most suspected: Dew 30%, Nettle 24%, Sage 15%.

== Hour 10 of 10 ==
The herd lies hidden in Olive Cave.
Apollo inspects Ivy-Nettle: no prints by hour 10.
40 routes left. Most suspected: Dew 85%, Gorse 5%, Olive 5%.

== Dawn ==
  THE TRUE TRAIL                          APOLLO'S SUSPICIONS

  [A]---- B ---- C ----[D]---- E          [A]---- B -xx- C ----[D]---- E
                                                               85%
   |      |      |      |      |           |      |      |      |      |
   F     [G]     H ---- I      J           F     [G]     H ---- I      J
                                                 5%
   |      |      |      |      |           |      |      |      x      |
   K ---- L ---- M >>>> N ~>~>[O]          K ---- L ---- M >>>> N ----[O]
                             herd                                     5%
   |      |      |      |      |           |      |      |      x      x
  [P]---- Q ---- R ----[S]---- T          [P]---- Q ---- R ----[S]---- T
                                                               5%
   |                    |      |           |                    |      |
   U ---- V ----[W]---- X ----[Y]          U ---- V ----[W]---- X ----[Y]


  >> walked   ~> walked backward          >> prints found   x none found

Hour  Hermes         Apollo found    Routes  Suspected    Truth
   1  walked M to N                       8  Heather 25%  Nettle 25%
   2  backed N to O                      24  Ivy 17%      Olive 8%
   3  still backing                      76  Sage 11%     Olive 5%
   4  hid in O                          219  Dew 8%       Olive 5%
   5  hid in O       M-N cool, to N     127  Yarrow 14%   Olive 6%
   6  hid in O       N-S nothing        161  Dew 12%      Olive 2%
   7  hid in O       I-N nothing        164  Willow 12%   Olive 1%
   8  hid in O       O-T nothing         81  Dew 20%      Olive 2%
   9  hid in O       B-C nothing         66  Dew 30%      Olive 3%
  10  hid in O       I-N nothing         40  Dew 85%      Olive 5%

The true trail is one of the 40 routes that Apollo still thought possible.

Apollo searches Dew Cave, and finds only bats.
The cattle are in Olive Cave. Hermes wins!
Score: Hermes 1, Apollo 0.

=== Night 2 of 3 (seed 8) ===
Apollo remembers 1 early backward night.

== Hour 1 of 10 ==
   [Alder] ------  Briar  ------[Clover] ------   Dew   ------  [Elm]

      |              |                                            |
    Fern   ------  Gorse  ------ Heather ------  [Ivy]  ------ Juniper

      |                             |              |              |
  [Kestrel]------ Laurel  ------ Meadow  ------ Nettle  ------  Olive
                                * 100% *
      |                             |              |              |
   Poplar  ------[Quince] ------  Reed   ------  Sage   ------ [Thyme]

      |              |              |              |              |
     Urn   ------  Vine         [Willow] ------ Xanthe  ------ Yarrow

The herd is at Meadow. Your move? (walk H/L/N/R, back H/L/N/R)
Hermes walks the herd from Meadow to Laurel.

== Hour 2 of 10 ==
   [Alder] ------  Briar  ------[Clover] ------   Dew   ------  [Elm]

      |              |                                            |
    Fern   ------  Gorse  ------ Heather ------  [Ivy]  ------ Juniper
                                   25%
      |                             |              |              |
  [Kestrel]------ Laurel  <<<<<< Meadow  ------ Nettle  ------  Olive
                  * 25% *                         25%
      |                             |              |              |
   Poplar  ------[Quince] ------  Reed   ------  Sage   ------ [Thyme]
                                   25%
      |              |              |              |              |
     Urn   ------  Vine         [Willow] ------ Xanthe  ------ Yarrow

The herd is at Laurel. Your move? (walk K, back K)
Hermes walks the herd from Laurel to Kestrel.

== Hour 3 of 10 ==
   [Alder] ------  Briar  ------[Clover] ------   Dew   ------  [Elm]

      |              |                                            |
    Fern   ------  Gorse  ------ Heather ------  [Ivy]  ------ Juniper
                    9%             5%             18%
      |                             |              |              |
  [Kestrel]<<<<<< Laurel  <<<<<< Meadow  ------ Nettle  ------  Olive
   * 9% *           5%                            5%             9%
      |                             |              |              |
   Poplar  ------[Quince] ------  Reed   ------  Sage   ------ [Thyme]
                    9%             5%             18%
      |              |              |              |              |
     Urn   ------  Vine         [Willow] ------ Xanthe  ------ Yarrow
                                   9%
The herd is at Kestrel. Your move? (walk F/P, back F/P, hide)
The herd lies hidden in Kestrel Cave.

== Hour 4 of 10 ==
The herd lies hidden in Kestrel Cave.

== Hour 5 of 10 ==
The herd lies hidden in Kestrel Cave.
Apollo inspects Meadow-Nettle: no prints by hour 5.
309 routes left. Most suspected: Thyme 14%, Kestrel 13%, Ivy 12%.

== Hour 6 of 10 ==
The herd lies hidden in Kestrel Cave.
Apollo inspects Meadow-Reed: no prints by hour 6.
390 routes left. Most suspected: Kestrel 26%, Ivy 24%, Alder 6%.

== Hour 7 of 10 ==
The herd lies hidden in Kestrel Cave.
Apollo inspects Heather-Ivy: no prints by hour 7.
472 routes left. Most suspected: Kestrel 49%, Alder 7%, Clover 6%.

== Hour 8 of 10 ==
The herd lies hidden in Kestrel Cave.
Apollo inspects Laurel-Meadow: stale prints pointing to Laurel (hours 1-3).
372 routes left. Most suspected: Kestrel 43%, Clover 7%, Quince 5%.

== Hour 9 of 10 ==
The herd lies hidden in Kestrel Cave.
Apollo inspects Kestrel-Laurel: stale prints pointing to Kestrel (hours 1-4).
438 routes left. Most suspected: Ivy 13%, Willow 12%, Thyme 9%.

== Hour 10 of 10 ==
The herd lies hidden in Kestrel Cave.
Apollo inspects Reed-Willow: no prints by hour 10.
373 routes left. Most suspected: Ivy 31%, Thyme 21%, Elm 14%.

== Dawn ==
  THE TRUE TRAIL                          APOLLO'S SUSPICIONS

  [A]---- B ----[C]---- D ----[E]         [A]---- B ----[C]---- D ----[E]
                                          5%            9%            14%
   |      |                    |           |      |                    |
   F ---- G ---- H ----[I]---- J           F ---- G ---- H -xx-[I]---- J
                                                               31%
   |             |      |      |           |             |      |      |
  [K]<<<< L <<<< M ---- N ---- O          [K]<<<< L <<<< M -xx- N ---- O
 herd                                     1%
   |             |      |      |           |             x      |      |
   P ----[Q]---- R ---- S ----[T]          P ----[Q]---- R ---- S ----[T]
                                                 12%                  21%
   |      |      |      |      |           |      |      x      |      |
   U ---- V     [W]---- X ---- Y           U ---- V     [W]---- X ---- Y
                                                        7%

  >> walked   ~> walked backward          >> prints found   x none found

Hour  Hermes         Apollo found     Routes  Suspected    Truth
   1  walked M to L                        8  Heather 25%  Laurel 25%
   2  walked L to K                       22  Ivy 18%      Kestrel 9%
   3  hid in K                            70  Ivy 11%      Kestrel 6%
   4  hid in K                           202  Ivy 23%      Kestrel 12%
   5  hid in K       M-N nothing         309  Thyme 14%    Kestrel 13%
   6  hid in K       M-R nothing         390  Kestrel 26%  Kestrel 26%
   7  hid in K       H-I nothing         472  Kestrel 49%  Kestrel 49%
   8  hid in K       L-M stale, to L     372  Kestrel 43%  Kestrel 43%
   9  hid in K       K-L stale, to K     438  Ivy 13%      Kestrel <1%
  10  hid in K       R-W nothing         373  Ivy 31%      Kestrel 1%

The true trail is one of the 373 routes that Apollo still thought possible.

Apollo searches Ivy Cave, and finds only bats.
The cattle are in Kestrel Cave. Hermes wins!
Score: Hermes 2, Apollo 0.

=== Night 3 of 3 (seed 9) ===
Apollo remembers 1 early forward night.
Apollo remembers 1 early backward night.

== Hour 1 of 10 ==
    Alder  ------ [Briar]        Clover  ------  [Dew]  ------   Elm

      |              |              |              |              |
   [Fern]          Gorse  ------ Heather ------   Ivy   ------ Juniper

      |              |              |                             |
   Kestrel ------ Laurel  ------ Meadow  ------ Nettle  ------ [Olive]
                                * 100% *
                     |              |              |              |
   Poplar  ------ Quince  ------  Reed   ------ [Sage]          Thyme

      |              |              |              |              |
    [Urn]  ------  Vine   ------[Willow] ------ Xanthe  ------[Yarrow]

The herd is at Meadow. Your move? (walk H/L/N/R, back H/L/N/R)
Hermes walks the herd from Meadow to Nettle.

== Hour 2 of 10 ==
    Alder  ------ [Briar]        Clover  ------  [Dew]  ------   Elm

      |              |              |              |              |
   [Fern]          Gorse  ------ Heather ------   Ivy   ------ Juniper
                                   25%
      |              |              |                             |
   Kestrel ------ Laurel  ------ Meadow  >>>>>> Nettle  ------ [Olive]
                    25%                         * 25% *
                     |              |              |              |
   Poplar  ------ Quince  ------  Reed   ------ [Sage]          Thyme
                                   25%
      |              |              |              |              |
    [Urn]  ------  Vine   ------[Willow] ------ Xanthe  ------[Yarrow]

The herd is at Nettle. Your move? (walk O/S, back O/S)
Hermes walks the herd from Nettle to Olive.

== Hour 3 of 10 ==
    Alder  ------ [Briar]        Clover  ------  [Dew]  ------   Elm
                                   8%
      |              |              |              |              |
   [Fern]          Gorse  ------ Heather ------   Ivy   ------ Juniper
                    15%            4%             8%
      |              |              |                             |
   Kestrel ------ Laurel  ------ Meadow  >>>>>> Nettle  >>>>>> [Olive]
     8%             4%                            4%           * 8% *
                     |              |              |              |
   Poplar  ------ Quince  ------  Reed   ------ [Sage]          Thyme
                    15%            4%             15%
      |              |              |              |              |
    [Urn]  ------  Vine   ------[Willow] ------ Xanthe  ------[Yarrow]
                                   8%
The herd is at Olive. Your move? (walk J/T, back J/T, hide)
The herd lies hidden in Olive Cave.

== Hour 4 of 10 ==
The herd lies hidden in Olive Cave.

== Hour 5 of 10 ==
The herd lies hidden in Olive Cave.
Apollo inspects Meadow-Reed: no prints by hour 5.
367 routes left. Most suspected: Dew 17%, Briar 16%, Olive 10%.

== Hour 6 of 10 ==
The herd lies hidden in Olive Cave.
Apollo inspects Laurel-Meadow: no prints by hour 6.
526 routes left. Most suspected: Dew 25%, Olive 16%, Sage 12%.

== Hour 7 of 10 ==
The herd lies hidden in Olive Cave.
Apollo inspects Meadow-Nettle: stale prints pointing to Nettle (hours 1-2).
429 routes left. Most suspected: Sage 20%, Willow 20%, Yarrow 19%.

== Hour 8 of 10 ==
The herd lies hidden in Olive Cave.
Apollo inspects Nettle-Sage: no prints by hour 8.
273 routes left. Most suspected: Olive 50%, Yarrow 25%, Dew 4%.

== Hour 9 of 10 ==
The herd lies hidden in Olive Cave.
Apollo inspects Thyme-Yarrow: no prints by hour 9.
257 routes left. Most suspected: Olive 78%, Dew 6%, Briar 4%.

== Hour 10 of 10 ==
The herd lies hidden in Olive Cave.
Apollo inspects Juniper-Olive: no prints by hour 10.
2 routes left. Most suspected: Olive 100%.

== Dawn ==
  THE TRUE TRAIL                          APOLLO'S SUSPICIONS

   A ----[B]     C ----[D]---- E           A ----[B]     C ----[D]---- E

   |      |      |      |      |           |      |      |      |      |
  [F]     G ---- H ---- I ---- J          [F]     G ---- H ---- I ---- J

   |      |      |             |           |      |      |             x
   K ---- L ---- M >>>> N >>>>[O]          K ---- L -xx- M >>>> N ----[O]
                             herd                                    100%
          |      |      |      |                  |      x      x      |
   P ---- Q ---- R ----[S]     T           P ---- Q ---- R ----[S]     T

   |      |      |      |      |           |      |      |      |      x
  [U]---- V ----[W]---- X ----[Y]         [U]---- V ----[W]---- X ----[Y]


  >> walked   ~> walked backward          >> prints found   x none found

Hour  Hermes         Apollo found     Routes  Suspected    Truth
   1  walked M to N                        8  Heather 25%  Nettle 25%
   2  walked N to O                       26  Gorse 15%    Olive 8%
   3  hid in O                            81  Sage 30%     Olive 15%
   4  hid in O                           224  Sage 26%     Olive 13%
   5  hid in O       M-R nothing         367  Dew 17%      Olive 10%
   6  hid in O       L-M nothing         526  Dew 25%      Olive 16%
   7  hid in O       M-N stale, to N     429  Sage 20%     Olive 18%
   8  hid in O       N-S nothing         273  Olive 50%    Olive 50%
   9  hid in O       T-Y nothing         257  Olive 78%    Olive 78%
  10  hid in O       J-O nothing           2  Olive 100%   Olive 100%

The true trail is one of the 2 routes that Apollo still thought possible.

Apollo searches Olive Cave, and finds his cattle. Apollo wins!
Score: Hermes 2, Apollo 1.
Hermes takes the match.
