THE BACKWARD CATTLE (seed 7)

Hermes is one day old, and has stolen Apollo's cattle from the Meadow. He has
ten hours to drive them, unseen, into one of the [caves].

- Walking a path takes an hour. Backing along it takes two, and leaves prints
  that point the wrong way.
- The herd treads no path twice. It stops only in a cave, and then for good.
- From hour 5, Apollo inspects one path an hour. He sees which way any prints
  point, and if they're fresh (0-1 hours old), cool (2-4) or stale (5 or more).
- At dawn he searches one cave, and wins if the herd is in it.

=== Night 1 of 3 (seed 7) ===
   [Alder] ------  Briar  ------ Clover  ------  [Dew]  ------   Elm

      |              |              |              |              |
    Fern          [Gorse]        Heather ------   Ivy          Juniper

      |              |              |              |              |
   Kestrel ------ Laurel  ------ Meadow  ------ Nettle  ------ [Olive]

      |              |              |              |              |
  [Poplar] ------ Quince  ------  Reed   ------ [Sage]  ------  Thyme

      |                                            |              |
     Urn   ------  Vine   ------[Willow] ------ Xanthe  ------[Yarrow]


== Hour 1 of 10 ==
Hermes backs the herd from Meadow to Nettle. The prints point to Meadow.

== Hour 2 of 10 ==
The herd shuffles on backward, and reaches Nettle.

== Hour 3 of 10 ==
Hermes backs the herd from Nettle to Olive. The prints point to Nettle.

== Hour 4 of 10 ==
The herd shuffles on backward, and reaches Olive.

== Hour 5 of 10 ==
Hermes walks the herd from Olive to Thyme.
Apollo inspects Meadow-Nettle: cool prints pointing to Meadow (hours 1-3).
52 routes left. Most suspected: Thyme 12%, Yarrow 12%, Clover 8%.

== Hour 6 of 10 ==
Hermes backs the herd from Thyme to Yarrow. The prints point to Thyme.
Apollo inspects Nettle-Sage: no prints by hour 6.
68 routes left. Most suspected: Clover 15%, Elm 15%, Dew 12%.

== Hour 7 of 10 ==
The herd shuffles on backward, and reaches Yarrow.
Apollo inspects Ivy-Nettle: no prints by hour 7.
73 routes left. Most suspected: Xanthe 19%, Sage 14%, Yarrow 14%.

== Hour 8 of 10 ==
Hermes walks the herd from Yarrow to Xanthe.
Apollo inspects Sage-Thyme: no prints by hour 8.
73 routes left. Most suspected: Dew 19%, Sage 14%, Willow 14%.

== Hour 9 of 10 ==
Hermes backs the herd from Xanthe to Sage. The prints point to Xanthe.
Apollo inspects Willow-Xanthe: no prints by hour 9.
74 routes left. Most suspected: Sage 32%, Dew 22%, Yarrow 11%.

== Hour 10 of 10 ==
The herd shuffles on backward, and reaches Sage.
Apollo inspects Sage-Xanthe: fresh prints pointing to Xanthe (hours 9-10).
6 routes left. Most suspected: Sage 100%.

== Dawn ==
  THE TRUE TRAIL                          APOLLO'S SUSPICIONS

  [A]---- B ---- C ----[D]---- E          [A]---- B ---- C ----[D]---- E

   |      |      |      |      |           |      |      |      |      |
   F     [G]     H ---- I      J           F     [G]     H ---- I      J

   |      |      |      |      |           |      |      |      x      |
   K ---- L ---- M ~>~> N ~>~>[O]          K ---- L ---- M <<<< N ----[O]

   |      |      |      |      v           |      |      |      x      |
  [P]---- Q ---- R ----[S]---- T          [P]---- Q ---- R ----[S]-xx- T
                      herd                                    100%
   |                   ~^~    ~v~          |                    v      |
   U ---- V ----[W]---- X <<<<[Y]          U ---- V ----[W]-xx- X ----[Y]


  >> walked   ~> walked backward          >> prints found   x none found

Hour  Hermes         Apollo found     Routes  Suspected    Truth
   1  backed M to N                        8  Heather 25%  Nettle 25%
   2  still backing                       24  Ivy 17%      Nettle 4%
   3  backed N to O                       76  Sage 11%     Olive 5%
   4  still backing                      219  Dew 8%       Olive 5%
   5  walked O to T  M-N cool, to M       52  Thyme 12%    Thyme 12%
   6  backed T to Y  N-S nothing          68  Clover 15%   Yarrow 9%
   7  still backing  I-N nothing          73  Xanthe 19%   Yarrow 14%
   8  walked Y to X  S-T nothing          73  Dew 19%      Xanthe 12%
   9  backed X to S  W-X nothing          74  Sage 32%     Sage 32%
  10  still backing  S-X fresh, to X       6  Sage 100%    Sage 100%

The true trail is one of the 6 routes that Apollo still thought possible.

Apollo searches Sage Cave, and finds his cattle. Apollo wins!
Score: Hermes 0, Apollo 1.

=== Night 2 of 3 (seed 8) ===
Apollo remembers 1 late backward night.
The percentages expect a repeat, but Hermes draws each night's style at random.
Only 100% is sure.
   [Alder] ------  Briar  ------[Clover] ------   Dew   ------  [Elm]

      |              |                                            |
    Fern   ------  Gorse  ------ Heather ------  [Ivy]  ------ Juniper

      |                             |              |              |
  [Kestrel]------ Laurel  ------ Meadow  ------ Nettle  ------  Olive

      |                             |              |              |
   Poplar  ------[Quince] ------  Reed   ------  Sage   ------ [Thyme]

      |              |              |              |              |
     Urn   ------  Vine         [Willow] ------ Xanthe  ------ Yarrow


== Hour 1 of 10 ==
Hermes walks the herd from Meadow to Nettle.

== Hour 2 of 10 ==
Hermes backs the herd from Nettle to Olive. The prints point to Nettle.

== Hour 3 of 10 ==
The herd shuffles on backward, and reaches Olive.

== Hour 4 of 10 ==
Hermes walks the herd from Olive to Juniper.

== Hour 5 of 10 ==
Hermes walks the herd from Juniper to Ivy.
Apollo inspects Meadow-Nettle: cool prints pointing to Nettle (hours 1-3).
144 routes left. Most suspected: Yarrow 12%, Elm 9%, Willow 9%.

== Hour 6 of 10 ==
Hermes walks the herd from Ivy to Heather.
Apollo inspects Nettle-Sage: no prints by hour 6.
184 routes left. Most suspected: Dew 9%, Nettle 9%, Reed 9%.

== Hour 7 of 10 ==
Hermes walks the herd from Heather to Gorse.
Apollo inspects Ivy-Nettle: no prints by hour 7.
196 routes left. Most suspected: Willow 16%, Xanthe 11%, Meadow 10%.

== Hour 8 of 10 ==
Hermes walks the herd from Gorse to Briar.
Apollo inspects Olive-Thyme: no prints by hour 8.
138 routes left. Most suspected: Clover 18%, Briar 18%, Fern 9%.

== Hour 9 of 10 ==
Hermes walks the herd from Briar to Clover.
Apollo inspects Heather-Meadow: no prints by hour 9.
170 routes left. Most suspected: Clover 28%, Alder 26%, Briar 20%.

== Hour 10 of 10 ==
The herd lies hidden in Clover Cave.
Apollo inspects Fern-Kestrel: no prints by hour 10.
168 routes left. Most suspected: Alder 55%, Clover 38%, Elm 3%.

== Dawn ==
  THE TRUE TRAIL                          APOLLO'S SUSPICIONS

  [A]---- B >>>>[C]---- D ----[E]         [A]---- B ----[C]---- D ----[E]
               herd                       55%           38%           3%
   |      ^                    |           |      |                    |
   F ---- G <<<< H <<<<[I]<<<< J           F ---- G ---- H ----[I]---- J
                                                               3%
   |             |      |      ^           x             x      x      |
  [K]---- L ---- M >>>> N ~>~> O          [K]---- L ---- M >>>> N ---- O

   |             |      |      |           |             |      x      x
   P ----[Q]---- R ---- S ----[T]          P ----[Q]---- R ---- S ----[T]
                                                                      1%
   |      |      |      |      |           |      |      |      |      |
   U ---- V     [W]---- X ---- Y           U ---- V     [W]---- X ---- Y


  >> walked   ~> walked backward          >> prints found   x none found

Hour  Hermes         Apollo found    Routes  Suspected    Truth
   1  walked M to N                       8  Heather 25%  Nettle 25%
   2  backed N to O                      22  Ivy 17%      Olive 8%
   3  still backing                      70  Ivy 12%      Olive 5%
   4  walked O to J                     202  Thyme 10%    Juniper 9%
   5  walked J to I  M-N cool, to N     144  Yarrow 12%   Ivy 5%
   6  walked I to H  N-S nothing        184  Dew 9%       Heather 4%
   7  walked H to G  I-N nothing        196  Willow 16%   Gorse 5%
   8  walked G to B  O-T nothing        138  Clover 18%   Briar 18%
   9  walked B to C  H-M nothing        170  Clover 28%   Clover 28%
  10  hid in C       F-K nothing        168  Alder 55%    Clover 38%

The true trail is one of the 168 routes that Apollo still thought possible.

Apollo searches Alder Cave, and finds only bats.
The cattle are in Clover Cave. Hermes wins!
Score: Hermes 1, Apollo 1.

=== Night 3 of 3 (seed 9) ===
Apollo remembers 2 late backward nights.
The percentages expect a repeat, but Hermes draws each night's style at random.
Only 100% is sure.
    Alder  ------ [Briar]        Clover  ------  [Dew]  ------   Elm

      |              |              |              |              |
   [Fern]          Gorse  ------ Heather ------   Ivy   ------ Juniper

      |              |              |                             |
   Kestrel ------ Laurel  ------ Meadow  ------ Nettle  ------ [Olive]

                     |              |              |              |
   Poplar  ------ Quince  ------  Reed   ------ [Sage]          Thyme

      |              |              |              |              |
    [Urn]  ------  Vine   ------[Willow] ------ Xanthe  ------[Yarrow]


== Hour 1 of 10 ==
Hermes walks the herd from Meadow to Laurel.

== Hour 2 of 10 ==
Hermes walks the herd from Laurel to Gorse.

== Hour 3 of 10 ==
Hermes backs the herd from Gorse to Briar. The prints point to Gorse.

== Hour 4 of 10 ==
The herd shuffles on backward, and reaches Briar.

== Hour 5 of 10 ==
The herd lies hidden in Briar Cave.
Apollo inspects Meadow-Reed: no prints by hour 5.
367 routes left. Most suspected: Willow 9%, Elm 9%, Alder 7%.

== Hour 6 of 10 ==
The herd lies hidden in Briar Cave.
Apollo inspects Laurel-Meadow: stale prints pointing to Laurel (hour 1).
228 routes left. Most suspected: Xanthe 11%, Dew 8%, Nettle 8%.

== Hour 7 of 10 ==
The herd lies hidden in Briar Cave.
Apollo inspects Laurel-Quince: no prints by hour 7.
211 routes left. Most suspected: Elm 15%, Dew 12%, Olive 10%.

== Hour 8 of 10 ==
The herd lies hidden in Briar Cave.
Apollo inspects Gorse-Heather: no prints by hour 8.
42 routes left. Most suspected: Briar 49%, Fern 49%, Quince 2%.

== Hour 9 of 10 ==
The herd lies hidden in Briar Cave.
Apollo inspects Briar-Gorse: stale prints pointing to Gorse (hours 1-4).
10 routes left. Most suspected: Fern 92%, Briar 8%.

== Hour 10 of 10 ==
The herd lies hidden in Briar Cave.
Apollo inspects Alder-Briar: no prints by hour 10.
2 routes left. Most suspected: Briar 100%.

== Dawn ==
  THE TRUE TRAIL                          APOLLO'S SUSPICIONS

   A ----[B]     C ----[D]---- E           A -xx-[B]     C ----[D]---- E
        herd                                    100%
   |     ~^~     |      |      |           |      v      |      |      |
  [F]     G ---- H ---- I ---- J          [F]     G -xx- H ---- I ---- J

   |      ^      |             |           |      |      |             |
   K ---- L <<<< M ---- N ----[O]          K ---- L <<<< M ---- N ----[O]

          |      |      |      |                  x      x      |      |
   P ---- Q ---- R ----[S]     T           P ---- Q ---- R ----[S]     T

   |      |      |      |      |           |      |      |      |      |
  [U]---- V ----[W]---- X ----[Y]         [U]---- V ----[W]---- X ----[Y]


  >> walked   ~> walked backward          >> prints found   x none found

Hour  Hermes         Apollo found     Routes  Suspected    Truth
   1  walked M to L                        8  Heather 25%  Laurel 25%
   2  walked L to G                       26  Gorse 14%    Gorse 14%
   3  backed G to B                       81  Sage 11%     Briar 4%
   4  still backing                      224  Vine 8%      Briar 6%
   5  hid in B       M-R nothing         367  Willow 9%    Briar 4%
   6  hid in B       L-M stale, to L     228  Xanthe 11%   Briar 5%
   7  hid in B       L-Q nothing         211  Elm 15%      Briar 7%
   8  hid in B       G-H nothing          42  Briar 49%    Briar 49%
   9  hid in B       B-G stale, to G      10  Fern 92%     Briar 8%
  10  hid in B       A-B nothing           2  Briar 100%   Briar 100%

The true trail is one of the 2 routes that Apollo still thought possible.

Apollo searches Briar Cave, and finds his cattle. Apollo wins!
Score: Hermes 1, Apollo 2.
Apollo takes the match.
