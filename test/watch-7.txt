THE BACKWARD CATTLE (seed 7)

Hermes is one day old, and has stolen Apollo's cattle from the Meadow. He has
ten hours to drive them, unseen, into one of the [caves].

- Walking a path takes an hour. Backing along it takes two, and leaves prints
  that point the wrong way.
- The herd treads no path twice. It stops only in a cave, and then for good.
- From hour 5, Apollo inspects one path an hour. He sees which way any prints
  point, and if they're fresh (0-1 hours old), cool (2-4) or stale (5 or more).
- At dawn he searches one cave, and wins if the herd is in it.

   [Alder] ------  Briar  ------ Clover  ------  [Dew]  ------   Elm

      |              |              |              |              |
    Fern          [Gorse]        Heather ------   Ivy          Juniper

      |              |              |              |              |
   Kestrel ------ Laurel  ------ Meadow  ------ Nettle  ------ [Olive]

      |              |              |              |              |
  [Poplar] ------ Quince  ------  Reed   ------ [Sage]  ------  Thyme

      |                                            |              |
     Urn   ------  Vine   ------[Willow] ------ Xanthe  ------[Yarrow]


== Hour 1 of 10 ==
Hermes backs the herd from Meadow to Nettle. The prints point to Meadow.

== Hour 2 of 10 ==
The herd shuffles on backward, and reaches Nettle.

== Hour 3 of 10 ==
Hermes backs the herd from Nettle to Olive. The prints point to Nettle.

== Hour 4 of 10 ==
The herd shuffles on backward, and reaches Olive.

== Hour 5 of 10 ==
Hermes walks the herd from Olive to Thyme.
Apollo inspects Meadow-Nettle: cool prints pointing to Meadow (hours 1-3).
52 routes left. Most suspected: Thyme 12%, Yarrow 12%, Clover 8%.

== Hour 6 of 10 ==
Hermes backs the herd from Thyme to Yarrow. The prints point to Thyme.
Apollo inspects Nettle-Sage: no prints by hour 6.
68 routes left. Most suspected: Clover 15%, Elm 15%, Dew 12%.

== Hour 7 of 10 ==
The herd shuffles on backward, and reaches Yarrow.
Apollo inspects Ivy-Nettle: no prints by hour 7.
73 routes left. Most suspected: Xanthe 19%, Sage 14%, Yarrow 14%.

== Hour 8 of 10 ==
Hermes walks the herd from Yarrow to Xanthe.
Apollo inspects Sage-Thyme: no prints by hour 8.
73 routes left. Most suspected: Dew 19%, Sage 14%, Willow 14%.

== Hour 9 of 10 ==
Hermes backs the herd from Xanthe to Sage. The prints point to Xanthe.
Apollo inspects Willow-Xanthe: no prints by hour 9.
74 routes left. Most suspected: Sage 32%, Dew 22%, Yarrow 11%.

== Hour 10 of 10 ==
The herd shuffles on backward, and reaches Sage.
Apollo inspects Sage-Xanthe: fresh prints pointing to Xanthe (hours 9-10).
6 routes left. Most suspected: Sage 100%.

== Dawn ==
  THE TRUE TRAIL                          APOLLO'S SUSPICIONS

  [A]---- B ---- C ----[D]---- E          [A]---- B ---- C ----[D]---- E

   |      |      |      |      |           |      |      |      |      |
   F     [G]     H ---- I      J           F     [G]     H ---- I      J

   |      |      |      |      |           |      |      |      x      |
   K ---- L ---- M ~>~> N ~>~>[O]          K ---- L ---- M <<<< N ----[O]

   |      |      |      |      v           |      |      |      x      |
  [P]---- Q ---- R ----[S]---- T          [P]---- Q ---- R ----[S]-xx- T
                      herd                                    100%
   |                   ~^~    ~v~          |                    v      |
   U ---- V ----[W]---- X <<<<[Y]          U ---- V ----[W]-xx- X ----[Y]


  >> walked   ~> walked backward          >> prints found   x none found

Hour  Hermes         Apollo found     Routes  Suspected    Truth
   1  backed M to N                        8  Heather 25%  Nettle 25%
   2  still backing                       24  Ivy 17%      Nettle 4%
   3  backed N to O                       76  Sage 11%     Olive 5%
   4  still backing                      219  Dew 8%       Olive 5%
   5  walked O to T  M-N cool, to M       52  Thyme 12%    Thyme 12%
   6  backed T to Y  N-S nothing          68  Clover 15%   Yarrow 9%
   7  still backing  I-N nothing          73  Xanthe 19%   Yarrow 14%
   8  walked Y to X  S-T nothing          73  Dew 19%      Xanthe 12%
   9  backed X to S  W-X nothing          74  Sage 32%     Sage 32%
  10  still backing  S-X fresh, to X       6  Sage 100%    Sage 100%

The true trail is one of the 6 routes that Apollo still thought possible.

Apollo searches Sage Cave, and finds his cattle. Apollo wins!
