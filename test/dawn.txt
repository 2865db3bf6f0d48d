  THE TRUE TRAIL                          APOLLO'S SUSPICIONS

  [A]---- B ---- C ----[D]---- E          [A]---- B ---- C ----[D]---- E

   |      |      |      |      |           |      |      |      |      |
   F     [G]     H ---- I      J           F     [G]     H ---- I      J

   |      |      |      |      |           |      |      |      |      x
   K ---- L ---- M ---- N ----[O]          K ---- L ---- M ---- N -xx-[O]
                             herd                                    100%
   |      |      v      |     ~^~          |      |      v      |      v
  [P]---- Q ---- R >>>>[S]>>>> T          [P]---- Q ---- R ----[S]>>>> T

   |                    |      |           |                    |      x
   U ---- V ----[W]---- X ----[Y]          U ---- V ----[W]---- X ----[Y]


  >> walked   ~> walked backward          >> prints found   x none found

Hour  Hermes         Apollo found     Routes  Suspected    Truth
   1  walked M to R                        8  Heather 25%  Reed 25%
   2  walked R to S                       24  Ivy 17%      Sage 17%
   3  walked S to T                       76  Sage 11%     Thyme 8%
   4  backed T to O                      219  Dew 8%       Olive 5%
   5  still backing  O-T fresh, to T      19  Olive 42%    Olive 42%
   6  hid in O       M-R stale, to R      11  Olive 27%    Olive 27%
   7  hid in O       J-O nothing          22  Nettle 23%   Olive 14%
   8  hid in O       N-O nothing           3  Olive 100%   Olive 100%
   9  hid in O       T-Y nothing           3  Olive 100%   Olive 100%
  10  hid in O       S-T stale, to T       2  Olive 100%   Olive 100%

The true trail is one of the 2 routes that Apollo still thought possible.

Apollo searches Olive Cave, and finds his cattle. Apollo wins!
