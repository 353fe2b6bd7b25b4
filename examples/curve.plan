Transfers
step  from    to      uL
   1  buffer  A2      75
   2  buffer  A3      50
   3  buffer  A4     100
   4  buffer  B1      60
   5  buffer  B2  33.333
   6  dye     A1     175
   7  A1      A2      75
   8  A2      A3      50
   9  serum   B1   6.667
  10  B1      B2  16.667

Wells
well  holds   concentration   in uL  out uL  final uL
A1    dye            100 uM     175      75       100
A2    dye             50 uM     150      50       100
A3    dye             25 uM     100       0       100
A4    buffer              -     100       0       100
B1    serum      0.100004 x  66.667  16.667        50
B2    serum     0.0333355 x      50       0        50

Starting solutions
solution       uL
buffer    318.333
dye           175
serum       6.667
