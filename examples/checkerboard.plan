Transfers
step  from   to     uL
   1  broth  A1  112.5
   2  broth  A2   42.5
   3  broth  A3     85
   4  broth  B1    120
   5  broth  B2     45
   6  broth  B3     90
   7  broth  C1  127.5
   8  broth  C2   47.5
   9  broth  C3     95
  10  cells  A1    7.5
  11  cells  A2    2.5
  12  cells  A3      5
  13  cells  B1    7.5
  14  cells  B2    2.5
  15  cells  B3      5
  16  cells  C1    7.5
  17  cells  C2    2.5
  18  cells  C3      5
  19  gent   A1     15
  20  gent   A2      5
  21  gent   A3     10
  22  gent   B1    7.5
  23  gent   B2    2.5
  24  gent   B3      5
  25  amp    A1     15
  26  A1     A2     50
  27  amp    B1     15
  28  B1     B2     50
  29  amp    C1     15
  30  C1     C2     50

Wells
well  holds  concentration  in uL  out uL  final uL
A1    amp          64 mg/L    150      50       100
A1    cells     500000 /mL    150      50       100
A1    gent         16 mg/L    150      50       100
A2    amp          32 mg/L    100       0       100
A2    cells     500000 /mL    100       0       100
A2    gent         16 mg/L    100       0       100
A3    cells     500000 /mL    100       0       100
A3    gent         16 mg/L    100       0       100
B1    amp          64 mg/L    150      50       100
B1    cells     500000 /mL    150      50       100
B1    gent          8 mg/L    150      50       100
B2    amp          32 mg/L    100       0       100
B2    cells     500000 /mL    100       0       100
B2    gent          8 mg/L    100       0       100
B3    cells     500000 /mL    100       0       100
B3    gent          8 mg/L    100       0       100
C1    amp          64 mg/L    150      50       100
C1    cells     500000 /mL    150      50       100
C2    amp          32 mg/L    100       0       100
C2    cells     500000 /mL    100       0       100
C3    cells     500000 /mL    100       0       100

Starting solutions
solution   uL
broth     765
cells      45
gent       45
amp        45
