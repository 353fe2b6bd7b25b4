# platemap

Turns text maps of a sample plate into an ordered list of liquid transfers. It overlays your grids
of samples and final volumes, follows the dilution arrows, and works backward to what each well
needs. It also gives each well's concentration, and the total of each starting solution.

    stet build -o tmp/platemap
    tmp/platemap examples/instrument.txt examples/curve.txt

It combines all the files that you name, in any order, or reads standard input if there are none.
These are the two above:

```
# The plate and the instrument. Volumes are in microliters.
plate 8x12
capacity 200
minimum 1
```

```
diluent buffer
solution dye 100 uM
solution serum
dilution 2

samples
   1         2   3   4
A  dye       >   >   buffer
B  serum/10  >3  .   .

volumes
   1    2    3    4
A  100  100  100  100
B  50   50   .    .
```

They give this plan. Mix each well before you draw from it.

```
Transfers
step  from    to      uL
   1  buffer  A2      75
   2  buffer  A3      50
   3  buffer  A4     100
   4  buffer  B1      60
   5  buffer  B2  33.333
   6  dye     A1     175
   7  A1      A2      75
   8  A2      A3      50
   9  serum   B1   6.667
  10  B1      B2  16.667

Wells
well  holds   concentration   in uL  out uL  final uL
A1    dye            100 uM     175      75       100
A2    dye             50 uM     150      50       100
A3    dye             25 uM     100       0       100
A4    buffer              -     100       0       100
B1    serum      0.100004 x  66.667  16.667        50
B2    serum     0.0333355 x      50       0        50

Starting solutions
solution       uL
buffer    318.333
dye           175
serum       6.667
```

| Exit code | Meaning |
|-|-|
| 0 | The plan was printed. |
| 1 | The plan is refused: a well would overflow, or a transfer would be below the minimum. |
| 2 | A map or the command line has a mistake, or a file can't be read. |
| 3 | The plan couldn't be written in full. |

## Writing maps
Maps are UTF-8 text, and case matters. A word that begins with `#` starts a comment. Volumes are in
microliters, with up to three decimal places.

| Setting | Meaning |
|-|-|
| `plate 8x12` | The rows and columns of the plate. Rows after Z are AA, AB and so on. |
| `capacity 200` | The most that a well can hold. |
| `minimum 1` | The instrument's smallest transfer. |
| `diluent buffer` | The liquid that tops up each diluted well. |
| `solution dye 100 uM` | A starting solution. Without a concentration and a unit, it's `1 x`. |
| `dilution 2` | The factor for arrows that have none. |

The first four are required. Only `solution` may be repeated.

A grid is a line that says `samples` or `volumes`, a line of column numbers, and then rows that each
begin with a letter. A row needs a cell for every column. You can have several grids of each kind,
for different wells, and each well in use needs one sample and one final volume.

| Cell | Meaning |
|-|-|
| `.` | This grid says nothing about the well. |
| `dye` | The solution, undiluted. The diluent's name makes a blank. |
| `dye/10` | The solution diluted tenfold: 1 part of it, and 9 of diluent. |
| `>` `<` `v` `^` | Diluted from the previous well. An arrow points the way that the liquid moves, so `>` in A2 draws from A1. `→` `←` `↓` `↑` work too. |
| `>10`, `v2.5` | The same, with its own factor. A factor of 1 moves liquid without diluting it. |
| `100` | In a volumes grid, what's left in the well after all the transfers. |

A series may turn corners, and several arrows may draw from one well. A label may be a range, so
this fills a whole plate with eight series, each ending in a blank:

    tmp/platemap examples/instrument.txt examples/full-plate.txt

```
diluent buffer
solution dye 100 uM

samples
     1      2-11  12
A-H  dye/4  >2    buffer

volumes
     1-12
A-H  100
```

## What's proved
Once the maps have been read into a source, a factor and a final volume for each well, these hold
for the list of transfers, on any plate:

- What goes into each well, less what comes out, is exactly its final volume.
- Nothing goes into a well after it has been drawn from, and no well gives more than it holds.
- No well holds more than its capacity at any step.
- No transfer is below the minimum.
- Each well gets its factor's share of its source, to the nearest 0.001 µL with a tie rounded up,
  and the rest is diluent.
- Each starting solution's total is exactly what the transfers take from it.
- A plan is only refused if no amounts of sample and diluent would meet these rules, with each well
  filled once and every factor above 1 getting some diluent.

It's also proved that the command only reaches its step of printing once the plan is accepted.

## What's only tested
Reading and overlaying the maps, finding where each arrow comes from, the concentrations, the
messages and the printed text are tested. One test types random maps, carries out the printed plans
on a simulated plate, and compares every number with what it finds there. Another runs a series
through 250,000 wells.
