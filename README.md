# platemap

Turns text maps of a sample plate into an ordered list of liquid transfers. It overlays your grids
of samples, additives and final volumes, follows the dilution arrows, and works backward to what
each well needs. It also gives each well's concentrations, and the total of each starting solution.

    stet build -o tmp/platemap
    tmp/platemap examples/instrument.txt examples/curve.txt

It combines all the files that you name, in any order, or reads standard input if there are none.
These are the two above:

```
# The plate and the instrument. Volumes are in microliters.
plate 8x12
capacity 200
minimum 1
```

```
diluent buffer
solution dye 100 uM
solution serum
dilution 2

samples
   1         2   3   4
A  dye       >   >   buffer
B  serum/10  >3  .   .

volumes
   1    2    3    4
A  100  100  100  100
B  50   50   .    .
```

They give this plan. Mix each well before you draw from it.

```
Transfers
step  from    to      uL
   1  buffer  A2      75
   2  buffer  A3      50
   3  buffer  A4     100
   4  buffer  B1      60
   5  buffer  B2  33.333
   6  dye     A1     175
   7  A1      A2      75
   8  A2      A3      50
   9  serum   B1   6.667
  10  B1      B2  16.667

Wells
well  holds   concentration   in uL  out uL  final uL
A1    dye            100 uM     175      75       100
A2    dye             50 uM     150      50       100
A3    dye             25 uM     100       0       100
A4    buffer              -     100       0       100
B1    serum      0.100004 x  66.667  16.667        50
B2    serum     0.0333355 x      50       0        50

Starting solutions
solution       uL
buffer    318.333
dye           175
serum       6.667
```

| Exit code | Meaning |
|-|-|
| 0 | The plan was printed. |
| 1 | The plan is refused: a well would overflow or have no room for its additives, a transfer would be below the minimum or can't be split, a sample or an additive would be more than 1% off, or splitting would add too many steps. |
| 2 | A map or the command line has a mistake, or a file can't be read. |
| 3 | The plan couldn't be written in full. |
| 101 | The command crashed. |
| 102 | Memory ran out. |
| 141 | The plan was piped to a program that stopped reading it. |

## Writing maps
Maps are UTF-8 text, and case matters. A word that begins with `#` starts a comment. Volumes are in
microliters, with up to three decimal places.

A point is always a decimal point, and never separates thousands. A factor or a solution's
concentration that ends in `.000` is a mistake, so for `1.000` write `1` or `1000`. Only that ending
is caught: `2.500` is two and a half, and a volume of `1.000` is 1 µL.

| Setting | Meaning |
|-|-|
| `plate 8x12` | The rows and columns of the plate. Rows after Z are AA, AB and so on. |
| `capacity 200` | The most that a well can hold. |
| `minimum 1` | The instrument's smallest transfer. |
| `diluent buffer` | The liquid that tops up each diluted well. |
| `maximum 50` | The most that one step can move. Without it, no transfer is split. |
| `solution dye 100 uM` | A starting solution. Without a concentration and a unit, it's `1 x`. |
| `dilution 2` | The factor for arrows that have none. |

The first four are required. Only `solution` may be repeated. A plate may have at most 1,000,000
wells, counted as rows times columns, however few are in use. With short names, a full plate of
that size takes about 800 MB of memory, and about 600 MB more for each additive that's in every
well. Each step that splitting adds takes about 260 bytes.

A grid is a line that says `samples`, `volumes` or `additives`, a line of column numbers, and then
rows that each begin with a letter. It needs at least one row, even if that's only dots, and a row
needs a cell for every column. You can have several grids of each kind, and each well in use needs
one sample and one final volume.

| Cell | Meaning |
|-|-|
| `.` | This grid says nothing about the well. |
| `dye` | The solution, undiluted. The diluent's name makes a blank. |
| `dye/10` | The solution diluted tenfold: 1 part of it, and 9 of diluent. |
| `>` `<` `v` `^` | Diluted from the previous well. An arrow points the way that the liquid moves, so `>` in A2 draws from A1. `→` `←` `↓` `↑` work too. |
| `>10`, `v2.5` | The same, with its own factor. A factor of 1 moves liquid without diluting it. |
| `100` | In a volumes grid, what's left in the well after all the transfers. |

A series may turn corners, and several arrows may draw from one well. A label may be a range, so
this fills a whole plate with eight series, each ending in a blank:

    tmp/platemap examples/instrument.txt examples/full-plate.txt

```
diluent buffer
solution dye 100 uM

samples
     1      2-11  12
A-H  dye/4  >2    buffer

volumes
     1-12
A-H  100
```

## Additives
In an `additives` grid, `cells/4` asks that a quarter of the finished well be `cells`, whatever its
series does. Additives replace diluent, so a well's sample and its volume stay as they are. Several
grids may give one well different additives, and a blank may have them too.

This is a checkerboard of two drugs, with the same cells in every well. `amp` falls along each row,
and `gent` down each column:

    tmp/platemap examples/instrument.txt examples/checkerboard.txt

```
diluent broth
solution amp 640 mg/L
solution gent 160 mg/L
solution cells 1e7 /mL

samples
     1       2   3
A-C  amp/10  >2  broth

additives
   1-3
A  gent/10
B  gent/20

additives
     1-3
A-C  cells/20

volumes
     1-3
A-C  100
```

The diluent goes in first, then the top-ups of one additive at a time, and then the samples. In the
Wells table, each additive has a line after the sample's. Both take additives by name, in order of
Unicode code point. The whole plan is in examples/checkerboard.plan, and this is row A:

```
well  holds  concentration  in uL  out uL  final uL
A1    amp          64 mg/L    150      50       100
A1    cells     500000 /mL    150      50       100
A1    gent         16 mg/L    150      50       100
A2    amp          32 mg/L    100       0       100
A2    cells     500000 /mL    100       0       100
A2    gent         16 mg/L    100       0       100
A3    cells     500000 /mL    100       0       100
A3    gent         16 mg/L    100       0       100
```

An additive has to be a declared solution, in a well that a samples grid fills, and can't be given
to one well twice. It can't be the solution that its well's series starts from, though it may be a
sample elsewhere. A well needs a level of each additive that its source has, since its arrow carries
some in.

## Splitting large transfers
A transfer above the `maximum` is made in as few steps as possible, one straight after another and
with the larger steps first. That goes for diluent, top-ups and samples. The Wells and Starting
solutions tables don't change.

```
plate 8x12
capacity 200
minimum 1
maximum 50
diluent buffer
solution dye 100 uM

samples
   1    2
A  dye  buffer

volumes
   1    2
A  175  100.5
```

```
Transfers
step  from    to    uL
   1  buffer  A2    50
   2  buffer  A2  49.5
   3  buffer  A2     1
   4  dye     A1    50
   5  dye     A1    50
   6  dye     A1    50
   7  dye     A1    25
```

Each step fills the tip as far as it can while leaving the minimum for each later one. That's why
step 2 is 49.5 µL: a full tip would leave only 0.5. If no steps fit both limits, as for 55 µL with
`minimum 30` and `maximum 50`, the plan is refused. So is every plan if the maximum is below the
minimum.

Splitting may add up to 5,000,000 steps to the plan's whole transfers. A plan that passes every
other check and needs more is refused:

    refused: splitting would add more than 5000000 steps

## Rounding
A well's exact share of its source is the volume that it's filled to, before anything is drawn from
it, divided by its factor. Its sample is that share to the nearest 0.001 µL, and top-ups and diluent
make up the rest. If the sample would be more than 1% above or below the share, the plan is refused.
Exactly 1% is accepted.

An additive's share is the same volume divided by the additive's factor. An arrow carries in the
sample divided by the source's factor for that additive. The top-up, from the starting solution, is
the share less what's carried, to the nearest 0.001 µL with a tie rounded up. It's left out if
that's 0 or less. It's also left out if it's below the minimum, and what's carried in is already
within 1% of the share. So an additive that's diluted along with the sample can have its levels
rounded, as in `gent/10` and then `gent/31.6` under `>3.162278`.

If a well still has top-ups, and the rest is within 0.001 µL for each of them of zero, either way,
the well gets no diluent. Its largest top-up takes up the difference, or the first by name in a tie.
After that, the plan is refused if the sample and top-ups don't fit, a transfer is below the
minimum, or what's carried and the top-up come to more than 1% above or below the share.

Those checks judge each well as if its source were exactly right, but errors add up along a series.
So if every well passes them, each concentration that the transfers really make is compared with the
one that you asked for. For a sample, that's its solution's divided by every factor along its
series. For an additive, it's its solution's divided by the well's factor for it. If one is more
than 1% above or below, the plan is refused. The message names the first such well in the order of
filling, taking its sample and then its additives by name:

    refused: A3 would end more than 1% off its concentration of dye

Exactly 1% is always accepted. The comparison keeps 18 decimal places, so a concentration may also
pass if it's beyond 1% by up to 4 parts in 10^18 for each well in use. Even with 1,000,000 wells,
nothing over 1.0000000004% passes. The Wells table gives the concentration that the transfers make.

## What's proved
These rules hold for any plate, in any run that finishes. They're about the plan that's worked out
from your settings and grids. Reading those from the text, and putting the plan into the printed
tables and messages, are only tested.

**The maps.** If they're accepted:
- Each well has the source, the factor and the final volume that were typed for it, in any grid and
  under any range. An arrow draws from the neighbor behind it, and takes `dilution` only if it has
  no factor of its own. No cell's factor ends in `.000`.
- Each well has just the additives that were typed for it, at their factors, and they include all
  of its source's. Each is a declared solution, and isn't the one that the well's series starts
  from.
- No cell is ignored or overruled by another, and no well is added or is off the plate.
- The plate has at most 1,000,000 wells.
- Each series starts from the diluent or a declared solution.
- The capacity, the minimum, the maximum, the diluent and the solutions are the ones in the
  settings.

**The transfers,** before any is split into steps.
- What goes into each well, less what comes out, is exactly its final volume.
- Nothing goes into a well after it has been drawn from, and no well gives more than it holds.
- No well ever holds more than its capacity.
- No transfer is below the minimum.
- Each well gets its factor's share of its source, to the nearest 0.001 µL with a tie rounded up,
  and the rest is top-ups and diluent. All the diluent is dispensed first. A well gets at most one
  sample, after its top-ups.
- Each well's sample is within 1% of its exact share.
- Each top-up is the volume that "Rounding" gives, and is left out just where that says.
- Each additive is within 1% of its share, counting its top-up and what its arrow carries in.
- Each concentration that they make, of a sample or an additive, is within 1% of the one that you
  asked for, however long its series, give or take the 4 parts in 10^18 for each well.
- Nothing goes into a well that isn't on the map, or comes from anywhere but that well's source, its
  additives and the diluent.
- Each starting solution's total is exactly what the transfers take from it.

**The steps** that the transfers are split into.
- No step is above the maximum or below the minimum.
- A transfer's steps come together in its place, have its source and its well, and add up to it.
- They're as few as possible, so with no maximum there's just one. Each fills the tip, unless all
  the later ones are down to the minimum.
- There are at most 5,000,000 more steps than transfers.
- The steps move just what the whole transfers do, into and out of each well and from each solution.
- Nothing goes into a well after a step has drawn from it. No step overflows a well, or takes more
  than it holds.

**The wells.**
- A well's volumes in and out are the sums of its transfers.
- A well that gets a sample holds its source's solution, in the same unit. Its concentration is its
  source's, times the share of the well that the sample makes up. No other well is said to hold a
  sample.
- A well is said to hold its own additives and no others. Each one's concentration is what its
  top-up and the sample from the source make together.
- Each well's concentrations are cut off after 18 digits. Rounding one to six gives the nearest,
  with a tie rounded up.

**Refusals.**
- A plan is only refused if, with each well filled once with the volumes that "Rounding" gives, it
  has one of the faults below. Other volumes aren't tried, so a sample of 0.999 µL is refused at
  `minimum 1` although 1 µL would be within 1%.
- If any well has a fault of its own, the refusal is about the last such well in the order of
  filling, and any volume in it is the one that breaks the limit. It gives that well's first fault
  in this order, taking additives by name:
  1. The well would overflow.
  2. It has no room for its sample and top-ups.
  3. Its sample, a top-up or its diluent is below the minimum.
  4. One of those can't be split into steps within both limits.
  5. Its sample is more than 1% off.
  6. An additive is more than 1% off.
- Otherwise it's for one of two faults of the plan as a whole:
  1. A concentration would end more than 1% off. The one that's named really would, by exact
     arithmetic, and all those before it are within 1%, as finely as that's judged.
  2. All the concentrations are within 1%, and splitting would add more than 5,000,000 steps.
- A volume of 0 is below the minimum too, if the well needs that liquid. Every well but a blank
  needs a sample. A blank, or a well with a factor above 1, needs diluent unless top-ups take its
  place. A top-up that takes up a difference is still needed. So a well that feeds no other can't
  have a final volume of 0.

**The command,** once its command line is accepted:
- It only prints to standard output after a plan has been accepted. A refusal exits with 1, and
  prints nothing there.
- If it exits with 0, it has read all the files that you named, or else standard input, and has
  printed the report of the plan for those maps and their limits, and nothing else.

## What's only tested
- Sorting the text into settings and grids, with their comments, labels, names, units and line
  endings.
- Reading numbers. The proofs read a volume or a factor with the same functions as the code does,
  and share its test of whether a well is on the plate. Catching `.000` in a setting is only tested.
- That maps with no mistake are accepted, and that those with one get the right message.
- The order of the wells, apart from each coming after its source, and the order of the totals.
- That all the top-ups come before any sample, one additive at a time by name, and the order and
  units of the additives' lines.
- Writing the report and the messages: that Transfers lists every step in order, that the other two
  tables are made from the same plan and leave nothing out, which number goes in which column,
  "final uL" as "in" less "out", and how numbers and wells' names are spelled.

Several tests type random maps of up to 20 wells: with up to three additives, with none, with a
maximum, with rounded levels, and as one long series of small volumes. They type them as several
grids in two files, with ranges, four solutions, bare arrows and rows after Z. They compare the
steps and their order, or the refusal, with a model's. They also carry out each printed plan on a
simulated plate, and compare every number with what they find there. One checks that a maximum
leaves the other two tables as they are. Another tries every way to put arrows in four wells, and
scripts fill 1,000,000: plainly, with an additive and with a maximum. One more prints the most steps
that splitting may add.

## What's checked at run time
It isn't proved that the command never crashes. Arithmetic, indexes and lookups that the compiler
can't prove safe are checked as it runs, and a failed check ends it with 101.
