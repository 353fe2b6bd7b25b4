# platemap

platemap is for people who set up experiments on a sample plate, which is a tray of small wells in
lettered rows and numbered columns. You type grids of the samples, additives and final volumes that
you want, with an arrow wherever a well is diluted from its neighbor. It works backward to what each
well needs, and prints the liquid transfers in order. It also prints each well's concentrations, and
the total that you need of each starting solution.

## Making a plan
Build the command in this folder, and give it the files that hold your settings and grids:

    stet build -o tmp/platemap
    tmp/platemap examples/instrument.txt examples/curve.txt

These are the two files:

```
# The plate and the instrument. Volumes are in microliters.
plate 8x12
capacity 200
minimum 1
```

```
diluent buffer
solution dye 100 uM
solution serum
dilution 2

samples
   1         2   3   4
A  dye       >   >   buffer
B  serum/10  >3  .   .

volumes
   1    2    3    4
A  100  100  100  100
B  50   50   .    .
```

They give this plan. Mix each well before you draw from it.

```
Transfers
step  from    to      uL
   1  buffer  A2      75
   2  buffer  A3      50
   3  buffer  A4     100
   4  buffer  B1      60
   5  buffer  B2  33.333
   6  dye     A1     175
   7  A1      A2      75
   8  A2      A3      50
   9  serum   B1   6.667
  10  B1      B2  16.667

Wells
well  holds   concentration   in uL  out uL  final uL
A1    dye            100 uM     175      75       100
A2    dye             50 uM     150      50       100
A3    dye             25 uM     100       0       100
A4    buffer              -     100       0       100
B1    serum      0.100004 x  66.667  16.667        50
B2    serum     0.0333355 x      50       0        50

Starting solutions
solution       uL
buffer    318.333
dye           175
serum       6.667
```

The command combines all the files that you name, in any order. If you name none, it reads standard
input.

**Name your files, and don't join them with `cat`.** If a file ends in a comment with no line break,
joining puts the next file's first line into that comment. A `maximum 50` on that line would be lost
without a warning. Files that you name are read one at a time, so that can't happen to them.

| Exit code | Meaning |
|-|-|
| 0 | The plan was printed. |
| 1 | The plan is refused, for a reason in [Why a plan is refused](#why-a-plan-is-refused). |
| 2 | A map or the command line has a mistake, or a file can't be read. |
| 3 | The plan couldn't be written in full. |
| 101 | The command crashed. |
| 102 | Memory ran out. |
| 141 | The plan was piped to a program that stopped reading it. |

## Writing maps
Maps are UTF-8 text, and case matters. A word that begins with `#` starts a comment. Volumes are in
microliters, with up to three decimal places.

A point is always a decimal point, and never separates thousands. A factor or a solution's
concentration that ends in `.000` is a mistake, so for `1.000` write `1` or `1000`. Only that ending
is caught: `2.500` is two and a half, and a volume of `1.000` is 1 µL.

| Setting | Meaning |
|-|-|
| `plate 8x12` | The rows and columns of the plate. Rows after Z are AA, AB and so on. |
| `capacity 200` | The most that a well can hold. |
| `minimum 1` | The instrument's smallest transfer. |
| `diluent buffer` | The liquid that tops up each diluted well. |
| `maximum 50` | The most that one step can move. Without it, no transfer is split. |
| `solution dye 100 uM` | A starting solution. Without a concentration and a unit, it's `1 x`. |
| `dilution 2` | The factor for arrows that have none. |

The first four are required. Only `solution` may be repeated. A plate may have at most 1,000,000
wells, counted as rows times columns, however few are in use. With short names, a full plate of
that size takes about 800 MB of memory, and about 600 MB more for each additive that's in every
well. Each step that splitting adds takes about 260 bytes.

A grid is a line that says `samples`, `volumes` or `additives`, a line of column numbers, and then
rows that each begin with a letter. It needs at least one row, even if that's only dots, and a row
needs a cell for every column. You can have several grids of each kind, and each well in use needs
one sample and one final volume.

| Cell | Meaning |
|-|-|
| `.` | This grid says nothing about the well. |
| `dye` | The solution, undiluted. The diluent's name makes a blank. |
| `dye/10` | The solution diluted tenfold: 1 part of it, and 9 of diluent. |
| `>` `<` `v` `^` | Diluted from the previous well. An arrow points the way that the liquid moves, so `>` in A2 draws from A1. `→` `←` `↓` `↑` work too. |
| `>10`, `v2.5` | The same, with its own factor. A factor of 1 moves liquid without diluting it. |
| `100` | In a volumes grid, what's left in the well after all the transfers. |

A series may turn corners, and several arrows may draw from one well. A label may be a range, so
this fills a whole plate with eight series, each ending in a blank:

    tmp/platemap examples/instrument.txt examples/full-plate.txt

```
diluent buffer
solution dye 100 uM

samples
     1      2-11  12
A-H  dye/4  >2    buffer

volumes
     1-12
A-H  100
```

## Additives
In an `additives` grid, `cells/4` asks that a quarter of the finished well be `cells`, whatever its
series does. That's the well's *level* of `cells`, and what it gets from the starting solution to
reach that level is its *top-up*. Additives replace diluent, so a well's sample and its volume stay
as they are. Several grids may give one well different additives, and a blank may have them too.

This is a checkerboard of two drugs, with the same cells in every well. `amp` falls along each row,
and `gent` down each column:

    tmp/platemap examples/instrument.txt examples/checkerboard.txt

```
diluent broth
solution amp 640 mg/L
solution gent 160 mg/L
solution cells 1e7 /mL

samples
     1       2   3
A-C  amp/10  >2  broth

additives
   1-3
A  gent/10
B  gent/20

additives
     1-3
A-C  cells/20

volumes
     1-3
A-C  100
```

The diluent goes in first, then the top-ups of one additive at a time, and then the samples. In the
Wells table, each additive has a line after the sample's. Both take additives by name, in order of
Unicode code point. The whole plan is in examples/checkerboard.plan, and this is row A:

```
well  holds  concentration  in uL  out uL  final uL
A1    amp          64 mg/L    150      50       100
A1    cells     500000 /mL    150      50       100
A1    gent         16 mg/L    150      50       100
A2    amp          32 mg/L    100       0       100
A2    cells     500000 /mL    100       0       100
A2    gent         16 mg/L    100       0       100
A3    cells     500000 /mL    100       0       100
A3    gent         16 mg/L    100       0       100
```

An additive has to be a declared solution, in a well that a samples grid fills, and can't be given
to one well twice. It can't be the solution that its well's series starts from, though it may be a
sample elsewhere. A well needs a level of each additive that its source has, since its arrow carries
some in.

## Splitting large transfers
A transfer above the `maximum` is made in as few steps as possible, one straight after another and
with the larger steps first. That goes for diluent, top-ups and samples. The Wells and Starting
solutions tables don't change.

```
plate 8x12
capacity 200
minimum 1
maximum 50
diluent buffer
solution dye 100 uM

samples
   1    2
A  dye  buffer

volumes
   1    2
A  175  100.5
```

```
Transfers
step  from    to    uL
   1  buffer  A2    50
   2  buffer  A2  49.5
   3  buffer  A2     1
   4  dye     A1    50
   5  dye     A1    50
   6  dye     A1    50
   7  dye     A1    25
```

Each step fills the tip as far as it can while leaving the minimum for each later one. That's why
step 2 is 49.5 µL: a full tip would leave only 0.5. If no steps fit both limits, as for 55 µL with
`minimum 30` and `maximum 50`, the plan is refused. So is every plan if the maximum is below the
minimum.

Splitting may add up to 5,000,000 steps to the plan's whole transfers.

## Rounding
A well's exact share of its source is the volume that it's filled to, before anything is drawn from
it, divided by its factor. Its sample is that share to the nearest 0.001 µL, and top-ups and diluent
make up the rest. If the sample would be more than 1% above or below the share, the plan is refused.
Exactly 1% is accepted.

An additive's share is the same volume divided by the additive's factor. An arrow carries in the
sample divided by the source's factor for that additive. The top-up, from the starting solution, is
the share less what's carried, to the nearest 0.001 µL with a tie rounded up. It's left out if
that's 0 or less. It's also left out if it's below the minimum, and what's carried in is already
within 1% of the share. So an additive that's diluted along with the sample can have its levels
rounded, as in `gent/10` and then `gent/31.6` under `>3.162278`.

If a well still has top-ups, and the rest is within 0.001 µL for each of them of zero, either way,
the well gets no diluent. Its largest top-up takes up the difference, or the first by name in a tie.
After that, the plan is refused if the sample and top-ups don't fit, a transfer is below the
minimum, or what's carried and the top-up come to more than 1% above or below the share.

Those checks judge each well as if its source were exactly right, but errors add up along a series.
So if every well passes them, each concentration that the transfers really make is compared with the
one that you asked for. For a sample, that's its solution's divided by every factor along its
series. For an additive, it's its solution's divided by the well's factor for it. If one is more
than 1% above or below, the plan is refused.

Exactly 1% is always accepted. The comparison keeps 18 decimal places, so a concentration may also
pass if it's beyond 1% by up to 4 parts in 10^18 for each well in use. Even with 1,000,000 wells,
nothing over 1.0000000004% passes.

The Wells table gives the concentrations that the transfers make, in their solutions' units. Each is
cut off after 18 digits in every well, and is then shown to the nearest six, with a tie rounded up.

## Why a plan is refused
If your maps have no mistake but can't be made, the command prints one reason and no transfers:

    platemap: refused: A1 has to be filled to 225 uL, and a well holds 200 uL

The wells are filled in reading order, except that a well's source is moved ahead of it. If any
wells have faults of their own, the message is about the last of them in that order, since the
earlier wells' volumes depend on it. It gives the first of these faults that the well has:

| Fault | What the message says of the well |
|-|-|
| 1. It would overflow before it's drawn from. | `has to be filled to 225 uL, and a well holds 200 uL` |
| 2. Its sample and top-ups don't fit. | `needs 125 uL of sample and additives, and is filled to 100 uL` |
| 3. A transfer into it is below the minimum. | `needs 0.498 uL from buffer, and the smallest transfer is 1 uL` |
| 4. A transfer into it can't be split. | `needs 55 uL from dye, which can't be split into steps of at least 30 uL and at most 50 uL` |
| 5. Its sample is more than 1% off its share. | `would get 0.001 uL from dye, which is more than 1% off its dilution` |
| 6. An additive is more than 1% off its share. | `would be more than 1% off its level of cells` |

For faults 3 and 4, the sample is judged first, then the top-ups, and then the diluent. Additives
and their top-ups are always taken by name.

If no well has a fault of its own, the plan as a whole may still have one of these, in this order:

| Fault | What the message says |
|-|-|
| 7. Small errors add up to more than 1% along a series. | `A3 would end more than 1% off its concentration of dye` |
| 8. The maximum makes too many steps. | `splitting would add more than 5000000 steps` |

For fault 7, the message names the first such well to be filled, and takes its sample before its
additives.

A well may be filled exactly to its capacity, and a transfer may be exactly the minimum. Each well
is filled only once, with the volumes that [Rounding](#rounding) gives, and no others are tried. So
a sample of 0.999 µL is refused at `minimum 1`, although 1 µL would be within 1%.

A volume that comes to 0 is below the minimum too, if the well needs that liquid. Every well but a
blank needs a sample. A blank, or a well with a factor above 1, needs diluent unless top-ups take
its place. So a well can only have a final volume of 0 if it feeds another.

## What's proved and what's only tested
The compiler proves these rules for every plate, in any run that finishes:

- **The plan follows your maps.** Once the text has been sorted into settings and grids, each well
  has just the source, the factor, the additives and the final volume that were typed for it. No
  cell is ignored, and no well is added. The limits and the solutions are those in your settings.
- **The volumes add up.** Each well ends with exactly its final volume, and each starting solution's
  total is exactly what the transfers take from it.
- **The instrument can carry it out.** No well overflows, gives more than it holds, or is drawn from
  before it's filled. No step is below the minimum or above the maximum.
- **Splitting changes only the steps.** A transfer's steps add up to it and are as few as possible,
  and at most 5,000,000 are added in all.
- **The concentrations are right.** Each sample and top-up has the volume that "Rounding" gives, and
  each concentration ends within 1% of what you asked for, as finely as that section says. Those
  that are worked out for the Wells table are the ones that the transfers make, cut off after 18
  digits in each well.
- **A refusal is true.** A plan is only refused for one of the eight faults above, and the well, the
  fault and the volume are the ones that the order above picks.
- **Only an accepted plan is printed.** A refusal exits with 1 and prints no transfers. If a command
  line is accepted and the command exits with 0, it has read all of your files and printed the plan
  for them.

These jobs are only tested:

- Reading the text is only tested, with its comments, labels, names, units and numbers. The proofs
  read numbers, and ask whether a well is on the plate, with the same functions as the code.
- It's only tested that maps with no mistake are accepted, and that a mistake gets the right
  message.
- It's proved that the diluent goes first, and that each well is filled before it's drawn from. The
  rest of the order of wells, top-ups and totals is only tested.
- Writing the plan into its three tables, and a refusal into its message, is only tested.

Some tests type random maps of up to 20 wells, and compare each answer with a separate model's. They
also carry out each printed plan on a simulated plate. Scripts run plates of 1,000,000 wells.

It isn't proved that the command never crashes. Arithmetic and lookups that the compiler can't prove
safe are checked as it runs, and a failed check ends it with 101.

To check all of this yourself, run `stet prove --thorough` and `stet test --thorough --scripts`.
`stet prove --list-claims` prints the exact wording of what's proved.
