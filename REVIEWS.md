# Reviews

## 2027-01-07, after the maximum was added (52a16a2)
**No bug found.**

### What I tried
- 40,000 random maps, against a model in exact fractions that isn't committed. They had arrows in
  all four directions, additives, a maximum, rows after Z, and volumes from nanoliters up. Every
  step, total and concentration agreed in the 24,644 plans, as did the well and reason in the rest.
- Odd numbers, names, units and labels, and the largest volumes and factors that can be read.
- A map cut off at every byte, a file given twice, a link, a pipe, UTF-16, a plan fed back in, and
  output to a full disk.
- A million wells as one column, as one row typed cell by cell, and with an additive and a maximum
  (at most 7 s and 1.9 GB). Also 100,000 grids, and 1,000 additives in each of 96 wells.
- The two open questions in NOTES.md. The program does what they say.

### For the owner to decide
README.md or NOTES.md allows each of these, or leaves it open, but it could hurt a user. The worst
is first.

1. **Joining files can lose the maximum without a warning.** Files may be joined, and needn't end
   with a line break. If a.txt ends in `minimum 1  # uL` with no break, and b.txt begins with
   `maximum 50`, then `cat a.txt b.txt | platemap` has the maximum in the comment. It exits with 0
   and moves 175 µL in one step, where `platemap a.txt b.txt` gives 50, 50, 50 and 25. Should
   README.md tell people to name their files, and not to join them?
2. **A grid with no rows is accepted.** A file that's cut off after `additives`, or after its column
   numbers, exits with 0 and gives a plan without those additives. Should that be a mistake?
3. **Errors add up along a series, for additives too.** You chose to judge each step alone. These
   exit with 0 at `minimum 0.001`, and only the Wells table shows the error:
   - `dye` at 100 uM and eleven `>2`, with final volumes of 0.05 µL and 0.101 in the last well, ends
     at 0.0544173 uM. The factors ask for 0.0488281, so that's 11% high.
   - `dye/2` and eleven `>1.01`, with final volumes of 1 µL and 101 in the last well, and
     `cells/10100` in all twelve, ends with the cells 10% low. Each top-up after the first rounds to
     nothing, and the next well is judged as if its source were at its level.
4. **A tiny maximum has no bound on its steps.** 96 wells of 200 µL, with a minimum and a maximum of
   0.001, take 8 s and 4.9 GB, and print 518 MB. Should a plan have a largest number of steps?
5. **A lot number can hide a concentration.** In `solution dye #2 100 uM`, the comment begins at
   `#2`, so the dye is `1 x`. The transfers are right, and the Wells table has no uM.
6. **Two rules about look-alikes stop short of rare characters.** `A1` followed by U+2800, the blank
   Braille pattern, is accepted as a name, and looks like the well A1 in the plan. With full-width
   digits, `solution dye 1 ５００/mL` is read as 1.

## 2027-01-07, a second look at the same code (9126262)
**No bug found.** I looked where the review above didn't, and didn't repeat its six questions.

### What I tried
- 4,000 full plates of 96 to 1,536 wells, against a model in exact fractions that isn't committed.
  They had branching series, shuffled rows and columns, additives, a maximum, and names such as
  `samples`, `1-3` and `緩衝液`. In the 3,643 plans, every step, its order, every total and the
  tables' widths agreed. So did the concentrations, but for item 3 below. I didn't check the 357
  refusals.
- About 60,000 damaged copies of the examples, each as two files in both orders, against a reader
  of my own. We agreed on which 47,639 had a mistake, and any file and line named was at fault.
  None crashed, and the order of the files changed no plan or refusal.
- The command line: `-`, `--`, options, a folder, odd file names, closed streams and 20,000 files.
- A terminal, non-blocking pipes, a writer or a reader that waits 130 s, signals while reading and
  writing, a limit on the output's size, and a file that's replaced or rewritten during the run.
- Text from spreadsheets and editors: tabs, commas, repeated columns, headings that are commented
  out, NUL, Ctrl-Z and two million combining marks.
- A million wells as one series that winds up the plate and as one circle of arrows, and a million
  different solutions, as samples and as additives (at most 12 s and 1.7 GB).

### For the owner to decide
README.md allows each of these. The worst is first. The inputs follow `plate 8x12`, `capacity 300`,
`minimum 1`, `diluent buffer` and `solution dye 100 uM`.

1. **A point between thousands is read as a decimal point.** Someone who writes a thousand as `1.000`
   gets undiluted dye from `dye/1.000`, and no dilution from `>1.000`, with exit 0. Likewise,
   `solution cells 250.000 /mL` is 250 /mL. Only the plan's numbers show it, whereas `dye/1,000` is a
   mistake. If customers write numbers that way, should a factor or a concentration that ends in
   `.000` be a mistake too?
2. **A top-up that isn't needed can refuse a plan.** Take `solution gent 160 mg/L`, the samples
   `dye/4 >3.162278`, the additives `gent/10 gent/31.6`, and final volumes of 100. It's refused with
   "A2 needs 0.002 uL from gent", though without that top-up A2 would be only 0.07% low. With
   `gent/31.7` it's 0.24% high, and is accepted. Should a top-up below the minimum be left out, if the
   well is within 1% without it?
3. **A concentration that's exactly halfway can be rounded down.** `dye/3 >3`, with final volumes of
   120 and 80, makes 11.11125 uM in A2. It's shown as 11.1112, since A1's is first cut off after 18
   digits. This came up in 20 of the plans above. It's harmless, but someone who checks the sixth
   digit by README.md's "a tie rounded up" will expect 11.1113.
