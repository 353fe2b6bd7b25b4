# Notes

## Rules that must always hold
1. Every well ends with exactly the volume that I asked for: what goes in, less what comes out.
2. No well is drawn from until everything that goes into it is there.
3. No well ever holds more than its capacity, even before the next well is drawn from it.
4. No step, whether it's a whole transfer or part of one, is below my minimum or above my maximum.
5. Splitting adds at most 5,000,000 steps to a plan's whole transfers, and changes no well's volumes
   or concentrations, and no total.
6. Each well is diluted from the source and by the factor that I wrote, and holds just the additives
   that I wrote for it.
7. A well's sample, and each of its additives, is within 1% of its exact share: the volume that the
   well is filled to, before anything is drawn from it, divided by the factor. That counts what an
   arrow carries in of an additive, and holds even where a top-up is left out.
8. Every concentration that I'm told is the one that the transfers make. It's within 1% of the one
   that I asked for, however long its series, as finely as README.md says that's judged.
9. The total of each starting solution is exactly what the transfers take from it.
10. A plan that keeps to all these rules, with its top-ups worked out as README.md says, and puts
    something in each of its wells, is never refused on a plate of up to 1,000,000 wells. One that's
    refused gives me no transfers to run.

## Other rules that a user would notice
- All the diluent is dispensed first. Top-ups follow, one additive at a time by name, and samples
  come last. Each goes in reading order, except that a well's source is moved ahead of it. Totals
  are listed in the order of first use.
- "By name" means by Unicode code point, so `Gent` comes before `cells`.
- Totals include no dead volume.
- A well may be filled exactly to its capacity, and a transfer may be exactly the minimum.
- A transfer above the maximum takes as few steps as possible, one straight after another. Each is
  as large as it can be while leaving the minimum for each later one.
- Whether a top-up is left out is decided before any takes up a difference, and as if its source
  were exactly at its level. One that falls below the minimum by taking up the difference is
  refused, as needing "less than 0.001 uL" if it comes to 0 or less.
- The minimum is compared with the rounded volume. It applies to diluent too, even if its volume
  would round to nothing, unless the well's top-ups take its place.
- A well has one source, any additives, and the plate's one diluent. Two cells that give a well a
  sample, two that give it a volume, or two that give it the same additive are a mistake. Its
  different additives may come from one grid, as when a row is repeated.
- A well that's drawn from a blank has no sample either, so only its additives can drift, and with
  additives it has only their lines.
- A well is filled once. It's never refilled between draws to avoid an overflow.
- A final volume may be 0 if the well feeds another. If it feeds none, it's below the minimum.
- A factor is 1 or more, with up to six decimal places. The diluent can't be given one above 1.
- Concentrations are shown to six significant digits, in their solution's unit.
- A name is one word. It can't be `.`, contain `/`, begin with an arrow (`v` counts if it's alone or
  before a digit), or be the name of a well on the plate in either case.
- A name may use any alphabet, even if it then looks like a well, as `А1` with a Cyrillic А does.
- A name or a unit can't have a control character or an invisible one, such as a zero-width space
  or joiner. An accented letter is the same whether it's stored as one character or two.
- A unit is one word that doesn't begin with a digit, so that `1 500/mL` is never read as 1. For
  `2 10^6/mL`, write `2e6 /mL` or `2 x10^6/mL`.
- A line ends with LF, CR LF or CR, or with a word processor's break: VT, FF, NEL, U+2028 or U+2029.
- A file needn't end with a line break, but files can only be joined and piped in if each one does.
- Byte-order marks are skipped at the start of any line, since it may have begun a joined file.
- A grid ends at the next setting, the next grid or the end of its file. If it has no rows by then,
  with or without its column numbers, that's a mistake at the line of its first word.
- Maps in which no well has a sample are a mistake.
- Only one mistake or refusal is reported in a run. If wells fail their own checks, the refusal
  names the last of them in the order of filling, since the earlier wells' volumes depend on it. If
  that well has several faults, it gives the first of these, taking additives by name: an overflow,
  no room for its sample and top-ups, too little sample, too small a top-up, too little diluent, a
  sample, a top-up or diluent that can't be split, a sample that's more than 1% off, and an additive
  that's more than 1% off.
- A well that ends empty still has to be within 1% of its concentrations.
