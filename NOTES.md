# Notes

## Rules that must always hold
1. Every well ends with exactly the volume that I asked for: what goes in, less what comes out.
2. No well is drawn from until everything that goes into it is there.
3. No well ever holds more than its capacity, even before the next well is drawn from it.
4. No step, whether it's a whole transfer or part of one, is below my minimum or above my maximum.
5. Splitting adds at most 5,000,000 steps to a plan's whole transfers, and changes no well's volumes
   or concentrations, and no total.
6. Each well is diluted from the source and by the factor that I wrote, and holds just the additives
   that I wrote for it.
7. A well's sample, and each of its additives, is within 1% of its exact share: the volume that the
   well is filled to, before anything is drawn from it, divided by the factor. That counts what an
   arrow carries in of an additive, and holds even where a top-up is left out.
8. Every concentration that I'm told is the one that the transfers make. It's within 1% of the one
   that I asked for, however long its series, as finely as README.md says that's judged.
9. The total of each starting solution is exactly what the transfers take from it.
10. A plan that keeps to all these rules, with its top-ups worked out as README.md says, and puts
    something in each of its wells, is never refused on a plate of up to 1,000,000 wells. One that's
    refused gives me no transfers to run.

## Other rules that a user would notice
- The diluent, each additive's top-ups and the samples all go to the wells in the order of filling.
- Totals are listed in the order of first use, and include no dead volume.
- Whether a top-up is left out is decided as if its source were exactly at its level.
- A top-up that falls below the minimum by taking up a difference is refused, and isn't left out.
- A refusal gives a volume of 0 or less as "less than 0.001 uL".
- Two cells that give a well a sample, or two that give it a volume, are a mistake even if they
  agree. A well's different additives may come from one grid, as when a row is repeated.
- A well that's drawn from a blank has no sample either, so only its additives can drift. In the
  Wells table, a well with additives and no sample has only their lines.
- A well that ends empty still has to be within 1% of its concentrations.
- A factor is 1 or more, with up to six decimal places. The diluent can't be given one above 1.
- A name is one word. It can't be `.`, contain `/`, begin with an arrow (`v` counts if it's alone or
  before a digit), or be the name of a well on the plate in either case.
- A name may use any alphabet, even if it then looks like a well, as `А1` with a Cyrillic А does.
- A name or a unit can't have a control character or an invisible one, such as a zero-width space
  or joiner. An accented letter is the same whether it's stored as one character or two.
- A unit is one word that doesn't begin with a digit, so that `1 500/mL` is never read as 1. For
  `2 10^6/mL`, write `2e6 /mL` or `2 x10^6/mL`.
- A line ends with LF, CR LF or CR, or with a word processor's break: VT, FF, NEL, U+2028 or U+2029.
- A file needn't end with a line break, but files can only be joined and piped in if each one does.
- Byte-order marks are skipped at the start of any line, since it may have begun a joined file.
- A grid ends at the next setting, the next grid or the end of its file. If it has no rows by then,
  with or without its column numbers, the mistake is at the line of its first word.
- Maps in which no well has a sample are a mistake.
- Only one mistake is reported in a run.
