# Notes

## Open questions about the spec
SPEC.md is a short brief. These are the choices that the owner is most likely to want changed.

- **Is there an existing map format?** None was given, so README.md defines one.
- **How finely does the instrument measure?** I assumed 0.001 µL. A third of 100 µL can't be
  pipetted exactly, so the sample is rounded and the diluent makes up the rest. Volumes stay exact,
  and the concentration that's reported is the one that the rounded volumes give.
- **May a well hold two samples?** I assumed not. A well has one source, topped up with the plate's
  one diluent, and two grids that describe the same well are a mistake.
- **Should the totals include dead volume?** They don't. They're exactly what the transfers take.

## Rules that must always hold
1. Every well ends with exactly the volume that I asked for: what goes in, less what comes out.
2. No well is drawn from until everything that goes into it is there.
3. No well ever holds more than its capacity, even before the next well is drawn from it.
4. No transfer is smaller than my instrument's minimum.
5. Each well is diluted from the source and by the factor that I wrote, and the concentration that
   I'm told is the one that the transfers make.
6. The total of each starting solution is exactly what the transfers take from it.
7. A plan that works is never refused, and one that's refused gives me no transfers to run.
