# Notes

## Open questions about the spec
- **Does "in every build in that segment" still bind after a later merge?** We apply it when a branch is folded. A branch that was folded in January can be heavy in June, and merging the two can't bring January's detail back. Queries count those samples as hidden.
- **Can a build be taken back?** We assume not, so a mistyped date stays, and so does a profile whose pipe was cut short, which looks like a whole one. A command to remove a build would need an exception to rule 5.
- **Is the threshold a number of samples or a share?** We take it as a share of each build's own total, so that a short profile counts as much as a long one.
- **What makes two ranges of different lengths comparable?** We compare samples per build, and not shares, so a compiler that got slower everywhere shows as slower. That assumes a steady workload and sampling rate.
- **Can a night have two builds?** We assume not. A build is named by its date, and a second one for that date is refused.
- **When is a segment sealed?** At once: each new build is a sealed segment of its own until it's merged.

## Rules that must always hold
1. A build's total sample count never changes, whatever is merged or folded.
2. Merging changes no answer: every stack keeps its function names and its counts.
3. A branch is folded only if it's below the threshold in every build in its segment, and its samples go to its parent.
4. A query never passes a folded count off as exact: the true count is at least what's shown, and at most that plus what's said to be hidden.
5. A command changes the store completely or not at all, even if the power fails or another command runs beside it, and a build that was accepted is never lost.
6. A damaged file is reported, and never read as different counts.
7. Whichever manifest from between two earlier changes is put back, no command deletes a later build or calls the store sound without it.
8. A killed command never leaves a store that's reported as damaged.
9. A segment folded by hand never keeps `compact` from folding another at 0.1% when that's due.

## Other rules that a user would notice
- A profile with no samples is refused. Blank lines and lines with a count of 0 are ignored, and spaces around a name are dropped.
- A build's samples have to add up to at most 2^63 - 1. Sums over builds may be larger.
- `[folded]` can't be a function's name, so what `show` prints for a folded build can't be added as if it were exact.
- `add` refuses the name `[no caller]` too. In a store that has it already, `callers` can still list two rows with that name.
- A build may be added late. It has its own segment until a merge or `compact` takes it in.
- `compact` folds a segment only after all the merging that's due, so one that has fallen behind may keep more than nightly ones would have.
- `merge` and `fold` refuse a range that takes only some of a segment's builds.
- A segment isn't folded at a threshold lower than one already used on any of its builds, since the earlier fold hides how heavy its branches were. `fold` says that it skipped the segment.
- A night folded by hand above 0.01%, but not above 0.1%, is merged with its month. `compact` then doesn't fold that month until its year is due.
- `compact` treats a segment as being as young as its newest build.
- A range with no builds is refused, except by `builds`, which lists nothing. A function that's never seen isn't an error, since it may have been folded.
- Compared ranges may overlap. A build in both counts in both averages, but once in the number of folded samples that could hide a difference.
- Rows that tie are in order of their names. `compare` leaves out rows whose visible count per build hasn't changed.
- A damaged or missing segment stops the commands that have to read it, and no others. Nothing repairs or removes it.
- Each change, even a refused one, first removes half-written files, and the segments that were replaced or that an unfinished change wrote. If it can't, it says so and carries on.
- A replaced segment that a killed run left is kept while the segment that has its builds is missing.
- An older manifest is reported before a missing segment, and before anything that's wrong with `add`'s input.
- The numbers of an unfinished change's segments may be skipped.
- Only `verify` reports extra bytes at the end of a segment's file, since its counts can still be read.
- A folder that has segments but no manifest is a damaged store. One with neither isn't a store.
- `init` leaves an existing store as it is, and refuses any other folder that has files.
