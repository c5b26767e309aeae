# Notes

## Open questions about the spec
None.

## Rules that must always hold
1. A build's total sample count never changes, whatever is merged or folded.
2. Merging changes no answer: every stack keeps its function names and its counts.
3. A branch is folded only if it's below the threshold in every build in its segment, and its samples go to its parent.
4. A query never passes a folded count off as exact: the true count is at least what's shown, and at most that plus what's said to be hidden. That holds after any merges and folds, by this version or an earlier one.
5. A command changes the store completely or not at all, even if the power fails or another command runs beside it, and a build that was accepted is never lost.
6. A damaged file is reported, and never read as different counts.
7. Whichever manifest from between two earlier changes is put back, no command deletes a later build or calls the store sound without it.
8. A killed command never leaves a store that's reported as damaged.
9. A segment folded by hand never keeps `compact` from folding another at 0.1% when that's due.
10. If a function's count reaches the threshold in any build of a segment, a fold leaves its count and what's hidden as they were in every build there. A merge changes neither.
11. Unless an earlier version folded the build, what's hidden for a function is below that build's threshold.
12. `history` and `compare` give the same figures for the same builds.
13. The order of the names never changes `history`'s answer, whichever of them is FUNCTION, and nor does giving one twice.
14. With one name, `history` gives that function's own figures, as it did before there was `--also`.
15. A command alters only a store whose lock it holds, whatever is moved or relinked meanwhile.
16. A step with neither warning is between the same two builds as if nothing had been folded.
17. A profile that ends in the middle of a line is never stored.

Rules 10 to 12 are about one name at a time.

## Other rules that a user would notice
- The threshold binds when a branch is folded, and not after a later merge. A branch that was folded in January may share a segment with a June in which it's heavy, and queries count January's samples as hidden.
- A threshold is a share of each build's own total.
- Ranges are compared by samples per build, and not by shares.
- A date has one build, and a second is refused.
- A new build is sealed at once, as a segment of its own.
- For now, a build can't be taken back, even if its date was mistyped or its pipe was cut just after a newline.
- A profile with no samples is refused. Blank lines and lines with a count of 0 are ignored, and spaces around a name are dropped.
- A build's samples have to add up to at most 2^63 - 1. Sums over builds may be larger.
- `[folded]` can't be a function's name, so what `show` prints for a folded build can't be added as if it were exact.
- `add` refuses the name `[no caller]` too. In a store that has it already, `callers` can still list two rows with that name.
- A build may be added late. It has its own segment until a merge or `compact` takes it in.
- `compact` folds a segment only after all the merging that's due, so one that has fallen behind may keep more than nightly ones would have.
- `merge` and `fold` refuse a range that takes only some of a segment's builds.
- A segment isn't folded at a threshold lower than one already used on any of its builds, since the earlier fold hides how heavy its branches were. `fold` says that it skipped the segment.
- A night folded by hand above 0.01%, but not above 0.1%, isn't kept apart. It's merged with its month, which then misses its fold at 0.01%, and is folded when its year is due.
- A build that an earlier version folded never gets the cap on what's hidden, even if that fold took none of its samples.
- `segments` counts only the functions that are in a segment's stacks, and not those of which just the figures are left.
- A fold at the threshold that all of a segment's builds already have does nothing, so it gives no figures to a segment that an earlier version folded.
- `compact` treats a segment as being as young as its newest build.
- A range with no builds is refused, except by `builds`, which lists nothing. A function that's never seen isn't an error, since it may have been folded.
- Compared ranges may overlap. A build in both counts in both averages, but once in the number of folded samples that could hide a difference.
- `history` has no row for a period without builds. The earliest of equal steps wins, and a range with one build has no change.
- With `--also`, a build's count is the samples that have any of the names in their stack, once each. Rule 4 holds for that count.
- A name that's never seen can still add to `hidden` in a folded build, since it may have been folded there.
- Rows that tie are in order of their names, and stacks go frame by frame. `compare` leaves out rows whose visible count per build hasn't changed.
- A damaged or missing segment stops the commands that have to read it, and no others. Nothing repairs or removes it.
- Each change, even one that's refused for what's in the store, first removes half-written files, and the segments that were replaced or that an unfinished change wrote. If it can't, it says so and carries on.
- A replaced segment that a killed run left is kept while the segment that has its builds is missing or damaged.
- An older manifest is reported before a missing segment, and before anything that's wrong with `add`'s input.
- The numbers of an unfinished change's segments may be skipped.
- Only `verify` reports extra bytes at the end of a segment's file, since its counts can still be read.
- A store may be named by a link, but its manifest and segments can't be symbolic links. A command that has to read one exits with 2.
- A folder that has segments but no manifest is a damaged store. One with neither isn't a store.
- `init` leaves an existing store as it is, and refuses any other folder that has files.
