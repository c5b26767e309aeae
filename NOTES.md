# Notes

## Open questions about the spec
None.

## Rules that must always hold
Comments in src/ cite these by number.

1. A build's total sample count never changes, whatever is merged or folded.
2. Merging changes no answer: every stack keeps its function names and its counts, and every function keeps its figures.
3. A branch is folded only if it's below the threshold in every build in its segment, and its samples go to its parent.
4. A query never passes a folded count off as exact: the true count is at least what's shown, and at most that plus what's said to be hidden. That holds for several names together too, and after any merges and folds, with or without figures.
5. A command changes the store completely or not at all, even if it's killed, the power fails or another command runs beside it. Being cut off never leaves a store that's reported as damaged, and a build that was accepted is never lost.
6. A damaged file is reported, and never read as different counts.
7. Whichever manifest from between two earlier changes is put back, no command deletes a later build or calls the store sound without it.
8. A command alters only a store whose lock it holds, whatever is moved or relinked meanwhile.
9. A segment folded by hand never keeps `compact` from folding another at 0.1% when that's due.
10. If a function's count reaches the threshold in any build of a segment, a fold leaves its count and what's hidden as they were in every build there.
11. Unless a build was once folded without figures, what's hidden for a function is below that build's threshold.
12. `history` and `compare` give the same figures for the same builds.
13. The order of the names never changes `history`'s answer, whichever of them is FUNCTION, and nor does giving one twice.
14. A step with neither warning is between the same two builds as if nothing had been folded.
15. A profile that ends in the middle of a line is never stored.

Rules 10 to 12 are about one name at a time.

## Other rules that a user would notice

### Adding a build
- A build may be added late. It has its own segment until a merge or `compact` takes it in.
- A profile with no samples is refused. Blank lines and lines with a count of 0 are ignored, and spaces around a name are dropped.

### Merging and folding
- The threshold binds when a branch is folded, and not after a later merge. A branch that was folded in January may share a segment with a June in which it's heavy, and queries count January's samples as hidden.
- `merge` and `fold` refuse a range that takes only some of a segment's builds.
- A segment isn't folded at a threshold lower than one already used on any of its builds, since the earlier fold hides how heavy its branches were. `fold` says that it skipped the segment.
- A fold at the threshold that all of a segment's builds already have does nothing, so it gives no figures to a segment that was folded without them.
- A fold without figures costs a build the cap on what's hidden, even if it took none of that build's samples.
- `compact` treats a segment as being as young as its newest build.
- `compact` folds a segment only after all the merging that's due, so one that has fallen behind may keep more than nightly ones would have.
- A night folded by hand above 0.01%, but not above 0.1%, isn't kept apart. It's merged with its month, which then misses its fold at 0.01%, and is folded when its year is due.

### Queries
- A range with no builds is refused, except by `builds`, which lists nothing. A function that's never seen isn't an error, since it may have been folded.
- Compared ranges may overlap. A build in both counts in both averages, but once in the number of folded samples that could hide a difference.
- Rows that tie are in order of their names, and stacks go frame by frame. `compare` leaves out rows whose visible count per build hasn't changed.
- `history` has no row for a period without builds, and sees no change in a range with one build.
- `segments` counts only the functions that are in a segment's stacks, and not those of which just the figures are left.
- In a store that already has a function named `[no caller]`, `callers` can list two rows with that name.

### The store's files
- `init` leaves an existing store as it is, and refuses any other folder that has files.
- A folder that has segments but no manifest is a damaged store. One with neither isn't a store.
- A store may be named by a link, but its manifest and segments can't be symbolic links. A command that has to read one exits with 2.
- A damaged or missing segment stops the commands that have to read it, and no others, and nothing repairs or removes it. Extra bytes at the end of its file stop only `verify`, since its counts can still be read.
- An older manifest is reported before a missing segment, and before anything that's wrong with `add`'s input.
- Each change, even one that's refused for what's in the store, first removes what's left over: half-written files, an unfinished change's segments, whose numbers may be skipped, and replaced segments, unless the segment that has their builds is missing or damaged. If it can't remove them, it says so and carries on.
