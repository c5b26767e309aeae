# profiles

Keeps years of nightly compiler profiles in one folder. Builds share their call stacks in per-segment trees, and tiny branches are folded into their parents as the data ages. Each build's total stays exact, and queries say how much the folding could hide.

## Try it

A profile is in the "collapsed stacks" form that flame graph tools use: a line for each stack, with its sample count. A semicolon always separates frames, so `[u8; 4]::hash` is read as `[u8` calling `4]::hash`. `[folded]` and `[no caller]` are refused as names.

The last line has to end in a newline too. If it doesn't, the profile may be cut short, so `add` refuses it. A cut just after a newline can't be seen, so check that your tool succeeded before you add its profile. If the tool omits the last newline, add one, as in `{ cat profile; echo; } | ./profiles db add 2026-03-14`. That hides any cut.

```sh
stet build -o tmp/profiles && cd tmp
./profiles db init
printf 'main;check 300\nmain;lint;style 4\nmain;parse 696\n' | ./profiles db add 2024-03-01
printf 'main;check 500\nmain;lint;style 4\nmain;parse 696\n' | ./profiles db add 2026-03-01
./profiles db compact
./profiles db fold 2024 --below 1%
./profiles db callers check
./profiles db compare 2024 2026
./profiles db history check --by year
```

`compare` prints:

```
before: 1 build, 1,000 samples, 4 folded
after:  1 build, 1,200 samples, 0 folded
4 folded samples could hide a difference

samples per build:
 before  hidden    after  hidden  change  sure  function
  300.0     0.0    500.0     0.0  +200.0  yes   check
1,000.0     0.0  1,200.0     0.0  +200.0  yes   main
    0.0     4.0      4.0     0.0    +4.0  no    lint
    0.0     4.0      4.0     0.0    +4.0  no    style
```

Each true count is at least the one shown, and at most that plus `hidden`, give or take rounding to a tenth. `sure` says that folding can't account for the change. It says nothing about sampling noise.

`history` prints:

```
period  builds  samples  hidden  share
2024         1    300.0     0.0  30.0%
2026         1    500.0     0.0  41.7%
largest step: 300.0 to 500.0 samples per build, between 2024-03-01 and 2026-03-01
```

`samples` and `hidden` are per build, and `share` is the function's part of all the row's samples. The last line finds the night of a change, whatever `--by` is. It cuts the range's builds in two where earlier builds × later builds × the square of the difference between their average counts is greatest. It's `no change is seen` if every build has the same count. It goes by the counts that are seen, so it may end in a warning:
- `, not sure` if folding could account for that change.
- Otherwise `, night not sure` if some possible counts would choose another cut, the earliest winning ties. A build's possible counts run from its count to that plus what's hidden.

A step with neither warning is between the same two builds as if nothing had been folded.

To follow a function through a rename, give each of its other names with `--also`:

```sh
./profiles db history unify --also unify_types --also infer::unify
```

A build's count is then the samples that have any of the names in their stack, once each. All the names apply to every build, and their order doesn't matter.

## Commands

Each begins with `profiles STORE`. A RANGE is a day, a month or a year, or runs between two of them: `2026-03-14`, `2026-03`, `2025-11..2026`, `..2024`, or `..` for everything.

| Command | What it does |
|-|-|
| `init` | Makes an empty store. |
| `add DATE [FILE]` | Seals a build as a new segment, from FILE or standard input. |
| `show DATE` | Prints a build's stacks. Folded samples end in `[folded]`. |
| `callers FUNCTION [RANGE] [--top N]` | Lists the heaviest direct callers. Shares are of the function's count. A recursive sample counts once for each caller, so they can add up to more than 100%, and they add up to less if some calls were folded. |
| `compare RANGE RANGE [--by function\|stack] [--top N]` | Lists the largest changes in samples per build. A function includes all that it calls. |
| `history FUNCTION [RANGE] [--by day\|month\|year] [--also NAME]...` | Lists a function's samples per build in each period, by day unless you choose, and finds its largest step. Each `--also` gives another name for it. |
| `builds [RANGE]`, `segments` | List what's stored. |
| `compact` | Merges and folds by age. Run it after each night's `add`. |
| `merge RANGE` | Merges the range's segments into one, holding all of their builds in memory. |
| `fold RANGE --below PERCENT` | Folds each segment in the range. This can't be undone. |
| `verify` | Reads the whole store, and reports the first damage that it finds. |

The exit code is 1 for a refused request, 2 for a bad command line or a failed read or write, and 3 for a damaged store. Exit 2 can follow a change that was saved, as when only the output fails, so look at `builds` or `segments` to see whether it was.

`compact` counts ages up to the newest build, or up to today if that's earlier:

| When | Segments | Folded below |
|-|-|-|
| A month has ended | one for the month | nothing is folded |
| 90 days after its last day | one for the month | 0.01% of each build |
| 365 days after a year's last day | one for the year | 0.1% of each build |

Segments that have a build folded by hand above 0.1% are kept apart. `compact` merges them with each other at the same ages, but never with the rest, and never folds them. `merge` still joins both kinds.

A `compact` that has fallen a year behind holds that whole year in memory, unfolded. That took about 500 MB with 20,000 lines a night.

## Function figures outlast a fold

A function's figures in a build are its count, which is the samples that have it anywhere in their stack, and what's hidden. `compare` by function and `history` use both, and `callers` uses the count.
- If its count reaches the threshold in any build of the segment, a fold leaves its figures as they were in every build there, even if all its branches go. So an exact count stays exact.
- Any other function loses all its stacks, and takes no space. Its count is 0, and what's hidden is the build's folded samples, capped to be below the threshold.
- Each later fold judges afresh, and a merge changes no figure.
- A build that an earlier version folded starts from the figures that its stacks give, and never gets the cap.

A fold doesn't record which of the folded samples had two names. So in a folded build, `history --also` shows the fewest samples that can have had any of its names, and `hidden` reaches to the most. That can be above the threshold, even if each name is exact by itself: two names with 12 folded samples each may have had anything from 12 to 24 together. A name that a segment never saw adds to `hidden` too, as any tiny function would.

A kept function takes about 6 bytes in every build of its segment, so names should stay the same from night to night. Strip any hash from them. With 300 heavy names that were all new every night, a year took 220 MB, and 1.7 GB of memory to fold. With one name in twenty new every night, merging five years of 20,000 lines at once took about 10 s and 3.3 GB.

## Files

A `segment-N` file is written once. It has a block for its function names and tree, and one for each build's counts and figures, so a query reads only the builds that it needs. The `manifest` lists the live segments, with each block's place and checksum. A change writes new segments, replaces the manifest, and then removes the old ones. Until it replaces the manifest, a file `draft-FIRST-LAST` names its new segments, so after a kill, a power cut or a full disk, the next change can remove them. Changes take turns, and queries wait for them. A command keeps to the folder that it opened, even if that's moved or a link to it is changed, and even if it was still waiting for its turn.

This version reads what earlier ones wrote, but they can't read its segments. They report them as damaged, and leave them as they are.

Five years of made-up profiles with 20,000 lines a night (17 GB of text) took 41 MB, and no command took over half a second. Over all five, `history` took 0.05 s and 13 MB of memory, and `callers` 0.17 s and 29 MB. With five names, `history` took 0.06 s. To repeat that, run `test/years.py 1827 20000` in an empty folder, with the program's path in PROGRAM.

### Backing up

Run this every night, as it is. It archives the store under its lock, and replaces `backup.tar` only once the new archive is whole and on the disk. If it's cut off, or the store is damaged, it fails and the last good backup stays.

```sh
flock backup.lock sh -ec '
  ./profiles db verify
  (cd db && flock -s . tar -cf - .) > backup.tar.new
  sync backup.tar.new
  mv backup.tar.new backup.tar
  sync .
'
```

This restores the latest backup, in place of the store and not on top of it. It also works if `db` is missing or is a link, and can be run again if it's cut off. The store that it replaces is kept in a folder beside it, such as `db.replaced.x7Yq2B/old`, with any builds that came after the backup. Delete that when you no longer need it.

```sh
flock backup.lock sh -ec '
  store=$(realpath db)
  aside=$(mktemp -d "$store.replaced.XXXXXX")
  mkdir "$aside/new"
  tar -xpf backup.tar -C "$aside/new"
  ./profiles "$aside/new" verify
  sync "$aside/new"/* "$aside/new"
  if [ -e "$store" ]; then flock "$store" mv "$store" "$aside/old"; fi
  mv -T "$aside/new" "$store"
  sync "$store/.."
'
```

### If the manifest is older than a segment

A segment that isn't listed, wasn't replaced and isn't named by a draft means that the store is damaged. Every command but `init` then alters nothing, exits with 3 and names the lowest one, as in `profiles: db/manifest is older than segment-000002`. There are two ways to recover:
- **Put the right manifest back.** Everything is then as it was.
- **Move that segment out of the folder,** and do the same for each one that's reported next. The store is then what the older manifest describes, without the later builds. Keep those files, and run `verify`: if a merge or a fold came after that manifest, segments that it lists will be missing, and have to come from a backup.

Earlier versions wrote no drafts, so a segment from one of their killed runs may be reported in the same way. Move it out, and run the killed command again.

A manifest that was copied during a change is the one from before or after it, so it's caught like any other. These are the limits:
- A draft is trusted: an unlisted segment that it names is removed, whatever it holds. So don't copy a draft into a store, and if there's one there, run a change before you move a segment back in. Removing a draft by hand makes its segments look like damage.
- A store that carries on from an older manifest uses segment numbers again, so take care not to overwrite a file when you move one back in. An unlisted segment whose number the manifest has already used counts as replaced, unless a build can be read from it whose date and total the manifest doesn't have.

## What's proved, checked and tested

**Proved,** for the functions that work on segments in memory. The proofs cover the calls that return, and don't rule out a panic.
- A new build has each parsed line's samples at that line's stack, and nothing else. A build's counts always add up to its total.
- A merge keeps every build, with the same total, and with the same samples at every stack. Stacks are compared by their function names, so this covers the renumbering. It keeps every function's figures too.
- A fold keeps every build, with the same total. It takes exactly the branches that are below the threshold in every build in the segment, going by the counts that it holds. Their samples go to their parents, and all other samples stay where they were.
- Each stack's count in `compare --by stack`, and each caller's in `callers`, is the sum of what its builds still show. After any number of merges and folds, the true count is at least that, and at most that plus what's hidden.
- A fold keeps the figures of each function whose count reaches the threshold in some build. Any other gets a count of 0, and has the build's folded samples as hidden. That's capped to be below the threshold, unless an earlier version folded the build.
- After any number of merges and folds, a function's true count is within its figures, taking an earlier version's folds on trust. Unless an earlier version folded the build, what's hidden for one name is below the build's threshold.
- Each row that `compare` works out for a function has the sum of its builds' figures. What `history` and `callers` find for one name in each build are those same figures. How those two commands add them up is only tested.
- For several names, the samples that really had any of them are within what `history` finds in each build, after any number of merges and folds. The order of the names, and repeating one, don't change what it finds.
- `history`'s largest step is the best cut by the formula under "Try it", and the earliest of any that tie. There's no step just when every build has the same count. This goes by the counts that are seen.
- If a step has neither warning, all possible counts choose the same two builds. If it's `night not sure`, some possible counts don't. That the step is given each build's figures, in order, is only tested.
- A range's numbers of builds, samples and folded samples are those of the builds that were read.
- If a rise or a fall is marked `sure`, the true counts go the same way, whatever the hidden samples were. Its true size may differ.
- The date up to which `compact` counts ages is never after the newest build, or after the date that it's given as today.
- `compact` never chooses to merge a segment that has a build folded above 0.1% with one that has none.
- A segment that the manifest doesn't list is judged to be replaced, and so safe to delete, only if each build that was read from it has its date and total in a listed segment that was found to be sound. Their stacks aren't compared. Reading those builds, checking that segment and finding the drafts are only tested.

It's also proved that the program writes files only in `init` or in the one function that makes a change, and that a change writes no segment after it has saved its manifest. A command opens at most one folder, and reaches a store's files only through it. It creates, renames and removes no file there before it has taken that folder's lock. That it keeps the lock to the end is only tested.

**Checked at run time:** every read checks its block's checksum, and that the build's counts add up to the manifest's total. Every change checks that no build is lost, repeated or given another total before it saves. Every fold checks that none of its builds was folded at a higher threshold.

**Only tested:**
- What joins the proved parts: that segments read back as they were written, including from the first version's files, and that each command passes on the right builds, names and threshold. Random histories of adds, merges, compacts and folds, including folds that keep no figures as earlier versions' did, are compared with the profiles as they were given, at sizes where each of `compact`'s thresholds folds something.
- That the range for several names is the narrowest that the stacks and those names' figures allow. Small folded builds are compared with every way in which their samples could have had the names.
- Splitting a line into its names and count, choosing segments by age, that `compact` merges and folds all that's due, that it merges before it folds, and that `compact` is given today's date.
- Which rows are listed and in what order, `history`'s periods, the averages of its step, and all printing, including the division by builds, the rounding, and the lines that say how many folded samples could hide something.
- That a profile that ends in the middle of a line is refused, wherever it was cut.
- That a change is all or nothing, under simulated kills, power cuts and failing disks, and with two commands at once.
- That a command finishes on one store, and leaves the other alone, whenever another takes its place.
- That an older manifest is reported and costs no build, and that a run that's cut off never looks like one. Random histories put back every earlier manifest.
- The commands under "Backing up", as they're written there, with a kill, a failure or a change at each step, and with a full disk. They aren't tried with a power cut.
- That the time of `merge` and the queries grows in step with the number of nights, even if names change nightly.
- That damaged and missing files are reported, that a killed run's files are removed, and that very deep stacks and very wide profiles work.
