# profiles

`profiles` is a command for a team that profiles its compiler on every nightly build. It keeps years of those profiles in one small folder, and tells you who calls a function, what got slower between two periods, and on which night it happened.

To save space, it drops the tiniest details of old profiles. Each build's total stays exact, and every query says how many samples the lost detail could hide.

## Try it

Build the program from the top of this project:

```sh
stet build -o tmp/profiles && cd tmp
```

Make a store in the folder `db`, and add two builds to it. Each line of a profile has a call stack, with semicolons between its functions, and then the number of samples that had that stack.

```sh
./profiles db init
printf 'main;check 300\nmain;lint;style 4\nmain;parse 696\n' | ./profiles db add 2024-03-01
printf 'main;check 500\nmain;lint;style 4\nmain;parse 696\n' | ./profiles db add 2026-03-01
```
```
added 2024-03-01: 1,000 samples
added 2026-03-01: 1,200 samples
```

A nightly job would follow each `add` with `./profiles db compact`, which shrinks the builds that are old enough. These profiles are too small for that to take anything, so shrink the older one by hand. Its call of `lint` has less than 1% of its samples, and is *folded* into `main`.

```sh
./profiles db fold 2024 --below 1%
./profiles db show 2024-03-01
```
```
folded 2024-03-01 below 1%, keeping 3 of 5 nodes
main;[folded] 4
main;check 300
main;parse 696
```

Now ask what changed between the two years:

```sh
./profiles db compare 2024 2026
```
```
before: 1 build, 1,000 samples, 4 folded
after:  1 build, 1,200 samples, 0 folded
4 folded samples could hide a difference

samples per build:
 before  hidden    after  hidden  change  sure  function
  300.0     0.0    500.0     0.0  +200.0  yes   check
1,000.0     0.0  1,200.0     0.0  +200.0  yes   main
    0.0     4.0      4.0     0.0    +4.0  no    lint
    0.0     4.0      4.0     0.0    +4.0  no    style
```

Each true count is at least the one shown, and at most that plus `hidden`, give or take rounding to a tenth. `sure` says that folding can't account for the change, so `check` really has more samples, while `lint` may only seem to. It says nothing about sampling noise.

Then ask when `check` changed, and who calls it:

```sh
./profiles db history check --by year
./profiles db callers check
```
```
period  builds  samples  hidden  share
2024         1    300.0     0.0  30.0%
2026         1    500.0     0.0  41.7%
largest step: 300.0 to 500.0 samples per build, between 2024-03-01 and 2026-03-01
seen in 800 of 2,200 samples, over 2 builds
samples   share  caller
    800  100.0%  main
4 folded samples could hide more calls
```

## How builds are kept

A *segment* is a file that holds one or more builds. They share one tree of call stacks, in which each *node* is a stack, and a *branch* is a node with all that it calls. To *merge* segments is to join them into one, which saves space and changes no answer.

To *fold* a segment is to remove its small branches, and give their samples to their parents. The *threshold* says what's small, as a share of each build's own total, such as 0.1%. A branch is folded only if it's below the threshold in every build in the segment.

`compact` merges and folds by age. It counts ages up to the newest build, or up to today if that's earlier:

| When | Segments | Folded below |
|-|-|-|
| A month has ended | one for the month | nothing is folded |
| 90 days after its last day | one for the month | 0.01% of each build |
| 365 days after a year's last day | one for the year | 0.1% of each build |

Segments that have a build folded by hand above 0.1% are kept apart. `compact` merges them with each other at the same ages, but never with the rest, and never folds them. `merge` still joins both kinds.

### What a fold keeps of a function

A function's *count* in a build is the samples that have it anywhere in their stack. A function can be heavy though each of its branches is tiny, so a fold also records *figures*: each function's count, and how many more samples may be hidden. `compare` by function and `history` use both, and `callers` uses the count.
- If a function's count reaches the threshold in any build of the segment, a fold leaves its figures as they were in every build there, even if all its branches go. So an exact count stays exact.
- Any other function loses all its stacks, and takes no space. Its count is 0, and what's hidden is the build's folded samples, capped to be below the threshold.
- Each later fold judges afresh, and a merge changes no figure.
- An old store may have builds that were *folded without figures*, before folds recorded them. Such a build starts from the figures that its stacks give, and never gets the cap.

## Commands

Each begins with `profiles STORE`. A RANGE is a day, a month or a year, or runs between two of them: `2026-03-14`, `2026-03`, `2025-11..2026`, `..2024`, or `..` for everything.

| Command | What it does |
|-|-|
| `init` | Makes an empty store. |
| `add DATE [FILE]` | Stores a build from FILE or standard input, in a segment of its own. |
| `show DATE` | Prints a build's stacks. Folded samples end in `[folded]`. |
| `callers FUNCTION [RANGE] [--top N]` | Lists the heaviest direct callers. Shares are of the function's count. A recursive sample counts once for each caller, so they can add up to more than 100%, and they add up to less if some calls were folded. |
| `compare RANGE RANGE [--by function\|stack] [--top N]` | Lists the largest changes in samples per build. A function includes all that it calls. |
| `history FUNCTION [RANGE] [--by day\|month\|year] [--also NAME]...` | Lists a function's samples per build in each period, by day unless you choose, and finds its largest step. Each `--also` gives another name for it. |
| `builds [RANGE]`, `segments` | These list what's stored. |
| `compact` | Merges and folds by age. Run it after each night's `add`. |
| `merge RANGE` | Merges the range's segments into one, holding all of their builds in memory. |
| `fold RANGE --below PERCENT` | Folds each segment in the range. This can't be undone. |
| `verify` | Reads the whole store, and reports the first damage that it finds. |

The exit code is 1 for a refused request, 2 for a bad command line or a failed read or write, and 3 for a damaged store. Exit 2 can follow a change that was saved, as when only the output fails, so look at `builds` or `segments` to see whether it was.

### What `add` reads

A profile is in the "collapsed stacks" form that flame graph tools use. `[folded]` and `[no caller]` are refused as names, since the program prints them itself.

Every line has to end in a newline. If the last one doesn't, the profile may be cut short, so `add` refuses it. If your tool omits the last newline, add one, as in `{ cat profile; echo; } | ./profiles db add 2026-03-14`, though that hides any cut.

### What `history` prints

`samples` and `hidden` are per build, and `share` is the function's part of all the row's samples. The last line finds the night of a change, whatever `--by` is. It cuts the range's builds in two where earlier builds × later builds × the square of the difference between their average counts is greatest. It's `no change is seen` if every build has the same count. It goes by the counts that are seen, so it may end in a warning:
- `, not sure` if folding could account for that change.
- Otherwise `, night not sure` if some possible counts would choose another cut, the earliest winning ties. A build's possible counts run from its count to that plus what's hidden.

A step with neither warning is between the same two builds as if nothing had been folded.

To follow a function through a rename, give each of its other names with `--also`:

```sh
./profiles db history unify --also unify_types --also infer::unify
```

A build's count is then the samples that have any of the names in their stack, once each. All the names apply to every build, and their order doesn't matter.

A fold doesn't record which of the folded samples had two names. So in a folded build, `history --also` shows the fewest samples that can have had any of its names, and `hidden` reaches to the most. That can be above the threshold, even if each name is exact by itself: two names with 12 folded samples each may have had anything from 12 to 24 together. A name that a segment never saw adds to `hidden` too, as any tiny function would.

## Files

A `segment-N` file is written once. It has a block for its function names and tree, and one for each build's counts and figures, so a query reads only the builds that it needs. The `manifest` lists the live segments, with each block's place and checksum. A change writes new segments, replaces the manifest, and then removes the old ones. Until it replaces the manifest, a file `draft-FIRST-LAST` names its new segments, so after a kill, a power cut or a full disk, the next change can remove them. Changes take turns, and queries wait for them. A command keeps to the folder that it opened, even if that's moved or a link to it is changed, and even if it was still waiting for its turn.

### Backing up

Run this every night, as it is. It archives the store under its lock, and replaces `backup.tar` only once the new archive is whole and on the disk. If it's cut off, or the store is damaged, it fails and the last good backup stays.

```sh
flock backup.lock sh -ec '
  ./profiles db verify
  (cd db && flock -s . tar -cf - .) > backup.tar.new
  sync backup.tar.new
  mv backup.tar.new backup.tar
  sync .
'
```

This restores the latest backup, in place of the store and not on top of it. It also works if `db` is missing or is a link, and can be run again if it's cut off. The store that it replaces is kept in a folder beside it, such as `db.replaced.x7Yq2B/old`, with any builds that came after the backup. Delete that when you no longer need it.

```sh
flock backup.lock sh -ec '
  store=$(realpath db)
  aside=$(mktemp -d "$store.replaced.XXXXXX")
  mkdir "$aside/new"
  tar -xpf backup.tar -C "$aside/new"
  ./profiles "$aside/new" verify
  sync "$aside/new"/* "$aside/new"
  if [ -e "$store" ]; then flock "$store" mv "$store" "$aside/old"; fi
  mv -T "$aside/new" "$store"
  sync "$store/.."
'
```

### If the manifest is older than a segment

A segment that isn't listed, wasn't replaced and isn't named by a draft means that the store is damaged. Every command but `init` then alters nothing, exits with 3 and names the lowest one, as in `profiles: db/manifest is older than segment-000002`. There are two ways to recover:
- **Put the right manifest back.** Everything is then as it was.
- **Move that segment out of the folder,** and do the same for each one that's reported next. The store is then what the older manifest describes, without the later builds. Keep those files, and run `verify`: if a merge or a fold came after that manifest, segments that it lists will be missing, and have to come from a backup.

A manifest that was copied during a change is the one from before or after it, so it's caught like any other.

## Limits

### Input
- Whatever precedes a line's last space is its stack, so some text is misread with no warning. The heading `# run 2024` gives 2,024 samples to a function `# run`. A differential profile's `main;a 500 600` has a function `a 500`. Two files that were joined with no newline, as in `main;a 500main;b 6`, give one stack with 6 samples.
- A semicolon always separates frames, so `[u8; 4]::hash` is read as `[u8` calling `4]::hash`.
- A profile that's cut just after a newline looks whole, so check that your tool succeeded before you add its profile.
- A date has one build, and a second is refused. A build can't be taken back, even if it was misread or its date was mistyped.
- A build's samples have to add up to at most 2^63 - 1. Sums over builds may be larger.

### Space, time and memory

Five years of made-up profiles with 20,000 lines a night (17 GB of text) took 41 MB when compacted monthly, and no command took over half a second. Over all five, `history` took 0.05 s and 13 MB of memory, and `callers` 0.17 s and 29 MB. With five names, `history` took 0.06 s. To repeat that, run `test/years.py 1827 20000` in an empty folder, with the program's path in PROGRAM.

A function whose figures a fold keeps takes about 6 bytes in every build of its segment, so names should stay the same from night to night. Strip any hash from them. With 300 heavy names that were all new every night, a year took 220 MB, and 1.7 GB of memory to fold. With one name in twenty new every night, merging five years of 20,000 lines at once took about 10 s and 3.3 GB.

A `compact` that's a year behind, as after a first import of old profiles, holds that whole year in memory, unfolded. With 20,000 lines a night, that took about 500 MB when the stacks mostly repeated, but over 5 GB and 100 s when they seldom did. It's cheaper to merge each month, fold it at 0.01% and then compact, which took 0.7 GB and 67 s. For the year 2024, run this:

```sh
for month in 01 02 03 04 05 06 07 08 09 10 11 12; do
  ./profiles db merge 2024-$month && ./profiles db fold 2024-$month --below 0.01%
done
./profiles db compact
```

A month with no builds is refused, and the loop goes on. Each month is folded by itself, as nightly compacts would have done, so it may keep less than one late `compact` would. Until such a year is folded, queries over it are costly too: `callers` and `compare --by stack` each took 9 to 10 GB.

### Sharing a store
- Overlapping queries can keep a change waiting for as long as they go on, so a busy dashboard could hold up the nightly `add`.
- A rewritten segment takes its permissions from the umask, and not from the files that it replaces. Only the manifest keeps its own.

### Damage and recovery
- One damaged segment that's due to be merged or folded stops all of `compact`, though `merge` still works on other months.
- A draft is trusted: an unlisted segment that it names is removed, whatever it holds. So don't copy a draft into a store, and if there's one there, run a change before you move a segment back in. Removing a draft by hand makes its segments look like damage.
- A store that carries on from an older manifest uses segment numbers again, so take care not to overwrite a file when you move one back in. An unlisted segment whose number the manifest has already used counts as replaced, unless a build can be read from it whose date and total the manifest doesn't have.

### Older copies of the program
- The program reads the stores of all its older copies. A copy from before folds recorded figures can't read newer segments, so it reports them as damaged, and leaves them as they are.
- A copy from before changes wrote drafts may have left a segment when it was killed. That's reported as newer than the manifest. Move it out, and run the killed command again.

## What's proved, and what's only tested

In short, it's proved that merging and folding keep every build's total, that a fold takes only what's below the threshold in every build, and that after the program's merges and folds, a build's true count is between the count that's worked out and that plus what's hidden. Reading and writing the files, surviving a crash, adding up `history`'s rows and printing the answers are only tested. `stet prove` checks the proofs, and `stet test --scripts` runs the tests.

### Proved

These hold for every input to the functions that work on segments in memory. The proofs cover the calls that return, and don't rule out a panic.
- A new build has each parsed line's samples at that line's stack, and nothing else. A build's counts always add up to its total.
- A merge keeps every build, with the same total, and with the same samples at every stack. Stacks are compared by their function names, so this covers the renumbering. It keeps every function's figures too.
- A fold keeps every build, with the same total. It takes exactly the branches that are below the threshold in every build in the segment, going by the counts that it holds. Their samples go to their parents, and all other samples stay where they were.
- Each stack's count in `compare --by stack`, and each caller's in `callers`, is the sum of what its builds still show. After any number of merges and folds, the true count is at least that, and at most that plus what's hidden.
- A fold keeps the figures of each function whose count reaches the threshold in some build. Any other gets a count of 0, and has the build's folded samples as hidden. That's capped to be below the threshold, unless the build was once folded without figures.
- After any number of merges and folds, a function's true count is within its figures, taking any fold without figures on trust. Unless the build had such a fold, what's hidden for one name is below the build's threshold.
- Each row that `compare` works out for a function has the sum of its builds' figures. What `history` and `callers` find for one name in each build are those same figures. How those two commands add them up is only tested.
- For several names, the samples that really had any of them are within what `history` finds in each build, after any number of merges and folds. The order of the names, and repeating one, don't change what it finds.
- `history`'s largest step is the best cut by the formula under "What `history` prints", and the earliest of any that tie. There's no step just when every build has the same count. This goes by the counts that are seen.
- If a step has neither warning, all possible counts choose the same two builds. If it's `night not sure`, some possible counts don't. That the step is given each build's figures, in order, is only tested.
- A range's numbers of builds, samples and folded samples are those of the builds that were read.
- If a rise or a fall is marked `sure`, the true counts go the same way, whatever the hidden samples were. Its true size may differ.
- The date up to which `compact` counts ages is never after the newest build, or after the date that it's given as today.
- `compact` never chooses to merge a segment that has a build folded above 0.1% with one that has none.
- A segment that the manifest doesn't list is judged to be replaced, and so safe to delete, only if each build that was read from it has its date and total in a listed segment that was found to be sound. Their stacks aren't compared. Reading those builds, checking that segment and finding the drafts are only tested.

It's also proved that the program writes files only in `init` or in the one function that makes a change, and that a change writes no segment after it has saved its manifest. A command opens at most one folder, and reaches a store's files only through it. It creates, renames and removes no file there before it has taken that folder's lock. That it keeps the lock to the end is only tested.

### Checked as the program runs

Every read checks its block's checksum, and that the build's counts add up to the manifest's total. Every change checks that no build is lost, repeated or given another total before it saves. Every fold checks that none of its builds was folded at a higher threshold.

### Only tested

- Segments read back as they were written, including those whose format has no figures, and each command passes the right builds, names and threshold to the proved functions. Random histories of adds, merges, compacts and folds, with and without figures, are compared with the profiles as they were given, at sizes where each of `compact`'s thresholds folds something.
- The range for several names is the narrowest that the stacks and those names' figures allow. Small folded builds are compared with every way in which their samples could have had the names.
- A line is split into the right names and count, and a profile that ends in the middle of a line is refused, wherever it was cut.
- `compact` is given today's date, chooses segments by their age, does all that's due, and merges before it folds.
- The right rows are listed, in the right order, and `history`'s periods and the averages of its step are right. So is all printing, including the division by builds, the rounding, and the lines that say how many folded samples could hide something.
- A change is all or nothing, under simulated kills, power cuts and failing disks, and with two commands at once.
- A command finishes on one store, and leaves the other alone, whenever another takes its place.
- An older manifest is reported and costs no build, and a run that's cut off never looks like one. Random histories put back every earlier manifest.
- The commands under "Backing up" work as they're written there, with a kill, a failure or a change at each step, and with a full disk. They aren't tried with a power cut.
- The examples under "Try it" print what's shown there.
- The time of `merge` and the queries grows in step with the number of nights, even if names change nightly.
- Damaged and missing files are reported, a killed run's files are removed, and very deep stacks and very wide profiles work.
