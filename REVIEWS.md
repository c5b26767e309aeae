# Reviews

## 2027-01-08, of d82a145

### Bug: a change overwrites a store that takes its folder's place while it runs

README.md says to restore a backup "in place of the store", and asks for the lock only when copying. Here a mistaken fold is undone in that way, while the nightly `compact` is running:

```sh
awk 'BEGIN { for (i = 0; i < 500000; i++) print "main;f" i % 1000 ";g" i " 1" }' > wide
profiles db init
for day in 01-01 01-02 01-03 02-01; do profiles db add 2020-$day wide; done
flock -s db cp -r db backup
profiles db fold 2020-01-01 --below 10%
profiles db compact & sleep 0.3; mv db db.old; mv backup db; wait $!
profiles db verify
```

The moves have to come after `compact` has read its segments, and before it writes. The sleep did that on every try.

**The right answer:** `compact` either finishes in the folder that it locked, or fails and changes nothing. `db` is then sound, with four builds. Rule 5 in NOTES.md says that a change is all or nothing, and that an accepted build is never lost.

**What it did:** `compact` exited with 0, having written the old store's manifest over the backup's and deleted two of the backup's segments. `verify` and `show 2020-01-01` then say `db/segment-000005 is damaged or missing`.

If the second store has other builds, they're lost for good, with no warning. Give `db` two `wide` builds in 2020, and `other` two builds of `main 5` in 2021, and run:

```sh
ln -s db current
profiles current merge 2020 & sleep 0.3; ln -sfn other current; wait $!
```

`merge` exits with 0, and `other` verifies as `no damage`. But it now has `db`'s builds, and its own are in neither folder.

Restoring under the lock was safe: `flock db sh -c 'mv db db.old; mv backup db'`.

### For the owner to decide

Each of these follows the written rules, but could hurt a user.

1. **Folding can move `history`'s step to a night when nothing changed, with no `not sure`.** Give each build `main;rest 100000`, with `main;lint 90` on 2020-01-01, 2020-01-02 and 2026-01-01, and `main;lint 130` on 2026-01-02. The step is `90.0 to 130.0`, on the last night. After `compact`, it's `0.0 to 110.0 samples per build, between 2020-01-02 and 2026-01-01`. Should the line also say when the night is in doubt?
2. **`--also` can halve a folded count,** which is the open question in NOTES.md. With `unify` and `unify_types` at 45 samples each under each of 100 callers, `compact` turned 9,000 into 4,500 with 4,500 hidden. A rise from 9,000 to 10,000 then read `4,500.0 to 10,000.0`, with no `not sure`. In another store, adding a name that was never seen made an exact step of 500 `not sure`.
3. **A profile that's cut short is kept for good.** `main;parse 696`, cut to `main;parse 6` with no newline, was accepted, and the whole profile was then refused as a second build.
4. **One damaged night stops all aging.** With a January segment cut short, `compact` exits with 3 and leaves February unmerged too. That night can't be removed, or added again from its profile.
5. **A segment that's moved back in can be deleted, though its stacks are nowhere else.** After an older manifest was put back, a night of `a 5` was moved out, added again as `b 5` and merged. When the first file was moved back, `compact` removed it, since the date and total matched.
6. **Some text is misread without a word.** A heading `# run 2024` adds 2,024 samples to a function `# run`. `<[u8; 4] as Hash>::hash` becomes two functions, so `history` of that name shows an exact 0.

### Tried, with nothing wrong

- 3,300 random histories of adds, merges, folds and compacts, a third of them begun by the version before kept figures. `show`, `callers`, both kinds of `compare`, and `history` with one to four names were checked against a separate model and the given profiles.
- 600 signals at random moments in or just after `compact`, and 480 commands run twelve at a time, with every build added twice.
- A small store's files cut short, altered and zeroed at each byte. A backup copied on top of its store, a hard-linked copy, a linked folder, a store inside another, and `show` piped into `add`. A store's file that links outside its folder is refused with exit 2.
- A byte order mark, CRLF, names with dashes, commas and control characters, the years 0000 and 9999, totals of 2^63 - 1, a fold at 100%, and a full or closed output.
- Ten years of unmerged nights, and a year of deep stacks with 3.7 million nodes. No command took over 15 s.

## 2027-01-08, a second review, of da62a90

The code hasn't changed since the review above, so its bug is still open.

### Bug: `merge` takes minutes over many nights, if some names change from night to night

Here are five years of 20,000 lines a night, in which one name in twenty has a suffix that changes with each build:

```sh
profiles db init
for n in $(seq 0 1826); do
  awk -v n=$n 'BEGIN { for (i = 0; i < 20000; i++)
    print "main;pass" i % 50 ";f" i (i < 1000 ? ".llvm." n : ""), 1 + int(20000 / (i + 10)) }' |
    profiles db add $(date -d "2020-01-01 + $n days" +%F)
done
cp -r db steps
time profiles db merge ..
time (for m in 202{0..4}-{01..12}; do profiles steps merge $m; done; profiles steps merge ..)
cmp db/segment-* steps/segment-*
```

**The right answer:** the one merge takes no longer than the 61 that write the same bytes, which took 22 s in all.

**What it did:** it took 230 s, and other commands have to wait for a change. With a suffix on every name, one year's `merge 2020` took 250 to 300 s, against 51 s by way of its months. README.md advises stripping such suffixes, but for space and memory, and says nothing of time. No answer was wrong.

### For the owner to decide

1. **README.md's backup command is right only the first time.** Run `flock -s db cp -r db backup` after each of three nights, and the later copies go into `backup/db`. Restoring `backup` then gives a store with one build of the three, and `verify` says `no damage`. Should README.md say to use a new name each time?
2. **Overlapping queries keep a change out for as long as they go on.** With two loops running a one-second `history`, an `add` waited 38 s, until the loops ended. A busy dashboard could hold up the nightly job in that way. It does say that it's waiting.
3. **A `compact` that's a year behind can need far more than README.md's 500 MB.** With 20,000 lines a night, 3,000 fixed names and recursive stacks that seldom repeat, it took 6.3 GB and 121 s. Merging each month, folding at 0.01% and then compacting took 0.7 GB and 67 s. Before any fold, `callers` over that year took 8.8 GB, and `compare --by stack` 9.8 GB. A first import of old profiles would meet this.
4. **A rewritten segment doesn't keep its permissions, though the manifest does.** One `compact` under `umask 077` left a shared month readable by its owner alone. After `chmod 600 db/*`, a `fold` made the segments readable by all.
5. **More text is misread without a word.** Two profiles joined with no newline, as in `main;a 500main;b 6`, are a build of 6 samples, and so is `main;a 5\rmain;b 6\r`. A differential profile's `main;a 500 600` is a function `a 500`. If two joined files each have a byte order mark, the second's first line isn't counted under `main`.

Two lines of NOTES.md say slightly more than the program does, with no harm seen:
- An `add` that's refused for a bad line doesn't remove a killed run's files, though "each change, even a refused one" is said to.
- Tied rows in `compare --by stack` are ordered frame by frame, so `main;parse;x` comes before `main;parse2`.

### Tried, with nothing wrong

- 7,100 runs of the built program's `add`, `compact`, `init` and `compare`, with an I/O error, a full disk, an interruption or a kill at each file system call in turn. Two thirds began from a killed run's store. Each left the store as it was before or after, and running it again finished the job. The only panics came from making `fcntl` on a standard stream report a full disk, which it can't.
- A store shared with each of three earlier versions. The two that can't read new segments leave them alone. A replaced segment in the old format is kept while its replacement is missing.
- Restoring under `flock db` while a `compact` waits for the lock, with an `add` just after. Nothing was lost, but a command that looks between the two moves exits with 1, saying that `db` isn't a store.
- Store paths with spaces, newlines, `..` and bytes that aren't UTF-8. Profiles from a FIFO, `<(…)`, `/dev/stdin` and a link. Empty arguments, thresholds such as `0,1%`, functions named `help` and `null`, and `--also` followed by another option.
- `history` with five names, over years of unmerged nights, took 1.1 to 1.6 times as long as with one.
