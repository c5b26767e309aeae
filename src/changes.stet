// The commands that write to a store. Each returns what it has to print.
import io
import time { Date }
import ./aging { Stage }
import ./collapsed
import ./dates { Range }
import ./folding { can_judge }
import ./manifest { SegmentEntry }
import ./refusal { Refusal }
import ./segment { Merger, Segment }
import ./store { Store }
import ./threshold { Threshold }

pub fn init(folder: Path) -> Text {
  store.create(folder)
  ""
}

pub fn add(folder: Path, date: Date, input: Path?) -> Text {
  // The input may come slowly from a pipe, so it's read before the store is locked.
  segment = read_build(date, input) catch bad_input {
    // Every command reports an older manifest, whatever else is wrong.
    if store.older_manifest(folder) is some(older) { fail older }
    fail bad_input
  }

  store.change(folder, (edit open) => {
    if not open.manifest.builds_in(dates.day(date)).is_empty() { fail Refusal.duplicate(date) }

    _ = open.put(segment)
  })

  "added {date}: {segment.builds[0].total.with_noun("sample", "samples")}\n"
}

fn read_build(date: Date, input: Path?) -> Segment {
  var reader = io.reader_or_stdin(input)
  collapsed.parse(date, () => reader.next())
}

pub fn merge(folder: Path, range: Range) -> Text {
  apply(folder, (edit open) => rewrite(edit open, whole_segments(open, range), none))
}

// Folds each segment in the range by itself.
pub fn fold(folder: Path, range: Range, threshold: Threshold) -> Text {
  apply(folder, (edit open) => {
    var log = ""
    for entry in whole_segments(open, range) {
      if entry.builds.all(build => can_judge(build.folded_below, threshold)) {
        log.add(rewrite(edit open, [entry], threshold))
      } else {
        log.add("skipped {entry.dates()}: it has a build that was folded at a higher threshold\n")
      }
    }

    log
  })
}

// Merges and folds whatever has grown old enough.
pub fn compact(folder: Path, today: Date) -> Text {
  apply(folder, (edit open) => {
    now = aging.present(open.manifest, today) else return ""
    var log = ""
    for stage in Stage.all {
      groups = stage.groups(open.manifest, now)
      for group in groups { log.add(rewrite(edit open, group, stage.below)) }
    }

    log
  })
}

fn apply<E>(folder: Path, make: fn(edit Store) -> Text fails E) -> Text {
  var log = ""
  store.change(folder, (edit open) => log = make(edit open))
  if log.is_empty() { "nothing to do\n" } else { log }
}

// Neither a merge nor a fold can be undone, so they never reach builds outside the range.
fn whole_segments(open: Store, range: Range) -> List<SegmentEntry> {
  entries = open.manifest.segments_in(range)
  if entries.is_empty() { fail Refusal.no_builds(range) }
  for entry in entries {
    if not entry.builds.all(build => range.has(build.date)) {
      fail Refusal.splits_segment(entry.dates())
    }
  }

  entries
}

// Whether a fold of these segments together is allowed, and could change anything.
fn is_worth_folding(entries: [SegmentEntry], threshold: Threshold) -> Bool {
  earlier = entries.flat_map(entry => entry.builds.map(build => build.folded_below))
  earlier.all(below => can_judge(below, threshold)) and earlier.any(below => below != threshold)
}

// Replaces the segments with one. It's folded after the merge, so that every build has a say.
fn rewrite(edit open: Store, entries: [SegmentEntry], threshold: Threshold?) -> Text {
  fold_below = if threshold is some(it) and is_worth_folding(entries, it) {
    threshold
  } else {
    none
  }

  if entries.size == 1 and fold_below is none { return "" }

  var merger = Merger()
  for entry in entries { merger.add(open.read_segment(entry)) }

  var combined = merger.finish()
  node_count = combined.tree.size_without_root()
  if fold_below is some(below) { combined = folding.fold(combined, below) }
  written = open.put(combined, replaced: entries)

  var log = ""
  if entries.size > 1 {
    log.add("merged {entries.size} segments into {written.dates()}\n")
  }

  if fold_below is some(below) {
    nodes = "{written.node_count.with_commas()} of {node_count.with_noun("node", "nodes")}"
    log.add("folded {written.dates()} below {below}, keeping {nodes}\n")
  }

  log
}
