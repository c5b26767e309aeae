// What each command does. Those that have something to say return it as text.
import io
import streams
import system
import time { Date }
import ./aliases { Aliases }
import ./collapsed
import ./comparison { Comparison, Subject }
import ./dates { Range, all_time }
import ./figures { Finder }
import ./functions { Adder, Functions }
import ./history { Night, Period }
import ./manifest { SegmentEntry }
import ./profile { Collector, Profile }
import ./reports
import ./segment { Segment }
import ./step
import ./store { Store }

// A request that doesn't suit what's in the store.
pub type Refusal = duplicate(Date) | no_builds(Range) | splits_segment(Range)

// The input ends in the middle of a line.
pub data CutShort {}

const byte_order_mark = "\u{feff}"

pub fn add(folder: Path, date: Date, input: Path?) -> Text {
  // The input may come slowly from a pipe, so it's read before the store is locked.
  segment = read_build(date, input) catch bad_input {
    // Every command reports an older manifest, whatever else is wrong.
    if store.older_manifest(folder) is some(older) { fail older }
    fail bad_input
  }

  store.change(folder, (edit open) => {
    if not open.manifest.builds_in(dates.day(date)).is_empty() { fail Refusal.duplicate(date) }
    _ = open.put(segment)
  })

  "added {date}: {segment.builds[0].total.with_noun("sample", "samples")}\n"
}

fn read_build(date: Date, input: Path?) -> Segment {
  var reader = io.reader_or_stdin(input), lines = streams.LineReader(system.no_limit)
  var parser = collapsed.Parser()
  while lines.next(() => reader.next()) catch streams.LineTooLong(_) {
    panic("lines have no limit")
  } {
    line = lines.line()
    parser.add_line(
      if lines.number == 1 { line.strip_prefix(byte_order_mark) else line } else { line }
    )
    if not lines.line_with_ending().ends_with("\n") { fail CutShort {} }
  }

  parser.finish(date)
}

pub fn show(open: Store, date: Date) -> Text {
  night = dates.day(date)
  [segment] = open.manifest.segments_in(night) else fail Refusal.no_builds(night)
  tree = open.read_tree(segment)
  var text = ""
  open.each_build(segment, night, build => text = collapsed.format(tree, build))
  text
}

// Reading a build checks its checksum, and that its counts add up to the manifest's total.
pub fn verify(open: Store) -> Text {
  var build_count = 0
  for segment in open.manifest.segments {
    open.check_size(segment)
    _ = open.read_tree(segment)
    open.each_build(segment, all_time, _ => build_count += 1)
  }

  segments = open.manifest.segments.size.with_noun("segment", "segments")
  "no damage: {build_count.with_noun("build", "builds")} in {segments}\n"
}

pub fn callers(open: Store, function: Str, range: Range, top: Int) -> Text {
  var collector = Collector(), samples: i128 = 0
  for segment in segments_to_read(open, range) {
    tree = open.read_tree(segment)
    finder = Finder(tree, function)
    collector.begin_segment(tree)
    open.each_build(segment, range, build => {
      collector.add(build)
      samples += finder.figures_in(build).seen
    })
  }

  reports.callers(collector.finish(), function, samples, top)
}

pub fn compare(open: Store, earlier: Range, later: Range, subject: Subject, top: Int) -> Text {
  compared = read_comparison(open, earlier, later, subject, top)

  // The ranges may overlap, as when a night is compared with its year.
  in_both = open.manifest.builds_in(earlier).filter(build => later.has(build.date))
  folded = compared.before.folded + compared.after.folded - in_both.sum(build => i128(build.folded))
  reports.comparison(compared, folded, subject.name)
}

fn read_comparison(
  open: Store,
  earlier: Range,
  later: Range,
  subject: Subject,
  top: Int,
) -> Comparison {
  match subject {
    :function =>
      comparison.by_function(read_functions(open, earlier), read_functions(open, later), top)
    :stack => comparison.by_stack(read_profile(open, earlier), read_profile(open, later), top)
  }
}

pub fn follow(open: Store, names: [Text], range: Range, period: Period) -> Text {
  nights = read_nights(open, names, range)
  reports.periods(history.rows(nights, period)) + reports.largest_step(step.largest(nights))
}

fn segments_to_read(open: Store, range: Range) -> List<SegmentEntry> {
  segments = open.manifest.segments_in(range)
  if segments.is_empty() { fail Refusal.no_builds(range) }
  segments
}

fn read_profile(open: Store, range: Range) -> Profile {
  var collector = Collector()
  for segment in segments_to_read(open, range) {
    collector.begin_segment(open.read_tree(segment))
    open.each_build(segment, range, build => collector.add(build))
  }

  collector.finish()
}

fn read_functions(open: Store, range: Range) -> Functions {
  var adder = Adder()
  for segment in segments_to_read(open, range) {
    adder.begin_segment(open.read_tree(segment))
    open.each_build(segment, range, build => adder.add(build))
  }

  adder.finish()
}

// Returns the figures in each build, oldest first, of the function that goes by these names.
fn read_nights(open: Store, names: [Text], range: Range) -> List<Night> {
  var nights = List<Night>()
  for segment in segments_to_read(open, range) {
    aliases = Aliases(open.read_tree(segment), names)
    open.each_build(segment, range, build => {
      nights.push(Night {
        date: build.date,
        total: build.total,
        figures: aliases.figures_in(build),
      })
    })
  }

  // A build that was added late may be in the middle of another segment's.
  nights.sort_by(night => night.date)
  nights
}
