// The commands that only read a store. Each returns what it has to print.
import time { Date }
import ./aliases { Aliases }
import ./collapsed
import ./comparison { Comparison, Subject }
import ./dates { Range, all_time }
import ./figures { Finder }
import ./functions { FunctionAdder, Functions }
import ./history { Night, Period }
import ./manifest { SegmentEntry }
import ./profile { Profile, StackAdder }
import ./refusal { Refusal }
import ./reports
import ./step
import ./store { Store }

pub fn show(open: Store, date: Date) -> Text {
  night = dates.day(date)
  [segment] = open.manifest.segments_in(night) else fail Refusal.no_builds(night)
  tree = open.read_tree(segment)
  var text = ""
  open.each_build(segment, night, build => text = collapsed.format(tree, build))
  text
}

pub fn builds(open: Store, range: Range) -> Text { reports.builds(open.manifest.builds_in(range)) }

pub fn segments(open: Store) -> Text { reports.segments(open.manifest.segments) }

// Reading a build checks its checksum, and that its counts add up to the manifest's total.
pub fn verify(open: Store) -> Text {
  var build_count = 0
  for segment in open.manifest.segments {
    open.check_size(segment)
    _ = open.read_tree(segment)
    open.each_build(segment, all_time, _ => build_count += 1)
  }

  segments = open.manifest.segments.size.with_noun("segment", "segments")
  "no damage: {build_count.with_noun("build", "builds")} in {segments}\n"
}

pub fn callers(open: Store, function: Str, range: Range, top: Int) -> Text {
  var adder = StackAdder(), samples: i128 = 0
  for segment in segments_to_read(open, range) {
    tree = open.read_tree(segment)
    finder = Finder(tree, function)
    adder.begin_segment(tree)
    open.each_build(segment, range, build => {
      adder.add(build)
      samples += finder.estimate_in(build).seen
    })
  }

  reports.callers(adder.finish(), function, samples, top)
}

pub fn compare(open: Store, earlier: Range, later: Range, subject: Subject, top: Int) -> Text {
  compared = read_comparison(open, earlier, later, subject, top)

  // The ranges may overlap, as when a night is compared with its year.
  in_both = open.manifest.builds_in(earlier).filter(build => later.has(build.date))
  folded = compared.before.folded + compared.after.folded - in_both.sum(build => i128(build.folded))
  reports.comparison(compared, folded, subject.name)
}

fn read_comparison(
  open: Store,
  earlier: Range,
  later: Range,
  subject: Subject,
  top: Int,
) -> Comparison {
  match subject {
    :function =>
      comparison.by_function(read_functions(open, earlier), read_functions(open, later), top)
    :stack => comparison.by_stack(read_profile(open, earlier), read_profile(open, later), top)
  }
}

pub fn history(open: Store, names: [Text], range: Range, period: Period) -> Text {
  nights = read_nights(open, names, range)
  reports.periods(history.rows(nights, period)) + reports.largest_step(step.largest(nights))
}

fn segments_to_read(open: Store, range: Range) -> List<SegmentEntry> {
  segments = open.manifest.segments_in(range)
  if segments.is_empty() { fail Refusal.no_builds(range) }
  segments
}

fn read_profile(open: Store, range: Range) -> Profile {
  var adder = StackAdder()
  for segment in segments_to_read(open, range) {
    adder.begin_segment(open.read_tree(segment))
    open.each_build(segment, range, build => adder.add(build))
  }

  adder.finish()
}

fn read_functions(open: Store, range: Range) -> Functions {
  var adder = FunctionAdder()
  for segment in segments_to_read(open, range) {
    adder.begin_segment(open.read_tree(segment))
    open.each_build(segment, range, build => adder.add(build))
  }

  adder.finish()
}

// Returns the estimate in each build, oldest first, for the function that goes by these names.
fn read_nights(open: Store, names: [Text], range: Range) -> List<Night> {
  var nights = List<Night>()
  for segment in segments_to_read(open, range) {
    aliases = Aliases(open.read_tree(segment), names)
    open.each_build(segment, range, build => {
      nights.push(Night {
        date: build.date,
        total: build.total,
        estimate: aliases.estimate_in(build),
      })
    })
  }

  // A build that was added late may be in the middle of another segment's.
  nights.sort_by(night => night.date)
  nights
}
