// Lays out the tables that the commands print.
import unicode { Align }
import ./collapsed { no_caller }
import ./comparison { BuildCounts, Comparison, Difference }
import ./estimate { Estimate }
import ./history { Row }
import ./manifest { BuildEntry, SegmentEntry }
import ./profile { Profile, Summary }
import ./step { Step }

const no_change = "no change is seen\n"

pub fn builds(entries: [BuildEntry]) -> Text {
  rows = entries.map(build => {
    below = build.folded_below?.text() else "-"
    row(["{build.date}", build.total.with_commas(), build.folded.with_commas(), below])
  })

  layout([("build", :left), ("samples", :right), ("folded", :right), ("threshold", :right)], rows)
}

pub fn segments(entries: [SegmentEntry]) -> Text {
  rows = entries.map(segment => {
    sizes = [segment.builds.size, segment.function_count, segment.node_count, segment.file_size()]
    row(["{segment.dates()}"]) + sizes.map(size => size.with_commas())
  })

  layout(
    [
      ("segment", :left),
      ("builds", :right),
      ("functions", :right),
      ("nodes", :right),
      ("bytes", :right),
    ],
    rows,
  )
}

// Lists the heaviest callers of a function, each with its share of `samples`, the function's count.
pub fn callers(profile: Profile, callee: Str, samples: i128, top: Int) -> Text {
  build_count = counted(profile.build_count, "build")
  var text = "seen in {whole(samples)} of {counted(profile.total, "sample")}, over {build_count}\n"

  heaviest = profile.callers(callee)
    .map((name, estimate) => (Text(name), estimate.seen))
    .sorted_by(((name, seen)) => (-seen, name[..]))
  rows = heaviest.first_items(top).map(((name, seen)) => {
    row([whole(seen), share(seen, samples), if name.is_empty() { no_caller } else { name }])
  })

  if not rows.is_empty() {
    text.add(layout([("samples", :right), ("share", :right), ("caller", :left)], rows))
  }

  text.add(left_out(heaviest.size - rows.size))
  if profile.folded > 0 {
    text.add("{counted(profile.folded, "folded sample")} could hide more calls\n")
  }

  text
}

// Lists the largest changes. `folded` counts the folded samples that are in either range, and
// `subject` is the heading for the changes' names.
pub fn comparison(compared: Comparison, folded: i128, subject: Str) -> Text {
  builds = BuildCounts { before: compared.before.build_count, after: compared.after.build_count }
  var text = "before: {summary(compared.before)}\nafter:  {summary(compared.after)}\n"
  text.add(
    if folded == 0 {
      "no folded samples could hide a difference\n\n"
    } else {
      "{counted(folded, "folded sample")} could hide a difference\n\n"
    }
  )

  if compared.largest.is_empty() { return text + no_change }

  text.add("samples per build:\n")
  text.add(
    layout(
      [
        ("before", :right),
        ("hidden", :right),
        ("after", :right),
        ("hidden", :right),
        ("change", :right),
        ("sure", :left),
        (subject, :left),
      ],
      compared.largest.map(difference => difference_row(builds, difference)),
    )
  )

  text + left_out(compared.left_out)
}

fn summary(range: Summary) -> Text {
  build_count = counted(range.build_count, "build")
  "{build_count}, {counted(range.total, "sample")}, {whole(range.folded)} folded"
}

fn difference_row(builds: BuildCounts, difference: Difference) -> List<Text> {
  Difference { name, before, after } = difference
  change = builds.change(before.seen, after.seen)
  [
    seen_per_build(before, builds.before),
    hidden_per_build(before, builds.before),
    seen_per_build(after, builds.after),
    hidden_per_build(after, builds.after),
    "{if change < 0 { "-" } else { "+" }}{tenths(change.abs(), builds.scale(), :half_even)}",
    if builds.is_certain(before, after) { "yes" } else { "no" },
    name,
  ]
}

// Lists one function's samples per build in each period, and its share of the period's samples.
pub fn periods(rows: [Row]) -> Text {
  layout(
    [
      ("period", :left),
      ("builds", :right),
      ("samples", :right),
      ("hidden", :right),
      ("share", :right),
    ],
    rows.map(sums => row([
      sums.period,
      whole(sums.build_count),
      seen_per_build(sums.estimate, sums.build_count),
      hidden_per_build(sums.estimate, sums.build_count),
      share(sums.estimate.seen, sums.total),
    ])),
  )
}

pub fn largest_step(found: Step?) -> Text {
  step = found else return no_change
  before = seen_per_build(step.before, step.builds.before)
  after = seen_per_build(step.after, step.builds.after)
  nights = "between {step.last_before} and {step.first_after}"
  doubt = match step.doubt {
    none => ""
    some(:change) => ", not sure"
    some(:night) => ", night not sure"
  }

  "largest step: {before} to {after} samples per build, {nights}{doubt}\n"
}

fn seen_per_build(sums: Estimate, build_count: Int) -> Text {
  tenths(sums.seen, build_count, :half_even)
}

// What's hidden is rounded up, so that it's 0.0 only for an exact count.
fn hidden_per_build(sums: Estimate, build_count: Int) -> Text {
  tenths(sums.hidden, build_count, :ceiling)
}

fn share(samples: i128, total: i128) -> Text { "{tenths(samples * 100, total, :half_even)}%" }

fn left_out(row_count: Int) -> Text {
  if row_count > 0 { "and {row_count.with_commas()} more\n" } else { "" }
}

fn whole(number: i128) -> Text { number.text().with_commas() }

fn counted(number: i128, noun: Str) -> Text {
  "{whole(number)} {noun}{if number == 1 { "" } else { "s" }}"
}

// Writes a fraction with one decimal place.
fn tenths(numerator: i128, denominator: i128, rounding: Round) -> Text {
  require numerator >= 0 and denominator > 0

  rounded = (numerator * 10).div_round(denominator, rounding) else panic("the divisor isn't 0")
  "{whole(rounded / 10)}.{rounded % 10}"
}

// Makes a list of a literal, which would otherwise be an array.
fn row(take cells: List<Text>) -> List<Text> { cells }

fn layout(columns: [(Str, Align)], rows: [List<Text>]) -> Text {
  headings = columns.map(((heading, _)) => Text(heading))
  unicode.format_table([headings] + rows, columns.map(((_, alignment)) => alignment))
}
