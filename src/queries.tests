// Runs random histories on a real store, and checks it against the profiles as they were given.
import io
import system { FakeDisk }
import ./changes
import ./comparison { BuildCounts }
import ./estimate { Estimate }
import ./fixtures { Level, Line, Lines, StackCount, date_of, folded_without_figures, parse_shown }
import ./folding { can_judge }
import ./threshold { Threshold }

with Fs, Disk, FileInfo, FileControl = FakeDisk.new()

// These are far enough apart for each stage of `compact` to happen.
const night_dates: [Str; 6] = [
  "2014-01-01", "2014-01-31", "2014-02-01", "2015-06-01", "2015-06-02", "2016-01-01",
]

type NightIndex = Int where 0 <= it < 6
data Span { a: NightIndex, b: NightIndex }
type Action = merge(Span) | fold(Span, Level) | fold_without_figures(Span, Level) | compact
type Actions = List<Action> where it.size <= 6

// Every night has a build, and they come in any order, with actions between them.
data Arrival { order: u8, lines: Lines, actions: Actions }
type Given = Map<Date, List<StackCount>>

// A generated line has up to 255 samples. The larger scales add a heavy line to every build, so
// that one of `compact`'s thresholds comes to about 200 samples, and shrink those of `fold` to
// match.
table Scale   | heavy_samples: Int | threshold_divisor: Int {
  small       | 0                  | 1
  year_folds  | 200_000            | 250
  month_folds | 2_000_000          | 2500
}

fn Scale.lines(self, generated: Lines) -> List<StackCount> {
  var lines = generated.map(line => StackCount { frames: line.frames(), samples: line.samples })
  if @heavy_samples > 0 {
    lines.push(StackCount { frames: ["a", "b"], samples: @heavy_samples })
  }

  lines
}

fn Scale.threshold(self, level: Level) -> Threshold {
  Threshold { per_million: level.threshold().per_million / @threshold_divisor }
}

fn Span.range(self) -> Range {
  Range { first: date_of(night_dates[min(@a, @b)]), last: date_of(night_dates[max(@a, @b)]) }
}

fn perform(action: Action, scale: Scale) {
  _ = match action {
    :merge(span) => changes.merge("db", span.range())
    :fold(span, level) => changes.fold("db", span.range(), scale.threshold(level))
    :fold_without_figures(span, level) => fold_without_figures(span.range(), scale.threshold(level))
    :compact => changes.compact("db", date_of("2020-01-01"))
  } catch Refusal(_) {
    ""
  }
}

fn fold_without_figures(range: Range, threshold: Threshold) -> Text {
  store.change("db", (edit open) => {
    for entry in open.manifest.segments_in(range) {
      if entry.builds.all(build => can_judge(build.folded_below, threshold)) {
        _ = open.put(folded_without_figures(open.read_segment(entry), threshold), replaced: [entry])
      }
    }
  })

  ""
}

// Calls `check` after each action, with the builds so far.
fn play(arrivals: [Arrival], scale: Scale, check: fn(Given)) {
  play_actions(arrivals, scale, (given, _) => check(given))
}

fn play_actions(arrivals: [Arrival], scale: Scale, check: fn(Given, Action)) {
  store.create("db")
  var given = Given()
  for night in List
      .filled_by(arrivals.size, index => index)
      .sorted_by(index => arrivals[index].order) {
    date = date_of(night_dates[night])
    lines = scale.lines(arrivals[night].lines)
    io.save("input", lines.map(line => "{line.frames.join(";")} {line.samples}\n").join(""))
    _ = changes.add("db", date, "input")
    given[date] = lines
    for action in arrivals[night].actions {
      perform(action, scale)
      check(given, action)
    }
  }
}

fn samples_where(lines: [StackCount], matches: fn([Text]) -> Bool) -> Int {
  lines.sum(line => if matches(line.frames) { line.samples } else { 0 })
}

fn starts_with(frames: [Text], branch: [Text]) -> Bool { frames.first_items(branch.size) == branch }

fn shown_stacks(open: Store, date: Date) -> List<StackCount> { parse_shown(show(open, date)) }

test "totals stay exact, and only what was small in every build is folded" (
  arrivals: [Arrival; 6],
) {
  set_time_limit(120s)
  expect_sound_folds(arrivals, each(Scale.all))
}

// A light line is below both of `compact`'s thresholds at the scale `year_folds`, and a heavy one
// is above both.
data Nightly { order: u8, lines: Lines, is_heavy: Bool, is_compacted: Bool }

test "however late compact runs, it folds only what's small in every build of its segments" (
  nights: [Nightly; 6],
) {
  set_time_limit(120s)
  arrivals = nights.map(night => Arrival {
    order: night.order,
    lines: night.lines.map(line => Line { ..line, samples: if night.is_heavy { 250 } else { 1 } }),
    actions: if night.is_compacted { [:compact] } else { [] },
  })

  expect_sound_folds(arrivals, :year_folds)
}

fn expect_sound_folds(arrivals: [Arrival], scale: Scale) {
  var gone = Set<(Date, List<Text>)>()
  play(arrivals, scale, given => {
    open = store.open("db")
    for date, lines in given {
      stacks = shown_stacks(open, date)
      expect samples_where(stacks, _ => true) == samples_where(lines, _ => true)

      for stack in stacks {
        expect stack.samples
          == samples_where(lines, frames => shown_as(frames, stacks) == stack.frames)
      }

      for line in lines {
        frames = line.frames
        for depth in 1..=frames.size {
          branch = frames[..depth]
          left = samples_where(stacks, stack => starts_with(stack, branch))
          if left > 0 {
            expect left == samples_where(lines, stack => starts_with(stack, branch))
          } else if gone.add((date, copy branch)) {
            expect_small_in_its_segment(open, given, date, branch)
          }
        }
      }
    }
  })
}

// Returns the stack that should have a line's samples: as much of it as is left, and then [folded].
fn shown_as(frames: [Text], shown: [StackCount]) -> List<Text> {
  var kept = List<Text>()
  for depth, frame in frames {
    is_left = shown.any(stack => starts_with(stack.frames, frames[..depth + 1]))
    kept.push(if is_left { frame } else { "[folded]" })
    if not is_left { break }
  }

  kept
}

test "at the larger scales, compact folds some generated lines and keeps others" {
  lines: Lines = [Line { stack: [:b], samples: 150 }, Line { stack: [:c], samples: 250 }]

  arrivals = [Arrival { order: 0, lines, actions: [:compact] }; 6]
  (scale, night) = each((Scale.year_folds, "2014-01-01"), (Scale.month_folds, "2015-06-01"))
  play(arrivals, scale, _ => {})
  expect show(store.open("db"), date_of(night))
    == "[folded] 150\na;b {scale.heavy_samples}\nc 250\n"
}

// The branch has just been folded in this build, by the command that wrote this segment.
fn expect_small_in_its_segment(open: Store, given: Given, date: Date, branch: [Text]) {
  below = open.manifest.builds_in(dates.day(date))[0].folded_below else panic("it was folded")
  for build in open.manifest.segments_in(dates.day(date))[0].builds {
    lines = given[build.date]
    expect samples_where(lines, stack => starts_with(stack, branch)) * 1_000_000
      < samples_where(lines, _ => true) * below.per_million
  }
}

fn lines_in(given: Given, range: Range) -> List<StackCount> {
  var all = List<StackCount>()
  for date, lines in given {
    if range.has(date) { all.extend(lines) }
  }

  all
}

fn expect_covers(estimate: Estimate, profile: Profile, truth: Int) {
  expect estimate.seen <= truth <= estimate.seen + estimate.hidden
  expect 0 <= estimate.hidden <= profile.folded
}

fn calls(frames: [Text], caller: Str, callee: Str) -> Bool {
  for depth, frame in frames {
    if frame == callee and caller == if depth == 0 { "" } else { frames[depth - 1][..] } {
      return true
    }
  }

  false
}

test "the truth is within every estimate" (arrivals: [Arrival; 6], first: Span, second: Span) {
  set_time_limit(120s)
  play(arrivals, each(Scale.all), given => {
    earlier = lines_in(given, first.range())
    later = lines_in(given, second.range())
    if earlier.is_empty() or later.is_empty() { return }

    open = store.open("db")
    before = read_profile(open, first.range())
    after = read_profile(open, second.range())
    expect before.total == samples_where(earlier, _ => true)

    for callee in ["a", "b", "c"] {
      for caller in ["", "a", "b", "c"] {
        estimate = before.callers(callee).get(caller) else before.unseen()
        expect_covers(
          estimate,
          before,
          samples_where(earlier, stack => calls(stack, caller, callee)),
        )
      }
    }

    builds = BuildCounts {
      before: given.count((date, _) => first.range().has(date)),
      after: given.count((date, _) => second.range().has(date)),
    }

    for subject in Subject.all {
      compared = read_comparison(open, first.range(), second.range(), subject, 1000)
      expect compared.before == before.summary() and compared.after == after.summary()
      expect before.build_count == builds.before and after.build_count == builds.after
      for line in earlier + later {
        for name in if subject is :stack {
          List.filled(1, line.frames.join(";"))
        } else {
          line.frames
        } {
          was = samples_named(earlier, subject, name)
          now = samples_named(later, subject, name)
          if compared.largest.first_where(row => row.name == name) is some(row) {
            expect_covers(row.before, before, was)
            expect_covers(row.after, after, now)
          } else if before.folded + after.folded == 0 {
            expect was * builds.after == now * builds.before
          }
        }
      }
    }
  })
}

fn samples_named(lines: [StackCount], subject: Subject, name: Text) -> Int {
  samples_where(lines, stack => match subject {
    :function => stack.has(name)
    :stack => stack.join(";") == name
  })
}

test "a comparison counts each folded sample of its builds once" (
  arrivals: [Arrival; 6],
  first: Span,
  second: Span,
) {
  set_time_limit(120s)
  play(arrivals, :small, _ => {})
  open = store.open("db")
  folded = night_dates
    .map(night => date_of(night))
    .filter(date => first.range().has(date) or second.range().has(date))
    .flat_map(date => shown_stacks(open, date))
    .sum(stack => if stack.frames.last() == "[folded]" { stack.samples } else { 0 })

  text = compare(open, first.range(), second.range(), :function, 1)
  number = if folded == 0 { "no" } else { folded.with_commas() }
  expect text.lines()[2].starts_with("{number} folded sample")
}

// No profile has the last of these.
const function_names: [Str; 4] = ["a", "b", "c", "typo"]

// A plain model of one build's estimates, which are in the order of `function_names`.
data Expected { estimates: List<Estimate>, below: Threshold? = none, gets_cap: Bool = true }

fn estimate_from_stacks(stacks: [StackCount], function: Str) -> Estimate {
  var estimate = Estimate {}
  for stack in stacks {
    if stack.frames.has(function) {
      estimate.seen += stack.samples
    } else if stack.frames.last() == "[folded]" {
      estimate.hidden += stack.samples
    }
  }

  estimate
}

fn reaches(samples: i128, below: Threshold, total: Int) -> Bool {
  samples * 1_000_000 >= total * below.per_million
}

// Updates the model for a segment that has just been folded. A function that reaches the threshold
// in some build keeps its figures. Any other gets those of the stacks, capped below the threshold.
fn judge_afresh(edit model: Map<Date, Expected>, open: Store, segment: SegmentEntry) {
  below = segment.builds[0].folded_below else panic("it was folded")
  for index, function in function_names {
    if segment.builds.any(
      build => reaches(model[build.date].estimates[index].seen, below, build.total)
    ) {
      continue
    }

    for build in segment.builds {
      var left = estimate_from_stacks(shown_stacks(open, build.date), function)
      while model[build.date].gets_cap and reaches(left.seen + left.hidden, below, build.total) {
        left.hidden -= 1
      }

      model[build.date].estimates[index] = left
    }
  }
}

fn update(edit model: Map<Date, Expected>, open: Store, given: Given, action: Action) {
  for date, lines in given {
    estimates = function_names.map(function => estimate_from_stacks(lines, function))
    _ = model.get_or_insert(date, Expected { estimates })
  }

  for segment in open.manifest.segments {
    if action is :fold_without_figures(span, _) {
      if open.read_segment(segment).builds.any(build => build.figures is not none) { continue }
      if not segment.builds.any(build => span.range().has(build.date)) { continue }
      for build in segment.builds.filter(build => build.folded_below is not none) {
        stacks = shown_stacks(open, build.date)
        estimates = function_names.map(function => estimate_from_stacks(stacks, function))
        model[build.date] = Expected { estimates, gets_cap: false }
      }
    } else if segment.builds.any(build => build.folded_below != model[build.date].below) {
      judge_afresh(edit model, open, segment)
    }

    for build in segment.builds { model[build.date].below = build.folded_below }
  }
}

test "history, compare and callers give the same estimates as a plain model" (
  arrivals: [Arrival; 6],
  span: Span,
) {
  set_time_limit(120s)
  var model = Map<Date, Expected>()
  play_actions(arrivals, each(Scale.all), (given, action) => {
    open = store.open("db")
    update(edit model, open, given, action)
    for range in [all_time, span.range()] {
      dates_in_range = given.keys().filter(date => range.has(date)).sorted()
      if dates_in_range.is_empty() { continue }

      sums = read_functions(open, range)
      for index, function in function_names {
        nights = read_nights(open, [Text(function)], range)
        expect nights.map(night => (night.date, night.estimate))
          == dates_in_range.map(date => (date, model[date].estimates[index]))
        expect sums.estimate(function) == history.added_up(nights)
        expect callers(open, function, range, 1)
          .starts_with("seen in {sums.estimate(function).seen.text().with_commas()} of ")

        // These two must hold, whatever the rules are.
        for night in nights {
          Estimate { seen, hidden } = night.estimate
          expect seen <= samples_named(given[night.date], :function, function) <= seen + hidden
          if model[night.date].gets_cap and model[night.date].below is some(below) {
            expect not reaches(hidden, below, night.total)
          }
        }
      }
    }
  })
}

// Every set of two or more of the profiles' names, and some that have one that's never seen.
const name_lists: List<List<Text>> = [
  ["a", "b"],
  ["a", "c"],
  ["b", "c"],
  ["a", "b", "c"],
  ["a", "typo"],
  ["c", "typo", "b"],
]

test "the samples that have any of several names are within their estimate, in any order" (
  arrivals: [Arrival; 6],
) {
  set_time_limit(120s)
  play(arrivals, each(Scale.all), given => {
    open = store.open("db")
    for names in name_lists {
      nights = read_nights(open, names, all_time)
      expect nights.map(night => night.date) == given.keys().sorted()
      expect read_nights(open, names.reversed() + [names[0]], all_time) == nights

      for night in nights {
        Estimate { seen, hidden } = night.estimate
        truth = samples_where(given[night.date], stack => names.any(name => stack.has(name)))
        expect seen <= truth <= seen + hidden
        expect hidden <= open.manifest.builds_in(dates.day(night.date))[0].folded
      }
    }
  })
}

test "a step with no warning is between the same builds as if nothing had been folded" (
  arrivals: [Arrival; 6],
) {
  set_time_limit(120s)
  single_names: List<List<Text>> = [["a"], ["b"], ["c"]]
  play(arrivals, each(Scale.all), given => {
    open = store.open("db")
    for names in single_names + name_lists {
      text = history(open, names, all_time, :year)
      if text.ends_with("not sure\n") or text.ends_with("no change is seen\n") { continue }

      unfolded = given.keys().sorted().map(date => {
        seen = samples_where(given[date], stack => names.any(name => stack.has(name)))
        Night { date, total: samples_where(given[date], _ => true), estimate: Estimate { seen } }
      })

      expect step.largest(unfolded) is some(truth)
        and text.ends_with(" between {truth.last_before} and {truth.first_after}\n")
    }
  })
}
