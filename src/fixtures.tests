// Helpers that the tests of several modules share.
import time { Date }
import ./aliases { Aliases }
import ./build { Total }
import ./collapsed
import ./manifest { Block, BuildEntry, Manifest, SegmentEntry }
import ./segment { Merger, Segment }
import ./significance { insignificant_branches }
import ./threshold { Threshold }

pub fn date_of(text: Str) -> Date { Date.parse(text) else panic("a test's date is valid") }

// Returns a segment with one build.
pub fn sealed(date: Str, profile: Str) -> Segment {
  var parser = collapsed.Parser()
  for line in profile.lines() { parser.add_line(line) }
  parser.finish(date_of(date))
}

pub fn merge(segments: [Segment]) -> Segment {
  var merger = Merger()
  for segment in segments { merger.add(segment) }
  merger.finish()
}

// Returns the collapsed stacks of each build.
pub fn shown(segment: Segment) -> List<Text> {
  segment.builds.map(build => collapsed.format(segment.tree, build))
}

pub data StackCount { frames: List<Text>, samples: Int }

// Reads what `show` prints, without the program's own parser. `[folded]` is a frame like any other.
pub fn parse_shown(text: Str) -> List<StackCount> {
  text.lines().map(line => {
    (stack, digits) = line.cut_last(' ')
    StackCount {
      frames: stack.split(';').map(frame => Text(frame)),
      samples: digits?.to_int() else panic("a line has a count"),
    }
  })
}

// Returns the count and what's hidden in each build, as in "17+0 0+9", for one name or for several
// that are separated by spaces.
pub fn estimates_of(segment: Segment, names: Str) -> Text {
  aliases = Aliases(segment.tree, names.words().map(name => Text(name)))
  estimates = segment.builds.map(build => aliases.estimate_in(build))
  estimates.map(estimate => "{estimate.seen}+{estimate.hidden}").join(" ")
}

// Generated profiles use few names and short stacks, so that builds often share stacks and
// functions often recurse.
pub type Function = a | b | c
pub type Stack = List<Function> where 1 <= it.size <= 4
pub data Line { stack: Stack, samples: u8 where it >= 1 }
pub type Lines = List<Line> where 1 <= it.size <= 12
pub type Nights = List<Lines> where 1 <= it.size <= 6

pub fn Line.frames(self) -> List<Text> { @stack.map(function => Text(function.name)) }

pub fn profile_text(lines: [Line]) -> Text {
  lines.map(line => "{line.frames().join(";")} {line.samples}\n").join("")
}

// Returns a segment for each night, starting on the first of January 2020.
pub fn sealed_nights(nights: Nights) -> List<Segment> {
  var segments = List<Segment>()
  for index, lines in nights {
    segments.push(sealed("2020-01-{(index + 1).zero_pad(2)}", profile_text(lines)))
  }

  segments
}

pub fn threshold_of(text: Str) -> Threshold {
  Threshold.read(text) else panic("a test's threshold is valid")
}

// Folds the stacks and records no figures. No command does that, but old stores have such builds.
pub fn folded_without_figures(segment: Segment, threshold: Threshold) -> Segment {
  is_folded = insignificant_branches(segment, threshold)
  (tree, new_ids) = segment.tree.pruned(is_folded)
  Segment { tree, builds: segment.builds.map(build => build.folded(threshold, is_folded, new_ids)) }
}

// These are high, so that small profiles have something to fold.
pub table Level | text: Str {
  low           | "5%"
  middle        | "25%"
  high          | "50%"
  everything    | "100%"
}

pub fn Level.threshold(self) -> Threshold { threshold_of(@text) }

// Each segment is a list of dates and totals.
pub fn manifest_of(segments: [List<(Str, Total)>]) -> Manifest {
  block = Block { at: 0, size: 0, checksum: 0 }
  Manifest {
    segments: segments.map(builds => SegmentEntry {
      id: 1,
      function_count: 0,
      node_count: 0,
      tree: block,
      builds: builds.map(((date, total)) => {
        BuildEntry { date: date_of(date), total, folded: 0, folded_below: none, block }
      }),
    }),
  }
}
