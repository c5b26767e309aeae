// Helpers that the tests of several modules share.
import time { Date }
import ./collapsed
import ./segment { Segment }

pub fn date_of(text: Str) -> Date { Date.parse(text) else panic("a test's date is valid") }

// Returns a segment with one build.
pub fn sealed(date: Str, profile: Str) -> Segment {
  var parser = collapsed.Parser()
  for line in profile.lines() { parser.add_line(line) }
  parser.finish(date_of(date))
}

// Returns the collapsed stacks of each build.
pub fn shown(segment: Segment) -> List<Text> {
  segment.builds.map(build => {
    var text = ""
    collapsed.write(segment.tree, build, line => text.add(line.utf8_lossy()))
    text
  })
}
