import ./fixtures { Level, Nights, sealed_nights, shown }
import ./folding
import ./profile { Collector }
import ./segment { Segment }

fn profile_of(segments: [Segment]) -> Profile {
  var collector = Collector()
  for segment in segments {
    collector.begin_segment(segment.tree)
    for build in segment.builds { collector.add(build) }
  }

  collector.finish()
}

// Works out what's visible from the text that `show` prints.
fn seen_by_hand(segments: [Segment], subject: Subject) -> Map<Text, Int> {
  var seen = Map<Text, Int>()
  text = segments.flat_map(segment => shown(segment)).join("")
  for line in text.lines() {
    (stack, digits) = line.cut_last(' ')
    samples = digits?.to_int() else panic("a line has a count")
    names = if subject is :stack {
      List.filled(1, Text(stack))
    } else {
      stack.split(';').map(name => Text(name))
    }

    for name in Set.of(names) {
      if not name.ends_with("[folded]") { seen.get_or_insert(name, 0) += samples }
    }
  }

  seen
}

test "the rows are the largest visible changes, with ties in order" (
  earlier: Nights,
  later: Nights,
  level: Level,
  subject: Subject,
) {
  top = each(2, 1000)
  before = sealed_nights(earlier).map(segment => folding.fold(segment, level.threshold()))
  after = sealed_nights(later).map(segment => folding.fold(segment, Level.low.threshold()))
  was = seen_by_hand(before, subject)
  now = seen_by_hand(after, subject)
  expected = Set.of(was.keys() + now.keys())
    .map(name => {
      change = (now.get(name) else 0) * before.size - (was.get(name) else 0) * after.size
      (-change.abs(), Text(name))
    })
    .filter(((order, _)) => order != 0)
    .sorted()
    .map(((_, name)) => Text(name))

  compared = compare(profile_of(before), profile_of(after), subject, top)
  expect compared.largest.map(row => Text(row.name)) == expected.first_items(top)
  expect compared.left_out == max(expected.size - top, 0)
}
