import ./fixtures { Level, Nights, parse_shown, sealed_nights, shown }
import ./folding
import ./functions { FunctionAdder }
import ./profile { StackAdder }
import ./segment { Segment }

fn profile_of(segments: [Segment]) -> Profile {
  var adder = StackAdder()
  for segment in segments {
    adder.begin_segment(segment.tree)
    for build in segment.builds { adder.add(build) }
  }

  adder.finish()
}

fn functions_of(segments: [Segment]) -> Functions {
  var adder = FunctionAdder()
  for segment in segments {
    adder.begin_segment(segment.tree)
    for build in segment.builds { adder.add(build) }
  }

  adder.finish()
}

// A function keeps its whole count on each night that it reaches the threshold.
fn counts_by_hand(nights: Nights, level: Level) -> Map<Text, Int> {
  var seen = Map<Text, Int>()
  for lines in nights {
    total = lines.sum(line => Int(line.samples))
    for function in fixtures.Function.all {
      count = lines.sum(line => if line.stack.has(function) { Int(line.samples) } else { 0 })
      if count * 1_000_000 >= total * level.threshold().per_million {
        seen.get_or_insert(function.name, 0) += count
      }
    }
  }

  seen
}

// Works out which stacks are visible from the text that `show` prints.
fn stacks_by_hand(segments: [Segment]) -> Map<Text, Int> {
  var seen = Map<Text, Int>()
  text = segments.flat_map(segment => shown(segment)).join("")
  for stack in parse_shown(text) {
    if stack.frames.last() != "[folded]" {
      seen.get_or_insert(stack.frames.join(";"), 0) += stack.samples
    }
  }

  seen
}

test "the rows are the largest visible changes, with ties in order" (
  earlier: Nights,
  later: Nights,
  level: Level,
  subject: Subject,
) {
  top = each(2, 1000)
  before = sealed_nights(earlier).map(segment => folding.fold(segment, level.threshold()))
  after = sealed_nights(later).map(segment => folding.fold(segment, Level.low.threshold()))
  (was, now) = match subject {
    :function => (counts_by_hand(earlier, level), counts_by_hand(later, :low))
    :stack => (stacks_by_hand(before), stacks_by_hand(after))
  }

  expected = Set.of(was.keys() + now.keys())
    .map(name => {
      change = (now.get(name) else 0) * before.size - (was.get(name) else 0) * after.size
      (-change.abs(), Text(name))
    })
    .filter(((order, _)) => order != 0)
    .sorted()
    .map(((_, name)) => Text(name))

  compared = match subject {
    :function => by_function(functions_of(before), functions_of(after), top)
    :stack => by_stack(profile_of(before), profile_of(after), top)
  }

  expect compared.largest.map(row => Text(row.name)) == expected.first_items(top)
  expect compared.left_out == max(expected.size - top, 0)
}
