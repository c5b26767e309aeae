// The "collapsed stacks" text that flame graph tools use. Each line has a stack's function names,
// outermost first and separated by semicolons, and then a space and a sample count.
import streams
import system
import time { Date }
import ./build { Build, Count, Samples, Total, folded_matching, own_matching, samples_in }
import ./segment { Segment }
import ./stacks { Query, Stack }
import ./tree { Builder, NodeId, Tree, root }

const byte_order_mark = "\u{feff}"

// The last frame of a printed line that stands for folded samples.
const folded_frame = "[folded]"

// What `callers` lists for a function that begins its stack.
pub const no_caller = "[no caller]"

pub table Problem  | message: Str {
  not_utf8         | "the line isn't UTF-8"
  bad_count        | "expected a stack, a space and a sample count, as in `main;parse 12`"
  empty_name       | "a function's name is empty"
  reserved_name    | "[folded] stands for folded samples, and can't be a function's name"
  no_caller_name   | "[no caller] stands for a stack's start, and can't be a function's name"
  too_many_samples | "the samples add up to more than 2^63 - 1"
}

pub data BadLine { number: Int, problem: Problem }
pub data NoSamples {}

// The input ends in the middle of a line.
pub data CutShort {}

// Reads a whole profile as a segment with one build. `next_chunk` returns none at the end. The text
// may begin with a byte order mark, and its last line has to end in a newline like the others.
pub fn parse<E>(date: Date, next_chunk: fn() -> List<u8>? fails E) -> Segment {
  var lines = streams.LineReader(system.no_limit), parser = Parser()
  while lines.next(() => next_chunk()) catch streams.LineTooLong(_) {
    panic("lines have no limit")
  } {
    line = lines.line()
    parser.add_line(
      if lines.number == 1 { line.strip_prefix(byte_order_mark) else line } else { line }
    )
    if not lines.line_with_ending().ends_with("\n") { fail CutShort {} }
  }

  parser.finish(date)
}

// Collects one build's profile, a line at a time.
pub type Parser { builder: Builder, counts: List<Count>, total: Samples, line_number: Int }
  claim @total == samples_in(@counts)
  claim every count in @counts { count.node < @builder.stacks.size and count.folded == 0 }

// The matching samples in the lines so far.
pub spec fn Parser.given(self, query: Query) -> Int { matching(@builder.stacks, @counts, query) }

spec fn matching(stacks: [Stack], counts: [Count], query: Query) -> Int {
  counts.sum(count => if query.matches(stacks.get(count.node) else :empty) { count.own } else { 0 })
}

pub fn Parser.new() -> Parser {
  claim every query: Query { result.given(query) == 0 }

  Parser { builder: Builder(), counts: [], total: 0, line_number: 0 }
}

pub fn Parser.add_line(edit self, line: [u8]) {
  // A line's samples are added to its stack, and to no other.
  claim if succeeds and not line.trim().is_empty() and parse_line(line) returns (stack, added) {
    every query: Query {
      @given(query)
        == (old self).given(query) + if query.matches(Stack.of(stack)) { added } else { 0 }
    }
  }

  claim if fails or line.trim().is_empty() {
    every query: Query { @given(query) == (old self).given(query) }
  }

  @line_number += 1
  if line.trim().is_empty() { return }

  (frames, samples) = parse_line(line) catch problem {
    fail BadLine { number: @line_number, problem }
  }

  if samples == 0 { return }
  total = @total.checked_add(samples)
    else fail BadLine { number: @line_number, problem: :too_many_samples }

  var node: NodeId = root
  for depth, frame in frames {
    invariant @builder.extends(old @builder)
    invariant node < @builder.stacks.size and @builder.stacks[node] == Stack.of(frames[..depth])

    node = @builder.child(node, frame)
  }

  prove every query: Query {
    matching(@builder.stacks, @counts, query) == (old self).given(query)
  }

  @counts.push(Count { node, own: samples })
  @total = total
}

// Seals the profile as a segment with one build.
pub fn Parser.finish(self, date: Date) -> Segment {
  // The build has the samples that were given, and none of them is folded.
  claim if succeeds {
    result.builds.size == 1 and every query: Query {
      own_matching(result.tree, result.builds[0].counts, query) == @given(query)
        and folded_matching(result.tree, result.builds[0].counts, query) == 0
    }
  }

  claim if succeeds {
    result.builds[0].folded_below is none and result.builds[0].figures is none
  }

  total = Total.of(@total) else fail NoSamples {}
  (tree, final_ids) = @builder.finish()
  counts = @counts.map(count => Count { ..count, node: final_ids[count.node] })
  Segment { tree, builds: [Build(date, total, counts)] }
}

fn parse_line(line: [u8]) -> (List<Str>, Samples) {
  text = line.utf8() else fail Problem.not_utf8

  // A name may have spaces in it, as a C++ signature does.
  (stack, some(digits)) = text.trim().cut_last(' ') else fail Problem.bad_count
  if not digits.bytes.all(byte => byte.is_digit()) { fail Problem.bad_count }
  samples = digits.to_int() else fail Problem.too_many_samples

  var frames = List<Str>()
  for frame in stack.split(';') {
    name = frame.trim()
    if name.is_empty() { fail Problem.empty_name }
    if name == folded_frame { fail Problem.reserved_name }
    if name == no_caller { fail Problem.no_caller_name }
    frames.push(name)
  }

  (frames, samples)
}

// Returns a build's lines, in the order of their stacks.
pub fn format(tree: Tree, build: Build) -> Text {
  var text = ""
  for count in build.counts {
    var frames = tree.frames(count.node)
    if count.own > 0 { text.add("{frames.join(";")} {count.own}\n") }
    if count.folded > 0 {
      frames.push(folded_frame)
      text.add("{frames.join(";")} {count.folded}\n")
    }
  }

  text
}
