// Compares two ranges of builds by their samples per build.
import ./estimate { Estimate }
import ./functions { Functions }
import ./profile { Profile, Summary }
import ./stacks { Stack }
import ./tree { NodeId, Tree, union }

pub type Subject = function | stack

// The estimates are sums over each range's builds.
pub data Difference { name: Text, before: Estimate, after: Estimate }

pub data BuildCounts { before: Int, after: Int }

// `largest` has the differences with the largest changes, in that order.
pub data Comparison { before: Summary, after: Summary, largest: List<Difference>, left_out: Int }

// Multiplying a change in samples per build by this makes it a whole number.
pub fn BuildCounts.scale(self) -> i128 { i128(@before) * @after }

// Returns the change in samples per build, times `scale`.
pub fn BuildCounts.change(self, before: i128, after: i128) -> i128 {
  after * @before - before * @after
}

// Whether the counts differ in the direction that they seem to, whatever the folded samples were.
pub fn BuildCounts.is_certain(self, before: Estimate, after: Estimate) -> Bool {
  require @before >= 1 and @after >= 1

  // Folding is never passed off as a change: no counts that the estimates allow show otherwise.
  claim every earlier: i128, later: i128 {
    if result and before.allows(earlier) and after.allows(later) {
      (later * @before - earlier * @after) * (after.seen * @before - before.seen * @after) > 0
    }
  }

  @change(before.seen + before.hidden, after.seen) > 0
    or @change(before.seen, after.seen + after.hidden) < 0
}

spec fn spells(name: Text, stack: Stack) -> Bool {
  any frames: List<Str> { name == frames.join(";") and Stack.of(frames) == stack }
}

// Compares the samples that have each function anywhere in their stack.
pub fn by_function(before: Functions, after: Functions, top: Int) -> Comparison {
  claim result.before.describes(before.builds) and result.after.describes(after.builds)

  // Each row has each range's estimate for the function that it names.
  claim every row in result.largest {
    row.before.answers_function(row.name, before.builds)
      and row.after.answers_function(row.name, after.builds)
  }

  names = Set.of(before.names() + after.names()).keys().sorted()
  estimates = names.map(name => (before.estimate(name), after.estimate(name)))
  rank(before.summary, after.summary, estimates, top, index => names[index])
}

// Compares the samples of each whole stack.
pub fn by_stack(before: Profile, after: Profile, top: Int) -> Comparison {
  claim result.before.describes(before.builds) and result.after.describes(after.builds)

  // Each row has each range's bounds for the stack that it names.
  claim every row in result.largest {
    any stack: Stack {
      spells(row.name, stack)
        and row.before.answers(:stack(stack), before.builds)
        and row.after.answers(:stack(stack), after.builds)
    }
  }

  (tree, new_ids) = union([before.tree, after.tree])
  earlier = before.stacks(tree, new_ids[0])
  later = after.stacks(tree, new_ids[1])
  estimates = List.filled_by(tree.size(), id => (earlier[id], later[id]))
  rank(before.summary(), after.summary(), estimates, top, id => stack_name(tree, id))
}

fn stack_name(tree: Tree, id: NodeId) -> Text {
  claim spells(result, tree.stack(id))

  tree.frames(id).join(";")
}

// Leaves out what hasn't changed, and keeps ties in order. Only the rows that are kept get a name.
fn rank(
  before: Summary,
  after: Summary,
  estimates: [(Estimate, Estimate)],
  top: Int,
  name_at: fn(Size) -> Text,
) -> Comparison {
  builds = BuildCounts { before: before.build_count, after: after.build_count }
  var changes = List<(Size, i128)>()
  for index, (earlier, later) in estimates {
    change = builds.change(earlier.seen, later.seen)
    if change != 0 { changes.push((index, change.abs())) }
  }

  changes.sort_by(((_, size)) => -size)
  largest = changes.first_items(top).map(((index, _)) => {
    Difference { name: name_at(index), before: estimates[index].0, after: estimates[index].1 }
  })

  Comparison { before, after, largest, left_out: changes.size - largest.size }
}
