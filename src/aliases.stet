// The estimate for several names that are followed as one function.
import ./bounds { Stored }
import ./build { Build, Count, folded_matching, own_matching }
import ./estimate { Estimate }
import ./figures { Finder, is_estimate_for }
import ./stacks { Query, Stack, any_of_matches }
import ./tree { Tree }

part proofs/aliases

// Finds the samples that have any of the names, in a segment's builds. There's a finder for each
// different name, and `in_stack` says for each node whether its stack has one of them.
pub type Aliases {
  finders: List<Finder>,
  in_stack: List<Bool>,
  pub readonly tree: ProofOnly<Tree>,
  pub readonly names: ProofOnly<List<Text>>,
}
  claim @names.all_distinct(name => name) and @finders.size == @names.size
  claim every index, finder in @finders {
    identical(finder.tree, @tree) and finder.function == @names[index]
  }

  claim marks(@in_stack, @tree, :any_of(@names))

spec fn marks(in_stack: [Bool], tree: Tree, query: Query) -> Bool {
  every id, has_it in in_stack { has_it == query.matches(tree.stack(id)) }
}

pub fn Aliases.new(tree: Tree, names: [Text]) -> Aliases {
  claim identical(result.tree, tree)
  claim every name: Text { result.names.has(name) == names.has(name) }

  different = Set.of(names).keys()
  finders = different.map(name => Finder(tree, name))
  in_stack = List.filled_by(tree.size(), id => finders.any(finder => finder.in_stack[id]))
  prove marks(in_stack, tree, :any_of(different)) by {
    prove every id, has_it in in_stack {
      has_it == Query.any_of(different).matches(tree.stack(id))
    } by {
      any_of_matches(different, tree.stack(id))
    }
  }

  Aliases { finders, in_stack, tree: proof_only(tree), names: proof_only(different) }
}

// A fold keeps each name's figures, but not which of the folded samples they share. So the count is
// the fewest samples that can have had any of the names, and what's hidden reaches to the most.
pub fn Aliases.estimate_in(self, build: Build) -> Estimate {
  spec stored = Stored { tree: @tree, build }
  claim is_joint_estimate(result, stored, @names)

  if @finders is [only] { return only.estimate_in(build) }

  together = sums_in(@in_stack, build.counts)
  in_stacks = together.own + together.folded
  elsewhere = build.folded_samples() - together.folded
  if build.figures is none { return Estimate { seen: in_stacks, hidden: elsewhere } }

  var fewest = in_stacks, most = in_stacks
  for index, finder in @finders {
    invariant is_fewest(fewest, stored, @names, @names[..index])
    invariant most == in_stacks + unshown(stored, @names[..index])

    estimate = finder.estimate_in(build)
    alone = sums_in(finder.in_stack, build.counts)

    // An unfolded sample whose stack lacks this name can't be in its count.
    fewest = max(fewest, estimate.seen + together.own - alone.own)

    // Those of its samples that the stacks no longer show may have had no other name.
    most += estimate.seen + estimate.hidden - alone.own - alone.folded
  }

  Estimate { seen: fewest, hidden: min(most, in_stacks + elsewhere) - fewest }
}

data Sums { own: i128 = 0, folded: i128 = 0 }

spec fn Sums.are_for(self, tree: Tree, counts: [Count], query: Query) -> Bool {
  @own == own_matching(tree, counts, query) and @folded == folded_matching(tree, counts, query)
}

fn sums_in(in_stack: [Bool], counts: [Count]) -> Sums {
  claim every tree: Tree, query: Query {
    if marks(in_stack, tree, query) { result.are_for(tree, counts, query) }
  }

  var sums = Sums {}
  for count in counts {
    if in_stack[count.node] {
      sums.own += count.own
      sums.folded += count.folded
    }
  }

  sums
}
