// The figures of several names that are followed as one function.
import ./build { Build, Count }
import ./figures { Finder }
import ./profile { Estimate }
import ./tree { Tree }

// Finds the samples that have any of the names, in a segment's builds. There's a finder for each
// different name, and `in_stack` says for each node whether its stack has one of them.
pub type Aliases { finders: List<Finder>, in_stack: List<Bool> }

pub fn Aliases.new(tree: Tree, names: [Text]) -> Aliases {
  finders = Set.of(names).keys().map(name => Finder(tree, name))
  in_stack = List.filled_by(tree.size(), id => finders.any(finder => finder.in_stack[id]))
  Aliases { finders, in_stack }
}

// A fold keeps each name's figures, but not which of the folded samples they share. So the count is
// the fewest samples that can have had any of the names, and what's hidden reaches to the most.
pub fn Aliases.figures_in(self, build: Build) -> Estimate {
  if @finders is [only] { return only.figures_in(build) }

  together = sums_in(@in_stack, build.counts)
  in_stacks = together.own + together.folded
  elsewhere = build.folded_samples() - together.folded
  if build.figures is none { return Estimate { seen: in_stacks, hidden: elsewhere } }

  var fewest = in_stacks, most = in_stacks
  for finder in @finders {
    figures = finder.figures_in(build)
    alone = sums_in(finder.in_stack, build.counts)

    // An unfolded sample whose stack lacks this name can't be in its count.
    fewest = max(fewest, figures.seen + together.own - alone.own)

    // Those of its samples that the stacks no longer show may have had no other name.
    most += figures.seen + figures.hidden - alone.own - alone.folded
  }

  Estimate { seen: fewest, hidden: min(most, in_stacks + elsewhere) - fewest }
}

data Sums { own: i128 = 0, folded: i128 = 0 }

fn sums_in(in_stack: [Bool], counts: [Count]) -> Sums {
  var sums = Sums {}
  for count in counts {
    if in_stack[count.node] {
      sums.own += count.own
      sums.folded += count.folded
    }
  }

  sums
}
