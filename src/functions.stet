// Every function's estimate, added up over a range of builds.
import ./bounds { Stored }
import ./build { Build }
import ./estimate { Estimate }
import ./figures { Figure, Figures, count_in, difference, hidden_in }
import ./profile { StackAdder, Summary }
import ./tree { Tree }

// `unlisted` is the estimate for any function that isn't in `listed`.
pub type Functions {
  pub readonly summary: Summary,
  listed: Map<Text, Estimate>,
  unlisted: Estimate,
  pub readonly builds: ProofOnly<List<Stored>>,
}
  claim @summary.describes(@builds)
  claim every name: Text {
    (@listed.get(name) else @unlisted).answers_function(name, @builds)
  }

pub fn Functions.names(self) -> List<Text> { @listed.keys() }

pub fn Functions.estimate(self, name: Str) -> Estimate {
  claim result.answers_function(name, @builds)

  @listed.get(name) else @unlisted
}

// Adds up builds function by function. Unlike a StackAdder, it uses their figures, and so knows the
// counts of functions whose stacks were folded. Builds with no figures go to `from_stacks`. For the
// rest, `others_hidden` is what any name gets, and `differences` says how each listed one differs.
pub type FunctionAdder {
  summary: Summary,
  names: List<Text>,
  from_stacks: StackAdder,
  others_hidden: i128,
  differences: Map<Text, Estimate>,
  pub readonly builds: ProofOnly<List<Stored>> = proof_only([]),
}
  claim @summary.describes(@builds) and @names == @from_stacks.tree.names
  claim every name: Text {
    adds_up(
      @from_stacks.builds,
      @others_hidden,
      @differences.get(name) else Estimate {},
      name,
      @builds,
    )
  }

pub spec fn FunctionAdder.tree(self) -> Tree { @from_stacks.tree }

spec fn adds_up(
  from_stacks: [Stored],
  others_hidden: Int,
  difference: Estimate,
  name: Text,
  builds: [Stored],
) -> Bool {
  builds.sum(stored => stored.seen_by_figures(name))
      == from_stacks.sum(stored => stored.seen_by_stacks(:function(name))) + difference.seen
    and builds.sum(stored => stored.hidden_by_figures(name))
      == from_stacks.sum(stored => stored.hidden_by_stacks(:function(name)))
        + others_hidden
        + difference.hidden
}

pub fn FunctionAdder.new() -> FunctionAdder {
  claim result.builds.size == 0

  FunctionAdder {
    summary: Summary { build_count: 0, total: 0, folded: 0 },
    names: [""],
    from_stacks: StackAdder(),
    others_hidden: 0,
    differences: Map(),
  }
}

pub fn FunctionAdder.begin_segment(edit self, tree: Tree) {
  claim identical(@tree(), tree) and identical(@builds, old @builds)

  @names = tree.names
  @from_stacks.begin_segment(tree)
}

// Adds a build of the current segment.
pub fn FunctionAdder.add(edit self, build: Build) {
  claim identical(@tree(), (old self).tree())
    and identical(@builds, old @builds + [Stored { tree: @tree(), build }])

  @summary.build_count += 1
  @summary.total += build.total
  @summary.folded += build.folded_samples()
  if build.figures is some(figures) {
    @others_hidden += figures.others_hidden
    add_differences(edit @differences, @names, figures)
  } else {
    @from_stacks.add(build)
  }

  @builds = proof_only(@builds + [Stored { tree: @from_stacks.tree, build }])
}

spec fn has_gained(
  later: Estimate,
  earlier: Estimate,
  listed: [Figure],
  others: Int,
  names: [Text],
  name: Text,
) -> Bool {
  later.seen == earlier.seen + count_in(listed, names, name)
    and later.hidden == earlier.hidden + hidden_in(listed, others, names, name) - others
}

fn add_differences(edit differences: Map<Text, Estimate>, names: [Text], figures: Figures) {
  claim every name: Text {
    has_gained(
      differences.get(name) else Estimate {},
      (old differences).get(name) else Estimate {},
      figures.listed,
      figures.others_hidden,
      names,
      name,
    )
  }

  for index, figure in figures.listed {
    invariant every name: Text {
      has_gained(
        differences.get(name) else Estimate {},
        (old differences).get(name) else Estimate {},
        figures.listed[..index],
        figures.others_hidden,
        names,
        name,
      )
    }

    edit sum = differences.get_or_insert(names[figure.name], Estimate {})
    sum = sum.plus(difference(figures, figure))
  }
}

pub fn FunctionAdder.finish(self) -> Functions {
  claim identical(result.builds, @builds)

  stacks = @from_stacks.finish()
  in_stacks = stacks.functions()
  others = Estimate { hidden: @others_hidden }

  var listed = Map<Text, Estimate>()
  names = in_stacks.keys() + @differences.keys()
  for index, name in names {
    invariant every done in 0..index { listed.has(names[done]) }
    invariant every done, estimate in listed { estimate.answers_function(done, @builds) }

    in_figures = others.plus(@differences.get(name) else Estimate {})
    listed[name] = in_figures.plus(in_stacks.get(name) else stacks.unseen())
  }

  Functions { summary: @summary, listed, unlisted: stacks.unseen().plus(others), builds: @builds }
}
