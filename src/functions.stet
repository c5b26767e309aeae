// Every function's figures, added up over a range of builds.
import ./build { Build, Figures }
import ./figures { difference }
import ./profile { Collector, Estimate, Summary }
import ./tree { Tree }

// `unlisted` is the estimate for any function that isn't in `listed`.
pub type Functions {
  pub readonly summary: Summary,
  listed: Map<Text, Estimate>,
  unlisted: Estimate,
}

pub fn Functions.names(self) -> List<Text> { @listed.keys() }

pub fn Functions.estimate(self, name: Str) -> Estimate { @listed.get(name) else @unlisted }

// Adds up builds as they're read. Those with no figures of their own go to `from_stacks`. For the
// rest, `others_hidden` is what any name gets, and `differences` says how each listed one differs.
pub type Adder {
  summary: Summary,
  names: List<Text>,
  from_stacks: Collector,
  others_hidden: i128,
  differences: Map<Text, Estimate>,
}

pub fn Adder.new() -> Adder {
  Adder {
    summary: Summary { build_count: 0, total: 0, folded: 0 },
    names: [],
    from_stacks: Collector(),
    others_hidden: 0,
    differences: Map(),
  }
}

pub fn Adder.begin_segment(edit self, tree: Tree) {
  @names = tree.names
  @from_stacks.begin_segment(tree)
}

// Adds a build of the current segment.
pub fn Adder.add(edit self, build: Build) {
  @summary.build_count += 1
  @summary.total += build.total
  @summary.folded += build.folded_samples()
  if build.figures is some(figures) {
    @others_hidden += figures.others_hidden
    add_differences(edit @differences, @names, figures)
  } else {
    @from_stacks.add(build)
  }
}

fn add_differences(edit differences: Map<Text, Estimate>, names: [Text], figures: Figures) {
  for figure in figures.listed {
    edit sum = differences.get_or_insert(names[figure.name], Estimate {})
    sum = sum.plus(difference(figures, figure))
  }
}

pub fn Adder.finish(self) -> Functions {
  stacks = @from_stacks.finish()
  in_stacks = stacks.functions()
  others = Estimate { hidden: @others_hidden }

  var listed = Map<Text, Estimate>()
  for name in in_stacks.keys() + @differences.keys() {
    in_figures = others.plus(@differences.get(name) else Estimate {})
    listed[name] = in_figures.plus(in_stacks.get(name) else stacks.unseen())
  }

  Functions { summary: @summary, listed, unlisted: stacks.unseen().plus(others) }
}
