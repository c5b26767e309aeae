// A function's figures in one build: its count, and how many more samples folding may hide.
import ./build { Build, Figure, Figures }
import ./profile { Estimate }
import ./tree { Tree, root }

// Returns the figures for each of the tree's names.
pub fn by_name(tree: Tree, build: Build) -> List<Estimate> {
  if build.figures is some(figures) { from_list(tree, figures) } else { from_stacks(tree, build) }
}

// How a listed function's figures differ from those that every other name has.
pub fn difference(figures: Figures, figure: Figure) -> Estimate {
  Estimate { seen: figure.count, hidden: figure.hidden - figures.others_hidden }
}

fn from_list(tree: Tree, figures: Figures) -> List<Estimate> {
  var estimates = List.filled(tree.names.size, Estimate { hidden: figures.others_hidden })
  for figure in figures.listed {
    estimates[figure.name] = estimates[figure.name].plus(difference(figures, figure))
  }

  estimates
}

// A sample counts once for a function, however often its stack recurses, so `last_credit` has the
// count that each name was last given. Any other folded sample may belong too.
fn from_stacks(tree: Tree, build: Build) -> List<Estimate> {
  var estimates = List.filled(tree.names.size, Estimate { hidden: build.folded_samples() })
  var last_credit = List.filled(tree.names.size, -1)
  for index, count in build.counts {
    var id = count.node
    while id != root {
      name = tree.nodes[id].name
      if last_credit[name] != index {
        last_credit[name] = index
        estimates[name].seen += count.own + count.folded
        estimates[name].hidden -= count.folded
      }

      id = tree.parent(id)
    }
  }

  estimates
}

// Finds one function's figures in a segment's builds. `is_named` says for each name whether it's
// that function's, and `in_stack` says for each node whether its stack has it.
pub type Finder { is_named: List<Bool>, in_stack: List<Bool> }

pub fn Finder.new(tree: Tree, function: Str) -> Finder {
  is_named = tree.names.map(name => name == function)
  var in_stack: List<Bool> = [false]
  for id in 1..tree.size() {
    in_stack.push(in_stack[tree.parent(id)] or is_named[tree.nodes[id].name])
  }

  Finder { is_named, in_stack }
}

pub fn Finder.figures_in(self, build: Build) -> Estimate {
  if build.figures is some(figures) {
    var estimate = Estimate { hidden: figures.others_hidden }
    for figure in figures.listed {
      if @is_named[figure.name] { estimate = estimate.plus(difference(figures, figure)) }
    }

    return estimate
  }

  Estimate {
    seen: build.counts.sum(count => if @in_stack[count.node] {
      count.own + count.folded
    } else {
      0
    }),
    hidden: build.counts.sum(count => if @in_stack[count.node] { 0 } else { count.folded }),
  }
}
