// A function's figures in one build: its count, and how many more samples folding may hide.
import ./build { Build, Figures }
import ./profile { Estimate }
import ./tree { Tree, root }

// Returns the figures for each of the tree's names.
pub fn by_name(tree: Tree, build: Build) -> List<Estimate> {
  if build.figures is some(figures) { from_list(tree, figures) } else { from_stacks(tree, build) }
}

fn from_list(tree: Tree, figures: Figures) -> List<Estimate> {
  var estimates = List.filled(tree.names.size, Estimate { hidden: figures.others_hidden })
  for figure in figures.listed {
    edit estimate = estimates[figure.name]
    estimate.seen += figure.count
    estimate.hidden += figure.hidden - figures.others_hidden
  }

  estimates
}

// A sample counts once for a function, however often its stack recurses, so `last_credit` has the
// count that each name was last given. Any other folded sample may belong too.
fn from_stacks(tree: Tree, build: Build) -> List<Estimate> {
  var estimates = List.filled(tree.names.size, Estimate { hidden: build.folded_samples() })
  var last_credit = List.filled(tree.names.size, -1)
  for index, count in build.counts {
    var id = count.node
    while id != root {
      name = tree.nodes[id].name
      if last_credit[name] != index {
        last_credit[name] = index
        estimates[name].seen += count.own + count.folded
        estimates[name].hidden -= count.folded
      }

      id = tree.parent(id)
    }
  }

  estimates
}

// Finds one function's figures in a segment's builds. `in_stack` says for each node whether its
// stack has the function.
pub type Finder { in_stack: List<Bool> }

pub fn Finder.new(tree: Tree, function: Str) -> Finder {
  var in_stack: List<Bool> = [false]
  for id in 1..tree.size() {
    in_stack.push(in_stack[tree.parent(id)] or tree.name(id) == function)
  }

  Finder { in_stack }
}

pub fn Finder.figures_in(self, build: Build) -> Estimate {
  Estimate {
    seen: build.counts.sum(count => if @in_stack[count.node] {
      count.own + count.folded
    } else {
      0
    }),
    hidden: build.counts.sum(count => if @in_stack[count.node] { 0 } else { count.folded }),
  }
}
