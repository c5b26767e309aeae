// A function's figures in one build: its count, and how many more samples folding may hide.
import ./build { Build }
import ./profile { Estimate }
import ./tree { Tree }

// Finds one function's figures in a segment's builds. `in_stack` says for each node whether its
// stack has the function.
pub type Finder { in_stack: List<Bool> }

pub fn Finder.new(tree: Tree, function: Str) -> Finder {
  var in_stack: List<Bool> = [false]
  for id in 1..tree.size() {
    in_stack.push(in_stack[tree.parent(id)] or tree.name(id) == function)
  }

  Finder { in_stack }
}

pub fn Finder.figures_in(self, build: Build) -> Estimate {
  Estimate {
    seen: build.counts.sum(count => if @in_stack[count.node] {
      count.own + count.folded
    } else {
      0
    }),
    hidden: build.counts.sum(count => if @in_stack[count.node] { 0 } else { count.folded }),
  }
}
