// A build's figures: the counts of functions that a fold records, since the stacks that it leaves
// may no longer show them. A function's estimate comes from these, or from the stacks if the build
// has none.
import ./bounds { Stored }
import ./build { Build, Count, Samples, folded_matching, own_matching }
import ./estimate { Estimate }
import ./stacks { Query }
import ./tree { NameId, Tree, root }

// `count` has the samples that are known to have the function in their stack, and `hidden` says how
// many more there may be.
pub data Figure { name: NameId, count: Samples, hidden: Samples }

// The functions' figures, as a fold left them. One that isn't listed has a count of 0, with
// `others_hidden`. That's below the threshold if `is_capped`, which it is unless the build was once
// folded without figures.
pub data Figures { listed: List<Figure>, others_hidden: Samples, is_capped: Bool }

pub spec fn count_in(listed: [Figure], names: [Text], function: Text) -> Int {
  listed.sum(figure => if names.get(figure.name) == function { figure.count } else { 0 })
}

pub spec fn hidden_in(listed: [Figure], others: Int, names: [Text], function: Text) -> Int {
  others + listed.sum(figure => if names.get(figure.name) == function {
    figure.hidden - others
  } else {
    0
  })
}

// Each function has the same figures in both, whatever its id is.
pub spec fn has_same_figures(tree: Tree, build: Build, other_tree: Tree, other: Build) -> Bool {
  a = build.figures else return other.figures is none
  b = other.figures else return false
  a.is_capped == b.is_capped and every function: Text {
    count_in(a.listed, tree.names, function) == count_in(b.listed, other_tree.names, function)
      and hidden_in(a.listed, a.others_hidden, tree.names, function)
        == hidden_in(b.listed, b.others_hidden, other_tree.names, function)
  }
}

pub fn Figures.renumbered(self, new_names: [NameId]) -> Figures {
  Figures {
    ..self,
    listed: @listed.map(figure => Figure { ..figure, name: new_names[figure.name] }),
  }
}

pub spec fn is_estimate_for(estimate: Estimate, stored: Stored, function: Text) -> Bool {
  estimate.seen == stored.seen_by_figures(function)
    and estimate.hidden == stored.hidden_by_figures(function)
}

spec fn has_function(tree: Tree, id: Int, function: Text) -> Bool {
  Query.function(function).matches(tree.stack(id))
}

// Returns the estimate for each of the tree's names.
pub fn estimates_by_name(tree: Tree, build: Build) -> List<Estimate> {
  proved require tree.names.all_distinct(name => name)
  claim result.size == tree.names.size
  claim every name, estimate in result {
    is_estimate_for(estimate, Stored { tree, build }, tree.names[name])
  }

  if build.figures is some(figures) { from_list(tree, figures) } else { from_stacks(tree, build) }
}

// How a listed function's figures differ from those that every other name has.
pub fn difference(figures: Figures, figure: Figure) -> Estimate {
  Estimate { seen: figure.count, hidden: figure.hidden - figures.others_hidden }
}

spec fn is_listed(
  estimate: Estimate,
  listed: [Figure],
  others: Int,
  names: [Text],
  function: Text,
) -> Bool {
  estimate.seen == count_in(listed, names, function)
    and estimate.hidden == hidden_in(listed, others, names, function)
}

fn from_list(tree: Tree, figures: Figures) -> List<Estimate> {
  proved require tree.names.all_distinct(name => name)
  claim result.size == tree.names.size
  claim every name, estimate in result {
    is_listed(estimate, figures.listed, figures.others_hidden, tree.names, tree.names[name])
  }

  var estimates = List.filled(tree.names.size, Estimate { hidden: figures.others_hidden })
  for figure in figures.listed {
    estimates[figure.name] = estimates[figure.name].plus(difference(figures, figure))
  }

  estimates
}

// A sample counts once for a function, however often its stack recurses, so `last_credit` has the
// count that each name was last given. Any other folded sample may belong too.
fn from_stacks(tree: Tree, build: Build) -> List<Estimate> {
  proved require tree.names.all_distinct(name => name)
  claim result.size == tree.names.size
  claim every name, estimate in result {
    estimate.seen == Stored { tree, build }.seen_by_stacks(:function(tree.names[name]))
      and estimate.hidden == Stored { tree, build }.hidden_by_stacks(:function(tree.names[name]))
  }

  var estimates = List.filled(tree.names.size, Estimate { hidden: build.folded_samples() })
  var last_credit = List.filled(tree.names.size, -1)
  for index, count in build.counts {
    invariant every name, estimate in estimates {
      estimate.seen
          == own_matching(tree, build.counts[..index], :function(tree.names[name]))
            + folded_matching(tree, build.counts[..index], :function(tree.names[name]))
        and estimate.hidden
          == Stored { tree, build }.all_folded()
            - folded_matching(tree, build.counts[..index], :function(tree.names[name]))
    }

    credit_stack(edit estimates, edit last_credit, tree, count, index)
  }

  estimates
}

// Gives a count's samples to each function in its stack, once.
fn credit_stack(
  edit estimates: List<Estimate>,
  edit last_credit: List<Int>,
  tree: Tree,
  count: Count,
  index: Int,
) {
  proved require tree.names.all_distinct(name => name)
  proved require estimates.size == tree.names.size and last_credit.size == tree.names.size
  proved require every credit in last_credit { credit < index }
  claim estimates.size == tree.names.size and last_credit.size == tree.names.size
  claim every credit in last_credit { credit <= index }
  claim every name, estimate in estimates {
    has_credit(
      estimate,
      (old estimates)[name],
      count,
      has_function(tree, count.node, tree.names[name]),
    )
  }

  var id = count.node
  while id != root {
    invariant every name, estimate in estimates {
      has_credit(estimate, (old estimates)[name], count, last_credit[name] == index)
    }

    invariant every name, function in tree.names {
      has_function(tree, count.node, function)
        == (last_credit[name] == index or has_function(tree, id, function))
    }

    name = tree.nodes[id].name
    if last_credit[name] != index {
      last_credit[name] = index
      estimates[name].seen += count.own + count.folded
      estimates[name].hidden -= count.folded
    }

    id = tree.parent(id)
  }
}

spec fn has_credit(later: Estimate, earlier: Estimate, count: Count, is_due: Bool) -> Bool {
  later.seen == earlier.seen + (if is_due { count.own + count.folded } else { 0 })
    and later.hidden == earlier.hidden - (if is_due { count.folded } else { 0 })
}

// Finds one function's estimate in a segment's builds. `is_named` says for each name whether it's
// that function's, and `in_stack` says for each node whether its stack has it.
pub type Finder {
  is_named: List<Bool>,
  pub readonly in_stack: List<Bool>,
  pub readonly tree: ProofOnly<Tree>,
  pub readonly function: ProofOnly<Text>,
}
  claim @is_named.size == @tree.names.size
  claim every name, is_it in @is_named { is_it == (@tree.names[name] == @function) }
  claim every id, has_it in @in_stack { has_it == has_function(@tree, id, @function) }

pub fn Finder.new(tree: Tree, function: Str) -> Finder {
  claim identical(result.tree, tree) and result.function == function

  is_named = tree.names.map(name => name == function)
  var in_stack: List<Bool> = [false]
  for id in 1..tree.size() {
    in_stack.push(in_stack[tree.parent(id)] or is_named[tree.nodes[id].name])
  }

  Finder { is_named, in_stack, tree: proof_only(tree), function: proof_only(function) }
}

pub fn Finder.estimate_in(self, build: Build) -> Estimate {
  claim is_estimate_for(result, Stored { tree: @tree, build }, @function)

  if build.figures is some(figures) {
    var estimate = Estimate { hidden: figures.others_hidden }
    for index, figure in figures.listed {
      invariant is_listed(
        estimate,
        figures.listed[..index],
        figures.others_hidden,
        @tree.names,
        @function,
      )

      if @is_named[figure.name] { estimate = estimate.plus(difference(figures, figure)) }
    }

    return estimate
  }

  Estimate {
    seen: build.counts.sum(count => if @in_stack[count.node] {
      count.own + count.folded
    } else {
      0
    }),
    hidden: build.counts.sum(count => if @in_stack[count.node] { 0 } else { count.folded }),
  }
}
