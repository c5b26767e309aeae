// One build's sample counts.
import bytes { Bytes }
import time { Date }
import ./figures { Figures, has_same_figures }
import ./stacks { Query }
import ./threshold { Threshold }
import ./tree { NameId, NodeId, Tree }

pub type Samples = Int where it >= 0

// A build has at least one sample, since a share of nothing has no meaning.
pub type Total = Int where it >= 1

// `own` counts the samples of exactly this stack, and `folded` those of the longer stacks that were
// folded into it.
pub data Count { node: NodeId, own: Samples, folded: Samples = 0 }

pub spec fn samples_in(counts: [Count]) -> Int { counts.sum(count => count.own + count.folded) }

pub spec fn own_samples_in(counts: [Count]) -> Int { counts.sum(count => count.own) }

// The unfolded samples of the stacks that match.
pub spec fn own_matching(tree: Tree, counts: [Count], query: Query) -> Int {
  counts.sum(count => if query.matches(tree.stack(count.node)) { count.own } else { 0 })
}

// The samples that were folded into the stacks that match.
pub spec fn folded_matching(tree: Tree, counts: [Count], query: Query) -> Int {
  counts.sum(count => if query.matches(tree.stack(count.node)) { count.folded } else { 0 })
}

// Each stack has the same samples in both, folded and unfolded, so no query can tell them apart.
pub spec fn reads_same(tree: Tree, counts: [Count], other_tree: Tree, others: [Count]) -> Bool {
  every query: Query {
    own_matching(tree, counts, query) == own_matching(other_tree, others, query)
      and folded_matching(tree, counts, query) == folded_matching(other_tree, others, query)
  }
}

// There's one count for each node that has samples, in the order of the nodes. Each branch that was
// ever folded had less than `folded_below` of this build's samples. Until a fold records its
// `figures`, they're worked out from its stacks.
pub type Build {
  pub readonly date: Date,
  pub readonly total: Total,
  pub readonly counts: List<Count>,
  pub readonly folded_below: Threshold? = none,
  pub readonly figures: Figures? = none,
}
  // The counts always add up to the total.
  claim @total == samples_in(@counts)

pub Build is Bytes { is_saved = true }

pub fn Build.folded_samples(self) -> Samples { @counts.sum(count => count.folded) }

// Folds didn't always record figures. A store may still hold builds that were folded without them,
// and no later fold can tell how much of a function those lost.
pub fn Build.was_folded_without_figures(self) -> Bool {
  if @figures is some(figures) { not figures.is_capped } else { @folded_below is not none }
}

pub fn Build.with_figures(take self, take figures: Figures) -> Build { Build { ..self, figures } }

// The counts may be in any order, and may repeat a node.
pub fn Build.new(date: Date, total: Total, take counts: List<Count>) -> Build {
  proved require total == samples_in(counts)
  claim result.date == date and result.total == total
  claim result.folded_below is none and result.figures is none
  claim every tree: Tree { reads_same(tree, result.counts, tree, old counts) }

  Build { date, total, counts: combined(counts) }
}

// Returns the same samples for another tree, in which each node has the id `new_ids[node]`, and
// each name has the id `new_names[name]`.
pub fn Build.renumbered(self, new_ids: [NodeId], new_names: [NameId]) -> Build {
  claim result.date == @date and result.total == @total
  claim result.folded_below == @folded_below
  claim every from: Tree, to: Tree {
    if from.maps_to(to, new_ids) { reads_same(to, result.counts, from, @counts) }
  }

  claim every from: Tree, to: Tree {
    if to.has_names(from.names, new_names) or @figures is none {
      has_same_figures(to, result, from, self)
    }
  }

  counts = @counts.map(count => Count { ..count, node: new_ids[count.node] })
  Build { ..self, counts: combined(counts), figures: @figures?.renumbered(new_names) }
}

// In `after`, the samples of each marked branch are folded samples of that branch's parent, and all
// the others are as they were.
pub spec fn is_folded_into_parents(
  tree: Tree,
  before: [Count],
  is_folded: [Bool],
  pruned: Tree,
  after: [Count],
) -> Bool {
  every query: Query {
    own_matching(pruned, after, query) == own_left(tree, before, is_folded, query)
      and folded_matching(pruned, after, query) == folded_into(tree, before, is_folded, query)
  }
}

pub spec fn own_left(tree: Tree, counts: [Count], is_folded: [Bool], query: Query) -> Int {
  counts.sum(count => {
    if is_folded.get(count.node) != true and query.matches(tree.stack(count.node)) {
      count.own
    } else {
      0
    }
  })
}

pub spec fn folded_into(tree: Tree, counts: [Count], is_folded: [Bool], query: Query) -> Int {
  counts.sum(count => {
    samples = count.folded + if is_folded.get(count.node) == true { count.own } else { 0 }
    if query.matches(tree.stack(tree.survivor(is_folded, count.node))) { samples } else { 0 }
  })
}

// Like `renumbered`, for a tree that lacks the nodes marked in `is_folded`. Their `new_ids` are
// those of the ancestors that take their samples. The result has no figures yet.
pub fn Build.folded(self, threshold: Threshold, is_folded: [Bool], new_ids: [NodeId]) -> Build {
  claim result.date == @date and result.total == @total
  claim own_samples_in(result.counts)
    == @counts.sum(count => if is_folded.get(count.node) == true { 0 } else { count.own })
  claim result.folded_below == threshold
  claim every count in @counts { count.node < is_folded.size }
  claim every from: Tree, to: Tree {
    if every id, new_id in new_ids {
      to.stack(new_id) == from.stack(from.survivor(is_folded, id))
    } {
      is_folded_into_parents(from, @counts, is_folded, to, result.counts)
    }
  }

  counts = @counts.map(count => {
    node = new_ids[count.node]
    if is_folded[count.node] {
      Count { node, own: 0, folded: count.own + count.folded }
    } else {
      Count { ..count, node }
    }
  })

  Build { ..self, counts: combined(counts), folded_below: threshold, figures: none }
}

// Sorts the counts by node, and adds up those of the same node.
fn combined(take counts: List<Count>) -> List<Count> {
  claim samples_in(result) == samples_in(old counts)
  claim own_samples_in(result) == own_samples_in(old counts)
  claim every tree: Tree { reads_same(tree, result, tree, old counts) }

  counts.sort_by_int(count => count.node)
  var sums = List<Count>()
  for index, count in counts {
    invariant every tree: Tree, query: Query {
      own_matching(tree, sums, query) == own_matching(tree, counts[..index], query)
    }

    invariant every tree: Tree, query: Query {
      folded_matching(tree, sums, query) == folded_matching(tree, counts[..index], query)
    }

    if sums.last()?.node == count.node {
      edit sum = sums[sums.size - 1]
      sum.own += count.own
      sum.folded += count.folded
    } else {
      sums.push(count)
    }
  }

  sums
}
