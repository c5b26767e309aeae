// Decides which branches of a segment's tree are heavy enough to keep.
import ./build { Count, Samples }
import ./segment { Segment }
import ./threshold { Threshold, is_below }
import ./tree { Tree, is_within }

part proofs/significance

// A branch's weight is all the samples in it, including those that were folded earlier.
pub spec fn weight(tree: Tree, counts: [Count], branch: Int) -> Int {
  counts.sum(count => if is_within(tree.nodes, count.node, branch) {
    count.own + count.folded
  } else {
    0
  })
}

pub spec fn is_below_in_every_build(segment: Segment, threshold: Threshold, branch: Int) -> Bool {
  every build in segment.builds {
    is_below(weight(segment.tree, build.counts, branch), threshold, build.total)
  }
}

// Says for each node whether its branch is below the threshold in every build.
pub fn insignificant_branches(segment: Segment, threshold: Threshold) -> List<Bool> {
  claim result.size == segment.tree.nodes.size
  claim every id in 0..result.size {
    result[id] == is_below_in_every_build(segment, threshold, id)
  }

  claim segment.tree.marks_whole_branches(result)

  prove every id in 1..segment.tree.nodes.size {
    every build in segment.builds {
      weight(segment.tree, build.counts, id)
        <= weight(segment.tree, build.counts, segment.tree.nodes[id].parent)
    }
  } by {
    parent_is_no_lighter(segment.tree, build.counts, id)
  }

  var is_small = List.filled(segment.tree.size(), true)
  for build in segment.builds {
    limit = threshold.most_below(build.total)
    weights = branch_weights(segment.tree, build.counts)
    is_small = List.filled_by(weights.size, id => is_small[id] and weights[id] <= limit)
  }

  is_small
}

// Returns every branch's weight. Children come after their parents, so one backward pass is enough.
//
// This is the same pass as `tree.branch_sums`, kept apart for speed. That one needs i128s for sums
// over many builds, while one build's samples fit in an Int, and a fold makes this pass over the
// whole tree for every build. Calling that one made folding a year take about a fifth longer.
fn branch_weights(tree: Tree, counts: [Count]) -> List<Samples> {
  claim result.size == tree.nodes.size
  claim every id in 0..result.size { result[id] == weight(tree, counts, id) }

  var weights = List<Samples>.filled(tree.size(), 0)
  for count in counts { weights[count.node] += count.own + count.folded }

  for child in reverse 1..tree.size() {
    // The nodes that haven't been passed are still gathering.
    invariant every id in 0..child { weights[id] == gathered(tree, counts, child, id) }

    // The rest have their final weights.
    invariant every id in child..weights.size { weights[id] == weight(tree, counts, id) }

    proof has_gathered_its_branch(tree, counts, child)
    prove every id in 0..child {
      gathered(tree, counts, child, id)
        == gathered(tree, counts, child + 1, id)
          + if id == tree.nodes[child].parent {
            gathered(tree, counts, child + 1, child)
          } else {
            0
          }
    } by {
      passes_to_parent(tree, counts, child, id)
    }

    weights[tree.parent(child)] += weights[child]
  }

  weights
}
