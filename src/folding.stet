// Folds a segment's insignificant branches into their parents.
import ./bounds { Stored, empty_branch_has_all, parent_holds_branch }
import ./build { Build, folded_into, is_folded_into_parents, own_left, own_samples_in }
import ./keeping { figures_after, significant_functions }
import ./segment { Segment }
import ./significance { insignificant_branches, is_below_in_every_build, weight }
import ./stacks { Query, Stack }
import ./threshold { Threshold }
import ./tree { Tree, branch_is_prefix, root }

part proofs/folding

// Whether a build can take part in a fold at this threshold. After a fold at a higher one, a branch
// that seems to be absent from the build may really be above this one, so nothing can be judged.
pub fn can_judge(folded_below: Threshold?, threshold: Threshold) -> Bool {
  if folded_below is some(earlier) { earlier <= threshold } else { true }
}

pub fn fold(segment: Segment, threshold: Threshold) -> Segment {
  require segment.builds.all(build => can_judge(build.folded_below, threshold))
  proved require segment.tree.shares_stacks()

  // Every build stays, with its total.
  claim result.builds.size == segment.builds.size
  claim every index, build in segment.builds {
    result.builds[index].date == build.date and result.builds[index].total == build.total
  }

  // The samples that get folded are just those in branches below the threshold in every build.
  claim every index, build in segment.builds {
    own_samples_in(result.builds[index].counts) == significant_samples(segment, threshold, build)
  }

  // They go to the parents of those branches, and every other sample stays at its stack.
  claim every index, build in segment.builds {
    is_folded_into_parents(
      segment.tree,
      build.counts,
      small_branches(segment, threshold),
      result.tree,
      result.builds[index].counts,
    )
  }

  // A count that was within a query's bounds still is, even if the build had been folded before.
  claim every index, build in segment.builds {
    Stored { tree: result.tree, build: result.builds[index] }.covers(Stored {
      tree: segment.tree,
      build,
    })
  }

  is_folded = insignificant_branches(segment, threshold)
  prove is_folded == small_branches(segment, threshold)
  kept = significant_functions(segment, threshold)
  kept_names = kept.map(name => segment.tree.names[name])
  (tree, new_ids) = segment.tree.pruned(is_folded, kept_names)
  new_names = tree.name_ids(kept_names)
  builds = segment.builds.map(build => {
    after = build.folded(threshold, is_folded, new_ids)
    figures = figures_after(segment.tree, build, kept, new_names, after.folded_samples(), threshold)
    after.with_figures(figures)
  })

  prove every index, build in segment.builds {
    Stored { tree, build: builds[index] }.covers(Stored { tree: segment.tree, build })
  } by {
    fold_covers(segment, threshold, index, is_folded, Stored { tree, build: builds[index] })
  }

  Segment { tree, builds }
}

spec fn small_branches(segment: Segment, threshold: Threshold) -> [Bool] {
  range_list(0, segment.tree.nodes.size).map(id => is_below_in_every_build(segment, threshold, id))
}

// A build's unfolded samples, less those in branches that are below the threshold in every build.
spec fn significant_samples(segment: Segment, threshold: Threshold, build: Build) -> Int {
  build.counts.sum(count => {
    is_node = count.node < segment.tree.nodes.size
    if is_node and is_below_in_every_build(segment, threshold, count.node) { 0 } else { count.own }
  })
}
