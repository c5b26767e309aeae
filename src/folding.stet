// Folds a segment's insignificant branches into their parents.
import ./bounds { Stored, empty_branch_has_all, parent_holds_branch }
import ./build { Build, folded_into, is_folded_into_parents, own_left, own_samples_in }
import ./keeping {
  figures_after, is_among, is_renamed, lists, reaches_in_any, significant_functions,
}
import ./segment { Segment }
import ./significance { insignificant_branches, is_below_in_every_build, weight }
import ./stacks { Query, Stack, any_of_matches }
import ./threshold { Threshold, is_below }
import ./tree { Tree, branch_is_prefix, is_within, look_up_names, root }

part proofs/figures, proofs/folding, proofs/overlaps

// Whether a build can take part in a fold at this threshold. After a fold at a higher one, a branch
// that seems to be absent from the build may really be above this one, so nothing can be judged.
pub fn can_judge(folded_below: Threshold?, threshold: Threshold) -> Bool {
  if folded_below is some(earlier) { earlier <= threshold } else { true }
}

pub fn fold(segment: Segment, threshold: Threshold) -> Segment {
  require segment.builds.all(build => can_judge(build.folded_below, threshold))
  proved require segment.tree.shares_stacks() and segment.tree.names.all_distinct(name => name)

  // Every build stays, with its total.
  claim result.builds.size == segment.builds.size
  claim every index, build in segment.builds {
    result.builds[index].date == build.date and result.builds[index].total == build.total
  }

  claim every build in result.builds { build.folded_below == threshold }

  // The samples that get folded are just those in branches below the threshold in every build.
  claim every index, build in segment.builds {
    own_samples_in(result.builds[index].counts) == significant_samples(segment, threshold, build)
  }

  // They go to the parents of those branches, and every other sample stays at its stack.
  claim every index, build in segment.builds {
    is_folded_into_parents(
      segment.tree,
      build.counts,
      small_branches(segment, threshold),
      result.tree,
      result.builds[index].counts,
    )
  }

  // A count that was within a query's bounds still is, even if the build had been folded before.
  claim every index, build in segment.builds {
    Stored { tree: result.tree, build: result.builds[index] }.covers(Stored {
      tree: segment.tree,
      build,
    })
  }

  // No names come to look as if they shared a sample, or didn't, when that wasn't so.
  claim every index in 0..segment.builds.size {
    stored_at(result, index).covers_overlaps(stored_at(segment, index))
  }

  // Each function's figures are as they were, or else it's below the threshold in every build.
  claim every index in 0..segment.builds.size {
    every function: Text {
      is_judged(segment, threshold, stored_at(segment, index), stored_at(result, index), function)
    }
  }

  // A function's true count is still within its figures, and the next fold can rely on them too.
  // One that isn't kept has a count of 0 because none of its stacks is left.
  claim if is_all_tight(segment) {
    every index in 0..segment.builds.size {
      stored_at(result, index).is_tight()
        and stored_at(result, index).covers_figures(stored_at(segment, index))
    }
  }

  is_folded = insignificant_branches(segment, threshold)
  prove is_folded == small_branches(segment, threshold)
  kept = significant_functions(segment, threshold)
  kept_names = kept.map(name => segment.tree.names[name])
  (tree, new_ids) = segment.tree.pruned(is_folded, kept_names)
  new_names = look_up_names(tree.name_index(), kept_names)
  prove is_renamed(segment.tree, kept, tree, new_names)
  builds = segment.builds.map(build => {
    after = build.folded(threshold, is_folded, new_ids)
    figures = figures_after(segment.tree, build, kept, new_names, after.folded_samples(), threshold)
    after.with_figures(figures)
  })

  prove every index, build in segment.builds {
    Stored { tree, build: builds[index] }.covers(Stored { tree: segment.tree, build })
  } by {
    fold_covers(segment, threshold, index, is_folded, Stored { tree, build: builds[index] })
  }

  prove every index in 0..segment.builds.size {
    Stored { tree, build: builds[index] }.covers_overlaps(stored_at(segment, index))
  } by {
    fold_covers(segment, threshold, index, is_folded, Stored { tree, build: builds[index] })
  }

  prove every function: Text {
    is_among(segment.tree, kept, function)
      == reaches_in_any(segment.tree, segment.builds, threshold, function)
  } by {
    kept_are_significant(segment, threshold, kept, function)
  }

  prove every index in 0..segment.builds.size {
    every function: Text {
      is_judged(
        segment,
        threshold,
        stored_at(segment, index),
        Stored { tree, build: builds[index] },
        function,
      )
    }
  }

  prove every index in 0..segment.builds.size {
    if is_all_tight(segment) {
      Stored { tree, build: builds[index] }.is_tight()
        and Stored { tree, build: builds[index] }.covers_figures(stored_at(segment, index))
    }
  } by {
    if is_all_tight(segment) {
      fold_covers_figures(segment, threshold, index, Stored { tree, build: builds[index] })
    }
  }

  Segment { tree, builds }
}

spec fn stored_at(segment: Segment, index: Int) -> Stored {
  require 0 <= index < segment.builds.size

  Stored { tree: segment.tree, build: segment.builds[index] }
}

spec fn is_all_tight(segment: Segment) -> Bool {
  every build in segment.builds { Stored { tree: segment.tree, build }.is_tight() }
}

// The two rules for a function's figures, in one of the segment's builds.
spec fn is_judged(
  segment: Segment,
  threshold: Threshold,
  before: Stored,
  after: Stored,
  function: Text,
) -> Bool {
  if after.gets_cap() != before.gets_cap() { return false }
  if reaches_in_any(segment.tree, segment.builds, threshold, function) {
    after.seen_by_figures(function) == before.seen_by_figures(function)
      and after.hidden_by_figures(function) == before.hidden_by_figures(function)
  } else {
    after.seen_by_figures(function) == 0
      and after.hidden_by_figures(function)
        == if before.gets_cap() {
          min(after.all_folded(), after.limit())
        } else {
          after.all_folded()
        }
  }
}

spec fn small_branches(segment: Segment, threshold: Threshold) -> [Bool] {
  range_list(0, segment.tree.nodes.size).map(id => is_below_in_every_build(segment, threshold, id))
}

// A build's unfolded samples, less those in branches that are below the threshold in every build.
spec fn significant_samples(segment: Segment, threshold: Threshold, build: Build) -> Int {
  build.counts.sum(count => {
    is_node = count.node < segment.tree.nodes.size
    if is_node and is_below_in_every_build(segment, threshold, count.node) { 0 } else { count.own }
  })
}
