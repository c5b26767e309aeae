// Why a function's true count stays within its figures. One that's kept has the figures that it
// had. Any other was below the threshold, and so were all of its branches, which are now folded
// samples.
part of folding

// A name that isn't in the tree has no samples, so it can't reach the threshold.
proof fn kept_are_significant(
  segment: Segment,
  threshold: Threshold,
  kept: [tree.NameId],
  function: Text,
) {
  require every name, text in segment.tree.names {
    kept.has(name) == reaches_in_any(segment.tree, segment.builds, threshold, text)
  }

  claim is_among(segment.tree, kept, function)
    == reaches_in_any(segment.tree, segment.builds, threshold, function)

  if not segment.tree.names.has(function) {
    prove every build in segment.builds {
      Stored { tree: segment.tree, build }.seen_by_figures(function) == 0
    } by {
      unknown_has_no_samples(Stored { tree: segment.tree, build }, function)
    }
  }
}

proof fn unknown_has_no_samples(stored: Stored, function: Text) {
  require not stored.tree.names.has(function)
  claim stored.seen_by_figures(function) == 0

  prove every count in stored.build.counts {
    not Query.function(function).matches(stored.tree.stack(count.node))
  } by {
    unknown_is_in_no_stack(stored.tree, count.node, function)
  }
}

proof fn unknown_is_in_no_stack(tree: Tree, id: Int, function: Text) {
  require not tree.names.has(function)
  decreases id
  claim not Query.function(function).matches(tree.stack(id))

  if 0 < id < tree.nodes.size {
    unknown_is_in_no_stack(tree, tree.nodes[id].parent, function)
  }
}

proof fn descendant_has_function(tree: Tree, id: Int, branch: Int, function: Text) {
  require Query.function(function).matches(tree.stack(branch))
  decreases id
  claim if is_within(tree.nodes, id, branch) { Query.function(function).matches(tree.stack(id)) }

  if 0 < id < tree.nodes.size {
    descendant_has_function(tree, tree.nodes[id].parent, branch, function)
  }
}

proof fn function_outweighs_branch(stored: Stored, branch: Int, function: Text) {
  require Query.function(function).matches(stored.tree.stack(branch))
  claim weight(stored.tree, stored.build.counts, branch) <= stored.samples(:function(function))

  prove every count in stored.build.counts {
    if is_within(stored.tree.nodes, count.node, branch) {
      Query.function(function).matches(stored.tree.stack(count.node))
    }
  } by {
    descendant_has_function(stored.tree, count.node, branch, function)
  }
}

proof fn small_function_is_in_no_survivor(
  segment: Segment,
  threshold: Threshold,
  id: Int,
  function: Text,
) {
  require is_all_tight(segment),
    not reaches_in_any(segment.tree, segment.builds, threshold, function)
  decreases id
  claim not Query.function(function)
    .matches(segment.tree.stack(segment.tree.survivor(small_branches(segment, threshold), id)))

  if 0 < id < segment.tree.nodes.size {
    small_function_is_in_no_survivor(segment, threshold, segment.tree.nodes[id].parent, function)
    if Query.function(function).matches(segment.tree.stack(id)) {
      prove every build in segment.builds {
        is_below(weight(segment.tree, build.counts, id), threshold, build.total)
      } by {
        function_outweighs_branch(Stored { tree: segment.tree, build }, id, function)
      }
    }
  }
}

proof fn small_function_is_all_folded(
  segment: Segment,
  threshold: Threshold,
  build: Build,
  after: Stored,
  function: Text,
) {
  require is_all_tight(segment),
    not reaches_in_any(segment.tree, segment.builds, threshold, function)

  spec is_folded = small_branches(segment, threshold)

  require is_folded_into_parents(
    segment.tree, build.counts, is_folded, after.tree, after.build.counts,
  )

  claim after.own(:function(function)) == 0 and after.folded(:function(function)) == 0

  prove every count in build.counts {
    not Query.function(function)
      .matches(segment.tree.stack(segment.tree.survivor(is_folded, count.node)))
  } by {
    small_function_is_in_no_survivor(segment, threshold, count.node, function)
  }
}

proof fn fold_covers_figures(segment: Segment, threshold: Threshold, index: Int, after: Stored) {
  require 0 <= index < segment.builds.size, is_all_tight(segment)

  spec before = stored_at(segment, index)

  require can_judge(before.build.folded_below, threshold),
    after.build.folded_below == threshold,
    after.build.total == before.build.total
  require is_folded_into_parents(
    segment.tree,
    before.build.counts,
    small_branches(segment, threshold),
    after.tree,
    after.build.counts,
  )

  require after.covers(before),
    every function: Text { is_judged(segment, threshold, before, after, function) }

  claim after.is_tight() and after.covers_figures(before)

  prove before.limit() <= after.limit()
  prove every function: Text {
    after.is_tight_for(function)
      and after.seen_by_figures(function) <= before.seen_by_figures(function)
      and before.most_by_figures(function) <= after.most_by_figures(function)
  } by {
    if not reaches_in_any(segment.tree, segment.builds, threshold, function) {
      small_function_is_all_folded(segment, threshold, before.build, after, function)
    }
  }
}
