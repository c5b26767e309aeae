// Why a fold only widens a build's bounds. It takes whole branches, so a stack that stays has lost
// nothing, and one that goes is wholly in one ancestor's folded samples, and is below the limit.
part of folding

// The branches that a fold removes.
spec data Cut { tree: Tree, is_folded: List<Bool> }

spec fn Cut.is_valid(self) -> Bool {
  @tree.shares_stacks() and @tree.marks_whole_branches(@is_folded) and not @is_folded[root]
}

spec fn Cut.marks(self, stack: Stack) -> Bool {
  any id in 0..@is_folded.size { @is_folded[id] and @tree.stack(id) == stack }
}

// This also applies to a stack that isn't in the tree.
spec fn Cut.takes(self, stack: Stack) -> Bool {
  stack is :call(outer, _) and (@marks(stack) or @takes(outer))
}

// The part of the stack that's left.
spec fn Cut.kept(self, stack: Stack) -> Stack {
  if stack is :call(outer, _) and @takes(stack) { @kept(outer) } else { stack }
}

spec fn Cut.leads(self, before: Stored, after: Stored) -> Bool {
  opaque

  @is_valid()
    and identical(@tree, before.tree)
    and before.limit() <= after.limit()
    and is_folded_into_parents(
      @tree, before.build.counts, @is_folded, after.tree, after.build.counts,
    )
    and every count in before.build.counts { count.node < @tree.nodes.size }
    and every id, is_small in @is_folded {
      if is_small { before.samples(:branch(@tree.stack(id))) <= after.limit() }
    }
}

proof fn takes_marked_nodes(cut: Cut, id: Int) {
  require cut.is_valid(), 0 <= id < cut.tree.nodes.size
  decreases id
  claim cut.takes(cut.tree.stack(id)) == cut.is_folded[id]
  claim cut.kept(cut.tree.stack(id)) == cut.tree.stack(cut.tree.survivor(cut.is_folded, id))

  if id > 0 { takes_marked_nodes(cut, cut.tree.nodes[id].parent) }
}

proof fn kept_is_prefix(cut: Cut, stack: Stack, query: Query) {
  require query is not :stack(_)
  claim if query.matches(cut.kept(stack)) { query.matches(stack) }

  if stack is :call(outer, _) { kept_is_prefix(cut, outer, query) }
}

proof fn branch_stays_or_goes(cut: Cut, stack: Stack, branch: Stack) {
  claim cut.kept(stack).starts_with(branch) == (stack.starts_with(branch) and not cut.takes(branch))
  claim if stack.starts_with(branch) and cut.takes(branch) {
    cut.takes(stack) and cut.kept(stack) == cut.kept(branch)
  }

  if stack is :call(outer, _) { branch_stays_or_goes(cut, outer, branch) }
}

// How many of a count's samples match after the fold, as unfolded samples and as folded ones.
spec fn Cut.own_part(self, count: build.Count, query: Query) -> Int {
  stack = @tree.stack(count.node)
  if not @takes(stack) and query.matches(stack) { count.own } else { 0 }
}

spec fn Cut.folded_part(self, count: build.Count, query: Query) -> Int {
  stack = @tree.stack(count.node)
  if not query.matches(@kept(stack)) { return 0 }
  count.folded + if @takes(stack) { count.own } else { 0 }
}

// What a fold does to the counts, in terms of stacks alone.
proof fn counts_after(cut: Cut, before: Stored, after: Stored, query: Query) {
  require cut.leads(before, after)
  claim identical(cut.tree, before.tree)
  claim after.own(query) == before.build.counts.sum(count => cut.own_part(count, query))
  claim after.folded(query) == before.build.counts.sum(count => cut.folded_part(count, query))

  prove every count in before.build.counts {
    cut.takes(cut.tree.stack(count.node)) == cut.is_folded[count.node]
      and cut.kept(cut.tree.stack(count.node))
        == cut.tree.stack(cut.tree.survivor(cut.is_folded, count.node))
  } by {
    takes_marked_nodes(cut, count.node)
  }

  prove after.own(query) == own_left(cut.tree, before.build.counts, cut.is_folded, query)
}

proof fn widens_for_calls(cut: Cut, before: Stored, after: Stored, query: Query) {
  require cut.leads(before, after), query is not :stack(_)
  claim after.samples(query) <= before.samples(query)
  claim before.own(query) + before.all_folded() <= after.own(query) + after.all_folded()

  counts_after(cut, before, after, query)
  counts_after(cut, before, after, :branch(:empty))
  empty_branch_has_all(after)
  prove every stack: Stack { stack.starts_with(:empty) } by { stacks.starts_with_empty(stack) }
  prove every stack: Stack {
    if query.matches(cut.kept(stack)) { query.matches(stack) }
  } by {
    kept_is_prefix(cut, stack, query)
  }
}

proof fn branch_that_stays(cut: Cut, before: Stored, after: Stored, branch: Stack) {
  require cut.leads(before, after), not cut.takes(branch)
  claim after.own(:stack(branch)) == before.own(:stack(branch)) by {
    counts_after(cut, before, after, :stack(branch))
  }

  claim after.folded(:stack(branch)) >= before.folded(:stack(branch)) by {
    counts_after(cut, before, after, :stack(branch))
    sum_le(
      before.build.counts,
      count => if Query.stack(branch).matches(before.tree.stack(count.node)) {
        count.folded
      } else {
        0
      },
      count => cut.folded_part(count, :stack(branch)),
    )
  }

  claim after.samples(:branch(branch)) == before.samples(:branch(branch)) by {
    counts_after(cut, before, after, :branch(branch))
    prove every stack: Stack {
      cut.kept(stack).starts_with(branch) == stack.starts_with(branch)
    } by {
      branch_stays_or_goes(cut, stack, branch)
    }
  }
}

proof fn branch_that_goes(cut: Cut, before: Stored, after: Stored, branch: Stack) {
  require cut.leads(before, after), cut.takes(branch)
  claim after.samples(:branch(branch)) == 0

  counts_after(cut, before, after, :branch(branch))
  prove every stack: Stack { not cut.kept(stack).starts_with(branch) } by {
    branch_stays_or_goes(cut, stack, branch)
  }

  prove every stack: Stack {
    if stack.starts_with(branch) { cut.takes(stack) }
  } by {
    branch_stays_or_goes(cut, stack, branch)
  }
}

proof fn parent_gains_branch(cut: Cut, before: Stored, after: Stored, branch: Stack, outer: Stack) {
  require cut.leads(before, after), branch is :call(caller, _) and caller == outer
  require cut.takes(branch), not cut.takes(outer)
  claim after.folded(:stack(outer)) >= before.samples(:branch(branch))

  counts_after(cut, before, after, :stack(outer))
  prove every stack: Stack {
    if stack.starts_with(branch) { cut.takes(stack) and cut.kept(stack) == outer }
  } by {
    branch_stays_or_goes(cut, stack, branch)
  }

  sum_le(
    before.build.counts,
    count => if before.tree.stack(count.node).starts_with(branch) {
      count.own + count.folded
    } else {
      0
    },
    count => cut.folded_part(count, :stack(outer)),
  )
}

proof fn hides_what_it_took(cut: Cut, before: Stored, after: Stored, stack: Stack) {
  require cut.leads(before, after)
  claim after.hidden_at(stack)
    >= before.hidden_at(stack) + if cut.takes(stack) { before.samples(:branch(stack)) } else { 0 }

  if stack is :call(outer, _) {
    hides_what_it_took(cut, before, after, outer)
    if not cut.takes(stack) {
      branch_that_stays(cut, before, after, stack)
      branch_that_stays(cut, before, after, outer)
    } else if cut.takes(outer) {
      branch_that_goes(cut, before, after, stack)
      parent_holds_branch(before, stack, outer)
    } else {
      branch_that_stays(cut, before, after, outer)
      parent_gains_branch(cut, before, after, stack, outer)

      // This is a whole branch that the fold chose, so it's below the threshold.
      prove before.samples(:branch(stack)) <= after.limit()
    }
  }
}

proof fn widens(cut: Cut, before: Stored, after: Stored, query: Query) {
  require cut.leads(before, after)
  claim after.seen_by_stacks(query) <= before.seen_by_stacks(query)
    and before.most_by_stacks(query) <= after.most_by_stacks(query)

  if query is :stack(stack) {
    hides_what_it_took(cut, before, after, stack)
    prove after.own(query) <= before.own(query) by { counts_after(cut, before, after, query) }
    prove before.own(query) <= before.own(:branch(stack))
    if not cut.takes(stack) { branch_that_stays(cut, before, after, stack) }
  } else {
    widens_for_calls(cut, before, after, query)
  }
}

proof fn weight_is_samples(stored: Stored, id: Int) {
  require stored.tree.shares_stacks(), 0 <= id < stored.tree.nodes.size
  require every count in stored.build.counts { count.node < stored.tree.nodes.size }
  claim weight(stored.tree, stored.build.counts, id)
    == stored.samples(:branch(stored.tree.stack(id)))

  prove every count in stored.build.counts {
    tree.is_within(stored.tree.nodes, count.node, id)
      == stored.tree.stack(count.node).starts_with(stored.tree.stack(id))
  } by {
    branch_is_prefix(stored.tree, count.node, id)
  }
}

proof fn fold_covers(
  segment: Segment,
  threshold: Threshold,
  index: Int,
  is_folded: [Bool],
  after: Stored,
) {
  require 0 <= index < segment.builds.size,
    segment.tree.shares_stacks(),
    segment.tree.marks_whole_branches(is_folded)
  require every id, is_small in is_folded {
    is_small == is_below_in_every_build(segment, threshold, id)
  }

  spec given = segment.builds[index]

  require every count in given.counts { count.node < is_folded.size }
  require can_judge(given.folded_below, threshold),
    after.build.folded_below == threshold,
    after.build.total == given.total
  require is_folded_into_parents(
    segment.tree, given.counts, is_folded, after.tree, after.build.counts,
  )

  claim after.covers(Stored { tree: segment.tree, build: given })
  claim after.covers_overlaps(Stored { tree: segment.tree, build: given })

  before = Stored { tree: segment.tree, build: given }
  cut = Cut { tree: segment.tree, is_folded }
  prove every id, is_small in is_folded {
    if is_small {
      before.samples(:branch(segment.tree.stack(id))) <= after.limit()
    }
  } by {
    weight_is_samples(before, id)
  }

  prove not is_folded[root] by { empty_branch_has_all(before) }
  prove every query: Query {
    after.seen_by_stacks(query) <= before.seen_by_stacks(query)
      and before.most_by_stacks(query) <= after.most_by_stacks(query)
  } by {
    widens(cut, before, after, query)
  }

  keeps_overlaps(cut, before, after)
}
