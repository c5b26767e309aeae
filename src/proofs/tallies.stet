// Why a StackAdder's tallies are the sums of its builds' counts, stack by stack.
part of profile

spec fn stacks_of(tree: Tree) -> [Stack] {
  claim result.size == tree.nodes.size
    and every id in 0..tree.nodes.size { result[id] == tree.stack(id) }

  range_list(0, tree.nodes.size).map(id => tree.stack(id))
}

spec fn ruled_out(stored: Stored, stack: Stack) -> Int {
  if stack is :call(outer, _) and stored.samples(:branch(stack)) > 0 {
    stored.hideable(outer)
  } else {
    0
  }
}

spec fn Tally.is_for(self, builds: [Stored], stack: Stack) -> Bool {
  opaque

  @own == builds.sum(stored => stored.own(:stack(stack)))
    and @folded == builds.sum(stored => stored.folded(:stack(stack)))
    and @hideable == builds.sum(stored => stored.hideable(stack))
    and @ruled_out == builds.sum(stored => ruled_out(stored, stack))
}

// Every branch that has samples in the build is among the stacks.
spec fn lists_branches(stacks: [Stack], stored: Stored) -> Bool {
  every stack: Stack { stacks.has(stack) or stored.samples(:branch(stack)) == 0 }
}

spec fn is_tallied(stacks: [Stack], tallies: [Tally], builds: [Stored]) -> Bool {
  tallies.size == stacks.size
    and stacks.all_distinct(stack => stack)
    and every id, tally in tallies { tally.is_for(builds, stacks[id]) }
    and every stored in builds { lists_branches(stacks, stored) }
}

spec fn Tally.exceeds(
  self,
  earlier: Tally,
  own: Int,
  folded: Int,
  hideable: Int,
  excluded: Int,
) -> Bool {
  @own == earlier.own + own
    and @folded == earlier.folded + folded
    and @hideable == earlier.hideable + hideable
    and @ruled_out == earlier.ruled_out + excluded
}

spec fn Tally.adds(self, earlier: Tally, stored: Stored, stack: Stack) -> Bool {
  @exceeds(
    earlier,
    stored.own(:stack(stack)),
    stored.folded(:stack(stack)),
    stored.hideable(stack),
    ruled_out(stored, stack),
  )
}

spec fn own_at(ids: [NodeId], counts: [Count], id: Int) -> Int {
  counts.sum(count => if ids.get(count.node) == id { count.own } else { 0 })
}

spec fn folded_at(ids: [NodeId], counts: [Count], id: Int) -> Int {
  counts.sum(count => if ids.get(count.node) == id { count.folded } else { 0 })
}

spec fn capped(folded: Map<NodeId, Samples>, id: NodeId, limit: Int) -> Int {
  min(folded.get(id) else 0, limit)
}

spec fn is_present(builder: Builder, ids: [NodeId], counts: [Count], id: Int) -> Bool {
  require 0 <= id < builder.stacks.size

  any count in counts {
    count.own + count.folded > 0
      and count.node < ids.size
      and ids[count.node] < builder.stacks.size
      and builder.stacks[ids[count.node]].starts_with(builder.stacks[id])
  }
}

// The first tallies are at their new ids, and the other places are empty.
spec fn are_moved(tallies: [Tally], new_ids: [NodeId], placed: [Tally]) -> Bool {
  new_ids.size <= tallies.size
    and every id, new_id in new_ids { new_id < placed.size and placed[new_id] == tallies[id] }
    and every at, tally in placed {
      tally == Tally {} or any new_id in new_ids { new_id == at }
    }
}

proof fn counts_by_id(builder: Builder, ids: [NodeId], stored: Stored, id: Int) {
  require builder.holds(stored.tree, ids), 0 <= id < builder.stacks.size
  require every count in stored.build.counts { count.node < ids.size }
  claim own_at(ids, stored.build.counts, id) == stored.own(:stack(builder.stacks[id]))
  claim folded_at(ids, stored.build.counts, id) == stored.folded(:stack(builder.stacks[id]))
  claim is_present(builder, ids, stored.build.counts, id)
    == (stored.samples(:branch(builder.stacks[id])) > 0)

  prove every count in stored.build.counts {
    (ids.get(count.node) == id)
      == Query.stack(builder.stacks[id]).matches(stored.tree.stack(count.node))
  }
}

proof fn builder_lists_branch(builder: Builder, ids: [NodeId], stored: Stored, branch: Stack) {
  require builder.holds(stored.tree, ids),
    every count in stored.build.counts { count.node < ids.size }
  claim builder.stacks.has(branch) or stored.samples(:branch(branch)) == 0

  if stored.build.counts.first_where(count => stored.tree.stack(count.node).starts_with(branch))
      is some(inside) {
    has_every_prefix(builder, ids[inside.node], branch)
  }
}

proof fn adding_keeps_tallies(
  builder: Builder,
  ids: [NodeId],
  earlier: [Tally],
  builds: [Stored],
  stored: Stored,
  later: [Tally],
) {
  require builder.holds(stored.tree, ids),
    every count in stored.build.counts { count.node < ids.size }
  require is_tallied(builder.stacks, earlier, builds), later.size == earlier.size
  require every id, tally in later { tally.adds(earlier[id], stored, builder.stacks[id]) }
  claim is_tallied(builder.stacks, later, builds + [stored])

  prove every stack: Stack {
    builder.stacks.has(stack) or stored.samples(:branch(stack)) == 0
  } by {
    builder_lists_branch(builder, ids, stored, stack)
  }
}

proof fn stack_is_in_its_branch(stored: Stored, stack: Stack) {
  claim stored.own(:stack(stack)) <= stored.own(:branch(stack))
  claim stored.folded(:stack(stack)) <= stored.folded(:branch(stack))
}

proof fn new_stack_is_empty(stacks: [Stack], builds: [Stored], stack: Stack) {
  require not stacks.has(stack), every stored in builds { lists_branches(stacks, stored) }
  claim Tally {}.is_for(builds, stack)

  prove every stored in builds {
    stored.own(:stack(stack)) == 0
      and stored.folded(:stack(stack)) == 0
      and stored.hideable(stack) == 0
      and ruled_out(stored, stack) == 0
  } by {
    stack_is_in_its_branch(stored, stack)
  }
}

proof fn growing_keeps_tallies(
  stacks: [Stack],
  tallies: [Tally],
  builds: [Stored],
  more_stacks: [Stack],
  grown: [Tally],
) {
  require is_tallied(stacks, tallies, builds), more_stacks.all_distinct(stack => stack)
  require stacks.size <= more_stacks.size, grown.size == more_stacks.size
  require every id in 0..stacks.size { more_stacks[id] == stacks[id] and grown[id] == tallies[id] }
  require every id in stacks.size..grown.size { grown[id] == Tally {} }
  claim is_tallied(more_stacks, grown, builds)

  prove every id in stacks.size..grown.size { grown[id].is_for(builds, more_stacks[id]) } by {
    new_stack_is_empty(stacks, builds, more_stacks[id])
  }
}

proof fn moving_keeps_tallies(
  stacks: [Stack],
  tallies: [Tally],
  builds: [Stored],
  new_ids: [NodeId],
  tree: Tree,
  placed: [Tally],
) {
  require is_tallied(stacks, tallies, builds), tree.shares_stacks()
  require new_ids.size == stacks.size,
    placed.size == tree.nodes.size,
    are_moved(tallies, new_ids, placed)
  require every id, new_id in new_ids { tree.stack(new_id) == stacks[id] }
  claim is_tallied(stacks_of(tree), placed, builds)

  prove every id, tally in placed { tally.is_for(builds, tree.stack(id)) } by {
    if not stacks.has(tree.stack(id)) { new_stack_is_empty(stacks, builds, tree.stack(id)) }
  }
}

// The remaining lemmas are the same for both kinds of samples.
spec type Kind = own | folded

spec fn Kind.in_count(self, count: Count) -> Int {
  if self is :own { count.own } else { count.folded }
}

spec fn Kind.in_tally(self, tally: Tally) -> Int {
  if self is :own { tally.own } else { tally.folded }
}

spec fn Kind.in_build(self, stored: Stored, query: Query) -> Int {
  claim result == if self is :own { stored.own(query) } else { stored.folded(query) }

  stored.build.counts.sum(count => if query.matches(stored.tree.stack(count.node)) {
    @in_count(count)
  } else {
    0
  })
}

spec fn Kind.among(self, stored: Stored, query: Query, stacks: [Stack]) -> Int {
  stored.build.counts.sum(count => {
    stack = stored.tree.stack(count.node)
    if stacks.has(stack) and query.matches(stack) { @in_count(count) } else { 0 }
  })
}

// The matching samples in the tallies before `end`.
spec fn Kind.in_tallies(self, stacks: [Stack], tallies: [Tally], query: Query, end: Int) -> Int {
  range_list(0, end)
    .sum(id => if 0 <= id < stacks.size and id < tallies.size and query.matches(stacks[id]) {
      @in_tally(tallies[id])
    } else {
      0
    })
}

proof fn one_more_stack(kind: Kind, stored: Stored, query: Query, stacks: [Stack], id: Int) {
  require 0 <= id < stacks.size, stacks.all_distinct(stack => stack)
  claim kind.among(stored, query, stacks[..id + 1])
    == kind.among(stored, query, stacks[..id])
      + if query.matches(stacks[id]) { kind.in_build(stored, :stack(stacks[id])) } else { 0 }
}

proof fn first_tallies_add_up(
  kind: Kind,
  stacks: [Stack],
  tallies: [Tally],
  builds: [Stored],
  query: Query,
  end: Int,
) {
  require is_tallied(stacks, tallies, builds), 0 <= end <= stacks.size
  decreases end
  claim kind.in_tallies(stacks, tallies, query, end)
    == builds.sum(stored => kind.among(stored, query, stacks[..end]))

  if end > 0 {
    id = end - 1
    first_tallies_add_up(kind, stacks, tallies, builds, query, id)
    prove kind.in_tally(tallies[id])
      == builds.sum(stored => kind.in_build(stored, :stack(stacks[id])))

    one_more_stack_in_builds(kind, builds, query, stacks, id)
  }
}

proof fn one_more_stack_in_builds(
  kind: Kind,
  builds: [Stored],
  query: Query,
  stacks: [Stack],
  id: Int,
) {
  require 0 <= id < stacks.size, stacks.all_distinct(stack => stack)
  claim builds.sum(stored => kind.among(stored, query, stacks[..id + 1]))
    == builds.sum(stored => kind.among(stored, query, stacks[..id]))
      + if query.matches(stacks[id]) {
        builds.sum(stored => kind.in_build(stored, :stack(stacks[id])))
      } else {
        0
      }

  if builds.last() is some(last) {
    one_more_stack(kind, last, query, stacks, id)
    one_more_stack_in_builds(kind, builds[..builds.size - 1], query, stacks, id)
  }
}

proof fn every_sample_is_listed(kind: Kind, stored: Stored, query: Query, stacks: [Stack]) {
  require lists_branches(stacks, stored)
  claim kind.among(stored, query, stacks) == kind.in_build(stored, query)

  prove every count in stored.build.counts {
    kind.in_count(count) == 0 or stacks.has(stored.tree.stack(count.node))
  }
}

// Adding up by stacks gives the same answer as adding up by builds.
proof fn tallies_add_up(
  kind: Kind,
  stacks: [Stack],
  tallies: [Tally],
  builds: [Stored],
  query: Query,
) {
  require is_tallied(stacks, tallies, builds)
  claim kind.in_tallies(stacks, tallies, query, stacks.size)
    == builds.sum(stored => kind.in_build(stored, query))

  first_tallies_add_up(kind, stacks, tallies, builds, query, stacks.size)
  prove every stored in builds {
    kind.among(stored, query, stacks) == kind.in_build(stored, query)
  } by {
    every_sample_is_listed(kind, stored, query, stacks)
  }
}

proof fn empty_branch_has_every_tally(stacks: [Stack], tallies: [Tally], end: Int) {
  require 0 <= end <= stacks.size, tallies.size == stacks.size
  decreases end
  claim Kind.own.in_tallies(stacks, tallies, :branch(:empty), end)
    == tallies[..end].sum(tally => tally.own)
  claim Kind.folded.in_tallies(stacks, tallies, :branch(:empty), end)
    == tallies[..end].sum(tally => tally.folded)

  if end > 0 {
    starts_with_empty(stacks[end - 1])
    empty_branch_has_every_tally(stacks, tallies, end - 1)
  }
}

proof fn tallies_add_up_to_totals(stacks: [Stack], tallies: [Tally], builds: [Stored]) {
  require is_tallied(stacks, tallies, builds)
  claim tallies.sum(tally => tally.own + tally.folded) == builds.sum(stored => stored.build.total)
  claim tallies.sum(tally => tally.folded) == builds.sum(stored => stored.all_folded())

  tallies_add_up(:own, stacks, tallies, builds, :branch(:empty))
  tallies_add_up(:folded, stacks, tallies, builds, :branch(:empty))
  empty_branch_has_every_tally(stacks, tallies, stacks.size)
  prove every stored in builds {
    Kind.folded.in_build(stored, :branch(:empty)) == stored.all_folded()
      and Kind.own.in_build(stored, :branch(:empty)) + Kind.folded.in_build(stored, :branch(:empty))
        == stored.build.total
  } by {
    bounds.empty_branch_has_all(stored)
  }
}
