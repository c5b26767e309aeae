// Why one pass over a profile's tree gives the sum of its builds' bounds.
part of profile

proof fn hidden_passes_down(
  builds: [Stored],
  outer: Stack,
  parent: Tally,
  stack: Stack,
  child: Tally,
) {
  require stack is :call(caller, _) and caller == outer
  require parent.is_for(builds, outer), child.is_for(builds, stack)
  claim builds.sum(stored => stored.seen_by_stacks(:stack(stack))) == child.own
  claim builds.sum(stored => stored.hidden_by_stacks(:stack(:empty))) == 0
  claim builds.sum(stored => stored.hidden_by_stacks(:stack(stack)))
    == builds.sum(stored => stored.hidden_by_stacks(:stack(outer)))
      + parent.hideable
      - child.ruled_out

  hidden_adds_up(builds, outer, stack)
}

proof fn hidden_adds_up(builds: [Stored], outer: Stack, stack: Stack) {
  require stack is :call(caller, _) and caller == outer
  claim builds.sum(stored => stored.hidden_by_stacks(:stack(stack)))
    == builds.sum(stored => stored.hidden_by_stacks(:stack(outer)))
      + builds.sum(stored => stored.hideable(outer))
      - builds.sum(stored => ruled_out(stored, stack))

  if builds.last() is some(last) {
    bounds.parent_holds_branch(last, stack, outer)
    hidden_adds_up(builds[..builds.size - 1], outer, stack)
  }
}

spec fn query_for(name: Text, callee: Str?) -> Query {
  if callee is some(function) { :call(name, function) } else { :function(name) }
}

// Whether the node is in a branch that was credited to the query, before the pass came to `passed`.
spec fn is_credited(tree: Tree, query: Query, id: Int, passed: Int) -> Bool {
  decreases id
  claim if result { passed > 1 }

  0 < id < tree.nodes.size
    and ((id < passed and query.ends(tree.stack(id)))
      or is_credited(tree, query, tree.nodes[id].parent, passed))
}

spec fn credit(tree: Tree, values: [i128], query: Query, passed: Int) -> Int {
  range_list(0, tree.nodes.size)
    .sum(id => if is_credited(tree, query, id, passed) { values.get(id) else 0 } else { 0 })
}

spec fn Profile.own_credit(self, query: Query, passed: Int) -> Int {
  opaque

  credit(@tree, @tallies.map(tally => tally.own), query, passed)
}

spec fn Profile.folded_credit(self, query: Query, passed: Int) -> Int {
  opaque

  credit(@tree, @tallies.map(tally => tally.folded), query, passed)
}

spec fn Profile.has_credited(self, estimate: Estimate, query: Query, passed: Int) -> Bool {
  estimate.seen == @own_credit(query, passed) + @folded_credit(query, passed)
    and estimate.hidden == @folded - @folded_credit(query, passed)
}

spec fn marks_credited(tree: Tree, callee: Str?, counted_to: [i128], passed: Int) -> Bool {
  counted_to.size == tree.names.size and every name, end in counted_to {
    every id in passed..tree.nodes.size {
      (id < end) == is_credited(tree, query_for(tree.names[name], callee), id, passed)
    }
  }
}

spec fn is_outermost(tree: Tree, query: Query, id: Int) -> Bool {
  query.ends(tree.stack(id)) and not is_credited(tree, query, id, id)
}

spec fn credit_grows(profile: Profile, query: Query, id: Int, own: Int, folded: Int) -> Bool {
  is_new = is_outermost(profile.tree, query, id)
  profile.own_credit(query, id + 1)
      == profile.own_credit(query, id) + (if is_new { own } else { 0 })
    and profile.folded_credit(query, id + 1)
      == profile.folded_credit(query, id) + (if is_new { folded } else { 0 })
}

proof fn credits_one_more(tree: Tree, query: Query, id: Int, passed: Int) {
  require 0 < passed < tree.nodes.size
  decreases id
  claim is_credited(tree, query, id, passed + 1)
    == (is_credited(tree, query, id, passed)
      or (query.ends(tree.stack(passed)) and is_within(tree.nodes, id, passed)))
  claim if is_within(tree.nodes, id, passed) {
    is_credited(tree, query, id, passed) == is_credited(tree, query, passed, passed)
  }

  if 0 < id < tree.nodes.size { credits_one_more(tree, query, tree.nodes[id].parent, passed) }
}

proof fn credits_values(tree: Tree, values: [i128], query: Query, passed: Int) {
  require 0 < passed < tree.nodes.size
  claim credit(tree, values, query, passed + 1)
    == credit(tree, values, query, passed)
      + if is_outermost(tree, query, passed) { branch_sum(tree.nodes, values, passed) } else { 0 }

  if is_outermost(tree, query, passed) {
    prove every id in 0..tree.nodes.size {
      is_credited(tree, query, id, passed + 1)
          == (is_credited(tree, query, id, passed) or is_within(tree.nodes, id, passed))
        and not (is_credited(tree, query, id, passed) and is_within(tree.nodes, id, passed))
    }
  } else {
    prove every id in 0..tree.nodes.size {
      is_credited(tree, query, id, passed + 1) == is_credited(tree, query, id, passed)
    }
  }
}

proof fn credits_branch(profile: Profile, query: Query, id: Int) {
  require 0 < id < profile.tree.nodes.size

  spec own = profile.tallies.map(tally => tally.own)
  spec folded = profile.tallies.map(tally => tally.folded)
  claim credit_grows(
    profile,
    query,
    id,
    branch_sum(profile.tree.nodes, own, id),
    branch_sum(profile.tree.nodes, folded, id),
  )

  credits_values(profile.tree, own, query, id)
}

proof fn passes_node(profile: Profile, callee: Str?, counted_to: [i128], size: i128, id: NodeId) {
  spec tree = profile.tree

  require 0 < id < tree.nodes.size, marks_credited(tree, callee, counted_to, id)
  require every other in 0..tree.nodes.size {
    is_within(tree.nodes, other, id) == (id <= other < id + size)
  }

  claim every text: Text {
    query_for(text, callee).ends(tree.stack(id))
      == (credited_name(tree, callee, id) is some(name) and tree.names[name] == text)
  }

  claim every name, end in counted_to {
    every other in id + 1..tree.nodes.size {
      is_credited(tree, query_for(tree.names[name], callee), other, id + 1)
        == (other
          < if credited_name(tree, callee, id) == name and id >= end { id + size } else { end })
    }
  } by {
    credits_one_more(tree, query_for(tree.names[name], callee), other, id)
  }
}

proof fn credits_all_that_match(tree: Tree, query: Query, id: Int) {
  require query is :function(_) | :call(_, _)
  decreases id
  claim is_credited(tree, query, id, tree.nodes.size) == query.matches(tree.stack(id))

  if 0 < id < tree.nodes.size { credits_all_that_match(tree, query, tree.nodes[id].parent) }
}

proof fn full_credit_answers(profile: Profile, estimate: Estimate, query: Query) {
  require query is :function(_) | :call(_, _),
    profile.has_credited(estimate, query, profile.tree.nodes.size)
  claim estimate.answers(query, profile.builds)

  stacks = stacks_of(profile.tree)
  prove every id in 0..stacks.size {
    is_credited(profile.tree, query, id, stacks.size) == query.matches(stacks[id])
  } by {
    credits_all_that_match(profile.tree, query, id)
  }

  prove profile.own_credit(query, stacks.size)
    == Kind.own.in_tallies(stacks, profile.tallies, query, stacks.size)
  prove profile.folded_credit(query, stacks.size)
    == Kind.folded.in_tallies(stacks, profile.tallies, query, stacks.size)
  tallies_add_up(:own, stacks, profile.tallies, profile.builds, query)
  tallies_add_up(:folded, stacks, profile.tallies, profile.builds, query)
  bounds_by_kind(profile.builds, query)
}

proof fn bounds_by_kind(builds: [Stored], query: Query) {
  require query is not :stack(_)

  spec folded = builds.sum(stored => Kind.folded.in_build(stored, query))
  claim builds.sum(stored => stored.seen_by_stacks(query))
    == builds.sum(stored => Kind.own.in_build(stored, query)) + folded
  claim builds.sum(stored => stored.hidden_by_stacks(query))
    == builds.sum(stored => stored.all_folded()) - folded

  if builds.size > 0 { bounds_by_kind(builds[..builds.size - 1], query) }
}
