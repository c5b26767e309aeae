// The samples of a range of builds, added up in one tree. The sums are i128s, since each build's
// total may be as large as an Int.
import ./bounds { Stored }
import ./build { Build, Count, Samples }
import ./estimate { Estimate }
import ./stacks { Query, Stack, starts_with_empty }
import ./tree { Builder, NodeId, Tree, branch_sum, branch_sums, has_every_prefix, is_within, root }

part proofs/estimates, proofs/tallies

// A range's numbers of builds, samples and folded samples.
pub data Summary { build_count: Int, total: i128, folded: i128 }

pub spec fn Summary.describes(self, builds: [Stored]) -> Bool {
  @build_count == builds.size
    and @total == builds.sum(stored => stored.build.total)
    and @folded == builds.sum(stored => stored.all_folded())
}

// One node's counts, over all the builds.
// - `hideable`: the most that any one branch folded into this node can have had.
// - `ruled_out`: the part of the parent's `hideable` from builds in which this node is still there.
data Tally { own: i128 = 0, folded: i128 = 0, hideable: i128 = 0, ruled_out: i128 = 0 }

pub type Profile {
  pub readonly tree: Tree,
  pub readonly build_count: Int,
  pub readonly total: i128,
  pub readonly folded: i128,
  tallies: List<Tally>,
  pub readonly builds: ProofOnly<List<Stored>>,
}
  claim @build_count == @builds.size
  claim @total == @builds.sum(stored => stored.build.total)
  claim @folded == @builds.sum(stored => stored.all_folded())
  claim @tree.is_canonical() and is_tallied(stacks_of(@tree), @tallies, @builds)

// Adds up builds stack by stack, into a Profile. It ignores their figures, which a FunctionAdder
// uses. Builds are added as they're read, so that memory doesn't grow with their number. `ids` has
// the builder's id for each node of `tree`, which is the current segment's.
pub type StackAdder {
  builder: Builder,
  ids: List<NodeId>,
  tallies: List<Tally>,
  build_count: Int,
  pub readonly tree: ProofOnly<Tree> = proof_only(Tree.empty()),
  pub readonly builds: ProofOnly<List<Stored>> = proof_only([]),
}
  claim @build_count == @builds.size and @builder.holds(@tree, @ids)
  claim is_tallied(@builder.stacks, @tallies, @builds)

pub fn StackAdder.new() -> StackAdder {
  claim result.builds.size == 0 and identical(result.tree, Tree.empty())

  StackAdder { builder: Builder(), ids: [], tallies: [Tally {}], build_count: 0 }
}

pub fn StackAdder.begin_segment(edit self, tree: Tree) {
  claim identical(@tree, tree) and identical(@builds, old @builds)

  @ids = @builder.add_tree(tree)
  @tallies.grow_to(@builder.size(), Tally {})
  @tree = proof_only(tree)
  proof growing_keeps_tallies(old @builder.stacks, old @tallies, @builds, @builder.stacks, @tallies)
}

// Adds a build of the current segment.
pub fn StackAdder.add(edit self, build: Build) {
  claim identical(@tree, old @tree)
    and identical(@builds, old @builds + [Stored { tree: @tree, build }])

  spec stored = Stored { tree: @tree, build }
  @build_count += 1
  add_counts(edit @tallies, @ids, build.counts)
  if build.folded_below is some(threshold) {
    limit = threshold.most_below(build.total)
    present = present_nodes(@builder, @ids, build.counts)
    add_hideable(edit @tallies, @builder, folded_by_node(@ids, build.counts), present, limit)
  }

  prove every id, tally in @tallies {
    tally.adds((old @tallies)[id], stored, @builder.stacks[id])
  } by {
    counts_by_id(@builder, @ids, stored, id)
    if id != root { counts_by_id(@builder, @ids, stored, @builder.parent(id)) }
  }

  proof adding_keeps_tallies(@builder, @ids, old @tallies, @builds, stored, @tallies)
  @builds = proof_only(@builds + [stored])
}

fn add_counts(edit tallies: List<Tally>, ids: [NodeId], counts: [Count]) {
  claim tallies.size == old tallies.size and every count in counts { count.node < ids.size }
  claim every id, tally in tallies {
    tally.exceeds((old tallies)[id], own_at(ids, counts, id), folded_at(ids, counts, id), 0, 0)
  }

  for count in counts {
    edit tally = tallies[ids[count.node]]
    tally.own += count.own
    tally.folded += count.folded
  }
}

// Returns the nodes whose branches have samples in this build.
fn present_nodes(builder: Builder, ids: [NodeId], counts: [Count]) -> Set<NodeId> {
  proved require every id in ids { id < builder.stacks.size }
  claim every id in result { 0 < id < builder.stacks.size }
  claim every id in 1..builder.stacks.size {
    result.has(id) == is_present(builder, ids, counts, id)
  }

  var sampled = List<NodeId>()
  for index, count in counts {
    invariant every id in sampled { id < builder.stacks.size }
    invariant every id in 1..builder.stacks.size {
      is_present(builder, ids, counts[..index], id)
        == any start in sampled { builder.stacks[start].starts_with(builder.stacks[id]) }
    }

    if count.own > 0 or count.folded > 0 { sampled.push(ids[count.node]) }
  }

  builder.with_ancestors(sampled)
}

fn folded_by_node(ids: [NodeId], counts: [Count]) -> Map<NodeId, Samples> {
  claim every id: NodeId { (result.get(id) else 0) == folded_at(ids, counts, id) }

  var folded = Map<NodeId, Samples>()
  for count in counts {
    if count.folded > 0 { folded.get_or_insert(ids[count.node], 0) += count.folded }
  }

  folded
}

// A fold takes whole branches, each of at most `limit` samples. So in one build, a node is either
// there with its exact count, or is wholly inside its nearest ancestor's folded samples.
fn add_hideable(
  edit tallies: List<Tally>,
  builder: Builder,
  folded: Map<NodeId, Samples>,
  present: Set<NodeId>,
  limit: Samples,
) {
  proved require tallies.size == builder.stacks.size
  claim tallies.size == old tallies.size
  claim every id, tally in tallies {
    tally.exceeds(
      (old tallies)[id],
      0,
      0,
      capped(folded, id, limit),
      if present.has(id) { capped(folded, builder.parent(id), limit) } else { 0 },
    )
  }

  for id, samples in folded {
    invariant tallies.size == old tallies.size
    invariant every at, tally in tallies {
      tally.exceeds(
        (old tallies)[at],
        0,
        0,
        if _rest.has(at) { 0 } else { capped(folded, at, limit) },
        0,
      )
    }

    tallies[id].hideable += min(samples, limit)
  }

  spec earlier = tallies
  for id in present {
    invariant tallies.size == earlier.size
    invariant every at, tally in tallies {
      tally.exceeds(
        earlier[at],
        0,
        0,
        0,
        if present.has(at) and not _rest.has(at) {
          capped(folded, builder.parent(at), limit)
        } else {
          0
        },
      )
    }

    if folded.get(builder.parent(id)) is some(samples) {
      tallies[id].ruled_out += min(samples, limit)
    }
  }
}

pub fn StackAdder.finish(self) -> Profile {
  claim identical(result.builds, @builds)

  (tree, final_ids) = @builder.finish()
  tallies = moved(@tallies, final_ids, tree.size())
  proof moving_keeps_tallies(@builder.stacks, @tallies, @builds, final_ids, tree, tallies)
  proof tallies_add_up_to_totals(@builder.stacks, @tallies, @builds)
  Profile {
    tree,
    build_count: @build_count,
    total: @tallies.sum(tally => tally.own + tally.folded),
    folded: @tallies.sum(tally => tally.folded),
    tallies,
    builds: @builds,
  }
}

fn moved(tallies: [Tally], new_ids: [NodeId], node_count: Size) -> List<Tally> {
  proved require new_ids.size == tallies.size and new_ids.all_distinct(id => id)
  claim result.size == node_count and are_moved(tallies, new_ids, result)

  var placed = List.filled(node_count, Tally {})
  for id, tally in tallies { placed[new_ids[id]] = tally }

  placed
}

pub fn Profile.summary(self) -> Summary {
  Summary { build_count: @build_count, total: @total, folded: @folded }
}

// Returns the samples that have each function anywhere in their stack, going by the stacks alone.
pub fn Profile.functions(self) -> Map<Text, Estimate> {
  claim every name: Text {
    (result.get(name) else @unseen()).answers(:function(name), @builds)
  }

  @samples_under(none)
}

// Returns the samples in which each function calls `callee` directly. The empty name has those
// whose stack begins with it.
pub fn Profile.callers(self, callee: Str) -> Map<Text, Estimate> {
  claim every name: Text {
    (result.get(name) else @unseen()).answers(:call(name, callee), @builds)
  }

  @samples_under(callee)
}

// Returns the samples of exactly each stack in `larger`, a tree that has this profile's nodes at
// `new_ids`.
pub fn Profile.stacks(self, larger: Tree, new_ids: [NodeId]) -> List<Estimate> {
  proved require @tree.maps_to(larger, new_ids) and larger.shares_stacks()
  claim result.size == larger.nodes.size and result[root] == Estimate {}
  claim every id in 1..result.size { result[id].answers(:stack(larger.stack(id)), @builds) }

  tallies = moved(@tallies, new_ids, larger.size())
  proof moving_keeps_tallies(stacks_of(@tree), @tallies, @builds, new_ids, larger, tallies)
  var estimates: List<Estimate> = [Estimate {}]
  for id in 1..larger.size() {
    invariant estimates.size == id and estimates[root] == Estimate {}
    invariant every done in 1..id { estimates[done].answers(:stack(larger.stack(done)), @builds) }

    parent = larger.parent(id)
    hidden = estimates[parent].hidden + tallies[parent].hideable - tallies[id].ruled_out
    estimates.push(Estimate { seen: tallies[id].own, hidden })
    proof hidden_passes_down(
      @builds,
      larger.stack(parent),
      tallies[parent],
      larger.stack(id),
      tallies[id],
    )
  }

  estimates
}

// The estimate for a function or a call that isn't seen at all.
pub fn Profile.unseen(self) -> Estimate { Estimate { hidden: @folded } }

// Credits each node's branch to its own name, or with a callee, each of that function's branches to
// its caller's name. A sample counts once for a name, however often its stack recurses. Any other
// folded sample may belong too.
fn Profile.samples_under(self, callee: Str?) -> Map<Text, Estimate> {
  claim every name: Text {
    (result.get(name) else @unseen()).answers(query_for(name, callee), @builds)
  }

  own = branch_sums(@tree.nodes, @tallies.map(tally => tally.own))
  folded = branch_sums(@tree.nodes, @tallies.map(tally => tally.folded))

  prove every name: Text {
    every id in 0..@tree.nodes.size { not is_credited(@tree, query_for(name, callee), id, 1) }
  }

  // In depth-first order a branch is a run of ids, so a node before `counted_to` is inside a branch
  // that has been credited to that name already.
  sizes = @tree.branch_sizes()
  var estimates = Map<Text, Estimate>(), counted_to = List<i128>.filled(@tree.names.size, 0)
  for id in 1..@tree.size() {
    invariant marks_credited(@tree, callee, counted_to, id)
    invariant every name: Text {
      @has_credited(estimates.get(name) else @unseen(), query_for(name, callee), id)
    }

    proof passes_node(self, callee, counted_to, sizes[id], id)
    prove every text: Text {
      credit_grows(self, query_for(text, callee), id, own[id], folded[id])
    } by {
      credits_branch(self, query_for(text, callee), id)
    }

    name = credited_name(@tree, callee, id) else continue
    if id < counted_to[name] { continue }
    counted_to[name] = id + sizes[id]

    samples = own[id] + folded[id]
    if own[id] == 0 and folded[id] == 0 { continue }
    edit estimate = estimates.get_or_insert(@tree.names[name], @unseen())
    estimate.seen += samples
    estimate.hidden -= folded[id]
  }

  prove every name: Text {
    (estimates.get(name) else @unseen()).answers(query_for(name, callee), @builds)
  } by {
    full_credit_answers(self, estimates.get(name) else @unseen(), query_for(name, callee))
  }

  estimates
}

fn credited_name(tree: Tree, callee: Str?, id: NodeId) -> Size? {
  require 0 < id < tree.nodes.size

  function = callee else return tree.nodes[id].name
  if tree.name(id) == function { tree.nodes[tree.parent(id)].name } else { none }
}
