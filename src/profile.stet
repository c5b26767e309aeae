// The samples of a range of builds, added up in one tree. The sums are i128s, since each build's
// total may be as large as an Int.
import ./bounds { Stored }
import ./build { Build, Count, Samples }
import ./stacks { Query, Stack, starts_with_empty }
import ./tree { Builder, NodeId, Tree, has_every_prefix, root }

part proofs/tallies

// The true count is at least `seen`, and at most `seen + hidden`.
pub data Estimate { seen: i128 = 0, hidden: i128 = 0 }

pub spec fn Estimate.allows(self, count: Int) -> Bool { @seen <= count <= @seen + @hidden }

// One node's counts, over all the builds.
// - `hideable`: the most that any one branch folded into this node can have had.
// - `ruled_out`: the part of the parent's `hideable` from builds in which this node is still there.
data Tally { own: i128 = 0, folded: i128 = 0, hideable: i128 = 0, ruled_out: i128 = 0 }

pub type Profile {
  pub readonly tree: Tree,
  pub readonly build_count: Int,
  pub readonly total: i128,
  pub readonly folded: i128,
  tallies: List<Tally>,
  pub readonly builds: ProofOnly<List<Stored>>,
}
  claim @build_count == @builds.size
  claim @total == @builds.sum(stored => stored.build.total)
  claim @folded == @builds.sum(stored => stored.all_folded())
  claim @tree.is_canonical() and is_tallied(stacks_of(@tree), @tallies, @builds)

// Adds up builds as they're read, so that its memory doesn't grow with their number. `ids` has the
// builder's id for each node of `tree`, which is the current segment's.
pub type Collector {
  builder: Builder,
  ids: List<NodeId>,
  tallies: List<Tally>,
  build_count: Int,
  pub readonly tree: ProofOnly<Tree> = proof_only(Tree.empty()),
  pub readonly builds: ProofOnly<List<Stored>> = proof_only([]),
}
  claim @build_count == @builds.size and @builder.holds(@tree, @ids)
  claim is_tallied(@builder.stacks, @tallies, @builds)

pub fn Collector.new() -> Collector {
  claim result.builds.size == 0

  Collector { builder: Builder(), ids: [], tallies: [Tally {}], build_count: 0 }
}

pub fn Collector.begin_segment(edit self, tree: Tree) {
  claim identical(@tree, tree) and identical(@builds, old @builds)

  @ids = @builder.add_tree(tree)
  @tallies.grow_to(@builder.size(), Tally {})
  @tree = proof_only(tree)
  proof growing_keeps_tallies(old @builder.stacks, old @tallies, @builds, @builder.stacks, @tallies)
}

// Adds a build of the current segment.
pub fn Collector.add(edit self, build: Build) {
  claim identical(@tree, old @tree)
    and identical(@builds, old @builds + [Stored { tree: @tree, build }])

  spec stored = Stored { tree: @tree, build }
  @build_count += 1
  add_counts(edit @tallies, @ids, build.counts)
  if build.folded_below is some(threshold) {
    limit = threshold.most_below(build.total)
    prove limit == stored.limit()
    present = present_nodes(@builder, @ids, build.counts)
    add_hideable(edit @tallies, @builder, folded_by_node(@ids, build.counts), present, limit)
  }

  prove every id, tally in @tallies {
    tally.adds((old @tallies)[id], stored, @builder.stacks[id])
  } by {
    counts_by_id(@builder, @ids, stored, id)
    if id != root { counts_by_id(@builder, @ids, stored, @builder.parent(id)) }
  }

  proof adding_keeps_tallies(@builder, @ids, old @tallies, @builds, stored, @tallies)
  @builds = proof_only(@builds + [stored])
}

fn add_counts(edit tallies: List<Tally>, ids: [NodeId], counts: [Count]) {
  claim tallies.size == old tallies.size and every count in counts { count.node < ids.size }
  claim every id, tally in tallies {
    tally.exceeds((old tallies)[id], own_at(ids, counts, id), folded_at(ids, counts, id), 0, 0)
  }

  for index, count in counts {
    invariant tallies.size == old tallies.size
    invariant every id, tally in tallies {
      tally.exceeds(
        (old tallies)[id],
        own_at(ids, counts[..index], id),
        folded_at(ids, counts[..index], id),
        0,
        0,
      )
    }

    edit tally = tallies[ids[count.node]]
    tally.own += count.own
    tally.folded += count.folded
  }
}

// Returns the nodes whose branches have samples in this build.
fn present_nodes(builder: Builder, ids: [NodeId], counts: [Count]) -> Set<NodeId> {
  proved require every id in ids { id < builder.stacks.size }
  claim every id in result { 0 < id < builder.stacks.size }
  claim every id in 1..builder.stacks.size {
    result.has(id) == is_present(builder, ids, counts, id)
  }

  var sampled = List<NodeId>()
  for index, count in counts {
    invariant every id in sampled { id < builder.stacks.size }
    invariant every id in 1..builder.stacks.size {
      is_present(builder, ids, counts[..index], id)
        == any start in sampled { builder.stacks[start].starts_with(builder.stacks[id]) }
    }

    if count.own > 0 or count.folded > 0 { sampled.push(ids[count.node]) }
  }

  builder.with_ancestors(sampled)
}

fn folded_by_node(ids: [NodeId], counts: [Count]) -> Map<NodeId, Samples> {
  claim every id: NodeId { (result.get(id) else 0) == folded_at(ids, counts, id) }

  var folded = Map<NodeId, Samples>()
  for index, count in counts {
    invariant every id: NodeId {
      (folded.get(id) else 0) == folded_at(ids, counts[..index], id)
    }

    if count.folded > 0 { folded.get_or_insert(ids[count.node], 0) += count.folded }
  }

  folded
}

// A fold takes whole branches, each of at most `limit` samples. So in one build, a node is either
// there with its exact count, or is wholly inside its nearest ancestor's folded samples.
fn add_hideable(
  edit tallies: List<Tally>,
  builder: Builder,
  folded: Map<NodeId, Samples>,
  present: Set<NodeId>,
  limit: Samples,
) {
  proved require tallies.size == builder.stacks.size
  claim tallies.size == old tallies.size
  claim every id, tally in tallies {
    tally.exceeds(
      (old tallies)[id],
      0,
      0,
      capped(folded, id, limit),
      if present.has(id) { capped(folded, builder.parent(id), limit) } else { 0 },
    )
  }

  for id, samples in folded {
    invariant tallies.size == old tallies.size
    invariant every at, tally in tallies {
      tally.exceeds(
        (old tallies)[at],
        0,
        0,
        if _rest.has(at) { 0 } else { capped(folded, at, limit) },
        0,
      )
    }

    tallies[id].hideable += min(samples, limit)
  }

  spec earlier = tallies
  for id in present {
    invariant tallies.size == earlier.size
    invariant every at, tally in tallies {
      tally.exceeds(
        earlier[at],
        0,
        0,
        0,
        if present.has(at) and not _rest.has(at) {
          capped(folded, builder.parent(at), limit)
        } else {
          0
        },
      )
    }

    if folded.get(builder.parent(id)) is some(samples) {
      tallies[id].ruled_out += min(samples, limit)
    }
  }
}

pub fn Collector.finish(self) -> Profile {
  claim identical(result.builds, @builds)

  (tree, final_ids) = @builder.finish()
  tallies = moved(@tallies, final_ids, tree.size())
  proof moving_keeps_tallies(@builder.stacks, @tallies, @builds, final_ids, tree, tallies)
  proof tallies_add_up_to_totals(@builder.stacks, @tallies, @builds)
  Profile {
    tree,
    build_count: @build_count,
    total: @tallies.sum(tally => tally.own + tally.folded),
    folded: @tallies.sum(tally => tally.folded),
    tallies,
    builds: @builds,
  }
}

fn moved(tallies: [Tally], new_ids: [NodeId], node_count: Size) -> List<Tally> {
  proved require new_ids.size == tallies.size and new_ids.all_distinct(id => id)
  claim result.size == node_count and are_moved(tallies, new_ids, result)

  var placed = List.filled(node_count, Tally {})
  for id, tally in tallies {
    invariant placed.size == node_count and are_moved(tallies, new_ids[..id], placed)

    placed[new_ids[id]] = tally
  }

  placed
}

// Returns the samples that have each function anywhere in their stack.
pub fn Profile.functions(self) -> Map<Text, Estimate> { @samples_under(id => id) }

// Returns the samples in which each function calls `callee` directly. The empty name has those
// whose stack begins with it.
pub fn Profile.callers(self, callee: Str) -> Map<Text, Estimate> {
  @samples_under(id => if @tree.name(id) == callee { @tree.parent(id) } else { none })
}

// Returns the samples of exactly each stack in `larger`, a tree that has this profile's nodes at
// `new_ids`.
pub fn Profile.stacks(self, larger: Tree, new_ids: [NodeId]) -> List<Estimate> {
  proved require @tree.maps_to(larger, new_ids) and larger.shares_stacks()

  tallies = moved(@tallies, new_ids, larger.size())
  var estimates: List<Estimate> = [Estimate {}]
  for id in 1..larger.size() {
    parent = larger.parent(id)
    hidden = estimates[parent].hidden + tallies[parent].hideable - tallies[id].ruled_out
    estimates.push(Estimate { seen: tallies[id].own, hidden })
  }

  estimates
}

// The estimate for a function or a call that isn't seen at all.
pub fn Profile.unseen(self) -> Estimate { Estimate { hidden: @folded } }

// Credits each node's branch to the name of the node that `credited` returns, if any. A sample
// counts once for a name, however often its stack recurses. Any other folded sample may belong too.
fn Profile.samples_under(self, credited: fn(NodeId) -> NodeId?) -> Map<Text, Estimate> {
  var branches = copy @tallies
  for id in reverse 1..@tree.size() {
    branch = branches[id]
    edit parent = branches[@tree.parent(id)]
    parent.own += branch.own
    parent.folded += branch.folded
  }

  // In depth-first order a branch is a run of ids, so a node before `counted_to` is inside a branch
  // that has been credited to that name already.
  sizes = @tree.branch_sizes()
  var estimates = Map<Text, Estimate>(), counted_to = List.filled(@tree.names.size, 0)
  for id in 1..@tree.size() {
    owner = credited(id) else continue
    name = @tree.nodes[owner].name
    samples = branches[id].own + branches[id].folded
    if id < counted_to[name] or samples == 0 { continue }

    counted_to[name] = id + Int(sizes[id])
    edit estimate = estimates.get_or_insert(@tree.names[name], @unseen())
    estimate.seen += samples
    estimate.hidden -= branches[id].folded
  }

  estimates
}
