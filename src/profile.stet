// The samples of a range of builds, added up in one tree. The sums are i128s, since each build's
// total may be as large as an Int.
import ./build { Build, Samples }
import ./tree { Builder, NodeId, Tree, root }

// The true count is at least `seen`, and at most `seen + hidden`.
pub data Estimate { seen: i128 = 0, hidden: i128 = 0 }

pub spec fn Estimate.allows(self, count: Int) -> Bool { @seen <= count <= @seen + @hidden }

// One node's counts, over all the builds.
// - `hideable`: the most that any one branch folded into this node can have had.
// - `ruled_out`: the part of the parent's `hideable` from builds in which this node is still there.
data Tally { own: i128 = 0, folded: i128 = 0, hideable: i128 = 0, ruled_out: i128 = 0 }

pub type Profile {
  pub readonly tree: Tree,
  pub readonly build_count: Int,
  pub readonly total: i128,
  pub readonly folded: i128,
  tallies: List<Tally>,
}

// Adds up builds as they're read, so that its memory doesn't grow with their number. `ids` has the
// builder's id for each node of the current segment.
pub type Collector { builder: Builder, ids: List<NodeId>, tallies: List<Tally>, build_count: Int }

pub fn Collector.new() -> Collector {
  Collector { builder: Builder(), ids: [], tallies: [Tally {}], build_count: 0 }
}

pub fn Collector.begin_segment(edit self, tree: Tree) {
  @ids = @builder.add_tree(tree)
  @tallies.grow_to(@builder.size(), Tally {})
}

// Adds a build of the current segment.
pub fn Collector.add(edit self, build: Build) {
  @build_count += 1
  for count in build.counts {
    edit tally = @tallies[@ids[count.node]]
    tally.own += count.own
    tally.folded += count.folded
  }

  if build.folded_below is some(threshold) {
    @add_hideable(build, threshold.most_below(build.total))
  }
}

// A fold takes whole branches, each of at most `limit` samples. So in one build, a node is either
// there with its exact count, or is wholly inside its nearest ancestor's folded samples.
fn Collector.add_hideable(edit self, build: Build, limit: Samples) {
  var hideable = Map<NodeId, Samples>(), present = Set<NodeId>()

  // The counts are in depth-first order, so a node's ancestors have been seen before it.
  for count in build.counts {
    var id = @ids[count.node]
    if count.folded > 0 {
      hideable[id] = min(count.folded, limit)
      @tallies[id].hideable += hideable[id]
    }

    while id != root and present.add(id) {
      parent = @builder.parent(id)
      if hideable.get(parent) is some(samples) { @tallies[id].ruled_out += samples }
      id = parent
    }
  }
}

pub fn Collector.finish(self) -> Profile {
  (tree, final_ids) = @builder.finish()
  Profile {
    tree,
    build_count: @build_count,
    total: @tallies.sum(tally => tally.own + tally.folded),
    folded: @tallies.sum(tally => tally.folded),
    tallies: moved(@tallies, final_ids, tree.size()),
  }
}

fn moved(tallies: [Tally], new_ids: [NodeId], node_count: Size) -> List<Tally> {
  var placed = List.filled(node_count, Tally {})
  for id, tally in tallies { placed[new_ids[id]] = tally }
  placed
}

// Returns the samples that have each function anywhere in their stack.
pub fn Profile.functions(self) -> Map<Text, Estimate> { @samples_under(id => id) }

// Returns the samples in which each function calls `callee` directly. The empty name has those
// whose stack begins with it.
pub fn Profile.callers(self, callee: Str) -> Map<Text, Estimate> {
  @samples_under(id => if @tree.name(id) == callee { @tree.parent(id) } else { none })
}

// Returns the samples of exactly each stack in `larger`, a tree that has this profile's nodes at
// `new_ids`.
pub fn Profile.stacks(self, larger: Tree, new_ids: [NodeId]) -> List<Estimate> {
  tallies = moved(@tallies, new_ids, larger.size())
  var estimates: List<Estimate> = [Estimate {}]
  for id in 1..larger.size() {
    parent = larger.parent(id)
    hidden = estimates[parent].hidden + tallies[parent].hideable - tallies[id].ruled_out
    estimates.push(Estimate { seen: tallies[id].own, hidden })
  }

  estimates
}

// The estimate for a function or a call that isn't seen at all.
pub fn Profile.unseen(self) -> Estimate { Estimate { hidden: @folded } }

// Credits each node's branch to the name of the node that `credited` returns, if any. A sample
// counts once for a name, however often its stack recurses. Any other folded sample may belong too.
fn Profile.samples_under(self, credited: fn(NodeId) -> NodeId?) -> Map<Text, Estimate> {
  var branches = copy @tallies
  for id in reverse 1..@tree.size() {
    branch = branches[id]
    edit parent = branches[@tree.parent(id)]
    parent.own += branch.own
    parent.folded += branch.folded
  }

  // In depth-first order a branch is a run of ids, so a node before `counted_to` is inside a branch
  // that has been credited to that name already.
  sizes = @tree.branch_sizes()
  var estimates = Map<Text, Estimate>(), counted_to = List.filled(@tree.names.size, 0)
  for id in 1..@tree.size() {
    owner = credited(id) else continue
    name = @tree.nodes[owner].name
    samples = branches[id].own + branches[id].folded
    if id < counted_to[name] or samples == 0 { continue }

    counted_to[name] = id + Int(sizes[id])
    edit estimate = estimates.get_or_insert(@tree.names[name], @unseen())
    estimate.seen += samples
    estimate.hidden -= branches[id].folded
  }

  estimates
}
