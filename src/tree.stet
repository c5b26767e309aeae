// A tree of call stacks, in which stacks that begin with the same frames share those nodes. This
// file has the finished tree, and the parts in tree/ make one.
import bytes { Bytes }
import ./stacks { Stack }

part tree/builder, tree/numbering
part proofs/branch_sums, proofs/depth_first, proofs/renumbering

// A node's position in its tree. It stands for the stack that leads from the root to it.
pub type NodeId = Size

// The empty stack. It's its own parent, and its name is empty.
pub const root = 0

// A function's position in its tree's names.
pub type NameId = Size

pub data Node { parent: NodeId, name: NameId }

// A Builder numbers a tree in one way, whatever order the stacks came in: the names are sorted, and
// the nodes are in depth-first order, with siblings sorted by name. A name may have no node, if a
// fold took the function's branches and kept its figures.
pub type Tree { pub readonly names: List<Text>, pub readonly nodes: List<Node> }
  where nodes.size > 0
    and every id in 1..nodes.size { nodes[id].parent < id }
    and every node in nodes { node.name < names.size }

pub Tree is Bytes { is_saved = true }

// Every node but the root comes after its parent.
pub spec fn is_rooted(nodes: [Node]) -> Bool {
  nodes.size > 0 and every id in 1..nodes.size { nodes[id].parent < id }
}

// Whether `node` is `branch` itself or one of its descendants.
pub spec fn is_within(nodes: [Node], node: Int, branch: Int) -> Bool {
  decreases node
  claim if result { branch <= node }

  if node == branch { return true }
  0 < node < nodes.size
    and nodes[node].parent < node
    and is_within(nodes, nodes[node].parent, branch)
}

pub spec fn Tree.empty() -> Tree {
  Tree { names: [""], nodes: [Node { parent: root, name: 0 }] }
}

// The stack that a node stands for.
pub spec fn Tree.stack(self, id: Int) -> Stack {
  decreases id

  if not (0 < id < @nodes.size) { return :empty }
  :call(@stack(@nodes[id].parent), @names[@nodes[id].name])
}

// Each name and each stack is stored once, and the nodes are in depth-first order.
pub spec fn Tree.is_canonical(self) -> Bool {
  @names[@nodes[root].name] == ""
    and @names.all_distinct(name => name)
    and @shares_stacks()
    and is_depth_first(@nodes)
}

pub spec fn Tree.shares_stacks(self) -> Bool {
  every a in 0..@nodes.size {
    every b in 0..@nodes.size { a == b or @stack(a) != @stack(b) }
  }
}

// All that comes between a node and its parent is in the parent's branch.
pub spec fn is_depth_first(nodes: [Node]) -> Bool {
  every id in 1..nodes.size {
    every other in nodes[id].parent..id { is_within(nodes, other, nodes[id].parent) }
  }
}

// Each node stands for the same stack as the one at its new id in `other`.
pub spec fn Tree.maps_to(self, other: Tree, new_ids: [NodeId]) -> Bool {
  new_ids.size == @nodes.size and every id, new_id in new_ids {
    new_id < other.nodes.size and other.stack(new_id) == @stack(id)
  }
}

// Each of these names is here, at its place in `ids`.
pub spec fn Tree.has_names(self, names: [Text], ids: [NameId]) -> Bool {
  ids.size == names.size
    and every index, id in ids { id < @names.size and @names[id] == names[index] }
}

pub fn Tree.size(self) -> Size { @nodes.size }

// The number of nodes that a user is told of, since the root stands for no call.
pub fn Tree.size_without_root(self) -> Size { @nodes.size - 1 }

pub fn Tree.parent(self, id: NodeId) -> NodeId { @nodes[id].parent }

pub fn Tree.name(self, id: NodeId) -> Str { @names[@nodes[id].name] }

// Counts the functions that are in some stack.
pub fn Tree.function_count(self) -> Size { @used_names().count(used => used) }

// Says for each name whether it's in some stack.
fn Tree.used_names(self) -> List<Bool> {
  var is_used = List.filled(@names.size, false)
  for node in @nodes[1..] { is_used[node.name] = true }

  is_used
}

pub fn Tree.names_without_nodes(self) -> List<Text> {
  var names = List<Text>()
  for id, is_used in @used_names() {
    if not is_used { names.push(@names[id]) }
  }

  names
}

pub spec fn Tree.is_indexed_by(self, index: Map<Str, NameId>) -> Bool {
  every name, id in index { id < @names.size and @names[id] == name }
}

// This goes through all of the tree's names, so make it once for any number of lookups.
pub fn Tree.name_index(self) -> Map<Str, NameId> {
  claim @is_indexed_by(result)

  var ids = Map<Str, NameId>()
  for id, name in @names { ids[name] = id }

  ids
}

// Returns the ids of these names, which the index has to have.
pub fn look_up_names(index: Map<Str, NameId>, names: [Text]) -> List<NameId> {
  claim every tree: Tree {
    if tree.is_indexed_by(index) { tree.has_names(names, result) }
  }

  names.map(name => index[name])
}

// Returns the function names of a node's stack, outermost first.
pub fn Tree.frames(self, id: NodeId) -> List<Str> {
  claim Stack.of(result) == @stack(id)

  var frames = List<Str>(), at = id
  while at != root {
    invariant with_calls(@stack(at), frames) == @stack(id)

    frames.push(@name(at))
    at = @parent(at)
  }

  proof calls_extend_frames([], frames)
  frames.reverse()
  frames
}

// Returns the number of nodes in each node's branch, counting itself.
pub fn Tree.branch_sizes(self) -> List<i128> {
  proved require is_depth_first(@nodes)

  // A branch is a run of ids.
  claim result.size == @nodes.size
  claim every branch, size in result {
    every id in 0..@nodes.size {
      is_within(@nodes, id, branch) == (branch <= id < branch + size)
    }
  }

  ones = List<i128>.filled(@size(), 1)
  prove every branch in 0..@nodes.size {
    every id in 0..@nodes.size {
      is_within(@nodes, id, branch) == (branch <= id < branch + branch_sum(@nodes, ones, branch))
    }
  } by {
    branch_is_run(@nodes, ones, branch, @nodes.size)
  }

  branch_sums(@nodes, ones)
}

// Adds up the values of each node's branch. Children come after their parents, so one backward pass
// is enough. `significance.branch_weights` is a quicker form of this, for a single build.
pub fn branch_sums(nodes: [Node], take values: List<i128>) -> List<i128> {
  proved require is_rooted(nodes) and values.size == nodes.size
  claim adds_children(nodes, old values, result)
  claim every id in 0..nodes.size { result[id] == branch_sum(nodes, old values, id) }

  spec given = values
  for child in reverse 1..nodes.size {
    invariant every id in 0..nodes.size {
      values[id] == given[id] + children_sum(nodes, values, range_list(child, nodes.size), id)
    }

    spec earlier = values
    values[nodes[child].parent] += values[child]
    prove every id in 0..nodes.size {
      children_sum(nodes, values, range_list(child, nodes.size), id)
        == children_sum(nodes, earlier, range_list(child + 1, nodes.size), id)
          + if nodes[child].parent == id { earlier[child] } else { 0 }
    } by {
      one_more_child(nodes, earlier, values, child, id)
    }
  }

  prove every id in 0..nodes.size { values[id] == branch_sum(nodes, given, id) } by {
    children_add_up(nodes, given, values, id)
  }

  values
}

pub spec fn branch_sum(nodes: [Node], values: [i128], branch: Int) -> Int {
  range_list(0, nodes.size)
    .sum(id => if is_within(nodes, id, branch) { values.get(id) else 0 } else { 0 })
}
