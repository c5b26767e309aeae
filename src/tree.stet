// A tree of call stacks, in which stacks that begin with the same frames share those nodes.
import bytes { Bytes }

part proofs/branch_sums, proofs/depth_first

// A node's position in its tree. It stands for the stack that leads from the root to it.
pub type NodeId = Size

// The empty stack. It's its own parent, and its name is empty.
pub const root = 0

// `name` is a position in the tree's names.
pub data Node { parent: NodeId, name: Size }

// A Builder numbers a tree in one way, whatever order the stacks came in: the names are sorted, and
// the nodes are in depth-first order, with siblings sorted by name.
pub type Tree { pub readonly names: List<Text>, pub readonly nodes: List<Node> }
  where nodes.size > 0
    and every id in 1..nodes.size { nodes[id].parent < id }
    and every node in nodes { node.name < names.size }

pub Tree is Bytes { is_saved = true }

// Every node but the root comes after its parent.
pub spec fn is_rooted(nodes: [Node]) -> Bool {
  nodes.size > 0 and every id in 1..nodes.size { nodes[id].parent < id }
}

// Whether `node` is `branch` itself or one of its descendants.
pub spec fn is_within(nodes: [Node], node: Int, branch: Int) -> Bool {
  decreases node
  claim if result { branch <= node }

  if node == branch { return true }
  0 < node < nodes.size
    and nodes[node].parent < node
    and is_within(nodes, nodes[node].parent, branch)
}

pub fn Tree.size(self) -> Size { @nodes.size }

pub fn Tree.parent(self, id: NodeId) -> NodeId { @nodes[id].parent }

pub fn Tree.name(self, id: NodeId) -> Str { @names[@nodes[id].name] }

// Returns the function names of a node's stack, outermost first.
pub fn Tree.frames(self, id: NodeId) -> List<Str> {
  var frames = List<Str>(), at = id
  while at != root {
    frames.push(@name(at))
    at = @parent(at)
  }

  frames.reverse()
  frames
}

// Returns the number of nodes in each node's branch, counting itself.
pub fn Tree.branch_sizes(self) -> List<i128> { branch_sums(@nodes, List.filled(@size(), 1)) }

// A tree that's still growing. Its ids are provisional until `finish` renumbers them.
pub type Builder { name_ids: Map<Text, Size>, node_ids: Map<Node, NodeId>, nodes: List<Node> }
  claim is_rooted(@nodes)

pub fn Builder.new() -> Builder {
  Builder {
    name_ids: Map.of_pairs([("", 0)]),
    node_ids: Map(),
    nodes: [Node { parent: root, name: 0 }],
  }
}

pub fn Builder.size(self) -> Size { @nodes.size }

pub fn Builder.parent(self, id: NodeId) -> NodeId { @nodes[id].parent }

// Returns the node for a call of `name` from the stack `parent`, and adds it if it's new.
pub fn Builder.child(edit self, parent: NodeId, name: Str) -> NodeId {
  require parent < @nodes.size

  unused_name_id = @name_ids.size
  node = Node { parent, name: @name_ids.get_or_insert(name, unused_name_id) }
  id: NodeId = @node_ids.get_or_insert(node, @nodes.size)
  if id == @nodes.size { @nodes.push(node) }
  id
}

// Adds all of another tree's stacks, and returns the provisional id for each of its nodes.
pub fn Builder.add_tree(edit self, tree: Tree) -> List<NodeId> {
  var ids: List<NodeId> = [root]
  for id in 1..tree.size() { ids.push(@child(ids[tree.parent(id)], tree.name(id))) }
  ids
}

// Returns the finished tree, and the final id for each provisional one.
pub fn Builder.finish(self) -> (Tree, List<NodeId>) {
  names = @name_ids.keys().sorted()
  var final_names = List<Size>.filled(names.size, 0)
  for position, name in names { final_names[@name_ids[name]] = position }

  renamed = @nodes.map(node => Node { ..node, name: final_names[node.name] })
  final_ids = depth_first_ids(renamed)
  var nodes = copy renamed
  for id, node in renamed {
    nodes[final_ids[id]] = Node { ..node, parent: final_ids[node.parent] }
  }

  (Tree { names, nodes }, final_ids)
}

// Returns a tree with the stacks of all these trees, and for each of them, its nodes' new ids.
pub fn union(trees: [read Tree]) -> (Tree, List<List<NodeId>>) {
  var builder = Builder(), provisional_ids = List<List<NodeId>>()
  for tree in trees { provisional_ids.push(builder.add_tree(tree)) }
  (united, final_ids) = builder.finish()
  (united, provisional_ids.map(ids => ids.map(id => final_ids[id])))
}

// Returns the tree without the marked branches or the names that only they used, and each node's
// new id. A node that's removed gets the id of its nearest remaining ancestor.
pub fn Tree.pruned(self, is_removed: [Bool]) -> (Tree, List<NodeId>) {
  var builder = Builder(), ids: List<NodeId> = [root]
  for id in 1..@size() {
    parent = ids[@parent(id)]
    ids.push(if is_removed[id] { parent } else { builder.child(parent, @name(id)) })
  }

  (pruned, final_ids) = builder.finish()
  (pruned, ids.map(id => final_ids[id]))
}

// Returns each node's position in a depth-first walk that takes siblings in order of their names.
// It doesn't recurse, since a compiler's stacks can be very deep.
fn depth_first_ids(nodes: [Node]) -> List<NodeId> {
  proved require is_rooted(nodes)
  claim is_depth_first_numbering(nodes, result)

  sizes = branch_sums(nodes, List.filled(nodes.size, 1))
  var ids = offsets_from_parents(nodes, sizes)
  spec offsets = ids
  for id in 1..nodes.size {
    invariant ids.size == nodes.size and ids[root] == 0
    invariant every done in 1..id { ids[done] == offsets[done] + ids[nodes[done].parent] }
    invariant every left in id..nodes.size { ids[left] == offsets[left] }

    ids[id] += ids[nodes[id].parent]
  }

  proof layout_is_depth_first(nodes, sizes, offsets, ids)
  ids
}

// A node comes after its parent, and after the whole branch of each earlier sibling.
fn offsets_from_parents(nodes: [Node], sizes: [i128]) -> List<Size> {
  proved require is_rooted(nodes) and are_branch_sizes(nodes, sizes)
  claim is_packed(nodes, sizes, result)

  var by_name = List.filled_by(nodes.size - 1, index => index + 1)
  prove by_name == range_list(1, nodes.size)
  by_name.sort_by_int(id => nodes[id].name)
  prove is_permutation(by_name, range_list(1, nodes.size))
  proof every_child_once(nodes, sizes, by_name)

  var offsets = List<Size>.filled(nodes.size, 0), used = List<Size>.filled(nodes.size, 1)
  for index, id in by_name {
    invariant offsets.size == nodes.size and used.size == nodes.size and offsets[root] == 0
    invariant every at in 0..nodes.size {
      used[at] >= 1 and used[at] == 1 + children_sum(nodes, sizes, by_name[..index], at)
    }

    invariant every done in 0..index {
      1 <= offsets[by_name[done]]
        and offsets[by_name[done]] + sizes[by_name[done]] <= used[nodes[by_name[done]].parent]
    }

    invariant every a in 0..index {
      every b in 0..index { are_apart(nodes, sizes, offsets, by_name[a], by_name[b]) }
    }

    offsets[id] = used[nodes[id].parent]
    used[nodes[id].parent] += Size(sizes[id])
  }

  offsets
}

// Adds up the values of each node's branch. Children come after their parents, so one backward pass
// is enough.
pub fn branch_sums(nodes: [Node], take values: List<i128>) -> List<i128> {
  proved require is_rooted(nodes) and values.size == nodes.size
  claim adds_children(nodes, old values, result)
  claim every id in 0..nodes.size { result[id] == branch_sum(nodes, old values, id) }

  spec given = values
  for child in reverse 1..nodes.size {
    invariant values.size == nodes.size
    invariant every id in 0..nodes.size {
      values[id] == given[id] + children_sum(nodes, values, range_list(child, nodes.size), id)
    }

    spec earlier = values
    values[nodes[child].parent] += values[child]
    prove every id in 0..nodes.size {
      children_sum(nodes, values, range_list(child, nodes.size), id)
        == children_sum(nodes, earlier, range_list(child + 1, nodes.size), id)
          + if nodes[child].parent == id { earlier[child] } else { 0 }
    } by {
      one_more_child(nodes, earlier, values, child, id)
    }
  }

  prove every id in 0..nodes.size { values[id] == branch_sum(nodes, given, id) } by {
    children_add_up(nodes, given, values, id)
  }

  values
}

pub spec fn branch_sum(nodes: [Node], values: [i128], branch: Int) -> Int {
  range_list(0, nodes.size)
    .sum(id => if is_within(nodes, id, branch) { values.get(id) else 0 } else { 0 })
}
