// A tree of call stacks, in which stacks that begin with the same frames share those nodes.
import bytes { Bytes }

// A node's position in its tree. It stands for the stack that leads from the root to it.
pub type NodeId = Size

// The empty stack. It's its own parent, and its name is empty.
pub const root = 0

// `name` is a position in the tree's names.
pub data Node { parent: NodeId, name: Size }

// A Builder numbers a tree in one way, whatever order the stacks came in: the names are sorted, and
// the nodes are in depth-first order, with siblings sorted by name.
pub type Tree { pub readonly names: List<Text>, pub readonly nodes: List<Node> }
  where nodes.size > 0
    and every id in 1..nodes.size { nodes[id].parent < id }
    and every node in nodes { node.name < names.size }

pub Tree is Bytes { is_saved = true }

pub fn Tree.size(self) -> Size { @nodes.size }

pub fn Tree.parent(self, id: NodeId) -> NodeId { @nodes[id].parent }

pub fn Tree.name(self, id: NodeId) -> Str { @names[@nodes[id].name] }

// Returns the function names of a node's stack, outermost first.
pub fn Tree.frames(self, id: NodeId) -> List<Str> {
  var frames = List<Str>(), at = id
  while at != root {
    frames.push(@name(at))
    at = @parent(at)
  }

  frames.reverse()
  frames
}

// Returns the number of nodes in each node's branch, counting itself.
pub fn Tree.branch_sizes(self) -> List<Int> { branch_sizes_of(@nodes) }

// A tree that's still growing. Its ids are provisional until `finish` renumbers them.
pub type Builder { name_ids: Map<Text, Size>, node_ids: Map<Node, NodeId>, nodes: List<Node> }

pub fn Builder.new() -> Builder {
  Builder {
    name_ids: Map.of_pairs([("", 0)]),
    node_ids: Map(),
    nodes: [Node { parent: root, name: 0 }],
  }
}

pub fn Builder.size(self) -> Size { @nodes.size }

pub fn Builder.parent(self, id: NodeId) -> NodeId { @nodes[id].parent }

// Returns the node for a call of `name` from the stack `parent`, and adds it if it's new.
pub fn Builder.child(edit self, parent: NodeId, name: Str) -> NodeId {
  require parent < @nodes.size

  unused_name_id = @name_ids.size
  node = Node { parent, name: @name_ids.get_or_insert(name, unused_name_id) }
  id: NodeId = @node_ids.get_or_insert(node, @nodes.size)
  if id == @nodes.size { @nodes.push(node) }
  id
}

// Adds all of another tree's stacks, and returns the provisional id for each of its nodes.
pub fn Builder.add_tree(edit self, tree: Tree) -> List<NodeId> {
  var ids: List<NodeId> = [root]
  for id in 1..tree.size() { ids.push(@child(ids[tree.parent(id)], tree.name(id))) }
  ids
}

// Returns the finished tree, and the final id for each provisional one.
pub fn Builder.finish(self) -> (Tree, List<NodeId>) {
  names = @name_ids.keys().sorted()
  var final_names = List<Size>.filled(names.size, 0)
  for position, name in names { final_names[@name_ids[name]] = position }

  renamed = @nodes.map(node => Node { ..node, name: final_names[node.name] })
  final_ids = depth_first_ids(renamed)
  var nodes = copy renamed
  for id, node in renamed {
    nodes[final_ids[id]] = Node { ..node, parent: final_ids[node.parent] }
  }

  (Tree { names, nodes }, final_ids)
}

// Returns a tree with the stacks of all these trees, and for each of them, its nodes' new ids.
pub fn union(trees: [read Tree]) -> (Tree, List<List<NodeId>>) {
  var builder = Builder(), provisional_ids = List<List<NodeId>>()
  for tree in trees { provisional_ids.push(builder.add_tree(tree)) }
  (united, final_ids) = builder.finish()
  (united, provisional_ids.map(ids => ids.map(id => final_ids[id])))
}

// Returns the tree without the marked branches or the names that only they used, and each node's
// new id. A node that's removed gets the id of its nearest remaining ancestor.
pub fn Tree.pruned(self, is_removed: [Bool]) -> (Tree, List<NodeId>) {
  var builder = Builder(), ids: List<NodeId> = [root]
  for id in 1..@size() {
    parent = ids[@parent(id)]
    ids.push(if is_removed[id] { parent } else { builder.child(parent, @name(id)) })
  }

  (pruned, final_ids) = builder.finish()
  (pruned, ids.map(id => final_ids[id]))
}

// Returns each node's position in a depth-first walk that takes siblings in order of their names.
// It doesn't recurse, since a compiler's stacks can be very deep.
fn depth_first_ids(nodes: [Node]) -> List<NodeId> {
  branch_sizes = branch_sizes_of(nodes)
  var by_name = List.filled_by(nodes.size - 1, index => index + 1)
  by_name.sort_by_int(id => nodes[id].name)

  // A node comes after its parent, and after the whole branch of each earlier sibling.
  var ids = List<NodeId>.filled(nodes.size, root), next_offsets = List.filled(nodes.size, 1)
  for id in by_name {
    ids[id] = next_offsets[nodes[id].parent]
    next_offsets[nodes[id].parent] += branch_sizes[id]
  }

  for id in 1..nodes.size { ids[id] += ids[nodes[id].parent] }
  ids
}

fn branch_sizes_of(nodes: [Node]) -> List<Int> {
  var sizes = List.filled(nodes.size, 1)
  for id in reverse 1..nodes.size { sizes[nodes[id].parent] += sizes[id] }
  sizes
}
