// A tree of call stacks, in which stacks that begin with the same frames share those nodes.
import bytes { Bytes }
import ./stacks { Stack }

part proofs/branch_sums, proofs/depth_first, proofs/renumbering

// A node's position in its tree. It stands for the stack that leads from the root to it.
pub type NodeId = Size

// The empty stack. It's its own parent, and its name is empty.
pub const root = 0

// A function's position in its tree's names.
pub type NameId = Size

pub data Node { parent: NodeId, name: NameId }

// A Builder numbers a tree in one way, whatever order the stacks came in: the names are sorted, and
// the nodes are in depth-first order, with siblings sorted by name. A name may have no node, if a
// fold took the function's branches and kept its figures.
pub type Tree { pub readonly names: List<Text>, pub readonly nodes: List<Node> }
  where nodes.size > 0
    and every id in 1..nodes.size { nodes[id].parent < id }
    and every node in nodes { node.name < names.size }

pub Tree is Bytes { is_saved = true }

// Every node but the root comes after its parent.
pub spec fn is_rooted(nodes: [Node]) -> Bool {
  nodes.size > 0 and every id in 1..nodes.size { nodes[id].parent < id }
}

// Whether `node` is `branch` itself or one of its descendants.
pub spec fn is_within(nodes: [Node], node: Int, branch: Int) -> Bool {
  decreases node
  claim if result { branch <= node }

  if node == branch { return true }
  0 < node < nodes.size
    and nodes[node].parent < node
    and is_within(nodes, nodes[node].parent, branch)
}

pub spec fn Tree.empty() -> Tree {
  Tree { names: [""], nodes: [Node { parent: root, name: 0 }] }
}

// The stack that a node stands for.
pub spec fn Tree.stack(self, id: Int) -> Stack {
  decreases id

  if not (0 < id < @nodes.size) { return :empty }
  :call(@stack(@nodes[id].parent), @names[@nodes[id].name])
}

// Each name and each stack is stored once, and the nodes are in depth-first order.
pub spec fn Tree.is_canonical(self) -> Bool {
  @names[@nodes[root].name] == ""
    and @names.all_distinct(name => name)
    and @shares_stacks()
    and is_depth_first(@nodes)
}

pub spec fn Tree.shares_stacks(self) -> Bool {
  every a in 0..@nodes.size {
    every b in 0..@nodes.size { a == b or @stack(a) != @stack(b) }
  }
}

// All that comes between a node and its parent is in the parent's branch.
pub spec fn is_depth_first(nodes: [Node]) -> Bool {
  every id in 1..nodes.size {
    every other in nodes[id].parent..id { is_within(nodes, other, nodes[id].parent) }
  }
}

// Each node stands for the same stack as the one at its new id in `other`.
pub spec fn Tree.maps_to(self, other: Tree, new_ids: [NodeId]) -> Bool {
  new_ids.size == @nodes.size and every id, new_id in new_ids {
    new_id < other.nodes.size and other.stack(new_id) == @stack(id)
  }
}

// Each of these names is here, at its place in `ids`.
pub spec fn Tree.has_names(self, names: [Text], ids: [NameId]) -> Bool {
  ids.size == names.size
    and every index, id in ids { id < @names.size and @names[id] == names[index] }
}

pub fn Tree.size(self) -> Size { @nodes.size }

pub fn Tree.parent(self, id: NodeId) -> NodeId { @nodes[id].parent }

pub fn Tree.name(self, id: NodeId) -> Str { @names[@nodes[id].name] }

// Counts the functions that are in some stack.
pub fn Tree.function_count(self) -> Size { @used_names().count(used => used) }

// Says for each name whether it's in some stack.
fn Tree.used_names(self) -> List<Bool> {
  var is_used = List.filled(@names.size, false)
  for node in @nodes[1..] { is_used[node.name] = true }

  is_used
}

pub fn Tree.names_without_nodes(self) -> List<Text> {
  var names = List<Text>()
  for id, is_used in @used_names() {
    if not is_used { names.push(@names[id]) }
  }

  names
}

pub spec fn Tree.is_indexed_by(self, index: Map<Str, NameId>) -> Bool {
  every name, id in index { id < @names.size and @names[id] == name }
}

// This goes through all of the tree's names, so make it once for any number of lookups.
pub fn Tree.name_index(self) -> Map<Str, NameId> {
  claim @is_indexed_by(result)

  var ids = Map<Str, NameId>()
  for id, name in @names { ids[name] = id }

  ids
}

// Returns the ids of these names, which the index has to have.
pub fn name_ids(index: Map<Str, NameId>, names: [Text]) -> List<NameId> {
  claim every tree: Tree {
    if tree.is_indexed_by(index) { tree.has_names(names, result) }
  }

  names.map(name => index[name])
}

// Returns the function names of a node's stack, outermost first.
pub fn Tree.frames(self, id: NodeId) -> List<Str> {
  claim Stack.of(result) == @stack(id)

  var frames = List<Str>(), at = id
  while at != root {
    invariant with_calls(@stack(at), frames) == @stack(id)

    frames.push(@name(at))
    at = @parent(at)
  }

  proof calls_extend_frames([], frames)
  frames.reverse()
  frames
}

// Returns the number of nodes in each node's branch, counting itself.
pub fn Tree.branch_sizes(self) -> List<i128> {
  proved require is_depth_first(@nodes)

  // A branch is a run of ids.
  claim result.size == @nodes.size
  claim every branch, size in result {
    every id in 0..@nodes.size {
      is_within(@nodes, id, branch) == (branch <= id < branch + size)
    }
  }

  ones = List<i128>.filled(@size(), 1)
  prove every branch in 0..@nodes.size {
    every id in 0..@nodes.size {
      is_within(@nodes, id, branch) == (branch <= id < branch + branch_sum(@nodes, ones, branch))
    }
  } by {
    branch_is_run(@nodes, ones, branch, @nodes.size)
  }

  branch_sums(@nodes, ones)
}

// A tree that's still growing. Its ids are provisional until `finish` renumbers them.
pub type Builder {
  name_ids: Map<Text, Size>,
  node_ids: Map<Node, NodeId>,
  nodes: List<Node>,
  pub readonly stacks: ProofOnly<List<Stack>>,
}
  claim is_rooted(@nodes) and @stacks.size == @nodes.size and @stacks[root] == :empty
  claim numbers_names(@name_ids)
  claim finds_nodes(@node_ids, @nodes)
  claim spells_stacks(@name_ids, @nodes, @stacks)
  // No stack is stored twice.
  claim @stacks.all_distinct(stack => stack)

pub fn Builder.new() -> Builder {
  claim result.stacks.size == 1

  Builder {
    name_ids: Map.of_pairs([("", 0)]),
    node_ids: Map(),
    nodes: [Node { parent: root, name: 0 }],
    stacks: proof_only([Stack.empty]),
  }
}

// Every id that `earlier` gave out still stands for the same stack.
pub spec fn Builder.extends(self, earlier: Builder) -> Bool {
  earlier.stacks.size <= @stacks.size
    and every id in 0..earlier.stacks.size { @stacks[id] == earlier.stacks[id] }
}

// Each of the tree's first nodes is here, at its place in `ids`.
pub spec fn Builder.holds(self, tree: Tree, ids: [NodeId]) -> Bool {
  every node, id in ids { id < @stacks.size and @stacks[id] == tree.stack(node) }
}

pub fn Builder.size(self) -> Size { @nodes.size }

pub fn Builder.parent(self, id: NodeId) -> NodeId {
  require id < @nodes.size
  claim id == root or (result < id and @stacks[id] is :call(outer, _) and outer == @stacks[result])

  @nodes[id].parent
}

// Returns these nodes and all of their ancestors, apart from the root.
pub fn Builder.with_ancestors(self, starts: [NodeId]) -> Set<NodeId> {
  proved require every start in starts { start < @stacks.size }
  claim every id in result { 0 < id < @stacks.size }
  claim every id in 1..@stacks.size {
    result.has(id) == any start in starts { @stacks[start].starts_with(@stacks[id]) }
  }

  var found = Set<NodeId>()
  for index, start in starts {
    invariant every other: NodeId {
      found.has(other) == (other != root and is_above_any(@nodes, other, starts[..index]))
    }

    var id = start
    while id != root and found.add(id) {
      invariant id < @nodes.size
      invariant every other in 0..=id {
        is_within(@nodes, start, other) == is_within(@nodes, id, other)
      }

      invariant every other: NodeId {
        found.has(other)
          == ((other != root and is_above_any(@nodes, other, starts[..index]))
            or (other > id and is_within(@nodes, start, other)))
      }

      id = @parent(id)
    }

    prove every other in 1..=id {
      if is_within(@nodes, id, other) { is_above_any(@nodes, other, starts[..index]) }
    } by {
      ancestor_is_above_too(@nodes, id, other, starts[..index])
    }

    prove every other: NodeId {
      is_above_any(@nodes, other, starts[..index + 1])
        == (is_above_any(@nodes, other, starts[..index]) or is_within(@nodes, start, other))
    }
  }

  prove every start in starts {
    every id in 1..@stacks.size {
      is_within(@nodes, start, id) == @stacks[start].starts_with(@stacks[id])
    }
  } by {
    growing_branch_is_prefix(self, start, id)
  }

  found
}

// Returns the node for a call of `name` from the stack `parent`, and adds it if it's new.
pub fn Builder.child(edit self, parent: NodeId, name: Str) -> NodeId {
  require parent < @nodes.size
  claim @extends(old self)
  claim result < @stacks.size and @stacks[result] == :call(@stacks[parent], name)

  unused_name_id = @name_ids.size
  node = Node { parent, name: @name_ids.get_or_insert(name, unused_name_id) }
  prove numbers_names(@name_ids) and spells_stacks(@name_ids, @nodes, @stacks)
  prove @name_ids.get(name) == node.name
  id: NodeId = @node_ids.get_or_insert(node, @nodes.size)
  if id == @nodes.size {
    prove every other in 1..@nodes.size { @nodes[other] != node }
    prove every stack in @stacks { stack != :call(@stacks[parent], name) }
    @nodes.push(node)
    @stacks = proof_only(@stacks + [Stack.call(@stacks[parent], name)])
  }

  id
}

// Adds names that needn't have a node.
pub fn Builder.add_names(edit self, names: [Text]) {
  claim identical(@stacks, old @stacks)

  for name in names {
    invariant numbers_names(@name_ids) and spells_stacks(@name_ids, @nodes, @stacks)

    unused_name_id = @name_ids.size
    _ = @name_ids.get_or_insert(name, unused_name_id)
  }
}

// Adds all of another tree's stacks, and returns the provisional id for each of its nodes.
pub fn Builder.add_tree(edit self, tree: Tree) -> List<NodeId> {
  claim @extends(old self)
  claim result.size == tree.nodes.size and @holds(tree, result)

  var ids: List<NodeId> = [root]
  for id in 1..tree.size() { ids.push(@child(ids[tree.parent(id)], tree.name(id))) }

  ids
}

// Returns the finished tree, and the final id for each provisional one.
pub fn Builder.finish(self) -> (Tree, List<NodeId>) {
  claim result.0.is_canonical()

  // Renumbering changes no node's stack, and adds no node.
  claim result.0.nodes.size == @stacks.size and result.1.size == @stacks.size
  claim every id, final_id in result.1 {
    final_id < @stacks.size and result.0.stack(final_id) == @stacks[id]
  }

  (names, final_names) = sorted_names(@name_ids)
  renamed = @nodes.map(node => Node { ..node, name: final_names[node.name] })
  final_ids = depth_first_ids(renamed)
  tree = Tree { names, nodes: moved(renamed, final_ids) }
  proof moving_keeps_stacks(renamed, @stacks, final_ids, tree)
  (tree, final_ids)
}

// Returns the names in order, and the final id for each provisional one.
fn sorted_names(name_ids: Map<Text, Size>) -> (List<Text>, List<Size>) {
  proved require numbers_names(name_ids)
  claim result.0.all_distinct(name => name)
  claim every name, id in name_ids {
    id < result.1.size and result.1[id] < result.0.size and result.0[result.1[id]] == name
  }

  names = name_ids.keys().sorted()
  prove every name, _ in name_ids { names.has(name) }
  var final_names = List<Size>.filled(names.size, 0)
  for position, name in names {
    invariant every done in 0..position {
      name_ids.get(names[done]) is some(id) and final_names.get(id) == done
    }

    final_names[name_ids[name]] = position
  }

  (names, final_names)
}

fn moved(nodes: [Node], new_ids: [NodeId]) -> List<Node> {
  proved require is_depth_first_numbering(nodes, new_ids)
  claim is_moved(nodes, new_ids, result)

  var placed = copy nodes
  for id, node in nodes {
    placed[new_ids[id]] = Node { ..node, parent: new_ids[node.parent] }
  }

  placed
}

// Returns a tree with the stacks of all these trees, and each one's new node ids.
pub fn union(trees: [read Tree]) -> (Tree, List<List<NodeId>>) {
  claim result.0.is_canonical() and result.1.size == trees.size
  claim every index, tree in trees { tree.maps_to(result.0, result.1[index]) }

  var builder = Builder(), provisional_ids = List<List<NodeId>>()
  for index, tree in trees {
    invariant provisional_ids.size == index
    invariant every done, ids in provisional_ids {
      ids.size == trees[done].nodes.size and builder.holds(trees[done], ids)
    }

    provisional_ids.push(builder.add_tree(tree))
  }

  (united, final_ids) = builder.finish()
  (united, provisional_ids.map(ids => ids.map(id => final_ids[id])))
}

// Whatever is below a marked node is marked too.
pub spec fn Tree.marks_whole_branches(self, is_removed: [Bool]) -> Bool {
  is_removed.size == @nodes.size and every id in 1..@nodes.size {
    if is_removed[@nodes[id].parent] { is_removed[id] }
  }
}

// The node itself if it stays, or else the parent of the largest removed branch that it's in.
pub spec fn Tree.survivor(self, is_removed: [Bool], id: Int) -> Int {
  decreases id

  if 0 < id < @nodes.size and is_removed.get(id) == true {
    @survivor(is_removed, @nodes[id].parent)
  } else {
    id
  }
}

// Returns the tree without the marked branches, and each node's new id. A node that's removed gets
// the id of its nearest remaining ancestor. A name with no node left goes, unless it's to be kept.
pub fn Tree.pruned(self, is_removed: [Bool], kept_names: [Text] = []) -> (Tree, List<NodeId>) {
  proved require @marks_whole_branches(is_removed)
  claim result.0.is_canonical() and result.1.size == @nodes.size
  claim every id, new_id in result.1 { result.0.stack(new_id) == @stack(@survivor(is_removed, id)) }

  var builder = Builder(), ids: List<NodeId> = [root]
  builder.add_names(kept_names)
  for id in 1..@size() {
    invariant ids.size == id
    invariant every done, at in ids {
      at < builder.stacks.size and builder.stacks[at] == @stack(@survivor(is_removed, done))
    }

    parent = ids[@parent(id)]
    ids.push(if is_removed[id] { parent } else { builder.child(parent, @name(id)) })
  }

  (pruned, final_ids) = builder.finish()
  (pruned, ids.map(id => final_ids[id]))
}

// Returns each node's position in a depth-first walk that takes siblings in order of their names.
// It doesn't recurse, since a compiler's stacks can be very deep.
fn depth_first_ids(nodes: [Node]) -> List<NodeId> {
  proved require is_rooted(nodes)
  claim is_depth_first_numbering(nodes, result)

  sizes = branch_sums(nodes, List.filled(nodes.size, 1))
  var ids = offsets_from_parents(nodes, sizes)
  spec offsets = ids
  for id in 1..nodes.size {
    invariant ids.size == nodes.size and ids[root] == 0
    invariant every done in 1..id { ids[done] == offsets[done] + ids[nodes[done].parent] }
    invariant every left in id..nodes.size { ids[left] == offsets[left] }

    ids[id] += ids[nodes[id].parent]
  }

  proof layout_is_depth_first(nodes, sizes, offsets, ids)
  ids
}

// A node comes after its parent, and after the whole branch of each earlier sibling.
fn offsets_from_parents(nodes: [Node], sizes: [i128]) -> List<Size> {
  proved require is_rooted(nodes) and are_branch_sizes(nodes, sizes)
  claim is_packed(nodes, sizes, result)

  var by_name = List.filled_by(nodes.size - 1, index => index + 1)
  by_name.sort_by_int(id => nodes[id].name)
  proof every_child_once(nodes, sizes, by_name)

  var offsets = List<Size>.filled(nodes.size, 0), used = List<Size>.filled(nodes.size, 1)
  for index, id in by_name {
    invariant offsets.size == nodes.size and used.size == nodes.size and offsets[root] == 0
    invariant every at in 0..nodes.size {
      used[at] >= 1 and used[at] == 1 + children_sum(nodes, sizes, by_name[..index], at)
    }

    invariant every done in 0..index {
      1 <= offsets[by_name[done]]
        and offsets[by_name[done]] + sizes[by_name[done]] <= used[nodes[by_name[done]].parent]
    }

    invariant every a in 0..index {
      every b in 0..index { are_apart(nodes, sizes, offsets, by_name[a], by_name[b]) }
    }

    offsets[id] = used[nodes[id].parent]
    used[nodes[id].parent] += Size(sizes[id])
  }

  offsets
}

// Adds up the values of each node's branch. Children come after their parents, so one backward pass
// is enough.
pub fn branch_sums(nodes: [Node], take values: List<i128>) -> List<i128> {
  proved require is_rooted(nodes) and values.size == nodes.size
  claim adds_children(nodes, old values, result)
  claim every id in 0..nodes.size { result[id] == branch_sum(nodes, old values, id) }

  spec given = values
  for child in reverse 1..nodes.size {
    invariant every id in 0..nodes.size {
      values[id] == given[id] + children_sum(nodes, values, range_list(child, nodes.size), id)
    }

    spec earlier = values
    values[nodes[child].parent] += values[child]
    prove every id in 0..nodes.size {
      children_sum(nodes, values, range_list(child, nodes.size), id)
        == children_sum(nodes, earlier, range_list(child + 1, nodes.size), id)
          + if nodes[child].parent == id { earlier[child] } else { 0 }
    } by {
      one_more_child(nodes, earlier, values, child, id)
    }
  }

  prove every id in 0..nodes.size { values[id] == branch_sum(nodes, given, id) } by {
    children_add_up(nodes, given, values, id)
  }

  values
}

pub spec fn branch_sum(nodes: [Node], values: [i128], branch: Int) -> Int {
  range_list(0, nodes.size)
    .sum(id => if is_within(nodes, id, branch) { values.get(id) else 0 } else { 0 })
}
