// Why a Builder's nodes stand for the same stacks once they're renumbered.
part of tree

// Each name has an id of its own.
spec fn numbers_names(ids_by_name: Map<Text, Size>) -> Bool {
  every _, id in ids_by_name { id < ids_by_name.size } and every a, a_id in ids_by_name {
    every b, b_id in ids_by_name { a == b or a_id != b_id }
  }
}

spec fn finds_nodes(ids_by_node: Map<Node, NodeId>, nodes: [Node]) -> Bool {
  every id in 1..nodes.size { ids_by_node.get(nodes[id]) == id }
    and every node, id in ids_by_node { 0 < id < nodes.size and nodes[id] == node }
}

// Each node's stack is its parent's, and then its own name.
spec fn spells_stacks(ids_by_name: Map<Text, Size>, nodes: [Node], stacks: [Stack]) -> Bool {
  is_rooted(nodes)
    and stacks.size == nodes.size
    and ids_by_name.get("") == nodes[root].name
    and every id in 1..nodes.size {
      stacks[id] is :call(caller, name)
        and caller == stacks[nodes[id].parent]
        and ids_by_name.get(name) == nodes[id].name
    }
}

// The same, once the names are in a list.
spec fn is_named_by(names: [Text], nodes: [Node], stacks: [Stack]) -> Bool {
  is_rooted(nodes)
    and stacks.size == nodes.size
    and stacks[root] == :empty
    and every node in nodes { node.name < names.size }
    and names[nodes[root].name] == ""
    and every id in 1..nodes.size {
      stacks[id] == :call(stacks[nodes[id].parent], names[nodes[id].name])
    }
}

// The nodes before `end` are in `placed`, at their new ids and with their parents' new ids.
spec fn are_placed(nodes: [Node], ids: [NodeId], placed: [Node], end: Int) -> Bool {
  is_depth_first_numbering(nodes, ids)
    and placed.size == nodes.size
    and end <= nodes.size
    and every id in 0..end {
      placed[ids[id]].name == nodes[id].name and ids.get(nodes[id].parent) == placed[ids[id]].parent
    }
}

spec fn is_moved(nodes: [Node], ids: [NodeId], placed: [Node]) -> Bool {
  are_placed(nodes, ids, placed, nodes.size)
}

// The node that got this new id. There is one, since there are only as many ids as nodes.
spec fn source_of(nodes: [Node], ids: [NodeId], new_id: Int) -> Int {
  require is_depth_first_numbering(nodes, ids), 0 <= new_id < nodes.size
  claim 0 <= result < nodes.size and ids[result] == new_id by {
    pigeonhole_in_range(ids, id => id, 0, nodes.size)
  }

  ids.find_where(id => id == new_id) else 0
}

proof fn moving_keeps_stack(nodes: [Node], stacks: [Stack], ids: [NodeId], tree: Tree, id: Int) {
  require is_named_by(tree.names, nodes, stacks),
    is_moved(nodes, ids, tree.nodes),
    0 <= id < nodes.size
  decreases id
  claim tree.stack(ids[id]) == stacks[id]

  if id > 0 {
    moving_keeps_stack(nodes, stacks, ids, tree, nodes[id].parent)
  }
}

proof fn moving_keeps_branch(nodes: [Node], ids: [NodeId], placed: [Node], id: Int, branch: Int) {
  require is_moved(nodes, ids, placed), 0 <= branch <= id < nodes.size, is_within(nodes, id, branch)
  decreases id
  claim is_within(placed, ids[id], ids[branch])

  if id != branch {
    moving_keeps_branch(nodes, ids, placed, nodes[id].parent, branch)
  }
}

proof fn moving_keeps_stacks(nodes: [Node], stacks: [Stack], ids: [NodeId], tree: Tree) {
  require is_named_by(tree.names, nodes, stacks), is_moved(nodes, ids, tree.nodes)
  require stacks.all_distinct(stack => stack)
  claim every id in 0..nodes.size { tree.stack(ids[id]) == stacks[id] }
  claim tree.shares_stacks() and is_depth_first(tree.nodes)

  prove every id in 0..nodes.size { tree.stack(ids[id]) == stacks[id] } by {
    moving_keeps_stack(nodes, stacks, ids, tree, id)
  }

  prove every a in 0..nodes.size {
    every b in 0..nodes.size { a == b or tree.stack(a) != tree.stack(b) }
  } by {
    prove tree.stack(a) == stacks[source_of(nodes, ids, a)]
    prove tree.stack(b) == stacks[source_of(nodes, ids, b)]
  }

  prove every id in 1..nodes.size {
    every other in tree.nodes[id].parent..id { is_within(tree.nodes, other, tree.nodes[id].parent) }
  } by {
    parent = nodes[source_of(nodes, ids, id)].parent
    moving_keeps_branch(nodes, ids, tree.nodes, source_of(nodes, ids, other), parent)
  }
}

pub proof fn branch_is_prefix(tree: Tree, id: Int, branch: Int) {
  require tree.shares_stacks(), 0 <= id < tree.nodes.size, 0 <= branch < tree.nodes.size
  decreases id
  claim is_within(tree.nodes, id, branch) == tree.stack(id).starts_with(tree.stack(branch))

  if id > 0 { branch_is_prefix(tree, tree.nodes[id].parent, branch) }
}

proof fn growing_branch_is_prefix(builder: Builder, id: Int, branch: Int) {
  require 0 <= id < builder.nodes.size, 0 <= branch < builder.nodes.size
  decreases id
  claim is_within(builder.nodes, id, branch)
    == builder.stacks[id].starts_with(builder.stacks[branch])

  if id > 0 {
    growing_branch_is_prefix(builder, builder.nodes[id].parent, branch)
  }
}

pub proof fn has_every_prefix(builder: Builder, id: Int, prefix: Stack) {
  require 0 <= id < builder.stacks.size, builder.stacks[id].starts_with(prefix)
  decreases id
  claim builder.stacks.has(prefix)

  if builder.stacks[id] != prefix { has_every_prefix(builder, builder.nodes[id].parent, prefix) }
}

spec fn is_above_any(nodes: [Node], branch: Int, ids: [NodeId]) -> Bool {
  any id in ids { is_within(nodes, id, branch) }
}

pub proof fn within_is_transitive(nodes: [Node], id: Int, inner: Int, outer: Int) {
  decreases id
  claim if is_within(nodes, id, inner) and is_within(nodes, inner, outer) {
    is_within(nodes, id, outer)
  }

  if 0 < id < nodes.size and nodes[id].parent < id {
    within_is_transitive(nodes, nodes[id].parent, inner, outer)
  }
}

proof fn ancestor_is_above_too(nodes: [Node], inner: Int, outer: Int, ids: [NodeId]) {
  require is_above_any(nodes, inner, ids), is_within(nodes, inner, outer)
  claim is_above_any(nodes, outer, ids)

  if ids.first_where(id => is_within(nodes, id, inner)) is some(below) {
    within_is_transitive(nodes, below, inner, outer)
  }
}

// The calls are innermost first.
spec fn with_calls(outer: Stack, calls: [Str]) -> Stack {
  decreases calls.size

  last = calls.last() else return outer
  with_calls(:call(outer, last), calls[..calls.size - 1])
}

proof fn calls_extend_frames(frames: [Str], calls: [Str]) {
  decreases calls.size
  claim with_calls(Stack.of(frames), calls) == Stack.of(frames + calls.reversed())

  if calls.last() is some(last) {
    rest = calls[..calls.size - 1]
    calls_extend_frames(frames + [last], rest)
  }
}
