// Why one backward pass over a tree gives every branch's weight.
part of significance

// Where a node's samples are, once each node from `passed` on has added its own to its parent's.
spec fn holder(tree: Tree, node: Int, passed: Int) -> Int {
  decreases node

  if node >= passed and 0 < node < tree.nodes.size {
    holder(tree, tree.nodes[node].parent, passed)
  } else {
    node
  }
}

// The samples that node `id` holds at that point.
spec fn gathered(tree: Tree, counts: [Count], passed: Int, id: Int) -> Int {
  counts.sum(count => if holder(tree, count.node, passed) == id {
    count.own + count.folded
  } else {
    0
  })
}

proof fn holder_is_ancestor(tree: Tree, node: Int, id: Int) {
  claim (holder(tree, node, id + 1) == id) == is_within(tree.nodes, node, id)
}

proof fn holder_moves_up(tree: Tree, node: Int, child: Int) {
  require 0 < child < tree.nodes.size
  claim holder(tree, node, child)
    == if holder(tree, node, child + 1) == child {
      tree.nodes[child].parent
    } else {
      holder(tree, node, child + 1)
    }
}

proof fn has_gathered_its_branch(tree: Tree, counts: [Count], id: Int) {
  claim gathered(tree, counts, id + 1, id) == weight(tree, counts, id)

  if counts.last() is some(last) {
    holder_is_ancestor(tree, last.node, id)
    has_gathered_its_branch(tree, counts[..counts.size - 1], id)
  }
}

proof fn passes_to_parent(tree: Tree, counts: [Count], child: Int, id: Int) {
  require 0 <= id < child < tree.nodes.size
  claim gathered(tree, counts, child, id)
    == gathered(tree, counts, child + 1, id)
      + if id == tree.nodes[child].parent { gathered(tree, counts, child + 1, child) } else { 0 }

  if counts.last() is some(last) {
    holder_moves_up(tree, last.node, child)
    passes_to_parent(tree, counts[..counts.size - 1], child, id)
  }
}

proof fn is_within_parent(tree: Tree, node: Int, id: Int) {
  require 0 < id < tree.nodes.size
  claim if is_within(tree.nodes, node, id) { is_within(tree.nodes, node, tree.nodes[id].parent) }
}

proof fn parent_is_no_lighter(tree: Tree, counts: [Count], id: Int) {
  require 0 < id < tree.nodes.size
  claim weight(tree, counts, id) <= weight(tree, counts, tree.nodes[id].parent)

  if counts.last() is some(last) {
    is_within_parent(tree, last.node, id)
    parent_is_no_lighter(tree, counts[..counts.size - 1], id)
  }
}
