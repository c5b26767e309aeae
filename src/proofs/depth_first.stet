// Why packing each branch into its parent's run of ids gives every node an id of its own.
part of tree

// No two nodes have the same id, a node comes after its parent, and all that comes between them is
// in the parent's branch.
spec fn is_depth_first_numbering(nodes: [Node], ids: [NodeId]) -> Bool {
  is_rooted(nodes)
    and ids.size == nodes.size
    and ids[root] == root
    and every id in 0..nodes.size { ids[id] < nodes.size }
    and every id in 1..nodes.size { ids[nodes[id].parent] < ids[id] }
    and every a in 0..nodes.size {
      every b in 0..nodes.size { a == b or ids[a] != ids[b] }
    }
    and every id in 1..nodes.size {
      every other in 0..nodes.size {
        if ids[nodes[id].parent] <= ids[other] <= ids[id] {
          is_within(nodes, other, nodes[id].parent)
        }
      }
    }
}

spec fn are_branch_sizes(nodes: [Node], sizes: [i128]) -> Bool {
  sizes.size == nodes.size and every id in 0..nodes.size {
    sizes[id] == 1 + children_sum(nodes, sizes, range_list(1, nodes.size), id)
  }
}

// If the two are siblings, their runs don't overlap.
spec fn are_apart(nodes: [Node], sizes: [i128], offsets: [Size], a: Int, b: Int) -> Bool {
  require sizes.size == nodes.size,
    offsets.size == nodes.size,
    0 <= a < nodes.size,
    0 <= b < nodes.size

  a == b
    or nodes[a].parent != nodes[b].parent
    or offsets[a] + sizes[a] <= offsets[b]
    or offsets[b] + sizes[b] <= offsets[a]
}

// Each branch fits in its parent's run, after the parent itself, and apart from its siblings.
spec fn is_packed(nodes: [Node], sizes: [i128], offsets: [Size]) -> Bool {
  is_rooted(nodes)
    and sizes.size == nodes.size
    and offsets.size == nodes.size
    and offsets[root] == 0
    and every id in 0..nodes.size { sizes[id] >= 1 }
    and every id in 1..nodes.size {
      1 <= offsets[id] and offsets[id] + sizes[id] <= sizes[nodes[id].parent]
    }
    and every a in 1..nodes.size {
      every b in 1..nodes.size { are_apart(nodes, sizes, offsets, a, b) }
    }
}

spec fn is_layout(nodes: [Node], sizes: [i128], offsets: [Size], ids: [NodeId]) -> Bool {
  is_packed(nodes, sizes, offsets)
    and ids.size == nodes.size
    and ids[root] == 0
    and every id in 1..nodes.size { ids[id] == offsets[id] + ids[nodes[id].parent] }
}

proof fn every_child_once(nodes: [Node], sizes: [i128], order: [Int]) {
  require are_branch_sizes(nodes, sizes), is_permutation(order, range_list(1, nodes.size))
  claim order.all_distinct(id => id)
  claim every id in order { 1 <= id < nodes.size }
  claim every id in 1..nodes.size { order.has(id) } by {
    prove range_list(1, nodes.size)[id - 1] == id
  }

  claim every id in 0..nodes.size { sizes[id] == 1 + children_sum(nodes, sizes, order, id) }
}

pub proof fn is_within_root(nodes: [Node], id: Int) {
  require is_rooted(nodes), 0 <= id < nodes.size
  decreases id
  claim is_within(nodes, id, root)

  if id > 0 { is_within_root(nodes, nodes[id].parent) }
}

// Of two nodes' runs, either one is inside the other, or they don't overlap.
proof fn runs_nest(nodes: [Node], sizes: [i128], offsets: [Size], ids: [NodeId], a: Int, b: Int) {
  require is_layout(nodes, sizes, offsets, ids), 0 <= a < nodes.size, 0 <= b < nodes.size
  require is_within(nodes, a, b)
  decreases a
  claim ids[b] <= ids[a] and ids[a] + sizes[a] <= ids[b] + sizes[b]
  claim a == b or ids[b] < ids[a]

  if a != b { runs_nest(nodes, sizes, offsets, ids, nodes[a].parent, b) }
}

proof fn runs_are_apart(
  nodes: [Node],
  sizes: [i128],
  offsets: [Size],
  ids: [NodeId],
  a: Int,
  b: Int,
) {
  require is_layout(nodes, sizes, offsets, ids), 0 <= a < nodes.size, 0 <= b < nodes.size
  require not is_within(nodes, a, b), not is_within(nodes, b, a)
  decreases a + b
  claim ids[a] + sizes[a] <= ids[b] or ids[b] + sizes[b] <= ids[a]

  is_within_root(nodes, b)
  if not is_within(nodes, b, nodes[a].parent) {
    runs_are_apart(nodes, sizes, offsets, ids, nodes[a].parent, b)
  } else if not is_within(nodes, a, nodes[b].parent) {
    runs_are_apart(nodes, sizes, offsets, ids, a, nodes[b].parent)
  } else {
    // Each is within the other's parent, so they're siblings.
    prove are_apart(nodes, sizes, offsets, a, b)
  }
}

proof fn run_is_branch(
  nodes: [Node],
  sizes: [i128],
  offsets: [Size],
  ids: [NodeId],
  a: Int,
  b: Int,
) {
  require is_layout(nodes, sizes, offsets, ids), 0 <= a < nodes.size, 0 <= b < nodes.size
  claim is_within(nodes, a, b) == (ids[b] <= ids[a] < ids[b] + sizes[b])
  claim a == b or ids[a] != ids[b]

  if is_within(nodes, a, b) {
    runs_nest(nodes, sizes, offsets, ids, a, b)
  } else if is_within(nodes, b, a) {
    runs_nest(nodes, sizes, offsets, ids, b, a)
  } else {
    runs_are_apart(nodes, sizes, offsets, ids, a, b)
  }
}

proof fn layout_is_depth_first(nodes: [Node], sizes: [i128], offsets: [Size], ids: [NodeId]) {
  require is_layout(nodes, sizes, offsets, ids), sizes[root] <= nodes.size
  claim is_depth_first_numbering(nodes, ids)

  prove every id in 0..nodes.size { ids[id] < nodes.size } by {
    is_within_root(nodes, id)
    run_is_branch(nodes, sizes, offsets, ids, id, root)
  }

  prove every id in 1..nodes.size {
    every other in 0..nodes.size {
      if ids[nodes[id].parent] <= ids[other] <= ids[id] {
        is_within(nodes, other, nodes[id].parent)
      }
    }
  } by {
    run_is_branch(nodes, sizes, offsets, ids, other, nodes[id].parent)
  }
}

proof fn branch_has_no_gaps(nodes: [Node], branch: Int, middle: Int, id: Int) {
  require is_depth_first(nodes), 0 <= branch <= middle <= id, is_within(nodes, id, branch)
  decreases id
  claim is_within(nodes, middle, branch)

  if middle < id {
    parent = nodes[id].parent
    if middle <= parent {
      branch_has_no_gaps(nodes, branch, middle, parent)
    } else {
      within_is_transitive(nodes, middle, parent, branch)
    }
  }
}

proof fn branch_is_run(nodes: [Node], ones: [i128], branch: Int, end: Int) {
  require is_depth_first(nodes), ones.size == nodes.size, every one in ones { one == 1 }
  require 0 <= branch, 0 <= end <= nodes.size
  decreases end
  claim 0 <= partial_sum(nodes, ones, branch, end) <= max(end - branch, 0)
  claim every id in 0..end {
    is_within(nodes, id, branch) == (branch <= id < branch + partial_sum(nodes, ones, branch, end))
  }

  if end > 0 {
    branch_is_run(nodes, ones, branch, end - 1)
    if branch < end - 1 and is_within(nodes, end - 1, branch) {
      branch_has_no_gaps(nodes, branch, end - 2, end - 1)
    }
  }
}
