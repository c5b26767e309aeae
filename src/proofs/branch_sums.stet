// Why adding each node's value to its parent's gives the sum of every branch.
part of tree

// The sum of the values of those `ids` that are children of `parent`.
spec fn children_sum(nodes: [Node], values: [i128], ids: [Int], parent: Int) -> Int {
  ids.sum(id => if 0 <= id < nodes.size and nodes[id].parent == parent {
    values.get(id) else 0
  } else {
    0
  })
}

// Each node's sum is its own value, plus its children's sums.
pub spec fn adds_children(nodes: [Node], values: [i128], sums: [i128]) -> Bool {
  values.size == nodes.size and sums.size == nodes.size and every id in 0..nodes.size {
    sums[id] == values[id] + children_sum(nodes, sums, range_list(1, nodes.size), id)
  }
}

proof fn one_more_child(nodes: [Node], earlier: [i128], later: [i128], child: Int, parent: Int) {
  require 0 < child < nodes.size, earlier.size == nodes.size, later.size == nodes.size
  require every id in child..nodes.size { later[id] == earlier[id] }
  claim children_sum(nodes, later, range_list(child, nodes.size), parent)
    == children_sum(nodes, earlier, range_list(child + 1, nodes.size), parent)
      + if nodes[child].parent == parent { earlier[child] } else { 0 }
}

// The sums of the nodes whose parents are in the branch, and come before `passed`.
spec fn handed_up(nodes: [Node], sums: [i128], branch: Int, passed: Int) -> Int {
  range_list(1, nodes.size).sum(id => {
    if 0 < id < nodes.size
        and nodes[id].parent < passed
        and is_within(nodes, nodes[id].parent, branch) {
      sums.get(id) else 0
    } else {
      0
    }
  })
}

// The part of a branch's sum that's before `passed`.
spec fn partial_sum(nodes: [Node], values: [i128], branch: Int, passed: Int) -> Int {
  range_list(0, passed)
    .sum(id => if is_within(nodes, id, branch) { values.get(id) else 0 } else { 0 })
}

proof fn adds_up_so_far(nodes: [Node], values: [i128], sums: [i128], branch: Int, passed: Int) {
  require adds_children(nodes, values, sums), 0 <= passed <= nodes.size
  decreases passed
  claim partial_sum(nodes, sums, branch, passed)
    == partial_sum(nodes, values, branch, passed) + handed_up(nodes, sums, branch, passed)

  if passed > 0 {
    last = passed - 1
    adds_up_so_far(nodes, values, sums, branch, last)
    prove handed_up(nodes, sums, branch, passed)
      == handed_up(nodes, sums, branch, last)
        + if is_within(nodes, last, branch) {
          children_sum(nodes, sums, range_list(1, nodes.size), last)
        } else {
          0
        }
  }
}

// Add up `adds_children` over a branch, and every sum but the branch's own is on both sides.
proof fn children_add_up(nodes: [Node], values: [i128], sums: [i128], branch: Int) {
  require is_rooted(nodes), adds_children(nodes, values, sums), 0 <= branch < nodes.size
  claim sums[branch] == branch_sum(nodes, values, branch)

  adds_up_so_far(nodes, values, sums, branch, nodes.size)
  sum_differs_at(
    range_list(0, nodes.size),
    branch,
    id => if is_within(nodes, id, branch) { sums.get(id) else 0 } else { 0 },
    id => if id != branch and is_within(nodes, id, branch) { sums.get(id) else 0 } else { 0 },
  )
  prove handed_up(nodes, sums, branch, nodes.size)
    == range_list(1, nodes.size).sum(id => if id != branch and is_within(nodes, id, branch) {
      sums.get(id) else 0
    } else {
      0
    })
}
