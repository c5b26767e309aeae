// Giving a Builder's names and nodes their final ids.
part of tree

// Returns the names in order, and the final id for each provisional one.
fn sorted_names(ids_by_name: Map<Text, Size>) -> (List<Text>, List<Size>) {
  proved require numbers_names(ids_by_name)
  claim result.0.all_distinct(name => name)
  claim every name, id in ids_by_name {
    id < result.1.size and result.1[id] < result.0.size and result.0[result.1[id]] == name
  }

  names = ids_by_name.keys().sorted()
  prove every name, _ in ids_by_name { names.has(name) }
  var final_names = List<Size>.filled(names.size, 0)
  for position, name in names {
    invariant every done in 0..position {
      ids_by_name.get(names[done]) is some(id) and final_names.get(id) == done
    }

    final_names[ids_by_name[name]] = position
  }

  (names, final_names)
}

// Returns each node's position in a depth-first walk that takes siblings in order of their names.
// It doesn't recurse, since a compiler's stacks can be very deep.
fn depth_first_ids(nodes: [Node]) -> List<NodeId> {
  proved require is_rooted(nodes)
  claim is_depth_first_numbering(nodes, result)

  sizes = branch_sums(nodes, List.filled(nodes.size, 1))
  var ids = offsets_from_parents(nodes, sizes)
  spec offsets = ids
  for id in 1..nodes.size {
    invariant ids.size == nodes.size and ids[root] == 0
    invariant every done in 1..id { ids[done] == offsets[done] + ids[nodes[done].parent] }
    invariant every left in id..nodes.size { ids[left] == offsets[left] }

    ids[id] += ids[nodes[id].parent]
  }

  proof layout_is_depth_first(nodes, sizes, offsets, ids)
  ids
}

// A node comes after its parent, and after the whole branch of each earlier sibling.
fn offsets_from_parents(nodes: [Node], sizes: [i128]) -> List<Size> {
  proved require is_rooted(nodes) and are_branch_sizes(nodes, sizes)
  claim is_packed(nodes, sizes, result)

  var by_name = List.filled_by(nodes.size - 1, index => index + 1)
  by_name.sort_by_int(id => nodes[id].name)
  proof every_child_once(nodes, sizes, by_name)

  var offsets = List<Size>.filled(nodes.size, 0), used = List<Size>.filled(nodes.size, 1)
  for index, id in by_name {
    invariant offsets.size == nodes.size and used.size == nodes.size and offsets[root] == 0
    invariant every at in 0..nodes.size {
      used[at] >= 1 and used[at] == 1 + children_sum(nodes, sizes, by_name[..index], at)
    }

    invariant every done in 0..index {
      1 <= offsets[by_name[done]]
        and offsets[by_name[done]] + sizes[by_name[done]] <= used[nodes[by_name[done]].parent]
    }

    invariant every a in 0..index {
      every b in 0..index { are_apart(nodes, sizes, offsets, by_name[a], by_name[b]) }
    }

    offsets[id] = used[nodes[id].parent]
    used[nodes[id].parent] += Size(sizes[id])
  }

  offsets
}

fn moved(nodes: [Node], new_ids: [NodeId]) -> List<Node> {
  proved require is_depth_first_numbering(nodes, new_ids)
  claim is_moved(nodes, new_ids, result)

  var placed = copy nodes
  for id, node in nodes {
    placed[new_ids[id]] = Node { ..node, parent: new_ids[node.parent] }
  }

  placed
}
