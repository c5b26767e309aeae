// Making a tree: a call at a time, from several trees, or from part of one.
part of tree

// A tree that's still growing. Its ids are provisional until `finish` renumbers them.
pub type Builder {
  ids_by_name: Map<Text, Size>,
  ids_by_node: Map<Node, NodeId>,
  nodes: List<Node>,
  pub readonly stacks: ProofOnly<List<Stack>>,
}
  claim is_rooted(@nodes) and @stacks.size == @nodes.size and @stacks[root] == :empty
  claim numbers_names(@ids_by_name)
  claim finds_nodes(@ids_by_node, @nodes)
  claim spells_stacks(@ids_by_name, @nodes, @stacks)
  // No stack is stored twice.
  claim @stacks.all_distinct(stack => stack)

pub fn Builder.new() -> Builder {
  claim result.stacks.size == 1

  Builder {
    ids_by_name: Map.of_pairs([("", 0)]),
    ids_by_node: Map(),
    nodes: [Node { parent: root, name: 0 }],
    stacks: proof_only([Stack.empty]),
  }
}

// Every id that `earlier` gave out still stands for the same stack.
pub spec fn Builder.extends(self, earlier: Builder) -> Bool {
  earlier.stacks.size <= @stacks.size
    and every id in 0..earlier.stacks.size { @stacks[id] == earlier.stacks[id] }
}

// Each of the tree's first nodes is here, at its place in `ids`.
pub spec fn Builder.holds(self, tree: Tree, ids: [NodeId]) -> Bool {
  every node, id in ids { id < @stacks.size and @stacks[id] == tree.stack(node) }
}

pub fn Builder.size(self) -> Size { @nodes.size }

pub fn Builder.parent(self, id: NodeId) -> NodeId {
  require id < @nodes.size
  claim id == root or (result < id and @stacks[id] is :call(outer, _) and outer == @stacks[result])

  @nodes[id].parent
}

// Returns the node for a call of `name` from the stack `parent`, and adds it if it's new.
pub fn Builder.child(edit self, parent: NodeId, name: Str) -> NodeId {
  require parent < @nodes.size
  claim @extends(old self)
  claim result < @stacks.size and @stacks[result] == :call(@stacks[parent], name)

  unused_name_id = @ids_by_name.size
  node = Node { parent, name: @ids_by_name.get_or_insert(name, unused_name_id) }
  prove numbers_names(@ids_by_name) and spells_stacks(@ids_by_name, @nodes, @stacks)
  prove @ids_by_name.get(name) == node.name
  id: NodeId = @ids_by_node.get_or_insert(node, @nodes.size)
  if id == @nodes.size {
    prove every other in 1..@nodes.size { @nodes[other] != node }
    prove every stack in @stacks { stack != :call(@stacks[parent], name) }
    @nodes.push(node)
    @stacks = proof_only(@stacks + [Stack.call(@stacks[parent], name)])
  }

  id
}

// Adds names that needn't have a node.
pub fn Builder.add_names(edit self, names: [Text]) {
  claim identical(@stacks, old @stacks)

  for name in names {
    invariant numbers_names(@ids_by_name) and spells_stacks(@ids_by_name, @nodes, @stacks)

    unused_name_id = @ids_by_name.size
    _ = @ids_by_name.get_or_insert(name, unused_name_id)
  }
}

// Adds all of another tree's stacks, and returns the provisional id for each of its nodes.
pub fn Builder.add_tree(edit self, tree: Tree) -> List<NodeId> {
  claim @extends(old self)
  claim result.size == tree.nodes.size and @holds(tree, result)

  var ids: List<NodeId> = [root]
  for id in 1..tree.size() { ids.push(@child(ids[tree.parent(id)], tree.name(id))) }

  ids
}

// Returns these nodes and all of their ancestors, apart from the root.
pub fn Builder.with_ancestors(self, starts: [NodeId]) -> Set<NodeId> {
  proved require every start in starts { start < @stacks.size }
  claim every id in result { 0 < id < @stacks.size }
  claim every id in 1..@stacks.size {
    result.has(id) == any start in starts { @stacks[start].starts_with(@stacks[id]) }
  }

  var found = Set<NodeId>()
  for index, start in starts {
    invariant every other: NodeId {
      found.has(other) == (other != root and is_above_any(@nodes, other, starts[..index]))
    }

    var id = start
    while id != root and found.add(id) {
      invariant id < @nodes.size
      invariant every other in 0..=id {
        is_within(@nodes, start, other) == is_within(@nodes, id, other)
      }

      invariant every other: NodeId {
        found.has(other)
          == ((other != root and is_above_any(@nodes, other, starts[..index]))
            or (other > id and is_within(@nodes, start, other)))
      }

      id = @parent(id)
    }

    prove every other in 1..=id {
      if is_within(@nodes, id, other) { is_above_any(@nodes, other, starts[..index]) }
    } by {
      ancestor_is_above_too(@nodes, id, other, starts[..index])
    }

    prove every other: NodeId {
      is_above_any(@nodes, other, starts[..index + 1])
        == (is_above_any(@nodes, other, starts[..index]) or is_within(@nodes, start, other))
    }
  }

  prove every start in starts {
    every id in 1..@stacks.size {
      is_within(@nodes, start, id) == @stacks[start].starts_with(@stacks[id])
    }
  } by {
    growing_branch_is_prefix(self, start, id)
  }

  found
}

// Returns the finished tree, and the final id for each provisional one.
pub fn Builder.finish(self) -> (Tree, List<NodeId>) {
  claim result.0.is_canonical()

  // Renumbering changes no node's stack, and adds no node.
  claim result.0.nodes.size == @stacks.size and result.1.size == @stacks.size
  claim every id, final_id in result.1 {
    final_id < @stacks.size and result.0.stack(final_id) == @stacks[id]
  }

  (names, final_names) = sorted_names(@ids_by_name)
  renamed = @nodes.map(node => Node { ..node, name: final_names[node.name] })
  final_ids = depth_first_ids(renamed)
  tree = Tree { names, nodes: moved(renamed, final_ids) }
  proof moving_keeps_stacks(renamed, @stacks, final_ids, tree)
  (tree, final_ids)
}

// Returns a tree with the stacks of all these trees, and each one's new node ids.
pub fn union(trees: [read Tree]) -> (Tree, List<List<NodeId>>) {
  claim result.0.is_canonical() and result.1.size == trees.size
  claim every index, tree in trees { tree.maps_to(result.0, result.1[index]) }

  var builder = Builder(), provisional_ids = List<List<NodeId>>()
  for index, tree in trees {
    invariant provisional_ids.size == index
    invariant every done, ids in provisional_ids {
      ids.size == trees[done].nodes.size and builder.holds(trees[done], ids)
    }

    provisional_ids.push(builder.add_tree(tree))
  }

  (united, final_ids) = builder.finish()
  (united, provisional_ids.map(ids => ids.map(id => final_ids[id])))
}

// Whatever is below a marked node is marked too.
pub spec fn Tree.marks_whole_branches(self, is_removed: [Bool]) -> Bool {
  is_removed.size == @nodes.size and every id in 1..@nodes.size {
    if is_removed[@nodes[id].parent] { is_removed[id] }
  }
}

// The node itself if it stays, or else the parent of the largest removed branch that it's in.
pub spec fn Tree.survivor(self, is_removed: [Bool], id: Int) -> Int {
  decreases id

  if 0 < id < @nodes.size and is_removed.get(id) == true {
    @survivor(is_removed, @nodes[id].parent)
  } else {
    id
  }
}

// Returns the tree without the marked branches, and each node's new id. A node that's removed gets
// the id of its nearest remaining ancestor. A name with no node left goes, unless it's to be kept.
pub fn Tree.pruned(self, is_removed: [Bool], kept_names: [Text] = []) -> (Tree, List<NodeId>) {
  proved require @marks_whole_branches(is_removed)
  claim result.0.is_canonical() and result.1.size == @nodes.size
  claim every id, new_id in result.1 { result.0.stack(new_id) == @stack(@survivor(is_removed, id)) }

  var builder = Builder(), ids: List<NodeId> = [root]
  builder.add_names(kept_names)
  for id in 1..@size() {
    invariant ids.size == id
    invariant every done, at in ids {
      at < builder.stacks.size and builder.stacks[at] == @stack(@survivor(is_removed, done))
    }

    parent = ids[@parent(id)]
    ids.push(if is_removed[id] { parent } else { builder.child(parent, @name(id)) })
  }

  (pruned, final_ids) = builder.finish()
  (pruned, ids.map(id => final_ids[id]))
}
