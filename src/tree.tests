type Function = parse | check | emit

fn Builder.add_stack(edit self, frames: [Function]) -> NodeId {
  var id: NodeId = root
  for frame in frames { id = @child(id, frame.name) }
  id
}

fn tree_of(stacks: [List<Function>]) -> Tree {
  var builder = Builder()
  for stack in stacks { _ = builder.add_stack(stack) }
  builder.finish().0
}

test "stacks share their beginnings, and names are stored once" {
  tree = tree_of([[:parse, :emit], [:parse, :check], [:check]])
  expect tree.names == ["", "check", "emit", "parse"]
  expect List.filled_by(tree.size(), id => tree.frames(id).join(";"))
    == ["", "check", "parse", "parse;check", "parse;emit"]
}

test "a renumbered id stands for the same stack" (stacks: List<List<Function>>) {
  var builder = Builder(), ids = List<NodeId>()
  for stack in stacks { ids.push(builder.add_stack(stack)) }
  (tree, final_ids) = builder.finish()
  for index, stack in stacks {
    expect tree.frames(final_ids[ids[index]]).join(";") == stack.map(frame => frame.name).join(";")
  }
}

test "nodes are in the order of their stacks, however they came" (stacks: List<List<Function>>) {
  tree = tree_of(stacks)
  expect tree == tree_of(stacks.reversed())
  for id in 1..tree.size() { expect tree.frames(id - 1) < tree.frames(id) }
}
