// Call stacks by their function names, which claims use to say what a node stands for.

pub spec type Stack = empty | call(caller: Stack, function: Text)

// The frames are outermost first.
pub spec fn Stack.of(frames: [Str]) -> Stack {
  last = frames.last() else return :empty
  :call(Stack.of(frames[..frames.size - 1]), last)
}

// The innermost function. The empty stack has the empty name.
pub spec fn Stack.name(self) -> Text {
  match self {
    :empty => ""
    :call(_, function) => function
  }
}

// Every way in which the program counts samples.
pub spec type Query =
  | stack(Stack)                      // exactly this stack
  | branch(Stack)                     // the stacks that begin with this one
  | function(Text)                    // the stacks that have this function anywhere
  | any_of(List<Text>)                // the stacks that have any of these functions
  | call(caller: Text, callee: Text)  // the stacks in which one calls the other directly

// Whether the stack ends with what the query looks for.
pub spec fn Query.ends(self, stack: Stack) -> Bool {
  match self {
    :stack(wanted) | :branch(wanted) => stack == wanted
    :function(name) => stack is :call(_, function) and function == name
    :any_of(names) => stack is :call(_, function) and names.has(function)
    :call(caller, callee) =>
      stack is :call(outer, function) and function == callee and outer.name() == caller
  }
}

pub spec fn Query.matches(self, stack: Stack) -> Bool {
  @ends(stack) or (self is not :stack(_) and stack is :call(outer, _) and @matches(outer))
}

pub spec fn Stack.starts_with(self, branch: Stack) -> Bool { Query.branch(branch).matches(self) }

pub proof fn starts_with_empty(stack: Stack) { claim stack.starts_with(:empty) }

pub proof fn any_of_matches(names: List<Text>, stack: Stack) {
  claim Query.any_of(names).matches(stack)
    == any name in names { Query.function(name).matches(stack) }

  if stack is :call(outer, _) { any_of_matches(names, outer) }
}

spec fn depth(stack: Stack) -> Int {
  if stack is :call(outer, _) { depth(outer) + 1 } else { 0 }
}

pub proof fn is_in_outer_branch(stack: Stack, branch: Stack, outer: Stack) {
  require branch is :call(caller, _) and caller == outer
  claim if stack.starts_with(branch) { stack.starts_with(outer) and depth(stack) > depth(outer) }

  if stack is :call(shorter, _) { is_in_outer_branch(shorter, branch, outer) }
}
