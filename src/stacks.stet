// Call stacks by their function names, which claims use to say what a node stands for.

pub spec type Stack = empty | call(caller: Stack, function: Text)
