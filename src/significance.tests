import ./fixtures { merge, sealed, threshold_of }

fn below_ten_percent(segment: Segment) -> List<Text> {
  var stacks = List<Text>()
  for id, is_small in insignificant_branches(segment, threshold_of("10%")) {
    if is_small { stacks.push(segment.tree.frames(id).join(";")) }
  }

  stacks
}

test "a branch is weighed with all that it calls" {
  expect below_ten_percent(sealed("2020-01-01", "a 81\nb;c 5\nb;d 5\ne 9")) == ["b;c", "b;d", "e"]
}

test "one heavy night keeps a branch, even if that build is tiny" {
  large = sealed("2020-01-01", "a 1000000\nb 50\nc 50")
  tiny = sealed("2020-01-02", "a 9\nb 1")
  expect below_ten_percent(merge([large, tiny])) == ["c"]
}
