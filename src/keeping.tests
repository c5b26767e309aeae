import ./fixtures { estimates_of, folded_without_figures, merge, sealed, threshold_of }
import ./folding

fn fold(segment: Segment, below: Str) -> Segment { folding.fold(segment, threshold_of(below)) }

// Of 100 samples, f has 12 in branches of 6, and g has 9.
const scattered = "a 40\nb 39\na;f 6\nb;f;f 6\ng 9"

test "a function that reaches the threshold on one night stays exact on all of them" {
  nights = merge([
    sealed("2020-01-01", scattered),
    sealed("2020-01-02", "a 98\nf 1\ng 1"),
    sealed("2020-01-03", "a 95\ng 5"),
  ])

  folded = fold(nights, "12%")
  expect folded.tree.names == ["", "a", "b", "f"] and folded.tree.function_count() == 2
  expect estimates_of(folded, "f") == "12+0 1+0 0+0"
  expect estimates_of(folded, each("g", "typo")) == "0+11 0+2 0+5"
}

test "a later fold judges afresh" {
  once = fold(sealed("2020-01-01", scattered), "10%")
  expect estimates_of(fold(once, "12%"), "f") == "12+0"
  expect estimates_of(fold(once, "13%"), "f") == "0+12"
  expect fold(once, "13%").tree.names == ["", "a", "b"]

  // What the first fold capped stays as it was, once another night makes it significant.
  joined = merge([once, sealed("2020-01-02", "g 50\ne 50")])
  expect estimates_of(joined, "f") == "12+0 0+0" and estimates_of(joined, "g") == "0+9 50+0"
  expect estimates_of(fold(joined, "20%"), "g") == "0+9 50+0"
  expect estimates_of(fold(joined, "20%"), "f") == "0+19 0+0"
}

test "a build folded without figures takes them from its stacks, and never gets the cap" {
  earlier = folded_without_figures(sealed("2020-01-01", scattered), threshold_of("10%"))
  joined = fold(merge([earlier, sealed("2020-01-02", "a 76\nc 8\nd 8\ne 8")]), "11%")
  expect estimates_of(joined, "f") == "0+21 0+10"
  expect estimates_of(joined, "a") == "46+15 76+0"
  expect estimates_of(fold(joined, "12%"), "f") == "0+21 0+11"
}
