import ./fixtures { Nights, merge, sealed, sealed_nights, shown }

test "a merge shares names and stacks, and renumbers the counts" {
  later = sealed("2020-01-02", "main;parse 3")
  earlier = sealed("2020-01-01", "main;check 1\nmain;parse 2")
  expect later.builds[0].counts[0].node == 2

  merged = merge([later, earlier])
  expect merged.tree.names == ["", "check", "main", "parse"] and merged.tree.size() == 4
  expect merged.builds[1].counts[0].node == 3
  expect shown(merged) == ["main;check 1\nmain;parse 2\n", "main;parse 3\n"]
}

test "every build reads the same after a merge" (nights: Nights) {
  segments = sealed_nights(nights)
  expect shown(merge(segments)) == segments.flat_map(segment => shown(segment))
}

test "the order and grouping of merges make no difference" (nights: Nights, cut: u8) {
  segments = sealed_nights(nights)
  at = Int(cut) % segments.size
  expect merge([merge(segments[at..]), merge(segments[..at].reversed())]) == merge(segments)
}
