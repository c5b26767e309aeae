import ./fixtures { date_of, manifest_of }

test "a manifest reads back as it was written" (manifest: Manifest) {
  expect decode(manifest.encode()) == manifest
}

test "a manifest with a flipped bit, or one that's cut short, is refused" {
  contents = manifest_of([[("2020-01-01", 5)]]).encode()
  for at in 0..contents.size {
    expect decode(contents[..at]) is none
    for bit in 0..8 {
      var damaged = copy contents
      damaged[at] ^= u8(1 << bit)
      expect decode(damaged) is none
    }
  }
}

test "builds may be regrouped and added, but not lost, changed or repeated" {
  first = ("2020-01-01", 5)
  second = ("2020-01-02", 7)
  earlier = manifest_of([[first], [second]])
  expect manifest_of([[first, second], [("2020-01-03", 1)]]).keeps_builds_of(earlier)
  expect not manifest_of([[first]]).keeps_builds_of(earlier)
  expect not manifest_of([[first, ("2020-01-02", 6)]]).keeps_builds_of(earlier)
  expect not manifest_of([[first, second], [second]]).keeps_builds_of(earlier)
}

test "a range finds its builds in order, even where segments overlap" {
  manifest = manifest_of([[("2020-01-01", 1), ("2020-01-03", 3)], [("2020-01-02", 2)]])
  expect manifest.builds_in(all_time).map(build => Int(build.total)) == [1, 2, 3]
  expect manifest.segments_in(Range { first: date_of("2020-01-02"), last: date_of("2020-01-02") })
    == [manifest.segments[1]]
}
