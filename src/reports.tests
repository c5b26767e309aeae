type BuildCount = Int where 1 <= it <= 4000
data Side { builds: BuildCount, seen: u64, hidden: u64 }

fn Side.estimate(self) -> Estimate { Estimate { seen: @seen, hidden: @hidden } }

fn cells_for(before: Side, after: Side) -> List<Text> {
  difference_row(
    BuildCounts { before: before.builds, after: after.builds },
    Difference { name: "f", before: before.estimate(), after: after.estimate() },
  )
}

// Reads a cell such as 1,234.5 as a number of tenths, without its sign.
fn tenths_in(cell: Str) -> i128 {
  var number: i128 = 0
  for byte in cell.bytes {
    if byte.to_digit(10) is some(digit) { number = number * 10 + digit }
  }

  number
}

fn expect_describes(seen: Str, hidden: Str, side: Side) {
  expect (tenths_in(seen) * side.builds - i128(side.seen) * 10).abs() * 2 <= side.builds
  expect 0 <= tenths_in(hidden) * side.builds - i128(side.hidden) * 10 < side.builds
}

test "a row is right to a tenth, and never understates what's hidden" (before: Side, after: Side) {
  cells = cells_for(before, after)
  expect_describes(cells[0], cells[1], before)
  expect_describes(cells[2], cells[3], after)
}

test "one hidden sample in years of builds isn't shown as none" {
  side = Side { builds: 3650, seen: 0, hidden: 1 }
  expect cells_for(side, Side { ..side, seen: 3650 }).join(" ") == "0.0 0.1 1.0 0.1 +1.0 yes f"
}

test "a change is sure just when the two ranges of counts don't touch" {
  low = Side { builds: 2, seen: 20, hidden: 4 }
  touching = Side { builds: 3, seen: 36, hidden: 9 }
  apart = Side { ..touching, seen: 37 }
  expect cells_for(low, touching)[5] == "no" and cells_for(touching, low)[5] == "no"
  expect cells_for(low, apart)[5] == "yes" and cells_for(apart, low)[5] == "yes"
}
