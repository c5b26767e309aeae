type Counts = List<u8> where it.size <= 8

// Works from the ticket's words. Up to 8 builds divide 840, so these averages are whole numbers.
fn best_cut_by_hand(counts: [i128]) -> Int? {
  if counts.all(count => count == counts[0]) { return none }

  scores = List.filled_by(counts.size - 1, index => {
    earlier = counts[..index + 1]
    later = counts[index + 1..]
    difference = later.sum() * 840 / later.size - earlier.sum() * 840 / earlier.size
    difference * difference * earlier.size * later.size
  })

  (try scores.find(try scores.max())) + 1
}

// The counts are few, so that cuts often tie. Stretching or lifting them all moves no cut.
test "the cut matches a plain model, however large the counts are" (drawn: Counts) {
  counts = drawn.map(count => i128(count % 4))
  (factor, lift) = each((1, 0), (Int.max_value() / 3, 0), (1, Int.max_value() - 3))
  expect best_cut(counts.map(count => count * factor + lift)) == best_cut_by_hand(counts)
}

test "the earliest cut wins a tie, and one sample in 2^63 breaks it" {
  most = i128(Int.max_value())
  expect best_cut([0, most, 0]) == 1 and best_cut([1, most, 0]) == 2
  expect best_cut([most, 0, most]) == 1 and best_cut([most - 1, 0, most]) == 2
}

test "a lasting change outweighs a larger one on the last night" {
  expect best_cut([10, 10, 10, 10, 20, 20, 20, 32]) == 4
}

test "a step is found in centuries of the largest counts" {
  counts = List.filled_by(100_000, night => if night < 61_803 { 0 } else { i128(Int.max_value()) })
  expect best_cut(counts) == 61_803
}
