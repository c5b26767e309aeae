import ./fixtures { date_of }
import ./reports

type Counts = List<u8> where it.size <= 8

// Works from README.md's formula. Up to 8 builds divide 840, so these averages are whole numbers.
fn best_cut_by_hand(counts: [i128]) -> Int? {
  if counts.all(count => count == counts[0]) { return none }

  scores = List.filled_by(counts.size - 1, index => {
    earlier = counts[..index + 1]
    later = counts[index + 1..]
    difference = later.sum() * 840 / later.size - earlier.sum() * 840 / earlier.size
    difference * difference * earlier.size * later.size
  })

  (try scores.find(try scores.max())) + 1
}

// The counts are few, so that cuts often tie. Stretching or lifting them all moves no cut.
test "the cut matches a plain model, however large the counts are" (drawn: Counts) {
  counts = drawn.map(count => i128(count % 4))
  (factor, lift) = each((1, 0), (Int.max_value() / 3, 0), (1, Int.max_value() - 3))
  expect best_cut(counts.map(count => count * factor + lift)) == best_cut_by_hand(counts)
}

test "the earliest cut wins a tie, and one sample in 2^63 breaks it" {
  most = i128(Int.max_value())
  expect best_cut([0, most, 0]) == 1 and best_cut([1, most, 0]) == 2
  expect best_cut([most, 0, most]) == 1 and best_cut([most - 1, 0, most]) == 2
}

test "a lasting change outweighs a larger one on the last night" {
  expect best_cut([10, 10, 10, 10, 20, 20, 20, 32]) == 4
}

test "a step is found in centuries of the largest counts" {
  counts = List.filled_by(100_000, night => if night < 61_803 { 0 } else { i128(Int.max_value()) })
  expect best_cut(counts) == 61_803
}

type Hidden = Int where 0 <= it <= 3
data Drawn { seen: u8, hidden: Hidden }
type DrawnNights = List<Drawn> where it.size <= 6

fn step_line(estimates: [Estimate]) -> Text {
  date = date_of("2020-01-01")
  reports.largest_step(largest(estimates.map(night => Night { date, total: 1, estimate: night })))
}

fn possible_counts(estimates: [Estimate]) -> List<List<i128>> {
  var lists: List<List<i128>> = [[]]
  for night in estimates {
    lists = lists.flat_map(counts => {
      List.filled_by(Int(night.hidden) + 1, extra => counts + [night.seen + extra])
    })
  }

  lists
}

// Works out the warning by trying all of the possible counts.
fn expect_right_warning(estimates: [Estimate]) {
  cut = best_cut_by_hand(estimates.map(night => night.seen)) else return
  possible = possible_counts(estimates)
  changes =
    possible.map(counts => counts[cut..].sum() * cut - counts[..cut].sum() * (counts.size - cut))
  warning = if changes.any(change => change <= 0) and changes.any(change => change >= 0) {
    ", not sure"
  } else if possible.any(counts => best_cut_by_hand(counts) != cut) {
    ", night not sure"
  } else {
    ""
  }

  // Stretching or lifting all of the counts moves no cut.
  for (factor, lift) in [(1, 0), (Int.max_value() / 20, 0), (1, Int.max_value() - 20)] {
    scaled = estimates.map(night => Estimate {
      seen: night.seen * factor + lift,
      hidden: night.hidden * factor,
    })

    expect step_line(scaled).ends_with(" and 2020-01-01{warning}\n")
  }
}

test "a step's night is not sure just when some possible counts choose another cut" (
  drawn: DrawnNights,
) {
  set_time_limit(120s)
  expect_right_warning(drawn.map(night => Estimate { seen: night.seen % 16, hidden: night.hidden }))
}

test "the warning is right for every four nights of a few samples, where cuts often tie" {
  set_time_limit(120s)
  choices = List.filled_by(8, choice => Estimate { seen: choice / 2, hidden: choice % 2 })
  for world in 0..8.pow(4) {
    expect_right_warning(List.filled_by(4, night => choices[world / 8.pow(night) % 8]))
  }
}

test "a rise's night is not sure if a fall elsewhere may have been larger" {
  estimates = [Estimate { hidden: 3 }, Estimate { seen: 15 }, Estimate { seen: 1 }]
  expect step_line(estimates).ends_with(", night not sure\n")
  expect step_line(estimates.reversed()).ends_with(", night not sure\n")
}
