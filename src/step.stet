// Finds the night on which a function's count changed most.
import big { Integer }
import time { Date }
import ./comparison { BuildCounts }
import ./history { Night, added_up }
import ./profile { Estimate }

// A cut of the nights into two parts. The estimates are sums over each part's builds.
pub data Step {
  builds: BuildCounts,
  before: Estimate,
  after: Estimate,
  last_before: Date,
  first_after: Date,
}

// The nights are oldest first. Returns none if they all have the same count.
pub fn largest(nights: [Night]) -> Step? {
  cut = try best_cut(nights.map(night => night.figures.seen))
  Step {
    builds: BuildCounts { before: cut, after: nights.size - cut },
    before: added_up(nights[..cut]),
    after: added_up(nights[cut..]),
    last_before: nights[cut - 1].date,
    first_after: nights[cut].date,
  }
}

// A fraction. The square of a large count doesn't fit in an i128, and a float would blur ties.
data Score { numerator: Integer, denominator: Integer }

// Earlier builds × later builds × the square of the difference between their averages.
fn score(builds: BuildCounts, before: i128, after: i128) -> Score {
  change = Integer.from_i128(builds.change(before, after))
  Score { numerator: change.mul(change), denominator: Integer.from_i128(builds.scale()) }
}

fn Score.beats(self, other: Score) -> Bool {
  @numerator.mul(other.denominator).compare(other.numerator.mul(@denominator)) > 0
}

// Returns how many counts come before the earliest cut with the highest score, if that's above 0.
fn best_cut(counts: [i128]) -> Size? {
  total = counts.sum()
  var best: Size? = none, before: i128 = 0
  var highest = Score { numerator: Integer.from_int(0), denominator: Integer.from_int(1) }
  for cut in 1..counts.size {
    before += counts[cut - 1]
    here = score(BuildCounts { before: cut, after: counts.size - cut }, before, total - before)
    if here.beats(highest) {
      best = cut
      highest = here
    }
  }

  best
}
