// Finds the night on which a function's count changed most.
import big { Integer }
import time { Date }
import ./comparison { BuildCounts }
import ./estimate { Estimate }
import ./history { Night, added_up }

part proofs/leads, proofs/rivals

// What folding may have got wrong: that there's a change at all, or just which night it was on.
pub type Doubt = change | night

// A cut of the nights into two parts. The estimates are sums over each part's builds.
pub data Step {
  builds: BuildCounts,
  before: Estimate,
  after: Estimate,
  last_before: Date,
  first_after: Date,
  doubt: Doubt?,
}

spec fn are_possible(counts: [i128], nights: [Night]) -> Bool {
  counts.size == nights.size
    and every index, night in nights { night.estimate.allows(counts[index]) }
}

spec fn is_always_best(nights: [Night], cut: Int) -> Bool {
  every counts: List<i128> {
    if are_possible(counts, nights) { is_best_cut(counts, cut) }
  }
}

// Each night's estimate is a range of counts, as that of any build is.
spec fn are_proper(nights: [Night]) -> Bool {
  every night in nights {
    night.estimate.hidden >= 0 and night.estimate.seen + night.estimate.hidden <= i128.max_value()
  }
}

// The nights are oldest first. Returns none if they all have the same count.
pub fn largest(nights: [Night]) -> Step? {
  // A step that's in no doubt is where it would be whatever the folded samples were.
  claim if result is some(step) and step.doubt is none {
    is_always_best(nights, step.builds.before)
  }

  // Its night is never doubted without cause.
  claim if result is some(step) and step.doubt == :night and are_proper(nights) {
    not is_always_best(nights, step.builds.before)
  }

  claim if result is some(step) {
    0 < step.builds.before < nights.size
      and step.last_before == nights[step.builds.before - 1].date
      and step.first_after == nights[step.builds.before].date
  }

  cut = try best_cut(nights.map(night => night.estimate.seen))
  builds = BuildCounts { before: cut, after: nights.size - cut }
  before = added_up(nights[..cut])
  after = added_up(nights[cut..])
  doubt: Doubt? = if not builds.is_certain(before, after) {
    :change
  } else if has_rival(nights, cut) {
    :night
  } else {
    none
  }

  Step {
    builds,
    before,
    after,
    last_before: nights[cut - 1].date,
    first_after: nights[cut].date,
    doubt,
  }
}

// A fraction. The square of a large count doesn't fit in an i128, and a float would blur ties.
data Score { numerator: Integer, denominator: Integer }

// Earlier builds × later builds × the square of the difference between their averages.
fn score(builds: BuildCounts, before: i128, after: i128) -> Score {
  change = Integer.from_i128(builds.change(before, after))
  Score { numerator: change.mul(change), denominator: Integer.from_i128(builds.scale()) }
}

fn Score.beats(self, other: Score) -> Bool {
  @numerator.mul(other.denominator).compare(other.numerator.mul(@denominator)) > 0
}

// The difference between the two parts' averages, times both of their sizes.
spec fn gap(counts: [i128], cut: Int) -> Int {
  require 0 <= cut <= counts.size

  counts[cut..].sum() * cut - counts[..cut].sum() * (counts.size - cut)
}

// A cut's score is this, divided by `pairs`.
spec fn squared_gap(counts: [i128], cut: Int) -> Int {
  require 0 <= cut <= counts.size
  claim result >= 0 and (result == 0) == (gap(counts, cut) == 0)

  gap(counts, cut) * gap(counts, cut)
}

spec fn pairs(counts: [i128], cut: Int) -> Int {
  claim if 0 < cut < counts.size { result > 0 }

  cut * (counts.size - cut)
}

spec fn scores_higher(counts: [i128], a: Int, b: Int) -> Bool {
  require 0 < a < counts.size and 0 < b < counts.size

  squared_gap(counts, a) * pairs(counts, b) > squared_gap(counts, b) * pairs(counts, a)
}

spec fn Score.is_for(self, counts: [i128], cut: Int) -> Bool {
  0 < cut < counts.size
    and @numerator.value() == squared_gap(counts, cut)
    and @denominator.value() == pairs(counts, cut)
}

spec fn is_best_cut(counts: [i128], cut: Int) -> Bool {
  0 < cut < counts.size
    and every earlier in 1..cut { scores_higher(counts, cut, earlier) }
    and every other in 1..counts.size { not scores_higher(counts, other, cut) }
}

proof fn higher_than_best(counts: [i128], cut: Int, best: Int, other: Int) {
  require 0 < cut < counts.size, 0 < best < counts.size, 0 < other < counts.size
  require scores_higher(counts, cut, best), not scores_higher(counts, other, best)
  claim scores_higher(counts, cut, other)
}

// Returns how many counts come before the earliest cut with the highest score, if that's above 0.
fn best_cut(counts: [i128]) -> Size? {
  claim if result is some(cut) { is_best_cut(counts, cut) }
  claim (result is none) == every cut in 1..counts.size { gap(counts, cut) == 0 }

  total = counts.sum()
  var best: Size? = none, before: i128 = 0
  var highest = Score { numerator: Integer.from_int(0), denominator: Integer.from_int(1) }
  for cut in 1..counts.size {
    invariant if best is some(at) {
      at < cut
        and highest.is_for(counts, at)
        and gap(counts, at) != 0
        and every earlier in 1..at { scores_higher(counts, at, earlier) }
        and every other in 1..cut { not scores_higher(counts, other, at) }
    } else {
      highest.numerator.value() == 0
        and highest.denominator.value() == 1
        and every other in 1..cut { gap(counts, other) == 0 }
    }

    before += counts[cut - 1]
    here = score(BuildCounts { before: cut, after: counts.size - cut }, before, total - before)
    prove before == counts[..cut].sum() and total - before == counts[cut..].sum()
    prove here.is_for(counts, cut)
    if here.beats(highest) {
      prove every other in 1..cut { scores_higher(counts, cut, other) } by {
        if best is some(at) { higher_than_best(counts, cut, at, other) }
      }

      best = cut
      highest = here
    }
  }

  best
}

// Whether some possible counts would choose another cut. This one's change has to be certain.
fn has_rival(nights: [Night], cut: Size) -> Bool {
  require 0 < cut < nights.size
  proved require is_one_way(nights, cut)
  claim result or is_always_best(nights, cut)
  claim if result and are_proper(nights) { not is_always_best(nights, cut) }

  total = added_up(nights)
  to_cut = added_up(nights[..cut])
  var to_other = Estimate {}
  for other in 1..nights.size {
    invariant spans(to_other, nights, 0, other - 1)
    invariant every counts: List<i128> {
      if are_possible(counts, nights) {
        every done in 1..other { prevails(counts, cut, done) }
      }
    }

    to_other = to_other.plus(nights[other - 1].estimate)
    if other == cut { continue }

    (early, to_second) = if other < cut { (to_other, to_cut) } else { (to_cut, to_other) }
    contest = Contest { size: nights.size, cut, other }
    middle = to_second.minus(early)
    late = total.minus(to_second)
    if contest.could_be_lost(early, middle, late) {
      prove if are_proper(nights) and is_always_best(nights, cut) {
        contest.is_won_at_ends(early, middle, late)
      } by {
        ends_are_possible(contest, nights, early, middle, late)
      }

      return true
    }

    prove every counts: List<i128> {
      if are_possible(counts, nights) { prevails(counts, cut, other) }
    } by {
      prevails_at_any_counts(contest, nights, counts, early, middle, late)
    }
  }

  false
}

// The chosen cut and another one. They divide `size` nights into three runs, and which of them wins
// depends only on each run's sum.
data Contest { size: Size, cut: Size, other: Size }
  where 0 < cut < size and 0 < other < size and cut != other

// As long as the chosen cut's change goes one way, it wins anywhere between two sums at which it
// wins. So it's enough to try each run at its fewest and its most.
fn Contest.could_be_lost(self, early: Estimate, middle: Estimate, late: Estimate) -> Bool {
  claim result == not @is_won_at_ends(early, middle, late)

  prove every sums: RunSums {
    if @is_won_at_ends(early, middle, late) and sums.are_at_ends(early, middle, late) {
      @is_won(sums)
    }
  } by {
    ends_are_a_case(self, early, middle, late, sums)
  }

  early.ends().any(early_sum => {
    middle.ends().any(middle_sum => {
      late.ends().any(late_sum => @is_lost(early_sum, middle_sum, late_sum))
    })
  })
}

fn Contest.is_lost(self, early: i128, middle: i128, late: i128) -> Bool {
  claim result == not @is_won(RunSums { early, middle, late })

  first = min(@cut, @other)
  second = max(@cut, @other)
  earlier = score(BuildCounts { before: first, after: @size - first }, early, middle + late)
  later = score(BuildCounts { before: second, after: @size - second }, early + middle, late)
  later.beats(earlier) == (@cut == first)
}
