// Why `has_rival` needs to try only eight cases against each other cut.
//
// The chosen cut and another divide the nights into three runs: early, middle and late. A run's sum
// lies between two ends, its fewest and its most, and the eight cases put each run at either end.
//
// If the chosen cut wins all eight, it wins with any possible counts (`prevails_at_any_counts`):
// 1. Which cut wins depends only on the runs' sums (`sums_decide`).
// 2. Possible counts give each run a sum between its ends (`sum_is_possible`).
// 3. The chosen cut's change is certain, so its gap has the same sign in all eight cases
//    (`gap_keeps_its_sign`).
// 4. Both cuts' gaps are linear in each sum. So as one sum moves between two values, the gaps are
//    averages of those at the two, and a lead survives that if its sign is the same at both
//    (`won_between`, and leads.stet).
// 5. Moving the late sum, then the middle and then the early one reaches any sums (`won_inside`).
//
// If it loses one, some possible counts choose another cut, since putting each of a run's counts at
// one end puts its sum there too (`ends_are_possible`).
//
// The terms come first, and then the lemmas in that order.
part of step

spec fn fewest(nights: [Night]) -> Int { nights.sum(night => night.estimate.seen) }

spec fn most(nights: [Night]) -> Int { fewest(nights) + nights.sum(night => night.estimate.hidden) }

// The estimate is the sum of those of the nights in `from..to`.
spec fn spans(run: Estimate, nights: [Night], from: Int, to: Int) -> Bool {
  0 <= from <= to <= nights.size
    and run.seen == fewest(nights[..to]) - fewest(nights[..from])
    and run.seen + run.hidden == most(nights[..to]) - most(nights[..from])
}

// The same as `gap`, from the sums before and after the cut.
spec fn gap_of(size: Int, cut: Int, before: Int, after: Int) -> Int {
  after * cut - before * (size - cut)
}

spec fn surely_rises(nights: [Night], cut: Int) -> Bool {
  0 < cut < nights.size and gap_of(nights.size, cut, most(nights[..cut]), fewest(nights[cut..])) > 0
}

spec fn surely_falls(nights: [Night], cut: Int) -> Bool {
  0 < cut < nights.size and gap_of(nights.size, cut, fewest(nights[..cut]), most(nights[cut..])) < 0
}

spec fn is_one_way(nights: [Night], cut: Int) -> Bool {
  surely_rises(nights, cut) or surely_falls(nights, cut)
}

// The cut is chosen over the other. The earlier one wins a tie.
spec fn prevails(counts: [i128], cut: Int, other: Int) -> Bool {
  0 < cut < counts.size
    and 0 < other < counts.size
    and not scores_higher(counts, other, cut)
    and (other >= cut or scores_higher(counts, cut, other))
}

spec type End = fewest | most

spec fn at_end(estimate: Estimate, end: End) -> Int {
  if end is :most { estimate.seen + estimate.hidden } else { estimate.seen }
}

spec fn is_end(estimate: Estimate, sum: Int) -> Bool {
  sum == at_end(estimate, :fewest) or sum == at_end(estimate, :most)
}

spec data RunSums { early: Int, middle: Int, late: Int }

spec fn RunSums.are_at_ends(self, early: Estimate, middle: Estimate, late: Estimate) -> Bool {
  is_end(early, @early) and is_end(middle, @middle) and is_end(late, @late)
}

// One of the eight cases.
spec data Ends { early: End, middle: End, late: End }

spec fn Ends.sums(self, early: Estimate, middle: Estimate, late: Estimate) -> RunSums {
  RunSums {
    early: at_end(early, @early),
    middle: at_end(middle, @middle),
    late: at_end(late, @late),
  }
}

// The gap at one of the two cuts.
spec fn Contest.gap_at(self, at: Int, sums: RunSums) -> Int {
  if at == min(@cut, @other) {
    gap_of(@size, at, sums.early, sums.middle + sums.late)
  } else {
    gap_of(@size, at, sums.early + sums.middle, sums.late)
  }
}

spec fn Contest.gaps(self, sums: RunSums) -> PerCut {
  PerCut { chosen: @gap_at(@cut, sums), other: @gap_at(@other, sums) }
}

spec fn Contest.pairs_at(self, at: Int) -> Int {
  claim if 0 < at < @size { result > 0 }

  at * (@size - at)
}

spec fn Contest.pair_counts(self) -> PerCut {
  PerCut { chosen: @pairs_at(@cut), other: @pairs_at(@other) }
}

spec fn Contest.is_won(self, sums: RunSums) -> Bool {
  leads(@gaps(sums), @pair_counts(), @cut < @other)
}

// The chosen cut wins, and its change is a rise or a fall as given.
spec fn Contest.is_won_by(self, is_rise: Bool, sums: RunSums) -> Bool {
  @is_won(sums) and if is_rise { @gap_at(@cut, sums) > 0 } else { @gap_at(@cut, sums) < 0 }
}

spec fn Contest.is_won_at_ends(self, early: Estimate, middle: Estimate, late: Estimate) -> Bool {
  every ends: Ends { @is_won(ends.sums(early, middle, late)) }
}

proof fn prevails_at_any_counts(
  contest: Contest,
  nights: [Night],
  counts: [i128],
  early: Estimate,
  middle: Estimate,
  late: Estimate,
) {
  require contest.size == nights.size, are_possible(counts, nights)
  require is_one_way(nights, contest.cut), contest.is_won_at_ends(early, middle, late)

  spec first = min(contest.cut, contest.other)
  spec second = max(contest.cut, contest.other)

  require spans(early, nights, 0, first),
    spans(middle, nights, first, second),
    spans(late, nights, second, nights.size)

  claim prevails(counts, contest.cut, contest.other)

  sum_is_possible(counts, nights, 0, first)
  sum_is_possible(counts, nights, first, second)
  sum_is_possible(counts, nights, second, nights.size)
  is_rise = surely_rises(nights, contest.cut)
  prove every ends: Ends { contest.is_won_by(is_rise, ends.sums(early, middle, late)) } by {
    tried = ends.sums(early, middle, late)
    if contest.cut == first {
      gap_keeps_its_sign(nights, contest.cut, tried.early, tried.middle + tried.late)
    } else {
      gap_keeps_its_sign(nights, contest.cut, tried.early + tried.middle, tried.late)
    }
  }

  sums = RunSums {
    early: counts[..first].sum(),
    middle: counts[..second].sum() - counts[..first].sum(),
    late: counts.sum() - counts[..second].sum(),
  }

  won_inside(contest, is_rise, early, middle, late, sums)
  sums_decide(contest, counts, sums)
}

proof fn sums_decide(contest: Contest, counts: [i128], sums: RunSums) {
  spec first = min(contest.cut, contest.other)
  spec second = max(contest.cut, contest.other)

  require contest.size == counts.size
  require sums.early == counts[..first].sum(),
    sums.early + sums.middle == counts[..second].sum(),
    sums.early + sums.middle + sums.late == counts.sum()

  claim prevails(counts, contest.cut, contest.other) == contest.is_won(sums)

  prove gap(counts, contest.cut) == contest.gap_at(contest.cut, sums)
  prove gap(counts, contest.other) == contest.gap_at(contest.other, sums)
}

proof fn sum_is_possible(counts: [i128], nights: [Night], from: Int, to: Int) {
  require are_possible(counts, nights), 0 <= from <= to <= nights.size
  decreases to
  claim fewest(nights[..to]) - fewest(nights[..from])
    <= counts[..to].sum() - counts[..from].sum()
    <= most(nights[..to]) - most(nights[..from])

  if from < to { sum_is_possible(counts, nights, from, to - 1) }
}

proof fn gap_keeps_its_sign(nights: [Night], cut: Int, before: Int, after: Int) {
  require is_one_way(nights, cut)
  require fewest(nights[..cut]) <= before <= most(nights[..cut])
  require fewest(nights[cut..]) <= after <= most(nights[cut..])
  claim if surely_rises(nights, cut) {
    gap_of(nights.size, cut, before, after) > 0
  } else {
    gap_of(nights.size, cut, before, after) < 0
  }
}

// Only one run's sum differs among the three, and the second has it between the others'.
spec fn are_in_line(low: RunSums, sums: RunSums, high: RunSums) -> Bool {
  is_early_fixed = low.early == sums.early == high.early
  is_middle_fixed = low.middle == sums.middle == high.middle
  is_late_fixed = low.late == sums.late == high.late
  (low.early <= sums.early <= high.early and is_middle_fixed and is_late_fixed)
    or (is_early_fixed and low.middle <= sums.middle <= high.middle and is_late_fixed)
    or (is_early_fixed and is_middle_fixed and low.late <= sums.late <= high.late)
}

proof fn won_between(contest: Contest, is_rise: Bool, low: RunSums, sums: RunSums, high: RunSums) {
  require are_in_line(low, sums, high)
  require contest.is_won_by(is_rise, low), contest.is_won_by(is_rise, high)
  claim contest.is_won_by(is_rise, sums)

  low_weight = high.early + high.middle + high.late - sums.early - sums.middle - sums.late
  high_weight = sums.early + sums.middle + sums.late - low.early - low.middle - low.late
  if low_weight > 0 and high_weight > 0 {
    leads_between(
      contest.gaps(low),
      contest.gaps(sums),
      contest.gaps(high),
      low_weight,
      high_weight,
      contest.pair_counts(),
      contest.cut < contest.other,
    )
  }
}

proof fn won_inside(
  contest: Contest,
  is_rise: Bool,
  early: Estimate,
  middle: Estimate,
  late: Estimate,
  sums: RunSums,
) {
  require early.allows(sums.early), middle.allows(sums.middle), late.allows(sums.late)
  require every ends: Ends { contest.is_won_by(is_rise, ends.sums(early, middle, late)) }
  claim contest.is_won(sums)

  prove every ends: Ends {
    contest.is_won_by(is_rise, RunSums { ..ends.sums(early, middle, late), late: sums.late })
  } by {
    low = Ends { ..ends, late: :fewest }.sums(early, middle, late)
    high = Ends { ..ends, late: :most }.sums(early, middle, late)
    won_between(contest, is_rise, low, RunSums { ..low, late: sums.late }, high)
  }

  prove every end: End {
    contest.is_won_by(is_rise, RunSums { ..sums, early: at_end(early, end) })
  } by {
    low = Ends { early: end, middle: :fewest, late: :fewest }.sums(early, middle, late)
    high = Ends { early: end, middle: :most, late: :fewest }.sums(early, middle, late)
    won_between(
      contest,
      is_rise,
      RunSums { ..low, late: sums.late },
      RunSums { ..sums, early: low.early },
      RunSums { ..high, late: sums.late },
    )
  }

  won_between(contest, is_rise, RunSums { ..sums, early: at_end(early, :fewest) }, sums, RunSums {
    ..sums,
    early: at_end(early, :most),
  })
}

proof fn ends_are_possible(
  contest: Contest,
  nights: [Night],
  early: Estimate,
  middle: Estimate,
  late: Estimate,
) {
  require contest.size == nights.size, are_proper(nights), is_always_best(nights, contest.cut)

  spec first = min(contest.cut, contest.other)
  spec second = max(contest.cut, contest.other)

  require spans(early, nights, 0, first),
    spans(middle, nights, first, second),
    spans(late, nights, second, nights.size)

  claim contest.is_won_at_ends(early, middle, late)

  prove every ends: Ends { contest.is_won(ends.sums(early, middle, late)) } by {
    counts = range_list(0, nights.size).map(at => {
      end = if at < first { ends.early } else if at < second { ends.middle } else { ends.late }
      i128(at_end(nights[at].estimate, end))
    })

    prove are_possible(counts, nights)

    // So the chosen cut is the best with these counts too.
    prove is_best_cut(counts, contest.cut)
    sum_is_at_end(counts, nights, 0, first, ends.early)
    sum_is_at_end(counts, nights, first, second, ends.middle)
    sum_is_at_end(counts, nights, second, nights.size, ends.late)
    sums_decide(contest, counts, ends.sums(early, middle, late))
  }
}

proof fn sum_is_at_end(counts: [i128], nights: [Night], from: Int, to: Int, end: End) {
  require counts.size == nights.size, 0 <= from <= to <= nights.size
  require every at in from..to { counts[at] == at_end(nights[at].estimate, end) }
  decreases to
  claim counts[..to].sum() - counts[..from].sum()
    == if end is :most {
      most(nights[..to]) - most(nights[..from])
    } else {
      fewest(nights[..to]) - fewest(nights[..from])
    }

  if from < to { sum_is_at_end(counts, nights, from, to - 1, end) }
}

// The sums that `Contest.could_be_lost` tries are among the eight cases.
proof fn ends_are_a_case(
  contest: Contest,
  early: Estimate,
  middle: Estimate,
  late: Estimate,
  sums: RunSums,
) {
  require contest.is_won_at_ends(early, middle, late), sums.are_at_ends(early, middle, late)
  claim contest.is_won(sums)

  ends = Ends {
    early: if sums.early == early.seen { :fewest } else { :most },
    middle: if sums.middle == middle.seen { :fewest } else { :most },
    late: if sums.late == late.seen { :fewest } else { :most },
  }

  prove contest.is_won(ends.sums(early, middle, late))
}
