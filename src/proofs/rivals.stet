// Why a cut that wins with each run at its fewest and its most wins with any counts in between.
part of step

spec fn fewest(nights: [Night]) -> Int { nights.sum(night => night.estimate.seen) }

spec fn most(nights: [Night]) -> Int { fewest(nights) + nights.sum(night => night.estimate.hidden) }

spec fn spans(run: Estimate, nights: [Night], from: Int, to: Int) -> Bool {
  0 <= from <= to <= nights.size
    and run.seen == fewest(nights[..to]) - fewest(nights[..from])
    and run.seen + run.hidden == most(nights[..to]) - most(nights[..from])
}

spec fn surely_rises(nights: [Night], cut: Int) -> Bool {
  0 < cut < nights.size and gap_of(nights.size, cut, most(nights[..cut]), fewest(nights[cut..])) > 0
}

spec fn surely_falls(nights: [Night], cut: Int) -> Bool {
  0 < cut < nights.size and gap_of(nights.size, cut, fewest(nights[..cut]), most(nights[cut..])) < 0
}

spec fn is_one_way(nights: [Night], cut: Int) -> Bool {
  surely_rises(nights, cut) or surely_falls(nights, cut)
}

spec fn gap_of(size: Int, cut: Int, before: Int, after: Int) -> Int {
  after * cut - before * (size - cut)
}

spec fn prevails(counts: [i128], cut: Int, other: Int) -> Bool {
  0 < cut < counts.size
    and 0 < other < counts.size
    and not scores_higher(counts, other, cut)
    and (other >= cut or scores_higher(counts, cut, other))
}

// The gap at one of the two cuts, given the runs' sums.
spec fn Contest.gap_at(self, at: Int, a: Int, b: Int, c: Int) -> Int {
  if at == min(@cut, @other) { gap_of(@size, at, a, b + c) } else { gap_of(@size, at, a + b, c) }
}

// Whether u² / p is above v² / q, or equal to it if a tie will do.
spec fn leads(u: Int, p: Int, v: Int, q: Int, wins_ties: Bool) -> Bool {
  opaque

  if wins_ties { u * u * q >= v * v * p } else { u * u * q > v * v * p }
}

spec fn Contest.pairs_at(self, at: Int) -> Int {
  claim if 0 < at < @size { result > 0 }

  at * (@size - at)
}

spec fn Contest.is_won(self, a: Int, b: Int, c: Int) -> Bool {
  leads(
    @gap_at(@cut, a, b, c),
    @pairs_at(@cut),
    @gap_at(@other, a, b, c),
    @pairs_at(@other),
    @cut < @other,
  )
}

spec fn Contest.is_won_at_ends(self, early: Estimate, middle: Estimate, late: Estimate) -> Bool {
  every x: Bool, y: Bool, z: Bool { @is_won(end(early, x), end(middle, y), end(late, z)) }
}

spec fn end(run: Estimate, is_most: Bool) -> Int {
  if is_most { run.seen + run.hidden } else { run.seen }
}

proof fn lead_scales(u: Int, p: Int, v: Int, q: Int, wins_ties: Bool, k: Int) {
  require k > 0
  claim leads(u * k, p, v * k, q, wins_ties) == leads(u, p, v, q, wins_ties)
}

proof fn leads_add(u0: Int, v0: Int, u1: Int, v1: Int, p: Int, q: Int, wins_ties: Bool) {
  require p > 0, q > 0, (u0 > 0 and u1 > 0) or (u0 < 0 and u1 < 0)
  require leads(u0, p, v0, q, wins_ties), leads(u1, p, v1, q, wins_ties)
  claim leads(u0 + u1, p, v0 + v1, q, wins_ties)

  root_is_larger(u0 * u1 * q, u0 * u0 * q, u1 * u1 * q, v0 * v1 * p, v0 * v0 * p, v1 * v1 * p)
}

proof fn root_is_larger(a: Int, a0: Int, a1: Int, b: Int, b0: Int, b1: Int) {
  require a > 0, a * a == a0 * a1, b * b == b0 * b1, 0 <= b0 <= a0, 0 <= b1 <= a1
  claim a >= b
}

// The gaps at the chosen cut and at the other.
spec data Gaps { u: Int, v: Int }

// `mid` is an average of `low` and `high`, with the weights `s` and `t`.
proof fn leads_between(
  low: Gaps,
  mid: Gaps,
  high: Gaps,
  s: Int,
  t: Int,
  p: Int,
  q: Int,
  wins_ties: Bool,
) {
  require p > 0, q > 0, s > 0, t > 0
  require low.u * s + high.u * t == mid.u * (s + t), low.v * s + high.v * t == mid.v * (s + t)
  require (low.u > 0 and high.u > 0) or (low.u < 0 and high.u < 0)
  require leads(low.u, p, low.v, q, wins_ties), leads(high.u, p, high.v, q, wins_ties)
  claim leads(mid.u, p, mid.v, q, wins_ties)
  claim if low.u > 0 { mid.u > 0 } else { mid.u < 0 }

  // A lead survives scaling and adding, and so it survives averaging.
  lead_scales(low.u, p, low.v, q, wins_ties, s)
  lead_scales(high.u, p, high.v, q, wins_ties, t)
  leads_add(low.u * s, low.v * s, high.u * t, high.v * t, p, q, wins_ties)
  lead_scales(mid.u, p, mid.v, q, wins_ties, s + t)
}

spec fn Contest.is_won_by(self, is_rise: Bool, a: Int, b: Int, c: Int) -> Bool {
  @is_won(a, b, c) and if is_rise { @gap_at(@cut, a, b, c) > 0 } else { @gap_at(@cut, a, b, c) < 0 }
}

// The sums of the early, middle and late runs.
spec data Sums { a: Int, b: Int, c: Int }

spec fn Contest.gaps(self, sums: Sums) -> Gaps {
  Gaps { u: @gap_at(@cut, sums.a, sums.b, sums.c), v: @gap_at(@other, sums.a, sums.b, sums.c) }
}

// Only one run's sum differs among the three.
proof fn won_between(contest: Contest, is_rise: Bool, low: Sums, mid: Sums, high: Sums) {
  require (low.a <= mid.a <= high.a and low.b == mid.b == high.b and low.c == mid.c == high.c)
    or (low.a == mid.a == high.a and low.b <= mid.b <= high.b and low.c == mid.c == high.c)
    or (low.a == mid.a == high.a and low.b == mid.b == high.b and low.c <= mid.c <= high.c)
  require contest.is_won_by(is_rise, low.a, low.b, low.c)
  require contest.is_won_by(is_rise, high.a, high.b, high.c)
  claim contest.is_won_by(is_rise, mid.a, mid.b, mid.c)

  s = high.a + high.b + high.c - mid.a - mid.b - mid.c
  t = mid.a + mid.b + mid.c - low.a - low.b - low.c
  if s > 0 and t > 0 {
    leads_between(
      contest.gaps(low),
      contest.gaps(mid),
      contest.gaps(high),
      s,
      t,
      contest.pairs_at(contest.cut),
      contest.pairs_at(contest.other),
      contest.cut < contest.other,
    )
  }
}

proof fn won_inside(
  contest: Contest,
  is_rise: Bool,
  early: Estimate,
  middle: Estimate,
  late: Estimate,
  a: Int,
  b: Int,
  c: Int,
) {
  require early.allows(a), middle.allows(b), late.allows(c)
  require every x: Bool, y: Bool, z: Bool {
    contest.is_won_by(is_rise, end(early, x), end(middle, y), end(late, z))
  }

  claim contest.is_won(a, b, c)

  prove every x: Bool, y: Bool { contest.is_won_by(is_rise, end(early, x), end(middle, y), c) } by {
    mid = Sums { a: end(early, x), b: end(middle, y), c }
    won_between(contest, is_rise, Sums { ..mid, c: end(late, false) }, mid, Sums {
      ..mid,
      c: end(late, true),
    })
  }

  prove every x: Bool { contest.is_won_by(is_rise, end(early, x), b, c) } by {
    mid = Sums { a: end(early, x), b, c }
    won_between(contest, is_rise, Sums { ..mid, b: end(middle, false) }, mid, Sums {
      ..mid,
      b: end(middle, true),
    })
  }

  won_between(
    contest,
    is_rise,
    Sums { a: end(early, false), b, c },
    Sums { a, b, c },
    Sums { a: end(early, true), b, c },
  )
}

proof fn sum_is_possible(counts: [i128], nights: [Night], from: Int, to: Int) {
  require are_possible(counts, nights), 0 <= from <= to <= nights.size
  decreases to
  claim fewest(nights[..to]) - fewest(nights[..from])
    <= counts[..to].sum() - counts[..from].sum()
    <= most(nights[..to]) - most(nights[..from])

  if from < to { sum_is_possible(counts, nights, from, to - 1) }
}

proof fn prevails_at_any_counts(
  contest: Contest,
  nights: [Night],
  counts: [i128],
  early: Estimate,
  middle: Estimate,
  late: Estimate,
) {
  require contest.size == nights.size, are_possible(counts, nights)
  require is_one_way(nights, contest.cut), contest.is_won_at_ends(early, middle, late)

  spec first = min(contest.cut, contest.other)
  spec second = max(contest.cut, contest.other)

  require spans(early, nights, 0, first),
    spans(middle, nights, first, second),
    spans(late, nights, second, nights.size)

  claim prevails(counts, contest.cut, contest.other)

  sum_is_possible(counts, nights, 0, first)
  sum_is_possible(counts, nights, first, second)
  sum_is_possible(counts, nights, second, nights.size)
  is_rise = surely_rises(nights, contest.cut)
  prove every x: Bool, y: Bool, z: Bool {
    contest.is_won_by(is_rise, end(early, x), end(middle, y), end(late, z))
  } by {
    if contest.cut == first {
      gap_keeps_its_sign(nights, contest.cut, end(early, x), end(middle, y) + end(late, z))
    } else {
      gap_keeps_its_sign(nights, contest.cut, end(early, x) + end(middle, y), end(late, z))
    }
  }

  a = counts[..first].sum()
  b = counts[..second].sum() - a
  c = counts.sum() - a - b
  won_inside(contest, is_rise, early, middle, late, a, b, c)
  sums_decide(contest, counts, a, b, c)
}

proof fn sums_decide(contest: Contest, counts: [i128], a: Int, b: Int, c: Int) {
  spec first = min(contest.cut, contest.other)
  spec second = max(contest.cut, contest.other)

  require contest.size == counts.size
  require a == counts[..first].sum(), a + b == counts[..second].sum(), a + b + c == counts.sum()

  claim prevails(counts, contest.cut, contest.other) == contest.is_won(a, b, c)

  prove gap(counts, contest.cut) == contest.gap_at(contest.cut, a, b, c)
  prove gap(counts, contest.other) == contest.gap_at(contest.other, a, b, c)
}

proof fn gap_keeps_its_sign(nights: [Night], cut: Int, before: Int, after: Int) {
  require is_one_way(nights, cut)
  require fewest(nights[..cut]) <= before <= most(nights[..cut])
  require fewest(nights[cut..]) <= after <= most(nights[cut..])
  claim if surely_rises(nights, cut) {
    gap_of(nights.size, cut, before, after) > 0
  } else {
    gap_of(nights.size, cut, before, after) < 0
  }
}

// The other way round: a run's sum is at its fewest or its most when each of its counts is.
proof fn ends_are_possible(
  contest: Contest,
  nights: [Night],
  early: Estimate,
  middle: Estimate,
  late: Estimate,
) {
  require contest.size == nights.size, are_proper(nights), is_always_best(nights, contest.cut)

  spec first = min(contest.cut, contest.other)
  spec second = max(contest.cut, contest.other)

  require spans(early, nights, 0, first),
    spans(middle, nights, first, second),
    spans(late, nights, second, nights.size)

  claim contest.is_won_at_ends(early, middle, late)

  prove every x: Bool, y: Bool, z: Bool {
    contest.is_won(end(early, x), end(middle, y), end(late, z))
  } by {
    counts = range_list(0, nights.size).map(
      at => i128(end(nights[at].estimate, if at < first { x } else if at < second { y } else { z }))
    )
    prove are_possible(counts, nights)
    prove is_best_cut(counts, contest.cut)
    sum_is_at_end(counts, nights, 0, first, x)
    sum_is_at_end(counts, nights, first, second, y)
    sum_is_at_end(counts, nights, second, nights.size, z)
    sums_decide(contest, counts, end(early, x), end(middle, y), end(late, z))
  }
}

proof fn sum_is_at_end(counts: [i128], nights: [Night], from: Int, to: Int, is_most: Bool) {
  require counts.size == nights.size, 0 <= from <= to <= nights.size
  require every at in from..to { counts[at] == end(nights[at].estimate, is_most) }
  decreases to
  claim counts[..to].sum() - counts[..from].sum()
    == if is_most {
      most(nights[..to]) - most(nights[..from])
    } else {
      fewest(nights[..to]) - fewest(nights[..from])
    }

  if from < to { sum_is_at_end(counts, nights, from, to - 1, is_most) }
}
