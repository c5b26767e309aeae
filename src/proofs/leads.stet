// Why a cut that leads another at two sets of gaps also leads it at any average of them. This is
// the algebra behind rivals.stet, which has the outline.
part of step

// A number for each of two cuts: the chosen one, and the other.
spec data PerCut { chosen: Int, other: Int }

spec fn PerCut.plus(self, more: PerCut) -> PerCut {
  PerCut { chosen: @chosen + more.chosen, other: @other + more.other }
}

spec fn PerCut.times(self, factor: Int) -> PerCut {
  PerCut { chosen: @chosen * factor, other: @other * factor }
}

// Whether the chosen cut's score is above the other's, or equal to it if a tie will do. A score is
// the square of the cut's gap, divided by its number of pairs.
spec fn leads(gaps: PerCut, pair_counts: PerCut, wins_ties: Bool) -> Bool {
  opaque

  chosen = gaps.chosen * gaps.chosen * pair_counts.other
  other = gaps.other * gaps.other * pair_counts.chosen
  if wins_ties { chosen >= other } else { chosen > other }
}

spec fn have_same_sign(first: Int, second: Int) -> Bool {
  (first > 0 and second > 0) or (first < 0 and second < 0)
}

proof fn leads_between(
  low: PerCut,
  average: PerCut,
  high: PerCut,
  low_weight: Int,
  high_weight: Int,
  pair_counts: PerCut,
  wins_ties: Bool,
) {
  require pair_counts.chosen > 0, pair_counts.other > 0, low_weight > 0, high_weight > 0
  require low.times(low_weight).plus(high.times(high_weight))
    == average.times(low_weight + high_weight)
  require have_same_sign(low.chosen, high.chosen)
  require leads(low, pair_counts, wins_ties), leads(high, pair_counts, wins_ties)
  claim leads(average, pair_counts, wins_ties)
  claim have_same_sign(low.chosen, average.chosen)

  // A lead survives scaling and adding, and so it survives averaging.
  lead_scales(low, pair_counts, wins_ties, low_weight)

  // The same goes for the high gaps, and the two add up to a multiple of the average.
  lead_scales(high, pair_counts, wins_ties, high_weight)
  leads_add(low.times(low_weight), high.times(high_weight), pair_counts, wins_ties)
  lead_scales(average, pair_counts, wins_ties, low_weight + high_weight)
}

proof fn lead_scales(gaps: PerCut, pair_counts: PerCut, wins_ties: Bool, factor: Int) {
  require factor > 0
  claim leads(gaps.times(factor), pair_counts, wins_ties) == leads(gaps, pair_counts, wins_ties)
}

proof fn leads_add(first: PerCut, second: PerCut, pair_counts: PerCut, wins_ties: Bool) {
  require pair_counts.chosen > 0, pair_counts.other > 0, have_same_sign(first.chosen, second.chosen)
  require leads(first, pair_counts, wins_ties), leads(second, pair_counts, wins_ties)
  claim leads(first.plus(second), pair_counts, wins_ties)

  // The square of a sum is the two squares, which lead already, and twice the product.
  product_is_larger(
    first.chosen * second.chosen * pair_counts.other,
    first.chosen * first.chosen * pair_counts.other,
    second.chosen * second.chosen * pair_counts.other,
    first.other * second.other * pair_counts.chosen,
    first.other * first.other * pair_counts.chosen,
    second.other * second.other * pair_counts.chosen,
  )
}

proof fn product_is_larger(
  product: Int,
  first_square: Int,
  second_square: Int,
  other_product: Int,
  other_first_square: Int,
  other_second_square: Int,
) {
  require product > 0, product * product == first_square * second_square
  require other_product * other_product == other_first_square * other_second_square
  require 0 <= other_first_square <= first_square, 0 <= other_second_square <= second_square
  claim product >= other_product
}
