// A count of samples, with how many more folding may hide. It can be of a stack, a call or a
// function, and in one build or summed over many.
import ./bounds { Stored }
import ./stacks { Query }

// The true count is at least `seen`, and at most `seen + hidden`.
pub data Estimate { seen: i128 = 0, hidden: i128 = 0 }

pub spec fn Estimate.allows(self, count: Int) -> Bool { @seen <= count <= @seen + @hidden }

pub fn Estimate.plus(self, other: Estimate) -> Estimate {
  Estimate { seen: @seen + other.seen, hidden: @hidden + other.hidden }
}

pub fn Estimate.minus(self, part: Estimate) -> Estimate {
  Estimate { seen: @seen - part.seen, hidden: @hidden - part.hidden }
}

// The fewest and the most that the true count can be.
pub fn Estimate.ends(self) -> [i128; 2] { [@seen, @seen + @hidden] }

// The estimate is just what the bounds from these builds' stacks add up to.
pub spec fn Estimate.answers(self, query: Query, builds: [Stored]) -> Bool {
  @seen == builds.sum(stored => stored.seen_by_stacks(query))
    and @hidden == builds.sum(stored => stored.hidden_by_stacks(query))
}

// The estimate is just what these builds' figures for the function add up to.
pub spec fn Estimate.answers_function(self, function: Text, builds: [Stored]) -> Bool {
  @seen == builds.sum(stored => stored.seen_by_figures(function))
    and @hidden == builds.sum(stored => stored.hidden_by_figures(function))
}

// Rule 4: if each stored build covers the one that was added, as it does after any merges and
// folds, then an estimate allows the count that those builds really had.
pub proof fn truth_is_within_estimate(
  added: [Stored],
  stored: [Stored],
  query: Query,
  estimate: Estimate,
) {
  require stored.size == added.size, every index, build in stored { build.covers(added[index]) }
  require estimate.answers(query, stored)
  claim estimate.allows(added.sum(build => build.seen_by_stacks(query)))

  sums_cover(added, stored, query)
}

// Rule 4 again, for a function's figures.
pub proof fn truth_is_within_figures(
  added: [Stored],
  stored: [Stored],
  function: Text,
  estimate: Estimate,
) {
  require stored.size == added.size,
    every index, build in stored { build.covers_figures(added[index]) }
  require every build in added { build.build.figures is none }
  require estimate.answers_function(function, stored)
  claim estimate.allows(added.sum(build => build.seen_by_stacks(:function(function))))

  figure_sums_cover(added, stored, function)
}

proof fn sums_cover(added: [Stored], stored: [Stored], query: Query) {
  require stored.size == added.size, every index, build in stored { build.covers(added[index]) }

  spec seen = stored.sum(build => build.seen_by_stacks(query))
  claim seen
    <= added.sum(build => build.seen_by_stacks(query))
    <= seen + stored.sum(build => build.hidden_by_stacks(query))

  if added.size > 0 {
    last = added.size - 1
    prove added[last].folded(query) <= added[last].all_folded()
    sums_cover(added[..last], stored[..last], query)
  }
}

proof fn figure_sums_cover(added: [Stored], stored: [Stored], function: Text) {
  require stored.size == added.size,
    every index, build in stored { build.covers_figures(added[index]) }
  require every build in added { build.build.figures is none }

  spec seen = stored.sum(build => build.seen_by_figures(function))
  claim seen
    <= added.sum(build => build.seen_by_stacks(:function(function)))
    <= seen + stored.sum(build => build.hidden_by_figures(function))

  if added.size > 0 {
    last = added.size - 1
    prove added[last].folded(:function(function)) <= added[last].all_folded()
    figure_sums_cover(added[..last], stored[..last], function)
  }
}
