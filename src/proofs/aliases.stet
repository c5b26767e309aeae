// What several names' estimate is, why the true count is within it, and why order can't matter.
part of aliases

// This is the estimate for a list of different names.
pub spec fn is_joint_estimate(estimate: Estimate, stored: Stored, names: List<Text>) -> Bool {
  if names is [only] { return is_estimate_for(estimate, stored, only) }

  query = Query.any_of(names)
  if stored.build.figures is none {
    return estimate.seen == stored.seen_by_stacks(query)
      and estimate.hidden == stored.hidden_by_stacks(query)
  }

  is_fewest(estimate.seen, stored, names, names)
    and estimate.seen + estimate.hidden
      == min(stored.seen_by_stacks(query) + unshown(stored, names), stored.most_by_stacks(query))
}

// It's the highest of the counts that the stacks show, and that each name in `done` shows.
spec fn is_fewest(samples: Int, stored: Stored, names: List<Text>, done: [Text]) -> Bool {
  samples >= stored.seen_by_stacks(:any_of(names))
    and every name in done {
      samples >= stored.seen_by_figures(name) + stored.own_without(names, name)
    }
    and (samples == stored.seen_by_stacks(:any_of(names)) or any name in done {
      samples == stored.seen_by_figures(name) + stored.own_without(names, name)
    })
}

// How many samples the names may have, beyond those that the stacks show for each.
spec fn unshown(stored: Stored, names: [Text]) -> Int {
  names.sum(name => stored.most_by_figures(name) - stored.samples(:function(name)))
}

// Rule 4: a stored build covers the one that was added in these three ways, after any merges and
// folds. So the estimate allows the number of samples that really had any of the names.
pub proof fn truth_is_within_joint_estimate(
  added: Stored,
  stored: Stored,
  names: List<Text>,
  estimate: Estimate,
) {
  require added.build.figures is none, is_joint_estimate(estimate, stored, names)
  require stored.covers(added), stored.covers_figures(added), stored.covers_overlaps(added)
  claim estimate.allows(added.samples(:any_of(names)))

  prove every name in names {
    added.folded(:function(name)) <= added.folded(:any_of(names)) <= added.all_folded()
  }

  prove added.folded(:any_of(names)) <= added.all_folded()

  if names is [only] {
    prove every stack: Stack {
      Query.any_of(names).matches(stack) == Query.function(only).matches(stack)
    } by {
      any_of_matches(names, stack)
    }

    prove added.samples(:any_of(names)) == added.samples(:function(only))
  } else {
    prove every name in names {
      added.samples(:function(name)) <= stored.most_by_figures(name)
    }
  }
}

// Rule 13: the estimate depends only on which names there are.
pub proof fn order_is_ignored(
  stored: Stored,
  names: List<Text>,
  reordered: List<Text>,
  a: Estimate,
  b: Estimate,
) {
  require names.all_distinct(name => name), reordered.all_distinct(name => name)
  require every name: Text { names.has(name) == reordered.has(name) }
  require is_joint_estimate(a, stored, names), is_joint_estimate(b, stored, reordered)
  claim a == b

  prove is_permutation(names, reordered)
  prove every stack: Stack {
    Query.any_of(names).matches(stack) == Query.any_of(reordered).matches(stack)
  } by {
    any_of_matches(names, stack)
  }

  prove stored.own(:any_of(names)) == stored.own(:any_of(reordered))
  prove stored.folded(:any_of(names)) == stored.folded(:any_of(reordered))
}
