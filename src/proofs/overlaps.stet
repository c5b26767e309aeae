// Why a fold adds to no overlap. It only cuts stacks short, and a sample that stays unfolded keeps
// its whole stack.
part of folding

proof fn keeps_overlaps(cut: Cut, before: Stored, after: Stored) {
  require cut.leads(before, after)
  claim after.covers_overlaps(before)

  prove every names: List<Text> { after.overlap(names) <= before.overlap(names) } by {
    overlap_shrinks(cut, before, after, names)
  }
}

proof fn overlap_shrinks(cut: Cut, before: Stored, after: Stored, names: List<Text>) {
  require cut.leads(before, after)
  decreases names.size
  claim after.overlap(names) <= before.overlap(names)

  if names.last() is some(last) {
    others = names[..names.size - 1]
    overlap_shrinks(cut, before, after, others)
    prove every stack: Stack {
      Query.any_of(names).matches(stack)
        == (Query.any_of(others).matches(stack) or Query.function(last).matches(stack))
    } by {
      any_of_matches(names, stack)
    }

    shared_samples_shrink(cut, before, after, :any_of(others), :function(last), :any_of(names))
  } else {
    prove every stack: Stack { not Query.any_of(names).matches(stack) } by {
      any_of_matches(names, stack)
    }
  }
}

proof fn shared_samples_shrink(
  cut: Cut,
  before: Stored,
  after: Stored,
  a: Query,
  b: Query,
  either: Query,
) {
  require cut.leads(before, after), a is not :stack(_), b is not :stack(_)
  require every stack: Stack {
    either.matches(stack) == (a.matches(stack) or b.matches(stack))
  }

  claim after.samples(a) + after.samples(b) - after.samples(either)
    <= before.samples(a) + before.samples(b) - before.samples(either)

  prove after.samples(a) + after.samples(b) - after.samples(either) == before.build.counts.sum(
    count => if_both(a, b, cut.kept(cut.tree.stack(count.node)), count)
  ) by {
    samples_after(cut, before, after, a)
    samples_after(cut, before, after, b)
    samples_after(cut, before, after, either)
  }

  prove before.samples(a) + before.samples(b) - before.samples(either)
    == before.build.counts.sum(count => if_both(a, b, cut.tree.stack(count.node), count))
  prove every stack: Stack {
    (not a.matches(cut.kept(stack)) or a.matches(stack))
      and (not b.matches(cut.kept(stack)) or b.matches(stack))
  } by {
    kept_is_prefix(cut, stack, a)
  }

  sum_le(
    before.build.counts,
    count => if_both(a, b, cut.kept(cut.tree.stack(count.node)), count),
    count => if_both(a, b, cut.tree.stack(count.node), count),
  )
}

spec fn if_both(a: Query, b: Query, stack: Stack, count: build.Count) -> Int {
  if a.matches(stack) and b.matches(stack) { count.own + count.folded } else { 0 }
}

// After a fold, each count's samples are at the part of its stack that's left.
proof fn samples_after(cut: Cut, before: Stored, after: Stored, query: Query) {
  require cut.leads(before, after)
  claim after.samples(query) == before.build.counts.sum(
    count => if_both(query, query, cut.kept(cut.tree.stack(count.node)), count)
  )

  counts_after(cut, before, after, query)
}
