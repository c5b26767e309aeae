// What a stored build says about the profile that it came from. Only claims use this.
//
// A new build's bounds are its exact counts. A merge keeps them and a fold only widens them, so the
// true count stays between them, and a query adds them up over its builds.
//
// There are two kinds of bounds. Each runs from what's `seen` to the `most`, which adds what's
// `hidden`.
// - `_by_stacks` goes by the stacks that are left, and answers any query.
// - `_by_figures` goes by the figures that a fold recorded, and so is tighter, but is only for one
//   function. If the build has no figures, it's the same as `_by_stacks`.
import ./build { Build, folded_matching, own_matching }
import ./figures { count_in, hidden_in }
import ./segment { is_same_build }
import ./stacks { Query, Stack, is_in_outer_branch, starts_with_empty }
import ./threshold { is_below }
import ./tree { Tree }

pub spec data Stored { tree: Tree, build: Build }

pub spec fn Stored.own(self, query: Query) -> Int {
  claim result >= 0

  own_matching(@tree, @build.counts, query)
}

pub spec fn Stored.folded(self, query: Query) -> Int {
  claim result >= 0

  folded_matching(@tree, @build.counts, query)
}

pub spec fn Stored.samples(self, query: Query) -> Int { @own(query) + @folded(query) }

pub spec fn Stored.all_folded(self) -> Int { @build.counts.sum(count => count.folded) }

// The most samples that any one of its folded branches had.
pub spec fn Stored.limit(self) -> Int {
  claim result >= 0

  if @build.folded_below is some(threshold) {
    (@build.total * threshold.per_million - 1) / 1_000_000
  } else {
    0
  }
}

// The most that any one branch folded into this stack can have had.
pub spec fn Stored.hideable(self, stack: Stack) -> Int { min(@folded(:stack(stack)), @limit()) }

// A stack that's still there is exact. Any other may be among its ancestors' folded samples.
pub spec fn Stored.hidden_at(self, stack: Stack) -> Int {
  claim result >= 0

  if stack is :call(outer, _) and @samples(:branch(stack)) == 0 {
    @hidden_at(outer) + @hideable(outer)
  } else {
    0
  }
}

// The samples that are known to match.
pub spec fn Stored.seen_by_stacks(self, query: Query) -> Int {
  if query is :stack(_) { @own(query) } else { @samples(query) }
}

// How many more may have matched before they were folded.
pub spec fn Stored.hidden_by_stacks(self, query: Query) -> Int {
  if query is :stack(stack) { @hidden_at(stack) } else { @all_folded() - @folded(query) }
}

pub spec fn Stored.most_by_stacks(self, query: Query) -> Int {
  @seen_by_stacks(query) + @hidden_by_stacks(query)
}

// Whatever count `earlier` allows, this allows too.
pub spec fn Stored.covers(self, earlier: Stored) -> Bool {
  every query: Query {
    @seen_by_stacks(query) <= earlier.seen_by_stacks(query)
      and earlier.most_by_stacks(query) <= @most_by_stacks(query)
  }
}

// So a build covers the one that was added, after any number of merges and folds.
pub proof fn covering_is_transitive(first: Stored, second: Stored, third: Stored) {
  require second.covers(first), third.covers(second)
  claim third.covers(first)
}

// A function's count, as `compare`, `callers` and `history` give it.
pub spec fn Stored.seen_by_figures(self, function: Text) -> Int {
  figures = @build.figures else return @seen_by_stacks(:function(function))
  count_in(figures.listed, @tree.names, function)
}

// How many more samples may have had the function.
pub spec fn Stored.hidden_by_figures(self, function: Text) -> Int {
  figures = @build.figures else return @hidden_by_stacks(:function(function))
  hidden_in(figures.listed, figures.others_hidden, @tree.names, function)
}

pub spec fn Stored.most_by_figures(self, function: Text) -> Int {
  @seen_by_figures(function) + @hidden_by_figures(function)
}

// The build was never folded without figures.
pub spec fn Stored.gets_cap(self) -> Bool {
  if @build.figures is some(figures) { figures.is_capped } else { @build.folded_below is none }
}

// The figures are within the stacks' bounds. With the cap, they're exact or below the threshold.
pub spec fn Stored.is_tight_for(self, function: Text) -> Bool {
  @seen_by_stacks(:function(function))
      <= @seen_by_figures(function)
      <= @most_by_figures(function)
      <= @most_by_stacks(:function(function))
    and (not @gets_cap()
      or @hidden_by_figures(function) == 0
      or @most_by_figures(function) <= @limit())
}

// Every stored build is tight: it starts that way, and each merge and fold keeps it so.
pub spec fn Stored.is_tight(self) -> Bool {
  every function: Text { @is_tight_for(function) }
}

// Whatever count `earlier`'s figures allow a function, these allow too.
pub spec fn Stored.covers_figures(self, earlier: Stored) -> Bool {
  every function: Text {
    @seen_by_figures(function) <= earlier.seen_by_figures(function)
      and earlier.most_by_figures(function) <= @most_by_figures(function)
  }
}

// How many samples the stacks count too often, if each name is counted by itself.
pub spec fn Stored.overlap(self, names: List<Text>) -> Int {
  names.sum(name => @samples(:function(name))) - @samples(:any_of(names))
}

// The unfolded samples that have some of the names, but not this one of them.
pub spec fn Stored.own_without(self, names: List<Text>, name: Text) -> Int {
  @own(:any_of(names)) - @own(:function(name))
}

// Where the stacks show names together or apart, they were so in `earlier` too.
pub spec fn Stored.covers_overlaps(self, earlier: Stored) -> Bool {
  every names: List<Text> {
    @overlap(names) <= earlier.overlap(names) and every name in names {
      @own_without(names, name) <= earlier.own_without(names, name)
    }
  }
}

pub proof fn covering_overlaps_is_transitive(first: Stored, second: Stored, third: Stored) {
  require second.covers_overlaps(first), third.covers_overlaps(second)
  claim third.covers_overlaps(first)
}

// This is a build that was just added, or that has only been folded without figures.
pub proof fn starts_tight(added: Stored, stored: Stored) {
  require added.build.figures is none, stored.build.figures is none, stored.covers(added)
  require stored.build.folded_below is not none or stored.folded(:branch(:empty)) == 0
  claim stored.is_tight() and stored.covers_figures(added)

  empty_branch_has_all(stored)
}

pub proof fn covering_figures_is_transitive(first: Stored, second: Stored, third: Stored) {
  require second.covers_figures(first), third.covers_figures(second)
  claim third.covers_figures(first)
}

// Rule 11: unless the build was folded without figures, what's hidden is below its threshold.
pub proof fn hidden_is_below_threshold(stored: Stored, function: Text) {
  require stored.is_tight(), stored.gets_cap()
  claim if stored.build.folded_below is some(threshold) {
    is_below(stored.hidden_by_figures(function), threshold, stored.build.total)
  } else {
    stored.hidden_by_figures(function) == 0
  }
}

// A merged build has the same figures as before.
pub proof fn same_build_has_same_figures(a: Stored, b: Stored, function: Text) {
  require is_same_build(a.tree, a.build, b.tree, b.build)
  claim a.seen_by_figures(function) == b.seen_by_figures(function)
    and a.hidden_by_figures(function) == b.hidden_by_figures(function)
  claim a.gets_cap() == b.gets_cap() and a.is_tight_for(function) == b.is_tight_for(function)

  empty_branch_has_all(a)
  empty_branch_has_all(b)
}

// A merged build has the same bounds as before.
pub proof fn same_build_covers(a: Stored, b: Stored) {
  require is_same_build(a.tree, a.build, b.tree, b.build)
  claim a.covers(b) and b.covers(a)

  prove every stack: Stack { a.hidden_at(stack) == b.hidden_at(stack) } by {
    hides_the_same(a, b, stack)
  }

  empty_branch_has_all(a)
  empty_branch_has_all(b)
}

// A merged build has the same overlaps as before.
pub proof fn same_build_covers_overlaps(a: Stored, b: Stored) {
  require is_same_build(a.tree, a.build, b.tree, b.build)
  claim a.covers_overlaps(b) and b.covers_overlaps(a)
}

proof fn hides_the_same(a: Stored, b: Stored, stack: Stack) {
  require is_same_build(a.tree, a.build, b.tree, b.build)
  claim a.hidden_at(stack) == b.hidden_at(stack)

  if stack is :call(outer, _) { hides_the_same(a, b, outer) }
}

pub proof fn empty_branch_has_all(stored: Stored) {
  claim stored.folded(:branch(:empty)) == stored.all_folded()
  claim stored.samples(:branch(:empty)) == stored.build.total

  prove every count in stored.build.counts {
    stored.tree.stack(count.node).starts_with(:empty)
  } by {
    starts_with_empty(stored.tree.stack(count.node))
  }
}

pub proof fn parent_holds_branch(stored: Stored, branch: Stack, outer: Stack) {
  require branch is :call(caller, _) and caller == outer
  claim stored.samples(:branch(outer))
    >= stored.samples(:branch(branch)) + stored.folded(:stack(outer))

  prove every stack: Stack {
    if stack.starts_with(branch) { stack.starts_with(outer) and stack != outer }
  } by {
    is_in_outer_branch(stack, branch, outer)
  }
}
