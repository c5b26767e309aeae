// Decides which functions' figures outlast a fold.
import ./bounds { Stored }
import ./build { Build, Samples }
import ./figures { Figure, Figures, estimates_by_name, count_in, hidden_in }
import ./segment { Segment }
import ./threshold { Threshold, is_below }
import ./tree { NameId, Tree }

pub spec fn reaches_in_any(
  tree: Tree,
  builds: [Build],
  threshold: Threshold,
  function: Text,
) -> Bool {
  any build in builds {
    not is_below(Stored { tree, build }.seen_by_figures(function), threshold, build.total)
  }
}

// Returns the functions whose counts reach the threshold in some build.
pub fn significant_functions(segment: Segment, threshold: Threshold) -> List<NameId> {
  proved require segment.tree.names.all_distinct(name => name)
  claim result.all_distinct(name => name)
    and every name in result { name < segment.tree.names.size }
  claim every name, function in segment.tree.names {
    result.has(name) == reaches_in_any(segment.tree, segment.builds, threshold, function)
  }

  var reaches = List.filled(segment.tree.names.size, false)
  for index, build in segment.builds {
    invariant reaches.size == segment.tree.names.size
    invariant every name, function in segment.tree.names {
      reaches[name] == reaches_in_any(segment.tree, segment.builds[..index], threshold, function)
    }

    limit = threshold.most_below(build.total)
    estimates = estimates_by_name(segment.tree, build)
    reaches = List.filled_by(estimates.size, name => reaches[name] or estimates[name].seen > limit)
  }

  var names = List<NameId>()
  for name, is_significant in reaches {
    invariant names.all_distinct(done => done) and every done in names { done < name }

    if is_significant { names.push(name) }
  }

  names
}

// Returns the figures for a build that has just been folded. `kept` has the significant functions
// by their ids in `tree`, which is from before the fold, and `new_names` has their ids after it.
//
// Any other function has lost all of its stacks, since a branch only stays if it's heavy enough to
// make each function on the way to it significant.
pub fn figures_after(
  tree: Tree,
  before: Build,
  kept: [NameId],
  new_names: [NameId],
  folded: Samples,
  threshold: Threshold,
) -> Figures {
  proved require tree.names.all_distinct(name => name) and kept.all_distinct(name => name)
  proved require every name in kept { name < tree.names.size }

  spec stored = Stored { tree, build: before }
  claim result.is_capped == stored.gets_cap()
  claim result.others_hidden
    == if stored.gets_cap() {
      min(folded, (before.total * threshold.per_million - 1) / 1_000_000)
    } else {
      folded
    }

  claim every pruned: Tree, function: Text {
    if is_renamed(tree, kept, pruned, new_names) {
      lists(result.listed, result.others_hidden, pruned, function, stored, kept)
    }
  }

  // A fold without figures may have hidden any amount of a function that now seems small.
  is_capped = not before.was_folded_without_figures()
  others_hidden = if is_capped { min(folded, threshold.most_below(before.total)) } else { folded }

  earlier = estimates_by_name(tree, before)
  var listed = List<Figure>()
  for index, name in kept {
    invariant every pruned: Tree, function: Text {
      if is_renamed(tree, kept, pruned, new_names) {
        lists(listed, others_hidden, pruned, function, stored, kept[..index])
      }
    }

    count = Samples(earlier[name].seen)
    hidden = Samples(earlier[name].hidden)
    if count > 0 or hidden != others_hidden {
      listed.push(Figure { name: new_names[index], count, hidden })
    }
  }

  Figures { listed, others_hidden, is_capped }
}

pub spec fn is_renamed(tree: Tree, kept: [NameId], pruned: Tree, new_names: [NameId]) -> Bool {
  new_names.size == kept.size and every index, name in kept {
    name < tree.names.size and pruned.names.get(new_names[index]) == tree.names[name]
  }
}

pub spec fn is_among(tree: Tree, kept: [NameId], function: Text) -> Bool {
  any name in kept { tree.names.get(name) == function }
}

// The list gives a kept function the figures that it had before, and says nothing of any other.
pub spec fn lists(
  listed: [Figure],
  others: Int,
  pruned: Tree,
  function: Text,
  before: Stored,
  kept: [NameId],
) -> Bool {
  is_kept = is_among(before.tree, kept, function)
  count_in(listed, pruned.names, function)
      == (if is_kept { before.seen_by_figures(function) } else { 0 })
    and hidden_in(listed, others, pruned.names, function)
      == (if is_kept { before.hidden_by_figures(function) } else { others })
}
