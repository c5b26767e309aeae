// Decides which functions' figures outlast a fold.
import ./build { Build, Figure, Figures, Samples }
import ./figures { by_name }
import ./segment { Segment }
import ./threshold { Threshold }
import ./tree { NameId, Tree }

// Returns the functions whose counts reach the threshold in some build.
pub fn significant_functions(segment: Segment, threshold: Threshold) -> List<NameId> {
  var reaches = List.filled(segment.tree.names.size, false)
  for build in segment.builds {
    limit = threshold.most_below(build.total)
    figures = by_name(segment.tree, build)
    reaches = List.filled_by(figures.size, name => reaches[name] or figures[name].seen > limit)
  }

  var names = List<NameId>()
  for name, is_significant in reaches {
    if is_significant { names.push(name) }
  }

  names
}

// Returns the figures for a build that has just been folded. `kept` has the significant functions
// by their ids in `tree`, which is from before the fold, and `new_names` has their ids after it.
//
// Any other function has lost all of its stacks, since a branch only stays if it's heavy enough to
// make each function on the way to it significant.
pub fn figures_after(
  tree: Tree,
  before: Build,
  kept: [NameId],
  new_names: [NameId],
  folded: Samples,
  threshold: Threshold,
) -> Figures {
  // An earlier version's fold may have hidden any amount of a function that now seems small.
  is_capped = not before.was_folded_by_earlier_version()
  others_hidden = if is_capped { min(folded, threshold.most_below(before.total)) } else { folded }

  earlier = by_name(tree, before)
  var listed = List<Figure>()
  for index, name in kept {
    count = Samples(earlier[name].seen)
    hidden = Samples(earlier[name].hidden)
    if count > 0 or hidden != others_hidden {
      listed.push(Figure { name: new_names[index], count, hidden })
    }
  }

  Figures { listed, others_hidden, is_capped }
}
