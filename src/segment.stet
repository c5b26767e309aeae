// A segment: some builds, and the tree that their counts refer to.
import time { Date }
import ./build { Build, has_same_figures, reads_same }
import ./tree { NameId, NodeId, Tree, name_ids, union }

// The builds are in order of their dates.
pub data Segment { tree: Tree, builds: List<Build> }

// The total of the build with this date, or 0 if there's none.
spec fn total_on(date: Date, builds: [Build]) -> Int {
  builds.sum(build => if build.date == date { build.total } else { 0 })
}

// It's the same build, and each stack has the same function names and counts, whatever its id is.
// Each function has the same figures too.
pub spec fn is_same_build(tree: Tree, build: Build, other_tree: Tree, other: Build) -> Bool {
  build.date == other.date
    and build.total == other.total
    and build.folded_below == other.folded_below
    and reads_same(tree, build.counts, other_tree, other.counts)
    and has_same_figures(tree, build, other_tree, other)
}

spec fn has_builds_of(tree: Tree, builds: [Build], source: Segment) -> Bool {
  every given in source.builds {
    any build in builds { is_same_build(tree, build, source.tree, given) }
  }
}

// Returns one segment with all of these builds. Names and stacks that the segments have in common
// are stored once, and everything is renumbered.
pub fn merge(segments: [Segment]) -> Segment {
  // No build is lost or invented, and each keeps its total.
  claim result.builds.size == segments.sum(segment => segment.builds.size)
  claim every date: Date {
    total_on(date, result.builds) == segments.sum(segment => total_on(date, segment.builds))
  }

  // Merging changes no answer.
  claim every segment in segments { has_builds_of(result.tree, result.builds, segment) }
  claim result.tree.is_canonical()

  var trees = List<read Tree>()
  for segment in segments { trees.push(segment.tree) }
  (tree, new_ids) = union(trees)
  names = tree.name_index()

  var builds = List<Build>()
  for index, segment in segments {
    invariant every done in 0..index { has_builds_of(tree, builds, segments[done]) }

    // No build so far was lost or invented.
    invariant every date: Date {
      total_on(date, builds) == segments[..index].sum(done => total_on(date, done.builds))
    }

    builds.append(renumbered(segment, new_ids[index], names))
  }

  builds.sort_by(build => build.date)
  Segment { tree, builds }
}

fn renumbered(segment: Segment, new_ids: [NodeId], names: Map<Str, NameId>) -> List<Build> {
  claim result.size == segment.builds.size
  claim every date: Date { total_on(date, result) == total_on(date, segment.builds) }
  claim every to: Tree {
    if segment.tree.maps_to(to, new_ids) and to.is_indexed_by(names) {
      every index, build in segment.builds { is_same_build(to, result[index], segment.tree, build) }
    }
  }

  // Only figures refer to names, and looking them up is slow.
  has_figures = segment.builds.any(build => build.figures is not none)
  new_names = if has_figures { name_ids(names, segment.tree.names) } else { [] }
  segment.builds.map(build => build.renumbered(new_ids, new_names))
}
