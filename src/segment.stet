// A segment: some builds, and the tree that their counts refer to.
import time { Date }
import ./build { Build, reads_same }
import ./figures { has_same_figures }
import ./tree { Builder, NameId, NodeId, Tree, look_up_names }

// The builds are in order of their dates.
pub data Segment { tree: Tree, builds: List<Build> }

// The total of the build with this date, or 0 if there's none.
spec fn total_on(date: Date, builds: [Build]) -> Int {
  builds.sum(build => if build.date == date { build.total } else { 0 })
}

// It's the same build, and each stack has the same function names and counts, whatever its id is.
// Each function has the same figures too.
pub spec fn is_same_build(tree: Tree, build: Build, other_tree: Tree, other: Build) -> Bool {
  build.date == other.date
    and build.total == other.total
    and build.folded_below == other.folded_below
    and reads_same(tree, build.counts, other_tree, other.counts)
    and has_same_figures(tree, build, other_tree, other)
}

spec fn has_builds_of(tree: Tree, builds: [Build], source: Segment) -> Bool {
  every given in source.builds {
    any build in builds { is_same_build(tree, build, source.tree, given) }
  }
}

// Merges segments as they're read, so that their trees needn't all be held in memory.
pub type Merger {
  builder: Builder,
  parts: List<Part>,
  pub readonly segments: ProofOnly<List<Segment>>,
}
  claim @parts.size == @segments.size
  claim every index, part in @parts {
    part.is_of(@segments[index]) and @builder.holds(@segments[index].tree, part.ids)
  }

// What's kept of a segment. `ids` has the builder's id for each of its nodes. Only figures refer to
// names, so `names` is empty if no build has any.
data Part { builds: List<Build>, ids: List<NodeId>, names: List<Text> }

spec fn Part.is_of(self, segment: Segment) -> Bool {
  identical(@builds, segment.builds)
    and @ids.size == segment.tree.nodes.size
    and (@names == segment.tree.names or every build in @builds { build.figures is none })
}

pub fn Merger.new() -> Merger {
  claim result.segments.size == 0

  Merger { builder: Builder(), parts: [], segments: proof_only([]) }
}

pub fn Merger.add(edit self, take segment: Segment) {
  claim identical(@segments, old @segments + [old segment])

  @segments = proof_only(@segments + [segment])
  Segment { tree, builds } = take segment
  @builder.add_names(tree.names_without_nodes())
  ids = @builder.add_tree(tree)
  has_figures = builds.any(build => build.figures is not none)
  @parts.push(Part { builds, ids, names: if has_figures { tree.names } else { [] } })
}

// Returns one segment with all of the builds. Names and stacks that the segments have in common are
// stored once, and everything is renumbered.
pub fn Merger.finish(self) -> Segment {
  // No build is lost or invented, and each keeps its total.
  claim result.builds.size == @segments.sum(segment => segment.builds.size)
  claim every date: Date {
    total_on(date, result.builds) == @segments.sum(segment => total_on(date, segment.builds))
  }

  // Merging changes no answer.
  claim every segment in @segments { has_builds_of(result.tree, result.builds, segment) }
  claim result.tree.is_canonical()

  (tree, final_ids) = @builder.finish()
  names = tree.name_index()

  var builds = List<Build>()
  for index, part in @parts {
    // Each build so far reads the same in the merged tree.
    invariant every done in 0..index { has_builds_of(tree, builds, @segments[done]) }

    // No build so far was lost or invented.
    invariant builds.size == @segments[..index].sum(done => done.builds.size)
    invariant every date: Date {
      total_on(date, builds) == @segments[..index].sum(done => total_on(date, done.builds))
    }

    new_ids = part.ids.map(id => final_ids[id])
    prove part.is_of(@segments[index]) and @segments[index].tree.maps_to(tree, new_ids)
    builds.append(part.renumbered(new_ids, names))
  }

  builds.sort_by(build => build.date)
  Segment { tree, builds }
}

fn Part.renumbered(self, new_ids: [NodeId], names: Map<Str, NameId>) -> List<Build> {
  claim result.size == @builds.size
  claim every date: Date { total_on(date, result) == total_on(date, @builds) }
  claim every from: Segment, to: Tree {
    if @is_of(from) and from.tree.maps_to(to, new_ids) and to.is_indexed_by(names) {
      every index, build in @builds { is_same_build(to, result[index], from.tree, build) }
    }
  }

  new_names = look_up_names(names, @names)
  @builds.map(build => build.renumbered(new_ids, new_names))
}
