// One build's sample counts.
import bytes { Bytes }
import time { Date }
import ./threshold { Threshold }
import ./tree { NodeId }

pub type Samples = Int where it >= 0

// A build has at least one sample, since a share of nothing has no meaning.
pub type Total = Int where it >= 1

// `own` counts the samples of exactly this stack, and `folded` those of the longer stacks that were
// folded into it.
pub data Count { node: NodeId, own: Samples, folded: Samples = 0 }

pub spec fn samples_in(counts: [Count]) -> Int { counts.sum(count => count.own + count.folded) }

pub spec fn own_samples_in(counts: [Count]) -> Int { counts.sum(count => count.own) }

// There's one count for each node that has samples, in the order of the nodes. Each branch that was
// ever folded had less than `folded_below` of this build's samples.
pub type Build {
  pub readonly date: Date,
  pub readonly total: Total,
  pub readonly counts: List<Count>,
  pub readonly folded_below: Threshold? = none,
}
  // The counts always add up to the total.
  claim @total == samples_in(@counts)

pub Build is Bytes { is_saved = true }

pub fn Build.folded_samples(self) -> Samples { @counts.sum(count => count.folded) }

// The counts may be in any order, and may repeat a node.
pub fn Build.new(date: Date, total: Total, take counts: List<Count>) -> Build {
  proved require total == samples_in(counts)
  claim result.date == date and result.total == total

  Build { date, total, counts: combined(counts) }
}

// Returns the same samples for another tree, in which each node has the id `new_ids[node]`.
pub fn Build.renumbered(self, new_ids: [NodeId]) -> Build {
  claim result.date == @date and result.total == @total

  counts = @counts.map(count => Count { ..count, node: new_ids[count.node] })
  Build { ..self, counts: combined(counts) }
}

// Like `renumbered`, for a tree that lacks the nodes marked in `is_folded`. Their `new_ids` are
// those of the ancestors that take their samples.
pub fn Build.folded(self, threshold: Threshold, is_folded: [Bool], new_ids: [NodeId]) -> Build {
  claim result.date == @date and result.total == @total
  claim own_samples_in(result.counts)
    == @counts.sum(count => if is_folded.get(count.node) == true { 0 } else { count.own })

  counts = @counts.map(count => {
    node = new_ids[count.node]
    if is_folded[count.node] {
      Count { node, own: 0, folded: count.own + count.folded }
    } else {
      Count { ..count, node }
    }
  })

  Build { ..self, counts: combined(counts), folded_below: threshold }
}

// Sorts the counts by node, and adds up those of the same node.
fn combined(take counts: List<Count>) -> List<Count> {
  claim samples_in(result) == samples_in(old counts)
  claim own_samples_in(result) == own_samples_in(old counts)

  counts.sort_by_int(count => count.node)
  var sums = List<Count>()
  for count in counts {
    if sums.last()?.node == count.node {
      edit sum = sums[sums.size - 1]
      sum.own += count.own
      sum.folded += count.folded
    } else {
      sums.push(count)
    }
  }

  sums
}
