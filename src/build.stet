// One build's sample counts.
import time { Date }
import ./tree { NodeId }

pub type Samples = Int where it >= 0

// A build has at least one sample, since a share of nothing has no meaning.
pub type Total = Int where it >= 1

// `own` counts the samples of exactly this stack, and `folded` those of the longer stacks that were
// folded into it.
pub data Count { node: NodeId, own: Samples, folded: Samples = 0 }

pub spec fn samples_in(counts: [Count]) -> Int { counts.sum(count => count.own + count.folded) }

// There's one count for each node that has samples, in the order of the nodes.
pub type Build {
  pub readonly date: Date,
  pub readonly total: Total,
  pub readonly counts: List<Count>,
}
  // The counts always add up to the total.
  claim @total == samples_in(@counts)

// The counts may be in any order, and may repeat a node.
pub fn Build.new(date: Date, total: Total, take counts: List<Count>) -> Build {
  proved require total == samples_in(counts)
  claim result.date == date and result.total == total

  Build { date, total, counts: combined(counts) }
}

// Returns the same samples for another tree, in which each node has the id `new_ids[node]`.
pub fn Build.renumbered(self, new_ids: [NodeId]) -> Build {
  claim result.date == @date and result.total == @total

  counts = @counts.map(count => Count { ..count, node: new_ids[count.node] })
  Build { ..self, counts: combined(counts) }
}

// Sorts the counts by node, and adds up those of the same node.
fn combined(take counts: List<Count>) -> List<Count> {
  claim samples_in(result) == samples_in(old counts)

  counts.sort_by_int(count => count.node)
  var sums = List<Count>()
  for count in counts {
    if sums.last()?.node == count.node {
      edit sum = sums[sums.size - 1]
      sum.own += count.own
      sum.folded += count.folded
    } else {
      sums.push(count)
    }
  }

  sums
}
