import time { Date }
import ./dates { Range }

// A query or a change that doesn't suit what's in the store.
pub type Refusal = duplicate(Date) | no_builds(Range) | splits_segment(Range)
