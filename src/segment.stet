// A segment: some builds, and the tree that their counts refer to.
import ./build { Build }
import ./tree { Tree }

// The builds are in order of their dates.
pub data Segment { tree: Tree, builds: List<Build> }
