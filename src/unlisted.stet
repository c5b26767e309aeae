// Judges a segment that the manifest doesn't list, and that no unfinished change wrote.
import time { Date }
import ./build { Total }
import ./manifest { Manifest, SegmentEntry }

// A build that was found in the segment's file.
pub data Held { date: Date, total: Total }

pub type Verdict =
  | replaced   // Its builds are in other files, so it can go.
  | last_copy  // It was replaced, but by a segment that is missing or damaged.
  | newer      // The manifest knows nothing of one of its builds.

// `sound` has the ids of the listed segments in which these builds are undamaged.
pub fn judge(held: [Held], manifest: Manifest, sound: [Int]) -> Verdict {
  // Removing the file loses no build.
  claim if result is :replaced {
    every build in held {
      any segment in manifest.segments {
        sound.has(segment.id)
          and any kept in segment.builds { kept.date == build.date and kept.total == build.total }
      }
    }
  }

  // It's damage just when the manifest lacks a build, so a lost file alone stops nothing.
  claim (result is not :newer) == every build in held {
    any segment in manifest.segments {
      any kept in segment.builds { kept.date == build.date and kept.total == build.total }
    }
  }

  if not have_all(manifest.segments, held) { return :newer }
  readable = manifest.segments.filter(segment => sound.has(segment.id))
  if have_all(readable, held) { :replaced } else { :last_copy }
}

fn have_all(segments: [SegmentEntry], held: [Held]) -> Bool {
  held.all(build => {
    segments.any(segment => {
      segment.builds.any(kept => kept.date == build.date and kept.total == build.total)
    })
  })
}
