// The store's table of contents: which segments are live, and where each build is in their files.
import bytes { Bytes }
import crc
import time { Date }
import ./build { Samples, Total }
import ./dates { Range, all_time }
import ./threshold { Threshold }

// A run of bytes in a segment's file.
pub data Block { at: Size, size: Size, checksum: u32 }

// What can be known of a build without reading its counts.
pub data BuildEntry {
  date: Date,
  total: Total,
  folded: Samples,
  folded_below: Threshold?,
  block: Block,
}

// The builds are in order of their dates.
pub data SegmentEntry {
  id: Int,
  function_count: Size,
  node_count: Size,
  tree: Block,
  builds: List<BuildEntry>,
} where builds.size > 0

// The segments are in order of their first builds. One that was added late may overlap another.
pub data Manifest { next_id: Int = 1, segments: List<SegmentEntry> = [] }

Manifest is Bytes { is_saved = true }

pub fn checksum(contents: [u8]) -> u32 { crc.crc32c(0, contents) }

pub fn SegmentEntry.dates(self) -> Range {
  Range { first: @builds[0].date, last: @builds[@builds.size - 1].date }
}

pub fn SegmentEntry.file_size(self) -> Int { @tree.size + @builds.sum(build => build.block.size) }

// Returns the builds in the range, oldest first.
pub fn Manifest.builds_in(self, range: Range) -> List<BuildEntry> {
  @segments
    .flat_map(segment => segment.builds.filter(build => range.has(build.date)))
    .sorted_by(build => build.date)
}

// Returns the segments that have a build in the range.
pub fn Manifest.segments_in(self, range: Range) -> List<SegmentEntry> {
  @segments.filter(segment => segment.builds.any(build => range.has(build.date)))
}

// Whether each build of `earlier` is still here with the same total, and no build is here twice.
pub fn Manifest.keeps_builds_of(self, earlier: Manifest) -> Bool {
  builds = @builds_in(all_time)
  totals = Map.of(builds, build => (build.date, build.total))
  totals.size == builds.size
    and earlier.builds_in(all_time).all(build => totals.get(build.date) == build.total)
}

// The file is the manifest's bytes, followed by their checksum.
pub fn Manifest.encode(self) -> List<u8> {
  var contents = bytes.encode(self)
  contents.put_le32(checksum(contents))
  contents
}

pub fn decode(contents: [u8]) -> Manifest? {
  end = contents.size - 4
  if (try contents.le32(end)) != checksum(contents[..end]) { return none }
  bytes.try_decode<Manifest>(contents[..end])
}
