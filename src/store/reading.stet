// Reading a store's files, and noticing when they're damaged.
part of store

fn load_manifest(folder: io.Folder) -> Manifest {
  contents = folder.read(manifest_name) catch io.Error { reason: :missing, .. } {
    // Segments show that this was a store.
    if folder.list_names().all(name => segment_id(name) is none) { fail NotAStore {} }
    fail Damaged { file: manifest_name }
  }

  manifest.decode(contents) else fail Damaged { file: manifest_name }
}

pub fn Store.read_tree(self, segment: SegmentEntry) -> Tree {
  bytes.try_decode<Tree>(@read_block(segment, segment.tree)) else fail damaged(segment)
}

// Passes on the segment's builds that are in the range, holding only one in memory at a time.
pub fn Store.each_build<E>(
  self,
  segment: SegmentEntry,
  range: Range,
  visit: fn(take Build) fails E,
) {
  for entry in segment.builds {
    if not range.has(entry.date) { continue }
    build = bytes.try_decode<Build>(@read_block(segment, entry.block)) else fail damaged(segment)
    if build.date != entry.date or build.total != entry.total { fail damaged(segment) }
    visit(build)
  }
}

pub fn Store.read_segment(self, segment: SegmentEntry) -> Segment {
  var builds = List<Build>()
  @each_build(segment, all_time, (take build) => builds.push(build))
  Segment { tree: @read_tree(segment), builds }
}

// No checksum covers bytes that come after the last block.
pub fn Store.check_size(self, segment: SegmentEntry) {
  if @open_file(segment).size() != segment.file_size() { fail damaged(segment) }
}

fn Store.open_file(self, segment: SegmentEntry) -> io.File {
  @folder.open(file_name(segment.id)) catch io.Error { reason: :missing | :is_folder, .. } {
    fail damaged(segment)
  }
}

fn Store.read_block(self, segment: SegmentEntry, block: Block) -> List<u8> {
  contents = @open_file(segment).read_exact(block.at, block.size) else fail damaged(segment)
  if checksum(contents) != block.checksum { fail damaged(segment) }
  contents
}

fn damaged(segment: SegmentEntry) -> Damaged { Damaged { file: file_name(segment.id) } }
