// A store is a folder with a manifest and some segment files.
//
// A segment file is written once. It has a block for the names and the tree, and then a block for
// each build, so a query reads only the builds that it needs. A change writes its new segments
// first, and takes effect at the moment when the manifest is replaced.
import bytes
import file_changes
import file_trees
import io
import ./build { Build }
import ./dates { Range, all_time }
import ./manifest { Block, BuildEntry, Manifest, SegmentEntry, checksum }
import ./segment { Segment }
import ./tree { Tree }

const manifest_name = "manifest"
const segment_prefix = "segment-"

pub data NotAStore {}
pub data FolderInUse {}

// `file` is a name in the store's folder.
pub data Damaged { file: Text }

// The lock keeps changes out while this is open, so the manifest's files stay in place.
pub type Store { folder: Path, lock: io.Lock, pub readonly manifest: Manifest }

// Makes an empty store. If there's one in the folder already, it stays as it is.
pub fn create(folder: Path) {
  io.make_folders(folder)
  _lock = io.lock("{folder}/")
  if io.exists("{folder}/{manifest_name}") { return save_manifest(folder, load_manifest(folder)) }

  // These may be segments whose manifest was lost, which a new store would delete.
  if io.list_names(folder).any(name => not file_trees.is_unfinished(name)) { fail FolderInUse {} }
  save_manifest(folder, Manifest {})
}

pub fn open(folder: Path) -> Store { open_locked(folder, is_shared: true) }

// Makes all of a change or none of it. Every command that alters a store goes through here.
pub fn change<E>(folder: Path, make: fn(edit Store) fails E) {
  var store = open_locked(folder, is_shared: false)
  earlier = copy store.manifest

  // A run that was killed may have left a manifest that isn't durable yet, and files whose space
  // this change needs.
  io.sync(folder)
  store.sweep()

  make(edit store)
  if not store.manifest.keeps_builds_of(earlier) { panic("a change lost or altered a build") }
  save_manifest(folder, store.manifest)
  store.sweep()
}

// Writes a segment's file, and lists it in place of the `replaced` ones. It's only for `change`.
pub fn Store.put(edit self, segment: Segment, replaced: [SegmentEntry] = []) -> SegmentEntry {
  id = @manifest.next_id
  var contents = List<u8>(), builds = List<BuildEntry>()
  tree = add_block(edit contents, bytes.encode(segment.tree))
  for build in segment.builds {
    builds.push(BuildEntry {
      date: build.date,
      total: build.total,
      folded: build.folded_samples(),
      folded_below: build.folded_below,
      block: add_block(edit contents, bytes.encode(build)),
    })
  }

  io.save("{@folder}/{file_name(id)}", contents)

  // The root and its empty name aren't counted.
  function_count = segment.tree.names.size - 1
  entry = SegmentEntry { id, function_count, node_count: segment.tree.size() - 1, tree, builds }
  @manifest.next_id += 1
  @manifest.segments.retain(live => not replaced.any(gone => gone.id == live.id))
  @manifest.segments.push(entry)
  @manifest.segments.sort_by(live => live.dates().first)
  entry
}

pub fn Store.read_tree(self, segment: SegmentEntry) -> Tree {
  bytes.try_decode<Tree>(@read_block(segment, segment.tree)) else fail damaged(segment)
}

// Passes on the segment's builds that are in the range, holding only one in memory at a time.
pub fn Store.each_build<E>(
  self,
  segment: SegmentEntry,
  range: Range,
  visit: fn(take Build) fails E,
) {
  for entry in segment.builds {
    if not range.has(entry.date) { continue }
    build = bytes.try_decode<Build>(@read_block(segment, entry.block)) else fail damaged(segment)
    if build.date != entry.date or build.total != entry.total { fail damaged(segment) }
    visit(build)
  }
}

pub fn Store.read_segment(self, segment: SegmentEntry) -> Segment {
  var builds = List<Build>()
  @each_build(segment, all_time, (take build) => builds.push(build))
  Segment { tree: @read_tree(segment), builds }
}

// No checksum covers bytes that come after the last block.
pub fn Store.check_size(self, segment: SegmentEntry) {
  if @open_file(segment).size() != segment.file_size() { fail damaged(segment) }
}

fn Store.open_file(self, segment: SegmentEntry) -> io.File {
  io.open("{@folder}/{file_name(segment.id)}") catch io.Error { reason: :missing, .. } {
    fail damaged(segment)
  }
}

fn Store.read_block(self, segment: SegmentEntry, block: Block) -> List<u8> {
  contents = @open_file(segment).read_exact(block.at, block.size) else fail damaged(segment)
  if checksum(contents) != block.checksum { fail damaged(segment) }
  contents
}

// Removes half-written files, and the segments that the manifest doesn't list. The manifest has to
// be durable. A file that stays, or that a power cut brings back, only takes up space.
fn Store.sweep(self) {
  live = Set.of(@manifest.segments.map(segment => segment.id))
  {
    _ = file_changes.remove_temps(@folder)
    for name in io.list_names(@folder) {
      id = segment_id(name) else continue
      if not live.has(id) { io.remove("{@folder}/{name}", durable: false) }
    }
  } catch e {
    Log.line("some unused files are left, and the next change will try to remove them: {e}")
  }
}

fn add_block(edit contents: List<u8>, block: [u8]) -> Block {
  at = contents.size
  contents.extend(block)
  Block { at, size: block.size, checksum: checksum(block) }
}

fn file_name(id: Int) -> Text { "{segment_prefix}{id.zero_pad(6)}" }

// Returns none for a name that the store wouldn't give to a segment.
fn segment_id(name: Str) -> Int? {
  id = try name.strip_prefix(segment_prefix)?.to_int()
  if name == file_name(id) { id } else { none }
}

fn damaged(segment: SegmentEntry) -> Damaged { Damaged { file: file_name(segment.id) } }

fn open_locked(folder: Path, is_shared: Bool) -> Store {
  lock = io.lock("{folder}/", shared: is_shared) catch io.Error { reason: :missing, .. } {
    fail NotAStore {}
  }

  Store { folder, lock, manifest: load_manifest(folder) }
}

fn load_manifest(folder: Path) -> Manifest {
  contents = io.read("{folder}/{manifest_name}") catch io.Error { reason: :missing, .. } {
    // Segments show that this was a store.
    if io.list_names(folder).all(name => segment_id(name) is none) { fail NotAStore {} }
    fail Damaged { file: manifest_name }
  }

  manifest.decode(contents) else fail Damaged { file: manifest_name }
}

fn save_manifest(folder: Path, contents: Manifest) {
  io.save("{folder}/{manifest_name}", contents.encode())
}
