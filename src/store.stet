// A store is a folder with a manifest and some segment files.
//
// A segment file is written once. It has a block for the names and the tree, and then a block for
// each build, so a query reads only the builds that it needs. A change writes its new segments
// first, and takes effect at the moment when the manifest is replaced.
//
// Until then it has a draft: a file whose name gives the ids of its new segments. The draft itself
// is renamed to become the manifest, so no draft ever names a segment that was live. That's what
// tells a killed run's segments from those that are newer than a manifest that was put back.
import bytes
import file_trees
import io
import ./build { Build }
import ./dates { Range, all_time }
import ./manifest { Block, BuildEntry, Manifest, SegmentEntry, checksum }
import ./segment { Segment }
import ./tree { Tree }
import ./unlisted { Held }

const manifest_name = "manifest"
const segment_prefix = "segment-"
const draft_prefix = "draft-"

pub data NotAStore {}
pub data FolderInUse {}

// `file` is a name in the store's folder.
pub data Damaged { file: Text }

// `file` is the lowest segment that the manifest can't account for.
pub data OlderManifest { file: Text }

// The ids of the segments that one change has begun to write. Both ends are included.
data Draft { first: Int, last: Int }

// The lock keeps changes out while this is open, so the manifest's files stay in place. The folder
// is the one that was locked, even if it's moved or another takes its name.
pub type Store {
  folder: io.Folder,
  lock: io.Lock,
  pub readonly manifest: Manifest,
  leftovers: Leftovers = Leftovers {},
  draft: Draft? = none,
}

// The files that a sweep may remove.
data Leftovers { segment_ids: List<Int> = [], drafts: List<Draft> = [] }

// Makes an empty store. If there's one in the folder already, it stays as it is.
pub fn create(path: Path) {
  io.make_folders(path)
  folder = io.Folder.open_to_edit(path)
  _lock = folder.lock()
  if folder.exists(manifest_name) { return save_manifest(folder, load_manifest(folder)) }

  // These may be segments whose manifest was lost, which a new store would delete.
  if folder.list_names().any(name => not file_trees.is_unfinished(name)) { fail FolderInUse {} }
  save_manifest(folder, Manifest {})
}

pub fn open(path: Path) -> Store {
  folder = io.Folder.open_to_read(path) catch io.Error { reason: :missing, .. } {
    fail NotAStore {}
  }

  open_locked(folder, is_shared: true)
}

// For a command that has failed already, so any other reason why the store won't open is left out.
pub fn older_manifest(path: Path) -> OlderManifest? {
  _store = open(path) catch e {
    return if e is OlderManifest(older) { older } else { none }
  }

  none
}

// Makes all of a change or none of it. Every command that alters a store goes through here.
pub fn change<E>(path: Path, make: fn(edit Store) fails E) {
  folder = io.Folder.open_to_edit(path) catch io.Error { reason: :missing, .. } {
    fail NotAStore {}
  }

  var store = open_locked(folder, is_shared: false)
  earlier = copy store.manifest

  // A killed run's draft may outlast the sweep, so its ids mustn't be used again.
  for draft in store.leftovers.drafts {
    store.manifest.next_id = max(store.manifest.next_id, draft.last + 1)
  }

  // A run that was killed may have left a manifest that isn't durable yet, and files whose space
  // this change needs.
  store.folder.sync()
  store.sweep()

  make(edit store)
  if not store.manifest.keeps_builds_of(earlier) { panic("a change lost or altered a build") }
  store.commit()
  store.sweep()
}

// Writes a segment's file, and lists it in place of the `replaced` ones. It's only for `change`.
pub fn Store.put(edit self, segment: Segment, replaced: [SegmentEntry] = []) -> SegmentEntry {
  id = @manifest.next_id
  var contents = List<u8>(), builds = List<BuildEntry>()
  tree = add_block(edit contents, bytes.encode(segment.tree))
  for build in segment.builds {
    builds.push(BuildEntry {
      date: build.date,
      total: build.total,
      folded: build.folded_samples(),
      folded_below: build.folded_below,
      block: add_block(edit contents, bytes.encode(build)),
    })
  }

  @add_to_draft(id)
  @folder.save(file_name(id), contents)

  // The root isn't counted.
  function_count = segment.tree.function_count()
  entry = SegmentEntry { id, function_count, node_count: segment.tree.size() - 1, tree, builds }
  @manifest.next_id += 1
  @manifest.segments.retain(live => not replaced.any(gone => gone.id == live.id))
  @manifest.segments.push(entry)
  @manifest.segments.sort_by(live => live.dates().first)
  @leftovers.segment_ids.append(replaced.map(gone => gone.id))
  entry
}

// The draft's name has to be durable before the segment appears.
fn Store.add_to_draft(edit self, id: Int) {
  draft = Draft { first: @draft?.first else id, last: id }
  name = draft.file_name()
  if @draft is some(earlier) {
    @folder.rename(earlier.file_name(), name, durable: false)
  } else {
    _ = @folder.create_new(name, replacing: manifest_name)
  }

  @folder.sync()
  @draft = draft
}

fn Store.commit(self) {
  draft = @draft else return save_manifest(@folder, @manifest)
  name = draft.file_name()
  file = @folder.open_to_write(name, durable: false)
  file.add(@manifest.encode())
  file.close()
  @folder.rename(name, manifest_name)
}

pub fn Store.read_tree(self, segment: SegmentEntry) -> Tree {
  bytes.try_decode<Tree>(@read_block(segment, segment.tree)) else fail damaged(segment)
}

// Passes on the segment's builds that are in the range, holding only one in memory at a time.
pub fn Store.each_build<E>(
  self,
  segment: SegmentEntry,
  range: Range,
  visit: fn(take Build) fails E,
) {
  for entry in segment.builds {
    if not range.has(entry.date) { continue }
    build = bytes.try_decode<Build>(@read_block(segment, entry.block)) else fail damaged(segment)
    if build.date != entry.date or build.total != entry.total { fail damaged(segment) }
    visit(build)
  }
}

pub fn Store.read_segment(self, segment: SegmentEntry) -> Segment {
  var builds = List<Build>()
  @each_build(segment, all_time, (take build) => builds.push(build))
  Segment { tree: @read_tree(segment), builds }
}

// No checksum covers bytes that come after the last block.
pub fn Store.check_size(self, segment: SegmentEntry) {
  if @open_file(segment).size() != segment.file_size() { fail damaged(segment) }
}

fn Store.open_file(self, segment: SegmentEntry) -> io.File {
  @folder.open(file_name(segment.id)) catch io.Error { reason: :missing | :is_folder, .. } {
    fail damaged(segment)
  }
}

fn Store.read_block(self, segment: SegmentEntry, block: Block) -> List<u8> {
  contents = @open_file(segment).read_exact(block.at, block.size) else fail damaged(segment)
  if checksum(contents) != block.checksum { fail damaged(segment) }
  contents
}

// Removes half-written files and the leftovers. The manifest has to be durable. A file that stays,
// or that a power cut brings back, only takes up space.
fn Store.sweep(edit self) {
  {
    for name in @folder.list_names() {
      if file_trees.is_unfinished(name) and @folder.stat(name)?.kind == :file {
        @folder.remove(name, durable: false)
      }
    }

    for id in @leftovers.segment_ids { @folder.remove(file_name(id), durable: false) }
    for draft in @leftovers.drafts {
      // A segment that came back without its draft would be taken for damage.
      @folder.sync()
      @folder.remove(draft.file_name())
    }

    @leftovers = Leftovers {}
  } catch e {
    Log.line("some unused files are left, and the next change will try to remove them: {e}")
  }
}

// Accounts for each segment that the manifest doesn't list, or fails.
fn Store.find_leftovers(self) -> Leftovers {
  names = @folder.list_names()
  drafts = names.filter_map(name => parse_draft(name))
  live = Set.of(@manifest.segments.map(segment => segment.id))

  var segment_ids = List<Int>()
  for id in names.filter_map(name => segment_id(name)).sorted() {
    if live.has(id) { continue }
    if drafts.any(draft => draft.first <= id <= draft.last) {
      segment_ids.push(id)
      continue
    }

    if not 1 <= id < @manifest.next_id { fail OlderManifest { file: file_name(id) } }

    // Its id isn't enough, since a store that carries on from an older manifest uses ids again.
    held = builds_in_file(@folder, id)
    match unlisted.judge(held, @manifest, @sound_holders(held)) {
      :replaced => segment_ids.push(id)
      :last_copy => {}
      :newer => fail OlderManifest { file: file_name(id) }
    }
  }

  Leftovers { segment_ids, drafts }
}

// Returns the ids of the listed segments that have some of these builds, with no damage to them.
fn Store.sound_holders(self, held: [Held]) -> List<Int> {
  nights = Set.of(held.map(build => build.date))
  var ids = List<Int>()
  for segment in @manifest.segments {
    builds = segment.builds.filter(build => nights.has(build.date))
    if builds.is_empty() { continue }
    {
      _ = @read_block(segment, segment.tree)
      for build in builds { _ = @read_block(segment, build.block) }
    } catch Damaged(_) {
      continue
    }

    ids.push(segment.id)
  }

  ids
}

// Reads a segment without the manifest's help, as far as its blocks make sense.
fn builds_in_file(folder: io.Folder, id: Int) -> List<Held> {
  contents = folder.read(file_name(id)) catch io.Error { reason: :is_folder, .. } { return [] }

  var at = 0, held = List<Held>()
  if bytes.try_decode_at<Tree>(contents, edit at) is none { return [] }
  while bytes.try_decode_at<Build>(contents, edit at) is some(build) {
    held.push(Held { date: build.date, total: build.total })
  }

  held
}

fn add_block(edit contents: List<u8>, block: [u8]) -> Block {
  at = contents.size
  contents.extend(block)
  Block { at, size: block.size, checksum: checksum(block) }
}

fn file_name(id: Int) -> Text { "{segment_prefix}{id.zero_pad(6)}" }

// Returns none for a name that the store wouldn't give to a segment.
fn segment_id(name: Str) -> Int? {
  id = try name.strip_prefix(segment_prefix)?.to_int()
  if name == file_name(id) { id } else { none }
}

fn Draft.file_name(self) -> Text { "{draft_prefix}{@first.zero_pad(6)}-{@last.zero_pad(6)}" }

// Returns none for a name that the store wouldn't give to a draft.
fn parse_draft(name: Str) -> Draft? {
  (first, last) = (try name.strip_prefix(draft_prefix)).cut('-')
  draft = Draft { first: try first.to_int(), last: try last?.to_int() }
  if name == draft.file_name() { draft } else { none }
}

fn damaged(segment: SegmentEntry) -> Damaged { Damaged { file: file_name(segment.id) } }

fn open_locked(take folder: io.Folder, is_shared: Bool) -> Store {
  lock = folder.lock(shared: is_shared)
  var store = Store { manifest: load_manifest(folder), folder, lock }
  store.leftovers = store.find_leftovers()
  store
}

fn load_manifest(folder: io.Folder) -> Manifest {
  contents = folder.read(manifest_name) catch io.Error { reason: :missing, .. } {
    // Segments show that this was a store.
    if folder.list_names().all(name => segment_id(name) is none) { fail NotAStore {} }
    fail Damaged { file: manifest_name }
  }

  manifest.decode(contents) else fail Damaged { file: manifest_name }
}

fn save_manifest(folder: io.Folder, contents: Manifest) {
  folder.save(manifest_name, contents.encode())
}
