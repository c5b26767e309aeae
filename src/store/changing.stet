// Making a store, and changing it completely or not at all.
//
// A change writes its new segments first, and takes effect at the moment when the manifest is
// replaced. Until then it has a draft: a file whose name gives the ids of its new segments. The
// draft itself is renamed to become the manifest, so no draft ever names a segment that was live.
part of store

// Makes an empty store. If there's one in the folder already, it stays as it is.
pub fn create(path: Path) {
  io.make_folders(path)
  folder = io.Folder.open_to_edit(path)
  _lock = folder.lock()

  // A killed run may have left a manifest that isn't durable yet. Saving it again means that once
  // this succeeds, a power cut can't take the store away.
  if folder.exists(manifest_name) { return save_manifest(folder, load_manifest(folder)) }

  // These may be segments whose manifest was lost, which a new store would delete.
  if folder.list_names().any(name => not file_trees.is_unfinished(name)) { fail FolderInUse {} }
  save_manifest(folder, Manifest {})
}

// Makes all of a change or none of it. Every command that alters a store goes through here.
pub fn change<E>(path: Path, make: fn(edit Store) fails E) {
  var store = open_locked(() => io.Folder.open_to_edit(path), is_shared: false)
  earlier = copy store.manifest

  // A killed run's draft may outlast the sweep, so its ids mustn't be used again.
  for draft in store.leftovers.drafts {
    store.manifest.next_id = max(store.manifest.next_id, draft.last + 1)
  }

  // A run that was killed may have left a manifest that isn't durable yet, and files whose space
  // this change needs.
  store.folder.sync()
  store.sweep()

  make(edit store)
  if not store.manifest.keeps_builds_of(earlier) { panic("a change lost or altered a build") }
  store.commit()
  store.sweep()
}

// Writes a segment's file, and lists it in place of the `replaced` ones. It's only for `change`.
pub fn Store.put(edit self, segment: Segment, replaced: [SegmentEntry] = []) -> SegmentEntry {
  id = @manifest.next_id
  var contents = List<u8>(), builds = List<BuildEntry>()
  tree = add_block(edit contents, bytes.encode(segment.tree))
  for build in segment.builds {
    builds.push(BuildEntry {
      date: build.date,
      total: build.total,
      folded: build.folded_samples(),
      folded_below: build.folded_below,
      block: add_block(edit contents, bytes.encode(build)),
    })
  }

  @add_to_draft(id)
  @folder.save(file_name(id), contents)

  entry = SegmentEntry {
    id,
    function_count: segment.tree.function_count(),
    node_count: segment.tree.size_without_root(),
    tree,
    builds,
  }

  @manifest.next_id += 1
  @manifest.segments.retain(live => not replaced.any(gone => gone.id == live.id))
  @manifest.segments.push(entry)
  @manifest.segments.sort_by(live => live.dates().first)
  @leftovers.segment_ids.append(replaced.map(gone => gone.id))
  entry
}

fn add_block(edit contents: List<u8>, block: [u8]) -> Block {
  at = contents.size
  contents.extend(block)
  Block { at, size: block.size, checksum: checksum(block) }
}

// The draft's name has to be durable before the segment appears.
fn Store.add_to_draft(edit self, id: Int) {
  draft = Draft { first: @draft?.first else id, last: id }
  name = draft.file_name()
  if @draft is some(earlier) {
    @folder.rename(earlier.file_name(), name, durable: false)
  } else {
    _ = @folder.create_new(name, replacing: manifest_name)
  }

  @folder.sync()
  @draft = draft
}

// Replaces the manifest, which is when the change takes effect.
fn Store.commit(self) {
  // A change that wrote no segment has no draft to rename. It still saves the manifest, since
  // `next_id` may have moved past the ids in a killed run's draft.
  draft = @draft else return save_manifest(@folder, @manifest)

  name = draft.file_name()
  file = @folder.open_to_write(name, durable: false)
  file.add(@manifest.encode())
  file.close()
  @folder.rename(name, manifest_name)
}

fn save_manifest(folder: io.Folder, contents: Manifest) {
  folder.save(manifest_name, contents.encode())
}
