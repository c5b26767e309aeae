// A store is a folder with a manifest and some segment files. This file opens one, and the parts in
// store/ do the rest.
//
// A segment file is written once. It has a block for the names and the tree, and then a block for
// each build, so a query reads only the builds that it needs.
import bytes
import file_trees
import io
import time { Date }
import ./build { Build, Total }
import ./dates { Range, all_time }
import ./manifest { Block, BuildEntry, Manifest, SegmentEntry, checksum }
import ./segment { Segment }
import ./tree { Tree }

part store/changing, store/file_names, store/reading, store/recovery

pub data NotAStore {}
pub data FolderInUse {}

// `file` is a name in the store's folder.
pub data Damaged { file: Text }

// `file` is the lowest segment that the manifest can't account for.
pub data OlderManifest { file: Text }

// The lock keeps changes out while this is open, so the manifest's files stay in place. The folder
// is the one that was locked, even if it's moved or another takes its name.
pub type Store {
  folder: io.Folder,
  lock: io.Lock,
  pub readonly manifest: Manifest,
  leftovers: Leftovers = Leftovers {},
  draft: Draft? = none,
}

// Opens a store to read it. Other readers may have it open too.
pub fn open(path: Path) -> Store {
  open_locked(() => io.Folder.open_to_read(path), is_shared: true)
}

// For a command that has failed already, so any other reason why the store won't open is left out.
pub fn older_manifest(path: Path) -> OlderManifest? {
  _store = open(path) catch e {
    return if e is OlderManifest(older) { older } else { none }
  }

  none
}

fn open_locked(open_folder: fn() -> io.Folder fails io.Error, is_shared: Bool) -> Store {
  folder = open_folder() catch io.Error { reason: :missing, .. } { fail NotAStore {} }
  lock = folder.lock(shared: is_shared)
  var store = Store { manifest: load_manifest(folder), folder, lock }
  store.leftovers = store.find_leftovers()
  store
}
