// Accounting for the files that the manifest doesn't list, and removing those that are left over.
//
// An unlisted segment can go if a draft names it, since its change never took effect, or if other
// segments have replaced it. Any other is newer than the manifest, which must have been put back.
part of store

// The files that a sweep may remove.
data Leftovers { segment_ids: List<Int> = [], drafts: List<Draft> = [] }

// Accounts for each segment that the manifest doesn't list, or fails.
fn Store.find_leftovers(self) -> Leftovers {
  names = @folder.list_names()
  drafts = names.filter_map(name => parse_draft(name))
  live = Set.of(@manifest.segments.map(segment => segment.id))

  var segment_ids = List<Int>()
  for id in names.filter_map(name => segment_id(name)).sorted() {
    if live.has(id) { continue }
    if drafts.any(draft => draft.first <= id <= draft.last) {
      segment_ids.push(id)
      continue
    }

    if not 1 <= id < @manifest.next_id { fail OlderManifest { file: file_name(id) } }

    // Its id isn't enough, since a store that carries on from an older manifest uses ids again.
    held = builds_in_file(@folder, id)
    match judge(held, @manifest, @sound_holders(held)) {
      :replaced => segment_ids.push(id)
      :last_copy => {}
      :newer => fail OlderManifest { file: file_name(id) }
    }
  }

  Leftovers { segment_ids, drafts }
}

// A build that was found in the segment's file.
data Held { date: Date, total: Total }

type Verdict =
  | replaced   // Its builds are in other files, so it can go.
  | last_copy  // It was replaced, but by a segment that is missing or damaged.
  | newer      // The manifest knows nothing of one of its builds.

// Judges a segment that the manifest doesn't list, and that no unfinished change wrote.
// `sound` has the ids of the listed segments in which these builds are undamaged.
fn judge(held: [Held], manifest: Manifest, sound: [Int]) -> Verdict {
  // Removing the file loses no build.
  claim if result is :replaced {
    every build in held {
      any segment in manifest.segments {
        sound.has(segment.id)
          and any kept in segment.builds { kept.date == build.date and kept.total == build.total }
      }
    }
  }

  // It's damage just when the manifest lacks a build, so a lost file alone stops nothing.
  claim (result is not :newer) == every build in held {
    any segment in manifest.segments {
      any kept in segment.builds { kept.date == build.date and kept.total == build.total }
    }
  }

  if not have_all(manifest.segments, held) { return :newer }
  readable = manifest.segments.filter(segment => sound.has(segment.id))
  if have_all(readable, held) { :replaced } else { :last_copy }
}

fn have_all(segments: [SegmentEntry], held: [Held]) -> Bool {
  held.all(build => {
    segments.any(segment => {
      segment.builds.any(kept => kept.date == build.date and kept.total == build.total)
    })
  })
}

// Returns the ids of the listed segments that have some of these builds, with no damage to them.
fn Store.sound_holders(self, held: [Held]) -> List<Int> {
  nights = Set.of(held.map(build => build.date))
  var ids = List<Int>()
  for segment in @manifest.segments {
    builds = segment.builds.filter(build => nights.has(build.date))
    if builds.is_empty() { continue }
    {
      _ = @read_block(segment, segment.tree)
      for build in builds { _ = @read_block(segment, build.block) }
    } catch Damaged(_) {
      continue
    }

    ids.push(segment.id)
  }

  ids
}

// Reads a segment without the manifest's help, as far as its blocks make sense.
fn builds_in_file(folder: io.Folder, id: Int) -> List<Held> {
  contents = folder.read(file_name(id)) catch io.Error { reason: :is_folder, .. } { return [] }

  var at = 0, held = List<Held>()
  if bytes.try_decode_at<Tree>(contents, edit at) is none { return [] }
  while bytes.try_decode_at<Build>(contents, edit at) is some(build) {
    held.push(Held { date: build.date, total: build.total })
  }

  held
}

// Removes half-written files and the leftovers. The manifest has to be durable. A file that stays,
// or that a power cut brings back, only takes up space.
fn Store.sweep(edit self) {
  {
    for name in @folder.list_names() {
      if file_trees.is_unfinished(name) and @folder.stat(name)?.kind == :file {
        @folder.remove(name, durable: false)
      }
    }

    for id in @leftovers.segment_ids { @folder.remove(file_name(id), durable: false) }
    for draft in @leftovers.drafts {
      // A segment that came back without its draft would be taken for damage.
      @folder.sync()
      @folder.remove(draft.file_name())
    }

    @leftovers = Leftovers {}
  } catch e {
    Log.line("some unused files are left, and the next change will try to remove them: {e}")
  }
}
