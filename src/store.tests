// These set up states that the commands can't be made to reach from outside.
import file_details
import sim
import system { FakeDisk }
import tasks
import time { Date }
import ./changes
import ./fixtures { merge, sealed }
import ./queries

with Fs, Disk, FileInfo, FileControl = FakeDisk.new()

fn db() -> io.Folder { io.Folder.open_to_edit("db") }

fn store_two_builds() -> SegmentEntry {
  create("db")
  merged = merge([sealed("2020-01-01", "a 5"), sealed("2020-01-02", "b 5")])
  change("db", (edit store) => _ = store.put(merged))
  open("db").manifest.segments[0]
}

data Refused {}

// Someone who's told that a build is there already may well delete their copy.
test "a build that a killed run left is durable once a later change has seen it" {
  create("db")
  empty = io.read("db/manifest")
  entry = store_two_builds()
  io.rename("db/manifest", "db/next")
  io.save("db/manifest", empty)
  io.rename("db/next", "db/manifest", durable: false)

  expect change("db", (edit _store) => fail Refused {}) fails Refused {}
  Disk.restart(each(0..10))
  expect open("db").manifest.segments == [entry]
}

test "a store that a killed init left is durable once init has run again" {
  create("db")
  io.rename("db/manifest", "db/next")
  io.rename("db/next", "db/manifest", durable: false)

  create("db")
  Disk.restart(each(0..10))
  expect open("db").manifest == Manifest {}
}

test "a change that writes no segment still skips the ids of a killed run's draft" {
  create("db")
  io.save("db/draft-000001-000003", "")
  change("db", (edit _store) => {})
  expect io.list_names("db") == ["manifest"] and open("db").manifest.next_id == 4
}

test "wherever a run is cut off, the next change begins with only the live files" {
  entry = store_two_builds()
  Disk.power_loss_after = each(0..30)
  change("db", (edit store) => {
    rewritten = store.put(store.read_segment(entry), replaced: [entry])
    _ = store.put(store.read_segment(rewritten), replaced: [rewritten])
  }) catch _ {}

  Disk.restart(each(0..10))
  change("db", (edit store) => {
    expect io.list_names("db").join(" ") == "manifest {file_name(store.manifest.segments[0].id)}"
  })
}

type Mistake = loses | repeats | alters

test "a change that loses, repeats or alters a build isn't saved" {
  sim.allow_panics(1)
  mistake = each(Mistake.all)
  entry = store_two_builds()
  first = sealed("2020-01-01", "a 5")
  altered = merge([first, sealed("2020-01-02", "b 6")])
  expect tasks.isolated(() => change("db", (edit store) => {
    _ = match mistake {
      :loses => store.put(first, replaced: [entry])
      :repeats => store.put(first)
      :alters => store.put(altered, replaced: [entry])
    }
  })) fails tasks.StopReport { .. }

  expect open("db").manifest.segments == [entry]
  expect open("db").read_segment(entry).builds.size == 2
}

test "a change leaves alone a store that takes its place" {
  entry = store_two_builds()
  create("other")
  change("other", (edit store) => _ = store.put(sealed("2021-01-01", "c 5")))
  others = io.read("other/manifest")

  is_linked = each(true, false)
  file_details.make_symlink("db", "current")
  change(if is_linked { "current" } else { "db" }, (edit store) => {
    contents = store.read_segment(entry)
    if is_linked {
      io.remove("current")
      file_details.make_symlink("other", "current")
    } else {
      io.rename("db", "db.old")
      io.rename("other", "db")
    }

    _ = store.put(contents, replaced: [entry])
  })

  expect io.read("current/manifest") == others
  expect queries.verify(open("current")) == "no damage: 1 build in 1 segment\n"
}

type Mixup = other_build | other_total | tree_as_build | build_as_tree

test "a sound block that isn't what the manifest describes is damage" {
  var entry = store_two_builds()
  match each(Mixup.all) {
    :other_build => entry.builds[0].block = entry.builds[1].block
    :other_total => entry.builds[0].total = 6
    :tree_as_build => entry.builds[0].block = entry.tree
    :build_as_tree => entry.tree = entry.builds[0].block
  }

  expect open("db").read_segment(entry) fails Damaged { file: "segment-000001" }
}

// `rewrite` writes several segments in one change, as a fold or a compact may.
type Edit = add | merge | rewrite

fn perform(action: Edit, day: Int) {
  match action {
    :add => change("db", (edit store) => _ = store.put(sealed("2020-01-{day.zero_pad(2)}", "a 5")))
    :merge => _ = changes.merge("db", all_time)
    :rewrite => change("db", (edit store) => {
      for entry in copy store.manifest.segments {
        _ = store.put(store.read_segment(entry), replaced: [entry])
      }
    })
  }
}

// Each strikes after that many of the disk's writes, syncs, renames and removals.
type Moves = Int where 0 <= it <= 40
type Fault = no_fault | power_cut(Moves, u8) | one_error(Moves) | only_errors(Moves)

fn perform_with(fault: Fault, action: Edit, day: Int) {
  match fault {
    :no_fault => return perform(action, day)
    :power_cut(moves, _) => Disk.power_loss_after = moves
    :one_error(moves) => Disk.failing_changes = [moves]
    :only_errors(moves) => Disk.failing_changes = [moves] + List.filled(100, 0)
  }

  perform(action, day) catch io.Error(_) {}
  Disk.failing_changes = []
  if fault is :power_cut(_, seed) { Disk.restart(seed) }
}

fn files() -> List<(Text, List<u8>)> {
  io.list_names("db").map(name => (name, io.read("db/{name}")))
}

fn listed_files(listing: Manifest) -> List<Text> {
  listing.segments.map(entry => file_name(entry.id)).sorted()
}

type Runs = List<(Edit, Fault)> where it.size <= 8

test "no run that's cut off looks like damage, and every older manifest does" (runs: Runs) {
  expect_only_older_is_damage(runs)
}

test "a power cut may undo a manifest whose sync failed, and that leaves no damage" {
  expect_only_older_is_damage([(:rewrite, :one_error(each(0..20))), (:rewrite, :power_cut(0, 0))])
}

fn expect_only_older_is_damage(runs: Runs) {
  create("db")
  var copies: List<Manifest> = [load_manifest(db())]
  var undone = List<Manifest>()
  for index, (action, fault) in [(Edit.add, Fault.no_fault)] + runs {
    perform_with(fault, action, index + 1)
    _ = queries.verify(open("db"))
    current = load_manifest(db())
    if fault is :power_cut(_, _) {
      undone.append(copies.filter(earlier => earlier.next_id > current.next_id))
      copies.retain(earlier => earlier.next_id <= current.next_id)
    }

    copies.push(current)
  }

  right = load_manifest(db())
  for older in copies.filter(earlier => earlier.segments != right.segments) {
    save_manifest(db(), older)
    found = files()
    expect open("db") fails _
    expect perform(:add, 31) fails _
    expect files() == found
  }

  // One that a power cut undid needn't be older, but it mustn't hide a build.
  for other in undone {
    save_manifest(db(), other)
    _ = queries.verify(open("db")) catch _ { continue }
    expect other.keeps_builds_of(right)
  }

  save_manifest(db(), right)
  change("db", (edit _store) => expect io.list_names("db") == ["manifest"] + listed_files(right))
  _ = queries.verify(open("db"))
}

test "a power cut while a killed run's files are being removed leaves no damage" {
  set_time_limit(120s)
  _ = store_two_builds()
  expect change("db", (edit store) => {
    _ = store.put(sealed("2020-01-03", "a 5"))
    _ = store.put(sealed("2020-01-04", "a 5"))
    fail Refused {}
  }) fails Refused {}

  perform_with(:power_cut(each(0..30), u8(each(0..10))), :add, 5)
  perform(:add, 6)
  expect io.list_names("db") == ["manifest"] + listed_files(load_manifest(db()))
}

// Someone puts a manifest back, moves out the segments that are newer, and carries on. Segments'
// numbers then get used again, so they no longer say which manifest knows of a file.
type Mishap = change(Edit) | put_back(u8) | go_back_to(u8) | move_back_in
type Mishaps = List<Mishap> where it.size <= 20

test "however files are put back, no build in the folder is deleted or overlooked" (
  mishaps: Mishaps,
) {
  expect_no_loss(mishaps)
}

test "a change that meets a moved-out segment halfway loses no build" {
  expect_no_loss([
    :change(:merge),
    :change(:add),
    :go_back_to(3),
    :go_back_to(5),
    :change(:rewrite),
  ])
}

test "a replaced segment stays if another file has taken its replacement's name" {
  expect_no_loss([
    :change(:add),
    :go_back_to(0),
    :go_back_to(4),
    :move_back_in,
    :change(:rewrite),
    :go_back_to(4),
    :change(:add),
    :put_back(5),
    :move_back_in,
    :change(:rewrite),
  ])
}

fn expect_no_loss(mishaps: Mishaps) {
  create("db")
  var copies: List<Manifest> = [load_manifest(db())]
  var moved_out = Map<Text, List<u8>>(), builds_by_file = Map<List<u8>, List<Date>>()
  start: List<Mishap> = [:change(:add), :change(:add), :change(:merge)]
  for index, mishap in start + mishaps {
    match mishap {
      :change(action) => {
        had = builds_in_folder(builds_by_file)
        earlier = load_manifest(db())
        perform(action, index + 1) catch _ {
          // Any new files are an unfinished change's, which hold no build that was saved.
          for (_, contents) in files() { _ = builds_by_file.get_or_insert(contents, []) }
        }

        later = load_manifest(db())
        for entry in later.segments.filter(entry => not earlier.segments.has(entry)) {
          contents = io.read("db/{file_name(entry.id)}")
          builds_by_file[contents] = entry.builds.map(build => build.date)
        }

        expect builds_in_folder(builds_by_file).has_all(had)
        copies.push(later)
      }
      :put_back(choice) => save_manifest(db(), copies[Int(choice) % copies.size])
      :go_back_to(choice) => {
        chosen = copies[Int(choice) % copies.size]
        save_manifest(db(), chosen)
        for (name, contents) in files() {
          if segment_id(name) is some(id) and id >= chosen.next_id {
            moved_out[name] = contents
            io.remove("db/{name}")
          }
        }
      }
      :move_back_in => for name, contents in moved_out {
        if not io.exists("db/{name}") { io.save("db/{name}", contents) }
      }
    }

    _ = queries.verify(open("db")) catch _ { continue }
    listed = load_manifest(db()).builds_in(all_time).map(build => build.date)
    expect Set.of(listed) == builds_in_folder(builds_by_file)
  }
}

fn builds_in_folder(builds_by_file: Map<List<u8>, List<Date>>) -> Set<Date> {
  segments = files().filter(((name, _)) => name != "manifest")
  Set.of(segments.flat_map(((_, contents)) => builds_by_file[contents]))
}
