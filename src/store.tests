// These set up states that the commands can't be made to reach from outside.
import sim
import system { FakeDisk }
import tasks
import ./fixtures { sealed }

with Fs, Disk, FileInfo, FileControl = FakeDisk.new()

fn store_two_builds() -> SegmentEntry {
  create("db")
  merged = segment.merge([sealed("2020-01-01", "a 5"), sealed("2020-01-02", "b 5")])
  change("db", (edit store) => _ = store.put(merged))
  open("db").manifest.segments[0]
}

data Refused {}

// Someone who's told that a build is there already may well delete their copy.
test "a build that a killed run left is durable once a later change has seen it" {
  create("db")
  empty = io.read("db/manifest")
  entry = store_two_builds()
  io.rename("db/manifest", "db/next")
  io.save("db/manifest", empty)
  io.rename("db/next", "db/manifest", durable: false)

  expect change("db", (edit _store) => fail Refused {}) fails Refused {}
  Disk.restart(each(0..10))
  expect open("db").manifest.segments == [entry]
}

test "wherever a run is cut off, the next change begins with only the live files" {
  entry = store_two_builds()
  Disk.power_loss_after = each(0..30)
  change("db", (edit store) => {
    rewritten = store.put(store.read_segment(entry), replaced: [entry])
    _ = store.put(store.read_segment(rewritten), replaced: [rewritten])
  }) catch _ {}

  Disk.restart(each(0..10))
  change("db", (edit store) => {
    expect io.list_names("db").join(" ") == "manifest {file_name(store.manifest.segments[0].id)}"
  })
}

type Mistake = loses | repeats | alters

test "a change that loses, repeats or alters a build isn't saved" {
  sim.allow_panics(1)
  mistake = each(Mistake.all)
  entry = store_two_builds()
  first = sealed("2020-01-01", "a 5")
  altered = segment.merge([first, sealed("2020-01-02", "b 6")])
  expect tasks.isolated(() => change("db", (edit store) => {
    _ = match mistake {
      :loses => store.put(first, replaced: [entry])
      :repeats => store.put(first)
      :alters => store.put(altered, replaced: [entry])
    }
  })) fails tasks.StopReport { .. }

  expect open("db").manifest.segments == [entry]
  expect open("db").read_segment(entry).builds.size == 2
}

type Mixup = other_build | other_total | tree_as_build | build_as_tree

test "a sound block that isn't what the manifest describes is damage" {
  var entry = store_two_builds()
  match each(Mixup.all) {
    :other_build => entry.builds[0].block = entry.builds[1].block
    :other_total => entry.builds[0].total = 6
    :tree_as_build => entry.builds[0].block = entry.tree
    :build_as_tree => entry.tree = entry.builds[0].block
  }

  expect open("db").read_segment(entry) fails Damaged { file: "segment-000001" }
}
