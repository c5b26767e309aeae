// A manifest that was put back after later changes.
import server/scenarios { read_file, remove_file, run_command, write_file }
import ../main {
  add_nights, failure, output, readers, store_files, stored, with_empty_store, with_two_builds,
}

test "an older manifest is damage, and the nights that came after it stay" with scenarios {
  with_empty_store(() => {
    add_nights(["2015-03-01"])
    older = stored("manifest")
    add_nights(["2015-03-02", "2015-03-03", "2015-03-04"])
    right = stored("manifest")

    write_file("db/manifest", older)
    expect run_command("db verify") == failure(3, "db/manifest is older than segment-000002")
    expect run_command("db compact") == failure(3, "db/manifest is older than segment-000002")

    write_file("db/manifest", right)
    expect output("verify") == "no damage: 4 builds in 4 segments\n"
  })
}

test "with a manifest from before a merge, a refused add leaves the only segment" with scenarios {
  with_two_builds(() => {
    older = stored("manifest")
    _ = output("merge ..")
    write_file("db/manifest", older)
    result = run_command("db add 2015-03-02 monday")
    expect store_files() == ["segment-000003"]
    expect result == failure(3, "db/manifest is older than segment-000003")
  })
}

test "every command but init reports the lowest segment that nothing accounts for" with scenarios {
  others: List<Text> = [
    "builds",
    "segments",
    "add 2015-05-01 monday",
    "add 2015-05-01",
    "add 2015-05-01 typo",
  ]
  with_two_builds(() => {
    remove_file("db/segment-000002")
    names = [
      "draft-000003-000003", "segment-000003", ".segment-000007.6519503fdf8b575c.saving~",
      "segment-999999", "segment-1000000",
    ]

    for name in names { write_file("db/{name}", "a later night\n") }
    older = stored("manifest")
    expect output("init") == ""
    for command in readers + others {
      expect run_command("db {command}") == failure(3, "db/manifest is older than segment-999999")
      expect stored("manifest") == older
      for name in names { expect read_file("db/{name}") == "a later night\n" }
    }
  })
}

test "once the newer segments are moved out, the older manifest describes the store"
    with scenarios {
  with_two_builds(() => {
    older = stored("manifest")
    add_nights(["2015-03-04"])
    moved = stored("segment-000003")
    write_file("db/manifest", older)
    remove_file("db/segment-000003")
    expect output("verify") == "no damage: 2 builds in 2 segments\n"

    // The file isn't taken for the one that had its name meanwhile, and was replaced.
    add_nights(["2015-03-05"])
    _ = output("merge ..")
    write_file("db/segment-000003", moved)
    expect run_command("db compact") == failure(3, "db/manifest is older than segment-000003")
  })
}
