// Removing the files that a killed run left.
import server/scenarios { read_file, remove_file, run_command, write_file }
import ../main { add_nights, monday, output, store_files, stored, with_two_builds }

test "a change removes what a killed run left, and nothing else" with scenarios {
  with_two_builds(() => {
    write_file("db/draft-000003-000007", "")
    write_file("db/segment-000007", "never listed")
    write_file("db/draft-3-7", "someone else's")
    write_file("db/segment-7", "someone else's")
    _ = output("merge ..")
    expect store_files() == ["draft-3-7", "segment-000008", "segment-7"]
    expect read_file("db/segment-7") == "someone else's"
    expect read_file("db/draft-3-7") == "someone else's"
  })
}

test "what a killed run left is removed first, so even a refused change frees its space"
    with scenarios {
  with_two_builds(() => {
    write_file("db/draft-000003-000003", "")
    write_file("db/segment-000003", "never listed")
    expect run_command("db add 2015-03-02 monday").exit_code == 1
    expect store_files() == ["segment-000001", "segment-000002"]
  })
}

test "a killed run's replaced or half-written segment doesn't keep the disk full" with scenarios {
  leftover = each("db/segment-000001", "db/.segment-000007.6519503fdf8b575c.saving~")
  with_two_builds(() => {
    _ = output("merge ..")
    write_file(leftover, "x".repeat(100_000))
    scenarios.main_host().edit_disk((edit disk) => disk.free_bytes = 0)
    _ = output("add 2015-03-04 monday")
    expect read_file(leftover) is none
  })
}

test "an unfinished change's segment doesn't keep the disk full" with scenarios {
  with_two_builds(() => {
    write_file("db/draft-000003-000003", "")
    write_file("db/segment-000003", "x".repeat(100_000))
    scenarios.main_host().edit_disk((edit disk) => disk.free_bytes = 0)
    _ = output("add 2015-03-04 monday")
    expect output("verify") == "no damage: 3 builds in 3 segments\n"
  })
}

test "a leftover that can't be removed is reported, and doesn't cost a night's build"
    with scenarios {
  leftover = each("db/segment-000001", "db/segment-000004", "db/segment-000007")
  with_two_builds(() => {
    _ = output("merge ..")
    write_file("db/draft-000004-000007", "")
    write_file("{leftover}/kept", "a folder that has files can't be removed")
    result = run_command("db add 2015-03-04 monday")
    expect result.exit_code == 0 and result.stderr.contains("some unused files are left")
    expect output("show 2015-03-04") == monday
  })
}

test "a replaced segment stays while the one that replaced it is lost or damaged" with scenarios {
  is_lost = each(true, false)
  with_two_builds(() => {
    replaced = stored("segment-000001")
    _ = output("merge ..")
    merged = stored("segment-000003")
    write_file("db/segment-000001", replaced)
    write_file("db/segment-000003", merged[..merged.size / 2])
    if is_lost { remove_file("db/segment-000003") }
    add_nights(["2015-03-04"])
    damaged = if is_lost { "" } else { "segment-000003 " }
    expect store_files().join(" ") == "segment-000001 {damaged}segment-000004"

    write_file("db/segment-000003", merged)
    expect output("compact") == "nothing to do\n"
    expect store_files() == ["segment-000003", "segment-000004"]
  })
}
