// Files that are damaged or missing.
import server/scenarios { remove_file, run_command, write_file }
import ../main { failure, monday, output, readers, stored, with_old_builds, with_two_builds }

test "any damaged byte is reported" (is_manifest: Bool, position: u16, new_byte: u8?)
    with scenarios {
  with_two_builds(() => {
    expect output("verify") == "no damage: 2 builds in 2 segments\n"

    name = if is_manifest { "manifest" } else { "segment-000002" }
    var contents = stored(name)
    at = Int(position) % contents.size
    if new_byte == contents[at] { return }
    if new_byte is some(byte) { contents[at] = byte } else { contents.truncate(at) }
    write_file("db/{name}", contents)

    expect run_command("db verify") == failure(3, "db/{name} is damaged or missing")
    expect run_command("db show 2015-03-03") == failure(3, "db/{name} is damaged or missing")
    if not is_manifest { expect output("show 2015-03-02") == monday }
  })
}

test "a file that has grown is damaged" with scenarios {
  name = each("manifest", "segment-000002")
  with_two_builds(() => {
    write_file("db/{name}", stored(name) + [0])
    expect run_command("db verify") == failure(3, "db/{name} is damaged or missing")
  })
}

test "whichever file is lost or emptied, a command that needs it reports damage" with scenarios {
  file = each("db/manifest", "db/segment-000002")
  is_lost = each(true, false)
  others: List<Text> = if file == "db/manifest" {
    ["builds", "segments", "add 2015-05-01 monday"]
  } else {
    []
  }

  with_old_builds(() => {
    if is_lost { remove_file(file) } else { write_file(file, "") }
    sound = stored("segment-000001")
    for command in readers + others {
      expect run_command("db {command}") == failure(3, "{file} is damaged or missing")
      expect stored("segment-000001") == sound
    }
  })
}

test "a store whose manifest is lost is damaged" with scenarios {
  with_two_builds(() => {
    remove_file("db/manifest")
    expect run_command("db verify") == failure(3, "db/manifest is damaged or missing")
  })
}

test "a folder in a segment's place is damage" with scenarios {
  with_two_builds(() => {
    remove_file("db/segment-000002")
    write_file("db/segment-000002/other", "")
    expect run_command("db verify") == failure(3, "db/segment-000002 is damaged or missing")
  })
}

test "a sound segment under another's name is damage too" with scenarios {
  with_two_builds(() => {
    write_file("db/segment-000002", stored("segment-000001"))
    expect run_command("db show 2015-03-03")
      == failure(3, "db/segment-000002 is damaged or missing")
  })
}

test "damage stops a merge, and the sound segments stay" with scenarios {
  with_two_builds(() => {
    write_file("db/segment-000002", "")
    expect run_command("db merge ..") == failure(3, "db/segment-000002 is damaged or missing")
    expect output("show 2015-03-02") == monday
  })
}

test "a missing segment is damage, for just the commands that have to read it" with scenarios {
  reader = each(readers)
  with_two_builds(() => {
    remove_file("db/segment-000002")
    _ = output("add 2015-04-01 monday")
    listed = output("builds")

    expect run_command("db {reader}") == failure(3, "db/segment-000002 is damaged or missing")
    expect output("builds") == listed and output("show 2015-03-02") == monday
  })
}

test "verify reads every block of a merged segment" with scenarios {
  with_two_builds(() => {
    _ = output("merge ..")
    sound = stored("segment-000003")
    for at in 0..sound.size {
      var damaged = copy sound
      damaged[at] ^= 1
      write_file("db/segment-000003", damaged)
      expect run_command("db verify") == failure(3, "db/segment-000003 is damaged or missing")
    }
  })
}
