// What `add` accepts, and what it refuses.
import server/scenarios { run_command, write_file }
import ../main { failure, files_in, monday, output, tuesday, with_empty_store, with_two_builds }

test "a build comes from a file or standard input, and is shown as it came" with scenarios {
  with_empty_store(() => {
    expect output("add 2015-03-02 monday") == "added 2015-03-02: 1,000 samples\n"
    expect output("add 2015-03-03", input: "main 1\n") == "added 2015-03-03: 1 sample\n"
    _ = output("add 2015-03-04 -", input: tuesday)
    expect output("show 2015-03-02") == monday and output("show 2015-03-04") == tuesday
  })
}

test "a refused build changes nothing" with scenarios {
  with_two_builds(() => {
    expect run_command("db add 2015-03-02 tuesday")
      == failure(1, "there's already a build for 2015-03-02")
    expect run_command("db add 2015-03-04", input: "a 1\n;b 1")
      == failure(1, "line 2: a function's name is empty")
    expect run_command("db add 2015-03-04") == failure(1, "the profile has no samples")
    expect run_command("db add 2015-03-04 x") == failure(2, "x: no such file or folder")
    expect run_command("db add 2015-02-30 monday").exit_code == 2
    expect run_command("db show 2015-03-04") == failure(1, "there's no build in 2015-03-04")
    expect output("show 2015-03-02") == monday
  })
}

const cut_short = "the last line has no newline, so the profile may be cut short"

test "a profile that's cut short is refused, so the whole one can be added" with scenarios {
  with_empty_store(() => {
    expect run_command("db add 2020-01-01", input: "main;rest 100000\nmain;lint 9")
      == failure(1, cut_short)
    write_file("whole", "main;rest 100000\r\nmain;lint 90\r\n")
    expect output("add 2020-01-01 whole") == "added 2020-01-01: 100,090 samples\n"
  })
}

test "wherever a profile is cut, it's refused or its whole lines are stored" with scenarios {
  source = each("", "-", "cut")
  start = each("", "\u{feff}")
  ending = each("\n", "\r\n")
  profile = start + "a;b 696\n \nc 0\nc;d(é, 8) 12\n".replace("\n", ending)
  with_empty_store(() => {
    for size in 1..=profile.size {
      cut = profile.bytes[..size]
      write_file("cut", cut)
      before = files_in("db")
      result = run_command("db add {2000 + size}-01-01 {source}", input: cut)
      if cut.ends_with("\n") {
        whole_lines = if size == profile.size { "a;b 696\nc;d(é, 8) 12\n" } else { "a;b 696\n" }
        expect result.exit_code == 0 and output("show {2000 + size}-01-01") == whole_lines
      } else {
        expect result.exit_code == 1 and files_in("db") == before
      }
    }
  })
}

test "a missing newline is reported unless a line is bad anyway" with scenarios {
  (input, message) = each(
    ("a 1\r", cut_short),
    ("a 1\n ", cut_short),
    ("a 0", cut_short),
    ("\u{feff}", cut_short),
    ("a 1\nb", "line 2: expected a stack, a space and a sample count, as in `main;parse 12`"),
    (";a 1\nb 1", "line 1: a function's name is empty"),
    ("", "the profile has no samples"),
    ("\u{feff}\r\n", "the profile has no samples"),
  )

  with_empty_store(() => {
    expect run_command("db add 2020-01-01", input: input) == failure(1, message)

    write_file("db/segment-000001", "a later night")
    expect run_command("db add 2020-01-01", input: input)
      == failure(3, "db/manifest is older than segment-000001")
  })
}

test "a function can't have the name that callers gives to no caller" with scenarios {
  with_empty_store(() => {
    expect run_command("db add 2016-03-01", input: "f 2\n[no caller];f 3\n") == failure(
      1,
      "line 2: [no caller] stands for a stack's start, and can't be a function's name",
    )
    expect output("verify") == "no damage: 0 builds in 0 segments\n"
  })
}

test "add refuses every name that a report makes up, wherever it is in a line" with scenarios {
  with_empty_store(() => {
    _ = output("add 2015-03-02", input: "a 50\na;b 48\na;b;c 1\nc 1\n")
    _ = output("add 2015-03-03", input: "b;a 7\n")
    _ = output("fold .. --below 5%")

    var stacks = output("show 2015-03-02").lines().map(line => Text(line.cut(' ').0))
    for (command, heading_lines) in [
      ("callers a 2015-03-02", 2),
      ("compare 2015-03-02 2015-03-03", 6),
      ("compare 2015-03-02 2015-03-03 --by stack", 6),
    ] {
      text = output(command)
      rows = text.lines()[heading_lines..].filter(line => not line.contains("could hide"))
      stacks.append(
        rows.filter_map(row => row.split_text("  ").last().map(name => Text(name.trim())))
      )
    }

    names = stacks.flat_map(stack => stack.split(';').map(name => Text(name)))
    made_up = Set.of(names.filter(name => name is not "a" | "b" | "c"))
    expect made_up.size >= 2
    for name in made_up {
      for line in ["{name} 1", "{name};a 1", "a; {name} ;b 1", "a;{name} 0"] {
        result = run_command("db add 2015-03-04", input: "a 1\n{line}")
        expect result.exit_code == 1 and result.stderr.starts_with("profiles: line 2: {name} ")
      }
    }
  })
}
