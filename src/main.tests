// These tests run the real main on a simulated machine, whose store is the folder db. So do those
// in end_to_end/, which has a file for each subject, and shares the helpers here.
import server/scenarios {
  CommandResult, read_file, read_file_bytes, run_command, start_command, write_file,
}

pub const monday = "main;check 300\nmain;lint;style 4\nmain;parse 696\n"
pub const tuesday = "main;check 500\nmain;lint;style 5\nmain;parse 495\n"

// Runs a command that has to succeed, and returns what it prints.
pub fn output(command: Str, input: Str = "") -> Text {
  result = run_command("db {command}", input: input)
  expect result.stderr == "" and result.exit_code == 0
  result.stdout
}

pub fn failure(exit_code: u8, message: Str) -> CommandResult {
  CommandResult { exit_code, stderr: "profiles: {message}\n" }
}

pub fn with_empty_store(scene: fn()) {
  scenarios.run(main, autostart: false, files: [("monday", monday), ("tuesday", tuesday)], () => {
    _ = output("init")
    scene()
  })
}

pub fn with_two_builds(scene: fn()) {
  with_empty_store(() => {
    _ = output("add 2015-03-02 monday")
    _ = output("add 2015-03-03 tuesday")
    scene()
  })
}

// The build of 2017 makes the others old enough for every stage of `compact`.
pub fn with_old_builds(scene: fn()) {
  with_two_builds(() => {
    _ = output("add 2017-01-01 monday")
    scene()
  })
}

// Each build has one branch with 0.005% of its samples, and one with 0.05%.
pub fn add_nights(dates: [Str]) {
  for date in dates { _ = output("add {date}", input: "a 99945\nb 50\nc 5\n") }
}

// Makes a profile of lines that are separated by commas, with main at the start of each stack.
fn under_main(lines: Str) -> Text { "main;" + lines.replace(",", "\nmain;") + "\n" }

// These commands have to read the build of 2015-03-03.
pub const readers: List<Text> = [
  "verify",
  "show 2015-03-03",
  "callers check",
  "compare 2015-03-02 2015-03-03",
  "history check",
  "merge ..",
  "fold .. --below 1%",
  "compact",
]

pub fn files_in(folder: Str) -> List<(Text, List<u8>)> {
  scenarios.main_host().run_function(() => {
    io.list_names("./{folder}").map(name => (name, io.read("./{folder}/{name}")))
  })
}

pub fn stored(name: Str) -> List<u8> {
  read_file_bytes("db/{name}") else panic("the store has this file")
}

// The names of all that's in the store's folder, apart from the manifest.
pub fn store_files() -> List<Text> {
  files_in("db").map(((name, _)) => Text(name)).filter(name => name != "manifest")
}

test "init keeps a store that exists, and refuses any other folder that has files" with scenarios {
  with_two_builds(() => {
    expect output("init") == "" and output("show 2015-03-02") == monday

    write_file("lost/segment-000001", "all that's left")
    expect run_command("lost init") == failure(1, "lost isn't empty, and has no manifest")
    expect run_command("lost add 2015-03-02 monday")
      == failure(3, "lost/manifest is damaged or missing")

    write_file("other/segment-1", "someone else's")
    expect run_command("other add 2015-03-02 monday")
      == failure(1, "other isn't a store, which `init` makes")
    expect run_command("typo show 2015-03-02")
      == failure(1, "typo isn't a store, which `init` makes")
    expect read_file("lost/segment-000001") == "all that's left"
  })
}

test "a reader that goes away ends the tool with 141" with scenarios {
  with_two_builds(() => {
    process = start_command("db show 2015-03-02")
    process.close_output()
    expect process.wait_for_exit(1m) == 141
  })
}

test "builds and segments are listed in order of their dates" with scenarios {
  with_two_builds(() => {
    _ = output("add 2014-12-31", input: "main 7\n")
    expect output("builds 2014..2015-03-02") == """
      build       samples  folded  threshold
      2014-12-31        7       0          -
      2015-03-02    1,000       0          -

      """
    expect output("segments") == """
      segment     builds  functions  nodes  bytes
      2014-12-31       1          1      1     50
      2015-03-02       1          5      5     93
      2015-03-03       1          5      5     93

      """
    expect stored("segment-000003").size == 50
    expect output("builds 2016") == "build  samples  folded  threshold\n"
  })
}

test "callers mentions even a single folded sample" with scenarios {
  with_empty_store(() => {
    _ = output("add 2015-03-02", input: "a 99\nb 1\n")
    _ = output("fold .. --below 2%")
    expect output("callers b").ends_with("\n1 folded sample could hide more calls\n")
  })
}

test "callers are listed by weight, and a recursive stack counts once" with scenarios {
  with_empty_store(() => {
    _ = output("add 2015-03-02", input: "main;check;walk;walk;walk 30\nmain;lint;walk 2\nmain 58\n")
    _ = output("add 2015-03-03", input: "main;emit;walk 8\nwalk 2\n")
    expect output("callers walk") == """
      seen in 42 of 100 samples, over 2 builds
      samples  share  caller
           30  71.4%  check
           30  71.4%  walk
            8  19.0%  emit
            2   4.8%  [no caller]
            2   4.8%  lint

      """

    _ = output("fold 2015-03-02 --below 5%")
    expect output("callers walk 2015-03-02 --top 1") == """
      seen in 32 of 90 samples, over 1 build
      samples  share  caller
           30  93.8%  check
      and 1 more
      2 folded samples could hide more calls

      """
    expect output("callers lint")
      == "seen in 0 of 100 samples, over 2 builds\n2 folded samples could hide more calls\n"
    expect run_command("db callers walk 2016-01-01") == failure(1, "there's no build in 2016-01-01")
  })
}

test "ranges of different lengths are compared by samples per build" with scenarios {
  with_two_builds(() => {
    _ = output("add 2015-04-01", input: "main;check 400\nmain;emit 50\nmain;parse 600\n")
    expect output("compare 2015-03 2015-04 --top 4") == """
      before: 2 builds, 2,000 samples, 0 folded
      after:  1 build, 1,050 samples, 0 folded
      no folded samples could hide a difference

      samples per build:
       before  hidden    after  hidden  change  sure  function
          0.0     0.0     50.0     0.0   +50.0  yes   emit
      1,000.0     0.0  1,050.0     0.0   +50.0  yes   main
          4.5     0.0      0.0     0.0    -4.5  yes   lint
        595.5     0.0    600.0     0.0    +4.5  yes   parse
      and 1 more

      """
    expect output("compare 2015-03 2015-03").ends_with("\nno change is seen\n")
    expect run_command("db compare 2015 2016-01-01") == failure(1, "there's no build in 2016-01-01")
  })
}

test "a comparison says which changes folded samples could account for" with scenarios {
  with_two_builds(() => {
    _ = output("fold 2015-03-02 --below 1%")
    expect output("compare 2015-03-02 2015-03-03 --top 3") == """
      before: 1 build, 1,000 samples, 4 folded
      after:  1 build, 1,000 samples, 0 folded
      4 folded samples could hide a difference

      samples per build:
      before  hidden  after  hidden  change  sure  function
       696.0     0.0  495.0     0.0  -201.0  yes   parse
       300.0     0.0  500.0     0.0  +200.0  yes   check
         0.0     4.0    5.0     0.0    +5.0  yes   lint
      and 1 more

      """

    // Nothing has changed here, though lint seems to have gone.
    _ = output("add 2015-03-04 monday")
    expect output("compare 2015-03-04 2015-03-02")
      .contains("   4.0     0.0    0.0     4.0    -4.0  no    lint\n")
  })
}

test "a comparison counts the folded samples of both ranges" with scenarios {
  subject = each("function", "stack")
  with_two_builds(() => {
    _ = output("fold 2015-03-03 --below 1%")
    expect output("compare 2015-03-02 2015-03-03 --by {subject}").starts_with("""
      before: 1 build, 1,000 samples, 0 folded
      after:  1 build, 1,000 samples, 5 folded
      5 folded samples could hide a difference

      """)

    _ = output("fold 2015-03-02 --below 1%")
    expect output("compare 2015-03-02 2015-03-03 --by {subject}")
      .contains("\n9 folded samples could hide a difference\n")
  })
}

test "a build that's in both ranges has its folded samples counted once" with scenarios {
  with_two_builds(() => {
    _ = output("fold .. --below 1%")
    expect output("compare 2015 2015-03-03").starts_with("""
      before: 2 builds, 2,000 samples, 9 folded
      after:  1 build, 1,000 samples, 5 folded
      9 folded samples could hide a difference

      """)
  })
}

test "a comparison that sees no change still says what could hide one" with scenarios {
  with_empty_store(() => {
    _ = output("add 2015-03-02", input: "a 99\nb 1\n")
    _ = output("add 2015-03-03", input: "a 99\nc 1\n")
    _ = output("fold .. --below 2%")
    expect output("compare 2015-03-02 2015-03-03")
      .ends_with("\n2 folded samples could hide a difference\n\nno change is seen\n")
  })
}

test "what's hidden is shared among its own range's builds, and rounded up" with scenarios {
  with_empty_store(() => {
    for day in 1..=3 {
      _ = output("add 2015-03-0{day}", input: if day == 1 { "a 1\nb 99\n" } else { "a 150\n" })
    }

    for day in 1..=7 {
      _ = output("add 2015-04-0{day}", input: if day == 1 { "a 1\nb 99\n" } else { "a 280\n" })
    }

    _ = output("fold .. --below 2%")

    // Each month has one folded sample, which is 0.33 a build in March and 0.14 in April.
    expect output("compare 2015-03 2015-04").ends_with("""
      before  hidden  after  hidden  change  sure  function
       100.0     0.4  240.0     0.2  +140.0  yes   a
        33.0     0.0   14.1     0.0   -18.9  yes   b

      """)
  })
}

test "sums over many builds can exceed 63 bits" with scenarios {
  with_empty_store(() => {
    for day in 1..=3 {
      _ = output("add 2015-03-0{day}", input: "a;b 9223372036854775807\n")
    }

    _ = output("add 2015-03-04", input: "a 1\n")
    _ = output("merge ..")
    _ = output("fold .. --below 100%")
    expect output("callers b").contains("27,670,116,110,564,327,421  100.0%  a\n")
    expect output("compare ..2015-03-03 2015-03-04")
      .contains("-9,223,372,036,854,775,807.0  yes   b")
    expect output("history b --by year") == """
      period  builds                      samples  hidden   share
      2015         4  6,917,529,027,641,081,855.2     0.0  100.0%
      largest step: 9,223,372,036,854,775,807.0 to 0.0 samples per build, between 2015-03-03 and 2015-03-04

      """
  })
}

test "a stack that wasn't folded is exact, and one that was is below the threshold" with scenarios {
  with_empty_store(() => {
    _ = output("add 2015-03-02", input: "main;check 76\nmain;a 8\nmain;b 8\nmain;lint;style 8\n")
    _ = output("fold 2015-03-02 --below 10%")
    _ = output("add 2015-03-03", input: "main;check 77\nmain;a 8\nmain;lint;style 10\nexit 2\n")
    expect output("compare 2015-03-02 2015-03-03 --by stack").ends_with("""
      before  hidden  after  hidden  change  sure  stack
         0.0     9.0   10.0     0.0   +10.0  yes   main;lint;style
         0.0     9.0    8.0     0.0    +8.0  no    main;a
         0.0     0.0    2.0     0.0    +2.0  yes   exit
        76.0     0.0   77.0     0.0    +1.0  yes   main;check

      """)
  })
}

test "history has a row for each period with builds in the range, oldest first" with scenarios {
  with_empty_store(() => {
    _ = output("add 2014-12-31", input: "main;walk;walk 1000\nmain 15000\n")
    _ = output("add 2015-03-01", input: "main;walk 1\nmain 399\n")
    _ = output("add 2015-04-01", input: "main 400\n")
    _ = output("merge ..")
    _ = output("add 2015-03-31", input: "walk 1\nmain;walk;emit 2\nmain 397\n")
    expect output("history walk").starts_with("""
      period      builds  samples  hidden  share
      2014-12-31       1  1,000.0     0.0   6.2%
      2015-03-01       1      1.0     0.0   0.2%
      2015-03-31       1      3.0     0.0   0.8%
      2015-04-01       1      0.0     0.0   0.0%

      """)
    expect output("history walk 2015 --by month").starts_with("""
      period   builds  samples  hidden  share
      2015-03       2      2.0     0.0   0.5%
      2015-04       1      0.0     0.0   0.0%

      """)
    expect output("history walk --by year 2015-03-02..").starts_with(
      "period  builds  samples  hidden  share\n2015         2      1.5     0.0   0.4%\n"
    )
    expect run_command("db history walk 2016-01-01") == failure(1, "there's no build in 2016-01-01")
    expect run_command("db history walk --by week").exit_code == 2
  })
}

test "history rounds up what may hide a function that's never seen" with scenarios {
  with_empty_store(() => {
    for day in 1..=3 {
      _ = output("add 0987-03-0{day}", input: "a 100\nb {Int(day == 1)}\n")
    }

    _ = output("fold .. --below 2%")
    expect output("history typo --by year").starts_with(
      "period  builds  samples  hidden  share\n0987         3      0.0     0.4   0.0%\n"
    )
  })
}

test "the largest step is between two nights, whatever the rows are" with scenarios {
  by = each("day", "month", "year")
  with_empty_store(() => {
    for (date, samples) in [("03-01", 2000), ("03-02", 2001), ("04-01", 7), ("05-01", 7)] {
      _ = output("add 2015-{date}", input: "a 1\nwalk {samples}\n")
    }

    // This one comes late, and is in the middle of the others' segment.
    _ = output("merge ..")
    _ = output("add 2015-03-20", input: "walk 8\n")

    expect output("history walk --by {by}").ends_with(
      "%\nlargest step: 2,000.5 to 7.3 samples per build, between 2015-03-02 and 2015-03-20\n"
    )
    for same in ["walk 2015-04..", "walk 2015-03-01", "typo"] {
      expect output("history {same} --by {by}").ends_with("%\nno change is seen\n")
    }
  })
}

test "a step that folding could account for is not sure" with scenarios {
  (samples, ending) = each((4, ", not sure\n"), (5, "\n"))
  with_empty_store(() => {
    _ = output("add 2015-03-02 monday")
    _ = output("fold .. --below 1%")
    _ = output("add 2015-03-03", input: "lint {samples}\n")
    expect output("history lint")
      .ends_with("0.0 to {samples}.0 samples per build, between 2015-03-02 and 2015-03-03{ending}")
  })
}

test "a step that folding may have moved says that its night is not sure" with scenarios {
  with_empty_store(() => {
    _ = output("add 2020-01-01", input: "main;rest 100000\nmain;lint 90\n")
    _ = output("add 2026-01-01", input: "main;rest 95000\nmain;check 5000\nmain;lint 90\n")
    _ = output("add 2026-01-02", input: "main;rest 95000\nmain;check 5000\nmain;lint 130\n")
    expect output("history lint").ends_with(" between 2026-01-01 and 2026-01-02\n")

    expect output("compact") == "folded 2020-01-01 below 0.1%, keeping 2 of 3 nodes\n"
    expect output("history lint") == """
      period      builds  samples  hidden  share
      2020-01-01       1      0.0    90.0   0.0%
      2026-01-01       1     90.0     0.0   0.1%
      2026-01-02       1    130.0     0.0   0.1%
      largest step: 0.0 to 110.0 samples per build, between 2020-01-01 and 2026-01-01, night not sure

      """
    expect output("history lint --also typo") == output("history lint")
    expect output("history check") == """
      period      builds  samples  hidden  share
      2020-01-01       1      0.0    90.0   0.0%
      2026-01-01       1  5,000.0     0.0   5.0%
      2026-01-02       1  5,000.0     0.0   5.0%
      largest step: 0.0 to 5,000.0 samples per build, between 2020-01-01 and 2026-01-01

      """
  })
}

// intern reaches 0.1% on the first night, in two branches that don't. lint and tidy never do.
fn with_scattered_calls(scene: fn()) {
  with_empty_store(() => {
    for (date, stacks) in [
      ("2014-03-01", "parse 4985,check 4990,parse;intern 8,check;intern 9,lint 4,check;tidy 4"),
      ("2014-03-02", "parse 4990,check 4995,parse;intern 3,check;intern 4,lint 8"),
      ("2016-03-01", "parse 4980,check 6964,parse;intern 20,check;intern 30,lint 6"),
    ] {
      _ = output("add {date}", input: under_main(stacks))
    }

    expect output("compact") == """
      merged 2 segments into 2014-03-01..2014-03-02
      folded 2014-03-01..2014-03-02 below 0.1%, keeping 3 of 7 nodes

      """
    scene()
  })
}

test "history is exact for a function whose branches all went, and capped for a tiny one"
    with scenarios {
  with_scattered_calls(() => {
    expect output("history intern") == """
      period      builds  samples  hidden  share
      2014-03-01       1     17.0     0.0   0.2%
      2014-03-02       1      7.0     0.0   0.1%
      2016-03-01       1     50.0     0.0   0.4%
      largest step: 12.0 to 50.0 samples per build, between 2014-03-02 and 2016-03-01

      """
    expect output("history lint .. --by year") == """
      period  builds  samples  hidden  share
      2014         2      0.0     9.0   0.0%
      2016         1      6.0     0.0   0.0%
      largest step: 0.0 to 6.0 samples per build, between 2014-03-02 and 2016-03-01, not sure

      """
  })
}

test "compare goes by the figures that outlast a fold" with scenarios {
  with_scattered_calls(() => {
    expect output("compare 2014 2016") == """
      before: 2 builds, 20,000 samples, 40 folded
      after:  1 build, 12,000 samples, 0 folded
      40 folded samples could hide a difference

      samples per build:
        before  hidden     after  hidden    change  sure  function
      10,000.0     0.0  12,000.0     0.0  +2,000.0  yes   main
       5,001.0     0.0   6,994.0     0.0  +1,993.0  yes   check
          12.0     0.0      50.0     0.0     +38.0  yes   intern
       4,993.0     0.0   5,000.0     0.0      +7.0  yes   parse
           0.0     9.0       6.0     0.0      +6.0  no    lint

      """
  })
}

test "a caller's share is of the function's count, and segments counts only what's in stacks"
    with scenarios {
  with_scattered_calls(() => {
    expect output("callers intern") == """
      seen in 74 of 32,000 samples, over 3 builds
      samples  share  caller
           30  40.5%  check
           20  27.0%  parse
      40 folded samples could hide more calls

      """
    expect output("segments").contains("\n2014-03-01..2014-03-02       2          3      3  ")
  })
}

// unify becomes unify_types, which it calls for a night, and then infer::unify.
fn with_renames(scene: fn()) {
  with_empty_store(() => {
    for (date, stacks, total) in [
      ("2026-01-30", "typeck;unify 300,typeck;unify;occurs 100,parse 600", "1,000"),
      (
        "2026-01-31",
        "typeck;unify 10,typeck;unify;unify_types 250,typeck;unify_types;occurs 145,parse 595",
        "1,000",
      ),
      ("2026-02-01", "typeck;infer::unify 700,typeck;unify_types_fast 50,parse 500", "1,250"),
    ] {
      expect output("add {date}", input: under_main(stacks)) == "added {date}: {total} samples\n"
    }

    scene()
  })
}

test "history follows several names as one function, in any order" with scenarios {
  names = each(
    "unify --also unify_types --also infer::unify",
    "infer::unify --also unify --also unify_types",
    "--also infer::unify unify_types --also=unify --also unify_types",
  )

  with_renames(() => {
    expect output("history {names}") == """
      period      builds  samples  hidden  share
      2026-01-30       1    400.0     0.0  40.0%
      2026-01-31       1    405.0     0.0  40.5%
      2026-02-01       1    700.0     0.0  56.0%
      largest step: 402.5 to 700.0 samples per build, between 2026-01-31 and 2026-02-01

      """
  })
}

test "--also goes with a range and --by, and with names that are repeated or never seen"
    with scenarios {
  with_renames(() => {
    expect output(
      "history unify_types 2026-01-31.. --also unify --by month --also absent --also unify"
    ) == """
      period   builds  samples  hidden  share
      2026-01       1    405.0     0.0  40.5%
      2026-02       1      0.0     0.0   0.0%
      largest step: 405.0 to 0.0 samples per build, between 2026-01-31 and 2026-02-01

      """
  })
}

test "history follows only the names that it's given, exactly as they're written" with scenarios {
  others = each("", " --also unify", " --also Unify_types", " --also unify_types,infer::unify")
  with_renames(() => {
    expect output("history unify{others}") == """
      period      builds  samples  hidden  share
      2026-01-30       1    400.0     0.0  40.0%
      2026-01-31       1    260.0     0.0  26.0%
      2026-02-01       1      0.0     0.0   0.0%
      largest step: 330.0 to 0.0 samples per build, between 2026-01-31 and 2026-02-01

      """
  })
}

test "--also needs a name, and only history takes it" with scenarios {
  command = each(
    "history check --also",
    "history check --also --by month",
    "callers check --also lint",
    "compare 2015 2015 --also lint",
  )

  with_two_builds(() => {
    result = run_command("db {command}")
    expect result.exit_code == 2 and result.stdout == "" and result.stderr.contains("--also")
  })
}

test "a step isn't sure if folded names may have been in different samples" with scenarios {
  with_empty_store(() => {
    _ = output("add 2015-03-02", input: "a 35\nb 35\na;f 6\nb;f 6\nc;g 6\nd;g 6\ne 6\n")
    _ = output("fold .. --below 10%")
    _ = output("add 2015-03-03", input: "a 76\ng 24\n")
    expect output("history f --also g") == """
      period      builds  samples  hidden  share
      2015-03-02       1     12.0    12.0  12.0%
      2015-03-03       1     24.0     0.0  24.0%
      largest step: 12.0 to 24.0 samples per build, between 2015-03-02 and 2015-03-03, not sure

      """
  })
}

// Only the second night is folded. It loses lint, and two of the three stacks that have intern.
fn with_folded_night_merged(scene: fn()) {
  with_empty_store(() => {
    for (date, stacks) in [
      ("2020-01-01", "check 5000,check;intern 30,parse 4900,parse;intern 60"),
      ("2020-01-02", "check 5022,check;intern 8,parse 4870,parse;intern 90"),
    ] {
      expect output("add {date}", input: under_main("{stacks},parse;intern;intern 5,lint 5"))
        == "added {date}: 10,000 samples\n"
    }

    expect output("fold 2020-01-02 --below 0.1%")
      == "folded 2020-01-02 below 0.1%, keeping 4 of 7 nodes\n"
    expect output("merge 2020") == "merged 2 segments into 2020-01-01..2020-01-02\n"
    scene()
  })
}

test "callers adds up the folded and unfolded builds of one segment" with scenarios {
  with_folded_night_merged(() => {
    expect output("callers intern") == """
      seen in 198 of 20,000 samples, over 2 builds
      samples  share  caller
          160  80.8%  parse
           30  15.2%  check
            5   2.5%  intern
      18 folded samples could hide more calls

      """
  })
}

test "a folded stack's fall is sure only if it's more than could be hidden" with scenarios {
  with_folded_night_merged(() => {
    expect output("compare 2020-01-01 2020-01-02 --by stack --top 5") == """
      before: 1 build, 10,000 samples, 0 folded
      after:  1 build, 10,000 samples, 18 folded
      18 folded samples could hide a difference

      samples per build:
       before  hidden    after  hidden  change  sure  stack
         30.0     0.0      0.0     8.0   -30.0  yes   main;check;intern
      4,900.0     0.0  4,870.0     0.0   -30.0  yes   main;parse
         60.0     0.0     90.0     0.0   +30.0  yes   main;parse;intern
      5,000.0     0.0  5,022.0     0.0   +22.0  yes   main;check
          5.0     0.0      0.0     5.0    -5.0  no    main;lint
      and 1 more

      """
  })
}

test "a fall that folding could account for is not sure" with scenarios {
  with_folded_night_merged(() => {
    expect output("history lint") == """
      period      builds  samples  hidden  share
      2020-01-01       1      5.0     0.0   0.0%
      2020-01-02       1      0.0     9.0   0.0%
      largest step: 5.0 to 0.0 samples per build, between 2020-01-01 and 2020-01-02, not sure

      """
  })
}
