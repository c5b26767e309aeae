// These tests run the real main on a simulated machine, whose store is the folder db. So do those
// in end_to_end/, which has a file for each subject, and shares the helpers here.
import server/scenarios {
  CommandResult, read_file, read_file_bytes, run_command, start_command, write_file,
}

pub const monday = "main;check 300\nmain;lint;style 4\nmain;parse 696\n"
pub const tuesday = "main;check 500\nmain;lint;style 5\nmain;parse 495\n"

// Runs a command that has to succeed, and returns what it prints.
pub fn output(command: Str, input: Str = "") -> Text {
  result = run_command("db {command}", input: input)
  expect result.stderr == "" and result.exit_code == 0
  result.stdout
}

pub fn failure(exit_code: u8, message: Str) -> CommandResult {
  CommandResult { exit_code, stderr: "profiles: {message}\n" }
}

pub fn with_empty_store(scene: fn()) {
  scenarios.run(main, autostart: false, files: [("monday", monday), ("tuesday", tuesday)], () => {
    _ = output("init")
    scene()
  })
}

pub fn with_two_builds(scene: fn()) {
  with_empty_store(() => {
    _ = output("add 2015-03-02 monday")
    _ = output("add 2015-03-03 tuesday")
    scene()
  })
}

// The build of 2017 makes the others old enough for every stage of `compact`.
pub fn with_old_builds(scene: fn()) {
  with_two_builds(() => {
    _ = output("add 2017-01-01 monday")
    scene()
  })
}

// Each build has one branch with 0.005% of its samples, and one with 0.05%.
pub fn add_nights(dates: [Str]) {
  for date in dates { _ = output("add {date}", input: "a 99945\nb 50\nc 5\n") }
}

// Makes a profile of lines that are separated by commas, with main at the start of each stack.
pub fn under_main(lines: Str) -> Text { "main;" + lines.replace(",", "\nmain;") + "\n" }

// These commands have to read the build of 2015-03-03.
pub const readers: List<Text> = [
  "verify",
  "show 2015-03-03",
  "callers check",
  "compare 2015-03-02 2015-03-03",
  "history check",
  "merge ..",
  "fold .. --below 1%",
  "compact",
]

pub fn files_in(folder: Str) -> List<(Text, List<u8>)> {
  scenarios.main_host().run_function(() => {
    io.list_names("./{folder}").map(name => (name, io.read("./{folder}/{name}")))
  })
}

pub fn stored(name: Str) -> List<u8> {
  read_file_bytes("db/{name}") else panic("the store has this file")
}

// The names of all that's in the store's folder, apart from the manifest.
pub fn store_files() -> List<Text> {
  files_in("db").map(((name, _)) => Text(name)).filter(name => name != "manifest")
}

test "init keeps a store that exists, and refuses any other folder that has files" with scenarios {
  with_two_builds(() => {
    expect output("init") == "" and output("show 2015-03-02") == monday

    write_file("lost/segment-000001", "all that's left")
    expect run_command("lost init") == failure(1, "lost isn't empty, and has no manifest")
    expect run_command("lost add 2015-03-02 monday")
      == failure(3, "lost/manifest is damaged or missing")

    write_file("other/segment-1", "someone else's")
    expect run_command("other add 2015-03-02 monday")
      == failure(1, "other isn't a store, which `init` makes")
    expect run_command("typo show 2015-03-02")
      == failure(1, "typo isn't a store, which `init` makes")
    expect read_file("lost/segment-000001") == "all that's left"
  })
}

test "a reader that goes away ends the tool with 141" with scenarios {
  with_two_builds(() => {
    process = start_command("db show 2015-03-02")
    process.close_output()
    expect process.wait_for_exit(1m) == 141
  })
}

test "builds and segments are listed in order of their dates" with scenarios {
  with_two_builds(() => {
    _ = output("add 2014-12-31", input: "main 7\n")
    expect output("builds 2014..2015-03-02") == """
      build       samples  folded  threshold
      2014-12-31        7       0          -
      2015-03-02    1,000       0          -

      """
    expect output("segments") == """
      segment     builds  functions  nodes  bytes
      2014-12-31       1          1      1     50
      2015-03-02       1          5      5     93
      2015-03-03       1          5      5     93

      """
    expect stored("segment-000003").size == 50
    expect output("builds 2016") == "build  samples  folded  threshold\n"
  })
}

test "sums over many builds can exceed 63 bits" with scenarios {
  with_empty_store(() => {
    for day in 1..=3 {
      _ = output("add 2015-03-0{day}", input: "a;b 9223372036854775807\n")
    }

    _ = output("add 2015-03-04", input: "a 1\n")
    _ = output("merge ..")
    _ = output("fold .. --below 100%")
    expect output("callers b").contains("27,670,116,110,564,327,421  100.0%  a\n")
    expect output("compare ..2015-03-03 2015-03-04")
      .contains("-9,223,372,036,854,775,807.0  yes   b")
    expect output("history b --by year") == """
      period  builds                      samples  hidden   share
      2015         4  6,917,529,027,641,081,855.2     0.0  100.0%
      largest step: 9,223,372,036,854,775,807.0 to 0.0 samples per build, between 2015-03-03 and 2015-03-04

      """
  })
}
