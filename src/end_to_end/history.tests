// What `history` prints, for one name and for several.
import server/scenarios { run_command }
import ../main { failure, output, under_main, with_empty_store, with_two_builds }

test "history has a row for each period with builds in the range, oldest first" with scenarios {
  with_empty_store(() => {
    _ = output("add 2014-12-31", input: "main;walk;walk 1000\nmain 15000\n")
    _ = output("add 2015-03-01", input: "main;walk 1\nmain 399\n")
    _ = output("add 2015-04-01", input: "main 400\n")
    _ = output("merge ..")
    _ = output("add 2015-03-31", input: "walk 1\nmain;walk;emit 2\nmain 397\n")
    expect output("history walk").starts_with("""
      period      builds  samples  hidden  share
      2014-12-31       1  1,000.0     0.0   6.2%
      2015-03-01       1      1.0     0.0   0.2%
      2015-03-31       1      3.0     0.0   0.8%
      2015-04-01       1      0.0     0.0   0.0%

      """)
    expect output("history walk 2015 --by month").starts_with("""
      period   builds  samples  hidden  share
      2015-03       2      2.0     0.0   0.5%
      2015-04       1      0.0     0.0   0.0%

      """)
    expect output("history walk --by year 2015-03-02..").starts_with(
      "period  builds  samples  hidden  share\n2015         2      1.5     0.0   0.4%\n"
    )
    expect run_command("db history walk 2016-01-01") == failure(1, "there's no build in 2016-01-01")
    expect run_command("db history walk --by week").exit_code == 2
  })
}

test "history rounds up what may hide a function that's never seen" with scenarios {
  with_empty_store(() => {
    for day in 1..=3 {
      _ = output("add 0987-03-0{day}", input: "a 100\nb {Int(day == 1)}\n")
    }

    _ = output("fold .. --below 2%")
    expect output("history typo --by year").starts_with(
      "period  builds  samples  hidden  share\n0987         3      0.0     0.4   0.0%\n"
    )
  })
}

test "the largest step is between two nights, whatever the rows are" with scenarios {
  by = each("day", "month", "year")
  with_empty_store(() => {
    for (date, samples) in [("03-01", 2000), ("03-02", 2001), ("04-01", 7), ("05-01", 7)] {
      _ = output("add 2015-{date}", input: "a 1\nwalk {samples}\n")
    }

    // This one comes late, and is in the middle of the others' segment.
    _ = output("merge ..")
    _ = output("add 2015-03-20", input: "walk 8\n")

    expect output("history walk --by {by}").ends_with(
      "%\nlargest step: 2,000.5 to 7.3 samples per build, between 2015-03-02 and 2015-03-20\n"
    )
    for same in ["walk 2015-04..", "walk 2015-03-01", "typo"] {
      expect output("history {same} --by {by}").ends_with("%\nno change is seen\n")
    }
  })
}

test "a step that folding could account for is not sure" with scenarios {
  (samples, ending) = each((4, ", not sure\n"), (5, "\n"))
  with_empty_store(() => {
    _ = output("add 2015-03-02 monday")
    _ = output("fold .. --below 1%")
    _ = output("add 2015-03-03", input: "lint {samples}\n")
    expect output("history lint")
      .ends_with("0.0 to {samples}.0 samples per build, between 2015-03-02 and 2015-03-03{ending}")
  })
}

test "a step that folding may have moved says that its night is not sure" with scenarios {
  with_empty_store(() => {
    _ = output("add 2020-01-01", input: "main;rest 100000\nmain;lint 90\n")
    _ = output("add 2026-01-01", input: "main;rest 95000\nmain;check 5000\nmain;lint 90\n")
    _ = output("add 2026-01-02", input: "main;rest 95000\nmain;check 5000\nmain;lint 130\n")
    expect output("history lint").ends_with(" between 2026-01-01 and 2026-01-02\n")

    expect output("compact") == "folded 2020-01-01 below 0.1%, keeping 2 of 3 nodes\n"
    expect output("history lint") == """
      period      builds  samples  hidden  share
      2020-01-01       1      0.0    90.0   0.0%
      2026-01-01       1     90.0     0.0   0.1%
      2026-01-02       1    130.0     0.0   0.1%
      largest step: 0.0 to 110.0 samples per build, between 2020-01-01 and 2026-01-01, night not sure

      """
    expect output("history lint --also typo") == output("history lint")
    expect output("history check") == """
      period      builds  samples  hidden  share
      2020-01-01       1      0.0    90.0   0.0%
      2026-01-01       1  5,000.0     0.0   5.0%
      2026-01-02       1  5,000.0     0.0   5.0%
      largest step: 0.0 to 5,000.0 samples per build, between 2020-01-01 and 2026-01-01

      """
  })
}

// unify becomes unify_types, which it calls for a night, and then infer::unify.
fn with_renames(scene: fn()) {
  with_empty_store(() => {
    for (date, stacks, total) in [
      ("2026-01-30", "typeck;unify 300,typeck;unify;occurs 100,parse 600", "1,000"),
      (
        "2026-01-31",
        "typeck;unify 10,typeck;unify;unify_types 250,typeck;unify_types;occurs 145,parse 595",
        "1,000",
      ),
      ("2026-02-01", "typeck;infer::unify 700,typeck;unify_types_fast 50,parse 500", "1,250"),
    ] {
      expect output("add {date}", input: under_main(stacks)) == "added {date}: {total} samples\n"
    }

    scene()
  })
}

test "history follows several names as one function, in any order" with scenarios {
  names = each(
    "unify --also unify_types --also infer::unify",
    "infer::unify --also unify --also unify_types",
    "--also infer::unify unify_types --also=unify --also unify_types",
  )

  with_renames(() => {
    expect output("history {names}") == """
      period      builds  samples  hidden  share
      2026-01-30       1    400.0     0.0  40.0%
      2026-01-31       1    405.0     0.0  40.5%
      2026-02-01       1    700.0     0.0  56.0%
      largest step: 402.5 to 700.0 samples per build, between 2026-01-31 and 2026-02-01

      """
  })
}

test "--also goes with a range and --by, and with names that are repeated or never seen"
    with scenarios {
  with_renames(() => {
    expect output(
      "history unify_types 2026-01-31.. --also unify --by month --also absent --also unify"
    ) == """
      period   builds  samples  hidden  share
      2026-01       1    405.0     0.0  40.5%
      2026-02       1      0.0     0.0   0.0%
      largest step: 405.0 to 0.0 samples per build, between 2026-01-31 and 2026-02-01

      """
  })
}

test "history follows only the names that it's given, exactly as they're written" with scenarios {
  others = each("", " --also unify", " --also Unify_types", " --also unify_types,infer::unify")
  with_renames(() => {
    expect output("history unify{others}") == """
      period      builds  samples  hidden  share
      2026-01-30       1    400.0     0.0  40.0%
      2026-01-31       1    260.0     0.0  26.0%
      2026-02-01       1      0.0     0.0   0.0%
      largest step: 330.0 to 0.0 samples per build, between 2026-01-31 and 2026-02-01

      """
  })
}

test "--also needs a name, and only history takes it" with scenarios {
  command = each(
    "history check --also",
    "history check --also --by month",
    "callers check --also lint",
    "compare 2015 2015 --also lint",
  )

  with_two_builds(() => {
    result = run_command("db {command}")
    expect result.exit_code == 2 and result.stdout == "" and result.stderr.contains("--also")
  })
}

test "a step isn't sure if folded names may have been in different samples" with scenarios {
  with_empty_store(() => {
    _ = output("add 2015-03-02", input: "a 35\nb 35\na;f 6\nb;f 6\nc;g 6\nd;g 6\ne 6\n")
    _ = output("fold .. --below 10%")
    _ = output("add 2015-03-03", input: "a 76\ng 24\n")
    expect output("history f --also g") == """
      period      builds  samples  hidden  share
      2015-03-02       1     12.0    12.0  12.0%
      2015-03-03       1     24.0     0.0  24.0%
      largest step: 12.0 to 24.0 samples per build, between 2015-03-02 and 2015-03-03, not sure

      """
  })
}
