// What `compare` prints.
import server/scenarios { run_command }
import ../main { failure, output, with_empty_store, with_two_builds }

test "ranges of different lengths are compared by samples per build" with scenarios {
  with_two_builds(() => {
    _ = output("add 2015-04-01", input: "main;check 400\nmain;emit 50\nmain;parse 600\n")
    expect output("compare 2015-03 2015-04 --top 4") == """
      before: 2 builds, 2,000 samples, 0 folded
      after:  1 build, 1,050 samples, 0 folded
      no folded samples could hide a difference

      samples per build:
       before  hidden    after  hidden  change  sure  function
          0.0     0.0     50.0     0.0   +50.0  yes   emit
      1,000.0     0.0  1,050.0     0.0   +50.0  yes   main
          4.5     0.0      0.0     0.0    -4.5  yes   lint
        595.5     0.0    600.0     0.0    +4.5  yes   parse
      and 1 more

      """
    expect output("compare 2015-03 2015-03").ends_with("\nno change is seen\n")
    expect run_command("db compare 2015 2016-01-01") == failure(1, "there's no build in 2016-01-01")
  })
}

test "a comparison says which changes folded samples could account for" with scenarios {
  with_two_builds(() => {
    _ = output("fold 2015-03-02 --below 1%")
    expect output("compare 2015-03-02 2015-03-03 --top 3") == """
      before: 1 build, 1,000 samples, 4 folded
      after:  1 build, 1,000 samples, 0 folded
      4 folded samples could hide a difference

      samples per build:
      before  hidden  after  hidden  change  sure  function
       696.0     0.0  495.0     0.0  -201.0  yes   parse
       300.0     0.0  500.0     0.0  +200.0  yes   check
         0.0     4.0    5.0     0.0    +5.0  yes   lint
      and 1 more

      """

    // Nothing has changed here, though lint seems to have gone.
    _ = output("add 2015-03-04 monday")
    expect output("compare 2015-03-04 2015-03-02")
      .contains("   4.0     0.0    0.0     4.0    -4.0  no    lint\n")
  })
}

test "a comparison counts the folded samples of both ranges" with scenarios {
  subject = each("function", "stack")
  with_two_builds(() => {
    _ = output("fold 2015-03-03 --below 1%")
    expect output("compare 2015-03-02 2015-03-03 --by {subject}").starts_with("""
      before: 1 build, 1,000 samples, 0 folded
      after:  1 build, 1,000 samples, 5 folded
      5 folded samples could hide a difference

      """)

    _ = output("fold 2015-03-02 --below 1%")
    expect output("compare 2015-03-02 2015-03-03 --by {subject}")
      .contains("\n9 folded samples could hide a difference\n")
  })
}

test "a build that's in both ranges has its folded samples counted once" with scenarios {
  with_two_builds(() => {
    _ = output("fold .. --below 1%")
    expect output("compare 2015 2015-03-03").starts_with("""
      before: 2 builds, 2,000 samples, 9 folded
      after:  1 build, 1,000 samples, 5 folded
      9 folded samples could hide a difference

      """)
  })
}

test "a comparison that sees no change still says what could hide one" with scenarios {
  with_empty_store(() => {
    _ = output("add 2015-03-02", input: "a 99\nb 1\n")
    _ = output("add 2015-03-03", input: "a 99\nc 1\n")
    _ = output("fold .. --below 2%")
    expect output("compare 2015-03-02 2015-03-03")
      .ends_with("\n2 folded samples could hide a difference\n\nno change is seen\n")
  })
}

test "what's hidden is shared among its own range's builds, and rounded up" with scenarios {
  with_empty_store(() => {
    for day in 1..=3 {
      _ = output("add 2015-03-0{day}", input: if day == 1 { "a 1\nb 99\n" } else { "a 150\n" })
    }

    for day in 1..=7 {
      _ = output("add 2015-04-0{day}", input: if day == 1 { "a 1\nb 99\n" } else { "a 280\n" })
    }

    _ = output("fold .. --below 2%")

    // Each month has one folded sample, which is 0.33 a build in March and 0.14 in April.
    expect output("compare 2015-03 2015-04").ends_with("""
      before  hidden  after  hidden  change  sure  function
       100.0     0.4  240.0     0.2  +140.0  yes   a
        33.0     0.0   14.1     0.0   -18.9  yes   b

      """)
  })
}

test "a stack that wasn't folded is exact, and one that was is below the threshold" with scenarios {
  with_empty_store(() => {
    _ = output("add 2015-03-02", input: "main;check 76\nmain;a 8\nmain;b 8\nmain;lint;style 8\n")
    _ = output("fold 2015-03-02 --below 10%")
    _ = output("add 2015-03-03", input: "main;check 77\nmain;a 8\nmain;lint;style 10\nexit 2\n")
    expect output("compare 2015-03-02 2015-03-03 --by stack").ends_with("""
      before  hidden  after  hidden  change  sure  stack
         0.0     9.0   10.0     0.0   +10.0  yes   main;lint;style
         0.0     9.0    8.0     0.0    +8.0  no    main;a
         0.0     0.0    2.0     0.0    +2.0  yes   exit
        76.0     0.0   77.0     0.0    +1.0  yes   main;check

      """)
  })
}
