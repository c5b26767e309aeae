// The queries side by side, on stores in which a fold took some of a function's branches.
import server/scenarios
import ../main { output, under_main, with_empty_store }

// intern reaches 0.1% on the first night, in two branches that don't. lint and tidy never do.
fn with_scattered_calls(scene: fn()) {
  with_empty_store(() => {
    for (date, stacks) in [
      ("2014-03-01", "parse 4985,check 4990,parse;intern 8,check;intern 9,lint 4,check;tidy 4"),
      ("2014-03-02", "parse 4990,check 4995,parse;intern 3,check;intern 4,lint 8"),
      ("2016-03-01", "parse 4980,check 6964,parse;intern 20,check;intern 30,lint 6"),
    ] {
      _ = output("add {date}", input: under_main(stacks))
    }

    expect output("compact") == """
      merged 2 segments into 2014-03-01..2014-03-02
      folded 2014-03-01..2014-03-02 below 0.1%, keeping 3 of 7 nodes

      """
    scene()
  })
}

test "history is exact for a function whose branches all went, and capped for a tiny one"
    with scenarios {
  with_scattered_calls(() => {
    expect output("history intern") == """
      period      builds  samples  hidden  share
      2014-03-01       1     17.0     0.0   0.2%
      2014-03-02       1      7.0     0.0   0.1%
      2016-03-01       1     50.0     0.0   0.4%
      largest step: 12.0 to 50.0 samples per build, between 2014-03-02 and 2016-03-01

      """
    expect output("history lint .. --by year") == """
      period  builds  samples  hidden  share
      2014         2      0.0     9.0   0.0%
      2016         1      6.0     0.0   0.0%
      largest step: 0.0 to 6.0 samples per build, between 2014-03-02 and 2016-03-01, not sure

      """
  })
}

test "compare goes by the figures that outlast a fold" with scenarios {
  with_scattered_calls(() => {
    expect output("compare 2014 2016") == """
      before: 2 builds, 20,000 samples, 40 folded
      after:  1 build, 12,000 samples, 0 folded
      40 folded samples could hide a difference

      samples per build:
        before  hidden     after  hidden    change  sure  function
      10,000.0     0.0  12,000.0     0.0  +2,000.0  yes   main
       5,001.0     0.0   6,994.0     0.0  +1,993.0  yes   check
          12.0     0.0      50.0     0.0     +38.0  yes   intern
       4,993.0     0.0   5,000.0     0.0      +7.0  yes   parse
           0.0     9.0       6.0     0.0      +6.0  no    lint

      """
  })
}

test "a caller's share is of the function's count, and segments counts only what's in stacks"
    with scenarios {
  with_scattered_calls(() => {
    expect output("callers intern") == """
      seen in 74 of 32,000 samples, over 3 builds
      samples  share  caller
           30  40.5%  check
           20  27.0%  parse
      40 folded samples could hide more calls

      """
    expect output("segments").contains("\n2014-03-01..2014-03-02       2          3      3  ")
  })
}

// Only the second night is folded. It loses lint, and two of the three stacks that have intern.
fn with_folded_night_merged(scene: fn()) {
  with_empty_store(() => {
    for (date, stacks) in [
      ("2020-01-01", "check 5000,check;intern 30,parse 4900,parse;intern 60"),
      ("2020-01-02", "check 5022,check;intern 8,parse 4870,parse;intern 90"),
    ] {
      expect output("add {date}", input: under_main("{stacks},parse;intern;intern 5,lint 5"))
        == "added {date}: 10,000 samples\n"
    }

    expect output("fold 2020-01-02 --below 0.1%")
      == "folded 2020-01-02 below 0.1%, keeping 4 of 7 nodes\n"
    expect output("merge 2020") == "merged 2 segments into 2020-01-01..2020-01-02\n"
    scene()
  })
}

test "callers adds up the folded and unfolded builds of one segment" with scenarios {
  with_folded_night_merged(() => {
    expect output("callers intern") == """
      seen in 198 of 20,000 samples, over 2 builds
      samples  share  caller
          160  80.8%  parse
           30  15.2%  check
            5   2.5%  intern
      18 folded samples could hide more calls

      """
  })
}

test "a folded stack's fall is sure only if it's more than could be hidden" with scenarios {
  with_folded_night_merged(() => {
    expect output("compare 2020-01-01 2020-01-02 --by stack --top 5") == """
      before: 1 build, 10,000 samples, 0 folded
      after:  1 build, 10,000 samples, 18 folded
      18 folded samples could hide a difference

      samples per build:
       before  hidden    after  hidden  change  sure  stack
         30.0     0.0      0.0     8.0   -30.0  yes   main;check;intern
      4,900.0     0.0  4,870.0     0.0   -30.0  yes   main;parse
         60.0     0.0     90.0     0.0   +30.0  yes   main;parse;intern
      5,000.0     0.0  5,022.0     0.0   +22.0  yes   main;check
          5.0     0.0      0.0     5.0    -5.0  no    main;lint
      and 1 more

      """
  })
}

test "a fall that folding could account for is not sure" with scenarios {
  with_folded_night_merged(() => {
    expect output("history lint") == """
      period      builds  samples  hidden  share
      2020-01-01       1      5.0     0.0   0.0%
      2020-01-02       1      0.0     9.0   0.0%
      largest step: 5.0 to 0.0 samples per build, between 2020-01-01 and 2020-01-02, not sure

      """
  })
}
