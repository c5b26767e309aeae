// Merging and folding by hand.
import server/scenarios { run_command }
import ../main { failure, monday, output, store_files, tuesday, with_empty_store, with_two_builds }

test "a merge keeps every build, and removes the files that it replaces" with scenarios {
  with_two_builds(() => {
    expect output("merge 2015") == "merged 2 segments into 2015-03-02..2015-03-03\n"
    expect output("show 2015-03-02") == monday and output("show 2015-03-03") == tuesday
    expect store_files() == ["segment-000003"]
    expect output("merge 2015") == "nothing to do\n"
  })
}

test "a fold spares a branch that reaches the threshold in any build" with scenarios {
  with_two_builds(() => {
    _ = output("merge ..")
    expect output("fold .. --below 0.5%")
      == "folded 2015-03-02..2015-03-03 below 0.5%, keeping 5 of 5 nodes\n"
    expect output("show 2015-03-02") == monday

    expect output("fold .. --below 1%")
      == "folded 2015-03-02..2015-03-03 below 1%, keeping 3 of 5 nodes\n"
    expect output("show 2015-03-02") == "main;[folded] 4\nmain;check 300\nmain;parse 696\n"
    expect output("builds") == """
      build       samples  folded  threshold
      2015-03-02    1,000       4         1%
      2015-03-03    1,000       5         1%

      """
    expect output("fold .. --below 1%") == "nothing to do\n"
  })
}

test "a branch isn't folded where an earlier fold hides how heavy it was" with scenarios {
  with_empty_store(() => {
    _ = output("add 2015-03-02", input: "a 900\nb 100\n")
    _ = output("fold 2015-03-02 --below 20%")
    _ = output("add 2015-03-03", input: "a 999\nb 1\n")
    _ = output("merge 2015")

    // b had 10% on the first night, though it now seems to have had nothing.
    expect output("fold 2015 --below 1%")
      == "skipped 2015-03-02..2015-03-03: it has a build that was folded at a higher threshold\n"
    expect output("show 2015-03-03") == "a 999\nb 1\n"
  })
}

test "a merge or a fold takes whole segments" with scenarios {
  with_two_builds(() => {
    _ = output("merge 2015")
    expect run_command(each("db fold 2015-03-02 --below 50%", "db merge 2015-03-03.."))
      == failure(1, "the range takes only part of the segment 2015-03-02..2015-03-03")
    expect run_command("db merge 2016") == failure(1, "there's no build in 2016-01-01..2016-12-31")
    expect run_command("db fold 2015 --below 1").exit_code == 2
  })
}
