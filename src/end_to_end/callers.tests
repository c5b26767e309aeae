// What `callers` prints.
import server/scenarios { run_command }
import ../main { failure, output, with_empty_store }

test "callers are listed by weight, and a recursive stack counts once" with scenarios {
  with_empty_store(() => {
    _ = output("add 2015-03-02", input: "main;check;walk;walk;walk 30\nmain;lint;walk 2\nmain 58\n")
    _ = output("add 2015-03-03", input: "main;emit;walk 8\nwalk 2\n")
    expect output("callers walk") == """
      seen in 42 of 100 samples, over 2 builds
      samples  share  caller
           30  71.4%  check
           30  71.4%  walk
            8  19.0%  emit
            2   4.8%  [no caller]
            2   4.8%  lint

      """

    _ = output("fold 2015-03-02 --below 5%")
    expect output("callers walk 2015-03-02 --top 1") == """
      seen in 32 of 90 samples, over 1 build
      samples  share  caller
           30  93.8%  check
      and 1 more
      2 folded samples could hide more calls

      """
    expect output("callers lint")
      == "seen in 0 of 100 samples, over 2 builds\n2 folded samples could hide more calls\n"
    expect run_command("db callers walk 2016-01-01") == failure(1, "there's no build in 2016-01-01")
  })
}

test "callers mentions even a single folded sample" with scenarios {
  with_empty_store(() => {
    _ = output("add 2015-03-02", input: "a 99\nb 1\n")
    _ = output("fold .. --below 2%")
    expect output("callers b").ends_with("\n1 folded sample could hide more calls\n")
  })
}
