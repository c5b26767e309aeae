// How `compact` merges and folds builds as they age.
import server/scenarios { move_clock }
import ../main { add_nights, output, with_empty_store }

test "compact merges and folds more as the data gets older" with scenarios {
  with_empty_store(() => {
    expect output("compact") == "nothing to do\n"
    add_nights(["2014-11-01", "2014-12-01", "2014-12-31"])
    expect output("compact") == "nothing to do\n"

    add_nights(["2015-01-01"])
    expect output("compact") == "merged 2 segments into 2014-12-01..2014-12-31\n"

    add_nights(["2015-03-30"])
    expect output("compact") == "folded 2014-11-01 below 0.01%, keeping 2 of 3 nodes\n"
    expect output("show 2014-11-01") == "[folded] 5\na 99945\nb 50\n"

    add_nights(["2015-12-31"])
    expect output("compact") == """
      merged 2 segments into 2014-11-01..2014-12-31
      folded 2014-11-01..2014-12-31 below 0.1%, keeping 1 of 3 nodes
      folded 2015-01-01 below 0.01%, keeping 2 of 3 nodes
      folded 2015-03-30 below 0.01%, keeping 2 of 3 nodes

      """
    expect output("show 2014-12-31") == "[folded] 55\na 99945\n"
    expect output("compact") == "nothing to do\n"

    // A build that comes late joins its year.
    add_nights(["2014-12-15"])
    _ = output("compact")
    expect output("show 2014-12-15") == "[folded] 55\na 99945\n"
    expect output("verify") == "no damage: 7 builds in 4 segments\n"
  })
}

test "a compact that has fallen behind spares a branch that's heavy in another month"
    with scenarios {
  with_empty_store(() => {
    _ = output("add 2014-01-31", input: "a 200000\nc 201\n")
    _ = output("add 2014-02-01", input: "a 200000\nc 1\n")
    _ = output("add 2014-03-01", input: "a 200000\nc 100\n")
    _ = output("add 2016-01-01", input: "a 1\n")
    _ = output("compact")
    expect output("show 2014-01-31") == "a 200000\nc 201\n"
    expect output("show 2014-02-01") == "a 200000\nc 1\n"
    expect output("show 2014-03-01") == "a 200000\nc 100\n"
  })
}

test "a build that comes late keeps the branches that are heavy in its year" with scenarios {
  with_empty_store(() => {
    _ = output("add 2014-01-31", input: "a 200000\nc 5000\n")
    _ = output("add 2016-06-01", input: "a 1\n")
    _ = output("compact")
    _ = output("add 2014-03-01", input: "a 200000\nc 10\n")
    _ = output("compact")
    expect output("show 2014-03-01") == "a 200000\nc 10\n"
  })
}

test "a night that was folded by hand doesn't keep its year from aging" with scenarios {
  with_empty_store(() => {
    add_nights(["2024-03-01"])
    _ = output("fold 2024-03-01 --below 1%")
    add_nights(["2024-06-01", "2026-03-01"])
    expect output("compact") == "folded 2024-06-01 below 0.1%, keeping 1 of 3 nodes\n"
    expect output("show 2024-06-01") == "[folded] 55\na 99945\n"
  })
}

test "a night that was folded by hand isn't merged into its month" with scenarios {
  with_empty_store(() => {
    _ = output("add 2014-03-01", input: "main;x 9950\nmain;y 50\n")
    expect output("fold 2014-03-01 --below 1%")
      == "folded 2014-03-01 below 1%, keeping 2 of 3 nodes\n"
    _ = output("add 2014-03-02", input: "main;x 9995\nmain;tiny 5\n")
    _ = output("add 2016-03-01", input: "main;x 10000\n")
    expect output("compact") == "folded 2014-03-02 below 0.1%, keeping 2 of 3 nodes\n"
  })
}

// The simulated machine's clock starts on 2027-03-01.
test "a mistyped year doesn't make compact fold a build before its time" with scenarios {
  with_empty_store(() => {
    add_nights(["2026-12-31", "2072-01-01"])
    expect output("compact") == "nothing to do\n"

    move_clock(24h * 29)
    expect output("compact") == "nothing to do\n"

    // December has now been over for 90 days.
    move_clock(24h)
    expect output("compact") == "folded 2026-12-31 below 0.01%, keeping 2 of 3 nodes\n"
  })
}

test "a clock that's years ahead doesn't make compact fold the newest builds" with scenarios {
  with_empty_store(() => {
    add_nights(["2026-12-31", "2027-02-28"])
    move_clock(24h * 3650)
    expect output("compact") == "nothing to do\n"
  })
}
