// Real stores that the program can no longer write, but has to read.
import codec
import server/scenarios { write_file }
import ../main { add_nights, output, with_empty_store }

fn from_hex(lines: Str) -> List<u8> {
  codec.from_hex(lines.replace("\n", "")) else panic("a test's hex is valid")
}

// These files hold monday and tuesday, merged and then folded at 1% without figures. Stores
// are kept for years, so don't write them again to suit a new format.
const no_figures_manifest = """
  820b3cee8105a105ea1f5e59d85d0f83ffa20383ad4287abfcfa001b45081ea3182604a2052b08f5266e562d9679e819
  70400483ad4287abfcfa18261ba052aafb182719e8034231251971400583ad4287abfcfa184d1bbd4de89e182719e803
  42312503fb132b66
  """
const no_figures_segment = """
  826a9714c1644045636865636b446d61696e457061727365a4023016df300000000201010103842b082d967ae279e819
  704019e803a303aa0af526ccff000401192c01000219b8020003423125842b082d967ae279e819714019e803a303aa0a
  f526ccff00050119f401000219ef010003423125
  """

test "a store whose format has no figures can be read and added to" with scenarios {
  with_empty_store(() => {
    write_file("db/manifest", from_hex(no_figures_manifest))
    write_file("db/segment-000004", from_hex(no_figures_segment))
    _ = output("add 2015-03-04 monday")
    _ = output("merge ..")
    expect output("show 2015-03-02") == "main;[folded] 4\nmain;check 300\nmain;parse 696\n"
    expect output("show 2015-03-03") == "main;[folded] 5\nmain;check 500\nmain;parse 495\n"
    expect output("builds 2015-03-03").ends_with("2015-03-03    1,000       5         1%\n")
  })
}

test "builds stored without figures take them from their stacks, and never get the cap"
    with scenarios {
  with_empty_store(() => {
    write_file("db/manifest", from_hex(no_figures_manifest))
    write_file("db/segment-000004", from_hex(no_figures_segment))
    _ = output("add 2015-03-04 monday")
    _ = output("merge ..")
    _ = output("fold .. --below 60%")
    expect output("history parse").starts_with("""
      period      builds  samples  hidden  share
      2015-03-02       1    696.0     4.0  69.6%
      2015-03-03       1    495.0     5.0  49.5%
      2015-03-04       1    696.0     0.0  69.6%

      """)

    _ = output("fold .. --below 70%")
    expect output("history parse").starts_with("""
      period      builds  samples   hidden  share
      2015-03-02       1      0.0  1,000.0   0.0%
      2015-03-03       1      0.0  1,000.0   0.0%
      2015-03-04       1      0.0    699.0   0.0%

      """)
  })
}

// These files hold the lines `f 2` and `[no caller];f 3`, which `add` would refuse.
const no_caller_manifest = """
  820b3cee8102a105ea1f5e59d85d0f83ffa20283ad4287abfcfa001b2b03763b182301a1052b08f5266e562d9679e819
  6f400083ad4287abfcfa18231b6d6368fc181c05e0037f09c8dd
  """
const no_caller_segment = """
  826a9714c163404b5b6e6f2063616c6c65725d4166a4023016df300000000101020002842b082d967ae279e8196f4005
  a203aa0af526ccff030002020003e0
  """

test "a store that already has a function named [no caller] still works" with scenarios {
  with_empty_store(() => {
    write_file("db/manifest", from_hex(no_caller_manifest))
    write_file("db/segment-000001", from_hex(no_caller_segment))
    add_nights(["2015-03-02", "2017-01-01"])
    _ = output("compact")
    expect output("verify") == "no damage: 3 builds in 2 segments\n"
    expect output("show 2015-03-01") == "[no caller];f 3\nf 2\n"
    expect output("callers f 2015-03-01").starts_with("seen in 5 of 5 samples")
  })
}
