// Lays out the tables that the commands print.
import unicode { Align }
import ./manifest { BuildEntry, SegmentEntry }

pub fn builds(entries: [BuildEntry]) -> Text {
  rows = entries.map(build => {
    below = build.folded_below?.text() else "-"
    row(["{build.date}", build.total.with_commas(), build.folded.with_commas(), below])
  })

  layout([("build", :left), ("samples", :right), ("folded", :right), ("threshold", :right)], rows)
}

pub fn segments(entries: [SegmentEntry]) -> Text {
  rows = entries.map(segment => {
    sizes = [segment.builds.size, segment.function_count, segment.node_count, segment.file_size()]
    row(["{segment.dates()}"]) + sizes.map(size => size.with_commas())
  })

  layout(
    [
      ("segment", :left),
      ("builds", :right),
      ("functions", :right),
      ("nodes", :right),
      ("bytes", :right),
    ],
    rows,
  )
}

fn row(take cells: List<Text>) -> List<Text> { cells }

fn layout(columns: [(Str, Align)], rows: [List<Text>]) -> Text {
  headings = columns.map(((heading, _)) => Text(heading))
  unicode.format_table([headings] + rows, columns.map(((_, alignment)) => alignment))
}
