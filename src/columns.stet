// Lines up the lists and reports that are printed in columns.
import unicode { Align }

// A column that's wider than a terminal no longer helps to line anything up.
const max_column_width = 80

// A row with a cell that's too wide is laid out alone, so that it doesn't widen all the others.
pub fn lined_up(rows: [List<Text>], alignments: [Align]) -> Text {
  together = unicode.format_table(rows.filter(row => fits(row)), alignments)
  lines = together.lines()
  var text = "", next = 0
  for row in rows {
    if fits(row) {
      text.add("{lines[next]}\n")
      next += 1
    } else {
      text.add(unicode.format_table([row], alignments))
    }
  }

  text
}

// The last cell isn't padded, so it may have any width.
fn fits(row: [Text]) -> Bool {
  row.first_items(row.size - 1).all(cell => unicode.display_width(cell) <= max_column_width)
}

test "a row with a very wide cell keeps its place, and the others still line up" {
  wide = "x".repeat(81)
  expect lined_up([["a", "1"], [wide, "2"], ["bcd", wide]], []).lines()
    == ["a    1", "{wide}  2", "bcd  {wide}"]
}
