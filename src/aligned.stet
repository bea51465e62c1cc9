// Prints a line with each word's parts and glosses lined up beneath it.
import unicode
import unicode/wrapping
import ./analysis { Part }
import ./spelling { visible }
import ./suggestions { Reading, Suggestions }
import ./transcript { Line }
import ./word { Word }

pub data Layout { width: Size, has_numbers: Bool }

pub const default_width = 80
const indent = "  "
const gap = "  "

// From the top: the word's number, the word, its parts and their glosses.
type Column = [Text; 4]

pub fn line_block(line: Line, suggestions: Suggestions, layout: Layout) -> Text {
  var columns = List<Column>()
  if not line.opening.is_empty() { columns.push(["", line.opening, "", ""]) }
  for index, word in line.words {
    (parts, glosses) = analysis_cells(word, suggestions.reading(word))
    number = if layout.has_numbers { "{index + 1}" } else { "" }
    columns.push([number, word.written(), parts, glosses])
  }

  var block = wrapped(columns, layout.width).map(row => stacked(row)).join("\n")
  if not line.translation.is_empty() { block.add(translation_rows(line.translation, layout.width)) }
  block
}

fn translation_rows(translation: Str, width: Size) -> Text {
  room = F64(width - indent.size)
  rows = wrapping.at_spaces("‘{translation}’", room, word => F64(visible_width(word)))
  rows.map(row => "{indent}{row}\n").join("")
}

fn analysis_cells(word: Word, reading: Reading) -> (Text, Text) {
  match reading {
    :confirmed(parts) | :suggested(parts, _) => part_cells(word, parts, reading.mark())
    :unknown => (word.spelling, reading.mark())
  }
}

fn part_cells(word: Word, parts: [Part], mark: Str) -> (Text, Text) {
  // A transcribed hyphen mustn't be taken for a boundary between parts.
  boundary = if word.spelling.has('-') { "+" } else { "-" }
  glosses = parts.map(part => part.gloss).join(boundary)
  (parts.map(part => part.spelling).join(boundary), "{mark}{glosses}")
}

// `display_width` alone would give a soft hyphen a column.
fn visible_width(text: Str) -> Int { unicode.display_width(visible(text)) }

fn padded(cell: Str, width: Int) -> Text { cell + " ".repeat(width - visible_width(cell)) }

fn width_of(column: Column) -> Int {
  var width = 0
  for cell in column { width = max(width, visible_width(cell)) }
  width
}

// Breaks only between words, so one that's too wide gets a row to itself.
fn wrapped(columns: [Column], width: Size) -> List<[Column]> {
  var rows = List<[Column]>(), start = 0, used = indent.size
  for at, column in columns {
    if at > start and used + width_of(column) > width {
      rows.push(columns[start..at])
      start = at
      used = indent.size
    }

    used += width_of(column) + gap.size
  }

  rows.push(columns[start..])
  rows
}

fn stacked(columns: [Column]) -> Text {
  var text = ""
  for tier in 0..4 {
    cells = columns.map(column => padded(column[tier], width_of(column))).join(gap)
    if not cells.is_blank() { text.add("{indent}{cells.trim_end()}\n") }
  }

  text
}
