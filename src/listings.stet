// Lists that are drawn from the whole notebook.
import unicode
import ./aligned { Layout }
import ./notebook { Notebook }
import ./place { Place }
import ./suggestions { Suggestions }

pub fn texts(notebook: Notebook) -> Text {
  var rows: List<List<Text>> = [["text", "lines", "words"]]
  for text in notebook.texts {
    rows.push([text.title(), "{text.lines.size}", "{text.word_count()}"])
  }

  unicode.format_table(rows, [:left, :right, :right])
}

pub fn show(notebook: Notebook, place: Place, layout: Layout) -> Text {
  (at, lines) = notebook.find_lines(place)
  text = notebook.texts[at]
  suggestions = Suggestions.of(notebook.texts)
  lines
    .map(
      line => "{text.line_title(line)}\n{aligned.line_block(text.lines[line], suggestions, layout)}"
    )
    .join("\n")
}
