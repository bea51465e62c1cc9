// Lists that are drawn from the whole notebook.
import unicode
import ./notebook { Notebook }

pub fn texts(notebook: Notebook) -> Text {
  var rows: List<List<Text>> = [["text", "lines", "words"]]
  for text in notebook.texts {
    rows.push([text.title(), "{text.lines.size}", "{text.word_count()}"])
  }

  unicode.format_table(rows, [:left, :right, :right])
}
