// Lists that are drawn from the whole notebook.
import ./aligned { Layout }
import ./columns { lined_up }
import ./excerpts { Excerpts }
import ./notebook { Notebook }
import ./place { Address, Place }
import ./spelling { form_of }
import ./suggestions { Suggestions }

pub fn texts(notebook: Notebook) -> Text {
  suggestions = Suggestions.of(notebook.texts)
  var rows: List<List<Text>> = [["text", "lines", "confirmed", "suggested", "unknown"]]
  for text in notebook.texts {
    var confirmed = 0, suggested = 0, unknown = 0
    for line in text.lines {
      for word in line.words {
        match suggestions.reading(word) {
          :confirmed(_) => confirmed += 1
          :suggested(_, _) => suggested += 1
          :unknown => unknown += 1
        }
      }
    }

    rows.push([text.title(), "{text.lines.size}", "{confirmed}", "{suggested}", "{unknown}"])
  }

  lined_up(rows, [:left, :right, :right, :right, :right])
}

pub fn show(notebook: Notebook, place: Place, layout: Layout) -> Text {
  // No line is printed but those of the text that's named.
  claim before aligned.line_block(line, _, _) {
    any text in notebook.texts { text.name == place.text and text.lines.has(line) }
  }

  (at, lines) = notebook.find_lines(place)
  text = notebook.texts[at]
  suggestions = Suggestions.of(notebook.texts)
  lines
    .map(
      line => "{text.line_title(line)}\n{aligned.line_block(text.lines[line], suggestions, layout)}"
    )
    .join("\n")
}

type Tally { first: Address, count: Int = 0 }

// The forms that have neither an analysis nor a suggestion, commonest first.
pub fn unknown(excerpts: Excerpts, suggestions: Suggestions, top: Size?) -> Text {
  var tallies = Map<Text, Tally>()
  excerpts.each_word((at, word) => {
    if suggestions.reading(word) is :unknown {
      tallies.get_or_insert(form_of(word.spelling), Tally { first: at }).count += 1
    }
  })

  if tallies.is_empty() { return "No form is unknown.\n{excerpts.footnote()}" }
  forms = tallies.keys().sorted_by(form => (-tallies[form].count, form[..]))
  var rows: List<List<Text>> = [["count", "form", "first at", "example"]]
  for form in forms.first_items(top else forms.size) {
    rows.push(["{tallies[form].count}", form] + excerpts.example(tallies[form].first))
  }

  lined_up(rows, [:right]) + excerpts.footnote()
}
