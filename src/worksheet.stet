// Prints a worksheet: the unconfirmed words of a text, laid out to be filled in and read back.
import ./analysis { notation }
import ./notebook { Notebook }
import ./place { Address, Place }
import ./spelling { form_of }
import ./suggestions { Suggestions }
import ./transcript { Transcript }
import ./word { Word }

pub fn print(notebook: Notebook, place: Place, only_doubtful: Bool) -> Text {
  // No text is printed but the one that's named.
  claim before sheet(text, _, _, _) { text.name == place.text and notebook.texts.has(text) }

  text = notebook.texts[notebook.find_text(place.text)]
  sheet(text, notebook.find_words(place), Suggestions.of(notebook.texts), only_doubtful)
}

fn sheet(
  text: Transcript,
  words: [Address],
  suggestions: Suggestions,
  only_doubtful: Bool,
) -> Text {
  var blocks = Map<Size, Text>()
  for at in words {
    for row in rows(text.lines[at.line].words[at.word], suggestions, only_doubtful) {
      blocks.get_or_insert_by(at.line, () => heading(text, at.line)).add("{at.numbers()} {row}\n")
    }
  }

  notice = if text.is_private and not blocks.is_empty() { "# private\n" } else { "" }
  notice + blocks.values().join("\n")
}

fn heading(text: Transcript, index: Size) -> Text {
  line = text.lines[index]
  translation = if line.translation.is_empty() { "" } else { "> {line.translation}\n" }
  "{text.name}:{index + 1} {line.written()}\n{translation}"
}

// What follows the word's numbers in each of its rows.
fn rows(word: Word, suggestions: Suggestions, only_doubtful: Bool) -> List<Text> {
  reading = suggestions.reading(word)
  match reading {
    :confirmed(_) => []
    :suggested(_, has_rivals) if only_doubtful and not has_rivals => []
    :suggested(_, _) =>
      suggestions.offered(word).map(entries => "{reading.mark()} {notation(entries)}")
    :unknown => ["{form_of(word.spelling)}="]
  }
}
