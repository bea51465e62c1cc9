// A worksheet: the unconfirmed words of a text, laid out to be filled in and read back.
import unicode
import ./analysis { is_blank_gloss, notation, split_entry }
import ./answers { MarkedRow }
import ./notebook { Notebook }
import ./place { Address, Place }
import ./spelling { form_of }
import ./suggestions { Reading, Suggestions }
import ./transcript { Transcript }
import ./word { Word }

pub fn print(notebook: Notebook, place: Place, only_doubtful: Bool) -> Text {
  // No text is printed but the one that's named.
  claim before sheet(text, _, _, _) { text.name == place.text and notebook.texts.has(text) }

  text = notebook.texts[notebook.find_text(place.text)]
  sheet(text, notebook.find_words(place), Suggestions.of(notebook.texts), only_doubtful)
}

fn sheet(
  text: Transcript,
  words: [Address],
  suggestions: Suggestions,
  only_doubtful: Bool,
) -> Text {
  var blocks = Map<Size, Text>()
  for at in words {
    for row in rows(text.lines[at.line].words[at.word], suggestions, only_doubtful) {
      blocks.get_or_insert_by(at.line, () => heading(text, at.line)).add("{at.numbers()} {row}\n")
    }
  }

  notice = if text.is_private and not blocks.is_empty() { "# private\n" } else { "" }
  notice + blocks.values().join("\n")
}

fn heading(text: Transcript, index: Size) -> Text {
  line = text.lines[index]
  translation = if line.translation.is_empty() { "" } else { "> {line.translation}\n" }
  "{text.name}:{index + 1} {line.written()}\n{translation}"
}

// What follows the word's numbers in each of its rows.
fn rows(word: Word, suggestions: Suggestions, only_doubtful: Bool) -> List<Text> {
  reading = suggestions.reading(word)
  match reading {
    :confirmed(_) => []
    :suggested(_, has_rivals) if only_doubtful and not has_rivals => []
    :suggested(_, _) =>
      choices(word, reading, suggestions).map(choice => "{reading.mark()} {choice}")
    :unknown => choices(word, reading, suggestions)
  }
}

// What follows the numbers and any mark, in each row of an unconfirmed word.
fn choices(word: Word, reading: Reading, suggestions: Suggestions) -> List<Text> {
  if reading is :unknown { return ["{form_of(word.spelling)}="] }
  suggestions.offered(word).map(entries => notation(entries))
}

// Warns of each marked row that was edited or is out of date, unless its word is confirmed. `text`
// already has the sheet's answers, and the `earlier` suggestions are from just before it got them.
pub fn warnings(text: Transcript, earlier: Suggestions, marked: [MarkedRow]) -> Text {
  var report = "", printed = Map<(Int, Int), List<Text>>()
  for MarkedRow { sheet_line, row } in marked {
    line = text.lines.get(row.line - 1) else continue
    word = line.words.get(row.word - 1) else continue
    if word.is_confirmed() { continue }

    expected = printed.get_or_insert_by((row.line, row.word), () => {
      choices(word, earlier.reading(word), earlier).map(choice => comparable(choice))
    })

    if not expected.has(comparable(row.entries.join(" "))) {
      reason = "it's still marked, but isn't a suggestion for {text.name}:{row.line}.{row.word}"
      report.add("Skipped sheet line {sheet_line}: {reason}.\n")
    }
  }

  report
}

// Gives a row's entries with their forms as they're matched. They aren't parsed, since an old
// notebook can suggest entries that can't be typed, such as one with an empty form.
fn comparable(entries: Str) -> Text {
  unicode.words(entries)
    .map(entry => {
      (spelling, gloss) = split_entry(entry) else return copy entry
      "{form_of(spelling)}={if is_blank_gloss(gloss) { "" } else { gloss }}"
    })
    .join(" ")
}
