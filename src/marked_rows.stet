// Warns of the rows on a filled-in worksheet that are still marked, but aren't what `sheet` would
// print. Such a row is skipped, so a correction in it would otherwise be lost unnoticed.
import unicode
import ./analysis { is_blank_gloss, split_entry }
import ./answers { MarkedRow }
import ./spelling { form_of }
import ./suggestions { Suggestions }
import ./transcript { Transcript }
import ./word { Word }

// One field of a row, as it's compared. An Entry won't do, since a row can have an empty gloss or
// anything else after its mark.
type Field = entry(form: Text, gloss: Text) | other(Text)

// `text` already has the sheet's answers, and a confirmed word's rows get no warning. The `earlier`
// suggestions are from just before it got them.
pub fn warnings(text: Transcript, earlier: Suggestions, marked: [MarkedRow]) -> Text {
  var report = "", rows_by_word = Map<(Int, Int), List<List<Field>>>()
  for MarkedRow { sheet_line, row } in marked {
    line = text.lines.get(row.line - 1) else continue
    word = line.words.get(row.word - 1) else continue
    if word.is_confirmed() { continue }

    expected =
      rows_by_word.get_or_insert_by((row.line, row.word), () => expected_rows(word, earlier))
    if not expected.has(row.entries.map(typed => typed_field(typed))) {
      reason = "it's still marked, but isn't a suggestion for {text.name}:{row.line}.{row.word}"
      report.add("Skipped sheet line {sheet_line}: {reason}.\n")
    }
  }

  report
}

fn typed_field(typed: Str) -> Field {
  (spelling, gloss) = split_entry(typed) else return :other(typed)
  entry_field(form_of(spelling), gloss)
}

fn expected_rows(word: Word, suggestions: Suggestions) -> List<List<Field>> {
  if suggestions.reading(word) is :unknown { return [expected_fields(form_of(word.spelling), "")] }
  suggestions.offered(word)
    .map(entries => entries.flat_map(entry => expected_fields(entry.form, entry.gloss)))
}

// An entry is one field, unless its word was edited by hand to have spaces in it.
fn expected_fields(form: Str, gloss: Str) -> List<Field> {
  (start, last) = unicode.split_suffix_where(form, c => not c.is_space())
  if start.is_empty() { return [entry_field(form, gloss)] }
  unicode.words(start).map(piece => typed_field(piece)) + [entry_field(form_of(last), gloss)]
}

fn entry_field(take form: Text, gloss: Str) -> Field {
  :entry(form, if is_blank_gloss(gloss) { "" } else { gloss })
}
