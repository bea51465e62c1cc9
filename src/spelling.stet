// How spellings are compared. A word keeps its exact spelling, and is looked up by its *form*,
// which is the same whatever its capitals, and however its accents and apostrophes were typed.
import unicode

// Returns the form of each letter. A letter includes its accents.
pub fn letter_forms(spelling: Str) -> List<Text> {
  unicode.graphemes(spelling).map(letter => letter_form(letter))
}

pub fn letter_form(letter: Str) -> Text {
  if letter.is_ascii() { return letter.lower_ascii() }

  // Word processors curl the apostrophe that stands for a glottal stop: one way at the start of a
  // word, and the other way after that.
  straight = letter.replace("‘", "'").replace("’", "'").replace("ʼ", "'")
  unicode.nfc(unicode.lower_simple(unicode.nfd(straight)))
}

// A hyphen at either end only marks a boundary, so it's no part of the form.
pub fn form_of(spelling: Str) -> Text {
  trimmed = spelling.trim_chars("-")
  if trimmed.is_ascii() { return trimmed.lower_ascii() }
  letter_forms(trimmed).join("")
}

expect form_of("Wokim") == "wokim"
expect form_of("E\u{301}Ŋa") == "éŋa"
expect form_of("ma’a") == "ma'a"
expect form_of("-wara-wara-") == "wara-wara"
expect letter_forms("Ɨ\u{301}a") == ["ɨ\u{301}", "a"]
