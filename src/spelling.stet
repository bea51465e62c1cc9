// How spellings are compared. A word keeps its exact spelling, and is looked up by its *form*,
// which is the same whatever its capitals and invisible characters, and however its accents and
// apostrophes were typed.
import unicode

// Word processors leave these in pasted text: the soft hyphen, the zero-width space, the word
// joiner and the byte-order mark.
pub fn is_invisible(c: Char) -> Bool { c is '\u{ad}' | '\u{200b}' | '\u{2060}' | '\u{feff}' }

pub fn visible(text: Str) -> Text {
  if text.is_ascii() or not text.chars.any(c => is_invisible(c)) { return text }
  unicode.split_where(text, c => is_invisible(c)).join("")
}

// Returns the form of each letter. A letter includes its accents.
pub fn letter_forms(spelling: Str) -> List<Text> {
  unicode.graphemes(spelling).map(letter => letter_form(letter))
}

pub fn letter_form(letter: Str) -> Text {
  if letter.is_ascii() { return letter.lower_ascii() }

  // Word processors curl the apostrophe that stands for a glottal stop: one way at the start of a
  // word, and the other way after that.
  straight = letter.replace("‘", "'").replace("’", "'").replace("ʼ", "'")
  unicode.nfc(unicode.lower_simple(unicode.nfd(straight)))
}

// A hyphen at either end only marks a boundary, so it's no part of the form.
pub fn form_of(spelling: Str) -> Text {
  if spelling.is_ascii() { return spelling.trim_chars("-").lower_ascii() }
  letter_forms(visible(spelling).trim_chars("-")).join("")
}

expect form_of("Wokim") == "wokim"
expect form_of("E\u{301}Ŋa") == "éŋa"
expect form_of("ma’a") == "ma'a"
expect form_of("-wara-wara-") == "wara-wara"
expect letter_forms("Ɨ\u{301}a") == ["ɨ\u{301}", "a"]
