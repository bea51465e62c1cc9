fn spellings(utterance: Str) -> List<Text> {
  parse_line(utterance).words.map(word => word.spelling)
}

test "punctuation at a word's edge is no part of it, but an apostrophe is" {
  expect spellings("“Em 'ana wara-wara,” — ma?a wo- ka'!")
    == ["Em", "'ana", "wara-wara", "ma?a", "wo", "ka'"]
  expect spellings("... ???").is_empty()
}

table Piece   | text: Str {
  letter      | "a"
  accent      | "\u{301}"
  stop        | "."
  quote       | "“"
  hyphen      | "-"
  space       | " "
  soft_hyphen | "\u{ad}"
  zero_width  | "\u{200b}"
  joiner      | "\u{2060}"
  order_mark  | "\u{feff}"
}

test "a line is given back as it was transcribed" (pieces: List<Piece>) {
  typed = pieces.map(piece => piece.text).join("")
  expect parse_line(typed).written() == typed.words().list().join(" ")
}

test "invisible characters are split from words just as full stops are" (pieces: List<Piece>) {
  typed = pieces.map(piece => piece.text).join("")
  expect spellings(typed).map(spelling => with_stops(spelling)) == spellings(with_stops(typed))
}

fn with_stops(text: Str) -> Text {
  unicode.split_where(text, c => c is '\u{ad}' | '\u{200b}' | '\u{2060}' | '\u{feff}').join(".")
}

test "translations go with the utterance above them" {
  lines = parse_lines("\u{feff}Em i go.\r\n> He\r\n>left.\r\n\r\n\tMi\tstap\n")
  expect lines.map(line => "{line.written()}|{line.translation}")
    == ["Em i go.|He left.", "Mi stap|"]
}

table Blank   | text: Str {
  space       | " "
  tab         | "\t"
  no_break    | "\u{a0}"
  soft_hyphen | "\u{ad}"
  zero_width  | "\u{200b}"
  joiner      | "\u{2060}"
  order_mark  | "\u{feff}"
}

table Content | text: Str {
  nothing     | ""
  speech      | "Em > kuk."
  pause       | "…"
  translation | "> She co\u{ad}oks."
}

// Each line's words and its translation, or else why the transcript is refused.
fn outline(source: Str) -> List<Text> {
  lines = parse_lines(source) catch refused { return [refused.message] }
  lines.map(line => "{line.words.map(word => word.spelling)}|{line.translation}")
}

test "a transcript is read as it looks, whatever can't be seen at the start of its lines" (
  lines: List<(List<Blank>, Content)>,
) {
  pasted = lines.map(((blanks, content)) => blanks.map(blank => blank.text).join("") + content.text)
  expect outline(pasted.join("\n")) == outline(lines.map(line => line.1.text).join("\n"))
}

test "an utterance keeps the invisible characters at its ends" {
  expect parse_lines("\u{200b}Em kuk.\u{2060}")[0].written() == "\u{200b}Em kuk.\u{2060}"
}

test "a transcript that can't be used is refused with its line number" {
  expect parse_lines("\n> He left.") fails refusal("line 2 has no utterance to translate")
  expect parse_lines("a\nb\u{1b}[2J") fails refusal("line 2 has a control character in it")
  expect parse_lines(each(" \n", "\u{200b}\n\u{feff} \u{ad}")) fails refusal(
    "the transcript is empty"
  )
}
