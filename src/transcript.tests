fn spellings(utterance: Str) -> List<Text> {
  parse_line(utterance).words.map(word => word.spelling)
}

test "punctuation at a word's edge is no part of it, but an apostrophe is" {
  expect spellings("“Em 'ana wara-wara,” — ma?a wo- ka'!")
    == ["Em", "'ana", "wara-wara", "ma?a", "wo", "ka'"]
  expect spellings("... ???").is_empty()
}

table Piece | text: Str {
  letter    | "a"
  accent    | "\u{301}"
  stop      | "."
  quote     | "“"
  hyphen    | "-"
  space     | " "
}

test "a line is given back as it was transcribed" (pieces: List<Piece>) {
  typed = pieces.map(piece => piece.text).join("")
  expect parse_line(typed).written() == typed.words().list().join(" ")
}

test "translations go with the utterance above them" {
  lines = parse_lines("\u{feff}Em i go.\r\n> He\r\n>left.\r\n\r\n\tMi\tstap\n")
  expect lines.map(line => "{line.written()}|{line.translation}")
    == ["Em i go.|He left.", "Mi stap|"]
}

test "a transcript that can't be used is refused with its line number" {
  expect parse_lines("\n> He left.") fails refusal("line 2 has no utterance to translate")
  expect parse_lines("a\nb\u{1b}[2J") fails refusal("line 2 has a control character in it")
  expect parse_lines(" \n") fails refusal("the transcript is empty")
}
