import ./analysis { entries }
import ./transcript { parse_line }

fn analyzed(utterance: Str, typed: Str) -> Line {
  var line = parse_line(utterance)
  expect line.words[0].confirm(entries(typed))
  line
}

test "columns line up by what's seen, and not by bytes" {
  line = analyzed("— Kɨ\u{301}ŋa go!", "kɨ\u{301}=see ŋa=PST")
  expect line_block(line, Suggestions.of([]), Layout { width: 80, has_numbers: true })
    == "     1        2\n  —  Kɨ\u{301}ŋa     go!\n     Kɨ\u{301}-ŋa    go\n     see-PST  ***\n"
}

test "a long line wraps between words, and a transcribed hyphen is kept apart from boundaries" {
  line = analyzed("wara-wara i kam tru", "wara=water wara=water")
  expect line_block(line, Suggestions.of([]), Layout { width: 10, has_numbers: false }).lines() == [
    "  wara-wara", "  wara-+wara", "  water+water", "",
    "  i    kam", "  i    kam", "  ***  ***", "",
    "  tru", "  tru", "  ***",
  ]
}

expect line_block(parse_line("..."), Suggestions.of([]), Layout { width: 80, has_numbers: false })
  == "  ...\n"

test "a long translation wraps too" {
  line = Line { ..parse_line("Em go."), translation: "She went down to the river." }
  expect line_block(line, Suggestions.of([]), Layout { width: 16, has_numbers: false }).lines()[3..]
    == ["  ‘She went down", "  to the river.’"]
}

type Length = Int where 1 <= it <= 6
type Width = Int where 12 <= it <= 40

// Each word is ŋ or é repeated, so that its width isn't its size.
fn phrase(letter: Str, lengths: [Length]) -> Text {
  lengths.map(length => letter.repeat(length)).join(" ")
}

test "if each word fits the width then every row does, and no word is lost" (
  words: List<Length>,
  translation: List<Length>,
  width: Width,
  has_numbers: Bool,
) {
  line = Line { ..parse_line(phrase("ŋ", words)), translation: phrase("e\u{301}", translation) }
  block = line_block(line, Suggestions.of([]), Layout { width, has_numbers })
  expect block.lines().all(row => unicode.display_width(row) <= width)

  printed = block.replace("‘", "").replace("’", "").words().list()
  expect printed.filter(word => word.starts_with("e")).join(" ") == line.translation
  expect printed.count(word => word.starts_with("ŋ")) == 2 * words.size
}

test "invisible characters move no column, and break no row" (
  words: List<Length>,
  translation: List<Length>,
  width: Width,
) {
  unseen = each("\u{ad}", "\u{200b}", "\u{2060}", "\u{feff}")
  blocks = ["a{unseen}b", "ab"].map(letters => {
    line = Line { ..parse_line(phrase(letters, words)), translation: phrase(letters, translation) }
    line_block(line, Suggestions.of([]), Layout { width, has_numbers: true })
  })

  expect blocks[0].replace(unseen, "") == blocks[1]
}
