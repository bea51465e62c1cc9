// What one line of a filled-in worksheet is, going by that line alone.
import unicode
import ./analysis { is_blank_gloss, split_entry }
import ./place { Place, parse_place }
import ./spelling { form_of }
import ./transcript { parse_line }

// The numbers count from 1, as they're typed.
pub data Heading { text: Text, line: Int, forms: List<Text> }
pub data Row { line: Int, word: Int, entries: List<Text> }

fn Row.new(line: Int, word: Int, entries: [Str]) -> Row {
  Row { line, word, entries: entries.map(entry => copy entry) }
}

pub type SheetLine =
  | skipped
  | heading(Heading)
  | answer(Row)
  | marked(Row)
  | unreadable
  | has_line_break

pub fn SheetLine.of(typed: Str) -> SheetLine {
  // An editor may show this as several lines, so even a comment could hide an answer.
  if unicode.trim(typed).chars.any(c => is_line_break(c)) { return :has_line_break }

  fields = unicode.words(typed)
  first = fields.first() else return :skipped
  if first.starts_with("#") or first.starts_with(">") { return :skipped }

  // A row's numbers are a place without its text.
  is_heading = first.has(':')
  place = parse_place(if is_heading { first } else { ":{first}" }) catch _ { return :unreadable }
  line = place.line else return :unreadable
  rest = fields[1..]
  match (is_heading, place.word) {
    (true, none) => :heading(Heading { text: place.text, line, forms: forms_in(rest.join(" ")) })
    (false, some(_)) if is_unanswered(rest) => :skipped
    (false, some(word)) if rest is ["?" | "??", ..] => :marked(Row(line, word, rest[1..]))
    (false, some(word)) => :answer(Row(line, word, rest))
    else => :unreadable
  }
}

fn is_line_break(c: Char) -> Bool {
  c is '\r' | '\u{b}' | '\u{c}' | '\u{85}' | '\u{2028}' | '\u{2029}'
}

// `fields` are what follows a row's numbers.
fn is_unanswered(fields: [Str]) -> Bool {
  match fields {
    [] | ["?" | "??"] => true
    [entry] => split_entry(entry) is some((_, gloss)) and is_blank_gloss(gloss)
    else => false
  }
}

pub fn forms_in(utterance: Str) -> List<Text> {
  parse_line(utterance).words.map(word => form_of(word.spelling))
}

test "comments, translations and rows with no answer are skipped" {
  expect SheetLine.of(each("", " \t", "#1.1 em=3SG", " > 1.1 em=3SG")) is :skipped
  expect SheetLine.of("1.2 {each("", "?", "??", "em=", "a=b=", "=")}") is :skipped
}

test "a marked row is no answer, whatever follows its mark" {
  typed = each("em=3SG", "a=b c=d", "em", "em=")
  expect SheetLine.of("1.2 {each("?", "??")} {typed}") == :marked(Row(1, 2, typed.words().list()))
}

test "any other row is an answer, even a mistaken one" {
  typed = each("em=3SG", "kuk=cook im=TR", "em", "?em=3SG", "??? em=3SG", "em=3SG ?", "kuk= im=")
  expect SheetLine.of("\t12.3\u{a0} {typed} ")
    == :answer(Row { line: 12, word: 3, entries: typed.words().map(entry => copy entry) })
}

test "a heading has its words' forms, even if its text is named like a row" {
  expect SheetLine.of("1.2:3  “Em, — wo\u{ad}kim!”")
    == :heading(Heading { text: "1.2", line: 3, forms: ["em", "wokim"] })
}

test "a line that begins with anything else can't be read" {
  first =
    each("b", "b:", "b:0", "b:1.2", "1", "1.", "0.1", "1.2.3", "1.2?", "1.99999999999999999999")
  expect SheetLine.of("{first} em=3SG") is :unreadable
}
