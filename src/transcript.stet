// A text, and how it's read from a transcript: one utterance on each line, optionally followed by
// a line that begins with > and holds its free translation.
part retyping

import unicode
import ./kept { confirmed_in }
import ./refusal { Refusal, refusal }
import ./spelling { form_of, is_invisible }
import ./word { Word }

// `opening` is any punctuation that stands alone before the first word, or with no word at all.
pub data Line { opening: Text = "", words: List<Word>, translation: Text = "" }

pub data Transcript { name: Name, is_private: Bool, lines: List<Line> }

pub type Name = Text where is_name(it), "has to be letters, digits, dots, dashes or underscores"

fn is_name(text: Str) -> Bool {
  not text.is_empty()
    and text.char_list().all(c => unicode.is_letter(c) or c.is_digit() or c is '.' | '-' | '_')
}

// `named` has the names of the texts that the command was asked about.
pub fn Transcript.may_be_quoted(self, named: [Text]) -> Bool { not @is_private or named.has(@name) }

pub fn Transcript.title(self) -> Text {
  if @is_private { "{@name} (private)" } else { @name }
}

pub fn Transcript.line_title(self, line: Size) -> Text {
  "{@name}:{line + 1}{if @is_private { " (private)" } else { "" }}"
}

pub fn Transcript.word_count(self) -> Int { @lines.sum(line => line.words.size) }

pub fn Transcript.has_confirmed_word(self) -> Bool {
  @lines.any(line => line.words.any(word => word.is_confirmed()))
}

// Apostrophes and single quotes aren't here, since many orthographies use them as letters.
fn is_punctuation(c: Char) -> Bool {
  c is '.' | ',' | ';' | ':' | '!' | '?' | '…' | '-' | '–' | '—' | '/' | '*'
    or c is '"' | '“' | '”' | '„' | '«' | '»' | '(' | ')' | '[' | ']'
    or is_invisible(c)
}

// The line as it was transcribed, with single spaces.
pub fn Line.written(self) -> Text {
  words = @words.map(word => word.written()).join(" ")
  if @opening.is_empty() or words.is_empty() { @opening + words } else { "{@opening} {words}" }
}

spec fn are_open(words: [Word]) -> Bool {
  every w in 0..words.size { words[w].decision is :open }
}

pub fn parse_line(utterance: Str) -> Line {
  claim are_open(result.words)

  var line = Line { words: [] }
  for token in unicode.words(utterance) {
    (before, rest) = unicode.split_prefix_where(token, c => is_punctuation(c))
    (spelling, after) = unicode.split_suffix_where(rest, c => is_punctuation(c))
    if not spelling.is_empty() {
      line.words.push(Word(before, spelling, after))
    } else if line.words.pop() is some(last) {
      line.words.push(Word(last.before, last.spelling, "{last.after} {token}"))
    } else {
      line.opening += if line.opening.is_empty() { token } else { " {token}" }
    }
  }

  line
}

// Tabs become spaces. Other control characters would garble the aligned text, so this returns none.
pub fn printable(typed: Str) -> Text? {
  text = unicode.trim(typed).replace("\t", " ")
  if text.char_list().any(c => c.is_unsafe_to_print()) { none } else { text }
}

pub fn parse_lines(source: Str) -> List<Line> {
  claim if succeeds {
    every line in result { are_open(line.words) }
  }

  var lines = List<Line>()
  for index, typed in source.trim_prefix("\u{feff}").lines() {
    text = printable(typed) else fail refusal("line {index + 1} has a control character in it")
    (_, content) = unicode.split_prefix_where(text, c => c.is_space() or is_invisible(c))
    if content.strip_prefix(">") is some(translation) {
      edit line = lines.last() else fail refusal("line {index + 1} has no utterance to translate")
      line.translation = unicode.trim("{line.translation} {unicode.trim(translation)}")
    } else if not content.is_empty() {
      lines.push(parse_line(text))
    }
  }

  if lines.is_empty() { fail refusal("the transcript is empty") }
  lines
}
