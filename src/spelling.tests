import ./analysis { Entry, cut, entries_of, parse_entry }

// A letter, and other ways that it reaches a transcript.
table Letter | typings: [Str; 4] {
  a          | ["a", "A", "a", "A"]
  eng        | ["ŋ", "Ŋ", "ŋ", "Ŋ"]
  high_e     | ["é", "É", "e\u{301}", "E\u{301}"]
  glottal    | ["'", "‘", "’", "ʼ"]
  okina      | ["ʻ", "ʻ", "ʻ", "ʻ"]
}

table Accent | text: Str {
  plain      | ""
  tilde      | "\u{303}"
  below      | "\u{330}"
}

data Sound { letter: Letter, accent: Accent }

fn Sound.typed(self, way: u8) -> Text { "{@letter.typings[Int(way % 4)]}{@accent.text}" }

test "two letters match just if they're the same, however each was typed" {
  first = Sound { letter: each(Letter.all), accent: each(Accent.all) }
  way = u8(each(0..4))
  for letter in Letter.all {
    for accent in Accent.all {
      second = Sound { letter, accent }
      expect (form_of(first.typed(way)) == form_of(second.typed(0))) == (first == second)
    }
  }
}

test "a word is cut into its letters, however each was typed" (word: List<(Sound, u8)>) {
  letters = word.map(((sound, way)) => sound.typed(way))
  entries = word.map(((sound, _)) => Entry { form: form_of(sound.typed(0)), gloss: "X" })
  expect form_of(letters.join("")) == entries.map(entry => entry.form).join("")
  expect cut(letters.join(""), entries).map(parts => parts.map(part => part.spelling)) == letters
}

table Unseen  | text: Str {
  nothing     | ""
  soft_hyphen | "\u{ad}"
  space       | "\u{200b}"
  joiner      | "\u{2060}"
  order_mark  | "\u{feff}"
  several     | "\u{200b}\u{ad}"
}

// A letter, its accent and maybe a hyphen, with what's unseen after each.
data Pasted { sound: Sound, has_hyphen: Bool, unseen: [Unseen; 3] }

fn Pasted.text(self) -> Text {
  letter = "{@sound.letter.typings[0]}{@unseen[0].text}{@sound.accent.text}{@unseen[1].text}"
  "{letter}{if @has_hyphen { "-" } else { "" }}{@unseen[2].text}"
}

test "wherever invisible characters fall, a word has the same entries, and its parts keep them" (
  opening: (Unseen, Bool),
  first: Pasted,
  rest: List<Pasted>,
) {
  word = [first] + rest
  entries = word.map(piece => Entry { form: form_of(piece.sound.typed(0)), gloss: "X" })

  // A word that an earlier release saved may begin with one, and even have a hyphen behind that.
  var pieces = word.map(piece => piece.text())
  pieces[0] = "{opening.0.text}{if opening.1 { "\u{ad}-" } else { "" }}{pieces[0]}"

  expect form_of(pieces.join(""))
    == form_of(word.map(piece => Pasted { ..piece, unseen: [:nothing; 3] }.text()).join(""))
  expect pieces.map(piece => parse_entry("{piece}=X")) == entries
  parts = cut(pieces.join(""), entries) else panic("the entries make up the word")
  expect parts.map(part => part.spelling) == pieces and entries_of(parts) == entries
}

test "other characters that take no space still tell words apart" {
  spelling = "wo{each("\u{200c}", "\u{200d}", "\u{34f}", "\u{2061}", "\u{fe0f}")}k"
  expect form_of(spelling) == spelling
}
