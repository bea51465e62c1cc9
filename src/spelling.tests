import ./analysis { Entry, cut }

// A letter, and other ways that it reaches a transcript.
table Letter | typings: [Str; 4] {
  a          | ["a", "A", "a", "A"]
  eng        | ["ŋ", "Ŋ", "ŋ", "Ŋ"]
  high_e     | ["é", "É", "e\u{301}", "E\u{301}"]
  glottal    | ["'", "‘", "’", "ʼ"]
  okina      | ["ʻ", "ʻ", "ʻ", "ʻ"]
}

table Accent | text: Str {
  plain      | ""
  tilde      | "\u{303}"
  below      | "\u{330}"
}

data Sound { letter: Letter, accent: Accent }

fn Sound.typed(self, way: u8) -> Text { "{@letter.typings[Int(way % 4)]}{@accent.text}" }

test "two letters match just if they're the same, however each was typed" {
  first = Sound { letter: each(Letter.all), accent: each(Accent.all) }
  way = u8(each(0..4))
  for letter in Letter.all {
    for accent in Accent.all {
      second = Sound { letter, accent }
      expect (form_of(first.typed(way)) == form_of(second.typed(0))) == (first == second)
    }
  }
}

test "a word is cut into its letters, however each was typed" (word: List<(Sound, u8)>) {
  letters = word.map(((sound, way)) => sound.typed(way))
  entries = word.map(((sound, _)) => Entry { form: form_of(sound.typed(0)), gloss: "X" })
  expect form_of(letters.join("")) == entries.map(entry => entry.form).join("")
  expect cut(letters.join(""), entries).map(parts => parts.map(part => part.spelling)) == letters
}
