// Terms for the claims about what a change has to leave alone. Most compare the texts as they were
// with the texts as they are now. None of this is run.
import ./analysis { Entry }
import ./place { Address, Place }
import ./transcript { Line, Transcript }
import ./word { Decision, Word }

// The texts have the same names, marks, words, punctuation and translations.
spec fn only_decisions_differ(was: [Transcript], now: [Transcript]) -> Bool {
  now.size == was.size and every t in 0..was.size {
    now[t].name == was[t].name
      and now[t].is_private == was[t].is_private
      and now[t].lines.size == was[t].lines.size
      and every l in 0..was[t].lines.size { is_same_line(was[t].lines[l], now[t].lines[l]) }
  }
}

spec fn is_same_line(was: Line, now: Line) -> Bool {
  now.opening == was.opening
    and now.translation == was.translation
    and now.words.size == was.words.size
    and every w in 0..was.words.size { is_same_word(was.words[w], now.words[w]) }
}

spec fn is_same_word(was: Word, now: Word) -> Bool {
  now.before == was.before and now.spelling == was.spelling and now.after == was.after
}

// Nothing differs but decisions, and each word whose decision does is one that `may_change` allows.
// It's given the indexes of the word's text, its line and the word.
pub spec fn changes_only(
  was: [Transcript],
  now: [Transcript],
  may_change: fn(Int, Int, Int) -> Bool,
) -> Bool {
  only_decisions_differ(was, now) and every t in 0..was.size {
    every l in 0..was[t].lines.size {
      every w in 0..was[t].lines[l].words.size {
        now[t].lines[l].words[w].decision == was[t].lines[l].words[w].decision
          or may_change(t, l, w)
      }
    }
  }
}

pub spec fn changes_only_word(was: [Transcript], now: [Transcript], at: Address) -> Bool {
  changes_only(was, now, (t, l, w) => t == at.text and l == at.line and w == at.word)
}

pub spec fn changes_only_addresses(
  was: [Transcript],
  now: [Transcript],
  addresses: [Address],
) -> Bool {
  changes_only(was, now, (t, l, w) => any at in addresses {
    t == at.text and l == at.line and w == at.word
  })
}

pub spec fn changes_only_places(was: [Transcript], now: [Transcript], places: [Place]) -> Bool {
  changes_only(was, now, (t, l, w) => any place in places { covers(place, was[t].name, l, w) })
}

// Every word that was confirmed is still in its place, and just as it was.
pub spec fn keeps_confirmed(was: [Transcript], now: [Transcript]) -> Bool {
  now.size == was.size and every t in 0..was.size {
    now[t].lines.size == was[t].lines.size and every l in 0..was[t].lines.size {
      now[t].lines[l].words.size == was[t].lines[l].words.size
        and every w in 0..was[t].lines[l].words.size {
          if was[t].lines[l].words[w].decision is :confirmed(_) {
            now[t].lines[l].words[w] == was[t].lines[l].words[w]
          }
        }
    }
  }
}

pub spec fn confirms_nothing(was: [Transcript], now: [Transcript]) -> Bool {
  changes_only(was, now, (t, l, w) => now[t].lines[l].words[w].decision is not :confirmed(_))
}

// Each word that changes was confirmed with these entries among its parts, and is still confirmed.
pub spec fn revises_only(was: [Transcript], now: [Transcript], entries: [Entry]) -> Bool {
  opaque

  changes_only(was, now, (t, l, w) => {
    has_entries(was[t].lines[l].words[w], entries)
      and now[t].lines[l].words[w].decision is :confirmed(_)
  })
}

spec fn has_entries(word: Word, entries: [Entry]) -> Bool {
  word.decision is :confirmed(parts) and every entry in entries {
    any part in parts { part.entry() == entry }
  }
}

pub spec fn is_in(texts: [Transcript], at: Address, places: [Place]) -> Bool {
  at.text < texts.size
    and any place in places { covers(place, texts[at.text].name, at.line, at.word) }
}

// The place is this word, its line or its text.
spec fn covers(place: Place, name: Str, line: Int, word: Int) -> Bool {
  place.text == name
    and (place.line is none or place.line == line + 1)
    and (place.word is none or place.word == word + 1)
}

// The spelling and the analysis of each confirmed word, in order.
pub spec fn confirmed_in(words: [Word]) -> [(Text, Decision)] {
  words.filter(word => word.decision is :confirmed(_)).map(word => (word.spelling, word.decision))
}

// Only the line at this place differs, and it has just the confirmed words that it had.
pub spec fn retypes_only(was: [Transcript], now: [Transcript], place: Place) -> Bool {
  now.size == was.size and every t in 0..was.size {
    now[t].name == was[t].name
      and now[t].is_private == was[t].is_private
      and now[t].lines.size == was[t].lines.size
      and every l in 0..was[t].lines.size {
        if place.text == was[t].name and place.line == l + 1 {
          confirmed_in(now[t].lines[l].words) == confirmed_in(was[t].lines[l].words)
        } else {
          now[t].lines[l] == was[t].lines[l]
        }
      }
  }
}

// The text of this name is gone, and the others are as they were.
pub spec fn removes_only(was: [Transcript], now: [Transcript], name: Str) -> Bool {
  any t in 0..was.size { was[t].name == name and now == was.without(t) }
}

// The part is gone, and its lines follow those of the text of this name. Nothing else differs.
pub spec fn merges_only(was: [Transcript], now: [Transcript], name: Str, part: Str) -> Bool {
  now.size == was.size - 1 and any p in 0..was.size {
    others = was.without(p)
    was[p].name == part and others.any(text => text.name == name) and every t in 0..now.size {
      now[t].name == others[t].name
        and now[t].is_private == others[t].is_private
        and if others[t].name == name {
          now[t].lines == others[t].lines + was[p].lines
        } else {
          now[t].lines == others[t].lines
        }
    }
  }
}

pub spec fn has_no_confirmed_word(text: Transcript) -> Bool {
  every l in 0..text.lines.size {
    every w in 0..text.lines[l].words.size { text.lines[l].words[w].decision is not :confirmed(_) }
  }
}

// If a text of this name was private and is still there, it's still private.
pub spec fn stays_private(was: [Transcript], now: [Transcript], name: Str) -> Bool {
  every earlier in was {
    every later in now {
      if earlier.name == name and later.name == name and earlier.is_private { later.is_private }
    }
  }
}

// Every line of a public text was in a public text before.
pub spec fn publishes_nothing(was: [Transcript], now: [Transcript]) -> Bool {
  every later in now {
    later.is_private or every line in later.lines {
      any earlier in was { not earlier.is_private and earlier.lines.has(line) }
    }
  }
}

// The texts of this name have this mark, and nothing else differs.
pub spec fn marks_only(was: [Transcript], now: [Transcript], name: Str, is_private: Bool) -> Bool {
  now.size == was.size and every t in 0..was.size {
    now[t].name == was[t].name
      and now[t].lines == was[t].lines
      and now[t].is_private == if was[t].name == name { is_private } else { was[t].is_private }
  }
}
