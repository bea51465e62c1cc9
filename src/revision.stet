// A change to the dictionary, which the confirmed words that use the old entries then follow.
import ./analysis { Entry, Gloss, cut, misspelling }
import ./refusal { refusal }

// Wherever `from` comes in a word, side by side, `to` takes its place.
pub type Revision { pub readonly from: List<Entry>, pub readonly to: List<Entry> }
  where not from.is_empty()

pub fn Revision.correct(entry: Entry, gloss: Gloss) -> Revision {
  claim result.from == [entry]

  Revision { from: [entry], to: [Entry { ..entry, gloss }] }
}

pub fn Revision.divide(whole: Entry, parts: [Entry]) -> Revision {
  claim if succeeds { result.from == [whole] and result.to == parts }

  check_parts(whole, parts)
  Revision { from: [whole], to: parts }
}

pub fn Revision.join(whole: Entry, parts: [Entry]) -> Revision {
  claim if succeeds { result.from == parts and result.to == [whole] }

  check_parts(whole, parts)
  Revision { from: parts, to: [whole] }
}

fn check_parts(whole: Entry, parts: [Entry]) {
  if parts.size < 2 {
    fail refusal("give two parts or more after {whole.notation()}")
  }

  if cut(whole.form, parts) is none { fail refusal(misspelling(whole.form, parts)) }
}

// Returns none if the analysis doesn't use the old entries.
pub fn Revision.apply(self, entries: [Entry]) -> List<Entry>? {
  claim result is none or every entry in @from { entries.has(entry) }

  var revised = List<Entry>(), at = 0, is_used = false
  while at < entries.size {
    if entries[at..].first_items(@from.size) == @from {
      revised.extend(@to)
      at += @from.size
      is_used = true
    } else {
      revised.push(entries[at])
      at += 1
    }
  }

  if is_used { revised } else { none }
}
