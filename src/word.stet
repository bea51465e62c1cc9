// A word of a text, and what the linguist has decided about it.
import json { Json }
import ./analysis { Entry, Part, cut, entries_of, joined, spell }

// There's no case for a suggestion. Suggestions are worked out afresh from what's confirmed, so
// they can't go out of date, or be mistaken for evidence.
pub type Decision =
  | open
  | barred  // Nothing is to be suggested, whatever the notebook learns.
  | confirmed(List<Part>)
  | turned_down(List<List<Entry>>)  // These analyses are wrong, but another may be suggested.

// Notebooks keep the name from when barring was the only way to reject a word.
pub Decision is Json { barred as "rejected" }

// `before` and `after` are the punctuation around the word.
pub type Word {
  pub readonly before: Text = "",
  pub readonly spelling: Text,
  pub readonly after: Text = "",
  pub readonly decision: Decision = :open,
}
  claim if @decision is :confirmed(parts) { spell(parts, @spelling) }

pub Word is Json

pub fn Word.new(before: Str, spelling: Str, after: Str) -> Word { Word { before, spelling, after } }

pub fn Word.written(self) -> Text { "{@before}{@spelling}{@after}" }

pub fn Word.is_confirmed(self) -> Bool { @decision is :confirmed(_) }

// `reject` turns down a word's analyses, or bars the word if there are none.
pub fn Word.is_rejected(self) -> Bool { @decision is :barred | :turned_down(_) }

// A word uses no entries until it's confirmed.
pub fn Word.entries(self) -> List<Entry> {
  if @decision is :confirmed(parts) { entries_of(parts) } else { [] }
}

pub fn Word.takes_suggestions(self) -> Bool { @decision is :open | :turned_down(_) }

pub fn Word.has_turned_down(self, entries: List<Entry>) -> Bool {
  @decision is :turned_down(analyses) and analyses.has(entries)
}

// Returns false, and changes nothing, if the entries don't make up the word.
pub fn Word.confirm(edit self, entries: [Entry]) -> Bool {
  claim @spelling == old @spelling
  claim if result { @is_confirmed() } else { self == old self }

  @decision = :confirmed(cut(@spelling, entries) else return false)
  true
}

pub fn Word.accept(edit self, take parts: List<Part>) {
  proved require joined(parts) == @spelling.bytes

  @decision = :confirmed(parts)
}

// Takes over the decision about a word with exactly the same spelling, or else returns false.
pub fn Word.inherit(edit self, earlier: Word) -> Bool {
  if earlier.spelling != @spelling { return false }
  @decision = earlier.decision
  true
}

pub fn Word.reject(edit self, analyses: [List<Entry>]) {
  claim @decision is :barred | :turned_down(_)

  // Just these are turned down, on top of any that were before.
  claim if (old self).takes_suggestions() {
    every entries: List<Entry> {
      @has_turned_down(entries) == (analyses.has(entries) or (old self).has_turned_down(entries))
    }
  }

  if @decision is :barred { return }
  var all: List<List<Entry>> = if @decision is :turned_down(earlier) { earlier } else { [] }
  all.append(analyses.filter(entries => not @has_turned_down(entries)))
  @decision = if all.is_empty() { :barred } else { :turned_down(all) }
}

pub fn Word.withdraw(edit self) { @decision = :open }

test "a word is only confirmed with parts that make it up" {
  var word = Word("“", "Wok", ",")
  expect not word.confirm([Entry { form: "wo", gloss: "work" }]) and not word.is_confirmed()
  expect word.confirm([Entry { form: "wok", gloss: "work" }])
  expect word.decision == :confirmed([Part { spelling: "Wok", gloss: "work" }])
}

test "a saved word whose parts don't join up isn't read" {
  saved = `{"spelling":"wok","decision":{"confirmed":[{"spelling":"wok","gloss":"work"}]}}`
  expect json.decode<Word>(saved).is_confirmed()
  expect json.decode<Word>(saved.replace_first("wok", "wokim")) fails _
}
