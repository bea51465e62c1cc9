// All that's saved: the texts, with the linguist's decision about each word.
import json { Json }
import ./analysis { Entry, entries_of, misspelling }
import ./evidence { Evidence }
import ./kept {
  changes_only_addresses, changes_only_word, is_in, keeps_confirmed, marks_only, merges_only,
  publishes_nothing, removes_only, retypes_only, revises_only,
}
import ./place { Address, Place }
import ./refusal { refusal }
import ./revision { Revision }
import ./spelling { form_of }
import ./suggestions { Suggestions }
import ./transcript { Transcript }
import ./word { Word }

pub type Notebook { pub readonly texts: List<Transcript> }
  // Naming a public text can never bring out a private one of the same name.
  // allow(slow-guard): a linguist has hundreds of texts, or at most a few thousand.
  claim every j in 0..@texts.size {
    every i in 0..j { @texts[i].name != @texts[j].name }
  }

pub Notebook is Json { is_saved = true }

pub fn Notebook.new() -> Notebook { Notebook { texts: [] } }

pub fn Notebook.find_text(self, name: Str) -> Size {
  @texts.find_where(text => text.name == name) else fail refusal("there's no text called {name}")
}

pub fn Notebook.add(edit self, take text: Transcript) {
  claim if succeeds { @texts == old @texts + [old text] } else { @texts == old @texts }

  if @texts.any(other => other.name == text.name) {
    fail refusal("there's already a text called {text.name}")
  }

  @texts.push(text)
}

pub fn Notebook.remove(edit self, name: Str) {
  claim if succeeds { removes_only(old @texts, @texts, name) } else { @texts == old @texts }

  _ = @texts.remove(@find_text(name))
}

pub fn Notebook.merge(edit self, name: Str, part: Str) {
  claim if succeeds { merges_only(old @texts, @texts, name, part) } else { @texts == old @texts }
  claim succeeds
    == (name != part and any text in old @texts {
      text.name == name and any other in old @texts {
        other.name == part and (text.is_private or not other.is_private)
      }
    })

  // No line is lost or repeated, and none comes into a public text but from a public one.
  claim @texts.sum(text => text.lines.size) == (old @texts).sum(text => text.lines.size)
  claim publishes_nothing(old @texts, @texts)

  to = @find_text(name)
  from = @find_text(part)
  if to == from { fail refusal("{name} can't be merged into itself") }
  if @texts[from].is_private and not @texts[to].is_private {
    fail refusal("{part} is private, and {name} isn't. Mark {name} private first, or {part} public")
  }

  lines = replace(edit @texts[from].lines, [])
  @texts[to].lines.append(lines)
  _ = @texts.remove(from)
}

pub fn Notebook.set_private(edit self, name: Str, is_private: Bool) {
  claim if succeeds { marks_only(old @texts, @texts, name, is_private) }

  at = @find_text(name)
  @texts[at].is_private = is_private
}

// Returns the indexes of a place's text and of its lines there. Fails if there's no such place.
pub fn Notebook.find_lines(self, place: Place) -> (Size, List<Size>) {
  at = @find_text(place.text)
  lines = @texts[at].lines
  number = place.line else return (at, List.filled_by(lines.size, index => index))
  line = lines.get(number - 1)
    else fail refusal("{place.text} has only {lines.size.with_noun("line", "lines")}")

  if place.word is some(word) and word > line.words.size {
    fail refusal("{place.text}:{number} has only {line.words.size.with_noun("word", "words")}")
  }

  (at, [number - 1])
}

pub fn Notebook.find_words(self, place: Place) -> List<Address> {
  claim if succeeds {
    every at in result { is_in(@texts, at, [place]) }
  }

  (text, lines) = @find_lines(place)
  var found = List<Address>()
  for line in lines {
    for word in 0..@texts[text].lines[line].words.size {
      if place.word is none or place.word == word + 1 { found.push(Address { text, line, word }) }
    }
  }

  found
}

pub fn Notebook.find_all_words(self, places: [Place]) -> List<Address> {
  claim if succeeds {
    every at in result { is_in(@texts, at, places) }
  }

  var found = List<Address>()
  for place in places { found.append(@find_words(place)) }

  found
}

pub fn Notebook.find_word(self, place: Place) -> Address {
  (some(line), some(word)) = (place.line, place.word)
    else fail refusal("name one word, as in {place.text}:{place.line else 1}.1")

  Address { text: @find_lines(place).0, line: line - 1, word: word - 1 }
}

pub fn Notebook.word(self, at: Address) -> read Word {
  @texts[at.text].lines[at.line].words[at.word]
}

// The entries that confirmed words use, even in private texts.
pub fn Notebook.entries(self) -> Set<Entry> {
  var used = Set<Entry>()
  for text in @texts {
    for line in text.lines {
      for word in line.words { used.extend(word.entries()) }
    }
  }

  used
}

pub fn Notebook.confirm(edit self, at: Address, entries: [Entry], may_replace: Bool) {
  claim changes_only_word(old @texts, @texts, at)
  claim may_replace or keeps_confirmed(old @texts, @texts)
  claim if succeeds { @word(at).is_confirmed() }

  edit word = @texts[at.text].lines[at.line].words[at.word]
  if word.is_confirmed() and not may_replace {
    fail refusal("{word.spelling} is already confirmed there. To change it, add --replace")
  }

  if not word.confirm(entries) { fail refusal(misspelling(word.spelling, entries)) }
}

// Confirms the words that have a suggestion, and returns their addresses. The suggestions are all
// made first, so none can be swayed by another that's accepted with it.
pub fn Notebook.accept(edit self, addresses: [Address]) -> List<Address> {
  claim keeps_confirmed(old @texts, @texts)
  claim changes_only_addresses(old @texts, @texts, addresses)

  suggestions = Suggestions.of(@texts)
  var accepted = List<Address>()
  for at in addresses {
    edit word = @texts[at.text].lines[at.line].words[at.word]
    if suggestions.reading(word) is :suggested(parts, _) {
      word.accept(parts)
      accepted.push(at)
    }
  }

  accepted
}

pub fn Notebook.reject(edit self, at: Address) {
  claim keeps_confirmed(old @texts, @texts)
  claim changes_only_word(old @texts, @texts, at)
  claim if succeeds { @word(at).decision is :barred | :turned_down(_) }
  claim if succeeds and (old self).word(at).takes_suggestions() {
    every candidate in Evidence.of(old @texts).candidates(form_of(@word(at).spelling)) {
      @word(at).decision is :turned_down(analyses) and analyses.has(candidate.entries)
    }
  }

  candidates = Evidence.of(@texts).candidates(form_of(@word(at).spelling))
  edit word = @texts[at.text].lines[at.line].words[at.word]
  if word.is_confirmed() {
    fail refusal("{word.spelling} is confirmed there. Withdraw that first")
  }

  word.reject(candidates.map(candidate => candidate.entries))
}

pub fn Notebook.withdraw(edit self, at: Address) {
  claim changes_only_word(old @texts, @texts, at)
  claim @word(at).decision is :open

  @texts[at.text].lines[at.line].words[at.word].withdraw()
}

// Returns true if the word is confirmed, and used the entries that are revised.
pub fn Notebook.revise(edit self, at: Address, revision: Revision) -> Bool {
  claim changes_only_word(old @texts, @texts, at)
  claim revises_only(old @texts, @texts, revision.from)

  edit word = @texts[at.text].lines[at.line].words[at.word]
  :confirmed(parts) = word.decision else return false
  entries = revision.apply(entries_of(parts)) else return false
  if word.confirm(entries) { return true }

  // The word may be in a private text, so the message doesn't quote it.
  fail refusal("the new parts don't spell the word at {@texts[at.text].name}:{at.numbers()}")
}

pub fn Notebook.retype(edit self, place: Place, utterance: Text?, translation: Text?) {
  claim retypes_only(old @texts, @texts, place)

  if place.line is none or place.word is not none {
    fail refusal("name one line, as in {place.text}:{place.line else 1}")
  }

  (text, lines) = @find_lines(place)
  edit line = @texts[text].lines[lines[0]]
  if utterance is some(typed) { line.retype(typed) }
  if translation is some(typed) { line.translation = typed }
}
