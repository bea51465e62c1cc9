// A plain model of what each command does to the notebook, written from README.md and NOTES.md. It
// calls none of the program.
import ./model { Analysis, Example, form_of, spells }

// The numbers count from 1, as they're typed.
pub data Place { text: Text, line: Int? = none, word: Int? = none }

pub type Decision = open | rejected | confirmed(Analysis)

// The model allows any of the suggestions that tie, so it's told which one the program made.
pub data Word {
  text: Text,
  line: Int,
  number: Int,
  spelling: Text,
  decision: Decision = :open,
  suggestion: Analysis? = none,
}

// Each text's name and whether it's private, and all their words in order.
pub data Book { texts: List<(Text, Bool)> = [], words: List<Word> = [] }

pub type Request =
  | add(name: Text, is_private: Bool, lines: List<Text>)
  | confirm(Place, Analysis, may_replace: Bool)
  | accept(List<Place>)
  | reject(Place)
  | withdraw(List<Place>)
  | revise(from: Analysis, to: Analysis)

pub data Refused { message: Text }

fn refused(take message: Text) -> Refused { Refused { message } }

pub fn notation(analysis: Analysis) -> Text {
  analysis.map(morph => "{morph.0}={morph.1}").join(" ")
}

pub fn Word.analysis(self) -> Analysis? {
  if @decision is :confirmed(analysis) { analysis } else { none }
}

pub fn Word.is_in(self, places: [Place]) -> Bool {
  places.any(place => {
    place.text == @text
      and (place.line else @line) == @line
      and (place.word else @number) == @number
  })
}

pub fn Book.examples(self) -> List<Example> {
  @words.filter_map(word => (form_of(word.spelling), try word.analysis()))
}

fn Book.position(self, place: Place) -> Size {
  @words.find_where(word => word.is_in([place])) else panic("sessions only name words that exist")
}

pub fn Book.word(self, place: Place) -> Word { @words[@position(place)] }

// Returns the notebook after the request, or fails if that has to be refused.
pub fn Book.after(self, request: Request) -> Book {
  var book = copy self
  match request {
    :add(name, is_private, lines) => book.add(name, is_private, lines)
    :confirm(place, analysis, may_replace) => book.confirm(place, analysis, may_replace)
    :accept(places) => book.accept(places)
    :reject(place) => book.reject(place)
    :withdraw(places) => book.withdraw(places)
    :revise(from, to) => book.revise(from, to)
  }

  book
}

fn Book.add(edit self, name: Text, is_private: Bool, lines: [Text]) {
  if @texts.any(text => text.0 == name) { fail refused("there's already a text called {name}") }
  @texts.push((name, is_private))
  for at, line in lines {
    for index, spelling in line.words().list() {
      @words.push(Word { text: name, line: at + 1, number: index + 1, spelling })
    }
  }
}

fn Book.confirm(edit self, place: Place, analysis: Analysis, may_replace: Bool) {
  edit word = @words[@position(place)]
  if word.decision is :confirmed(_) and not may_replace {
    fail refused("{word.spelling} is already confirmed there. To change it, add --replace")
  }

  if not spells(analysis, form_of(word.spelling)) {
    fail refused("the parts {notation(analysis)} don't join up to spell {word.spelling}")
  }

  word.decision = :confirmed(analysis)
}

fn Book.accept(edit self, places: [Place]) {
  if not @words.any(word => word.is_in(places) and word.suggestion is not none) {
    fail refused("there's no suggestion there to accept")
  }

  for edit word in @words {
    if word.is_in(places) and word.suggestion is some(analysis) {
      word.decision = :confirmed(analysis)
    }
  }
}

fn Book.reject(edit self, place: Place) {
  edit word = @words[@position(place)]
  if word.decision is :confirmed(_) {
    fail refused("{word.spelling} is confirmed there. Withdraw that first")
  }

  word.decision = :rejected
}

fn Book.withdraw(edit self, places: [Place]) {
  if places.first_where(place => place.line is none) is some(whole) {
    fail refused("name the lines or words to withdraw, as in {whole.text}:1")
  }

  for edit word in @words {
    if word.is_in(places) { word.decision = :open }
  }
}

fn Book.revise(edit self, from: Analysis, to: Analysis) {
  if not @words.any(word => word.uses(from)) {
    fail refused("no confirmed word has {notation(from)}")
  }

  for edit word in @words {
    if word.analysis() is some(analysis) {
      word.decision = :confirmed(replaced(analysis, from, to))
    }
  }
}

pub fn Word.uses(self, entries: Analysis) -> Bool {
  @analysis() is some(analysis) and replaced(analysis, entries, []) != analysis
}

fn replaced(analysis: Analysis, from: Analysis, to: Analysis) -> Analysis {
  if analysis.is_empty() { return [] }
  if analysis.first_items(from.size) == from {
    return to + replaced(analysis[from.size..], from, to)
  }

  [analysis[0]] + replaced(analysis[1..], from, to)
}
