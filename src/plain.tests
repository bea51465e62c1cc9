// A plain model of what each command does to the notebook, written from README.md and NOTES.md. It
// calls none of the program.
import ./model { Analysis, Example, form_of, spells }

// The numbers count from 1, as they're typed.
pub data Place { text: Text, line: Int? = none, word: Int? = none }

pub type Decision = open | turned_down(List<Analysis>) | barred | confirmed(Analysis)

// `listed` has the analyses that `why` lists. The model allows any order among those that tie, so
// it's told which the program chose.
pub data Word {
  text: Text,
  line: Int,
  number: Int,
  spelling: Text,
  added_to: Text,  // The text that its line was first in, before any merge.
  decision: Decision = :open,
  listed: List<Analysis> = [],
}

// Each text's name and whether it's private, and all their words in order.
pub data Book { texts: List<(Text, Bool)> = [], words: List<Word> = [] }

pub type SheetLine =
  | heading(Place, spellings: List<Text>)
  | answer(line: Int, number: Int, Analysis)
  | marked(line: Int, number: Int, mark: Text, Analysis)
  | skipped(Text)
  | stray(Text)

pub type Request =
  | add(name: Text, is_private: Bool, lines: List<Text>)
  | confirm(Place, Analysis, may_replace: Bool)
  | accept(List<Place>)
  | fill(name: Text, List<SheetLine>)
  | reject(Place)
  | withdraw(List<Place>)
  | revise(from: Analysis, to: Analysis, at: List<Place>)
  | retype(Place, spellings: List<Text>)
  | merge(name: Text, part: Text)
  | remove(name: Text, is_forced: Bool)
  | mark(name: Text, is_private: Bool)

pub data Refused { message: Text }

fn refused(take message: Text) -> Refused { Refused { message } }

pub fn notation(analysis: Analysis) -> Text {
  analysis.map(morph => "{morph.0}={morph.1}").join(" ")
}

pub fn Word.analysis(self) -> Analysis? {
  if @decision is :confirmed(analysis) { analysis } else { none }
}

pub fn Word.turned_down(self) -> List<Analysis> {
  if @decision is :turned_down(analyses) { analyses } else { [] }
}

pub fn Word.offered(self) -> List<Analysis> {
  if @decision is :barred | :confirmed(_) { return [] }
  @listed.filter(analysis => not @turned_down().has(analysis))
}

pub fn Word.suggestion(self) -> Analysis? { @offered().first() }

pub fn Word.has_rivals(self) -> Bool { @offered().size > 1 }

fn Word.is_in(self, places: [Place]) -> Bool {
  places.any(place => {
    place.text == @text
      and (place.line else @line) == @line
      and (place.word else @number) == @number
  })
}

pub fn Word.place(self) -> Place { Place { text: @text, line: @line, word: @number } }

// Each word once, in the order that the places give.
pub fn Book.words_in(self, places: [Place]) -> List<Word> {
  Set.of(places.flat_map(place => @words.filter(word => word.is_in([place])))).keys()
}

pub fn Book.examples(self) -> List<Example> {
  @words.filter_map(word => (form_of(word.spelling), try word.analysis()))
}

fn Book.position(self, place: Place) -> Size {
  @words.find_where(word => word.is_in([place])) else panic("sessions only name words that exist")
}

pub fn Book.word(self, place: Place) -> Word { @words[@position(place)] }

// Sessions leave no line blank.
pub fn Book.line_count(self, name: Str) -> Int {
  @words.count(word => word.text == name and word.number == 1)
}

// Returns the notebook after the request, or fails if that has to be refused.
pub fn Book.after(self, request: Request) -> Book {
  var book = copy self
  match request {
    :add(name, is_private, lines) => book.add(name, is_private, lines)
    :confirm(place, analysis, may_replace) => book.confirm(place, analysis, may_replace)
    :accept(places) => book.accept(places)
    :fill(name, sheet) => book.fill(name, sheet)
    :reject(place) => book.reject(place)
    :withdraw(places) => book.withdraw(places)
    :revise(from, to, at) => book.revise(from, to, at)
    :retype(place, spellings) => book.retype(place, spellings)
    :merge(name, part) => book.merge(name, part)
    :remove(name, is_forced) => book.remove(name, is_forced)
    :mark(name, is_private) => for edit text in book.texts {
      if text.0 == name { text.1 = is_private }
    }
  }

  book
}

fn Book.add(edit self, name: Text, is_private: Bool, lines: [Text]) {
  if @texts.any(text => text.0 == name) { fail refused("there's already a text called {name}") }
  @texts.push((name, is_private))
  for at, line in lines {
    for index, spelling in line.words().list() {
      @words.push(Word { text: name, line: at + 1, number: index + 1, spelling, added_to: name })
    }
  }
}

fn Book.confirm(edit self, place: Place, analysis: Analysis, may_replace: Bool) {
  edit word = @words[@position(place)]
  if word.decision is :confirmed(_) and not may_replace {
    fail refused("{word.spelling} is already confirmed there. To change it, add --replace")
  }

  if not spells(analysis, form_of(word.spelling)) {
    fail refused("the parts {notation(analysis)} don't join up to spell {word.spelling}")
  }

  word.decision = :confirmed(analysis)
}

fn Book.accept(edit self, places: [Place]) {
  if not @words.any(word => word.is_in(places) and word.suggestion() is not none) {
    fail refused("there's no suggestion there to accept")
  }

  for edit word in @words {
    if word.is_in(places) and word.suggestion() is some(analysis) {
      word.decision = :confirmed(analysis)
    }
  }
}

fn Book.fill(edit self, name: Text, sheet: [SheetLine]) {
  if not @texts.any(text => text.0 == name) { fail refused("there's no text called {name}") }
  var faults = List<Text>()
  for at, line in sheet {
    for reason in @faults(name, sheet[..at], line) { faults.push("sheet line {at + 1}: {reason}") }
  }

  if not faults.is_empty() { fail refused(faults.join("\ngloss: ")) }
  for row in sheet {
    if row is :answer(line, word, analysis) {
      @words[@position(Place { text: name, line, word })].decision = :confirmed(analysis)
    }
  }
}

fn Book.faults(self, name: Text, above: [SheetLine], row: SheetLine) -> List<Text> {
  if row is :stray(_) { return ["this is neither a heading nor a row"] }
  if row is :heading(place, _) and place.text != name {
    return ["this heading names a text other than {name}"]
  }

  :answer(line, number, analysis) = row else return []
  if @heading_fault(name, line, above) is some(reason) { return [reason] }
  word = @word(Place { text: name, line, word: number })
  var reasons = List<Text>()
  if word.analysis() is some(standing) and standing != analysis {
    advice = "To change it, use confirm --replace"
    reasons.push("{word.spelling} is already confirmed as {notation(standing)}. {advice}")
  } else if not spells(analysis, form_of(word.spelling)) {
    reasons.push("the parts {notation(analysis)} don't join up to spell {word.spelling}")
  }

  for at, earlier in above {
    :answer(l, n, other) = earlier else continue
    if (l, n) == (line, number)
        and other != analysis
        and @heading_fault(name, l, above[..at]) is none {
      return reasons + ["{line}.{number} was answered above as {notation(other)}"]
    }
  }

  reasons
}

fn Book.heading_fault(self, name: Text, line: Int, above: [SheetLine]) -> Text? {
  own = Place { text: name, line }
  if above.last_where(row => row is :heading(_, _)) is some(:heading(place, spellings))
      and place == own {
    if line > @line_count(name) { return "{name} has only {@line_count(name)} lines" }
    forms = @words_in([own]).map(word => form_of(word.spelling))
    if spellings.map(spelling => form_of(spelling)) == forms { return none }
    return "{name}:{line} no longer has the words in its heading"
  }

  "this answer isn't under the heading of {name}:{line}"
}

fn Book.reject(edit self, place: Place) {
  edit word = @words[@position(place)]
  if word.decision is :confirmed(_) {
    fail refused("{word.spelling} is confirmed there. Withdraw that first")
  }

  if word.decision is :barred { return }
  analyses = word.turned_down() + word.listed
  word.decision = if analyses.is_empty() { :barred } else { :turned_down(analyses) }
}

fn Book.withdraw(edit self, places: [Place]) {
  if places.first_where(place => place.line is none) is some(whole) {
    fail refused("name the lines or words to withdraw, as in {whole.text}:1")
  }

  for edit word in @words {
    if word.is_in(places) { word.decision = :open }
  }
}

// The words that a revision is to change.
pub fn Book.using(self, entries: Analysis, at: [Place]) -> List<Word> {
  (if at.is_empty() { copy @words } else { @words_in(at) }).filter(word => word.uses(entries))
}

fn Book.revise(edit self, from: Analysis, to: Analysis, at: [Place]) {
  words = @using(from, at)
  if words.is_empty() {
    fail refused(
      "no confirmed word{if at.is_empty() { "" } else { " there" }} has {notation(from)}"
    )
  }

  for word in words {
    analysis = replaced(word.analysis() else continue, from, to)
    if not spells(analysis, form_of(word.spelling)) {
      fail refused("the new parts don't spell the word at {word.text}:{word.line}.{word.number}")
    }

    @words[@position(word.place())].decision = :confirmed(analysis)
  }
}

fn Word.uses(self, entries: Analysis) -> Bool {
  @analysis() is some(analysis) and replaced(analysis, entries, []) != analysis
}

fn replaced(analysis: Analysis, from: Analysis, to: Analysis) -> Analysis {
  if analysis.is_empty() { return [] }
  if analysis.first_items(from.size) == from {
    return to + replaced(analysis[from.size..], from, to)
  }

  [analysis[0]] + replaced(analysis[1..], from, to)
}

fn Book.retype(edit self, place: Place, spellings: [Text]) {
  var lost = @words_in([place]), front = List<Word>(), back = List<Word>()
  start = @position(place)
  end = start + lost.size
  var typed = spellings.map(spelling => Word { ..lost[0], spelling, decision: :open, listed: [] })
  while not typed.is_empty() and lost.first()?.spelling == typed[0].spelling {
    front.push(lost.remove(0))
    _ = typed.remove(0)
  }

  while not typed.is_empty() and lost.last()?.spelling == typed[typed.size - 1].spelling {
    back.insert(0, lost.remove(lost.size - 1))
    _ = typed.pop()
  }

  if lost.first_where(word => word.decision is :confirmed(_)) is some(word) {
    fail refused("word {word.number} is confirmed. Withdraw it first, or retype one spot at a time")
  }

  for word in lost {
    if word.decision is not :open
        and typed.any(other => form_of(other.spelling) == form_of(word.spelling)) {
      fail refused(
        "word {word.number} is rejected. Withdraw it first, or retype one spot at a time"
      )
    }
  }

  var line = front + typed + back
  for at, edit word in line { word.number = at + 1 }
  @words = @words[..start] + line + @words[end..]
}

fn Book.merge(edit self, name: Text, part: Text) {
  for wanted in [name, part] {
    if not @texts.any(text => text.0 == wanted) { fail refused("there's no text called {wanted}") }
  }

  if name == part { fail refused("{name} can't be merged into itself") }
  if @texts.has((part, true)) and @texts.has((name, false)) {
    fail refused("{part} is private, and {name} isn't. Mark {name} private first, or {part} public")
  }

  moved = @words_in([Place { text: part }])
    .map(word => Word { ..word, text: name, line: @line_count(name) + word.line })
  all = @words + moved
  @texts.retain(text => text.0 != part)
  @words = @texts.flat_map(text => all.filter(word => word.text == text.0))
}

fn Book.remove(edit self, name: Text, is_forced: Bool) {
  if not is_forced and @words.any(word => word.text == name and word.decision is :confirmed(_)) {
    fail refused("{name} has confirmed words. To lose them with it, add --force")
  }

  @texts.retain(text => text.0 != name)
  @words.retain(word => word.text != name)
}
