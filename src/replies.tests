// What each command has to print, worked out from the plain notebook before and after it. It calls
// none of the program. Columns aren't lined up here, so compare with `squeezed` output.
import ./model { Analysis, Morph, form_of }
import ./plain { Book, Place, Request, SheetLine, Word, notation }

pub fn squeezed(printed: Str) -> List<Text> {
  printed.lines().map(line => line.words().list().join(" "))
}

fn counted(count: Int, noun: Str) -> Text { "{count} {noun}{if count == 1 { "" } else { "s" }}" }

fn numbers(words: [Word]) -> Text { words.map(word => "{word.line}.{word.number}").join(", ") }

fn title(name: Str, is_private: Bool) -> Text {
  if is_private { "{name} (private)" } else { name }
}

fn shown(word: Word) -> Analysis? { word.analysis() else word.suggestion() }

fn described(word: Word) -> Text {
  analysis = shown(word) else return "***"
  mark = if word.suggestion() is none { "" } else if word.has_rivals() { "??" } else { "?" }
  "{mark}{notation(analysis)}"
}

// Accepting or withdrawing an analysis isn't news in itself.
fn has_changed(earlier: Word, later: Word) -> Bool {
  if shown(earlier) is none { return false }
  if earlier.analysis() != later.analysis() { return shown(earlier) != shown(later) }
  described(earlier) != described(later)
}

// Each word of a text, as it was and as it is.
fn paired(was: Book, now: Book, name: Str) -> List<(Word, Word)> {
  earlier = was.words.filter(word => word.text == name)
  later = now.words.filter(word => word.text == name)
  List.filled_by(later.size, at => (earlier[at], later[at]))
}

fn changed_words(was: Book, now: Book, named: [Text]) -> List<Text> {
  var report = List<Text>()
  for (name, is_private) in now.texts {
    changes = paired(was, now, name).filter(((earlier, later)) => has_changed(earlier, later))
    if changes.is_empty() { continue }

    heading = "{title(name, is_private)}: {counted(changes.size, "word")} changed"
    if is_private and not named.has(name) {
      lines = Set.of(changes.map(change => "{change.1.line}")).keys()
      report.push("{heading}, in line{if lines.size == 1 { "" } else { "s" }} {lines.join(", ")}")
      continue
    }

    report.push(heading)
    var rows = Map<Text, List<Word>>()
    for (earlier, later) in changes {
      rows.get_or_insert("{described(earlier)} → {described(later)}", []).push(later)
    }

    for row, words in rows { report.push("{row} at {numbers(words)}") }
  }

  report
}

fn new_suggestions(was: Book, now: Book) -> List<Text> {
  var counts = List<Text>()
  for (name, is_private) in now.texts {
    count = paired(was, now, name)
      .count(((earlier, later)) => shown(earlier) is none and later.suggestion() is not none)
    if count > 0 { counts.push("{count} in {title(name, is_private)}") }
  }

  if counts.is_empty() { [] } else { ["New suggestions: {counts.join(", ")}."] }
}

fn report(was: Book, now: Book, places: [Place]) -> List<Text> {
  changed_words(was, now, places.map(place => place.text)) + new_suggestions(was, now)
}

// Where the analysis that a word has just lost is still confirmed.
fn old_analysis(was: Book, now: Book, place: Place) -> List<Text> {
  replaced = was.word(place).analysis() else return []
  if now.word(place).analysis() == replaced { return [] }
  var lines = List<Text>()
  for (name, is_private) in now.texts {
    words = now.words.filter(word => word.text == name and word.analysis() == replaced)
    if words.is_empty() { continue }
    location = if is_private and name != place.text { "" } else { " at {numbers(words)}" }
    lines.push("{title(name, is_private)}: the old analysis is still confirmed{location}")
  }

  lines
}

fn confirmation(word: Word, analysis: Analysis) -> Text {
  "Confirmed {word.text}:{numbers([word])}: {notation(analysis)}"
}

fn filled(was: Book, now: Book, name: Text) -> List<Text> {
  var lines = List<Text>(), fresh = List<Morph>()
  known = was.examples().flat_map(example => example.1)
  for (earlier, later) in paired(was, now, name) {
    if earlier.analysis() is none and later.analysis() is some(analysis) {
      lines.push(confirmation(later, analysis))
      for morph in analysis {
        if not known.has(morph) and not fresh.has(morph) { fresh.push(morph) }
      }
    }
  }

  if lines.is_empty() { return ["Nothing new to confirm."] }
  if not fresh.is_empty() { lines.push("New entries: {notation(fresh)}") }
  lines + report(was, now, [Place { text: name }])
}

fn warnings(was: Book, now: Book, name: Text, rows: [SheetLine]) -> List<Text> {
  var lines = List<Text>()
  for at, row in rows {
    :marked(line, number, _, analysis) = row else continue
    word = was.words_in([Place { text: name, line, word: number }]).first() else continue
    if now.word(word.place()).analysis() is none and not word.offered().has(analysis) {
      reason = "it's still marked, but isn't a suggestion for {name}:{line}.{number}"
      lines.push("Skipped sheet line {at + 1}: {reason}.")
    }
  }

  lines
}

// The words move with what was listed for them before, so each is compared with its own old
// reading.
fn merged(was: Book, now: Book, name: Text, part: Text) -> List<Text> {
  ["Merged {part} into {name}, as lines {was.line_count(name) + 1} to {now.line_count(name)}."]
    + report(was.after(:merge(name, part)), now, [Place { text: name }])
}

// The request wasn't refused. Returns the lines that it prints.
pub fn reply(request: Request, was: Book, now: Book) -> List<Text> {
  match request {
    :add(name, is_private, lines) => {
      words = counted(now.words.size - was.words.size, "word")
      ["Added {title(name, is_private)}: {counted(lines.size, "line")}, {words}."]
    }
    :confirm(place, analysis, _) => [confirmation(now.word(place), analysis)]
      + report(was, now, [place])
      + old_analysis(was, now, place)
    :accept(places) => was.words_in(places)
        .filter_map(word => confirmation(word, try word.suggestion()))
      + report(was, now, places)
    :fill(name, rows) => filled(was, now, name) + warnings(was, now, name, rows)
    :reject(place) => {
      word = now.word(place)
      until = if word.decision is :barred {
        "you confirm it or withdraw this"
      } else {
        "another analysis fits it"
      }

      ["{word.text}:{numbers([word])} stays unknown until {until}."]
    }
    :withdraw(places) => {
      count = was.words_in(places).count(word => word.decision is not :open)
      ["Withdrew {counted(count, "decision")}."] + report(was, now, places)
    }
    :revise(from, to, at) => {
      words = counted(was.using(from, at).size, "confirmed word")
      ["Changed {notation(from)} to {notation(to)} in {words}."] + report(was, now, at)
    }
    :retype(_, _) => panic("it prints what `show` does")
    :merge(name, part) => merged(was, now, name, part)
    :remove(name, _) => ["Removed {name}."] + report(was, now, [])
    :mark(name, is_private) => ["{name} is {if is_private { "private" } else { "public" }}."]
  }
}

fn why_opening(word: Word) -> Text {
  if word.analysis() is some(analysis) { return "is confirmed here as {notation(analysis)}" }
  if word.suggestion() is some(analysis) { return "is suggested here as {notation(analysis)}" }
  if word.decision is :open { return "isn't made of known parts in a known order" }
  "is unknown here, since you rejected its suggestion"
}

// The first line of `why`, and the heading of each analysis.
pub fn why(book: Book, word: Word) -> List<Text> {
  ["{word.spelling} {why_opening(word)}."] + word.listed.map(analysis => {
    count = book.examples().count(example => example == (form_of(word.spelling), analysis))
    support = if count == 0 {
      "put together from parts of other words"
    } else {
      "confirmed {counted(count, "time")}"
    }

    ending = if word.turned_down().has(analysis) { ", rejected here" } else { "" }
    "{notation(analysis)}: {support}{ending}"
  })
}

fn sheet_rows(word: Word, only_doubtful: Bool) -> List<Text> {
  if shown(word) is none { return ["{numbers([word])} {form_of(word.spelling)}="] }
  if only_doubtful and not word.has_rivals() { return [] }
  mark = if word.has_rivals() { "??" } else { "?" }
  word.offered().map(analysis => "{numbers([word])} {mark} {notation(analysis)}")
}

// All that `sheet` prints, if a line's translation goes by the text that it was added to.
pub fn sheet(book: Book, place: Place, only_doubtful: Bool, translation: fn(Str) -> Text) -> Text {
  var blocks = List<Text>()
  for line, words in book.words_in([place]).group_by(word => word.line) {
    rows = words.flat_map(word => sheet_rows(word, only_doubtful))
    if rows.is_empty() { continue }
    written = book.words_in([Place { text: place.text, line }]).map(word => word.spelling).join(" ")
    blocks.push(
      "{place.text}:{line} {written}\n> {translation(words[0].added_to)}\n{rows.join("\n")}\n"
    )
  }

  if blocks.is_empty() { return "" }
  "{if book.texts.has((place.text, true)) { "# private\n" } else { "" }}{blocks.join("\n")}"
}

// The words of the text that's named, or else of every public one.
fn listed_words(book: Book, name: Text?) -> List<Word> {
  book.words.filter(
    word => word.text == name or (name is none and book.texts.has((word.text, false)))
  )
}

// The first two columns of `unknown`.
pub fn unknown(book: Book, name: Text?) -> List<Text> {
  forms =
    listed_words(book, name).filter(word => shown(word) is none).map(word => form_of(word.spelling))
  Set.of(forms)
    .keys()
    .map(form => (-forms.count(other => other == form), form))
    .sorted()
    .map(((negated, form)) => "{-negated} {form}")
}

// The first two columns of `dictionary`.
pub fn entries(book: Book, name: Text?) -> List<Text> {
  used = listed_words(book, name).flat_map(word => word.analysis() else [])
  Set.of(used)
    .keys()
    .sorted()
    .map(entry => "{notation([entry])} {used.count(other => other == entry)}")
}
