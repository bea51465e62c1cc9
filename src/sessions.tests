// Types generated sessions into the real program, and compares each step with the plain models.
import json
import random { Rng }
import server/scenarios { CommandResult, read_file, run_command }
import ./analysis { Part }
import ./evidence { Evidence }
import ./model { Analysis, form_of }
import ./notebook { Notebook }
import ./plain { Book, Place, Refused, Request, SheetLine, Word, notation }
import ./replies { reply, squeezed }
import ./suggestions { Reading, Suggestions }

const steps_per_session = 60

// The words have so few letters that most can be cut into parts that others have. But each text
// also has a letter of its own, in some words and in its translations, which gives away any
// quotation.
table Story | own_letter: Str | lines: [Str; 2] {
  one       | "ŋ"             | ["a Ab ba b'a ŋb", "ab-a bá a-b ŋa-b ab a\u{ad}b"]
  two       | "ɨ"             | ["ab BÁ b ɨb abab", "AB b’a a-b aɨ abb a-\u{200b}b"]
  rite      | "ʔ"             | ["bab ab ʔb a-b Ba\u{301}", "aab ʔa-b ʔab ba ab-a ba\u{2060}\u{301}"]
}

fn story(name: Str) -> Story { Story.from_name(name) else panic("every text is a story") }

const glosses: List<Text> = ["eat", "see", "PST", "PL"]

// Drawing requests

fn one_of<T: Copy>(edit rng: Rng, options: [T]) -> T { options[rng.below(options.size)] }

fn is_rare(edit rng: Rng) -> Bool { rng.below(6) == 0 }

// Rejected words are few, so they're drawn more than their share.
fn draw_word(edit rng: Rng, book: Book) -> Word {
  rejected = book.words.filter(word => word.decision is :turned_down(_) | :barred)
  if not rejected.is_empty() and is_rare(edit rng) { return one_of(edit rng, rejected) }
  one_of(edit rng, book.words)
}

// One or two places, each of them a word, a line or a text.
fn draw_places(edit rng: Rng, words: [Word]) -> List<Place> {
  List.filled_by(1 + rng.below(2), _ => {
    place = one_of(edit rng, words).place()
    one_of(edit rng, [place, place, Place { ..place, word: none }, Place { text: place.text }])
  })
}

// Cuts a form anywhere but just before a hyphen, and glosses each part.
fn draw_analysis(edit rng: Rng, form: Str) -> Analysis {
  var pieces = List<Text>()
  for letter in form.chars {
    if pieces.is_empty() or (letter != '-' and rng.below(2) == 0) { pieces.push("") }
    pieces[pieces.size - 1].push_char(letter)
  }

  pieces.map(piece => (copy piece.trim_suffix("-"), one_of(edit rng, glosses)))
}

// Corrects or divides an entry, or joins two. They're nearly always in use, but maybe not there.
fn draw_revision(edit rng: Rng, book: Book) -> Request {
  analysis = one_of(edit rng, book.examples().map(example => example.1) + [[("ab", "eat")]])
  at = if rng.below(2) == 0 { [] } else { draw_places(edit rng, book.words) }
  start = rng.below(analysis.size)
  entry = analysis[start]
  if analysis.get(start + 1) is some(next) and rng.below(2) == 0 {
    form = "{entry.0}{if is_rare(edit rng) { "-" } else { "" }}{next.0}"
    return :revise([entry, next], [(form, one_of(edit rng, glosses))], at)
  }

  :revise([entry], draw_analysis(edit rng, entry.0), at)
}

// Drops, adds or changes a word or two in the word's line, and sometimes shuffles it.
fn draw_retyping(edit rng: Rng, book: Book, word: Word) -> Request {
  line = Place { text: word.text, line: word.line }
  var spellings = book.words_in([line]).map(each => each.spelling)
  for _ in 0..1 + rng.below(2) {
    if spellings.size > 1 and rng.below(2) == 0 { _ = spellings.remove(rng.below(spellings.size)) }
    if rng.below(2) == 0 {
      spellings.insert(
        rng.below(spellings.size + 1),
        one_of(edit rng, ["ab", "Ab", "b", "a-b", "a\u{feff}b"]),
      )
    }
  }

  if rng.below(3) == 0 { rng.shuffle(edit spellings) }
  :retype(line, spellings)
}

// A marked row may have a suggestion, an analysis that the word has turned down, or any other.
fn draw_unanswered(edit rng: Rng, word: Word) -> SheetLine {
  form = form_of(word.spelling)
  if rng.below(3) == 0 { return :skipped("{word.line}.{word.number} {form}=") }
  analysis = one_of(edit rng, word.listed + [draw_analysis(edit rng, form)])
  :marked(word.line, word.number, one_of(edit rng, ["?", "??"]), analysis)
}

// A line's heading, and rows for a few of its words. Their answers are all sound.
fn draw_block(edit rng: Rng, book: Book, line: Place) -> List<SheetLine> {
  var words = book.words_in([line])
  var block: List<SheetLine> = [:heading(line, words.map(word => word.spelling))]
  rng.shuffle(edit words)
  for word in words.first_items(rng.below(3)) {
    form = form_of(word.spelling)
    block.push(draw_unanswered(edit rng, word))
    analysis = word.analysis() else one_of(edit rng, word.listed + [draw_analysis(edit rng, form)])
    for _ in 0..rng.below(3) { block.push(:answer(word.line, word.number, analysis)) }
  }

  block
}

// About half the sheets have slips in them.
fn draw_sheet(edit rng: Rng, book: Book, name: Text) -> List<SheetLine> {
  last = book.line_count(name)
  var sheet = one_of(edit rng, [[1, last], [last, 1]])
    .flat_map(line => draw_block(edit rng, book, Place { text: name, line }))
  for _ in 0..one_of(edit rng, [0, 0, 1, 3]) {
    at = rng.below(sheet.size)
    word = one_of(edit rng, book.words)
    if sheet[at] is :answer(line, number, _) {
      own = book.words_in([Place { text: name, line, word: number }])
      spelling = one_of(edit rng, own + [word]).spelling
      sheet.insert(at, :answer(line, number, draw_analysis(edit rng, form_of(spelling))))
    } else if rng.below(3) == 0 {
      sheet[at] = :stray(word.spelling)
    } else {
      sheet =
        sheet[..at] + draw_block(edit rng, book, Place { ..word.place(), word: none }) + sheet[at..]
    }
  }

  sheet
}

fn draw_request(edit rng: Rng, book: Book) -> Request {
  // The more texts are missing, the likelier one is to be added.
  if book.texts.size <= rng.below(Story.all.size) or rng.below(40) == 0 {
    return add_request(one_of(edit rng, Story.all), rng.below(2) == 0)
  }

  word = draw_word(edit rng, book)
  match rng.below(33) {
    0..=9 => {
      spelling = if is_rare(edit rng) { "ba" } else { word.spelling }
      :confirm(word.place(), draw_analysis(edit rng, form_of(spelling)), not is_rare(edit rng))
    }
    10..=12 => :accept(draw_places(edit rng, book.words))
    13 | 14 => :reject(word.place())
    15..=17 => :withdraw(draw_places(edit rng, book.words))
    18..=23 => draw_revision(edit rng, book)
    24..=26 => draw_retyping(edit rng, book, word)
    27 => :remove(word.text, rng.below(2) == 0)
    28 | 29 => :mark(word.text, rng.below(2) == 0)
    else => {
      suggested = book.words.filter(other => other.suggestion() is not none)
      :reject(one_of(edit rng, suggested + [word]).place())
    }
  }
}

fn add_request(text: Story, is_private: Bool) -> Request {
  :add(text.name, is_private, text.lines.map(line => copy line))
}

// Typing them

fn typed(place: Place) -> Text {
  line = place.line else return place.text
  "{place.text}:{line}{if place.word is some(word) { ".{word}" } else { "" }}"
}

fn all_typed(places: [Place]) -> Text { places.map(place => typed(place)).join(" ") }

fn quoted(analysis: Analysis) -> Text { notation(analysis).replace("'", `\'`) }

fn flag(name: Str, is_set: Bool) -> Str {
  if is_set { name } else { "" }
}

fn command_line(request: Request) -> Text {
  match request {
    :add(name, is_private, _) => "add {name} - {flag("--private", is_private)}"
    :confirm(place, analysis, may_replace) =>
      "confirm {typed(place)} {quoted(analysis)} {flag("--replace", may_replace)}"
    :accept(places) => "accept {all_typed(places)}"
    :fill(name, _) => "fill {name} -"
    :reject(place) => "reject {typed(place)}"
    :withdraw(places) => "withdraw {all_typed(places)}"
    :revise(from, to, at) =>
      revision_line(from, to) + at.map(place => " --at {typed(place)}").join("")
    :retype(place, spellings) => "retype {typed(place)} --words \"{spellings.join(" ")}\""
    :merge(name, part) => "merge {name} {part}"
    :remove(name, is_forced) => "remove {name} {flag("--force", is_forced)}"
    :mark(name, is_private) => "{if is_private { "private" } else { "public" }} {name}"
  }
}

fn revision_line(from: Analysis, to: Analysis) -> Text {
  if from.size > 1 { return "join {quoted(to)} {quoted(from)}" }
  if to.size > 1 { return "divide {quoted(from)} {quoted(to)}" }
  "correct {quoted(from)} {to[0].1}"
}

fn typed_line(line: SheetLine) -> Text {
  match line {
    :heading(place, spellings) => "{typed(place)} “{spellings.join(", ").upper_ascii()}!”\n"
    :answer(number, word, analysis) => " {number}.{word}\t{notation(analysis)} \r\n"
    :marked(number, word, mark, analysis) => "{number}.{word} {mark} {notation(analysis)}\n"
    :skipped(text) | :stray(text) => "{text}\n"
  }
}

// Runs a command, and checks that it quotes no private text that its command line doesn't name.
// A refusal may repeat the `answers` that were typed for the text that it does name.
fn run(book: Book, line: Str, input: Str = "", answers: [Text] = []) -> CommandResult {
  result = run_command(line, input: input)
  named = line.words().map(word => word.cut(':').0)
  for source in Story.all {
    // A story that was merged may have been added again, so its lines can be in several texts.
    holders = book.words.filter(word => word.added_to == source.name).map(word => word.text)
    is_secret = holders.all(name => book.texts.has((name, true)) and not named.has(name))
    letter = source.own_letter
    if not holders.is_empty() and is_secret and not line.contains(letter) {
      expect not result.stdout.contains(letter)
      expect result.stderr.words().all(word => not word.contains(letter) or answers.has(word))
    }
  }

  result
}

fn send(book: Book, request: Request, options: Str = "") -> CommandResult {
  var input = "", answers = List<Text>()
  if request is :add(name, _, lines) {
    for line in lines { input.add("{line}\n> {story(name).own_letter}\n") }
  }

  if request is :fill(name, sheet) {
    var is_own_block = false
    for line in sheet {
      input.add(typed_line(line))
      if line is :heading(place, _) { is_own_block = place.text == name }
      if line is :answer(_, _, analysis) and is_own_block {
        answers.append(analysis.map(morph => notation([morph])))
      }
    }
  }

  run(book, "{command_line(request)} {options}", input, answers)
}

// Checking what they did

fn to_analysis(parts: [Part]) -> Analysis {
  parts.map(part => (copy form_of(part.spelling).trim_suffix("-"), part.gloss))
}

// The list has every analysis that the form was confirmed with, or else the best five that can be
// put together, and the best come first.
fn check_listed(word: Word, examples: [model.Example]) {
  form = form_of(word.spelling)
  candidates = model.candidates(examples, form)
  expect Set.of(word.listed).count(analysis => candidates.has(analysis)) == word.listed.size

  var ranks = candidates.map(analysis => model.rank(examples, form, analysis)).sorted()
  if not examples.any(example => example.0 == form) { ranks.truncate(5) }
  expect word.listed.map(analysis => model.rank(examples, form, analysis)) == ranks
}

fn check_reading(word: Word, reading: Reading) {
  match reading {
    :confirmed(parts) => expect word.analysis() == to_analysis(parts)
    :unknown => expect word.analysis() is none and word.suggestion() is none
    :suggested(parts, has_rivals) => {
      expect word.suggestion() == to_analysis(parts)
      expect word.has_rivals() == has_rivals
    }
  }

  if reading is :confirmed(parts) | :suggested(parts, _) {
    expect parts.map(part => part.spelling).join("") == word.spelling
  }
}

// Checks that the saved notebook is the model's, and tells the model what's listed for each word.
fn check_saved(edit book: Book) {
  saved = json.decode<Notebook>(read_file("glosses.json") else panic("a text has been added"))
  expect saved.texts.map(text => (copy text.name[..], text.is_private)) == book.texts
  expect saved.texts.sum(text => text.word_count()) == book.words.size

  evidence = Evidence.of(saved.texts)
  suggestions = Suggestions.of(saved.texts)
  examples = book.examples()
  for edit word in book.words {
    actual = saved.texts[saved.find_text(word.text)].lines[word.line - 1].words[word.number - 1]
    expect actual.spelling == word.spelling
    expect (actual.decision is :open) == (word.decision is :open)
    expect (actual.decision is :barred) == (word.decision is :barred)
    word.listed = evidence.candidates(form_of(word.spelling))
      .map(candidate => candidate.entries.map(entry => (entry.form, copy entry.gloss[..])))
    check_listed(word, examples)
    check_reading(word, suggestions.reading(actual))
  }
}

fn take_step(edit book: Book, request: Request) {
  saved = read_file("glosses.json")
  dry_run = send(book, request, "--dry-run")
  expect read_file("glosses.json") == saved

  result = send(book, request)
  was = copy book
  book = was.after(request) catch Refused { message } {
    expect result == CommandResult { exit_code: 1, stderr: "gloss: {message}\n" }
    expect read_file("glosses.json") == saved and dry_run == result
    return
  }

  expect result.exit_code == 0 and result.stderr == ""
  check_saved(edit book)
  if request is :reject(place) {
    // It leaves its word unknown, and doesn't so much as break a tie for any other.
    expect book.word(place).suggestion() is none
    for at, word in book.words { expect word.place() == place or word == was.words[at] }
  }

  expect dry_run.stdout == "{result.stdout}This was a dry run, so nothing was saved.\n"
  if request is :retype(line, _) {
    expect result == run(book, "show {typed(line)}")
  } else {
    expect squeezed(result.stdout) == reply(request, was, book)
  }
}

// The first two columns of a list, without its heading and its footnote.
fn listed(printed: Str) -> List<Text> {
  squeezed(printed)
    .filter(row => row.contains(":") and not row.starts_with("Left out"))
    .map(row => row.words().list()[..2].join(" "))
}

// Prints one of the listings, for one text or for all the public ones.
fn look(edit rng: Rng, book: Book) {
  if book.words.is_empty() { return }
  word = draw_word(edit rng, book)
  name: Text? = if is_rare(edit rng) { word.text } else { none }
  scope = if name is some(text) { "--text {text}" } else { "" }
  entry = one_of(edit rng, word.analysis() else [("b", "PL")])
  line = one_of(edit rng, [
    "unknown {scope}",
    "dictionary {scope}",
    "examples {quoted([entry])} {scope}",
    "why {typed(word.place())}",
    "show {word.text}",
    "texts",
  ])

  result = run(book, line)
  expect result.exit_code == 0 and result.stderr == ""
  if line.starts_with("unknown") { expect listed(result.stdout) == replies.unknown(book, name) }
  if line.starts_with("dictionary") { expect listed(result.stdout) == replies.entries(book, name) }
  if line.starts_with("why") {
    headings = result.stdout.lines().filter(row => not row.is_empty() and not row.starts_with(" "))
    expect headings.map(row => copy row) == replies.why(book, word)
  }

  for (other, is_private) in book.texts {
    if is_private and line != "texts" and not line.contains(other) {
      expect not result.stdout.contains(other)
    }
  }
}

// Prints a sheet, and reads it back untouched.
fn print_sheet(edit rng: Rng, book: Book) {
  place = draw_places(edit rng, book.words)[0]
  only_doubtful = rng.below(2) == 0
  sheet = replies.sheet(book, place, only_doubtful, name => copy story(name).own_letter)
  expect run(book, "sheet {typed(place)} {flag("--doubtful", only_doubtful)}")
    == CommandResult { exit_code: 0, stdout: sheet }

  saved = read_file("glosses.json")
  expect run(book, "fill {place.text} -", sheet)
    == CommandResult { exit_code: 0, stdout: "Nothing new to confirm.\n" }
  expect read_file("glosses.json") == saved
}

// Reads back a new sheet, and then any of the session's sheets, however old.
fn work_on_sheets(edit rng: Rng, edit book: Book, edit sheets: List<Request>) {
  if book.words.is_empty() { return }
  print_sheet(edit rng, book)
  name = one_of(edit rng, book.texts).0
  sheets.push(:fill(name, draw_sheet(edit rng, book, name)))
  take_step(edit book, sheets[sheets.size - 1])
  take_step(edit book, one_of(edit rng, sheets))
}

// Sheets leave fewer words open for the other commands, and merges fewer letters secret, so not
// every session has them.
pub fn play(seed: u64, has_sheets: Bool = false, has_merges: Bool = false) {
  var rng = random.new(seed), book = Book {}, sheets = List<Request>()
  for text in Story.all { take_step(edit book, add_request(text, text is :rite)) }
  for _ in 0..steps_per_session {
    take_step(edit book, draw_request(edit rng, book))
    if has_merges and rng.below(5) == 0 {
      names = Story.all.map(text => copy text.name)
      take_step(edit book, :merge(one_of(edit rng, names), one_of(edit rng, names)))
    }

    look(edit rng, book)
    if has_sheets and rng.below(3) == 0 { work_on_sheets(edit rng, edit book, edit sheets) }
  }
}
