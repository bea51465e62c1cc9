// Runs generated sessions, and after each step compares every word with the model.
import ./analysis { Part, parse_entry }
import ./dictionary
import ./excerpts { Excerpts }
import ./model { Analysis }
import ./suggestions { Reading, Suggestions }
import ./transcript { parse_lines }

// Three texts of one line each. The last is private.
const text_names: List<Text> = ["one", "two", "rite"]

const spellings: List<Text> = [
  "a", "Ab", "ba", "ab", "bab", "b", "AB", "aab", "abb", "abab", "bb", "ab",
]

const words_per_text = 4

type Slot = Int where 0 <= it < 12

table Label | gloss: Str {
  eat       | "eat"
  see       | "see"
  past      | "PST"
  plural    | "PL"
}

// For each letter, its gloss if it begins a part. The first letter always does.
type Cuts = (Label, [Label?; 3])

type Step =
  | confirm(Slot, Cuts, may_replace: Bool)
  | accept(Slot)
  | reject(Slot)
  | withdraw(Slot)
  | divide(Label, Label, Label)
  | correct(Label, Label)

type Cell { confirmed: Analysis? = none, is_rejected: Bool = false }

fn new_notebook() -> Notebook {
  var notebook = Notebook()
  for at, name in text_names {
    is_private = name == "rite"
    words = spellings[at * words_per_text..][..words_per_text].join(" ")
    lines = parse_lines(if is_private { "{words} secret\n> secret" } else { words })
    notebook.add(Transcript { name, is_private, lines })
  }

  notebook
}

fn place_of(slot: Slot) -> Place {
  Place { text: text_names[slot / words_per_text], line: 1, word: slot % words_per_text + 1 }
}

fn analysis_of(slot: Slot, cuts: Cuts) -> Analysis {
  form = spellings[slot].lower_ascii()
  var analysis: Analysis = [(form[..1], cuts.0.gloss)]
  for at in 1..form.size {
    if cuts.1[at - 1] is some(label) { analysis.push(("", label.gloss)) }
    analysis[analysis.size - 1].0.add(form[at..at + 1])
  }

  analysis
}

fn to_entries(analysis: Analysis) -> List<Entry> {
  analysis.map(morph => parse_entry("{morph.0}={morph.1}"))
}

fn to_analysis(parts: [Part]) -> Analysis {
  parts.map(part => (part.spelling.lower_ascii(), part.gloss))
}

fn readings(notebook: Notebook) -> List<Reading> {
  suggestions = Suggestions.of(notebook.texts)
  notebook.texts.flat_map(
    text => text.lines[0].words[..words_per_text].map(word => suggestions.reading(word))
  )
}

fn shown(reading: Reading) -> List<Part> {
  match reading {
    :confirmed(parts) | :suggested(parts, _) => parts
    :unknown => []
  }
}

fn revise_both(
  edit notebook: Notebook,
  edit cells: List<Cell>,
  from: model.Morph,
  to: Analysis,
) -> Text {
  for edit cell in cells {
    if cell.confirmed is some(analysis) {
      cell.confirmed = analysis.flat_map(morph => if morph == from { copy to } else { [morph] })
    }
  }

  (entry, parts) = (to_entries([from])[0], to_entries(to))
  revise(
    edit notebook,
    if to.size == 1 {
      Revision.correct(entry, parts[0].gloss)
    } else {
      Revision.divide(entry, parts)
    },
    [],
  )
}

// Takes the step in the model, and then in the notebook, which may refuse it.
fn take_step(edit notebook: Notebook, edit cells: List<Cell>, step: Step) -> Text {
  match step {
    :confirm(slot, cuts, may_replace) => {
      analysis = analysis_of(slot, cuts)
      if may_replace or cells[slot].confirmed is none { cells[slot] = Cell { confirmed: analysis } }
      confirm(edit notebook, place_of(slot), to_entries(analysis), may_replace)
    }
    :accept(slot) => {
      for other, reading in readings(notebook) {
        if other / words_per_text == slot / words_per_text and reading is :suggested(parts, _) {
          cells[other].confirmed = to_analysis(parts)
        }
      }

      accept(edit notebook, [Place { text: place_of(slot).text }])
    }
    :reject(slot) => {
      if cells[slot].confirmed is none { cells[slot].is_rejected = true }
      _ = reject(edit notebook, place_of(slot))
      "{place_of(slot).text}: 1 word changed"  // The reply names the only word that it affects.
    }
    :withdraw(slot) => {
      cells[slot] = Cell {}
      withdraw(edit notebook, [place_of(slot)])
    }
    :divide(whole, a, b) =>
      revise_both(edit notebook, edit cells, ("ab", whole.gloss), [("a", a.gloss), ("b", b.gloss)])
    :correct(from, to) =>
      revise_both(edit notebook, edit cells, ("b", from.gloss), [("b", to.gloss)])
  }
}

fn check_readings(now: [Reading], cells: [Cell]) {
  confirmed = cells
    .filter_map(cell => cell.confirmed)
    .map(analysis => (analysis.map(morph => morph.0).join(""), analysis))
  for slot, cell in cells {
    form = spellings[slot].lower_ascii()
    candidates = model.candidates(confirmed, form)
    match now[slot] {
      :confirmed(parts) => expect cell.confirmed == to_analysis(parts)
      :unknown => expect cell.confirmed is none and (cell.is_rejected or candidates.is_empty())
      :suggested(parts, has_rivals) => {
        expect cell == Cell {} and candidates.has(to_analysis(parts))
        expect has_rivals == (candidates.size > 1)
        best = model.rank(confirmed, form, to_analysis(parts))
        expect candidates.all(other => best <= model.rank(confirmed, form, other))
      }
    }

    if now[slot] is not :unknown {
      expect shown(now[slot]).map(part => part.spelling).join("") == spellings[slot]
    }
  }
}

fn check_report(report: Str, was: [Reading], now: [Reading]) {
  for at, name in text_names {
    var changed = 0, new_count = 0
    for slot in at * words_per_text..(at + 1) * words_per_text {
      if was[slot] is :unknown and now[slot] is :suggested(_, _) { new_count += 1 }
      if was[slot] is not :unknown and shown(was[slot]) != shown(now[slot]) { changed += 1 }
    }

    plain = report.replace(" (private)", "")
    expect changed == 0 or plain.contains("{name}: {changed.with_noun("word", "words")} changed")
    expect new_count == 0 or plain.contains("{new_count} in {name}")
  }
}

// All that can be printed without naming the private text.
fn public_listings(notebook: Notebook) -> Text {
  excerpts = Excerpts.select(notebook, none)
  suggestions = Suggestions.of(notebook.texts)
  var printed = listings.unknown(excerpts, suggestions, none) + dictionary.list(excerpts)
  for slot in 0..2 * words_per_text { printed.add(dictionary.why(notebook, place_of(slot))) }
  for label in Label.all {
    layout = Layout { width: 80, has_numbers: false }
    printed.add(dictionary.examples(excerpts, suggestions, parse_entry("ab={label.gloss}"), layout))
  }

  printed
}

test "a session agrees with the model, and reports every text that it affects" (steps: List<Step>) {
  var notebook = new_notebook(), cells = List.filled(spellings.size, Cell {})
  for step in steps {
    was = readings(notebook)
    report = take_step(edit notebook, edit cells, step) catch _ { "" }
    now = readings(notebook)
    check_readings(now, cells)
    check_report(report, was, now)
  }

  printed = public_listings(notebook)
  expect not printed.contains("secret") and not printed.contains("rite")
}
