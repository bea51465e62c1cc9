// Finds the answers on a filled-in worksheet, and checks them against the notebook.
import ./analysis { Entry, cut, entries_of, misspelling, notation, parse_entries }
import ./notebook { Notebook }
import ./place { Address, Place }
import ./refusal { refusal }
import ./sheet_line { SheetLine, forms_in }
import ./word { Word }

// `sheet_line` is the place in the file, counting from 1.
pub data Answer { sheet_line: Int, at: Address, entries: List<Entry> }
pub data Fault { sheet_line: Int, reason: Text }

pub data FaultySheet { faults: List<Fault> }

// The rows under one of the text's headings.
type Block { line: Int, is_outdated: Bool }

// Returns every answer, even those that are to be passed over, or else fails with every fault.
pub fn read_answers(notebook: Notebook, name: Str, sheet: Str) -> List<Answer> {
  (answers, misread) = find_answers(notebook, name, sheet.lines())
  refused = answers.filter_map(answer => Fault {
    sheet_line: answer.sheet_line,
    reason: try objection(notebook.word(answer.at), answer.entries),
  })

  faults = misread + refused + disagreements(answers)
  if not faults.is_empty() {
    fail FaultySheet { faults: faults.sorted_by(fault => fault.sheet_line) }
  }

  answers
}

fn find_answers(notebook: Notebook, name: Str, lines: [Str]) -> (List<Answer>, List<Fault>) {
  // Each line is split afresh, as its heading is, since an earlier release split words otherwise.
  forms = notebook.texts[notebook.find_text(name)].lines.map(line => forms_in(line.written()))
  var answers = List<Answer>(), faults = List<Fault>(), block: Block? = none
  for index, typed in lines {
    sheet_line = index + 1
    match SheetLine.of(typed) {
      :skipped => {}
      :unreadable =>
        faults.push(Fault { sheet_line, reason: "this is neither a heading nor a row" })
      :heading(heading) if heading.text != name => {
        faults.push(Fault { sheet_line, reason: "this heading names a text other than {name}" })
        block = none
      }
      :heading(heading) => {
        is_outdated = forms.get(heading.line - 1) is some(current) and current != heading.forms
        block = Block { line: heading.line, is_outdated }
      }
      :answer(row) => {
        // The heading comes first, so that no row from another text's sheet is ever quoted.
        check_heading(block, name, row.line)
        at = notebook.find_word(Place { text: name, line: row.line, word: row.word })
        answers.push(Answer { sheet_line, at, entries: parse_entries(row.entries) })
      } catch refused {
        faults.push(Fault { sheet_line, reason: refused.message })
      }
    }
  }

  (answers, faults)
}

fn check_heading(block: Block?, name: Str, line: Int) {
  if block?.line != line {
    fail refusal("this answer isn't under the heading of {name}:{line}")
  }

  if block?.is_outdated == true {
    fail refusal("{name}:{line} no longer has the words in its heading")
  }
}

fn objection(word: Word, entries: [Entry]) -> Text? {
  if word.decision is :confirmed(parts) {
    if entries_of(parts) == entries { return none }
    confirmed = "{word.spelling} is already confirmed as {notation(entries_of(parts))}"
    return "{confirmed}. To change it, use confirm --replace"
  }

  if cut(word.spelling, entries) is none { misspelling(word.spelling, entries) } else { none }
}

// A fault for each answer that differs from any earlier one for its word.
fn disagreements(answers: [Answer]) -> List<Fault> {
  var faults = List<Fault>()
  for _, group in answers.group_by(answer => answer.at) {
    rival = group.find_where(answer => answer.entries != group[0].entries) else continue
    for answer in group[rival..] {
      earlier = group[if answer.entries == group[0].entries { rival } else { 0 }]
      reason = "{answer.at.numbers()} was answered above as {notation(earlier.entries)}"
      faults.push(Fault { sheet_line: answer.sheet_line, reason })
    }
  }

  faults
}
