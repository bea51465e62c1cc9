// Finds the answers on a filled-in worksheet, and checks them against the notebook.
import ./analysis { Entry, cut, entries_of, misspelling, notation, parse_entries }
import ./answered { agree, are_answers_in, fits }
import ./notebook { Notebook }
import ./place { Address, Place }
import ./refusal { refusal }
import ./sheet_line { Row, SheetLine, forms_in }
import ./word { Word }

// `sheet_line` is the place in the file, counting from 1.
pub data Answer { sheet_line: Int, at: Address, entries: List<Entry> }
pub data MarkedRow { sheet_line: Int, row: Row }
pub data Fault { sheet_line: Int, reason: Text }

pub data FilledSheet { answers: List<Answer>, marked: List<MarkedRow> }
pub data FaultySheet { faults: List<Fault> }

// The rows under one of the text's headings.
type Block { line: Int, is_outdated: Bool }

// Returns every answer, even those that are to be passed over, or else fails with every fault.
pub fn read_sheet(notebook: Notebook, name: Str, sheet: Str) -> FilledSheet {
  claim if succeeds {
    are_answers_in(result.answers, sheet.lines(), notebook.texts, name)
  }

  claim if succeeds { agree(result.answers) }
  claim if succeeds {
    every answer in result.answers { fits(notebook.word(answer.at), answer.entries) }
  }

  (filled, misread) = find_rows(notebook, name, sheet.lines())
  faults = misread + objections(notebook, filled.answers) + disagreements(filled.answers)
  if not faults.is_empty() {
    fail FaultySheet { faults: faults.sorted_by(fault => fault.sheet_line) }
  }

  filled
}

fn find_rows(notebook: Notebook, name: Str, lines: [Str]) -> (FilledSheet, List<Fault>) {
  claim if succeeds and result.1.is_empty() {
    are_answers_in(result.0.answers, lines, notebook.texts, name)
  }

  // Each line is split afresh, as its heading is, since an earlier release split words otherwise.
  forms = notebook.texts[notebook.find_text(name)].lines.map(line => forms_in(line.written()))
  var answers = List<Answer>(), marked = List<MarkedRow>()
  var faults = List<Fault>(), block: Block? = none
  for index, typed in lines {
    invariant if faults.is_empty() {
      are_answers_in(answers, lines[..index], notebook.texts, name)
    }

    sheet_line = index + 1
    match SheetLine.of(typed) {
      :skipped => {}
      :marked(row) => marked.push(MarkedRow { sheet_line, row })
      :unreadable =>
        faults.push(Fault { sheet_line, reason: "this is neither a heading nor a row" })
      :has_line_break => {
        reason = "this has an unusual line break in it. Lines have to end in LF or CR LF"
        faults.push(Fault { sheet_line, reason })
      }
      :heading(heading) if heading.text != name => {
        faults.push(Fault { sheet_line, reason: "this heading names a text other than {name}" })
        block = none
      }
      :heading(heading) => {
        is_outdated = forms.get(heading.line - 1) is some(current) and current != heading.forms
        block = Block { line: heading.line, is_outdated }
      }
      :answer(row) => {
        // The heading comes first, so that no row from another text's sheet is ever quoted.
        check_heading(block, name, row.line)
        at = notebook.find_word(Place { text: name, line: row.line, word: row.word })
        answers.push(Answer { sheet_line, at, entries: parse_entries(row.entries) })
      } catch refused {
        faults.push(Fault { sheet_line, reason: refused.message })
      }
    }
  }

  (FilledSheet { answers, marked }, faults)
}

fn check_heading(block: Block?, name: Str, line: Int) {
  if block?.line != line {
    fail refusal("this answer isn't under the heading of {name}:{line}")
  }

  if block?.is_outdated == true {
    fail refusal("{name}:{line} no longer has the words in its heading")
  }
}

fn objections(notebook: Notebook, answers: [Answer]) -> List<Fault> {
  claim result.is_empty()
    == every answer in answers { fits(notebook.word(answer.at), answer.entries) }

  var faults = List<Fault>()
  for answer in answers {
    reason = objection(notebook.word(answer.at), answer.entries) else continue
    faults.push(Fault { sheet_line: answer.sheet_line, reason })
  }

  faults
}

fn objection(word: Word, entries: [Entry]) -> Text? {
  claim (result is none) == fits(word, entries)

  if word.decision is :confirmed(parts) {
    if entries_of(parts) == entries { return none }
    confirmed = "{word.spelling} is already confirmed as {notation(entries_of(parts))}"
    return "{confirmed}. To change it, use confirm --replace"
  }

  if cut(word.spelling, entries) is none { misspelling(word.spelling, entries) } else { none }
}

// A fault for each answer that differs from any earlier one for its word.
fn disagreements(answers: [Answer]) -> List<Fault> {
  claim if result.is_empty() { agree(answers) }

  // Each word's first answer, and the first that differs from it.
  var firsts = Map<Address, List<Entry>>(), rivals = Map<Address, List<Entry>>()
  var faults = List<Fault>()
  for index, answer in answers {
    invariant if faults.is_empty() {
      every done in answers[..index] { firsts.get(done.at) == done.entries }
    }

    if not firsts.has(answer.at) { firsts[answer.at] = answer.entries }
    if firsts[answer.at] != answer.entries {
      faults.push(disagreement(answer, firsts[answer.at]))
      if not rivals.has(answer.at) { rivals[answer.at] = answer.entries }
    } else if rivals.get(answer.at) is some(rival) {
      faults.push(disagreement(answer, rival))
    }
  }

  faults
}

fn disagreement(answer: Answer, earlier: [Entry]) -> Fault {
  reason = "{answer.at.numbers()} was answered above as {notation(earlier)}"
  Fault { sheet_line: answer.sheet_line, reason }
}
