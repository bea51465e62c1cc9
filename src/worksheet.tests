import ./analysis { Entry }
import ./answers { Fault, FaultySheet, read_sheet }
import ./commands
import ./transcript { parse_line }

// Most of these mean something on a sheet, or are dropped from a form.
const characters = "aÉ  =?#>:1.-*’\u{301}\u{338}\u{feff}".char_list()

fn notebook_of(drawn: [u8]) -> Notebook {
  line = parse_line(drawn.map(at => "{characters[Int(at) % characters.size]}").join(""))
  var notebook = Notebook()
  notebook.add(Transcript { name: "1.1", is_private: true, lines: [line, line] })
  notebook
}

test "an untouched sheet has no answer and no fault, whatever its words" (drawn: List<u8>) {
  notebook = notebook_of(drawn)
  expect read_sheet(notebook, "1.1", print(notebook, Place { text: "1.1" }, false)).answers
    .is_empty()
}

test "deleting every mark confirms what accept would, whatever the words" (drawn: List<u8>) {
  var notebook = notebook_of(drawn)
  for at in notebook.find_words(Place { text: "1.1", line: 1 }) {
    notebook.confirm(at, [Entry { form: form_of(notebook.word(at).spelling), gloss: "X" }], false)
  }

  printed = print(notebook, Place { text: "1.1" }, false)
  expect read_sheet(notebook, "1.1", printed).answers.is_empty()
  expect commands.fill(edit notebook, "1.1", printed) == "Nothing new to confirm.\n"

  var accepted = copy notebook
  _ = accepted.accept(notebook.find_words(Place { text: "1.1" }))
  chosen = printed.lines()
    .map(row => if row.starts_with("2.") { row.replace(" ? ", " ") } else { copy row })
  _ = commands.fill(edit notebook, "1.1", chosen.join("\n"))
  expect notebook == accepted
}

test "however a line ends, the answer after it is confirmed, or else the sheet is refused" {
  var notebook = Notebook()
  notebook.add(Transcript { name: "a", is_private: false, lines: [parse_line("Em kuk")] })
  original = copy notebook
  above = each("", "# note", "> She cooks.", "a:1 Em kuk", "1.2", "1.2 ? kuk=cook", "1.1 em=3SG")
  ending =
    each("\n", "\r\n", "\r", "\u{b}", "\u{c}", "\u{85}", "\u{2028}", "\u{2029}") + each("", " \n")
  sheet = "a:1 Em kuk\n1.1 em=3SG\n{above}{ending}1.2 kuk=burn{ending}"
  if above.is_empty() or ending.has('\n') {
    expect commands.fill(edit notebook, "a", sheet)
      .starts_with("Confirmed a:1.1: em=3SG\nConfirmed a:1.2: kuk=burn\n")
  } else {
    expect commands.fill(edit notebook, "a", sheet) fails FaultySheet {
      faults: [Fault { sheet_line: 3, .. }],
    }

    expect notebook == original
  }
}
