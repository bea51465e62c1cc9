// The dictionary is just the entries that confirmed analyses use, so the two can't disagree.
import ./aligned { Layout, line_block }
import ./analysis { Entry, entries_of, notation }
import ./columns { lined_up }
import ./evidence { Candidate, Evidence }
import ./excerpts { Excerpts }
import ./notebook { Notebook }
import ./place { Address, Place }
import ./spelling { form_of }
import ./suggestions { Reading, Suggestions }

// The confirmed words that use each entry, in the order of the texts.
fn uses_by_entry(excerpts: Excerpts) -> Map<Entry, List<Address>> {
  var found = Map<Entry, List<Address>>()
  excerpts.each_word((at, word) => {
    if word.decision is :confirmed(parts) {
      for entry in entries_of(parts) { found.get_or_insert(entry, []).push(at) }
    }
  })

  found
}

pub fn list(excerpts: Excerpts) -> Text {
  found = uses_by_entry(excerpts)
  if found.is_empty() { return "No analysis is confirmed.\n{excerpts.footnote()}" }
  var rows: List<List<Text>> = [["entry", "uses", "first at", "example"]]
  for entry in found.keys().sorted_by(entry => (entry.form[..], entry.gloss[..])) {
    rows.push([entry.notation(), "{found[entry].size}"] + excerpts.example(found[entry][0]))
  }

  lined_up(rows, [:left, :right]) + excerpts.footnote()
}

// Each line in which the entry is confirmed, aligned.
pub fn examples(
  excerpts: Excerpts,
  suggestions: Suggestions,
  entry: Entry,
  layout: Layout,
) -> Text {
  var addresses = uses_by_entry(excerpts).swap_remove(entry)
    else return "There's no example of {entry.notation()}.\n{excerpts.footnote()}"

  addresses.dedup_by(at => (at.text, at.line))
  blocks = addresses.map(at => {
    text = excerpts.texts[at.text]
    "{text.line_title(at.line)}\n{line_block(text.lines[at.line], suggestions, layout)}"
  })

  blocks.join("\n") + excerpts.footnote()
}

// The analyses that the evidence supports for a word, best first, with an example of each part.
pub fn why(notebook: Notebook, place: Place) -> Text {
  word = notebook.word(notebook.find_word(place))
  candidates = Evidence.of(notebook.texts).candidates(form_of(word.spelling))
  var report = match Reading.of(word, candidates) {
    :confirmed(parts) => "{word.spelling} is confirmed here as {notation(entries_of(parts))}.\n"
    :suggested(parts, _) => "{word.spelling} is suggested here as {notation(entries_of(parts))}.\n"
    :unknown if word.decision is :open =>
      "{word.spelling} isn't made of known parts in a known order.\n"
    :unknown => "{word.spelling} is unknown here, since you rejected its suggestion.\n"
  }

  excerpts = Excerpts.of(notebook, [place.text])
  found = uses_by_entry(excerpts)
  for candidate in candidates {
    rows = candidate.entries.map(entry => {
      example = if found.get(entry) is some(addresses) {
        excerpts.example(addresses[0])
      } else {
        ["(private)"]
      }

      ["  {entry.notation()}"] + example
    })

    rejection = if word.has_turned_down(candidate.entries) { ", rejected here" } else { "" }
    report.add("\n{notation(candidate.entries)}: {support(candidate)}{rejection}\n")
    report.add(lined_up(rows, []))
  }

  report
}

fn support(candidate: Candidate) -> Text {
  if candidate.confirmations == 0 { return "put together from parts of other words" }
  "confirmed {candidate.confirmations.with_noun("time", "times")}"
}
