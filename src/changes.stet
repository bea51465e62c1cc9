// Finds the words that a change affects, by comparing how every word reads before and after it.
import unicode
import ./analysis { Entry, Part, entries_of, notation }
import ./notebook { Notebook }
import ./place { Address }
import ./suggestions { Reading, Suggestions }
import ./transcript { Transcript }

type Change { at: Address, was: Reading, now: Reading }

// Makes a change, and returns a report of the texts that it affects. It may remove a whole text,
// but not add or move words. A private text's words are only given if it's among those `named`.
pub fn reporting<E>(
  edit notebook: Notebook,
  named: [Text],
  change: fn(edit Notebook) fails E,
) -> Text {
  before = Map.of(notebook.texts, text => (text.name, text.lines))
  suggested_before = Suggestions.of(notebook.texts)
  change(edit notebook)
  suggested_now = Suggestions.of(notebook.texts)

  var report = "", newly_suggested = List<Text>()
  for t, text in notebook.texts {
    earlier = before[text.name]
    var changes = List<Change>(), new_count = 0
    for l, line in text.lines {
      for w, word in line.words {
        was = suggested_before.reading(earlier[l].words[w])
        now = suggested_now.reading(word)
        if was is :unknown {
          if now is :suggested(_, _) { new_count += 1 }
        } else if parts_of(was) != parts_of(now) {
          changes.push(Change { at: Address { text: t, line: l, word: w }, was, now })
        }
      }
    }

    if not changes.is_empty() { report.add(text_report(text, changes, named)) }
    if new_count > 0 { newly_suggested.push("{new_count} in {text.title()}") }
  }

  if not newly_suggested.is_empty() {
    report.add("New suggestions: {newly_suggested.join(", ")}.\n")
  }

  report
}

fn parts_of(reading: Reading) -> [Part] {
  match reading {
    :confirmed(parts) | :suggested(parts, _) => parts
    :unknown => []
  }
}

fn text_report(text: Transcript, changes: [Change], named: [Text]) -> Text {
  // All that's told of a private text is its name, and the lines that the changes are in.
  claim if text.is_private and not named.has(text.name) {
    result == private_report(text.name, changes.map(change => change.at.line))
  }

  if not text.may_be_quoted(named) {
    return private_report(text.name, changes.map(change => change.at.line))
  }

  rows = changes
    .group_by(change => (describe(change.was), describe(change.now)))
    .map((readings, group) => {
      places = group.map(change => change.at.numbers()).join(", ")
      row: List<Text> = ["  {readings.0}", "→", readings.1, "at {places}"]
      row
    })

  "{text.title()}: {changes.size.with_noun("word", "words")} changed\n{unicode.format_table(rows, [])}"
}

// `lines` has the line of each word that changed.
fn private_report(name: Str, lines: [Size]) -> Text {
  var numbers = lines.map(line => "{line + 1}")
  numbers.dedup()
  place = "{if numbers.size == 1 { "line" } else { "lines" }} {numbers.join(", ")}"
  "{name} (private): {lines.size.with_noun("word", "words")} changed, in {place}\n"
}

fn describe(reading: Reading) -> Text {
  match reading {
    :confirmed(parts) => notation(entries_of(parts))
    :suggested(parts, _) => "?{notation(entries_of(parts))}"
    :unknown => "***"
  }
}

// After one word's analysis has been replaced, says where the old analysis is still confirmed.
pub fn still_confirmed(notebook: Notebook, replaced: [Part], named: [Text]) -> Text {
  // Every text that has the old analysis is mentioned, even if it's private.
  claim every text in notebook.texts {
    if has_analysis(text, entries_of(replaced)) { result.contains(text.title()) }
  }

  entries = entries_of(replaced)
  var report = ""
  for t, text in notebook.texts {
    invariant every earlier in notebook.texts[..t] {
      if has_analysis(earlier, entries) { report.contains(earlier.title()) }
    }

    places = confirmed_as(text, t, entries)
    if not places.is_empty() { report.add(old_analysis_notice(text, places, named)) }
  }

  report
}

spec fn has_analysis(text: Transcript, entries: [Entry]) -> Bool {
  any line in text.lines {
    any word in line.words {
      word.decision is :confirmed(parts) and entries_of(parts) == entries
    }
  }
}

// `t` is the text's index in the notebook.
fn confirmed_as(text: Transcript, t: Size, entries: [Entry]) -> List<Address> {
  claim if has_analysis(text, entries) { not result.is_empty() }

  var places = List<Address>()
  for l, line in text.lines {
    for w, word in line.words {
      if word.decision is :confirmed(parts) and entries_of(parts) == entries {
        places.push(Address { text: t, line: l, word: w })
      }
    }
  }

  places
}

fn old_analysis_notice(text: Transcript, places: [Address], named: [Text]) -> Text {
  claim result.starts_with(text.title())
  claim if text.is_private and not named.has(text.name) {
    result == "{text.name} (private): the old analysis is still confirmed\n"
  }

  location = if text.may_be_quoted(named) {
    " at {places.map(at => at.numbers()).join(", ")}"
  } else {
    ""
  }

  "{text.title()}: the old analysis is still confirmed{location}\n"
}
