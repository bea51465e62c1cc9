// Finds the words that a change affects, by comparing how every word reads before and after it.
import ./analysis { entries_of, notation }
import ./columns { lined_up }
import ./notebook { Notebook }
import ./place { Address }
import ./suggestions { Reading, Suggestions }
import ./transcript { Line, Transcript }
import ./word { Word }

type Change { at: Address, was: Reading, now: Reading }

// A notebook's words, and the suggestions that they're read with.
pub data View { notebook: read Notebook, suggestions: Suggestions }

// The notebook with its own suggestions.
pub fn View.of(notebook: Notebook) -> View {
  // The claims about affected texts look through views, so these have to be what `show` uses.
  claim result.notebook == notebook and result.suggestions == Suggestions.of(notebook.texts)

  View { notebook, suggestions: Suggestions.of(notebook.texts) }
}

// The report has the title of each text in which a word no longer reads as it did.
pub spec fn tells_of_affected(report: [u8], before: View, after: View) -> Bool {
  every text in after.notebook.texts {
    if is_affected(text, before, after) { report.contains(text.title()) }
  }
}

spec fn is_affected(text: Transcript, before: View, after: View) -> Bool {
  any earlier in before.notebook.texts {
    earlier.name == text.name and lines_differ(earlier.lines, text.lines, before, after)
  }
}

spec fn lines_differ(was: [Line], now: [Line], before: View, after: View) -> Bool {
  any l in 0..min(was.size, now.size) { words_differ(was[l].words, now[l].words, before, after) }
}

spec fn words_differ(was: [Word], now: [Word], before: View, after: View) -> Bool {
  any w in 0..min(was.size, now.size) {
    differs(before.suggestions.reading(was[w]), after.suggestions.reading(now[w]))
  }
}

// Any difference counts, but for the linguist's own act of confirming an unknown word, or of
// confirming or withdrawing an analysis that the word goes on showing.
spec fn differs(was: Reading, now: Reading) -> Bool {
  match (was, now) {
    (:unknown, :confirmed(_)) => false
    (:confirmed(parts), :suggested(others, _)) | (:suggested(parts, _), :confirmed(others)) =>
      entries_of(others) != entries_of(parts)
    else => now != was
  }
}

// Tells of the texts that read differently. Words are paired by their places, so `before` has to
// have each of `after`'s. A private text's words are only given if it's among those `named`.
pub fn report_between(before: View, after: View, named: [Text]) -> Text {
  claim before Transcript.may_be_quoted(_, given) { given == named }
  claim tells_of_affected(result, before, after)

  var report = "", newly_suggested = ""
  for t, text in after.notebook.texts {
    invariant every done in after.notebook.texts[..t] {
      if is_affected(done, before, after) {
        report.contains(done.title()) or newly_suggested.contains(done.title())
      }
    }

    (changes, new_count) = compare(t, before, after)
    if not changes.is_empty() { report.add(text_report(text, changes, named)) }
    if new_count > 0 {
      if not newly_suggested.is_empty() { newly_suggested.add(", ") }
      newly_suggested.add("{new_count} in {text.title()}")
    }
  }

  if not newly_suggested.is_empty() { report.add("New suggestions: {newly_suggested}.\n") }
  report
}

// Returns the changed words of the text at index `t`, and how many others have gained a suggestion.
fn compare(t: Size, before: View, after: View) -> (List<Change>, Int) {
  claim if is_affected(after.notebook.texts[t], before, after) { result.0.size + result.1 > 0 }

  text = after.notebook.texts[t]
  earlier = before.notebook.texts.first_where(other => other.name == text.name)
    else panic("the change adds no text")

  var changes = List<Change>(), new_count = 0
  for l, line in text.lines {
    invariant new_count >= 0
    invariant changes.size + new_count > 0
      or not lines_differ(earlier.lines, text.lines[..l], before, after)

    for w, word in line.words {
      invariant changes.size + new_count > 0
        or l >= earlier.lines.size
        or not words_differ(earlier.lines[l].words, line.words[..w], before, after)

      was = before.suggestions.reading(earlier.lines[l].words[w])
      now = after.suggestions.reading(word)
      if was is :unknown {
        if now is :suggested(_, _) { new_count += 1 }
      } else if was != now and not is_only_decided(was, now) {
        changes.push(Change { at: Address { text: t, line: l, word: w }, was, now })
      }
    }
  }

  (changes, new_count)
}

// The word was accepted or withdrawn, and shows the same analysis as before. Its parts may differ,
// since an earlier release could save an invisible character with the second of two.
fn is_only_decided(was: Reading, now: Reading) -> Bool {
  if was is :confirmed(parts) {
    return now is :suggested(others, _) and entries_of(others) == entries_of(parts)
  }

  was is :suggested(parts, _) and now == :confirmed(parts)
}

fn text_report(text: Transcript, changes: [Change], named: [Text]) -> Text {
  claim result.starts_with(text.title())

  // All that's told of a private text is its name, and the lines that the changes are in.
  claim if text.is_private and not named.has(text.name) {
    result == private_report(text.name, changes.map(change => change.at.line))
  }

  if not text.may_be_quoted(named) {
    return private_report(text.name, changes.map(change => change.at.line))
  }

  rows = changes
    .group_by(change => (describe(change.was), describe(change.now)))
    .map((readings, group) => {
      places = group.map(change => change.at.numbers()).join(", ")
      row: List<Text> = ["  {readings.0}", "→", readings.1, "at {places}"]
      row
    })

  "{text.title()}: {changes.size.with_noun("word", "words")} changed\n{lined_up(rows, [])}"
}

// `lines` has the line of each word that changed.
fn private_report(name: Str, lines: [Size]) -> Text {
  var numbers = lines.map(line => "{line + 1}")
  numbers.dedup()
  place = "{if numbers.size == 1 { "line" } else { "lines" }} {numbers.join(", ")}"
  "{name} (private): {lines.size.with_noun("word", "words")} changed, in {place}\n"
}

fn describe(reading: Reading) -> Text {
  match reading {
    :confirmed(parts) | :suggested(parts, _) => "{reading.mark()}{notation(entries_of(parts))}"
    :unknown => reading.mark()
  }
}
