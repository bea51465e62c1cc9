// The commands that change the notebook. Each returns what to tell the linguist.
import ./aligned { Layout, default_width }
import ./analysis { Entry, entries_of, notation }
import ./answered { agree, changes_only_answered, fits, has_answer, is_confirmed_as }
import ./answers { Answer, read_sheet }
import ./changes { View, report_between, tells_of_affected }
import ./kept {
  changes_only_addresses, changes_only_places, confirms_nothing, has_no_confirmed_word,
  keeps_confirmed, marks_only, merges_only, publishes_nothing, removes_only, retypes_only,
  revises_only,
}
import ./listings
import ./marked_rows
import ./notebook { Notebook }
import ./place { Address, Place }
import ./refusal { refusal }
import ./replaced { still_confirmed, tells_of_analysis }
import ./revision { Revision }
import ./suggestions { Suggestions }
import ./transcript { Transcript, printable }

pub fn add(edit notebook: Notebook, text: Transcript) -> Text {
  claim if succeeds { notebook.texts == old notebook.texts + [text] }

  notebook.add(text)
  lines = text.lines.size.with_noun("line", "lines")
  "Added {text.title()}: {lines}, {text.word_count().with_noun("word", "words")}.\n"
}

pub fn remove(edit notebook: Notebook, name: Str, is_forced: Bool) -> Text {
  claim if succeeds { removes_only(old notebook.texts, notebook.texts, name) }
  claim if succeeds and not is_forced {
    every text in old notebook.texts { text.name != name or has_no_confirmed_word(text) }
  }

  claim if succeeds {
    tells_of_affected(result, View.of(old notebook), View.of(notebook))
  }

  if not is_forced and notebook.texts[notebook.find_text(name)].has_confirmed_word() {
    fail refusal("{name} has confirmed words. To lose them with it, add --force")
  }

  original = copy notebook
  notebook.remove(name)
  report = report_between(View.of(original), View.of(notebook), [])
  "Removed {name}.\n{report}"
}

pub fn merge(edit notebook: Notebook, name: Text, part: Str) -> Text {
  claim if succeeds { merges_only(old notebook.texts, notebook.texts, name, part) }
  claim publishes_nothing(old notebook.texts, notebook.texts)
  claim if succeeds {
    before = View { notebook, suggestions: Suggestions.of(old notebook.texts) }
    tells_of_affected(result, before, View.of(notebook))
  }

  earlier = Suggestions.of(notebook.texts)
  first = notebook.texts[notebook.find_text(name)].lines.size + 1
  notebook.merge(name, part)
  last = notebook.texts[notebook.find_text(name)].lines.size

  // Ties go by the notebook's order, so moving lines can change a suggestion in any text. No word
  // has changed, so each is compared in its new place with how the earlier suggestions read it.
  report = report_between(View { notebook, suggestions: earlier }, View.of(notebook), [name])
  "Merged {part} into {name}, {as_lines(first, last)}.\n{report}"
}

fn as_lines(first: Int, last: Int) -> Text {
  // Only a notebook that was edited by hand can have an empty text.
  if last < first { return "with no lines" }
  if last == first { "as line {first}" } else { "as lines {first} to {last}" }
}

pub fn retype(edit notebook: Notebook, place: Place, utterance: Text?, translation: Text?) -> Text {
  claim retypes_only(old notebook.texts, notebook.texts, place)

  notebook.retype(place, checked(utterance), checked(translation))
  listings.show(notebook, place, Layout { width: default_width, has_numbers: true })
}

fn checked(typed: Text?) -> Text? {
  printable(try typed) else fail refusal("a line can't have a control character in it")
}

pub fn mark(edit notebook: Notebook, name: Str, is_private: Bool) -> Text {
  claim if succeeds {
    marks_only(old notebook.texts, notebook.texts, name, is_private)
  }

  notebook.set_private(name, is_private)
  "{name} is {if is_private { "private" } else { "public" }}.\n"
}

pub fn confirm(edit notebook: Notebook, place: Place, entries: [Entry], may_replace: Bool) -> Text {
  claim changes_only_places(old notebook.texts, notebook.texts, [place])
  claim may_replace or keeps_confirmed(old notebook.texts, notebook.texts)
  claim place.word is not none or (fails and notebook == old notebook)
  claim if succeeds {
    tells_of_affected(result, View.of(old notebook), View.of(notebook))
  }

  claim if succeeds
      and (old notebook).find_word(place) returns at
      and (old notebook).word(at).decision is :confirmed(parts)
      and entries_of(parts) != entries {
    tells_of_analysis(result, notebook.texts, entries_of(parts))
  }

  at = notebook.find_word(place)
  was = notebook.word(at).decision
  named = [place.text]
  original = copy notebook
  notebook.confirm(at, entries, may_replace)
  var report = report_between(View.of(original), View.of(notebook), named)
  if was is :confirmed(parts) and entries_of(parts) != entries {
    report.add(still_confirmed(notebook, parts, named))
  }

  confirmation(notebook, at) + report
}

pub fn accept(edit notebook: Notebook, places: [Place]) -> Text {
  claim changes_only_places(old notebook.texts, notebook.texts, places)
  claim keeps_confirmed(old notebook.texts, notebook.texts)
  claim if succeeds {
    tells_of_affected(result, View.of(old notebook), View.of(notebook))
  }

  addresses = notebook.find_all_words(places)
  original = copy notebook
  accepted = notebook.accept(addresses)
  if accepted.is_empty() { fail refusal("there's no suggestion there to accept") }
  report = report_between(View.of(original), View.of(notebook), names(places))
  accepted.map(at => confirmation(notebook, at)).join("") + report
}

pub fn fill(edit notebook: Notebook, name: Text, sheet: Str) -> Text {
  claim keeps_confirmed(old notebook.texts, notebook.texts)
  claim changes_only_answered(old notebook.texts, notebook.texts, name, sheet.lines())

  // It confirms every answer, or none.
  claim if fails { notebook == old notebook }
  claim if succeeds {
    every text in notebook.texts {
      text.name != name or every typed in sheet.lines() { has_answer(text, typed) }
    }
  }

  claim if succeeds {
    tells_of_affected(result, View.of(old notebook), View.of(notebook))
  }

  text_index = notebook.find_text(name)
  filled = read_sheet(notebook, name, sheet)
  original = copy notebook
  confirmed = confirm_all(edit notebook, filled.answers).sorted_by(at => (at.line, at.word))

  before = View.of(original)
  warnings = marked_rows.warnings(notebook.texts[text_index], before.suggestions, filled.marked)
  if confirmed.is_empty() { return "Nothing new to confirm.\n{warnings}" }

  confirmations = confirmed.map(at => confirmation(notebook, at)).join("")
  report = report_between(before, View.of(notebook), [name])
  confirmations + new_entries(notebook, confirmed, original.entries()) + report + warnings
}

// Returns the words that weren't confirmed before.
fn confirm_all(edit notebook: Notebook, answers: [Answer]) -> List<Address> {
  proved require agree(answers)
  proved require every answer in answers { fits(notebook.word(answer.at), answer.entries) }
  claim keeps_confirmed(old notebook.texts, notebook.texts)
  claim succeeds and changes_only_addresses(old notebook.texts, notebook.texts, result)
  claim succeeds and every at in result {
    any answer in answers { answer.at == at }
  }

  claim every answer in answers { is_confirmed_as(notebook.word(answer.at), answer.entries) }
  claim if succeeds and result.is_empty() { notebook == old notebook }

  var confirmed = List<Address>()
  for index, answer in answers {
    invariant keeps_confirmed(old notebook.texts, notebook.texts)
    invariant changes_only_addresses(old notebook.texts, notebook.texts, confirmed)
    invariant every at in confirmed {
      any other in answers { other.at == at }
    }

    invariant every other in answers[..index] { notebook.word(other.at).is_confirmed() }
    invariant every other in answers {
      if notebook.word(other.at).is_confirmed() {
        is_confirmed_as(notebook.word(other.at), other.entries)
      } else {
        fits(notebook.word(other.at), other.entries)
      }
    }

    invariant if confirmed.is_empty() { notebook == old notebook }

    if not notebook.word(answer.at).is_confirmed() {
      notebook.confirm(answer.at, answer.entries, false)
      confirmed.push(answer.at)
    }
  }

  confirmed
}

fn new_entries(notebook: Notebook, confirmed: [Address], known: Set<Entry>) -> Text {
  fresh = Set.of(confirmed.flat_map(at => notebook.word(at).entries())).difference(known)
  if fresh.is_empty() { "" } else { "New entries: {notation(fresh.keys())}\n" }
}

fn names(places: [Place]) -> List<Text> {
  claim every name in result {
    any place in places { place.text == name }
  }

  places.map(place => place.text)
}

fn confirmation(notebook: Notebook, at: Address) -> Text {
  :confirmed(parts) = notebook.word(at).decision else panic("the word was just confirmed")
  "Confirmed {notebook.texts[at.text].name}:{at.numbers()}: {notation(entries_of(parts))}\n"
}

pub fn reject(edit notebook: Notebook, place: Place) -> Text {
  claim changes_only_places(old notebook.texts, notebook.texts, [place])
  claim keeps_confirmed(old notebook.texts, notebook.texts)
  claim confirms_nothing(old notebook.texts, notebook.texts)

  at = notebook.find_word(place)
  notebook.reject(at)
  until = if notebook.word(at).takes_suggestions() {
    "another analysis fits it"
  } else {
    "you confirm it or withdraw this"
  }

  "{place.text}:{at.numbers()} stays unknown until {until}.\n"
}

pub fn withdraw(edit notebook: Notebook, places: [Place]) -> Text {
  claim changes_only_places(old notebook.texts, notebook.texts, places)
  claim confirms_nothing(old notebook.texts, notebook.texts)
  claim if succeeds {
    tells_of_affected(result, View.of(old notebook), View.of(notebook))
  }

  // A slip of the keyboard mustn't undo a whole text's work.
  if places.first_where(place => place.line is none) is some(whole) {
    fail refusal("name the lines or words to withdraw, as in {whole.text}:1")
  }

  addresses = notebook.find_all_words(places)
  count = Set.of(addresses).count(at => notebook.word(at).decision is not :open)
  original = copy notebook
  for at in addresses {
    invariant changes_only_places(old notebook.texts, notebook.texts, places)
    invariant confirms_nothing(old notebook.texts, notebook.texts)

    notebook.withdraw(at)
  }

  report = report_between(View.of(original), View.of(notebook), names(places))
  "Withdrew {count.with_noun("decision", "decisions")}.\n{report}"
}

// Revises the confirmed words in these places, or in every text if there are none.
pub fn revise(edit notebook: Notebook, revision: Revision, places: [Place]) -> Text {
  claim places.is_empty() or changes_only_places(old notebook.texts, notebook.texts, places)
  claim revises_only(old notebook.texts, notebook.texts, revision.from)
  claim if succeeds {
    tells_of_affected(result, View.of(old notebook), View.of(notebook))
  }

  scope = if places.is_empty() {
    notebook.texts.map(text => Place { text: text.name })
  } else {
    copy places
  }

  addresses = Set.of(notebook.find_all_words(scope))
  original = copy notebook
  var count = 0
  for at in addresses {
    invariant places.is_empty() or changes_only_places(old notebook.texts, notebook.texts, places)

    if notebook.revise(at, revision) { count += 1 }
  }

  if count == 0 {
    fail refusal(
      "no confirmed word{if places.is_empty() { "" } else { " there" }} has {notation(revision.from)}"
    )
  }

  words = count.with_noun("confirmed word", "confirmed words")
  report = report_between(View.of(original), View.of(notebook), names(places))
  "Changed {notation(revision.from)} to {notation(revision.to)} in {words}.\n{report}"
}
