// The commands that change the notebook. Each returns what to tell the linguist.
import ./analysis { Entry, notation }
import ./notebook { Notebook }
import ./place { Place }
import ./refusal { refusal }
import ./transcript { Transcript }

pub fn add(edit notebook: Notebook, text: Transcript) -> Text {
  notebook.add(text)
  lines = text.lines.size.with_noun("line", "lines")
  "Added {text.title()}: {lines}, {text.word_count().with_noun("word", "words")}.\n"
}

pub fn mark(edit notebook: Notebook, name: Str, is_private: Bool) -> Text {
  notebook.set_private(name, is_private)
  "{name} is {if is_private { "private" } else { "public" }}.\n"
}

pub fn confirm(edit notebook: Notebook, place: Place, entries: [Entry], may_replace: Bool) -> Text {
  at = notebook.find_word(place)
  notebook.confirm(at, entries, may_replace)
  "Confirmed {place.text}:{at.numbers()}: {notation(entries)}\n"
}

pub fn withdraw(edit notebook: Notebook, places: [Place]) -> Text {
  var count = 0
  for place in places {
    // A slip of the keyboard mustn't undo a whole text's work.
    if place.line is none {
      fail refusal("name the lines or words to withdraw, as in {place.text}:1")
    }

    for at in notebook.find_words(place) {
      if notebook.word(at).decision is not :open { count += 1 }
      notebook.withdraw(at)
    }
  }

  "Withdrew {count.with_noun("decision", "decisions")}.\n"
}
