// After one word's analysis has been replaced, says where the old analysis is still confirmed.
import ./analysis { Entry, Part, entries_of }
import ./evidence { has_analysis }
import ./notebook { Notebook }
import ./place { Address }
import ./transcript { Transcript }

pub fn still_confirmed(notebook: Notebook, replaced: [Part], named: [Text]) -> Text {
  claim before Transcript.may_be_quoted(_, given) { given == named }
  claim tells_of_analysis(result, notebook.texts, entries_of(replaced))

  entries = entries_of(replaced)
  var report = ""
  for t, text in notebook.texts {
    places = confirmed_as(text, t, entries)
    if not places.is_empty() { report.add(old_analysis_notice(text, places, named)) }
  }

  report
}

// The report has the title of each text in which this analysis is confirmed, even a private one.
pub spec fn tells_of_analysis(report: [u8], texts: [Transcript], entries: [Entry]) -> Bool {
  every text in texts {
    if has_analysis(text, entries) { report.contains(text.title()) }
  }
}

// `t` is the text's index in the notebook.
fn confirmed_as(text: Transcript, t: Size, entries: [Entry]) -> List<Address> {
  claim if has_analysis(text, entries) { not result.is_empty() }

  var places = List<Address>()
  for l, line in text.lines {
    for w, word in line.words {
      if word.decision is :confirmed(parts) and entries_of(parts) == entries {
        places.push(Address { text: t, line: l, word: w })
      }
    }
  }

  places
}

fn old_analysis_notice(text: Transcript, places: [Address], named: [Text]) -> Text {
  claim result.starts_with(text.title())
  claim if text.is_private and not named.has(text.name) {
    result == "{text.name} (private): the old analysis is still confirmed\n"
  }

  location = if text.may_be_quoted(named) {
    " at {places.map(at => at.numbers()).join(", ")}"
  } else {
    ""
  }

  "{text.title()}: the old analysis is still confirmed{location}\n"
}
