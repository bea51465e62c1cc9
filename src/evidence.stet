// What the confirmed analyses teach, and which analyses they support for a word.
import ./analysis { Entry, entries_of }
import ./assembly { assemble }
import ./grammar { Grammar }
import ./spelling { form_of }
import ./transcript { Transcript }

// `confirmations` counts the words that were confirmed with just this analysis.
pub data Candidate { entries: List<Entry>, confirmations: Int }

pub type Evidence {
  analyses: Map<Text, Map<List<Entry>, Int>>,  // How often each was confirmed, by the word's form.
  grammar: Grammar,
}

pub fn Evidence.of(texts: [Transcript]) -> Evidence {
  var analyses = Map<Text, Map<List<Entry>, Int>>()
  for text in texts {
    for line in text.lines {
      for word in line.words {
        if word.decision is :confirmed(parts) {
          analyses.get_or_insert(form_of(word.spelling), Map()).increment(entries_of(parts))
        }
      }
    }
  }

  var grammar = Grammar()
  for _, counts in analyses {
    for entries, count in counts { grammar.learn(entries, count) }
  }

  Evidence { analyses, grammar }
}

// Returns the best first. A word that was confirmed before is only offered the analyses it has had,
// and a tie goes to the one that comes first in the notebook.
pub fn Evidence.candidates(self, form: Str) -> List<Candidate> {
  counts = @analyses.get(form)
    else return assemble(@grammar, form).map(entries => Candidate { entries, confirmations: 0 })

  counts
    .map((entries, confirmations) => Candidate { entries, confirmations })
    .sorted_by(candidate => -candidate.confirmations)
}
