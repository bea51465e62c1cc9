// What the confirmed analyses teach, and which analyses they support for a word.
import ./analysis { Entry, entries_of }
import ./spelling { form_of }
import ./transcript { Transcript }

// `confirmations` counts the words that were confirmed with just this analysis.
pub data Candidate { entries: List<Entry>, confirmations: Int }

// For each word's form, how often each analysis of it was confirmed.
pub type Evidence { analyses: Map<Text, Map<List<Entry>, Int>> }

pub fn Evidence.of(texts: [Transcript]) -> Evidence {
  var analyses = Map<Text, Map<List<Entry>, Int>>()
  for text in texts {
    for line in text.lines {
      for word in line.words {
        if word.decision is :confirmed(parts) {
          analyses.get_or_insert(form_of(word.spelling), Map()).increment(entries_of(parts))
        }
      }
    }
  }

  Evidence { analyses }
}

// Returns the best first. A tie goes to the analysis that comes first in the notebook.
pub fn Evidence.candidates(self, form: Str) -> List<Candidate> {
  counts = @analyses.get(form) else return []
  counts
    .map((entries, confirmations) => Candidate { entries, confirmations })
    .sorted_by(candidate => -candidate.confirmations)
}
