// What the confirmed analyses teach, and which analyses they support for a word.
import ./analysis { Entry, entries_of }
import ./assembly { assemble }
import ./grammar { Grammar }
import ./spelling { form_of }
import ./transcript { Transcript }

// `confirmations` counts the words that were confirmed with just this analysis.
pub data Candidate { entries: List<Entry>, confirmations: Int }

pub type Evidence {
  analyses: Map<Text, Map<List<Entry>, Int>>,  // How often each was confirmed, by the word's form.
  grammar: Grammar,
}

// Some word of the text is confirmed with just these entries.
pub spec fn has_analysis(text: Transcript, entries: [Entry]) -> Bool {
  any line in text.lines {
    any word in line.words {
      word.decision is :confirmed(parts) and entries_of(parts) == entries
    }
  }
}

spec fn are_all_confirmed(analyses: Map<Text, Map<List<Entry>, Int>>, texts: [Transcript]) -> Bool {
  every _, counts in analyses {
    every entries, _ in counts {
      any text in texts { has_analysis(text, entries) }
    }
  }
}

pub fn Evidence.of(texts: [Transcript]) -> Evidence {
  // Nothing is remembered, or learned from, but an analysis that a word is confirmed with.
  claim are_all_confirmed(result.analyses, texts)
  claim before Grammar.learn(_, entries, _) {
    any text in texts { has_analysis(text, entries) }
  }

  var analyses = Map<Text, Map<List<Entry>, Int>>()
  for text in texts {
    invariant are_all_confirmed(analyses, texts)

    for line in text.lines {
      invariant are_all_confirmed(analyses, texts)

      for word in line.words {
        if word.decision is :confirmed(parts) {
          analyses.get_or_insert(form_of(word.spelling), Map()).increment(entries_of(parts))
        }
      }
    }
  }

  var grammar = Grammar()
  for _, counts in analyses {
    for entries, count in counts { grammar.learn(entries, count) }
  }

  Evidence { analyses, grammar }
}

// Returns the best first. A word that was confirmed before is only offered the analyses it has had,
// and a tie goes to the one that comes first in the notebook.
pub fn Evidence.candidates(self, form: Str) -> List<Candidate> {
  counts = @analyses.get(form)
    else return assemble(@grammar, form).map(entries => Candidate { entries, confirmations: 0 })

  counts
    .map((entries, confirmations) => Candidate { entries, confirmations })
    .sorted_by(candidate => -candidate.confirmations)
}
