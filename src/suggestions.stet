// How each word reads at present: as it was confirmed, as it's suggested, or not at all.
import ./analysis { Part, cut, joined }
import ./evidence { Candidate, Evidence }
import ./spelling { form_of }
import ./transcript { Transcript }
import ./word { Word }

pub type Reading = unknown | suggested(parts: List<Part>, has_rivals: Bool) | confirmed(List<Part>)

// What's printed before a word's glosses, or in their place.
pub fn Reading.mark(self) -> Str {
  match self {
    :confirmed(_) => ""
    :suggested(_, has_rivals) => if has_rivals { "??" } else { "?" }
    :unknown => "***"
  }
}

// The candidates for the form of each word that's still open.
pub type Suggestions { by_form: Map<Text, List<Candidate>> }

pub fn Suggestions.of(texts: [Transcript]) -> Suggestions {
  evidence = Evidence.of(texts)
  var by_form = Map<Text, List<Candidate>>()
  for text in texts {
    for line in text.lines {
      for word in line.words {
        if word.decision is not :open { continue }
        form = form_of(word.spelling)
        if not by_form.has(form) { by_form[form] = evidence.candidates(form) }
      }
    }
  }

  Suggestions { by_form }
}

pub fn Suggestions.reading(self, word: Word) -> Reading {
  // A confirmed word reads just as it was confirmed, and no other word reads as confirmed.
  claim if word.decision is :confirmed(parts) {
    result == :confirmed(parts)
  } else {
    result is not :confirmed(_)
  }

  claim if result is :suggested(parts, _) { joined(parts) == word.spelling.bytes }
  claim if result is :confirmed(parts) { joined(parts) == word.spelling.bytes }

  match word.decision {
    :confirmed(parts) => :confirmed(parts)
    :rejected => :unknown
    :open => {
      candidates = @by_form.get(form_of(word.spelling)) else return :unknown
      best = candidates.first() else return :unknown
      :suggested(cut(word.spelling, best.entries) else return :unknown, candidates.size > 1)
    }
  }
}
