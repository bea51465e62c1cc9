// How each word reads at present: as it was confirmed, as it's suggested, or not at all.
import ./analysis { Entry, Part, cut, entries_of, joined }
import ./evidence { Candidate, Evidence }
import ./spelling { form_of }
import ./transcript { Transcript }
import ./word { Word }

pub type Reading = unknown | suggested(parts: List<Part>, has_rivals: Bool) | confirmed(List<Part>)

// `candidates` are those for the word's form, best first.
pub fn Reading.of(word: Word, candidates: [Candidate]) -> Reading {
  match word.decision {
    :confirmed(parts) => :confirmed(parts)
    :barred => :unknown
    :open => {
      best = candidates.first() else return :unknown
      :suggested(cut(word.spelling, best.entries) else return :unknown, candidates.size > 1)
    }
    :turned_down(_) => {
      others = remaining_cuts(word, candidates)
      :suggested(others.first() else return :unknown, others.size > 1)
    }
  }
}

// What's printed before a word's glosses, or in their place.
pub fn Reading.mark(self) -> Str {
  match self {
    :confirmed(_) => ""
    :suggested(_, has_rivals) => if has_rivals { "??" } else { "?" }
    :unknown => "***"
  }
}

// The candidates for the form of each word that takes suggestions.
pub type Suggestions { by_form: Map<Text, List<Candidate>> }

pub fn Suggestions.of(texts: [Transcript]) -> Suggestions {
  // No word is passed over, unless it's confirmed or barred from all suggestions.
  claim every text in texts {
    every line in text.lines {
      every word in line.words {
        word.decision is :barred | :confirmed(_) or result.by_form.has(form_of(word.spelling))
      }
    }
  }

  claim every form, candidates in result.by_form {
    candidates == Evidence.of(texts).candidates(form)
  }

  evidence = Evidence.of(texts)
  var by_form = Map<Text, List<Candidate>>()
  for text in texts {
    for line in text.lines {
      for word in line.words {
        if not word.takes_suggestions() { continue }
        form = form_of(word.spelling)
        if not by_form.has(form) { by_form[form] = evidence.candidates(form) }
      }
    }
  }

  Suggestions { by_form }
}

pub fn Suggestions.reading(self, word: Word) -> Reading {
  // A confirmed word reads just as it was confirmed, and no other word reads as confirmed.
  claim if word.decision is :confirmed(parts) {
    result == :confirmed(parts)
  } else {
    result is not :confirmed(_)
  }

  claim if result is :suggested(parts, _) { joined(parts) == word.spelling.bytes }
  claim if result is :confirmed(parts) { joined(parts) == word.spelling.bytes }

  // A word is never suggested an analysis that was turned down for it.
  claim if result is :suggested(parts, _) {
    word.decision is :open
      or (word.decision is :turned_down(analyses) and not analyses.has(entries_of(parts)))
  }

  // Turning some analyses down never hides another that fits the word.
  claim if result is :unknown
      and word.decision is :turned_down(analyses)
      and @by_form.get(form_of(word.spelling)) is some(candidates) {
    every candidate in candidates {
      if cut(word.spelling, candidate.entries) is some(parts) { analyses.has(entries_of(parts)) }
    }
  }

  if word.takes_suggestions() and @by_form.get(form_of(word.spelling)) is some(candidates) {
    return Reading.of(word, candidates)
  }

  Reading.of(word, [])
}

// What a sheet lists for a suggested word: all that `why` lists, less what the word has turned
// down.
pub fn Suggestions.offered(self, word: Word) -> List<List<Entry>> {
  @by_form[form_of(word.spelling)]
    .map(candidate => candidate.entries)
    .filter(entries => not word.has_turned_down(entries))
}

// What the word can show, which may be less than is `offered`. An old notebook can have an analysis
// that `cut` refuses, such as one that parts a letter from its accent, and a sheet still lists
// that.
//
// This asks about the parts and not the candidate, since the claims on `reading` are about what's
// shown, and `cut` isn't proved to keep the forms. `offered` needs no parts, and cutting is slow.
fn remaining_cuts(word: Word, candidates: [Candidate]) -> List<List<Part>> {
  candidates
    .filter_map(candidate => cut(word.spelling, candidate.entries))
    .filter(parts => not word.has_turned_down(entries_of(parts)))
}
