// Terms for the claims about a sheet's answers, and about confirming them. None of this is run.
import ./analysis { Entry, cut, entries_of, parse_entries }
import ./answers { Answer }
import ./kept { changes_only }
import ./place { Address }
import ./sheet_line { SheetLine }
import ./transcript { Transcript }
import ./word { Word }

// These are just the answers that the sheet's lines give, for words of the text of this name.
pub spec fn are_answers_in(
  answers: [Answer],
  lines: [Str],
  texts: [Transcript],
  name: Str,
) -> Bool {
  every answer in answers {
    is_word_of(texts, name, answer.at) and any typed in lines { gives(typed, answer) }
  }
    and every typed in lines {
      SheetLine.of(typed) is not :answer(_) or any answer in answers { gives(typed, answer) }
    }
}

spec fn is_word_of(texts: [Transcript], name: Str, at: Address) -> Bool {
  at.text < texts.size
    and texts[at.text].name == name
    and at.line < texts[at.text].lines.size
    and at.word < texts[at.text].lines[at.line].words.size
}

spec fn gives(typed: Str, answer: Answer) -> Bool {
  SheetLine.of(typed) is :answer(row)
    and row.line == answer.at.line + 1
    and row.word == answer.at.word + 1
    and parse_entries(row.entries) returns entries
    and entries == answer.entries
}

pub spec fn agree(answers: [Answer]) -> Bool {
  every one in answers {
    every other in answers { one.at != other.at or one.entries == other.entries }
  }
}

// The word is already confirmed with these entries, or else can be.
pub spec fn fits(word: Word, entries: [Entry]) -> Bool {
  if word.decision is :confirmed(parts) {
    entries_of(parts) == entries
  } else {
    cut(word.spelling, entries) is not none
  }
}

// Each word that changes is in the text of this name, and a line of the sheet answers it.
pub spec fn changes_only_answered(
  was: [Transcript],
  now: [Transcript],
  name: Str,
  sheet: [Str],
) -> Bool {
  changes_only(
    was,
    now,
    (t, l, w) => was[t].name == name and any typed in sheet {
      SheetLine.of(typed) is :answer(row) and row.line == l + 1 and row.word == w + 1
    },
  )
}

// If this line of a sheet is an answer, its word is confirmed with it.
pub spec fn has_answer(text: Transcript, typed: Str) -> Bool {
  if SheetLine.of(typed) is :answer(row) {
    parse_entries(row.entries) returns entries
      and text.lines.get(row.line - 1) is some(line)
      and line.words.get(row.word - 1) is some(word)
      and is_confirmed_as(word, entries)
  }
}

// The word's parts have these entries, or are the ones that `confirm` would cut for them.
pub spec fn is_confirmed_as(word: Word, entries: [Entry]) -> Bool {
  word.decision is :confirmed(parts)
    and (entries_of(parts) == entries or cut(word.spelling, entries) == parts)
}
