# Notes

## Open questions
- **Should `accept` confirm a blank gloss that an old notebook suggests?** It does, since that gloss
  isn't new, and one `correct` mends all its uses. The alternative is never to suggest it.

## Rules that must always hold
1. The parts of a word always join back into the word exactly as I transcribed it, invisible
   characters and all.
2. A suggestion never replaces an analysis that I confirmed.
3. A suggestion is never evidence, for itself or for another, until I accept it.
4. A text that speakers marked private is never quoted, unless I ask for that text by name. Only
   `public` takes that mark off, and its lines never move into a public text.
5. When an entry or an analysis changes, I'm told of every text that's affected, and no suggestion
   is left out of date.
6. A crash, a refused command or two commands at once never lose work that was saved.
7. A command changes only the words, lines or texts that I asked it to.
8. A word is never suggested an analysis that I turned down for it, while that rejection stands.
9. A rejection is never evidence, and changes how no other word reads.
10. A sheet confirms all of my answers, just as written, or none, and decides no other word. Read
    back untouched, it changes nothing, and gives no warning if it's up to date.
11. A sheet, however old, never changes a confirmed word.
12. Merging never loses, repeats or reorders a line of either text, and every word keeps just the
    decision that I made about it.

## Other rules
- A private text's sentences are secret, but the meanings of its words aren't. Its analyses feed
  suggestions elsewhere, and `why` may list them, as in `mambu=sacred.flute  (private)`.
- Changing an entry changes the confirmed words that use it. An entry can be divided both into parts
  and into meanings.
- A text's name has only letters, digits, dots, dashes and underscores.
- Words are split at spaces. The marks `. , ; : ! ? … - – — / * " “ ” „ « » ( ) [ ]` at a word's
  edge are printed but aren't analyzed, so write length as `ː` and a final glottal stop as `ʔ` or
  `'`. Any other mark is part of the word.
- Apostrophes and single quotes are letters, so quote speech with double quotes.
- Matching ignores capitals, whether an accent was typed as a separate character, and whether an
  apostrophe is curled, either way. The ʻokina `ʻ` is a letter of its own. Accents and tone marks do
  tell words apart, and can't be parted from their letter. Greek `ς` doesn't match `Σ`. Glosses are
  compared exactly, invisible characters and all.
- An invisible character takes no column in an aligned text, not even a soft hyphen. One between a
  letter and its accent doesn't part them.
- A word that was saved with an invisible character at its edge keeps that spelling, so `retype`
  counts it as changed. A saved word or part that's wholly invisible has an empty form. Changing an
  entry cuts its words again, which may move an invisible character to the part before.
- A transcribed hyphen is part of the word's spelling. If it falls between two parts, it stays with
  the first. Such a word is printed with `+` between its parts, as in `wara-+wara`.
- A gloss has no spaces, `-`, `+` or `=`, and doesn't begin with `?` or `*`.
- A saved gloss that's wholly invisible can still be named in the old entries of `correct`, `divide`
  and `join`, and to `examples`. Until it's mended it's suggested, and `accept` confirms it, but it
  counts as empty in an answer on a sheet.
- A transcript that's empty, isn't UTF-8 or has a control character other than a tab is refused.
  Blank space at a line's ends is dropped first.
- The dictionary is the entries that confirmed words use. To record elicited words, add them as a
  text. `dictionary` lists an entry that only private texts use just when one of them is named.
- If two analyses of a word were confirmed equally often, the one that comes first in the notebook
  is suggested. `why` lists at most five analyses that were put together from parts.
- An unknown form is a whole word that shows no analysis and no suggestion. Forms that are equally
  common are listed by code point. Private texts aren't counted.
- Two analyses are the same only if all their entries are. Changing an entry doesn't change the
  analyses that were turned down. A word that has turned down all five in `why`'s list isn't offered
  a sixth until that gets into the list.
- Rejecting a word that's barred from all suggestions leaves it barred. Rejecting a word again while
  `why` lists nothing changes nothing.
- A word counts as changed if its suggestion gains its first rival or loses its last, so that its
  mark goes between `?` and `??`. Accepting or withdrawing the analysis that it shows doesn't count.
- In a list, a row whose name, form or entry is over 80 columns wide isn't lined up with the rest.
- `accept` on a line or a text takes every suggestion there, even those marked `??`.
- Changing a confirmed word takes `confirm --replace`, and removing a text that has any takes
  `--force`. `withdraw` takes lines or words, and never a whole text.
- `retype` keeps the decisions about the unchanged words at a line's start and end, and is refused
  if any word between them is confirmed. If a repeated word could be matched from either end, the
  start wins. Empty `--words` leave the line blank, since a line can't be removed.
- `retype` is also refused if a word between those ends is rejected or barred, and one of the new
  words between them matches it, even if only a capital has changed. A word that's respelled or
  deleted loses its rejection. A refusal names the first confirmed word, or else the first of these.
- If `join` would misspell any word, as when some have a hyphen, it changes none.
- On a sheet, a heading begins with `TEXT:LINE` and a row with `LINE.WORD`, numbered from 1. A mark
  only counts if it stands alone, just after the numbers. A form may have `=` in it or be empty, so
  `1.3 a=b=` and `1.3 =` are both skipped.
- A marked row's forms are matched as usual and its glosses exactly, and either mark will do.
  Anything else after its mark is warned of, even a bare gloss, or `FORM=` for a suggested word.
- A skipped row, or a heading of the right text with no answer under it, needn't agree with the
  text. An answer that would be passed over still needs its own line's heading, up to date.
- A heading is compared with its line as that would be split into words today, so a word that was
  saved with an invisible character at its edge doesn't put it out of date.
- An answer that `confirm` would refuse, and whose entries differ from an earlier answer's, is
  listed once for each reason.
- A faulty answer is listed each time that it's written.
- An answer under a wrong or outdated heading gets only that fault, and doesn't count as an earlier
  answer. So mending a heading can bring out more faults.
- A public part may be merged into a private text, and its lines are then private. A private part
  is never merged into a public text.
- Merging can change which of two tied analyses comes first in the notebook. Its reply then reports
  the words that read differently, in every text, by their new places.
- The exit code is 1 if a command is refused or a file can't be used, 2 for a wrong command line,
  3 if the output was lost, and 141 if its pipe was closed, as by `head`. After 3 or 141, a change
  has still been saved.
