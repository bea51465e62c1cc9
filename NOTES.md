# Notes

## Rules that must always hold
1. The parts of a word always join back into the word exactly as I transcribed it, invisible
   characters and all.
2. A suggestion never replaces an analysis that I confirmed.
3. A suggestion is never evidence, for itself or for another, until I accept it.
4. A text that speakers marked private is never quoted, unless I ask for that text by name. Only
   `public` takes that mark off, and its lines never move into a public text.
5. When an entry or an analysis changes, I'm told of every text that's affected, and no suggestion
   is left out of date.
6. A crash, a refused command or two commands at once never lose work that was saved.
7. A command changes only the words, lines or texts that I asked it to.
8. A word is never suggested an analysis that I turned down for it, while that rejection stands.
9. A rejection is never evidence, and changes how no other word reads.
10. A sheet confirms all of my answers, just as written, or none, and decides no other word. Read
    back untouched, it changes nothing, and gives no warning if it's up to date.
11. A sheet, however old, never changes a confirmed word.
12. Merging never loses, repeats or reorders a line of either text, and every word keeps just the
    decision that I made about it.

## Other rules
These are the rules that neither SPEC.md nor README.md gives.

### Texts and words
- A text's name has only letters, digits, dots, dashes and underscores.
- A transcript that's empty, isn't UTF-8 or has a control character other than a tab is refused.
  Blank space at a line's ends is dropped first.
- Words are split at spaces. The marks `. , ; : ! ? … - – — / * " “ ” „ « » ( ) [ ]` at a word's
  edge are printed but aren't analyzed. Any other mark is part of the word, even an apostrophe or a
  single quote, so quote speech with double quotes.
- Matching ignores whether an accent was typed as a separate character, and whether an apostrophe is
  curled, either way. The ʻokina `ʻ` is a letter of its own. Accents and tone marks do tell words
  apart, and can't be parted from their letter. Greek `ς` doesn't match `Σ`.
- A transcribed hyphen is part of the word's spelling. If it falls between two parts, it stays with
  the first. Such a word is printed with `+` between its parts, as in `wara-+wara`.
- Retyping a line with empty `--words` leaves it blank, since a line can't be removed.
- A refused retyping names the first confirmed word that's in its way, or else the first rejected one.

### Entries and suggestions
- A gloss has no spaces, `-`, `+` or `=`, and doesn't begin with `?` or `*`.
- Two analyses are the same only if all their entries are. Glosses are compared exactly, invisible
  characters and all.
- Changing an entry doesn't change the analyses that were turned down.
- If `join` would misspell any word, as when some have a hyphen, it changes none.
- `why` lists at most five analyses that were put together from parts. A word that has turned down
  all five isn't offered a sixth until that gets into the list.
- Rejecting a word again changes nothing if it's barred, or while `why` lists nothing.
- A word counts as changed if its suggestion gains its first rival or loses its last, so that its
  mark goes between `?` and `??`. Accepting or withdrawing the analysis that it shows doesn't count.

### Lists
- An unknown form is a whole word that shows no analysis and no suggestion. Forms that are equally
  common are listed by code point.
- In a list, a row whose name, form or entry is over 80 columns wide isn't lined up with the rest.

### Worksheets
- A heading begins with `TEXT:LINE` and a row with `LINE.WORD`. A mark only counts if it stands
  alone, just after the numbers. A form may have `=` in it or be empty, so `1.3 a=b=` and `1.3 =`
  are both skipped.
- A marked row's forms are matched as usual and its glosses exactly, and either mark will do.
  Anything else after its mark is warned of, even a bare gloss, or `FORM=` for a suggested word.
- Every answer needs its own line's heading, up to date, even an answer that would be passed over.
  A skipped row, or a heading of the right text with no answer under it, needn't agree with the text.
- A faulty answer is listed each time that it's written: once if `confirm` would refuse it, and once
  if its entries differ from an earlier answer's. But under a wrong or outdated heading it gets only
  that fault, and doesn't count as an earlier answer, so mending a heading can bring out more faults.

### Invisible characters and old notebooks
- An invisible character takes no column in an aligned text, not even a soft hyphen. One between a
  letter and its accent doesn't part them.
- Changing an entry cuts its words again, which may move an invisible character to the part before.
- A word that was saved with an invisible character at its edge keeps that spelling, so `retype`
  counts it as changed. It doesn't put a sheet's heading out of date, since a heading is compared
  with its line as that would be split into words today.
- A saved word or part that's wholly invisible has an empty form.
- A saved gloss that's wholly invisible can still be named in the old entries of `divide` and `join`,
  and to `examples`, as it can to `correct`. It counts as empty in an answer on a sheet.

### Exit codes
- The exit code is 1 if a command is refused or a file can't be used, 2 for a wrong command line,
  3 if the output was lost, and 141 if its pipe was closed, as by `head`. After 3 or 141, a change
  has still been saved.
