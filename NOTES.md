# Notes

## Open questions
- **May a private text teach the suggester?** The spec only forbids printed examples, so analyses
  confirmed in a private text do count as evidence. A gloss given there can thus be suggested for
  the same form in another text. If a word's meaning is itself secret, keep that text in a notebook
  of its own.
- **Does changing a dictionary entry change the confirmed words that use it?** Yes. It's the
  linguist's own decision and not a suggestion, so those words follow it, and each is reported.
- **Is an entry "divided" into smaller parts, or into two meanings?** Both can be done.
- **Should a letter with two small forms match its capital in both?** Greek `ς` doesn't match `Σ`.
  Making it match would print such entries with `σ` at the end.

## Rules that must always hold
1. The parts of a word always join back into the word exactly as I transcribed it.
2. A suggestion never replaces an analysis that I confirmed.
3. A suggestion is never evidence, for itself or for another, until I accept it.
4. A text that speakers marked private is never quoted, unless I ask for that text by name. Only
   `public` takes that mark off.
5. When an entry or an analysis changes, I'm told of every text that's affected, and no suggestion
   is left out of date.
6. A crash, a refused command or two commands at once never lose work that was saved.
7. A command changes only the words, lines or texts that I asked it to.

## Other rules
- Words are split at spaces. Punctuation at a word's edge is printed but isn't analyzed. That
  includes `:` and `?`, so write length as `ː` and a final glottal stop as `ʔ` or `'`.
- Apostrophes and single quotes are letters, so quote speech with double quotes.
- Matching ignores capitals, whether an accent was typed as a separate character, and whether an
  apostrophe is curled, either way. The ʻokina `ʻ` is a letter of its own. Accents and tone marks do
  tell words apart, and can't be parted from their letter. Glosses are compared exactly.
- A transcribed hyphen is part of the word's spelling. If it falls between two parts, it stays with
  the first. Such a word is printed with `+` between its parts, as in `wara-+wara`.
- A gloss has no spaces, `-`, `+` or `=`, and doesn't begin with `?` or `*`.
- A transcript that's empty, isn't UTF-8 or has a control character other than a tab is refused.
- The dictionary is the entries that confirmed words use. To record elicited words, add them as a
  text. An entry that only private texts use is listed only when one of them is named.
- If two analyses of a word were confirmed equally often, the one that comes first in the notebook
  is suggested. `why` lists at most five analyses that were put together from parts.
- An unknown form is a whole word with no analysis and no suggestion, or one whose suggestion was
  rejected. Forms that are equally common are listed by code point. Private texts aren't counted.
- A word counts as changed if its suggestion gains its first rival or loses its last, so that its
  mark goes between `?` and `??`. Accepting or withdrawing the analysis that it shows doesn't count.
- In a list, a row with a name, form or entry that's over 80 columns wide isn't lined up with the rest.
- `accept` on a line or a text takes every suggestion there, even those marked `??`.
- Changing a confirmed word takes `confirm --replace`, and removing a text that has any takes
  `--force`. `withdraw` takes lines or words, and never a whole text.
- `retype` keeps the decisions about the unchanged words at a line's start and end, and is refused
  if any word between them is confirmed.
- If `join` would misspell any word, as when some have a hyphen, it changes none.
- The exit code is 1 if a command is refused or a file can't be used, 2 for a wrong command line,
  3 if the output was lost, and 141 if its pipe was closed, as by `head`. After 3 or 141, a change
  has still been saved.
