# Notes

## Open questions
- **May a private text teach the suggester?** The spec only forbids printed examples, so analyses
  confirmed in a private text do count as evidence. A gloss given there can thus be suggested for
  the same form in another text. If a word's meaning is itself secret, keep that text in a notebook
  of its own.
- **Does changing a dictionary entry change the confirmed words that use it?** Yes. It's the
  linguist's own decision and not a suggestion, so those words follow it, and each is reported.
- **Is an entry "divided" into smaller parts, or into two meanings?** Both can be done.

## Rules that must always hold
1. The parts of a word always join back into the word exactly as I transcribed it.
2. A suggestion never replaces an analysis that I confirmed.
3. A suggestion is never evidence, for itself or for another, until I accept it.
4. A text that speakers marked private is never quoted, unless I ask for that text by name.
5. When an entry or an analysis changes, I'm told of every text that's affected, and no suggestion
   is left out of date.
6. A crash, a refused command or two commands at once never lose work that was saved.
