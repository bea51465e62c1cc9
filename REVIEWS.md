# Reviews

## 2027-01-08, of 8f96b85
Three small bugs, all with characters that pasted or word-processed text can have. None was found in
`merge`. Each example starts in an empty folder, and needs bash in a UTF-8 locale.

### Bugs, worst first
1. **`fill` silently drops an answer that follows a line break other than LF or CR LF.**
   ```sh
   printf 'kuk\nEm kuk.\n' | gloss add a -
   gloss confirm a:1.1 kuk=cook
   printf 'a:2 Em kuk.\n2.1 em=3SG\n2.2 ? kuk=cook\u20282.2 kuk=burn\n' | gloss fill a -
   ```
   - Right: confirm both answers, or refuse the sheet, as `add` refuses that character. U+2028 is
     the line separator, so an editor that honors it shows `2.2 kuk=burn` as a row of its own, and
     rule 10 says all answers or none.
   - Seen: it confirms only 2.1, gives no warning and exits with 0. Word 2.2 still shows `?cook`.
     A vertical tab or a lone CR does the same, and so do all three after a `#` comment. A sheet
     whose lines all end in CR gets `Nothing new to confirm.`
2. **An invisible character before a `>` parts a translation from its line.**
   ```sh
   printf 'Em kuk.\n\u200b> She cooks.\n' | gloss add a -
   printf 'Em kuk.\n\u200b\n> She cooks.\n' | gloss add b -
   ```
   - Right: each has 1 line of 2 words, with its translation, like the same transcript without
     U+200B. The linguist can't see a difference, and README.md offers to cope with that character
     in pasted transcripts.
   - Seen: `Added a: 2 lines, 5 words.`, and `unknown` then lists `>`, `she` and `cooks` as forms to
     ask speakers about. U+FEFF does the same. In b, the translation goes to a blank line 2. Both
     exit with 0, and the extra line can't be removed.
3. **A row that looks unanswered confirms a blank gloss, if an invisible character follows `=`.**
   ```sh
   echo 'Em em' | gloss add a -
   printf 'a:1 Em em\n1.1 em=\u200b\n' | gloss fill a -
   ```
   - Right: skip the row or refuse it. NOTES.md compares glosses exactly, but this one has no label
     that anyone could read.
   - Seen: `Confirmed a:1.1: em=`. `show` prints no gloss for 1.1 and a bare `?` for 1.2. The form
     leaves `unknown` and `sheet --doubtful`, and a later sheet with `1.1 em=3SG` is refused.

### For the owner to decide
These follow README.md and NOTES.md, but could hurt. Each was seen.
- **`retype` can silently forget a rejection.** Reject `kuk=cook` in `Em kuk gaden`, and retype the
  line as `Mi kuk kaukau`. The unchanged `kuk` is suggested `?cook` again.
- **Renaming a gloss undoes its rejections.** After `correct kuk=cook cook.food`, a word that turned
  down `kuk=cook` is suggested the renamed entry, and `accept TEXT` confirms it. The reply to
  `correct` only counts it among the new suggestions.
- **An old sheet undoes a later decision.** Fill a sheet, withdraw and reject one of its words, and
  read the sheet back. That word is confirmed again, with no word about the rejection.
- **A secret meaning can be on a public worksheet, unmarked.** If only a private text confirms
  `mambu=sacred.flute`, a public text's sheet has `1.1 ? mambu=sacred.flute`. `why` marks it private.
- **`remove` needs no `--force` to lose rejections and retyped translations,** if the text has no
  confirmed word.

### What was tried, and held
- 250 random sessions against a separate model, with capitals, accents, hyphens and ties. Their 718
  merges kept every line and decision, counted the changed words in each text, and let earlier
  untouched sheets be read back. The suggestions for 15,750 words ranked as a full search ranks them.
- Notebooks that were empty, cut short, doubled, edited by hand or reached through a link. No damaged
  one was accepted, and no refusal quoted a private word.
- 40 `add`s at once, and then 80 `merge`s at once, with each part given twice.
- The program piped into itself, a full output device, a part's name used again, and words that look
  like a sheet's own marks, such as `#x`, `>y`, `a=` and `1.2`.
- 200,000 words in 2,000 texts with 60 short affixes, where no command took over 6 seconds. Also a
  line of 200,000 words, and a word of 5,000 parts.

### What's called proved
These six slips were put into a scratch copy, and all 136 claims still proved. None is in the
program. README.md now names each gap. `stet test` catches all but the first.
- A report leaves out a text whose name is already somewhere in it, as `story` is in `story2`.
- A worksheet offers analyses that the word has turned down.
- `merge` refuses every TEXT that has a line.
- A second `reject` forgets what the first turned down.
- `add` ignores the saved notebook, and replaces it with one that has just the new text.
- A transcript's words are saved in small letters.
