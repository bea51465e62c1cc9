# Reviews
Since these two reviews, their three bugs have been fixed, and so have the corrected row that was
dropped and the rejection that `retype` forgot. The owner has settled their other points as built.

## 2027-01-08, of af36c5f
A second review of the same code, which looked where the one below didn't. **It found no new bug.**
The three below are still open. What README.md calls proved wasn't checked again.

### For the owner to decide
Each of these was seen. All but the last follow README.md and NOTES.md, but could hurt.
- **`retype` can move a confirmation to a new word.** Confirm `save=HAB` in `Em save kuk.`, and
  retype the line as `Em save olsem em save kuk.` The first `save`, which is new and means "know", is
  now confirmed as `HAB`, and the one before `kuk` shows `?HAB`. The reply only prints the line.
- **A corrected row is dropped if its mark is left on.** Edit `1.2 ? kuk=cook` into `1.2 ? kuk=burn`.
  `fill` confirms the sheet's other answers with no warning, and `accept TEXT` then confirms `cook`.
- **`correct` can fold two meanings into one, with no warning.** With one word confirmed as each,
  `correct kuk=burn cook` doesn't say that `kuk=cook` exists, and `correct kuk=cook burn` then changes
  both. For a private text, the first reply gives only the line, so it doesn't say which word to mend.
- **A rejected word can stay unknown though another analysis fits,** which is when `reject`'s reply
  says that it will be suggested again. Confirm one `kukim=roast`, reject a second `kukim`, and then
  confirm `kuk=cook` and `wok=work im=TR`. Neither `show` nor `why` offers `kuk=cook im=TR`. A word
  that has turned down five analyses isn't offered its sixth either.
- **`why rite:1.2` quotes a private text without marking it private.** `show`, `dictionary --text`
  and `examples --text` all mark theirs.
- **A gloss such as `3sg` is taken for a stem.** After `go=go i=3sg` and `kuk=cook`, `kuki` is unknown
  and a lone `i` is suggested `?3sg`. With `3SG`, it's the other way round.
- **Common marks hide known words.** With `wok=work im=TR` confirmed, `wok(im)`, `wokim—em` and
  `‘wokim.’` are listed by `unknown`, as `wok(im`, `wokim—em` and `'wokim.'`.
- **Two glosses can look the same and be rivals,** as `sauté` is when its accent is typed both ways.
  The word then shows `??`, and its sheet has two rows that can't be told apart.
- **Affixes that share a spelling can take longer than README.md's 2 to 20 seconds.** The table is
  for 200,000 words, 12,000 of them confirmed, from 3,000 stems and six optional slots of 25 suffixes.
  It isn't counted as a bug, since a real language is unlikely to have so few spellings.

  | Spellings among the 150 suffixes | `show` of one line | `accept` of one word |
  |-|-|-|
  | up to 45 | 2 s | 6 s |
  | 10 | 12 s | 37 s |
  | 5 | 25 s | 73 s |

### What was tried, and held
- 300 notebooks saved by builds of 41b015d, d08bdd7 and d3fcb24, with rejections, hyphens, curled
  apostrophes and invisible characters. Today's program kept every word and decision.
- About 5,000 random runs of `correct`, `divide` and `join` on those, with and without `--at`. Each
  saved what a separate model did, matched its dry run, and named every text whose `show` changed.
  Eight joins were refused, and changed nothing. Choosing each word's first row on a sheet gave the
  same reply as `accept`.
- 46,216 characters, each at a word's start, middle and end, and 20,000 random words of letters and
  marks, through `add`, `sheet`, `fill` and `show`. All kept their spelling, and matched in capitals,
  NFC and NFD. Columns agreed with the C library's widths, but for 146 characters such as ☰.
- The command line: empty and repeated options, values that look like options, `help` as a name and a
  gloss, widths of 0 and 2^56, a transcript given as the notebook, UTF-16, and a sheet with a
  byte-order mark.
- 90 commands on a 34 MB notebook that were sent SIGKILL, SIGINT or SIGTERM at random moments, and
  one stopped by a limit on file size. The notebook stayed whole and kept its mode of 600, and the
  next save cleared away a copy that was left behind.
- 20,000 places in one command, and 3,000 long lines with no spaces, in about a second or less.

## 2027-01-08, of 8f96b85
Three small bugs, all with characters that pasted or word-processed text can have. None was found in
`merge`. Each example starts in an empty folder, and needs bash in a UTF-8 locale.

### Bugs, worst first
1. **`fill` silently drops an answer that follows a line break other than LF or CR LF.**
   ```sh
   printf 'kuk\nEm kuk.\n' | gloss add a -
   gloss confirm a:1.1 kuk=cook
   printf 'a:2 Em kuk.\n2.1 em=3SG\n2.2 ? kuk=cook\u20282.2 kuk=burn\n' | gloss fill a -
   ```
   - Right: confirm both answers, or refuse the sheet, as `add` refuses that character. U+2028 is
     the line separator, so an editor that honors it shows `2.2 kuk=burn` as a row of its own, and
     rule 10 says all answers or none.
   - Seen: it confirms only 2.1, gives no warning and exits with 0. Word 2.2 still shows `?cook`.
     A vertical tab or a lone CR does the same, and so do all three after a `#` comment. A sheet
     whose lines all end in CR gets `Nothing new to confirm.`
2. **An invisible character before a `>` parts a translation from its line.**
   ```sh
   printf 'Em kuk.\n\u200b> She cooks.\n' | gloss add a -
   printf 'Em kuk.\n\u200b\n> She cooks.\n' | gloss add b -
   ```
   - Right: each has 1 line of 2 words, with its translation, like the same transcript without
     U+200B. The linguist can't see a difference, and README.md offers to cope with that character
     in pasted transcripts.
   - Seen: `Added a: 2 lines, 5 words.`, and `unknown` then lists `>`, `she` and `cooks` as forms to
     ask speakers about. U+FEFF does the same. In b, the translation goes to a blank line 2. Both
     exit with 0, and the extra line can't be removed.
3. **A row that looks unanswered confirms a blank gloss, if an invisible character follows `=`.**
   ```sh
   echo 'Em em' | gloss add a -
   printf 'a:1 Em em\n1.1 em=\u200b\n' | gloss fill a -
   ```
   - Right: skip the row or refuse it. NOTES.md compares glosses exactly, but this one has no label
     that anyone could read.
   - Seen: `Confirmed a:1.1: em=`. `show` prints no gloss for 1.1 and a bare `?` for 1.2. The form
     leaves `unknown` and `sheet --doubtful`, and a later sheet with `1.1 em=3SG` is refused.

### For the owner to decide
These follow README.md and NOTES.md, but could hurt. Each was seen.
- **`retype` can silently forget a rejection.** Reject `kuk=cook` in `Em kuk gaden`, and retype the
  line as `Mi kuk kaukau`. The unchanged `kuk` is suggested `?cook` again.
- **Renaming a gloss undoes its rejections.** After `correct kuk=cook cook.food`, a word that turned
  down `kuk=cook` is suggested the renamed entry, and `accept TEXT` confirms it. The reply to
  `correct` only counts it among the new suggestions.
- **An old sheet undoes a later decision.** Fill a sheet, withdraw and reject one of its words, and
  read the sheet back. That word is confirmed again, with no word about the rejection.
- **A secret meaning can be on a public worksheet, unmarked.** If only a private text confirms
  `mambu=sacred.flute`, a public text's sheet has `1.1 ? mambu=sacred.flute`. `why` marks it private.
- **`remove` needs no `--force` to lose rejections and retyped translations,** if the text has no
  confirmed word.

### What was tried, and held
- 250 random sessions against a separate model, with capitals, accents, hyphens and ties. Their 718
  merges kept every line and decision, counted the changed words in each text, and let earlier
  untouched sheets be read back. The suggestions for 15,750 words ranked as a full search ranks them.
- Notebooks that were empty, cut short, doubled, edited by hand or reached through a link. No damaged
  one was accepted, and no refusal quoted a private word.
- 40 `add`s at once, and then 80 `merge`s at once, with each part given twice.
- The program piped into itself, a full output device, a part's name used again, and words that look
  like a sheet's own marks, such as `#x`, `>y`, `a=` and `1.2`.
- 200,000 words in 2,000 texts with 60 short affixes, where no command took over 6 seconds. Also a
  line of 200,000 words, and a word of 5,000 parts.

### What's called proved
These six slips were put into a scratch copy, and all 136 claims still proved. None is in the
program. README.md now names each gap. `stet test` catches all but the first.
- A report leaves out a text whose name is already somewhere in it, as `story` is in `story2`.
- A worksheet offers analyses that the word has turned down.
- `merge` refuses every TEXT that has a line.
- A second `reject` forgets what the first turned down.
- `add` ignores the saved notebook, and replaces it with one that has just the new text.
- A transcript's words are saved in small letters.
