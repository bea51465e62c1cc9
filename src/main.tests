// These tests run the real main on a simulated machine.
import server/scenarios {
  CommandResult, check_all_or_nothing, check_concurrent, read_file, run_command, write_file,
}
import ./command_tests/fixtures {
  saved_word, with_analyses, with_rejection, with_saved_words, with_suggestion_and_rejection,
  with_texts, with_undivided_entry, with_work_to_do,
}
import ./sessions

pub const garden = "Em wokim gaden.\n> She makes a garden.\nMi kuk, na em kukim kaukau.\n"
const rite = "Tambaran wokim mambu.\n> The spirit makes the flutes.\n"

// Starts a machine that has just the transcripts garden.txt and rite.txt.
pub fn with_no_notebook(scene: fn()) {
  scenarios.run(main, autostart: false, files: [("garden.txt", garden), ("rite.txt", rite)], scene)
}

// Runs a command that has to succeed, and returns what it printed, less the last newline.
pub fn gloss(arguments: Str, input: Str = "") -> Text {
  result = run_command(arguments, input: input)
  expect result.stderr == "" and result.exit_code == 0
  result.stdout.trim_suffix("\n")
}

// Runs a command that has to fail and leave the notebook alone, and returns its message.
pub fn refused(arguments: Str, input: Str = "") -> Text {
  saved = read_file("glosses.json")
  result = run_command(arguments, input: input)
  expect result.stdout == "" and result.exit_code == 1 and read_file("glosses.json") == saved
  result.stderr.trim_prefix("gloss: ").trim_suffix("\n")
}

// Reads back a sheet that has to be refused, and returns its faults, one on each line.
pub fn sheet_faults(name: Str, sheet: Str) -> Text {
  refused("fill {name} -", sheet).replace("\ngloss: ", "\n")
}

test "a notebook that was edited to have two texts of one name is refused" with scenarios {
  with_texts(() => {
    saved = read_file("glosses.json") else panic("it was just saved")
    write_file("glosses.json", saved.replace(`"rite"`, `"garden"`))
    expect refused("why garden:1.1").starts_with("the notebook can't be read")
  })
}

test "a notebook with a damaged private text is refused, and isn't quoted" with scenarios {
  with_analyses(() => {
    (sound, damaged) = each(
      (`"is_private":true,`, ""),
      (`"Tambaran","gloss"`, `"Tambaron","gloss"`),
      (`"spirit"`, `"spirit Tambaran"`),
      (`"spelling":"mambu"`, `"mambu":""`),
      (`"mambu"`, "mambu"),
    )
    saved = read_file("glosses.json") else panic("it was just saved")
    write_file("glosses.json", saved.replace(sound, damaged))
    message = refused("unknown")
    expect message.starts_with("the notebook can't be read")
    expect not ["Tambar", "spirit", "mambu"].any(word => message.contains(word))
  })
}

test "a damaged notebook is never saved over" (position: u16) with scenarios {
  with_texts(() => {
    saved = read_file("glosses.json") else panic("it was just saved")
    write_file("glosses.json", saved[..Int(position) % saved.size])
    expect refused("add new rite.txt").starts_with("the notebook can't be read")
  })
}

test "a word is suggested as it was most often confirmed, with ?? if it has had rivals"
    with scenarios {
  with_texts(() => {
    _ = gloss("add new -", "EM em em em")
    _ = gloss("confirm garden:1.1 em=3SG")
    expect gloss("show new --plain").lines()[2..]
      == ["  EM    em    em    em", "  ?3SG  ?3SG  ?3SG  ?3SG"]

    // The many suggestions of 3SG weigh nothing.
    _ = gloss("confirm new:1.2 em=that")
    expect gloss("show new").ends_with("  ??3SG  that  ??3SG  ??3SG")
    _ = gloss("confirm new:1.3 em=that")
    expect gloss("show new").ends_with("  ??that  that  that  ??that")
    expect gloss("show garden:1").contains("\n  3SG  ")
  })
}

test "a word is recognized after a word processor has curled its first apostrophe" with scenarios {
  with_texts(() => {
    _ = gloss("add new -", "'ana ‘ana")
    _ = gloss(`confirm new:1.1 "'ana=eat"`)
    expect gloss("show new --plain").lines()[2..] == ["  'ana  ‘ana", "  eat   ?eat"]
  })
}

test "a word is recognized, and lined up, with an invisible character in it" with scenarios {
  with_texts(() => {
    _ = gloss("confirm garden:1.2 wok=work im=TR")
    expect gloss("add b -", "wo\u{ad}kim wok\u{200b}im wokim.\u{2060}\n")
      == "Added b: 1 line, 3 words."
    expect gloss("show b").ends_with("  ?work-TR  ?work-TR  ?work-TR")
    expect gloss("show b").lines()[..4] == [
      "b:1",
      "  1         2         3",
      "  wo\u{ad}kim     wok\u{200b}im     wokim.\u{2060}",
      "  wo\u{ad}k-im    wok\u{200b}-im    wok-im",
    ]
  })
}

test "a new word is suggested from parts that were confirmed in others" with scenarios {
  with_texts(() => {
    _ = gloss("confirm garden:1.2 wok=work im=TR")
    _ = gloss("confirm garden:2.2 kuk=cook")
    expect gloss("show garden:2 --plain") == """
      garden:2
        Mi   kuk,  na   em   kukim     kaukau.
        Mi   kuk   na   em   kuk-im    kaukau
        ***  cook  ***  ***  ?cook-TR  ***
      """
  })
}

test "words that were saved with invisible characters keep their places, and are matched"
    with scenarios {
  spellings = [`wo\u00adkim`, `\ufeffwokim`, `wokim\u200b`, "wokim", `wo\u200ckim`, `\u2060`]
  with_saved_words(spellings.map(spelling => `{"spelling":"` + spelling + `"}`), () => {
    expect gloss("unknown").lines()[1].starts_with("    4  wokim  a:1.1 ")
    expect gloss("confirm a:1.1 wok=work {each("im", "i\u{ad}m")}=TR")
      == "Confirmed a:1.1: wok=work im=TR\nNew suggestions: 3 in a."
    expect gloss("show a").lines()[3].words().list().join(" ")
      == "wo\u{ad}k-im \u{feff}wok-im wok-im\u{200b} wok-im wo\u{200c}kim \u{2060}"
  })
}

test "a saved part keeps an invisible character at its start, and has the usual entry"
    with scenarios {
  word = saved_word([("wok", "work"), ("\u{ad}im", "TR")])
  with_saved_words([word, word], () => {
    expect gloss("withdraw a:1.2") == "Withdrew 1 decision."
    expect gloss("show a").lines()[3] == "  wok-\u{ad}im   wok\u{ad}-im"
    expect gloss("dictionary").contains("\nim=TR ")
    expect gloss("correct im=TR OBJ").starts_with("Changed im=TR to im=OBJ in 1 confirmed word.")
  })
}

test "a saved part that's wholly invisible doesn't stop its word from being corrected"
    with scenarios {
  with_saved_words([saved_word([("wok", "work"), ("\u{200b}", "3SG")])], () => {
    _ = gloss("correct wok=work do")
    expect gloss("show a").ends_with("  do-3SG")
  })
}

test "unknown forms are listed by frequency, with no help from a private text" with scenarios {
  with_texts(() => {
    _ = gloss("confirm garden:1.2 wok=work im=TR")
    _ = gloss("confirm garden:2.2 kuk=cook")
    expect gloss("unknown") == """
      count  form    first at    example
          2  em      garden:1.1  Em wokim gaden.
          1  gaden   garden:1.3  Em wokim gaden.
          1  kaukau  garden:2.6  … kuk, na em kukim kaukau.
          1  mi      garden:2.1  Mi kuk, na em kukim …
          1  na      garden:2.3  Mi kuk, na em kukim kaukau.
      Left out: 1 private text.
      """
    expect gloss("unknown --text rite --top 1") == """
      count  form   first at  example
          1  mambu  rite:1.3  Tambaran wokim mambu.
      This is from a private text.
      """
    _ = gloss("reject garden:2.5")
    expect gloss("unknown").contains("1  kukim ")
    _ = gloss("private garden")
    expect gloss("unknown") == "No form is unknown.\nLeft out: 2 private texts."
  })
}

test "the dictionary and its examples leave out private texts and mere suggestions" with scenarios {
  with_analyses(() => {
    expect gloss("dictionary") == """
      entry     uses  first at    example
      kuk=cook     1  garden:2.2  Mi kuk, na em kukim kaukau.
      Left out: 1 private text.
      """
    expect gloss("dictionary --text rite").lines().map(line => line.cut(' ').0)
      == ["entry", "im=TR", "tambaran=spirit", "wok=work", "This"]
    expect gloss("examples im=TR") == "There's no example of im=TR.\nLeft out: 1 private text."
    expect gloss("examples im=TR --text rite") == """
      rite:1 (private)
        Tambaran  wokim    mambu.
        Tambaran  wok-im   mambu
        spirit    work-TR  ***
        ‘The spirit makes the flutes.’
      This is from a private text.
      """
    _ = gloss("accept garden:2")
    expect gloss("examples kuk=cook").count("garden:2\n") == 1
  })
}

test "why gives the evidence for a suggestion, but doesn't quote a private text" with scenarios {
  with_analyses(() => {
    expect gloss("why garden:2.5") == """
      kukim is suggested here as kuk=cook im=TR.

      kuk=cook im=TR: put together from parts of other words
        kuk=cook  garden:2.2  Mi kuk, na em kukim kaukau.
        im=TR     (private)
      """
    expect gloss("why garden:1.2").contains("wok=work im=TR: confirmed 1 time\n")
    expect gloss("why garden:1.3") == "gaden isn't made of known parts in a known order."
    expect gloss("why rite:1.2").contains("rite:1.2  Tambaran wokim mambu.")
  })
}

test "a long name, word or gloss adds no padding to a list's other rows" with scenarios {
  with_no_notebook(() => {
    long = "x".repeat(300)
    _ = gloss("add garden -", "wokim kukim {long}im na {long}")
    _ = gloss("add {long} -", "em {long}a")
    _ = gloss("confirm garden:1.1 wok=work im=TR")
    _ = gloss("confirm garden:1.2 kuk={long} im=TR")
    _ = gloss("confirm garden:1.3 {long}=long im=TR")
    listed = gloss(each("texts", "unknown", "dictionary", "why garden:1.2", "correct im=TR OBJ"))
    expect listed.contains(long) and not listed.contains(" ".repeat(40))
  })
}

test "a sheet has rows for the unconfirmed words of a text, a line or a word" with scenarios {
  with_work_to_do(() => {
    expect gloss("sheet b") == """
      b:1 Em kukim kaukau.
      > She roasts sweet potato.
      1.1 ? em=3SG
      1.2 ?? kuk=cook im=TR
      1.2 ?? kuk=burn im=TR
      1.3 kaukau=

      b:3 "Painim em," wok.
      3.1 painim=
      3.2 ? em=3SG
      3.3 wok=
      """
    expect gloss("sheet b:3 --doubtful") == "b:3 \"Painim em,\" wok.\n3.1 painim=\n3.3 wok="
    expect gloss("sheet b:3.2") == "b:3 \"Painim em,\" wok.\n3.2 ? em=3SG"
    expect refused("sheet b:4") == "b has only 3 lines"
    expect refused("sheet river") == "there's no text called river"
  })
}

test "a sheet leaves out the analyses that a word has turned down" with scenarios {
  with_rejection(() => {
    _ = gloss("correct wokim=make build")
    expect gloss("sheet b") == "b:1 Wokim\n1.1 ? wokim=build"
  })
}

test "a private text's sheet says so, unless it has no rows" with scenarios {
  with_work_to_do(() => {
    expect gloss("sheet rite --doubtful") == """
      # private
      rite:2 Kaukau em kukim.
      > A secret.
      2.1 kaukau=
      2.3 ?? kuk=cook im=TR
      2.3 ?? kuk=burn im=TR
      """
    expect run_command("sheet rite:1 --doubtful") == CommandResult { exit_code: 0 }
    expect run_command("sheet b:2") == CommandResult { exit_code: 0 }
  })
}

test "a filled-in sheet confirms its answers, and can be read back again" with scenarios {
  with_work_to_do(() => {
    sheet = """
      \u{feff}# Checked on Friday
      b:3 painim em wok
        3.1\tPain=find  im=TR
      3.2
      3.3 wok=work

      b:1 Em kukim kaukau.
      > She roasts sweet potato.
      1.1 ? em=3SG
      1.2 ?? kuk=cook im=TR
      1.2 kuk=burn im=TR
      1.3 kaukau=
      1.3 kaukau=sweet.potato
      1.3 kaukau=sweet.potato
      """
    write_file("b.sheet", "{sheet}\n".replace("\n", "\r\n"))
    reply = """
      Confirmed b:1.2: kuk=burn im=TR
      Confirmed b:1.3: kaukau=sweet.potato
      Confirmed b:3.1: pain=find im=TR
      Confirmed b:3.3: wok=work
      New entries: kaukau=sweet.potato pain=find
      b: 1 word changed
        ??kuk=cook im=TR  →  kuk=burn im=TR  at 1.2
      rite (private): 1 word changed, in line 2
      New suggestions: 1 in rite (private).
      """
    expect gloss("fill b b.sheet --dry-run") == "{reply}\nThis was a dry run, so nothing was saved."
    expect gloss("fill b b.sheet") == reply
    expect gloss("fill b b.sheet") == "Nothing new to confirm."
    expect gloss("sheet b") == """
      b:1 Em kukim kaukau.
      > She roasts sweet potato.
      1.1 ? em=3SG

      b:3 "Painim em," wok.
      3.2 ? em=3SG
      """
  })
}

test "a new entry is listed once, however many words use it" with scenarios {
  with_no_notebook(() => {
    _ = gloss("add a -", "wara-wara wara wara")
    expect gloss(
      "fill a -",
      "a:1 wara-wara wara wara\n1.3 wara=watr\n1.2 wara=water\n1.1 wara=water wara=water",
    ).ends_with("\nNew entries: wara=water wara=watr")
  })
}

test "a sheet that's empty or untouched confirms nothing" with scenarios {
  with_work_to_do(() => {
    saved = read_file("glosses.json")
    name = each("b", "rite")
    expect gloss("fill {name} -", "") == "Nothing new to confirm."
    expect gloss("fill {name} -", gloss("sheet {name}")) == "Nothing new to confirm."
    expect read_file("glosses.json") == saved
  })
}

test "an old sheet never changes a confirmed word" with scenarios {
  with_work_to_do(() => {
    sheet = "b:1 Em kukim kaukau.\n1.1 em=3SG\n1.2 kuk=cook im=TR\n"
    _ = gloss("confirm b:1.2 kuk=burn im=TR")
    expect refused("fill b -", sheet)
      == "sheet line 3: kukim is already confirmed as kuk=burn im=TR. To change it, use confirm --replace"
    expect gloss("fill b -", sheet.replace("kuk=cook", "Kuk-=burn")) == "Confirmed b:1.1: em=3SG"
  })
}

test "every fault in a sheet is listed, in order, and no answer is confirmed" with scenarios {
  with_work_to_do(() => {
    sheet = """
      b:1 Em kukim kaukau.
      1.1 em=3SG
      1.2 kuk=cook im=TR
      1.2 kuk=burn im=TR

      b:3 "Painim em," wok.
      3.1 pan=find im=TR
      3.1 pin=find im=TR
      Ask again on Friday
      3.2 em
      3.4 em=3SG
      1.1 em=3SG
      b:1 em kukim kaukau
      1.2 kuk=cook im=TR
      b:9 Em.
      9.1 em=3SG
      """
    expect sheet_faults("b", sheet) == """
      sheet line 4: 1.2 was answered above as kuk=cook im=TR
      sheet line 7: the parts pan=find im=TR don't join up to spell Painim
      sheet line 8: the parts pin=find im=TR don't join up to spell Painim
      sheet line 8: 3.1 was answered above as pan=find im=TR
      sheet line 9: this is neither a heading nor a row
      sheet line 10: write em as FORM=GLOSS, as in wok=work
      sheet line 11: b:3 has only 3 words
      sheet line 12: this answer isn't under the heading of b:1
      sheet line 14: 1.2 was answered above as kuk=burn im=TR
      sheet line 16: b has only 3 lines
      """
  })
}

test "a heading has to have just its line's words, if there's an answer under it" with scenarios {
  with_work_to_do(() => {
    if each(false, true) { _ = gloss("accept b:1.1") }
    words = each("Em i kukim kaukau.", "Em kukim", "Em kaukau kukim", "Em kukím kaukau", "")
    sheet = "b:1 {words}\n> She roasts sweet potato.\n1.1 ? em=3SG\n"
    expect gloss("fill b -", sheet) == "Nothing new to confirm."
    expect refused("fill b -", sheet.replace("? ", ""))
      == "sheet line 3: b:1 no longer has the words in its heading"
  })
}

test "a private text's sheet isn't quoted when it's read into another text" with scenarios {
  with_work_to_do(() => {
    sheet = "# private\nrite:1 Em kuk.\n1.2 kuk=burn\n1.1 em\nEm kuk.\n"
    expect sheet_faults("b", sheet) == """
      sheet line 2: this heading names a text other than b
      sheet line 3: this answer isn't under the heading of b:1
      sheet line 4: this answer isn't under the heading of b:1
      sheet line 5: this is neither a heading nor a row
      """
  })
}

test "a sheet is refused for a missing text, or from a bad file" with scenarios {
  with_texts(() => {
    expect refused("fill river -") == "there's no text called river"
    expect refused("fill garden nothing.txt") == "\"nothing.txt\": no such file or folder"
    write_file("latin1.txt", [u8('#'), 0xe9])
    expect refused("fill garden latin1.txt") == "the sheet isn't UTF-8"
  })
}

test "a sheet of words that were saved with invisible characters reads back" with scenarios {
  spellings = [`\u2060`, `wok.\u2060`, `\ufeffem`, "a=b"]
  with_saved_words(spellings.map(spelling => `{"spelling":"` + spelling + `"}`), () => {
    sheet = gloss("sheet a")
    expect sheet.lines()[1..] == ["1.1 =", "1.2 wok.=", "1.3 em=", "1.4 a=b="]
    expect gloss("fill a -", sheet) == "Nothing new to confirm."
    expect gloss("fill a -", "{sheet}X").starts_with("Confirmed a:1.4: a=b=X")
  })
}

test "a row that's corrected but still marked is skipped with a warning" with scenarios {
  with_suggestion_and_rejection(() => {
    sheet = "a:2 Em kuk.\n2.1 em=3SG\n2.2 ? kuk=burn\n2.2 ? kuk=cook\n2.1 ? em=he\n"
    expect gloss("fill a - --dry-run", sheet) == """
      Confirmed a:2.1: em=3SG
      New entries: em=3SG
      New suggestions: 1 in a.
      Skipped sheet line 3: it's still marked, but isn't a suggestion for a:2.2.
      This was a dry run, so nothing was saved.
      """
  })
}

fn warning(sheet_line: Int, word: Str) -> Text {
  "Skipped sheet line {sheet_line}: it's still marked, but isn't a suggestion for {word}."
}

test "warnings come in the file's order, whatever the headings and however a row is wrong"
    with scenarios {
  with_suggestion_and_rejection(() => {
    entries = each("kuk=Cook", "kuk=cook\u{200b}", "burn", "kuk=", "kuk=a-b", "kuk=cook im=TR")
    sheet = "3.2 ? kuk=cook\n{each("", "a:1 kuk", "a:2 Mi go.")}\n2.2 ?? {entries}\n2.1 ? em=he\n"
    expect gloss("fill a -", sheet)
      == [
        "Nothing new to confirm.",
        warning(1, "a:3.2"),
        warning(3, "a:2.2"),
        warning(4, "a:2.1"),
      ].join("\n")
    expect refused("fill a -", "{sheet}Ask") == "sheet line 5: this is neither a heading nor a row"
  })
}

test "a marked row gets no warning if it's as printed, or its word is confirmed or missing"
    with scenarios {
  with_suggestion_and_rejection(() => {
    row = each(
      "2.2 ?? K\u{ad}uk-=cook",
      "2.1 ? em=",
      "2.2 ?",
      "1.1 ? a=b",
      "2.3 ? a=b",
      "4.1 ? a=b",
    )
    expect gloss("fill a -", row) == "Nothing new to confirm."
  })
}

test "a marked row is compared with the suggestions from just before its sheet" with scenarios {
  with_suggestion_and_rejection(() => {
    sheet = "a:2 Em kuk.\n2.1 em=3SG\n3.1 ? em=3SG\n"
    expect gloss("fill a -", sheet).ends_with(warning(3, "a:3.1"))
    expect gloss("fill a -", sheet) == "Nothing new to confirm."

    untouched = gloss("sheet a:2")
    _ = gloss("correct kuk=cook burn")
    expect gloss("fill a -", untouched) == "Nothing new to confirm.\n{warning(2, "a:2.2")}"
  })
}

test "an untouched sheet gets no warning for an old notebook's invisible part or gloss"
    with scenarios {
  word = saved_word([("wok", each("work", "\u{200b}")), ("\u{200b}", "3SG")])
  with_saved_words([word, `{"spelling":"wok"}`], () => {
    sheet = gloss("sheet a")
    expect sheet.contains("\n1.2 ? wok=") and sheet.ends_with(" =3SG")
    expect gloss("fill a -", sheet) == "Nothing new to confirm."
  })
}

test "a sheet with an unusual line break inside a line is refused" with scenarios {
  with_suggestion_and_rejection(() => {
    reason = "this has an unusual line break in it. Lines have to end in LF or CR LF"
    expect refused("fill a -", "a:2 Em kuk.\n2.1 em=3SG\n2.2 ? kuk=cook\u{2028}2.2 kuk=burn\n")
      == "sheet line 3: {reason}"
    expect refused("fill a -", "a:2 Em kuk.\r2.1 em=3SG\r") == "sheet line 1: {reason}"

    // Such a line doesn't begin a block, end one or count as an earlier answer.
    sheet = "a:2 Em kuk.\na:3 Em\u{b}kuk gaden\n2.1\u{c}em=he\n2.1 em=3SG\n3.1 em=3SG\n"
    expect sheet_faults("a", sheet) == """
      sheet line 2: {reason}
      sheet line 3: {reason}
      sheet line 5: this answer isn't under the heading of a:3
      """
  })
}

test "a gloss of only an invisible character isn't confirmed" with scenarios {
  with_suggestion_and_rejection(() => {
    expect gloss("fill a -", "a:3 Em kuk gaden\n3.1 em=\u{200b}\n3.2 ? kuk=cook\n3.3 ?\n")
      == "Nothing new to confirm.\n{warning(3, "a:3.2")}"
    expect refused("confirm a:2.1 em=\u{200b}").starts_with("a gloss is one word")
  })
}

// An earlier release confirmed the first two words, each with a gloss that can't be seen.
fn with_blank_glosses(scene: fn()) {
  words = [saved_word([("Em", "\u{200b}")]), saved_word([("wok", "work"), ("im", "\u{200b}")])]
  with_saved_words(words + [`{"spelling":"kukim"}`], scene)
}

test "wherever a new gloss is typed, one of only invisible characters acts as an empty one"
    with scenarios {
  with_blank_glosses(() => {
    // The gloss goes in place of the _.
    (command, row) = each(
      ("confirm a:1.3 kukim=_", ""),
      ("confirm a:1.2 wok=_ im=TR --replace", ""),
      ("correct wok=work '_'", ""),
      ("divide wok=work wo=_ k=PL", ""),
      ("join wokim=_ wok=work im=\u{200b}", ""),
      ("fill a -", "1.1 em=_"),
      ("fill a -", "1.3 kukim=_"),
      ("fill a -", "1.3 ? kukim=_"),
      ("fill a -", "1.3 kuk=_ im=TR"),
      ("fill a -", "1.3 kuk=cook im=_"),
    )
    sheet = "a:1 Em wokim kukim\n{row}"
    empty = run_command(command.replace("_", ""), input: sheet.replace("_", ""))
    saved = read_file("glosses.json")
    for unseen in ["\u{ad}", "\u{200b}", "\u{2060}", "\u{feff}", "\u{200b}\u{ad}\u{200b}"] {
      expect run_command(command.replace("_", unseen), input: sheet.replace("_", unseen)) == empty
      expect read_file("glosses.json") == saved
    }
  })
}

test "a blank gloss that's already saved can be found and mended" with scenarios {
  with_blank_glosses(() => {
    expect gloss("examples em=\u{200b}").starts_with("a:1\n")
    expect gloss("correct em=\u{200b} 3SG") == """
      Changed em=\u{200b} to em=3SG in 1 confirmed word.
      a: 1 word changed
        em=\u{200b}  →  em=3SG  at 1.1
      """
    _ = gloss(each("divide im=\u{200b} i=TR m=PL", "join wokim=make wok=work im=\u{200b}"))
    expect not gloss("dictionary").contains("\u{200b}")
  })
}

test "a generated session agrees with a plain model of the notebook" (seed: u64) with scenarios {
  set_time_limit(120s)
  with_no_notebook(() => sessions.play(seed))
}

test "a generated session with worksheets agrees with it too" (seed: u64) with scenarios {
  set_time_limit(120s)
  with_no_notebook(() => sessions.play(seed, has_sheets: true))
}

test "a generated session with merges agrees with it too" (seed: u64) with scenarios {
  set_time_limit(120s)
  with_no_notebook(() => sessions.play(seed, has_sheets: true, has_merges: true))
}

table Change | arguments: Str {
  add        | "add new garden.txt"
  private    | "private garden"
  confirm    | "confirm garden:1.2 wokim=build --replace"
  accept     | "accept house"
  fill       | "fill house house.sheet"
  reject     | "reject house:1.1"
  divide     | "divide wokim=make wok=work im=TR"
  retype     | "retype garden:1 --words 'Em i wokim gaden.'"
  merge      | "merge garden house"
  remove     | "remove rite --force"
}

test "two commands at once act as if one ran after the other" (first: Change, second: Change)
    with scenarios {
  set_time_limit(120s)
  with_undivided_entry(() => check_concurrent(first.arguments, second.arguments))
}

test "two first texts at once both get into the new notebook" with scenarios {
  with_no_notebook(() => check_concurrent("add garden garden.txt", "add rite rite.txt --private"))
}

test "whatever fails, the notebook is the old one or the new one" with scenarios {
  set_time_limit(120s)
  with_undivided_entry(() => check_all_or_nothing(each(Change.all).arguments, reads: [
    "texts", "show garden",
  ]))
}
