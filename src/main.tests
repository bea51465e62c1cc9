// These tests run the real main on a simulated machine.
import server/scenarios {
  check_all_or_nothing, check_concurrent, read_file, run_command, write_file,
}
import ./command_tests/fixtures {
  saved_word, with_analyses, with_saved_words, with_texts, with_undivided_entry,
}
import ./sessions

pub const garden = "Em wokim gaden.\n> She makes a garden.\nMi kuk, na em kukim kaukau.\n"
const rite = "Tambaran wokim mambu.\n> The spirit makes the flutes.\n"

// Starts a machine that has just the transcripts garden.txt and rite.txt.
pub fn with_no_notebook(scene: fn()) {
  scenarios.run(main, autostart: false, files: [("garden.txt", garden), ("rite.txt", rite)], scene)
}

// Runs a command that has to succeed, and returns what it printed, less the last newline.
pub fn gloss(arguments: Str, input: Str = "") -> Text {
  result = run_command(arguments, input: input)
  expect result.stderr == "" and result.exit_code == 0
  result.stdout.trim_suffix("\n")
}

// Runs a command that has to fail and leave the notebook alone, and returns its message.
pub fn refused(arguments: Str, input: Str = "") -> Text {
  saved = read_file("glosses.json")
  result = run_command(arguments, input: input)
  expect result.stdout == "" and result.exit_code == 1 and read_file("glosses.json") == saved
  result.stderr.trim_prefix("gloss: ").trim_suffix("\n")
}

// Reads back a sheet that has to be refused, and returns its faults, one on each line.
pub fn sheet_faults(name: Str, sheet: Str) -> Text {
  refused("fill {name} -", sheet).replace("\ngloss: ", "\n")
}

test "a notebook that was edited to have two texts of one name is refused" with scenarios {
  with_texts(() => {
    saved = read_file("glosses.json") else panic("it was just saved")
    write_file("glosses.json", saved.replace(`"rite"`, `"garden"`))
    expect refused("why garden:1.1").starts_with("the notebook can't be read")
  })
}

test "a notebook with a damaged private text is refused, and isn't quoted" with scenarios {
  with_analyses(() => {
    (sound, damaged) = each(
      (`"is_private":true,`, ""),
      (`"Tambaran","gloss"`, `"Tambaron","gloss"`),
      (`"spirit"`, `"spirit Tambaran"`),
      (`"spelling":"mambu"`, `"mambu":""`),
      (`"mambu"`, "mambu"),
    )
    saved = read_file("glosses.json") else panic("it was just saved")
    write_file("glosses.json", saved.replace(sound, damaged))
    message = refused("unknown")
    expect message.starts_with("the notebook can't be read")
    expect not ["Tambar", "spirit", "mambu"].any(word => message.contains(word))
  })
}

test "a damaged notebook is never saved over" (position: u16) with scenarios {
  with_texts(() => {
    saved = read_file("glosses.json") else panic("it was just saved")
    write_file("glosses.json", saved[..Int(position) % saved.size])
    expect refused("add new rite.txt").starts_with("the notebook can't be read")
  })
}

test "a word is suggested as it was most often confirmed, with ?? if it has had rivals"
    with scenarios {
  with_texts(() => {
    _ = gloss("add new -", "EM em em em")
    _ = gloss("confirm garden:1.1 em=3SG")
    expect gloss("show new --plain").lines()[2..]
      == ["  EM    em    em    em", "  ?3SG  ?3SG  ?3SG  ?3SG"]

    // The many suggestions of 3SG weigh nothing.
    _ = gloss("confirm new:1.2 em=that")
    expect gloss("show new").ends_with("  ??3SG  that  ??3SG  ??3SG")
    _ = gloss("confirm new:1.3 em=that")
    expect gloss("show new").ends_with("  ??that  that  that  ??that")
    expect gloss("show garden:1").contains("\n  3SG  ")
  })
}

test "a word is recognized after a word processor has curled its first apostrophe" with scenarios {
  with_texts(() => {
    _ = gloss("add new -", "'ana ‘ana")
    _ = gloss(`confirm new:1.1 "'ana=eat"`)
    expect gloss("show new --plain").lines()[2..] == ["  'ana  ‘ana", "  eat   ?eat"]
  })
}

test "a word is recognized, and lined up, with an invisible character in it" with scenarios {
  with_texts(() => {
    _ = gloss("confirm garden:1.2 wok=work im=TR")
    expect gloss("add b -", "wo\u{ad}kim wok\u{200b}im wokim.\u{2060}\n")
      == "Added b: 1 line, 3 words."
    expect gloss("show b").ends_with("  ?work-TR  ?work-TR  ?work-TR")
    expect gloss("show b").lines()[..4] == [
      "b:1",
      "  1         2         3",
      "  wo\u{ad}kim     wok\u{200b}im     wokim.\u{2060}",
      "  wo\u{ad}k-im    wok\u{200b}-im    wok-im",
    ]
  })
}

test "a new word is suggested from parts that were confirmed in others" with scenarios {
  with_texts(() => {
    _ = gloss("confirm garden:1.2 wok=work im=TR")
    _ = gloss("confirm garden:2.2 kuk=cook")
    expect gloss("show garden:2 --plain") == """
      garden:2
        Mi   kuk,  na   em   kukim     kaukau.
        Mi   kuk   na   em   kuk-im    kaukau
        ***  cook  ***  ***  ?cook-TR  ***
      """
  })
}

test "words that were saved with invisible characters keep their places, and are matched"
    with scenarios {
  spellings = [`wo\u00adkim`, `\ufeffwokim`, `wokim\u200b`, "wokim", `wo\u200ckim`, `\u2060`]
  with_saved_words(spellings.map(spelling => `{"spelling":"` + spelling + `"}`), () => {
    expect gloss("unknown").lines()[1].starts_with("    4  wokim  a:1.1 ")
    expect gloss("confirm a:1.1 wok=work {each("im", "i\u{ad}m")}=TR")
      == "Confirmed a:1.1: wok=work im=TR\nNew suggestions: 3 in a."
    expect gloss("show a").lines()[3].words().list().join(" ")
      == "wo\u{ad}k-im \u{feff}wok-im wok-im\u{200b} wok-im wo\u{200c}kim \u{2060}"
  })
}

test "a saved part keeps an invisible character at its start, and has the usual entry"
    with scenarios {
  word = saved_word([("wok", "work"), ("\u{ad}im", "TR")])
  with_saved_words([word, word], () => {
    expect gloss("withdraw a:1.2") == "Withdrew 1 decision."
    expect gloss("show a").lines()[3] == "  wok-\u{ad}im   wok\u{ad}-im"
    expect gloss("dictionary").contains("\nim=TR ")
    expect gloss("correct im=TR OBJ").starts_with("Changed im=TR to im=OBJ in 1 confirmed word.")
  })
}

test "a saved part that's wholly invisible doesn't stop its word from being corrected"
    with scenarios {
  with_saved_words([saved_word([("wok", "work"), ("\u{200b}", "3SG")])], () => {
    _ = gloss("correct wok=work do")
    expect gloss("show a").ends_with("  do-3SG")
  })
}

test "unknown forms are listed by frequency, with no help from a private text" with scenarios {
  with_texts(() => {
    _ = gloss("confirm garden:1.2 wok=work im=TR")
    _ = gloss("confirm garden:2.2 kuk=cook")
    expect gloss("unknown") == """
      count  form    first at    example
          2  em      garden:1.1  Em wokim gaden.
          1  gaden   garden:1.3  Em wokim gaden.
          1  kaukau  garden:2.6  … kuk, na em kukim kaukau.
          1  mi      garden:2.1  Mi kuk, na em kukim …
          1  na      garden:2.3  Mi kuk, na em kukim kaukau.
      Left out: 1 private text.
      """
    expect gloss("unknown --text rite --top 1") == """
      count  form   first at  example
          1  mambu  rite:1.3  Tambaran wokim mambu.
      This is from a private text.
      """
    _ = gloss("reject garden:2.5")
    expect gloss("unknown").contains("1  kukim ")
    _ = gloss("private garden")
    expect gloss("unknown") == "No form is unknown.\nLeft out: 2 private texts."
  })
}

test "the dictionary and its examples leave out private texts and mere suggestions" with scenarios {
  with_analyses(() => {
    expect gloss("dictionary") == """
      entry     uses  first at    example
      kuk=cook     1  garden:2.2  Mi kuk, na em kukim kaukau.
      Left out: 1 private text.
      """
    expect gloss("dictionary --text rite").lines().map(line => line.cut(' ').0)
      == ["entry", "im=TR", "tambaran=spirit", "wok=work", "This"]
    expect gloss("examples im=TR") == "There's no example of im=TR.\nLeft out: 1 private text."
    expect gloss("examples im=TR --text rite") == """
      rite:1 (private)
        Tambaran  wokim    mambu.
        Tambaran  wok-im   mambu
        spirit    work-TR  ***
        ‘The spirit makes the flutes.’
      This is from a private text.
      """
    _ = gloss("accept garden:2")
    expect gloss("examples kuk=cook").count("garden:2\n") == 1
  })
}

test "why gives the evidence for a suggestion, but doesn't quote a private text" with scenarios {
  with_analyses(() => {
    expect gloss("why garden:2.5") == """
      kukim is suggested here as kuk=cook im=TR.

      kuk=cook im=TR: put together from parts of other words
        kuk=cook  garden:2.2  Mi kuk, na em kukim kaukau.
        im=TR     (private)
      """
    expect gloss("why garden:1.2").contains("wok=work im=TR: confirmed 1 time\n")
    expect gloss("why garden:1.3") == "gaden isn't made of known parts in a known order."
    expect gloss("why rite:1.2").contains("rite:1.2  Tambaran wokim mambu.")
  })
}

test "a long name, word or gloss adds no padding to a list's other rows" with scenarios {
  with_no_notebook(() => {
    long = "x".repeat(300)
    _ = gloss("add garden -", "wokim kukim {long}im na {long}")
    _ = gloss("add {long} -", "em {long}a")
    _ = gloss("confirm garden:1.1 wok=work im=TR")
    _ = gloss("confirm garden:1.2 kuk={long} im=TR")
    _ = gloss("confirm garden:1.3 {long}=long im=TR")
    listed = gloss(each("texts", "unknown", "dictionary", "why garden:1.2", "correct im=TR OBJ"))
    expect listed.contains(long) and not listed.contains(" ".repeat(40))
  })
}

test "a sheet of words that were saved with invisible characters reads back" with scenarios {
  spellings = [`\u2060`, `wok.\u2060`, `\ufeffem`, "a=b"]
  with_saved_words(spellings.map(spelling => `{"spelling":"` + spelling + `"}`), () => {
    sheet = gloss("sheet a")
    expect sheet.lines()[1..] == ["1.1 =", "1.2 wok.=", "1.3 em=", "1.4 a=b="]
    expect gloss("fill a -", sheet) == "Nothing new to confirm."
    expect gloss("fill a -", "{sheet}X").starts_with("Confirmed a:1.4: a=b=X")
  })
}

// An earlier release confirmed the first two words, each with a gloss that can't be seen.
fn with_blank_glosses(scene: fn()) {
  words = [saved_word([("Em", "\u{200b}")]), saved_word([("wok", "work"), ("im", "\u{200b}")])]
  with_saved_words(words + [`{"spelling":"kukim"}`], scene)
}

test "wherever a new gloss is typed, one of only invisible characters acts as an empty one"
    with scenarios {
  with_blank_glosses(() => {
    // The gloss goes in place of the _.
    (command, row) = each(
      ("confirm a:1.3 kukim=_", ""),
      ("confirm a:1.2 wok=_ im=TR --replace", ""),
      ("correct wok=work '_'", ""),
      ("divide wok=work wo=_ k=PL", ""),
      ("join wokim=_ wok=work im=\u{200b}", ""),
      ("fill a -", "1.1 em=_"),
      ("fill a -", "1.3 kukim=_"),
      ("fill a -", "1.3 ? kukim=_"),
      ("fill a -", "1.3 kuk=_ im=TR"),
      ("fill a -", "1.3 kuk=cook im=_"),
    )
    sheet = "a:1 Em wokim kukim\n{row}"
    empty = run_command(command.replace("_", ""), input: sheet.replace("_", ""))
    saved = read_file("glosses.json")
    for unseen in ["\u{ad}", "\u{200b}", "\u{2060}", "\u{feff}", "\u{200b}\u{ad}\u{200b}"] {
      expect run_command(command.replace("_", unseen), input: sheet.replace("_", unseen)) == empty
      expect read_file("glosses.json") == saved
    }
  })
}

test "a blank gloss that's already saved can be found and mended" with scenarios {
  with_blank_glosses(() => {
    expect gloss("examples em=\u{200b}").starts_with("a:1\n")
    expect gloss("correct em=\u{200b} 3SG") == """
      Changed em=\u{200b} to em=3SG in 1 confirmed word.
      a: 1 word changed
        em=\u{200b}  →  em=3SG  at 1.1
      """
    _ = gloss(each("divide im=\u{200b} i=TR m=PL", "join wokim=make wok=work im=\u{200b}"))
    expect not gloss("dictionary").contains("\u{200b}")
  })
}

test "a generated session agrees with a plain model of the notebook" (seed: u64) with scenarios {
  set_time_limit(120s)
  with_no_notebook(() => sessions.play(seed))
}

test "a generated session with worksheets agrees with it too" (seed: u64) with scenarios {
  set_time_limit(120s)
  with_no_notebook(() => sessions.play(seed, has_sheets: true))
}

test "a generated session with merges agrees with it too" (seed: u64) with scenarios {
  set_time_limit(120s)
  with_no_notebook(() => sessions.play(seed, has_sheets: true, has_merges: true))
}

table Change | arguments: Str {
  add        | "add new garden.txt"
  private    | "private garden"
  confirm    | "confirm garden:1.2 wokim=build --replace"
  accept     | "accept house"
  fill       | "fill house house.sheet"
  reject     | "reject house:1.1"
  divide     | "divide wokim=make wok=work im=TR"
  retype     | "retype garden:1 --words 'Em i wokim gaden.'"
  merge      | "merge garden house"
  remove     | "remove rite --force"
}

test "two commands at once act as if one ran after the other" (first: Change, second: Change)
    with scenarios {
  set_time_limit(120s)
  with_undivided_entry(() => check_concurrent(first.arguments, second.arguments))
}

test "two first texts at once both get into the new notebook" with scenarios {
  with_no_notebook(() => check_concurrent("add garden garden.txt", "add rite rite.txt --private"))
}

test "whatever fails, the notebook is the old one or the new one" with scenarios {
  set_time_limit(120s)
  with_undivided_entry(() => check_all_or_nothing(each(Change.all).arguments, reads: [
    "texts", "show garden",
  ]))
}
