// Words, parts and glosses that an earlier release saved with invisible characters.
import server/scenarios { read_file, run_command, write_file }
import ../main { gloss }
import ./fixtures { saved_word, with_saved_words }

test "words that were saved with invisible characters keep their places, and are matched"
    with scenarios {
  spellings = [`wo\u00adkim`, `\ufeffwokim`, `wokim\u200b`, "wokim", `wo\u200ckim`, `\u2060`]
  with_saved_words(spellings.map(spelling => `{"spelling":"` + spelling + `"}`), () => {
    expect gloss("unknown").lines()[1].starts_with("    4  wokim  a:1.1 ")
    expect gloss("confirm a:1.1 wok=work {each("im", "i\u{ad}m")}=TR")
      == "Confirmed a:1.1: wok=work im=TR\nNew suggestions: 3 in a."
    expect gloss("show a").lines()[3].words().list().join(" ")
      == "wo\u{ad}k-im \u{feff}wok-im wok-im\u{200b} wok-im wo\u{200c}kim \u{2060}"
  })
}

test "a saved part keeps an invisible character at its start, and has the usual entry"
    with scenarios {
  word = saved_word([("wok", "work"), ("\u{ad}im", "TR")])
  with_saved_words([word, word], () => {
    expect gloss("withdraw a:1.2") == "Withdrew 1 decision."
    expect gloss("show a").lines()[3] == "  wok-\u{ad}im   wok\u{ad}-im"
    expect gloss("dictionary").contains("\nim=TR ")
    expect gloss("correct im=TR OBJ").starts_with("Changed im=TR to im=OBJ in 1 confirmed word.")
  })
}

test "a saved part that's wholly invisible doesn't stop its word from being corrected"
    with scenarios {
  with_saved_words([saved_word([("wok", "work"), ("\u{200b}", "3SG")])], () => {
    _ = gloss("correct wok=work do")
    expect gloss("show a").ends_with("  do-3SG")
  })
}

test "a saved analysis that parts a letter from its accent is listed, but never suggested"
    with scenarios {
  parted = saved_word([("ke\u{200b}", "see"), ("\u{301}", "PST")])
  with_saved_words([parted, saved_word([("ké", "eye")]), `{"spelling":"ké"}`], () => {
    expect gloss("sheet a").lines()[1..] == ["1.3 ké="]

    // A word that has turned analyses down passes over it, and doesn't count it as a rival.
    _ = gloss("reject a:1.3")
    _ = gloss("correct ké=eye face")
    saved = read_file("glosses.json") else panic("it was just saved")
    write_file("glosses.json", saved.replace_first("see", "look"))
    expect gloss("sheet a").lines()[1..] == ["1.3 ? ke=look \u{301}=PST", "1.3 ? ké=face"]
  })
}

test "a sheet of words that were saved with invisible characters reads back" with scenarios {
  spellings = [`\u2060`, `wok.\u2060`, `\ufeffem`, "a=b"]
  with_saved_words(spellings.map(spelling => `{"spelling":"` + spelling + `"}`), () => {
    sheet = gloss("sheet a")
    expect sheet.lines()[1..] == ["1.1 =", "1.2 wok.=", "1.3 em=", "1.4 a=b="]
    expect gloss("fill a -", sheet) == "Nothing new to confirm."
    expect gloss("fill a -", "{sheet}X").starts_with("Confirmed a:1.4: a=b=X")
  })
}

// An earlier release confirmed the first two words, each with a gloss that can't be seen.
fn with_blank_glosses(scene: fn()) {
  words = [saved_word([("Em", "\u{200b}")]), saved_word([("wok", "work"), ("im", "\u{200b}")])]
  with_saved_words(words + [`{"spelling":"kukim"}`], scene)
}

test "a blank gloss that's already saved can be found and mended" with scenarios {
  with_blank_glosses(() => {
    expect gloss("examples em=\u{200b}").starts_with("a:1\n")
    expect gloss("correct em=\u{200b} 3SG") == """
      Changed em=\u{200b} to em=3SG in 1 confirmed word.
      a: 1 word changed
        em=\u{200b}  →  em=3SG  at 1.1
      """
    _ = gloss(each("divide im=\u{200b} i=TR m=PL", "join wokim=make wok=work im=\u{200b}"))
    expect not gloss("dictionary").contains("\u{200b}")
  })
}

test "wherever a new gloss is typed, one of only invisible characters acts as an empty one"
    with scenarios {
  with_blank_glosses(() => {
    // The gloss goes in place of the _.
    (command, row) = each(
      ("confirm a:1.3 kukim=_", ""),
      ("confirm a:1.2 wok=_ im=TR --replace", ""),
      ("correct wok=work '_'", ""),
      ("divide wok=work wo=_ k=PL", ""),
      ("join wokim=_ wok=work im=\u{200b}", ""),
      ("fill a -", "1.1 em=_"),
      ("fill a -", "1.3 kukim=_"),
      ("fill a -", "1.3 ? kukim=_"),
      ("fill a -", "1.3 kuk=_ im=TR"),
      ("fill a -", "1.3 kuk=cook im=_"),
    )
    sheet = "a:1 Em wokim kukim\n{row}"
    empty = run_command(command.replace("_", ""), input: sheet.replace("_", ""))
    saved = read_file("glosses.json")
    for unseen in ["\u{ad}", "\u{200b}", "\u{2060}", "\u{feff}", "\u{200b}\u{ad}\u{200b}"] {
      expect run_command(command.replace("_", unseen), input: sheet.replace("_", unseen)) == empty
      expect read_file("glosses.json") == saved
    }
  })
}
