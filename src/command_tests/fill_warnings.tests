// The warnings that `fill` gives about rows that are still marked.
import server/scenarios
import ../main { gloss, refused }
import ./fixtures { saved_word, with_saved_words, with_suggestion_and_rejection }

fn warning(sheet_line: Int, word: Str) -> Text {
  "Skipped sheet line {sheet_line}: it's still marked, but isn't a suggestion for {word}."
}

test "a row that's corrected but still marked is skipped with a warning" with scenarios {
  with_suggestion_and_rejection(() => {
    sheet = "a:2 Em kuk.\n2.1 em=3SG\n2.2 ? kuk=burn\n2.2 ? kuk=cook\n2.1 ? em=he\n"
    expect gloss("fill a - --dry-run", sheet) == """
      Confirmed a:2.1: em=3SG
      New entries: em=3SG
      New suggestions: 1 in a.
      Skipped sheet line 3: it's still marked, but isn't a suggestion for a:2.2.
      This was a dry run, so nothing was saved.
      """
  })
}

test "warnings come in the file's order, whatever the headings and however a row is wrong"
    with scenarios {
  with_suggestion_and_rejection(() => {
    entries = each("kuk=Cook", "kuk=cook\u{200b}", "burn", "kuk=", "kuk=a-b", "kuk=cook im=TR")
    sheet = "3.2 ? kuk=cook\n{each("", "a:1 kuk", "a:2 Mi go.")}\n2.2 ?? {entries}\n2.1 ? em=he\n"
    expect gloss("fill a -", sheet)
      == [
        "Nothing new to confirm.",
        warning(1, "a:3.2"),
        warning(3, "a:2.2"),
        warning(4, "a:2.1"),
      ].join("\n")
    expect refused("fill a -", "{sheet}Ask") == "sheet line 5: this is neither a heading nor a row"
  })
}

test "a marked row gets no warning if it's as printed, or its word is confirmed or missing"
    with scenarios {
  with_suggestion_and_rejection(() => {
    row = each(
      "2.2 ?? K\u{ad}uk-=cook",
      "2.1 ? em=",
      "2.2 ?",
      "1.1 ? a=b",
      "2.3 ? a=b",
      "4.1 ? a=b",
    )
    expect gloss("fill a -", row) == "Nothing new to confirm."
  })
}

test "a marked row is compared with the suggestions from just before its sheet" with scenarios {
  with_suggestion_and_rejection(() => {
    sheet = "a:2 Em kuk.\n2.1 em=3SG\n3.1 ? em=3SG\n"
    expect gloss("fill a -", sheet).ends_with(warning(3, "a:3.1"))
    expect gloss("fill a -", sheet) == "Nothing new to confirm."

    untouched = gloss("sheet a:2")
    _ = gloss("correct kuk=cook burn")
    expect gloss("fill a -", untouched) == "Nothing new to confirm.\n{warning(2, "a:2.2")}"
  })
}

test "a gloss of only an invisible character isn't confirmed" with scenarios {
  with_suggestion_and_rejection(() => {
    expect gloss("fill a -", "a:3 Em kuk gaden\n3.1 em=\u{200b}\n3.2 ? kuk=cook\n3.3 ?\n")
      == "Nothing new to confirm.\n{warning(3, "a:3.2")}"
    expect refused("confirm a:2.1 em=\u{200b}").starts_with("a gloss is one word")
  })
}

test "an untouched sheet gets no warning for an old notebook's invisible part or gloss"
    with scenarios {
  word = saved_word([("wok", each("work", "\u{200b}")), ("\u{200b}", "3SG")])
  with_saved_words([word, `{"spelling":"wok"}`], () => {
    sheet = gloss("sheet a")
    expect sheet.contains("\n1.2 ? wok=") and sheet.ends_with(" =3SG")
    expect gloss("fill a -", sheet) == "Nothing new to confirm."
  })
}

test "an untouched sheet gets no warning for a word that was edited to have a space"
    with scenarios {
  word = saved_word([("haus kuk", "kitchen")])
  with_saved_words([word, `{"spelling":"haus kuk"}`], () => {
    sheet = gloss("sheet a")
    expect sheet.ends_with("\n1.2 ? haus kuk=kitchen")
    expect gloss("fill a -", sheet) == "Nothing new to confirm."
    expect gloss("fill a -", sheet.replace("? haus", "?")).ends_with(warning(2, "a:1.2"))
  })
}
