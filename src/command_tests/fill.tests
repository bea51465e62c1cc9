// `fill`: the answers that it confirms, and then the faults that refuse a sheet.
import server/scenarios { read_file, write_file }
import ../main { gloss, refused, sheet_faults, with_no_notebook }
import ./fixtures { with_suggestion_and_rejection, with_texts, with_work_to_do }

test "a filled-in sheet confirms its answers, and can be read back again" with scenarios {
  with_work_to_do(() => {
    sheet = """
      \u{feff}# Checked on Friday
      b:3 painim em wok
        3.1\tPain=find  im=TR
      3.2
      3.3 wok=work

      b:1 Em kukim kaukau.
      > She roasts sweet potato.
      1.1 ? em=3SG
      1.2 ?? kuk=cook im=TR
      1.2 kuk=burn im=TR
      1.3 kaukau=
      1.3 kaukau=sweet.potato
      1.3 kaukau=sweet.potato
      """
    write_file("b.sheet", "{sheet}\n".replace("\n", "\r\n"))
    reply = """
      Confirmed b:1.2: kuk=burn im=TR
      Confirmed b:1.3: kaukau=sweet.potato
      Confirmed b:3.1: pain=find im=TR
      Confirmed b:3.3: wok=work
      New entries: kaukau=sweet.potato pain=find
      b: 1 word changed
        ??kuk=cook im=TR  →  kuk=burn im=TR  at 1.2
      rite (private): 1 word changed, in line 2
      New suggestions: 1 in rite (private).
      """
    expect gloss("fill b b.sheet --dry-run") == "{reply}\nThis was a dry run, so nothing was saved."
    expect gloss("fill b b.sheet") == reply
    expect gloss("fill b b.sheet") == "Nothing new to confirm."
    expect gloss("sheet b") == """
      b:1 Em kukim kaukau.
      > She roasts sweet potato.
      1.1 ? em=3SG

      b:3 "Painim em," wok.
      3.2 ? em=3SG
      """
  })
}

test "a new entry is listed once, however many words use it" with scenarios {
  with_no_notebook(() => {
    _ = gloss("add a -", "wara-wara wara wara")
    expect gloss(
      "fill a -",
      "a:1 wara-wara wara wara\n1.3 wara=watr\n1.2 wara=water\n1.1 wara=water wara=water",
    ).ends_with("\nNew entries: wara=water wara=watr")
  })
}

test "a sheet that's empty or untouched confirms nothing" with scenarios {
  with_work_to_do(() => {
    saved = read_file("glosses.json")
    name = each("b", "rite")
    expect gloss("fill {name} -", "") == "Nothing new to confirm."
    expect gloss("fill {name} -", gloss("sheet {name}")) == "Nothing new to confirm."
    expect read_file("glosses.json") == saved
  })
}

test "an old sheet never changes a confirmed word" with scenarios {
  with_work_to_do(() => {
    sheet = "b:1 Em kukim kaukau.\n1.1 em=3SG\n1.2 kuk=cook im=TR\n"
    _ = gloss("confirm b:1.2 kuk=burn im=TR")
    expect refused("fill b -", sheet)
      == "sheet line 3: kukim is already confirmed as kuk=burn im=TR. To change it, use confirm --replace"
    expect gloss("fill b -", sheet.replace("kuk=cook", "Kuk-=burn")) == "Confirmed b:1.1: em=3SG"
  })
}

test "every fault in a sheet is listed, in order, and no answer is confirmed" with scenarios {
  with_work_to_do(() => {
    sheet = """
      b:1 Em kukim kaukau.
      1.1 em=3SG
      1.2 kuk=cook im=TR
      1.2 kuk=burn im=TR

      b:3 "Painim em," wok.
      3.1 pan=find im=TR
      3.1 pin=find im=TR
      Ask again on Friday
      3.2 em
      3.4 em=3SG
      1.1 em=3SG
      b:1 em kukim kaukau
      1.2 kuk=cook im=TR
      b:9 Em.
      9.1 em=3SG
      """
    expect sheet_faults("b", sheet) == """
      sheet line 4: 1.2 was answered above as kuk=cook im=TR
      sheet line 7: the parts pan=find im=TR don't join up to spell Painim
      sheet line 8: the parts pin=find im=TR don't join up to spell Painim
      sheet line 8: 3.1 was answered above as pan=find im=TR
      sheet line 9: this is neither a heading nor a row
      sheet line 10: write em as FORM=GLOSS, as in wok=work
      sheet line 11: b:3 has only 3 words
      sheet line 12: this answer isn't under the heading of b:1
      sheet line 14: 1.2 was answered above as kuk=burn im=TR
      sheet line 16: b has only 3 lines
      """
  })
}

test "a heading has to have just its line's words, if there's an answer under it" with scenarios {
  with_work_to_do(() => {
    if each(false, true) { _ = gloss("accept b:1.1") }
    words = each("Em i kukim kaukau.", "Em kukim", "Em kaukau kukim", "Em kukím kaukau", "")
    sheet = "b:1 {words}\n> She roasts sweet potato.\n1.1 ? em=3SG\n"
    expect gloss("fill b -", sheet) == "Nothing new to confirm."
    expect refused("fill b -", sheet.replace("? ", ""))
      == "sheet line 3: b:1 no longer has the words in its heading"
  })
}

test "a private text's sheet isn't quoted when it's read into another text" with scenarios {
  with_work_to_do(() => {
    sheet = "# private\nrite:1 Em kuk.\n1.2 kuk=burn\n1.1 em\nEm kuk.\n"
    expect sheet_faults("b", sheet) == """
      sheet line 2: this heading names a text other than b
      sheet line 3: this answer isn't under the heading of b:1
      sheet line 4: this answer isn't under the heading of b:1
      sheet line 5: this is neither a heading nor a row
      """
  })
}

test "a sheet is refused for a missing text, or from a bad file" with scenarios {
  with_texts(() => {
    expect refused("fill river -") == "there's no text called river"
    expect refused("fill garden nothing.txt") == "\"nothing.txt\": no such file or folder"
    write_file("latin1.txt", [u8('#'), 0xe9])
    expect refused("fill garden latin1.txt") == "the sheet isn't UTF-8"
  })
}

test "a sheet with an unusual line break inside a line is refused" with scenarios {
  with_suggestion_and_rejection(() => {
    reason = "this has an unusual line break in it. Lines have to end in LF or CR LF"
    expect refused("fill a -", "a:2 Em kuk.\n2.1 em=3SG\n2.2 ? kuk=cook\u{2028}2.2 kuk=burn\n")
      == "sheet line 3: {reason}"
    expect refused("fill a -", "a:2 Em kuk.\r2.1 em=3SG\r") == "sheet line 1: {reason}"

    // Such a line doesn't begin a block, end one or count as an earlier answer.
    sheet = "a:2 Em kuk.\na:3 Em\u{b}kuk gaden\n2.1\u{c}em=he\n2.1 em=3SG\n3.1 em=3SG\n"
    expect sheet_faults("a", sheet) == """
      sheet line 2: {reason}
      sheet line 3: {reason}
      sheet line 5: this answer isn't under the heading of a:3
      """
  })
}
