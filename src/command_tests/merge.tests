// `merge`.
import server/scenarios { write_file }
import ../main { gloss, refused, sheet_faults, with_no_notebook }
import ./fixtures { with_texts }

// A story in three parts, with one before it in the notebook, and one after another text.
fn with_parts(scene: fn()) {
  with_no_notebook(() => {
    _ = gloss("add end -", "Pinis!\n> The end.")
    _ = gloss("add story -", "Em wokim gaden.\n> She makes a garden.\nEm kuk.")
    _ = gloss("add hunt -", "Mi painim pik.\n> I look for a pig.")
    _ = gloss("add part2 -", "Em kukim kaukau,\n> She cooks sweet potato,\nna mi kuk.")
    _ = gloss("confirm story:1.1 em=3SG")
    _ = gloss("confirm story:1.2 wok=work im=TR")
    _ = gloss("confirm hunt:1.1 mi=1SG")
    _ = gloss("confirm part2:1.2 kuk=cook im=TR")
    _ = gloss("confirm part2:1.3 kaukau=sweet.potato")
    _ = gloss("reject part2:2.3")
    scene()
  })
}

test "a part's lines move to the end of a text, with all that was decided" with scenarios {
  with_parts(() => {
    reply = "Merged part2 into story, as lines 3 to 4."
    expect gloss("merge story part2 --dry-run")
      == "{reply}\nThis was a dry run, so nothing was saved."
    expect gloss("merge story part2") == reply
    expect gloss("merge story end") == "Merged end into story, as line 5."
    expect gloss("show story") == """
      story:1
        1    2        3
        Em   wokim    gaden.
        Em   wok-im   gaden
        3SG  work-TR  ***
        ‘She makes a garden.’

      story:2
        1     2
        Em    kuk.
        Em    kuk
        ?3SG  ?cook

      story:3
        1     2        3
        Em    kukim    kaukau,
        Em    kuk-im   kaukau
        ?3SG  cook-TR  sweet.potato
        ‘She cooks sweet potato,’

      story:4
        1    2     3
        na   mi    kuk.
        na   mi    kuk
        ***  ?1SG  ***

      story:5
        1
        Pinis!
        Pinis
        ***
        ‘The end.’
      """
    expect gloss("texts") == """
      text   lines  confirmed  suggested  unknown
      story      5          4          4        4
      hunt       1          1          0        2
      """
    expect gloss("add part2 -", "Orait.") == "Added part2: 1 line, 1 word."
  })
}

test "merging is refused for a missing text, or the same one twice" with scenarios {
  with_parts(() => {
    expect refused("merge story story") == "story can't be merged into itself"
    expect refused("merge {each("tale part2", "story tale", "tale tale")}")
      == "there's no text called tale"
  })
}

test "blank lines and barred words are merged like any others" with scenarios {
  with_parts(() => {
    _ = gloss("retype story:2 --words ''")
    _ = gloss("retype end:1 --words ''")
    _ = gloss("reject hunt:1.3")
    blank = gloss("show end")
    expect gloss("merge story end") == "Merged end into story, as line 3."
    expect gloss("merge story hunt") == "Merged hunt into story, as line 4."
    expect gloss("show story:3") == blank.replace("end:1", "story:3")
    _ = gloss("add new -", "pik")
    expect gloss("confirm new:1.1 pik=pig") == "Confirmed new:1.1: pik=pig"
  })
}

test "a private part isn't merged into a public text" with scenarios {
  with_texts(() => {
    expect refused("merge garden rite {each("", "--dry-run")}")
      == "rite is private, and garden isn't. Mark garden private first, or rite public"
  })
}

test "whatever is merged into a private text is private" with scenarios {
  with_texts(() => {
    if each(false, true) { _ = gloss("private garden") }
    expect gloss("merge rite garden") == "Merged garden into rite, as lines 2 to 3."
    expect gloss("unknown") == "No form is unknown.\nLeft out: 1 private text."
  })
}

test "a merge that breaks a tie the other way reports every text that it affects" with scenarios {
  with_no_notebook(() => {
    _ = gloss("add story -", "Em kuk.")
    _ = gloss("add hunt -", "kuk kuk")
    _ = gloss("add rite - --private", "Tambaran kuk.")
    _ = gloss("add end -", "kuk, na kuk")
    _ = gloss("confirm hunt:1.1 kuk=burn")
    _ = gloss("confirm end:1.1 kuk=cook")
    expect gloss("merge story end") == """
      Merged end into story, as line 2.
      story: 2 words changed
        ??kuk=burn  →  ??kuk=cook  at 1.2, 2.3
      hunt: 1 word changed
        ??kuk=burn  →  ??kuk=cook  at 1.2
      rite (private): 1 word changed, in line 1
      """
    expect gloss("merge rite story") == """
      Merged story into rite, as lines 2 to 3.
      hunt: 1 word changed
        ??kuk=cook  →  ??kuk=burn  at 1.2
      rite (private): 3 words changed
        ??kuk=cook  →  ??kuk=burn  at 1.2, 2.2, 3.3
      """
  })
}

test "after a merge, the text's old sheet is read back, and the part's is refused" with scenarios {
  with_parts(() => {
    own = gloss("sheet story").replace("gaden=", "gaden=garden").replace("2.2 ?", "2.2")
    other = gloss("sheet part2:1").replace("1.1 ?", "1.1")
    _ = gloss("merge story part2")
    _ = gloss("merge story end")
    expect sheet_faults("story", other) == """
      sheet line 1: this heading names a text other than story
      sheet line 3: this answer isn't under the heading of story:1
      """
    expect gloss("fill story -", own) == """
      Confirmed story:1.3: gaden=garden
      Confirmed story:2.2: kuk=cook
      New entries: gaden=garden
      """
  })
}

test "a text that was edited to have no lines can be merged" with scenarios {
  with_no_notebook(() => {
    write_file("glosses.json", `{"texts":[{"name":"a","is_private":false,"lines":[]}]}`)
    _ = gloss("add b -", "Em")
    expect gloss("merge a b --dry-run").starts_with("Merged b into a, as line 1.\n")
    expect gloss("merge b a") == "Merged a into b, with no lines."
  })
}
