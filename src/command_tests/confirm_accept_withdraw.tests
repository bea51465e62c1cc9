// `confirm`, `accept` and `withdraw`.
import server/scenarios
import ../main { gloss, refused }
import ./fixtures { with_texts, with_undivided_entry }

test "a confirmed analysis is printed under its word" with scenarios {
  with_texts(() => {
    _ = gloss("confirm garden:1.1 em=3SG")
    expect gloss("confirm garden:1.2 wok=work im=TR")
      == "Confirmed garden:1.2: wok=work im=TR\nNew suggestions: 1 in rite (private)."
    expect gloss("show garden:1") == """
      garden:1
        1    2        3
        Em   wokim    gaden.
        Em   wok-im   gaden
        3SG  work-TR  ***
        ‘She makes a garden.’
      """
    expect gloss("show rite --plain").starts_with("rite:1 (private)\n  Tambaran  wokim  ")
  })
}

test "parts that misspell a word, and places that don't exist, are refused" with scenarios {
  with_texts(() => {
    expect refused("confirm garden:1.2 wok=work em=TR")
      == "the parts wok=work em=TR don't join up to spell wokim"
    expect refused("confirm garden:1 em=3SG") == "name one word, as in garden:1.1"
    expect refused("confirm garden:1.4 em=3SG") == "garden:1 has only 3 words"
    expect refused("show garden:3") == "garden has only 2 lines"
    expect refused("show river") == "there's no text called river"
  })
}

test "a confirmed analysis only changes if that's asked for" with scenarios {
  with_texts(() => {
    _ = gloss("confirm garden:1.2 wokim=make")
    expect refused("confirm garden:1.2 wokim=build")
      == "wokim is already confirmed there. To change it, add --replace"
    _ = gloss("confirm garden:1.2 wokim=build --replace")
    expect gloss("show garden:1").contains("build")
    expect refused("withdraw garden") == "name the lines or words to withdraw, as in garden:1"
    expect gloss("withdraw garden:1").starts_with("Withdrew 1 decision.")
    expect not gloss("show garden:1").contains("build")
  })
}

test "changing an analysis reports the texts that it affects, and what's left as it was"
    with scenarios {
  with_texts(() => {
    _ = gloss("add house -", "Wokim haus.\nMi wokim, yu wokim.")
    _ = gloss("confirm garden:1.2 wokim=make")
    _ = gloss("accept house:1")
    expect gloss("confirm garden:1.2 wok=work im=TR --replace") == """
      Confirmed garden:1.2: wok=work im=TR
      garden: 1 word changed
        wokim=make  →  wok=work im=TR  at 1.2
      rite (private): 1 word changed, in line 1
      house: 2 words changed
        ?wokim=make  →  ??wok=work im=TR  at 2.2, 2.4
      house: the old analysis is still confirmed at 1.1
      """
    expect gloss("withdraw garden:1 house:1") == """
      Withdrew 2 decisions.
      garden: 1 word changed
        wok=work im=TR  →  ***  at 1.2
      rite (private): 1 word changed, in line 1
      house: 3 words changed
        wokim=make        →  ***  at 1.1
        ??wok=work im=TR  →  ***  at 2.2, 2.4
      """
  })
}

test "a replaced analysis that still stands in a private text is mentioned" with scenarios {
  with_undivided_entry(() => {
    expect gloss("confirm garden:1.2 wokim=build --replace").lines().last()
      == "rite (private): the old analysis is still confirmed"
  })
}

test "accepting a text confirms its suggestions, and leaves what was confirmed" with scenarios {
  with_texts(() => {
    _ = gloss("add new -", "Em em em tasol")
    _ = gloss("confirm garden:1.1 em=3SG")
    _ = gloss("confirm garden:2.4 em=3SG")
    _ = gloss("confirm new:1.2 em=that")
    expect gloss("accept new new:1.1") == "Confirmed new:1.1: em=3SG\nConfirmed new:1.3: em=3SG"
    expect gloss("show new").ends_with("  3SG  that  3SG  ***")
    expect refused("accept new") == "there's no suggestion there to accept"
  })
}

test "a suggestion goes when the analysis behind it is withdrawn" with scenarios {
  with_texts(() => {
    _ = gloss("confirm garden:1.1 em=3SG")
    expect gloss("show garden:2").contains("?3SG")
    _ = gloss("withdraw garden:1.1")
    expect not gloss("show garden").contains("3SG")
  })
}
