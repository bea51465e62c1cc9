// `show`, and the suggestions that it prints.
import server/scenarios
import ../main { gloss }
import ./fixtures { with_texts }

test "a word is suggested as it was most often confirmed, with ?? if it has had rivals"
    with scenarios {
  with_texts(() => {
    _ = gloss("add new -", "EM em em em")
    _ = gloss("confirm garden:1.1 em=3SG")
    expect gloss("show new --plain").lines()[2..]
      == ["  EM    em    em    em", "  ?3SG  ?3SG  ?3SG  ?3SG"]

    // The many suggestions of 3SG weigh nothing.
    _ = gloss("confirm new:1.2 em=that")
    expect gloss("show new").ends_with("  ??3SG  that  ??3SG  ??3SG")
    _ = gloss("confirm new:1.3 em=that")
    expect gloss("show new").ends_with("  ??that  that  that  ??that")
    expect gloss("show garden:1").contains("\n  3SG  ")
  })
}

test "a new word is suggested from parts that were confirmed in others" with scenarios {
  with_texts(() => {
    _ = gloss("confirm garden:1.2 wok=work im=TR")
    _ = gloss("confirm garden:2.2 kuk=cook")
    expect gloss("show garden:2 --plain") == """
      garden:2
        Mi   kuk,  na   em   kukim     kaukau.
        Mi   kuk   na   em   kuk-im    kaukau
        ***  cook  ***  ***  ?cook-TR  ***
      """
  })
}

test "a word is recognized after a word processor has curled its first apostrophe" with scenarios {
  with_texts(() => {
    _ = gloss("add new -", "'ana ‘ana")
    _ = gloss(`confirm new:1.1 "'ana=eat"`)
    expect gloss("show new --plain").lines()[2..] == ["  'ana  ‘ana", "  eat   ?eat"]
  })
}

test "a word is recognized, and lined up, with an invisible character in it" with scenarios {
  with_texts(() => {
    _ = gloss("confirm garden:1.2 wok=work im=TR")
    expect gloss("add b -", "wo\u{ad}kim wok\u{200b}im wokim.\u{2060}\n")
      == "Added b: 1 line, 3 words."
    expect gloss("show b").ends_with("  ?work-TR  ?work-TR  ?work-TR")
    expect gloss("show b").lines()[..4] == [
      "b:1",
      "  1         2         3",
      "  wo\u{ad}kim     wok\u{200b}im     wokim.\u{2060}",
      "  wo\u{ad}k-im    wok\u{200b}-im    wok-im",
    ]
  })
}
