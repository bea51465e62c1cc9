// `retype`.
import server/scenarios
import ../main { gloss, refused }
import ./fixtures { with_suggestion_and_rejection, with_texts, with_undivided_entry }

test "a line can be retyped, but not at the cost of a confirmed word" with scenarios {
  with_undivided_entry(() => {
    expect gloss("retype garden:1 --words 'Em i wokim, gaden!'") == """
      garden:1
        1    2    3       4
        Em   i    wokim,  gaden!
        Em   i    wokim   gaden
        ***  ***  make    ***
        ‘She makes a garden.’
      """
    expect gloss("retype garden:1 --translation 'He digs.'").ends_with("make    ***\n  ‘He digs.’")
    expect refused("retype garden:1 --words 'Em i wakim gaden'").starts_with("word 3 is confirmed")
    expect refused("retype {each("garden", "garden:1.2")} --words Em")
      == "name one line, as in garden:1"
    expect refused("retype garden:1 {each("--words", "--translation")} 'a\nb'")
      == "a line can't have a control character in it"
  })
}

test "retyping around a rejected word is refused, but respelling it isn't" with scenarios {
  with_suggestion_and_rejection(() => {
    expect refused("retype a:3 --words 'Mi kuk kaukau'")
      == "word 2 is rejected. Withdraw it first, or retype one spot at a time"
    expect gloss("retype a:3 --words 'Mi kukim kaukau'") == """
      a:3
        1    2      3
        Mi   kukim  kaukau
        Mi   kukim  kaukau
        ***  ***    ***
      """
  })
}

test "a rejected word can be deleted, even if its form stays at the line's unchanged end"
    with scenarios {
  with_suggestion_and_rejection(() => {
    expect gloss("retype a:3 --words 'Em kuk gaden kuk'").ends_with("***  ***  ***    ?cook")
    expect gloss("retype a:3 --words 'Mi gaden kuk'").ends_with("***  ***    ?cook")
  })
}

test "a refused retyping names a confirmed word before a rejected one" with scenarios {
  with_suggestion_and_rejection(() => {
    _ = gloss("confirm a:3.3 gaden=garden")
    expect refused("retype a:3 --words 'Mi kuk kaukau'").starts_with("word 3 is confirmed.")
  })
}

test "a private text stays private when it's retyped" with scenarios {
  with_texts(() => {
    _ = gloss("retype rite:1 {each("--words 'Tambaran i wokim mambu.'", "--translation Flutes.")}")
    expect gloss("unknown").ends_with("Left out: 1 private text.")
  })
}
