// `private` and `public`, and how other commands treat a private text.
import server/scenarios
import ../main { gloss, with_no_notebook }
import ./fixtures { with_texts }

test "texts are kept, and can be marked private or public" with scenarios {
  with_texts(() => {
    _ = gloss("confirm garden:1.1 em=3SG")
    expect gloss("private garden") == "garden is private."
    expect gloss("public rite") == "rite is public."
    expect gloss("texts") == """
      text              lines  confirmed  suggested  unknown
      garden (private)      2          1          1        7
      rite                  1          0          0        3
      """
  })
}

// The private text has kukim, which can be put together in two ways from the public text's parts.
fn with_rival_parts(scene: fn()) {
  with_no_notebook(() => {
    _ = gloss("add garden -", "wokim kuk\nlukim\nlukim")
    _ = gloss("add rite - --private", "kukim\nTambaran kukim, kukim.")
    _ = gloss("add house -", "wokim")
    _ = gloss("confirm garden:1.1 wok=work im=TR")
    _ = gloss("confirm garden:1.2 kuk=cook")
    _ = gloss("confirm garden:2.1 luk=see im=OBJ")
    scene()
  })
}

test "accepting or removing elsewhere gives only counts and lines of a private text"
    with scenarios {
  with_rival_parts(() => {
    hidden = "rite (private): 3 words changed, in lines 1, 2"
    expect gloss("accept garden:3") == "Confirmed garden:3.1: luk=see im=OBJ\n{hidden}"
    expect gloss("remove garden --force")
      == "Removed garden.\n{hidden}\nhouse: 1 word changed\n  ?wok=work im=TR  →  ***  at 1.1"
  })
}
