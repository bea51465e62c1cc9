// How replies and lists tell texts apart, when one's name is part of another's.
import server/scenarios
import ../main { gloss, refused, with_no_notebook }

// The word kuk is confirmed in "story2", and suggested there, in "story" and in a private text.
fn with_similar_names(scene: fn()) {
  with_no_notebook(() => {
    _ = gloss("add story2 -", "Em kuk, em kuk.\n> She cooks and cooks.")
    _ = gloss("add story -", "Mi kuk kaukau.\nMi go.")
    _ = gloss("add rite - --private", "Tambaran kuk.")
    _ = gloss("confirm story2:1.2 kuk=cook")
    _ = gloss("confirm rite:1.1 tambaran=spirit")
    scene()
  })
}

test "a report names story as well as story2" with scenarios {
  with_similar_names(() => {
    expect gloss("correct kuk=cook burn") == """
      Changed kuk=cook to kuk=burn in 1 confirmed word.
      story2: 2 words changed
        kuk=cook   →  kuk=burn   at 1.2
        ?kuk=cook  →  ?kuk=burn  at 1.4
      story: 1 word changed
        ?kuk=cook  →  ?kuk=burn  at 1.2
      rite (private): 1 word changed, in line 1
      """
  })
}

test "story and story2 are kept apart as an entry gains and loses a second meaning" with scenarios {
  with_similar_names(() => {
    _ = gloss("correct kuk=cook burn")
    expect gloss("accept story2 story:1.2")
      == "Confirmed story2:1.4: kuk=burn\nConfirmed story:1.2: kuk=burn"
    expect gloss("correct kuk=burn roast --at story2:1.4 --at story") == """
      Changed kuk=burn to kuk=roast in 2 confirmed words.
      story2: 1 word changed
        kuk=burn  →  kuk=roast  at 1.4
      story: 1 word changed
        kuk=burn  →  kuk=roast  at 1.2
      rite (private): 1 word changed, in line 1
      """
    expect gloss("unknown --top 3") == """
      count  form  first at    example
          2  em    story2:1.1  Em kuk, em kuk.
          2  mi    story:1.1   Mi kuk kaukau.
          1  go    story:2.2   Mi go.
      Left out: 1 private text.
      """
    expect gloss("dictionary") == """
      entry      uses  first at    example
      kuk=burn      1  story2:1.2  Em kuk, em kuk.
      kuk=roast     2  story2:1.4  Em kuk, em kuk.
      Left out: 1 private text.
      """
    expect gloss("examples tambaran=spirit --text rite") == """
      rite:1 (private)
        Tambaran  kuk.
        Tambaran  kuk
        spirit    ??roast
      This is from a private text.
      """
    expect gloss("withdraw story2:1.2") == """
      Withdrew 1 decision.
      story2: 1 word changed
        kuk=burn  →  ?kuk=roast  at 1.2
      rite (private): 1 word changed, in line 1
      """
    expect refused("remove story") == "story has confirmed words. To lose them with it, add --force"
  })
}
