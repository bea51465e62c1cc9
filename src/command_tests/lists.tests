// `unknown`, `dictionary`, `examples` and `why`, and the layout that they share with `texts`.
import server/scenarios
import ../main { gloss, with_no_notebook }
import ./fixtures { with_analyses, with_texts }

test "unknown forms are listed by frequency, with no help from a private text" with scenarios {
  with_texts(() => {
    _ = gloss("confirm garden:1.2 wok=work im=TR")
    _ = gloss("confirm garden:2.2 kuk=cook")
    expect gloss("unknown") == """
      count  form    first at    example
          2  em      garden:1.1  Em wokim gaden.
          1  gaden   garden:1.3  Em wokim gaden.
          1  kaukau  garden:2.6  … kuk, na em kukim kaukau.
          1  mi      garden:2.1  Mi kuk, na em kukim …
          1  na      garden:2.3  Mi kuk, na em kukim kaukau.
      Left out: 1 private text.
      """
    expect gloss("unknown --text rite --top 1") == """
      count  form   first at  example
          1  mambu  rite:1.3  Tambaran wokim mambu.
      This is from a private text.
      """
    _ = gloss("reject garden:2.5")
    expect gloss("unknown").contains("1  kukim ")
    _ = gloss("private garden")
    expect gloss("unknown") == "No form is unknown.\nLeft out: 2 private texts."
  })
}

test "the dictionary and its examples leave out private texts and mere suggestions" with scenarios {
  with_analyses(() => {
    expect gloss("dictionary") == """
      entry     uses  first at    example
      kuk=cook     1  garden:2.2  Mi kuk, na em kukim kaukau.
      Left out: 1 private text.
      """
    expect gloss("dictionary --text rite").lines().map(line => line.cut(' ').0)
      == ["entry", "im=TR", "tambaran=spirit", "wok=work", "This"]
    expect gloss("examples im=TR") == "There's no example of im=TR.\nLeft out: 1 private text."
    expect gloss("examples im=TR --text rite") == """
      rite:1 (private)
        Tambaran  wokim    mambu.
        Tambaran  wok-im   mambu
        spirit    work-TR  ***
        ‘The spirit makes the flutes.’
      This is from a private text.
      """
    _ = gloss("accept garden:2")
    expect gloss("examples kuk=cook").count("garden:2\n") == 1
  })
}

test "why gives the evidence for a suggestion, but doesn't quote a private text" with scenarios {
  with_analyses(() => {
    expect gloss("why garden:2.5") == """
      kukim is suggested here as kuk=cook im=TR.

      kuk=cook im=TR: put together from parts of other words
        kuk=cook  garden:2.2  Mi kuk, na em kukim kaukau.
        im=TR     (private)
      """
    expect gloss("why garden:1.2").contains("wok=work im=TR: confirmed 1 time\n")
    expect gloss("why garden:1.3") == "gaden isn't made of known parts in a known order."
    expect gloss("why rite:1.2").contains("rite:1.2  Tambaran wokim mambu.")
  })
}

test "a long name, word or gloss adds no padding to a list's other rows" with scenarios {
  with_no_notebook(() => {
    long = "x".repeat(300)
    _ = gloss("add garden -", "wokim kukim {long}im na {long}")
    _ = gloss("add {long} -", "em {long}a")
    _ = gloss("confirm garden:1.1 wok=work im=TR")
    _ = gloss("confirm garden:1.2 kuk={long} im=TR")
    _ = gloss("confirm garden:1.3 {long}=long im=TR")
    listed = gloss(each("texts", "unknown", "dictionary", "why garden:1.2", "correct im=TR OBJ"))
    expect listed.contains(long) and not listed.contains(" ".repeat(40))
  })
}
