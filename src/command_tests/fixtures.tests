// The notebooks that tests in more than one file start from.
import server/scenarios { write_file }
import ../main { gloss, with_no_notebook }

// Starts with the public text "garden" and the private text "rite".
pub fn with_texts(scene: fn()) {
  with_no_notebook(() => {
    expect gloss("add garden garden.txt") == "Added garden: 2 lines, 9 words."
    expect gloss("add rite rite.txt --private") == "Added rite (private): 1 line, 3 words."
    scene()
  })
}

// The suffix -im is confirmed only in the private text, and kuk only in the public one.
pub fn with_analyses(scene: fn()) {
  with_texts(() => {
    _ = gloss("confirm rite:1.1 tambaran=spirit")
    _ = gloss("confirm rite:1.2 wok=work im=TR")
    _ = gloss("confirm garden:2.2 kuk=cook")
    scene()
  })
}

// The word wokim is confirmed whole in both texts, and suggested in a third.
pub fn with_undivided_entry(scene: fn()) {
  with_texts(() => {
    _ = gloss("add house -", "Wokim haus.")
    write_file("house.sheet", "house:1 Wokim haus.\n1.1 wok=work im=TR\n1.2 haus=house\n")
    _ = gloss("confirm garden:1.2 wokim=make")
    _ = gloss("confirm garden:2.2 kuk=cook")
    _ = gloss("accept rite")
    scene()
  })
}

// The word b:1.1 has turned down both the analyses that the text "a" has for it.
pub fn with_rejection(scene: fn()) {
  with_no_notebook(() => {
    _ = gloss("add a -", "wokim wokim")
    _ = gloss("add b -", "Wokim")
    _ = gloss("confirm a:1.1 wokim=carve")
    _ = gloss("confirm a:1.2 wokim=make")
    expect gloss("reject b:1.1") == "b:1.1 stays unknown until another analysis fits it."
    scene()
  })
}

// The word kuk is confirmed as cook at a:1.1, suggested at a:2.2 and rejected at a:3.2.
pub fn with_suggestion_and_rejection(scene: fn()) {
  with_no_notebook(() => {
    _ = gloss("add a -", "kuk\nEm kuk.\nEm kuk gaden")
    _ = gloss("confirm a:1.1 kuk=cook")
    _ = gloss("reject a:3.2")
    scene()
  })
}

// The text "b" has words of every kind: confirmed, suggested, in doubt, unknown and rejected.
pub fn with_work_to_do(scene: fn()) {
  with_no_notebook(() => {
    _ = gloss("add a -", "Em wokim gaden.\nKuk, kuk!")
    _ = gloss("add b -", "Em kukim kaukau.\n> She roasts sweet potato.\nWok!\n\"Painim em,\" wok.")
    _ = gloss("add rite - --private", "Em kuk.\nKaukau em kukim.\n> A secret.")
    _ = gloss("confirm a:1.1 em=3SG")
    _ = gloss("confirm a:1.2 wok=work im=TR")
    _ = gloss("confirm a:2.1 kuk=cook")
    _ = gloss("accept a:2 b:2")
    _ = gloss("confirm rite:1.2 kuk=burn")
    _ = gloss("reject b:3.3")
    scene()
  })
}

// Starts with a notebook that an earlier release saved. Its text "a" has one line, of these words.
pub fn with_saved_words(words: [Text], scene: fn()) {
  with_no_notebook(() => {
    notebook = `{"texts":[{"name":"a","is_private":false,"lines":[{"words":[WORDS]}]}]}`
    write_file("glosses.json", notebook.replace("WORDS", words.join(",")))
    scene()
  })
}

// A confirmed word as it's saved, with each part's spelling and gloss.
pub fn saved_word(parts: [(Str, Str)]) -> Text {
  spelling = parts.map(part => part.0).join("")
  saved = parts.map(part => "\{\"spelling\":\"{part.0}\",\"gloss\":\"{part.1}\"}").join(",")
  "\{\"spelling\":\"{spelling}\",\"decision\":\{\"confirmed\":[{saved}]}}"
}
