// `correct`, `divide` and `join`.
import server/scenarios { read_file }
import ../main { gloss, refused }
import ./fixtures { with_undivided_entry }

test "an entry is corrected everywhere, or in some places to give it a second meaning"
    with scenarios {
  with_undivided_entry(() => {
    _ = gloss("correct wokim=make build")
    expect gloss("show house").contains(" ?build") and gloss("show rite").contains(" build")
    expect gloss("correct wokim=build carve --at rite") == """
      Changed wokim=build to wokim=carve in 1 confirmed word.
      rite (private): 1 word changed
        wokim=build  →  wokim=carve  at 1.2
      house: 1 word changed
        ?wokim=build  →  ??wokim=build  at 1.1
      """
    expect gloss("show house").contains(" ??build")
  })
}

test "a second meaning is reported wherever it puts a suggestion in doubt" with scenarios {
  with_undivided_entry(() => {
    expect gloss("correct wokim=make carve --at rite")
      .ends_with("house: 1 word changed\n  ?wokim=make  →  ??wokim=make  at 1.1")
    expect gloss("correct wokim=make build")
      .ends_with("house: 1 word changed\n  ??wokim=make  →  ??wokim=build  at 1.1")
    expect gloss("remove rite --force")
      .ends_with("house: 1 word changed\n  ??wokim=build  →  ?wokim=build  at 1.1")
  })
}

test "a word that --at names twice is revised once" with scenarios {
  with_undivided_entry(() => {
    expect gloss("correct wokim=make make --at garden --at garden:1.2")
      == "Changed wokim=make to wokim=make in 1 confirmed word."
  })
}

test "dividing an entry revisits old texts, and joining it again undoes that" with scenarios {
  with_undivided_entry(() => {
    saved = read_file("glosses.json")
    report = """
      Changed wokim=make to wok=work im=TR in 2 confirmed words.
      garden: 1 word changed
        wokim=make  →  wok=work im=TR  at 1.2
      rite (private): 1 word changed, in line 1
      house: 1 word changed
        ?wokim=make  →  ?wok=work im=TR  at 1.1
      New suggestions: 1 in garden.
      """
    expect gloss("divide wokim=make wok=work im=TR --dry-run")
      == "{report}\nThis was a dry run, so nothing was saved."
    expect read_file("glosses.json") == saved
    expect gloss("divide wokim=make wok=work im=TR") == report
    expect gloss("show house").contains("Wok-im")
    expect gloss("join wokim=make wok=work im=TR").contains("?kuk=cook im=TR  →  ***  ")
    expect read_file("glosses.json") == saved
  })
}

test "a revision that would misspell any word changes none" with scenarios {
  with_undivided_entry(() => {
    expect refused("divide wokim=make wok=work em=TR")
      == "the parts wok=work em=TR don't join up to spell wokim"
    expect refused("divide wokim=make wokim=build") == "give two parts or more after wokim=make"
    expect refused("correct wokim=do build") == "no confirmed word has wokim=do"
    _ = gloss("add river -", "warawara wara-wara")
    _ = gloss("confirm river:1.1 wara=water wara=water")
    _ = gloss("accept river")
    expect refused("join warawara=wet wara=water wara=water")
      == "the new parts don't spell the word at river:1.2"
  })
}
