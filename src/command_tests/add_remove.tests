// `add` and `remove`.
import server/scenarios { read_file, run_command, write_file }
import ../main { garden, gloss, refused, with_no_notebook }
import ./fixtures { with_texts, with_undivided_entry }

test "a text is never added over another, or from a bad file" with scenarios {
  with_texts(() => {
    expect refused("add garden rite.txt") == "there's already a text called garden"
    expect refused("add new nothing.txt") == "\"nothing.txt\": no such file or folder"
    write_file("latin1.txt", [u8(0xe9)])
    expect refused("add new latin1.txt") == "the transcript isn't UTF-8"
    expect run_command("add a:1 rite.txt").exit_code == 2
  })
}

test "only adding a text starts a notebook" with scenarios {
  with_no_notebook(() => {
    expect refused(each("texts", "private garden")).starts_with("there's no notebook here")
    _ = gloss("--notebook other.json add garden -", garden)
    expect read_file("other.json") is not none and read_file("glosses.json") is none
  })
}

test "an invisible character doesn't turn a translation or a blank line into speech"
    with scenarios {
  with_no_notebook(() => {
    expect gloss("add b -", "Em kuk.\n\u{200b}> She cooks.\nMi go.\n\u{2060} \u{ad}\n> I go.\n")
      == "Added b: 2 lines, 4 words."
    expect gloss("show b:1").ends_with("‘She cooks.’") and gloss("show b:2").ends_with("‘I go.’")
  })
}

test "removing a text takes its evidence with it" with scenarios {
  with_undivided_entry(() => {
    expect refused("remove garden")
      == "garden has confirmed words. To lose them with it, add --force"
    expect gloss("remove garden --force") == "Removed garden."
    expect gloss("remove rite --force")
      == "Removed rite.\nhouse: 1 word changed\n  ?wokim=make  →  ***  at 1.1"
    expect gloss("remove house") == "Removed house."
  })
}
