// `sheet`.
import server/scenarios { CommandResult, run_command }
import ../main { gloss, refused }
import ./fixtures { with_rejection, with_work_to_do }

test "a sheet has rows for the unconfirmed words of a text, a line or a word" with scenarios {
  with_work_to_do(() => {
    expect gloss("sheet b") == """
      b:1 Em kukim kaukau.
      > She roasts sweet potato.
      1.1 ? em=3SG
      1.2 ?? kuk=cook im=TR
      1.2 ?? kuk=burn im=TR
      1.3 kaukau=

      b:3 "Painim em," wok.
      3.1 painim=
      3.2 ? em=3SG
      3.3 wok=
      """
    expect gloss("sheet b:3 --doubtful") == "b:3 \"Painim em,\" wok.\n3.1 painim=\n3.3 wok="
    expect gloss("sheet b:3.2") == "b:3 \"Painim em,\" wok.\n3.2 ? em=3SG"
    expect refused("sheet b:4") == "b has only 3 lines"
    expect refused("sheet river") == "there's no text called river"
  })
}

test "a sheet leaves out the analyses that a word has turned down" with scenarios {
  with_rejection(() => {
    _ = gloss("correct wokim=make build")
    expect gloss("sheet b") == "b:1 Wokim\n1.1 ? wokim=build"
  })
}

test "a private text's sheet says so, unless it has no rows" with scenarios {
  with_work_to_do(() => {
    expect gloss("sheet rite --doubtful") == """
      # private
      rite:2 Kaukau em kukim.
      > A secret.
      2.1 kaukau=
      2.3 ?? kuk=cook im=TR
      2.3 ?? kuk=burn im=TR
      """
    expect run_command("sheet rite:1 --doubtful") == CommandResult { exit_code: 0 }
    expect run_command("sheet b:2") == CommandResult { exit_code: 0 }
  })
}
