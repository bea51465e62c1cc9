// These tests run the real main on a simulated machine.
import server/scenarios {
  CommandResult, check_all_or_nothing, check_concurrent, read_file, run_command, write_file,
}

const garden = "Em wokim gaden.\n> She makes a garden.\nMi kuk, na em kukim kaukau.\n"
const rite = "Tambaran wokim mambu.\n> The spirit makes the flutes.\n"

// Runs a command that has to succeed, and returns what it printed, less the last newline.
fn gloss(arguments: Str, input: Str = "") -> Text {
  result = run_command(arguments, input: input)
  expect result.stderr == "" and result.exit_code == 0
  result.stdout.trim_suffix("\n")
}

// Runs a command that has to fail and leave the notebook alone, and returns its message.
fn refused(arguments: Str, input: Str = "") -> Text {
  saved = read_file("glosses.json")
  result = run_command(arguments, input: input)
  expect result.stdout == "" and result.exit_code == 1 and read_file("glosses.json") == saved
  result.stderr.trim_prefix("gloss: ").trim_suffix("\n")
}

fn with_no_notebook(scene: fn()) {
  scenarios.run(main, autostart: false, files: [("garden.txt", garden), ("rite.txt", rite)], scene)
}

// Starts with the public text "garden" and the private text "rite".
fn with_texts(scene: fn()) {
  with_no_notebook(() => {
    expect gloss("add garden garden.txt") == "Added garden: 2 lines, 9 words."
    expect gloss("add rite rite.txt --private") == "Added rite (private): 1 line, 3 words."
    scene()
  })
}

test "texts are kept, and can be marked private or public" with scenarios {
  with_texts(() => {
    expect gloss("private garden") == "garden is private."
    expect gloss("public rite") == "rite is public."
    expect gloss("texts") == """
      text              lines  words
      garden (private)      2      9
      rite                  1      3
      """
  })
}

test "a text is never added over another, or from a bad file" with scenarios {
  with_texts(() => {
    expect refused("add garden rite.txt") == "there's already a text called garden"
    expect refused("add new nothing.txt") == "\"nothing.txt\": no such file or folder"
    write_file("latin1.txt", [u8(0xe9)])
    expect refused("add new latin1.txt") == "the transcript isn't UTF-8"
    expect run_command("add a:1 rite.txt").exit_code == 2
  })
}

test "only adding a text starts a notebook" with scenarios {
  with_no_notebook(() => {
    expect refused(each("texts", "private garden")).starts_with("there's no notebook here")
    _ = gloss("--notebook other.json add garden -", garden)
    expect read_file("other.json") is not none and read_file("glosses.json") is none
  })
}

test "a damaged notebook is never saved over" (position: u16) with scenarios {
  with_texts(() => {
    saved = read_file("glosses.json") else panic("it was just saved")
    write_file("glosses.json", saved[..Int(position) % saved.size])
    expect refused("add new rite.txt").starts_with("the notebook can't be read")
  })
}

table Change | arguments: Str {
  add        | "add new garden.txt"
  private    | "private garden"
}

test "two commands at once act as if one ran after the other" (first: Change, second: Change)
    with scenarios {
  with_texts(() => check_concurrent(first.arguments, second.arguments))
}

test "whatever fails, the notebook is the old one or the new one" with scenarios {
  with_texts(() => check_all_or_nothing(each(Change.all).arguments, reads: ["texts"]))
}
