// Runs the real main on a simulated machine. The generated sessions are here, and each command's
// own tests are in command_tests/, where they use these helpers.
import server/scenarios { read_file, run_command }
import ./sessions

pub const garden = "Em wokim gaden.\n> She makes a garden.\nMi kuk, na em kukim kaukau.\n"
const rite = "Tambaran wokim mambu.\n> The spirit makes the flutes.\n"

// Starts a machine that has just the transcripts garden.txt and rite.txt.
pub fn with_no_notebook(scene: fn()) {
  scenarios.run(main, autostart: false, files: [("garden.txt", garden), ("rite.txt", rite)], scene)
}

// Runs a command that has to succeed, and returns what it printed, less the last newline.
pub fn gloss(arguments: Str, input: Str = "") -> Text {
  result = run_command(arguments, input: input)
  expect result.stderr == "" and result.exit_code == 0
  result.stdout.trim_suffix("\n")
}

// Runs a command that has to fail and leave the notebook alone, and returns its message.
pub fn refused(arguments: Str, input: Str = "") -> Text {
  saved = read_file("glosses.json")
  result = run_command(arguments, input: input)
  expect result.stdout == "" and result.exit_code == 1 and read_file("glosses.json") == saved
  result.stderr.trim_prefix("gloss: ").trim_suffix("\n")
}

// Reads back a sheet that has to be refused, and returns its faults, one on each line.
pub fn sheet_faults(name: Str, sheet: Str) -> Text {
  refused("fill {name} -", sheet).replace("\ngloss: ", "\n")
}

test "a generated session agrees with a plain model of the notebook" (seed: u64) with scenarios {
  set_time_limit(120s)
  with_no_notebook(() => sessions.play(seed))
}

test "a generated session with worksheets agrees with it too" (seed: u64) with scenarios {
  set_time_limit(120s)
  with_no_notebook(() => sessions.play(seed, has_sheets: true))
}

test "a generated session with merges agrees with it too" (seed: u64) with scenarios {
  set_time_limit(120s)
  with_no_notebook(() => sessions.play(seed, has_sheets: true, has_merges: true))
}
