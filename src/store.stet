// Reads and saves the notebook's file.
import io
import json
import ./notebook { Notebook }
import ./refusal { refusal }

pub data Store { path: Path, is_dry_run: Bool }

pub fn Store.load(self, may_create: Bool = false) -> Notebook {
  saved = io.read(@path) catch io.Error { reason: :missing, .. } { return start(may_create) }
  decode(saved)
}

// Every change goes through here. It's saved whole or not at all, while other runs wait their turn.
// Returns what `apply` has to report.
pub fn Store.update<E>(
  self,
  may_create: Bool = false,
  apply: pure fn(edit Notebook) -> Text fails E,
) -> Text {
  claim if @is_dry_run { io.update never called }

  // The claims on `run` are about what `encode` is given, so nothing may go around it.
  claim never uses json.encode except [encode]

  if @is_dry_run {
    var notebook = @load(may_create)
    return "{apply(edit notebook)}This was a dry run, so nothing was saved.\n"
  }

  var report = ""
  io.update(@path, contents => {
    var notebook = decode_or_start(contents, may_create)
    report = apply(edit notebook)
    encode(notebook)
  })

  report
}

fn encode(notebook: Notebook) -> List<u8> {
  // What's saved reads back just as it was.
  claim decode(result) == notebook

  json.encode(notebook).into_bytes()
}

// The claims on `run` compare what this returns with what `encode` is given.
fn decode_or_start(contents: [u8]?, may_create: Bool) -> Notebook {
  // A notebook that's there is never swapped for an empty one.
  claim if succeeds and contents is some(saved) { result == decode(saved) }

  if contents is some(saved) { decode(saved) } else { start(may_create) }
}

fn decode(saved: [u8]) -> Notebook {
  json.decode_saved<Notebook>(saved) catch e { fail refusal("the notebook can't be read: {e}") }
}

fn start(may_create: Bool) -> Notebook {
  if may_create { return Notebook() }
  fail refusal("there's no notebook here. Add a text to start one, or name one with --notebook")
}
