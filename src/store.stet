// Reads and saves the notebook's file.
import io
import json
import ./notebook { Notebook }
import ./refusal { Refusal, refusal }

pub data Store { path: Path }

pub fn Store.load(self) -> Notebook {
  saved = io.read(@path) catch io.Error { reason: :missing, .. } { fail missing_notebook() }
  decode(saved)
}

// Every change goes through here. It's saved whole or not at all, while other runs wait their turn.
// Returns what `apply` has to report.
pub fn Store.update<E>(
  self,
  may_create: Bool = false,
  apply: pure fn(edit Notebook) -> Text fails E,
) -> Text {
  var report = ""
  io.update(@path, contents => {
    if contents is none and not may_create { fail missing_notebook() }
    var notebook = if contents is some(saved) { decode(saved) } else { Notebook() }
    report = apply(edit notebook)
    json.encode(notebook).into_bytes()
  })

  report
}

fn decode(saved: [u8]) -> Notebook {
  json.decode_saved<Notebook>(saved) catch e { fail refusal("the notebook can't be read: {e}") }
}

fn missing_notebook() -> Refusal {
  refusal("there's no notebook here. Add a text to start one, or name one with --notebook")
}
