// The command line: reads the arguments and files, and prints what the other modules work out.
import cli
import io
import system
import ./listings
import ./refusal { Refusal }
import ./store
import ./transcript { Name, Transcript }

// Suggests word-by-word glosses for transcripts, from the analyses that you've confirmed.
data Options {
  notebook: cli.File?,  // where the texts are kept, if not in glosses.json
  command: Command,
}

type Command =
  | add(name: Name, file: cli.FileOrDash, Add)  // add a transcript as a new text
  | texts                                       // list the texts
  | private(text: Text)                         // mark a text as private
  | public(text: Text)                          // take that mark off

data Add {
  private: Bool,  // never quote this text elsewhere
}

Options is cli.Cli { notebook as "--notebook FILE", command as "COMMAND" }

// Returns what to print.
fn run(options: Options) -> Text {
  path: Path = options.notebook?.path() else "glosses.json"
  match options.command {
    :add(name, file, add) => {
      source = io.reader_or_stdin(file.path()).read_all()
      lines = transcript.parse_lines(
        source.utf8() else fail refusal.refusal("the transcript isn't UTF-8")
      )
      text = Transcript { name, is_private: add.private, lines }
      store.update(path, may_create: true, (edit notebook) => {
        notebook.add(text)
        "Added {text.title()}: {lines.size.with_noun("line", "lines")}, {text.word_count().with_noun("word", "words")}.\n"
      })
    }
    :texts => listings.texts(store.load(path))
    :private(name) => set_private(path, name, true)
    :public(name) => set_private(path, name, false)
  }
}

fn set_private(path: Path, name: Str, is_private: Bool) -> Text {
  store.update(path, may_create: false, (edit notebook) => {
    notebook.set_private(name, is_private)
    "{name} is {if is_private { "private" } else { "public" }}.\n"
  })
}

fn main() -> u8 {
  options = cli.read<Options>("gloss") catch e { return cli.report(e) }
  output = run(options) catch e {
    return match e {
      Refusal(refused) => io.report(1, "gloss: {system.unquoted_line(refused.message)}")
      io.Error(failure) => io.report(1, "gloss: {failure}")
    }
  }

  io.with_stdout(add => add(output)) catch e { return io.report(3, "gloss: output was lost: {e}") }

  0
}
