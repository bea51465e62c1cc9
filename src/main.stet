// The command line: reads the arguments and files, and prints what the other modules work out.
part permitted

import cli
import io
import system
import ./aligned { Layout, default_width }
import ./analysis { parse_entries, parse_entry, parse_gloss }
import ./answers { FaultySheet }
import ./changes
import ./commands
import ./dictionary
import ./excerpts { Excerpts }
import ./kept { stays_private }
import ./listings
import ./place { Place, parse_place }
import ./refusal { Refusal, refusal }
import ./replaced
import ./revision { Revision }
import ./store { Store }
import ./suggestions { Suggestions }
import ./transcript { Name, Transcript, parse_lines }
import ./worksheet

claim never uses files except [files.read, Store.update]

// Suggests word-by-word glosses for transcripts, from the analyses that you've confirmed.
data Options {
  notebook: cli.File?,  // where the texts are kept, if not in glosses.json
  dry_run: Bool,        // report what would change, and save nothing
  command: Command,
}

type Command =
  | add(name: Name, file: cli.FileOrDash, Add)  // add a transcript as a new text
  | texts  // list the texts, and how much of each is glossed
  | show(place: Text, Show)  // print a text or a line, with its glosses aligned
  | confirm(word: Text, parts: Operands, Confirm)  // give a word's analysis, as in wok=work im=TR
  | accept(places: Operands)  // confirm what's suggested for words, lines or texts
  | reject(word: Text)  // turn down a word's suggestion, and its rivals
  | withdraw(places: Operands)  // take back your decisions about words or lines
  | sheet(place: Text, Sheet)  // print a worksheet of the unconfirmed words in a text, line or word
  | fill(text: Text, file: cli.FileOrDash)  // confirm all the answers on a worksheet, or none
  | unknown(Unknown)  // list the unknown forms, commonest first
  | why(word: Text)  // explain a word's suggestion, and list its rivals
  | dictionary(Dictionary)  // list the entries that confirmed words use
  | examples(entry: Text, Examples)  // print the lines where an entry is confirmed
  | correct(entry: Text, gloss: Text, Revise)  // give an entry another gloss
  | divide(entry: Text, parts: Operands, Revise)  // divide an entry into parts
  | join(entry: Text, parts: Operands, Revise)  // make an entry of parts that are side by side
  | retype(line: Text, Retype)  // mend a line's transcription or translation
  | merge(text: Text, part: Text)  // move all of a part's lines to the end of a text
  | remove(text: Text, Remove)  // remove a text
  | private(text: Text)  // mark a text as private
  | public(text: Text)  // take that mark off

type Operands = List<Text> where it.size > 0

data Add {
  private: Bool,  // never quote this text elsewhere
}

data Show {
  width: Size = default_width,  // wrap at this many columns
  plain: Bool,                  // leave out the words' numbers
}

data Confirm {
  replace: Bool,  // change an analysis that's already confirmed
}

data Sheet {
  doubtful: Bool,  // keep just the words that show ?? or ***
}

data Unknown {
  text: Text?,  // look only in this text, even if it's private
  top: Size?,   // list only this many
}

data Dictionary {
  text: Text?,  // look only in this text, even if it's private
}

data Examples {
  text: Text?,                  // look only in this text, even if it's private
  width: Size = default_width,  // wrap at this many columns
}

data Revise {
  at: List<Text>,  // change only this text, line or word. It can be repeated
}

data Retype {
  words: Text?,        // the whole line, as it should be
  translation: Text?,  // its free translation
} where words is not none or translation is not none, "give --words or --translation"

data Remove {
  force: Bool,  // remove it even if it has confirmed words
}

Options is cli.Cli { notebook as "--notebook FILE", command as "COMMAND" }

// Returns what to print.
fn run(options: Options) -> Text {
  claim if options.dry_run { io.update never called }

  // A command saves no change that its command line doesn't ask for.
  claim before store.encode(now) {
    last store.decode_or_start returned was and may_save(options.command, was.texts, now.texts)
  }

  // Only `public` takes the private mark off a text, and only off the one that it names.
  claim before store.encode(now) {
    last store.decode_or_start returned was and every text in was.texts {
      options.command == :public(text.name) or stays_private(was.texts, now.texts, text.name)
    }
  }

  // Whatever decides which private texts to quote is only told of those that the command line
  // names.
  claim never uses Transcript.may_be_quoted except [
    changes.report_between,
    replaced.still_confirmed,
    Excerpts.of,
  ]
  claim before changes.report_between(_, _, named) { names_all(options.command, named) }
  claim before replaced.still_confirmed(_, _, named) { names_all(options.command, named) }
  claim before Excerpts.of(_, named) { names_all(options.command, named) }
  claim before Excerpts.select(_, wanted) {
    if wanted is some(name) { names_text(options.command, name) }
  }

  claim before listings.show(_, place, _) { names_text(options.command, place.text) }
  claim before worksheet.print(_, place, _) { names_text(options.command, place.text) }
  claim before dictionary.why(_, place) { names_text(options.command, place.text) }

  store = Store { path: options.notebook?.path() else "glosses.json", is_dry_run: options.dry_run }
  match options.command {
    :add(name, file, add) => {
      lines = parse_lines(read_utf8(file.path(), "transcript"))
      text = Transcript { name, is_private: add.private, lines }
      store.update(may_create: true, (edit notebook) => commands.add(edit notebook, text))
    }
    :texts => listings.texts(store.load())
    :show(place, show) => {
      layout = Layout { width: show.width, has_numbers: not show.plain }
      listings.show(store.load(), parse_place(place), layout)
    }
    :confirm(word, parts, confirm) => store.update((edit notebook) => {
      commands.confirm(edit notebook, parse_place(word), parse_entries(parts), confirm.replace)
    })
    :accept(places) =>
      store.update((edit notebook) => commands.accept(edit notebook, parse_places(places)))
    :reject(word) =>
      store.update((edit notebook) => commands.reject(edit notebook, parse_place(word)))
    :withdraw(places) =>
      store.update((edit notebook) => commands.withdraw(edit notebook, parse_places(places)))
    :sheet(place, sheet) => worksheet.print(store.load(), parse_place(place), sheet.doubtful)
    :fill(name, file) => {
      sheet = read_utf8(file.path(), "sheet")
      store.update((edit notebook) => commands.fill(edit notebook, name, sheet))
    }
    :unknown(unknown) => {
      notebook = store.load()
      excerpts = Excerpts.select(notebook, unknown.text)
      listings.unknown(excerpts, Suggestions.of(notebook.texts), unknown.top)
    }
    :why(word) => dictionary.why(store.load(), parse_place(word))
    :dictionary(scope) => dictionary.list(Excerpts.select(store.load(), scope.text))
    :examples(entry, examples) => {
      notebook = store.load()
      excerpts = Excerpts.select(notebook, examples.text)
      layout = Layout { width: examples.width, has_numbers: false }
      dictionary.examples(
        excerpts,
        Suggestions.of(notebook.texts),
        parse_entry(entry, :look_up),
        layout,
      )
    }
    :correct(entry, gloss, scope) =>
      revise(store, Revision.correct(parse_entry(entry, :look_up), parse_gloss(gloss)), scope)
    :divide(entry, parts, scope) =>
      revise(store, Revision.divide(parse_entry(entry, :look_up), parse_entries(parts)), scope)
    :join(entry, parts, scope) =>
      revise(store, Revision.join(parse_entry(entry), parse_entries(parts, :look_up)), scope)
    :retype(line, retype) => store.update((edit notebook) => {
      commands.retype(edit notebook, parse_place(line), retype.words, retype.translation)
    })
    :merge(name, part) => store.update((edit notebook) => commands.merge(edit notebook, name, part))
    :remove(name, remove) =>
      store.update((edit notebook) => commands.remove(edit notebook, name, remove.force))
    :private(name) => store.update((edit notebook) => commands.mark(edit notebook, name, true))
    :public(name) => store.update((edit notebook) => commands.mark(edit notebook, name, false))
  }
}

fn revise(store: Store, revision: Revision, scope: Revise) -> Text {
  store.update((edit notebook) => commands.revise(edit notebook, revision, parse_places(scope.at)))
}

fn read_utf8(path: Path?, kind: Str) -> Text {
  io.reader_or_stdin(path).read_all().into_text() else fail refusal("the {kind} isn't UTF-8")
}

fn parse_places(typed: [Text]) -> List<Place> {
  claim if succeeds {
    every place in result {
      any each in typed { is_in_text(each, place.text) }
    }
  }

  typed.map(place => parse_place(place))
}

fn main() -> u8 {
  options = cli.read<Options>("gloss") catch e { return cli.report(e) }
  output = run(options) catch e {
    return match e {
      Refusal(refused) => io.report(1, "gloss: {system.unquoted_line(refused.message)}")
      FaultySheet(sheet) => {
        for fault in sheet.faults {
          Log.line("gloss: sheet line {fault.sheet_line}: {system.unquoted_line(fault.reason)}")
        }

        1
      }
      io.Error(failure) => io.report(1, "gloss: {failure}")
    }
  }

  io.with_stdout(add => add(output)) catch e { return io.report(3, "gloss: output was lost: {e}") }

  0
}
