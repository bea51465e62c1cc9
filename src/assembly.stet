// Puts a new word together from known parts. The search runs back from the word's end and keeps
// only the best few ways to finish from each part, so it never tries all of a long word's cuts.
import ./analysis { Entry }
import ./grammar { EntryId, Grammar }
import ./spelling { letter_forms }

const max_analyses = 5

// A way to finish the word, beginning with `entry`. `next` is the index of the tail that follows.
type Tail { entry: EntryId, next: Size?, parts: Int, new_joins: Int, uses: Int }

// Fewer parts are best, then fewer joins that were never seen, and then commoner parts.
fn Tail.rank(self) -> (Int, Int, Int) { (@parts, @new_joins, -@uses) }

// Returns the best analyses first.
pub fn assemble(grammar: Grammar, form: Str) -> List<List<Entry>> {
  letters = letter_forms(form)
  var tails = List<Tail>(), starting_at = List.filled(letters.size, List<Size>())
  for start in reverse 0..letters.size {
    for (entry, end) in entries_at(grammar, letters, start) {
      for tail in best_tails(grammar, entry, tails, starting_at.get(end)) {
        starting_at[start].push(tails.size)
        tails.push(tail)
      }
    }
  }

  (starting_at.first() else return [])
    .filter(at => grammar.may_begin(tails[at].entry))
    .sorted_by(at => tails[at].rank())
    .first_items(max_analyses)
    .map(at => entries_from(grammar, tails, at))
}

// Returns each entry whose form begins at the letter `start`, and where the next part would begin.
fn entries_at(grammar: Grammar, letters: [Text], start: Size) -> List<(EntryId, Size)> {
  var found = List<(EntryId, Size)>(), form = ""
  for last in start..letters.size {
    form.add(letters[last])
    if form.size > grammar.longest_form { break }
    for entry in grammar.with_form(form) {
      var end = last + 1
      while letters.get(end) == "-" { end += 1 }
      found.push((entry, end))
    }
  }

  found
}

// `following` has the tails that begin where `entry` ends, and is none at the end of the word.
fn best_tails(
  grammar: Grammar,
  entry: EntryId,
  tails: [Tail],
  following: read List<Size>?,
) -> List<Tail> {
  uses = grammar.count(entry)
  indexes = following else {
    return if grammar.may_end(entry) {
      [Tail { entry, next: none, parts: 1, new_joins: 0, uses }]
    } else {
      []
    }
  }

  var options = List<Tail>()
  for next in indexes {
    rest = tails[next]
    if not grammar.may_join(entry, rest.entry) { continue }
    new_joins = rest.new_joins + if grammar.were_neighbors(entry, rest.entry) { 0 } else { 1 }
    options.push(Tail { entry, next, parts: rest.parts + 1, new_joins, uses: rest.uses + uses })
  }

  options.sort_by(tail => tail.rank())
  options.truncate(max_analyses)
  options
}

fn entries_from(grammar: Grammar, tails: [Tail], first: Size) -> List<Entry> {
  var entries = List<Entry>(), next: Size? = first
  while next is some(at) {
    entries.push(grammar.entry(tails[at].entry))
    next = tails[at].next
  }

  entries
}
