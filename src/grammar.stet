// The parts that confirmed words are made of, and the order that they come in.
//
// As in the Leipzig glossing rules, a gloss with a small letter in it (work) is taken for a stem,
// and any other (TR, 3SG) for grammar. What has been seen beside one stem is tried with them all.
import unicode
import ./analysis { Entry }

// An entry's position in `Grammar.usage`.
pub type EntryId = Size

type Usage {
  is_stem: Bool,
  count: Int = 0,
  begins_word: Bool = false,
  ends_word: Bool = false,
  precedes_stem: Bool = false,
  follows_stem: Bool = false,
}

type Slot = stem | grammatical(EntryId)

pub type Grammar {
  usage: Map<Entry, Usage> = Map(),
  by_form: Map<Text, List<EntryId>> = Map(),
  neighbors: Set<(EntryId, EntryId)> = Set(),
  order: Set<(Slot, Slot)> = Set(),  // The first came before the second, with no stem between.
  pub readonly longest_form: Size = 0,
}

pub fn Grammar.new() -> Grammar { Grammar {} }

// Learns from an analysis that was confirmed for `count` words.
pub fn Grammar.learn(edit self, entries: [Entry], count: Int) {
  ids = entries.map(entry => @id_of(entry))
  for at, id in ids {
    precedes_stem = ids.get(at + 1) is some(next) and @is_stem(next)
    follows_stem = ids.get(at - 1) is some(previous) and @is_stem(previous)
    edit usage = @usage.value_at(id)
    usage.count += count
    if at == 0 { usage.begins_word = true }
    if at == ids.size - 1 { usage.ends_word = true }
    if precedes_stem { usage.precedes_stem = true }
    if follows_stem { usage.follows_stem = true }

    if at > 0 { @neighbors.add((ids[at - 1], id)) }
    for later in ids[at + 1..] {
      @order.add((@slot(id), @slot(later)))
      if @is_stem(later) { break }
    }
  }
}

fn Grammar.id_of(edit self, entry: Entry) -> EntryId {
  if @usage.position(entry) is some(id) { return id }
  @by_form.get_or_insert(entry.form, []).push(@usage.size)
  @longest_form = max(@longest_form, entry.form.size)
  is_stem = entry.gloss.char_list().any(c => unicode.is_lower(c))
  @usage.position_or_insert(entry, Usage { is_stem })
}

fn Grammar.is_stem(self, id: EntryId) -> Bool { @usage.value_at(id).is_stem }

fn Grammar.slot(self, id: EntryId) -> Slot {
  if @is_stem(id) { :stem } else { :grammatical(id) }
}

pub fn Grammar.entry(self, id: EntryId) -> Entry { @usage.key_at(id) }

pub fn Grammar.count(self, id: EntryId) -> Int { @usage.value_at(id).count }

pub fn Grammar.with_form(self, form: Str) -> List<EntryId> { @by_form.get(form) else [] }

pub fn Grammar.may_begin(self, id: EntryId) -> Bool {
  @is_stem(id) or @usage.value_at(id).begins_word
}

pub fn Grammar.may_end(self, id: EntryId) -> Bool { @is_stem(id) or @usage.value_at(id).ends_word }

pub fn Grammar.may_join(self, first: EntryId, second: EntryId) -> Bool {
  // If any two stems could form a compound, many unknown words would pass for known ones.
  if @is_stem(first) and @is_stem(second) {
    return @usage.value_at(first).precedes_stem and @usage.value_at(second).follows_stem
  }

  @order.has((@slot(first), @slot(second)))
}

pub fn Grammar.were_neighbors(self, first: EntryId, second: EntryId) -> Bool {
  @neighbors.has((first, second))
}
