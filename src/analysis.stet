// Dictionary entries, and the cutting of a word into parts that stand for them.
import unicode
import ./refusal { refusal }
import ./spelling { form_of, is_invisible, letter_form, visible }

// The marks that a gloss can't have are those that printed texts use around glosses.
pub type Gloss = Text where is_gloss(it)

fn is_gloss(text: Str) -> Bool {
  not text.is_empty()
    and not text.starts_with("?")
    and not text.starts_with("*")
    and text.char_list()
      .all(c => not (c.is_space() or c.is_unsafe_to_print() or c is '-' | '+' | '='))
}

// A form with one meaning. It's typed and printed as `wok=work`.
pub data Entry { form: Text, gloss: Gloss }

// A piece of one word, as it was transcribed there.
pub data Part { spelling: Text, gloss: Gloss }

pub fn Part.entry(self) -> Entry { Entry { form: form_of(@spelling), gloss: @gloss } }

pub fn entries_of(parts: [Part]) -> List<Entry> { parts.map(part => part.entry()) }

pub fn Entry.notation(self) -> Text { "{@form}={@gloss}" }

pub fn notation(entries: [Entry]) -> Text { entries.map(entry => entry.notation()).join(" ") }

// Splits FORM=GLOSS into its two sides, and checks neither. A form may have = in it.
pub fn split_entry(typed: Str) -> (Str, Str)? {
  (spelling, gloss) = typed.cut_last('=')
  (spelling, try gloss)
}

// The gloss is empty, or looks it.
pub fn is_blank_gloss(gloss: Str) -> Bool { gloss.chars.all(c => is_invisible(c)) }

// What a typed entry is for. A blank gloss can't be recorded. But it can be looked up, since an
// earlier release may have saved it, and it has to be named to be mended.
pub type Purpose = record | look_up

pub fn parse_gloss(typed: Str, purpose: Purpose = :record) -> Gloss {
  if Gloss.of(typed) is some(gloss) and (purpose is :look_up or not is_blank_gloss(typed)) {
    return gloss
  }

  fail refusal(
    "a gloss is one word, such as go.down. It can't have -, + or = in it, or begin with ? or *"
  )
}

pub fn parse_entry(typed: Str, purpose: Purpose = :record) -> Entry {
  if split_entry(typed) is some((spelling, gloss)) {
    form = form_of(spelling)
    if not form.is_empty() { return Entry { form, gloss: parse_gloss(gloss, purpose) } }
  }

  fail refusal("write {typed} as FORM=GLOSS, as in wok=work")
}

pub fn parse_entries(typed: [Text], purpose: Purpose = :record) -> List<Entry> {
  typed.map(entry => parse_entry(entry, purpose))
}

pub spec fn joined(parts: [Part]) -> [u8] { parts.flat_map(part => part.spelling.bytes) }

// True if the parts, put end to end, are the spelling byte for byte. This is run on each saved word
// as it's read.
pub fn spell(parts: [Part], spelling: Str) -> Bool {
  claim result == (joined(parts) == spelling.bytes)

  var start = 0
  for at, part in parts {
    invariant 0 <= start <= spelling.size and joined(parts[..at]) == spelling.bytes[..start]

    if not spelling.bytes[start..].starts_with(part.spelling) { return false }
    start += part.spelling.size
  }

  start == spelling.size
}

// Cuts a spelling into one part for each entry, or returns none if their forms don't make it up.
// Every analysis is made here, whether it was typed, suggested or revised.
pub fn cut(spelling: Str, entries: [Entry]) -> List<Part>? {
  claim if result is some(parts) { joined(parts) == spelling.bytes }
  claim if result is some(parts) { parts.size == entries.size }
  claim if result is some(parts) {
    every at, part in parts { part.gloss == entries[at].gloss }
  }

  // Letters are found among the visible characters, since an invisible one may precede an accent.
  letters = visible(spelling)
  var parts = List<Part>(), start = 0, unmatched = letters[..]
  for entry in entries {
    invariant joined(parts) == spelling.bytes[..start]

    matched = try prefix_size(unmatched, entry.form)
    unmatched = unmatched[matched..]
    size = transcribed_size(spelling[start..], matched)
    parts.push(Part { spelling: spelling[start..start + size], gloss: entry.gloss })
    start += size
  }

  if start == spelling.size { parts } else { none }
}

// What to tell the linguist when `cut` returns none.
pub fn misspelling(spelling: Str, entries: [Entry]) -> Text {
  "the parts {notation(entries)} don't join up to spell {spelling}"
}

// Returns how many bytes at the start of `spelling` have this form. A letter keeps its accents, and
// a hyphen that was transcribed between two parts stays with the first.
fn prefix_size(spelling: Str, form: Str) -> Size? {
  var wanted = form, size = 0
  for letter in unicode.graphemes(spelling) {
    // A word that an earlier release saved can have a hyphen before its first letter.
    is_boundary = letter == "-" and (wanted.is_empty() or wanted.size == form.size)
    if not is_boundary {
      if wanted.is_empty() { break }
      wanted = try wanted.strip_prefix(letter_form(letter))
    }

    size += letter.size
  }

  if wanted.is_empty() { size } else { none }
}

// Returns how many bytes at the start of `spelling` hold this many visible ones, along with the
// invisible characters that follow them.
fn transcribed_size(spelling: Str, visible_size: Size) -> Size {
  var seen = 0
  for (at, c) in unicode.char_indices(spelling) {
    if is_invisible(c) { continue }
    if seen == visible_size { return at }
    seen += c.utf8_size()
  }

  spelling.size
}
