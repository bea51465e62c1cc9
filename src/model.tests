// A slow, plain model of what's suggested, written from README.md. It calls none of the program.

// A form and its gloss.
pub type Morph = (Text, Text)
pub type Analysis = List<Morph>

// A confirmed word's form, and its analysis.
pub type Example = (Text, Analysis)

// This only knows the letters that the generated sessions use.
pub fn form_of(spelling: Str) -> Text {
  var seen = copy spelling
  for unseen in ["\u{ad}", "\u{200b}", "\u{2060}", "\u{feff}"] { seen = seen.replace(unseen, "") }
  seen.lower_ascii().replace("Á", "á").replace("a\u{301}", "á").replace("’", "'")
}

// What's left of a form after its first part, and any hyphen that follows that.
fn after_part(form: Str, morph: Morph) -> Str? { (try form.strip_prefix(morph.0)).trim_prefix("-") }

pub fn spells(analysis: [Morph], form: Str) -> Bool {
  var rest = form
  for morph in analysis { rest = after_part(rest, morph) else return false }
  rest.is_empty()
}

fn is_stem(morph: Morph) -> Bool { morph.1 != morph.1.upper_ascii() }

fn is_like(a: Morph, b: Morph) -> Bool { a == b or (is_stem(a) and is_stem(b)) }

fn were_neighbors(confirmed: [Analysis], test_pair: fn(Morph, Morph) -> Bool) -> Bool {
  for word in confirmed {
    for at in 1..word.size {
      if test_pair(word[at - 1], word[at]) { return true }
    }
  }

  false
}

fn may_join(confirmed: [Analysis], first: Morph, second: Morph) -> Bool {
  if is_stem(first) and is_stem(second) {
    return were_neighbors(confirmed, (a, b) => a == first and is_stem(b))
      and were_neighbors(confirmed, (a, b) => is_stem(a) and b == second)
  }

  for word in confirmed {
    for j in 0..word.size {
      for i in 0..j {
        is_near = not word[i + 1..j].any(morph => is_stem(morph))
        if is_near and is_like(word[i], first) and is_like(word[j], second) { return true }
      }
    }
  }

  false
}

fn is_in_order(confirmed: [Analysis], analysis: Analysis) -> Bool {
  for at in 1..analysis.size {
    if not may_join(confirmed, analysis[at - 1], analysis[at]) { return false }
  }

  first = analysis[0]
  last = analysis[analysis.size - 1]
  (is_stem(first) or confirmed.any(word => word.first() == first))
    and (is_stem(last) or confirmed.any(word => word.last() == last))
}

fn all_cuts(known: [Morph], form: Str) -> List<Analysis> {
  if form.is_empty() { return [[]] }
  var cuts = List<Analysis>()
  for morph in known {
    for rest in all_cuts(known, after_part(form, morph) else continue) { cuts.push([morph] + rest) }
  }

  cuts
}

// Returns every analysis that may be suggested for the form.
pub fn candidates(examples: [Example], form: Str) -> List<Analysis> {
  remembered = examples.filter(example => example.0 == form).map(example => example.1)
  if not remembered.is_empty() { return Set.of(remembered).keys() }
  confirmed = examples.map(example => example.1)
  known = Set.of(confirmed.flat_map(word => word)).keys()
  all_cuts(known, form).filter(analysis => is_in_order(confirmed, analysis))
}

// The lowest rank is the best. The examples are in the notebook's order.
pub fn rank(examples: [Example], form: Text, analysis: Analysis) -> (Int, Int, Int) {
  if examples.find((form, analysis)) is some(first) {
    return (-examples.count(example => example == (form, analysis)), first, 0)
  }

  confirmed = examples.map(example => example.1)
  var new_joins = 0
  for at in 1..analysis.size {
    if not were_neighbors(confirmed, (a, b) => a == analysis[at - 1] and b == analysis[at]) {
      new_joins += 1
    }
  }

  (
    analysis.size,
    new_joins,
    -confirmed.flat_map(word => word).sum(used => analysis.count(morph => morph == used)),
  )
}
