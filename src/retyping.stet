// Retypes a line, and proves that it keeps its confirmed words.
part of transcript

// Replaces the line's words. Those that are the same at its start and its end keep their decisions,
// and none of the rest may be confirmed, or be rejected and typed again.
pub fn Line.retype(edit self, utterance: Str) {
  claim confirmed_in(@words) == confirmed_in(old @words)
  claim @translation == old @translation

  var line = Line { ..parse_line(utterance), translation: @translation }
  shorter = min(@words.size, line.words.size)
  var front = 0, back = 0
  while front < shorter and line.words[front].inherit(@words[front]) { front += 1 }

  while front + back < shorter {
    if not line.words[line.words.size - 1 - back].inherit(@words[@words.size - 1 - back]) { break }
    back += 1
  }

  for at in front..@words.size - back {
    if @words[at].is_confirmed() { fail lost_decision(at, "confirmed") }
  }

  new_forms = Set.of(line.words[front..line.words.size - back].map(word => form_of(word.spelling)))
  for at in front..@words.size - back {
    if @words[at].is_rejected() and new_forms.has(form_of(@words[at].spelling)) {
      fail lost_decision(at, "rejected")
    }
  }

  proof same_ends(@words, line.words, front, back)
  self = line
}

fn lost_decision(at: Int, decision: Str) -> Refusal {
  refusal("word {at + 1} is {decision}. Withdraw it first, or retype one spot at a time")
}

spec fn have_same_decisions(was: [Word], now: [Word]) -> Bool {
  now.size == was.size and every w in 0..was.size {
    now[w].spelling == was[w].spelling and now[w].decision == was[w].decision
  }
}

// Two lines have the same confirmed words if they agree in their first `front` words and their last
// `back` words, and neither has a confirmed word between those.
proof fn same_ends(was: [Word], now: [Word], front: Int, back: Int) {
  require 0 <= front, 0 <= back, front + back <= was.size, front + back <= now.size
  require have_same_decisions(was[..front], now[..front])
  require have_same_decisions(was[was.size - back..], now[now.size - back..])
  require every w in front..was.size - back { was[w].decision is not :confirmed(_) }
  require are_open(now[front..now.size - back])
  claim confirmed_in(now) == confirmed_in(was)

  // The two fronts have the same decisions, and so the same confirmed words. So do the two backs.
  same_confirmed(was[..front], now[..front])
  same_confirmed(was[was.size - back..], now[now.size - back..])

  // Neither middle has any, so each line's confirmed words are just its front's and then its
  // back's.
  without_middle(was, front, was.size - back)
  without_middle(now, front, now.size - back)
}

proof fn same_confirmed(was: [Word], now: [Word]) {
  require have_same_decisions(was, now)
  claim confirmed_in(now) == confirmed_in(was)

  if was.size > 0 { same_confirmed(was[..was.size - 1], now[..now.size - 1]) }
}

proof fn without_middle(words: [Word], start: Int, end: Int) {
  require 0 <= start <= end <= words.size
  require every w in start..end { words[w].decision is not :confirmed(_) }
  claim confirmed_in(words) == confirmed_in(words[..start]) + confirmed_in(words[end..])

  prove confirmed_in(words[start..end]) == []
}
