import ./analysis { Entry }

test "retyping keeps every confirmed word, or is refused" (
  was: List<(Bool, Bool)>,
  now: List<Bool>,
) {
  var line = parse_line(was.map(((is_a, _)) => if is_a { "a" } else { "b" }).join(" "))
  for at, edit word in line.words {
    if was[at].1 {
      expect word.confirm([Entry { form: word.spelling, gloss: "G{at}" }])
    }
  }

  before = copy line
  typed = now.map(is_a => if is_a { "a" } else { "b" }).join(" ")
  line.retype(typed) catch _ {
    expect line == before and line.words.any(word => word.is_confirmed())
    return
  }

  expect line.written() == typed
  expect line.words.filter(word => word.is_confirmed())
    == before.words.filter(word => word.is_confirmed())
}

table Spelling | text: Str   | form: Str {
  plain        | "ká"        | "ká"
  capital      | "Ká"        | "ká"
  decomposed   | "ka\u{301}" | "ká"
  pasted       | "k\u{ad}á"  | "ká"
  toneless     | "ka"        | "ka"
  other        | "em"        | "em"
}

type Choice = undecided | turned_down | barred

fn words_like(line: Line, spelling: Spelling) -> List<Word> {
  line.words.filter(word => {
    Spelling.all.any(other => other.text == word.spelling and other.form == spelling.form)
  })
}

fn rejections(words: [Word]) -> List<Word> { words.filter(word => word.decision is not :open) }

test "retyping only loses a rejection along with a word of its form" (
  was: List<(Spelling, Choice)>,
  now: List<Spelling>,
) {
  var line = parse_line(was.map(((spelling, _)) => spelling.text).join(" "))
  for at, (spelling, choice) in was {
    match choice {
      :undecided => {}
      :turned_down => line.words[at].reject([[Entry { form: spelling.form, gloss: "G{at}" }]])
      :barred => line.words[at].reject([])
    }
  }

  before = copy line
  line.retype(now.map(spelling => spelling.text).join(" ")) catch _ {
    expect line == before
    expect now.any(spelling => not rejections(words_like(before, spelling)).is_empty())
    return
  }

  for spelling in Spelling.all {
    earlier = words_like(before, spelling)
    later = words_like(line, spelling)
    expect rejections(later) == rejections(earlier) or later.size < earlier.size
  }
}
