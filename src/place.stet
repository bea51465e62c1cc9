// How the linguist points at a text, a line or a word: garden, garden:2 or garden:2.5.
import ./refusal { refusal }

// The numbers count from 1, as they're typed.
pub data Place { text: Text, line: Int? = none, word: Int? = none }

// Where a word is in the notebook. These are indexes, so they count from 0.
pub data Address { text: Size, line: Size, word: Size }

pub fn Address.numbers(self) -> Text { "{@line + 1}.{@word + 1}" }

pub fn parse_place(typed: Str) -> Place {
  claim if succeeds { result.text == typed.cut(':').0 }

  (text, rest) = typed.cut(':')
  (line, word) = (rest else return Place { text }).cut('.')
  Place {
    text,
    line: parse_number(line, typed),
    word: if word is some(digits) { parse_number(digits, typed) } else { none },
  }
}

fn parse_number(digits: Str, typed: Str) -> Int {
  if digits.to_int() is some(number) and number >= 1 { return number }
  fail refusal("write {typed} as TEXT, TEXT:LINE or TEXT:LINE.WORD, as in garden:2.5")
}

expect parse_place("a.b") == Place { text: "a.b" }
expect parse_place("a:2") == Place { text: "a", line: 2 }
expect parse_place("a:2.5") == Place { text: "a", line: 2, word: 5 }

test "a malformed place is refused" {
  expect parse_place(each("a:", "a:0", "a:-1", "a:1.", "a:1.2.3", "a:99999999999999999999")) fails _
}
