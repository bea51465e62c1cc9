// Reads an analysis such as "wok=work im=TR". Other modules' tests use this too.
pub fn entries(typed: Str) -> List<Entry> { typed.words().map(entry => parse_entry(entry)) }

fn pieces(spelling: Str, typed: Str) -> Text? {
  (try cut(spelling, entries(typed))).map(part => part.spelling).join("|")
}

test "parts keep the word's own capitals, accents and apostrophes" {
  expect pieces("Wokim", "wok=work IM=TR") == "Wok|im"
  expect pieces("ke\u{301}ŋa", "ké=see ŋa=PST") == "ke\u{301}|ŋa"
  expect pieces("ma’a", "ma=eat 'a=PL") == "ma|’a"
}

test "a transcribed hyphen is inside a part, or ends one" {
  expect pieces("wara-wara", "wara=water wara=water") == "wara-|wara"
  expect pieces("wara-warane", "wara-wara=dragonfly -ne=LOC") == "wara-wara|ne"
}

test "entries that don't make up the word are refused" {
  expect pieces("wokim", each("", "wok=work", "wok=work im=TR a=PL", "im=TR wok=work")) is none
  expect pieces("ke\u{301}", each("ke=see", "ke=see \u{301}=PST")) is none
}

expect parse_entry("\u{200b}-\u{ad}=work") fails _

test "an entry needs a form and a gloss that can be printed unambiguously" {
  expect parse_entry("a=b=go.down") == Entry { form: "a=b", gloss: "go.down" }
  typed = each("wok", "=work", "-=work", "wok=", "wok=go down", "wok=a-b", "wok=?a", "wok=a\u{1b}")
  expect parse_entry(typed) fails _
}

test "a gloss that has anything visible keeps its invisible characters" {
  gloss = each("\u{200b}go", "g\u{ad}o", "go\u{2060}")
  expect parse_entry("wok={gloss}").gloss == gloss
}
