import ./analysis { entries, parse_entry }

test "every use in a word is revised, and an entry that only sounds the same is not" {
  revision = Revision.divide(parse_entry("ab=x"), entries("a=y b=Z"))
  expect revision.apply(entries("ab=x ab=w ab=x")) == entries("a=y b=Z ab=w a=y b=Z")
  expect revision.apply(entries("ab=w")) is none
}

test "parts are only joined where they're side by side, from the left" {
  revision = Revision.join(parse_entry("aa=x"), entries("a=A a=A"))
  expect revision.apply(entries("a=A a=A a=A")) == entries("aa=x a=A")
  expect revision.apply(entries("a=A b=B a=A")) is none
}
