import ./analysis { entries, notation }

fn analyses(confirmed: [Text], form: Str) -> List<Text> {
  var grammar = Grammar()
  for typed in confirmed { grammar.learn(entries(typed), 1) }

  assemble(grammar, form).map(found => notation(found))
}

const verbs: List<Text> = ["na=1SG wok=work im=TR pa=PST", "wok=work im=TR", "kuk=cook"]

test "affixes that were seen on one stem are tried on another" {
  expect analyses(verbs, "kukim") == ["kuk=cook im=TR"]
  expect analyses(verbs, "nakukpa") == ["na=1SG kuk=cook pa=PST"]
  expect analyses(verbs, "wok") == ["wok=work"]
  expect analyses(verbs, "kuk-im") == ["kuk=cook im=TR"]
}

test "parts aren't put in an order that was never seen" {
  expect analyses(verbs, each("imkuk", "kukna", "kukpaim", "kukimim", "naim", "im", "na")) == []
}

test "a word with an unknown piece gets no analysis" {
  expect analyses(verbs, each("", "lukim", "kukima")) == []
}

test "stems only form a compound on the sides where they've been seen in one" {
  known: List<Text> = ["haus=house kuk=cook", "wan=one tok=talk", "man=man"]
  expect analyses(known, "haustok") == ["haus=house tok=talk"]
  expect analyses(known, each("tokhaus", "hausman")) == []
}

test "fewer parts win, then joins that were seen, and then commoner parts" {
  expect analyses(["ku=go k=IRR im=TR", "ku=go k=IRR im=TR", "kuk=cook"], "kukim")
    == ["kuk=cook im=TR", "ku=go k=IRR im=TR"]
  expect analyses(
    ["wok=work im=TR", "wok=work im=TR", "kuk=cook im=OBJ pa=PST", "go=go im=OBJ"],
    "kukim",
  ) == ["kuk=cook im=OBJ", "kuk=cook im=TR"]
  expect analyses(["wok=work im=TR", "kuk=burn", "kuk=cook", "kuk=cook"], "kukim")
    == ["kuk=cook im=TR", "kuk=burn im=TR"]
}

test "a word with countless cuts is still analyzed" {
  found = analyses(["a=A a=A aa=B aa=B a=A", "aa=B"], "a".repeat(2000))
  expect found.size == 5 and found[0] == List.filled(1000, "aa=B").join(" ")
}
