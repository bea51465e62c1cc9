// `reject`, and how long a rejection lasts.
import server/scenarios { read_file }
import ../main { gloss, refused, with_no_notebook }
import ./fixtures { with_rejection, with_saved_words, with_texts }

test "a rejected word has no suggestion until that's withdrawn" with scenarios {
  with_texts(() => {
    _ = gloss("confirm garden:1.1 em=3SG")
    expect refused("reject garden:1.1") == "Em is confirmed there. Withdraw that first"
    _ = gloss("reject garden:2.4")
    expect not gloss("show garden:2").contains("3SG")
    expect refused("accept garden") == "there's no suggestion there to accept"
    _ = gloss("withdraw garden:2.4")
    expect gloss("show garden:2").contains("?3SG")
  })
}

test "a rejected word is suggested again once its entry is corrected" with scenarios {
  with_no_notebook(() => {
    _ = gloss("add a -", "kuk kuk")
    _ = gloss("confirm a:1.1 kuk=eat")
    _ = gloss("reject a:1.2")
    report = gloss("correct kuk=eat cook")
    expect gloss("show a").lines().last() == "  cook  ?cook"
    expect report.lines().last() == "New suggestions: 1 in a."
  })
}

test "a rejected word's new suggestion is reported as it comes and goes" with scenarios {
  with_rejection(() => {
    expect gloss("divide wokim=make wok=work im=TR") == """
      Changed wokim=make to wok=work im=TR in 1 confirmed word.
      a: 1 word changed
        wokim=make  →  wok=work im=TR  at 1.2
      New suggestions: 1 in b.
      """
    expect gloss("why b:1.1") == """
      Wokim is suggested here as wok=work im=TR.

      wokim=carve: confirmed 1 time, rejected here
        wokim=carve  a:1.1  wokim wokim

      wok=work im=TR: confirmed 1 time
        wok=work  a:1.2  wokim wokim
        im=TR     a:1.2  wokim wokim
      """
    expect gloss("join wokim=make wok=work im=TR") == """
      Changed wok=work im=TR to wokim=make in 1 confirmed word.
      a: 1 word changed
        wok=work im=TR  →  wokim=make  at 1.2
      b: 1 word changed
        ?wok=work im=TR  →  ***  at 1.1
      """
  })
}

test "rejections add up and outlast retyping, until the word is decided or withdrawn"
    with scenarios {
  with_rejection(() => {
    _ = gloss("correct wokim=make build")
    _ = gloss("reject b:1.1")
    _ = gloss("retype b:1 --words 'Em Wokim.'")
    expect gloss("why b:1.2")
      .starts_with("Wokim is unknown here, since you rejected its suggestion.\n")
    _ = gloss("correct wokim=build do")
    expect gloss("show b").ends_with(" ?do")

    _ = gloss(each("accept b", "confirm b:1.2 wokim=make", "withdraw b:1.2"))
    expect not gloss("why b:1.2").contains("rejected")
    _ = gloss("withdraw b:1.2")
    expect gloss("show b").ends_with(" ??carve")
  })
}

test "rejecting a word again while nothing fits it changes nothing" with scenarios {
  with_rejection(() => {
    _ = gloss("withdraw a:1")
    saved = read_file("glosses.json")
    expect gloss("reject b:1.1") == "b:1.1 stays unknown until another analysis fits it."
    expect read_file("glosses.json") == saved
  })
}

test "a word that's rejected with nothing to turn down gets no suggestion" with scenarios {
  with_texts(() => {
    reply = "garden:2.4 stays unknown until you confirm it or withdraw this."
    expect gloss("reject garden:2.4") == reply
    expect gloss("confirm garden:1.1 em=3SG") == "Confirmed garden:1.1: em=3SG"
    expect gloss("reject garden:2.4") == reply
    expect not gloss("correct em=3SG that").contains("New suggestions")
  })
}

test "a rejection that was saved with no analyses stands, even if it's repeated" with scenarios {
  with_saved_words(
    [
      `{"spelling":"kuk","decision":{"confirmed":[{"spelling":"kuk","gloss":"eat"}]}}`,
      `{"spelling":"kuk","decision":"rejected"}`,
    ],
    () => {
      if each(false, true) {
        expect gloss("reject a:1.2") == "a:1.2 stays unknown until you confirm it or withdraw this."
      }

      expect gloss("correct kuk=eat cook") == """
        Changed kuk=eat to kuk=cook in 1 confirmed word.
        a: 1 word changed
          kuk=eat  →  kuk=cook  at 1.1
        """
    },
  )
}

test "a barred word is saved as rejected, as earlier releases saved it" with scenarios {
  with_texts(() => {
    _ = gloss("reject garden:1.3")
    saved = read_file("glosses.json") else panic("it was just saved")
    expect saved.contains(`{"before":"","spelling":"gaden","after":".","decision":"rejected"}`)
  })
}
