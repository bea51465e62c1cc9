// The texts that a listing may draw on. A listing is given these in place of the notebook, so this
// is where private texts are kept out of it.
import ./notebook { Notebook }
import ./place { Address }
import ./transcript { Transcript }
import ./word { Word }

const context_words = 4

// `named` has the names of the texts that the linguist asked for.
pub type Excerpts {
  pub readonly texts: List<Transcript>,
  named: List<Text>,
  pub readonly withheld: Size,
}
  claim every text in @texts { not text.is_private or @named.has(text.name) }

// Every public text, and the private ones that are named.
pub fn Excerpts.of(notebook: Notebook, named: [Text]) -> Excerpts {
  claim result.named == named
  claim every text in notebook.texts { text.is_private or result.texts.has(text) }

  texts = notebook.texts.filter(text => text.may_be_quoted(named))
  Excerpts { texts, named, withheld: notebook.texts.size - texts.size }
}

// The text that's named, or else every public one.
pub fn Excerpts.select(notebook: Notebook, name: Text?) -> Excerpts {
  claim if succeeds and name is none { result.texts.all(text => not text.is_private) }
  claim if succeeds and name is some(wanted) { result.texts.all(text => text.name == wanted) }

  wanted = name else return Excerpts.of(notebook, [])
  Excerpts { texts: [notebook.texts[notebook.find_text(wanted)]], named: [wanted], withheld: 0 }
}

// The addresses are positions in these excerpts, and not in the notebook.
pub fn Excerpts.each_word(self, visit: fn(Address, Word)) {
  for text, transcript in @texts {
    for line, utterance in transcript.lines {
      for word, each in utterance.words { visit(Address { text, line, word }, each) }
    }
  }
}

// The word's place, and the word among its neighbors.
pub fn Excerpts.example(self, at: Address) -> List<Text> {
  text = @texts[at.text]
  words = text.lines[at.line].words
  start = max(at.word - context_words, 0)
  end = min(at.word + context_words + 1, words.size)
  quote = words[start..end].map(word => word.written()).join(" ")
  [
    "{text.name}:{at.numbers()}",
    "{if start > 0 { "… " } else { "" }}{quote}{if end < words.size { " …" } else { "" }}",
  ]
}

// A printed list may be passed around, so it says if it's private, or incomplete.
pub fn Excerpts.footnote(self) -> Text {
  if @texts is [text] and text.is_private { return "This is from a private text.\n" }
  if @withheld == 0 { return "" }
  "Left out: {@withheld.with_noun("private text", "private texts")}.\n"
}
