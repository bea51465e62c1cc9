// All that's saved: the texts, with the linguist's decision about each word.
import json { Json }
import ./refusal { refusal }
import ./transcript { Transcript }

pub type Notebook { pub readonly texts: List<Transcript> }

pub Notebook is Json { is_saved = true }

pub fn Notebook.new() -> Notebook { Notebook { texts: [] } }

pub fn Notebook.find_text(self, name: Str) -> Size {
  @texts.find_where(text => text.name == name) else fail refusal("there's no text called {name}")
}

pub fn Notebook.add(edit self, take text: Transcript) {
  claim if succeeds { @texts == old @texts + [old text] } else { @texts == old @texts }

  if @texts.any(other => other.name == text.name) {
    fail refusal("there's already a text called {text.name}")
  }

  @texts.push(text)
}

pub fn Notebook.set_private(edit self, name: Str, is_private: Bool) {
  at = @find_text(name)
  @texts[at].is_private = is_private
}
