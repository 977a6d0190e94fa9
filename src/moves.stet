// The splits and merges that staff have made, and the phrases that they split on.
import ./prose { Sentence }

// Words without their case, spacing and punctuation.
pub data Phrase { words: List<Text> }

pub fn Phrase.new(text: Str) -> Phrase {
  Phrase { words: Sentence(text).words.map(word => word.key) }
}

// Whether the words stand in a row in a letter, which is taken as one long sentence.
pub fn Phrase.is_in(self, letter: Sentence) -> Bool {
  for start in 0..=letter.words.size - @words.size {
    if every at, word in @words { letter.words[start + at].key == word } { return true }
  }

  false
}

pub type Move = | split(from: Size, to: Size, phrase: Phrase)
