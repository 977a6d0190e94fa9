// The splits and merges that staff have made, and the phrases that they split on.
import ./prose { Sentence }

// Words without their case, spacing and punctuation.
pub data Phrase { words: List<Text> }

pub fn Phrase.new(text: Str) -> Phrase {
  Phrase { words: Sentence(text).words.map(word => word.key) }
}

// Whether the words stand in a row in a letter, which is taken as one long sentence.
pub fn Phrase.is_in(self, letter: Sentence) -> Bool {
  claim result == has_phrase(letter, self)

  for start in 0..letter.words.size - @words.size + 1 {
    if every at, word in @words { letter.words[start + at].key == word } { return true }
  }

  false
}

pub spec fn has_phrase(letter: Sentence, phrase: Phrase) -> Bool {
  opaque
  any start in 0..=letter.words.size {
    start + phrase.words.size <= letter.words.size
      and every at, word in phrase.words { letter.words[start + at].key == word }
  }
}

pub type Move = split(from: Size, to: Size, phrase: Phrase) | merge(from: Size, to: Size)

// Returns where a letter would be now, had it been in this campaign before any of the moves.
pub fn follow(moves: [Move], campaign: Size, text: Str) -> Size {
  if moves.is_empty() { return campaign }
  letter = Sentence(text)
  var now = campaign
  for move in moves {
    match move {
      :split(from, to, phrase) => if now == from and phrase.is_in(letter) { now = to }
      :merge(from, to) => if now == from { now = to }
    }
  }

  now
}
