// Separates a letter into a template's wording and the letter's differences, and rebuilds it.
import ./blanks { Blank }
import ./prose { Sentence }

// A letter's subject is its first sentence, and starts with this.
pub const subject_label = "Subject: "

// A line with fewer fixed words than this says too little about what belongs in its blanks.
const min_context_words = 3

pub type Part = fixed(Text) | blank(Blank)

// One sentence of a template. A line that's all blank, such as a signature, would fit too much, so
// it only applies once the letter has used the line at the index `after`.
pub data Line { parts: List<Part>, after: Size? = none }

// A letter's differences are a list of these, in order. `line` is an index into the template.
pub type Piece =
  | spacing(Text)                          // what lies between sentences, which has no words
  | copied(line: Size, fills: List<Text>)  // a line, with its blanks filled in
  | respelled(line: Size, text: Text)      // the same, in other case, spacing or punctuation
  | added(Text)                            // the writer's own sentence

pub fn Piece.line(self) -> Size? {
  match self {
    :copied(line, _) | :respelled(line, _) => line
    :spacing(_) | :added(_) => none
  }
}

// Returns the line's text. A blank that has no fill shows its label.
pub fn Line.filled(self, fills: [Text]) -> Text {
  var text = "", next = 0
  for part in @parts {
    match part {
      :fixed(wording) => text.add(wording)
      :blank(blank) => {
        text.add(fills.get(next) else blank.label)
        next += 1
      }
    }
  }

  text
}

pub fn Piece.text(self, template: [Line]) -> Text {
  match self {
    :copied(line, fills) => template[line].filled(fills)
    :spacing(text) | :respelled(_, text) | :added(text) => text
  }
}

pub fn rebuild(template: [Line], pieces: [Piece]) -> Text {
  pieces.map(piece => piece.text(template)).join("")
}

type Slot = word(Text) | blank(Blank)

// A line, made ready to compare with sentences.
pub type Pattern { slots: List<Slot>, pub readonly fixed_words: Int, after: Size? }

pub fn Pattern.new(line: Line) -> Pattern {
  var slots = List<Slot>()
  for part in line.parts {
    match part {
      :fixed(wording) => for word in Sentence(wording).words { slots.push(:word(word.key)) }
      :blank(blank) => slots.push(:blank(blank))
    }
  }

  Pattern { fixed_words: slots.count(slot => slot is :word(_)), slots, after: line.after }
}

pub fn Pattern.has_blanks(self) -> Bool { @fixed_words < @slots.size }

pub fn Pattern.is_vague(self) -> Bool { @has_blanks() and @fixed_words < min_context_words }

// Returns what the sentence has in each blank, or none if it isn't this line.
pub fn Pattern.fills(self, sentence: Sentence) -> List<Text>? {
  // A subject is often capitalized like a name, whatever it says.
  if @is_vague() and sentence.text.starts_with(subject_label) { return none }

  // A signature has no full stop, unlike a plea of one word.
  if @fixed_words == 0 and prose.has_full_stop(sentence.text) { return none }
  fill(@slots, sentence, 0)
}

fn fill(slots: [Slot], sentence: Sentence, from: Int) -> List<Text>? {
  var at = from
  for index, slot in slots {
    if at == sentence.words.size { return none }
    match slot {
      :word(key) => if sentence.words[at].key == key { at += 1 } else { return none }
      :blank(blank) => return fill_blank(blank, slots[index + 1..], sentence, at)
    }
  }

  if at == sentence.words.size { [] } else { none }
}

fn fill_blank(blank: Blank, rest: [Slot], sentence: Sentence, from: Int) -> List<Text>? {
  for to in from + 1..=min(from + blanks.max_name_words, sentence.words.size) {
    filler = blanks.kind_for(sentence, from, to) else continue
    if not blanks.accepts(blank, filler) { continue }
    var fills = fill(rest, sentence, to) else continue
    fills.insert(0, sentence.span(from, to))
    return fills
  }

  none
}

// Finds the first line that fits a letter's next sentence, given the lines that the letter has
// used. A line with blanks fits only once, so that nobody can write a message a blank at a time.
pub fn find_line(patterns: [Pattern], sentence: Sentence, used: [Size]) -> (Size, List<Text>)? {
  for line, pattern in patterns {
    if pattern.after is some(earlier) and not used.has(earlier) { continue }
    if pattern.has_blanks() and used.has(line) { continue }
    if pattern.fills(sentence) is some(fills) { return (line, fills) }
  }

  none
}

// A template, made ready to separate many letters.
pub type Separator { pub readonly template: List<Line>, patterns: List<Pattern> }

pub fn Separator.new(template: [Line]) -> Separator {
  Separator { template, patterns: template.map(line => Pattern(line)) }
}

pub fn Separator.separate(self, letter: Str) -> List<Piece> {
  // Every letter can be rebuilt exactly from its template and its differences.
  claim if rebuild(@template, result) returns rebuilt { rebuilt == letter }
  claim every piece in result {
    if piece.line() is some(line) { line < @template.size }
  }

  var pieces = List<Piece>(), used = List<Size>()
  chunks = prose.split(letter)
  for at, chunk in chunks {
    invariant pieces.map(piece => piece.text(@template)) == chunks[..at]

    piece = @piece_for(chunk, used)
    if piece.line() is some(line) { used.push_unique(line) }
    pieces.push(piece)
  }

  pieces
}

fn Separator.piece_for(self, chunk: Str, used: [Size]) -> Piece {
  claim result.text(@template) == chunk

  sentence = Sentence(chunk)
  if sentence.words.is_empty() { return :spacing(chunk) }
  (line, fills) = find_line(@patterns, sentence, used) else return :added(chunk)
  if @template[line].filled(fills) == chunk {
    :copied(line, fills)
  } else {
    :respelled(line, chunk)
  }
}
