// Separates a letter into a template's wording and the letter's differences, and rebuilds it.
import ./blanks { Blank }
import ./prose { Sentence }

// A letter's subject is its first sentence, and starts with this.
pub const subject_label = "Subject: "

// A line with fewer fixed words than this says too little about what belongs in its blanks.
const min_context_words = 3

pub type Part = fixed(Text) | blank(Blank)

// One sentence of a template. A line that's all blank, such as a signature, would fit too much, so
// it only applies to the sentence that comes straight after the line at the index `after`, or with
// `is_opening` to a letter's first sentence.
pub data Line { parts: List<Part>, after: Size? = none, is_opening: Bool = false }

// Where a sentence stands in its letter.
pub type Place = opening | after_line(Size) | after_addition

// Returns the place that follows a sentence, given that sentence's line.
pub fn place_after(line: Size?) -> Place {
  if line is some(index) { :after_line(index) } else { :after_addition }
}

// A letter's differences are a list of these, in order. `line` is an index into the template.
pub type Piece =
  | spacing(Text)                          // what lies between sentences, which has no words
  | copied(line: Size, fills: List<Text>)  // a line, with its blanks filled in
  | respelled(line: Size, text: Text)      // the same, in other case, spacing or punctuation
  | added(Text)                            // the writer's own sentence

pub fn Piece.line(self) -> Size? {
  match self {
    :copied(line, _) | :respelled(line, _) => line
    :spacing(_) | :added(_) => none
  }
}

// Whether a template of so many lines has the one that this piece uses.
pub fn Piece.is_within(self, lines: Size) -> Bool { @line() is not some(line) or line < lines }

// The piece at the index `at` fits `line`, and isn't filed under it.
pub data Overlap { at: Size, line: Size }

// Returns the line's text. A blank that has no fill shows its label.
pub fn Line.filled(self, fills: [Text]) -> Text {
  claim result == wording_of(@parts, fills)

  var text = "", next = 0
  for at, part in @parts {
    invariant next == @parts[..at].count(each => each is :blank(_))

    match part {
      :fixed(wording) => text.add(wording)
      :blank(blank) => {
        text.add(fills.get(next) else blank.label)
        next += 1
      }
    }
  }

  text
}

pub fn Piece.text(self, template: [Line]) -> Text {
  claim if @is_within(template.size) { result == text_of_piece(template, self) }

  match self {
    :copied(line, fills) => template[line].filled(fills)
    :spacing(text) | :respelled(_, text) | :added(text) => text
  }
}

pub fn rebuild(template: [Line], pieces: [Piece]) -> Text {
  proved require every piece in pieces { piece.is_within(template.size) }
  claim never panics
  claim terminates
  claim result == text_of(template, pieces)

  pieces.map(piece => piece.text(template)).join("")
}

// What `rebuild` returns.
pub spec fn text_of(template: [Line], pieces: [Piece]) -> [u8] {
  pieces.map(piece => text_of_piece(template, piece)).join("")
}

pub spec fn text_of_piece(template: [Line], piece: Piece) -> [u8] {
  match piece {
    :copied(line, fills) => if line < template.size {
      wording_of(template[line].parts, fills)
    } else {
      []
    }
    :spacing(text) | :respelled(_, text) | :added(text) => text.bytes
  }
}

spec fn wording_of(parts: [Part], fills: [Text]) -> [u8] {
  last = parts.last() else return []
  earlier = parts[..parts.size - 1]
  next = earlier.count(each => each is :blank(_))
  wording_of(earlier, fills) + match last {
    :fixed(wording) => wording.bytes
    :blank(blank) => if next < fills.size { fills[next].bytes } else { blank.label.bytes }
  }
}

// Lines that a template gains later change no letter.
pub proof fn growth_keeps_text(template: [Line], longer: [Line], pieces: [Piece]) {
  require template.is_prefix_of(longer), every piece in pieces { piece.is_within(template.size) }
  claim text_of(longer, pieces) == text_of(template, pieces)
}

pub type Slot = word(Text) | blank(Blank)

// A line, made ready to compare with sentences.
pub type Pattern {
  slots: List<Slot>,
  pub readonly fixed_words: Int,
  after: Size?,
  is_opening: Bool,
}
  claim @fixed_words == @slots.count(slot => slot is :word(_))

pub fn Pattern.new(line: Line) -> Pattern {
  claim result.slots == slots_of(line)
  claim result.after == line.after and result.is_opening == line.is_opening

  var slots = List<Slot>()
  for part in line.parts {
    match part {
      :fixed(wording) => slots.append(word_slots(wording))
      :blank(blank) => slots.push(:blank(blank))
    }
  }

  Pattern {
    fixed_words: slots.count(slot => slot is :word(_)),
    slots,
    after: line.after,
    is_opening: line.is_opening,
  }
}

fn word_slots(wording: Str) -> List<Slot> {
  Sentence(wording).words.map(word => Slot.word(word.key))
}

pub fn Pattern.has_blanks(self) -> Bool { @fixed_words < @slots.size }

pub fn Pattern.is_vague(self) -> Bool { @has_blanks() and @fixed_words < min_context_words }

pub fn Pattern.may_stand(self, place: Place) -> Bool {
  if @is_opening and place is not :opening { return false }
  @after is not some(line) or place == :after_line(line)
}

// Returns what the sentence has in each blank, or none if it isn't this line.
pub fn Pattern.fills(self, sentence: Sentence) -> List<Text>? {
  claim (result is not none) == reads_as(@slots, sentence)

  // A subject is often capitalized like a name, whatever it says.
  if @is_vague() and sentence.text.starts_with(subject_label) { return none }

  // A signature has no full stop, unlike a plea of one word.
  if @fixed_words == 0 and prose.has_full_stop(sentence.text) { return none }
  fill(@slots, sentence, 0)
}

fn Pattern.fits_at(self, sentence: Sentence, place: Place) -> Bool {
  @may_stand(place) and @fills(sentence) is not none
}

fn fill(slots: [Slot], sentence: Sentence, from: Int) -> List<Text>? {
  proved require 0 <= from <= sentence.words.size
  claim (result is not none) == fits(slots, sentence, from)

  var at = from
  for index, slot in slots {
    invariant fits(slots, sentence, from) == fits(slots[index..], sentence, at)

    if at == sentence.words.size { return none }
    match slot {
      :word(key) => if sentence.words[at].key == key { at += 1 } else { return none }
      :blank(blank) => return fill_blank(blank, slots[index + 1..], sentence, at)
    }
  }

  if at == sentence.words.size { [] } else { none }
}

fn fill_blank(blank: Blank, rest: [Slot], sentence: Sentence, from: Int) -> List<Text>? {
  proved require 0 <= from < sentence.words.size
  claim (result is not none) == any to in from + 1..=sentence.words.size {
    may_fill(blank, sentence, from, to) and fits(rest, sentence, to)
  }

  for to in from + 1..=min(from + blanks.max_name_words, sentence.words.size) {
    // This comes first since it usually fails at once, and judging a fill is slow.
    var fills = fill(rest, sentence, to) else continue
    filler = blanks.kind_for(sentence, from, to) else continue
    if not blanks.accepts(blank, filler) { continue }
    fills.insert(0, sentence.span(from, to))
    return fills
  }

  none
}

// Finds the first line that fits a letter's next sentence, given the lines that the letter has
// used, and the sentence's place. A line with blanks fits only once, so that nobody can write a
// message a blank at a time.
pub fn find_line(
  patterns: [Pattern],
  sentence: Sentence,
  used: [Size],
  place: Place,
) -> (Size, List<Text>)? {
  claim if result is some((line, _)) {
    line < patterns.size and applies(patterns[line], line, sentence, used, place)
  }

  claim every line, pattern in patterns {
    if applies(pattern, line, sentence, used, place) {
      result is some((first, _)) and first <= line
    }
  }

  for line, pattern in patterns {
    if not pattern.may_stand(place) { continue }
    if pattern.has_blanks() and used.has(line) { continue }
    if pattern.fills(sentence) is some(fills) { return (line, fills) }
  }

  none
}

// A template, made ready to separate many letters.
pub type Separator { pub readonly template: List<Line>, patterns: List<Pattern> }
  claim @patterns.size == @template.size
  claim every at, line in @template {
    @patterns[at].slots == slots_of(line)
      and @patterns[at].after == line.after
      and @patterns[at].is_opening == line.is_opening
  }

pub fn Separator.new(template: [Line]) -> Separator {
  claim result.template == template

  Separator { template, patterns: template.map(line => Pattern(line)) }
}

pub fn Separator.separate(self, letter: Str) -> List<Piece> {
  // Every letter can be rebuilt exactly from its template and its differences.
  claim text_of(@template, result) == letter
  claim every piece in result { piece.is_within(@template.size) }

  // Each piece is what it says it is. So all that the writer added is in an `:added` piece.
  claim every at, piece in result {
    @is_true_of(
      piece,
      Sentence(piece.text(@template)),
      lines_in(result[..at]),
      next_place(result[..at]),
    )
  }

  // Nothing is taken for a signature unless it stands in the signature's place.
  claim every at, piece in result {
    if piece.line() is some(line) and @template[line].after is some(earlier) {
      next_place(result[..at]) == :after_line(earlier)
    }
  }

  // Nothing is taken for an opening name unless it's the letter's first sentence.
  claim every at, piece in result {
    if piece.line() is some(line) and @template[line].is_opening {
      every earlier in result[..at] { earlier is :spacing(_) }
    }
  }

  var pieces = List<Piece>(), used = List<Size>(), place = Place.opening
  chunks = prose.split(letter)
  for at, chunk in chunks {
    invariant pieces.map(piece => piece.text(@template)) == chunks[..at]
    invariant pieces.map(piece => text_of_piece(@template, piece)) == chunks[..at]
    invariant every line: Size { used.has(line) == lines_in(pieces).has(line) }
    invariant place == next_place(pieces)
    invariant every earlier, piece in pieces {
      @is_true_of(
        piece,
        Sentence(chunks[earlier]),
        lines_in(pieces[..earlier]),
        next_place(pieces[..earlier]),
      )
    }

    piece = @piece_for(chunk, used, place)
    if piece is not :spacing(_) { place = place_after(piece.line()) }
    if piece.line() is some(line) { used.push_unique(line) }
    pieces.push(piece)
  }

  pieces
}

fn Separator.piece_for(self, chunk: Str, used: [Size], place: Place) -> Piece {
  claim result.text(@template) == chunk
  claim @is_true_of(result, Sentence(chunk), used, place)

  sentence = Sentence(chunk)
  if sentence.words.is_empty() { return :spacing(chunk) }
  (line, fills) = find_line(@patterns, sentence, used, place) else return :added(chunk)
  piece_of(@template, line, fills, chunk)
}

fn piece_of(template: [Line], line: Size, take fills: List<Text>, text: Str) -> Piece {
  if template[line].filled(fills) == text { :copied(line, fills) } else { :respelled(line, text) }
}

// Returns the piece as it would be under another line that it fits.
pub fn Piece.under(self, template: [Line], line: Size) -> Piece {
  text = @text(template)
  fills = Pattern(template[line]).fills(Sentence(text)) else return :respelled(line, text)
  piece_of(template, line, fills, text)
}

// Returns each piece that fits one of these lines where it stands, though it's filed under another.
pub fn Separator.overlaps(self, pieces: [Piece], lines: Set<Size>) -> List<Overlap> {
  claim every overlap in result {
    lines.has(overlap.line)
      and @is_overlap(pieces, overlap.at, overlap.line)
      and pieces[overlap.at] is not :added(_)
  }

  claim every at, piece in pieces {
    every line in lines {
      if piece is not :added(_) and @is_overlap(pieces, at, line) {
        result.has(Overlap { at, line })
      }
    }
  }

  @all_overlaps(pieces, lines).filter(overlap => pieces[overlap.at] is not :added(_))
}

// The same, but for additions too.
fn Separator.all_overlaps(self, pieces: [Piece], lines: Set<Size>) -> List<Overlap> {
  claim every overlap in result {
    lines.has(overlap.line) and @is_overlap(pieces, overlap.at, overlap.line)
  }

  claim every at in 0..pieces.size {
    every line in lines {
      if @is_overlap(pieces, at, line) { result.has(Overlap { at, line }) }
    }
  }

  var found = List<Overlap>(), place = Place.opening
  if lines.is_empty() { return found }
  for at, piece in pieces {
    invariant place == next_place(pieces[..at])

    if piece is :spacing(_) { continue }
    sentence = Sentence(piece.text(@template))
    for line in lines {
      if piece.line() != line and @patterns[line].fits_at(sentence, place) {
        found.push(Overlap { at, line })
      }
    }

    place = place_after(piece.line())
  }

  found
}

spec fn Separator.is_overlap(self, pieces: [Piece], at: Int, line: Size) -> Bool {
  piece = pieces.get(at) else return false
  piece is not :spacing(_)
    and piece.line() != line
    and line < @patterns.size
    and applies(
      @patterns[line],
      line,
      Sentence(piece.text(@template)),
      [],
      next_place(pieces[..at]),
    )
}

// Returns the lines with blanks whose sentences could be the writer's own, since another sentence
// that could be would fill them just as well.
pub fn Separator.doubtful_lines(self, pieces: [Piece]) -> Set<Size> {
  claim every at, piece in pieces {
    every filed in pieces {
      if piece.may_be_own(result)
          and filed.line() is some(line)
          and @is_overlap(pieces, at, line)
          and @patterns[line].has_blanks() {
        result.has(line)
      }
    }
  }

  var filled = Set<Size>()
  for piece in pieces {
    if piece.line() is some(line) and @patterns[line].has_blanks() { filled.add(line) }
  }

  overlaps = @all_overlaps(pieces, filled)
  lines = spread_doubt(pieces, overlaps)

  prove every piece in pieces {
    if piece.line() is some(line) and line < @patterns.size and @patterns[line].has_blanks() {
      filled.has(line)
    }
  }

  lines
}

fn spread_doubt(pieces: [Piece], overlaps: [Overlap]) -> Set<Size> {
  claim every overlap in overlaps {
    if pieces.get(overlap.at) is some(piece) and piece.may_be_own(result) {
      result.has(overlap.line)
    }
  }

  var lines = Set<Size>()
  loop {
    next = overlaps.first_where(
      each => not lines.has(each.line) and pieces[each.at].may_be_own(lines)
    ) else return lines
    lines.add(next.line)
  }
}

pub fn Piece.may_be_own(self, doubtful_lines: Set<Size>) -> Bool {
  self is :added(_) or (@line() is some(line) and doubtful_lines.has(line))
}

// A word of appeal or stance, or an emoji, is always in an addition, unless it's the line's own.
pub proof fn no_plea_passes_as_shared(
  separator: Separator,
  piece: Piece,
  sentence: Sentence,
  used: [Size],
  place: Place,
) {
  require separator.is_true_of(piece, sentence, used, place)
  claim if piece is :spacing(_) { sentence.words.is_empty() }
  claim if piece.line() is some(line) {
    hides_no_plea(slots_of(separator.template[line]), sentence, 0)
  }
}

// What the claims mean by a sentence that's spacing, a template's line or an addition. `used` has
// the lines that came earlier in the letter.
spec fn Separator.is_true_of(
  self,
  piece: Piece,
  sentence: Sentence,
  used: [Size],
  place: Place,
) -> Bool {
  says_something = any at in 0..sentence.text.size { prose.says_something_at(sentence.text, at) }
  match piece {
    :spacing(_) => not says_something
    :copied(line, _) | :respelled(line, _) =>
      line < @patterns.size and applies(@patterns[line], line, sentence, used, place)
    :added(_) => says_something
      and every line, pattern in @patterns { not applies(pattern, line, sentence, used, place) }
  }
}

spec fn lines_in(pieces: [Piece]) -> List<Size> { pieces.filter_map(piece => piece.line()) }

// The place of the sentence that comes after these pieces.
spec fn next_place(pieces: [Piece]) -> Place {
  claim (result is :opening) == every piece in pieces { piece is :spacing(_) }

  last = pieces.last() else return :opening
  match last {
    :spacing(_) => next_place(pieces[..pieces.size - 1])
    :copied(line, _) | :respelled(line, _) => :after_line(line)
    :added(_) => :after_addition
  }
}

spec fn applies(
  pattern: Pattern,
  line: Size,
  sentence: Sentence,
  used: [Size],
  place: Place,
) -> Bool {
  reads_as(pattern.slots, sentence)
    and (pattern.after is not some(earlier) or place == :after_line(earlier))
    and (not pattern.is_opening or place is :opening)
    and not (pattern.slots.any(slot => slot is :blank(_)) and used.has(line))
}

spec fn reads_as(slots: [Slot], sentence: Sentence) -> Bool {
  fixed_words = slots.count(slot => slot is :word(_))
  fits(slots, sentence, 0)
    and not (fixed_words < min(3, slots.size) and sentence.text.starts_with("Subject: "))
    and not (fixed_words == 0 and prose.has_full_stop(sentence.text))
}

// The words from `from` on are the slots' words, in order, with a fill for each blank and no more.
spec fn fits(slots: [Slot], sentence: Sentence, from: Int) -> Bool {
  decreases slots.size
  claim if result { hides_no_plea(slots, sentence, from) }

  if slots.size == 0 { return from == sentence.words.size }
  if not (0 <= from < sentence.words.size) { return false }
  match slots[0] {
    :word(key) => sentence.words[from].key == key and fits(slots[1..], sentence, from + 1)
    :blank(blank) => any to in from + 1..=sentence.words.size {
      may_fill(blank, sentence, from, to) and fits(slots[1..], sentence, to)
    }
  }
}

spec fn hides_no_plea(slots: [Slot], sentence: Sentence, from: Int) -> Bool {
  every at, word in sentence.words {
    at < from or slots.has(:word(word.key)) or blanks.is_bland(sentence, word)
  }
}

spec fn may_fill(blank: Blank, sentence: Sentence, from: Int, to: Int) -> Bool {
  0 <= from < to <= sentence.words.size
    and blanks.kind_for(sentence, from, to) is some(kind)
    and (blank is :phrase or kind is :name)
}

pub spec fn slots_of(line: Line) -> List<Slot> { line.parts.flat_map(each => slots_of_part(each)) }

spec fn slots_of_part(part: Part) -> List<Slot> {
  match part {
    :fixed(wording) => word_slots(wording)
    :blank(blank) => [:blank(blank)]
  }
}
