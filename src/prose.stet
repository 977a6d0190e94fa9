// Cuts a letter into sentences, and a sentence into words.
import unicode
import ./blanks

// Mail programs wrap lines at about `wrap_columns`. So a line of under `short_line` bytes was ended
// by its writer, unless a long link comes next.
pub const short_line = 45
const wrap_columns = 72

const abbreviations: Set<Text> =
  word_set("apt ave blvd dr ft gov hon jr mr mrs ms mt rd rep res rev sen sr st vs")

pub fn word_set(words: Str) -> Set<Text> { Set.of(words.words().map(word => copy word)) }

// `key` is the word without its case, and `start..end` is where it lies in its sentence.
pub data Word { key: Text, start: Size, end: Size }

pub type Sentence { pub readonly text: Text, pub readonly words: List<Word> }
  claim are_words_of(@text, @words)

pub fn Sentence.new(text: Str) -> Sentence {
  claim result.text == text
  claim never panics
  claim terminates

  // Only white space and punctuation lie outside the words.
  claim every at in 0..text.size {
    if says_something_at(text, at) { is_covered(result.words, at) }
  }

  var words = List<Word>(), start: Size = 0, at: Size = 0
  while at < text.size {
    invariant start <= at <= text.size and are_words_of(text, words)
    invariant every word in words { word.end <= start }
    invariant text.is_boundary(start) and text.is_boundary(at) and words.size <= start
    invariant start == at or says_something_at(text, start)
    invariant every earlier in 0..start {
      if says_something_at(text, earlier) { is_covered(words, earlier) }
    }

    // This spares the prover a long search.
    prove utf8_whole(text, at)

    (char, size) = text.bytes.decode_char(at) else panic("a Str is UTF-8")
    if not is_in_word(char) {
      if start < at { words.push(word_at(text, start, at)) }
      start = at + size
    }

    at += size
  }

  if start < text.size { words.push(word_at(text, start, text.size)) }
  Sentence { text, words }
}

// Whether a character starts here that's neither white space nor punctuation.
pub spec fn says_something_at(text: [u8], at: Int) -> Bool {
  (char, _) = text.decode_char(at) else return false
  code = Int(char)
  is_ascii_mark = code < 48 or 57 < code < 65 or 90 < code < 97 or 122 < code < 128
  is_other_mark =
    code == 0xa0 or code == 0xfeff or 0x2000 <= code <= 0x206f or 0x3000 <= code <= 0x3002
  not is_ascii_mark and not is_other_mark
}

spec fn is_covered(words: [Word], at: Int) -> Bool {
  any word in words { word.start <= at < word.end }
}

// The words are parts of the text, in order, and each key is its word in lower case.
spec fn are_words_of(text: Str, words: [Word]) -> Bool {
  (every word in words {
    word.start < word.end <= text.size
      and text.is_boundary(word.start)
      and text.is_boundary(word.end)
      and says_something_at(text, word.start)
      and is_lower_case_of(word.key, text[word.start..word.end])
  }) and every next in 1..words.size { words[next - 1].end <= words[next].start }
}

spec fn is_lower_case_of(key: [u8], word: [u8]) -> Bool {
  key == if word.is_ascii() { word.lower_ascii() } else { unicode.lowered(word) }
}

// Two sentences have the same key if they differ only in case, spacing and punctuation.
pub fn Sentence.key(self) -> Text { @words.map(word => word.key[..]).join(" ") }

// Returns the text of the words `from..to`, with whatever lies between them.
pub fn Sentence.span(self, from: Int, to: Int) -> Str {
  require 0 <= from < to <= @words.size

  @text[@words[from].start..@words[to - 1].end]
}

fn word_at(text: Str, start: Size, end: Size) -> Word {
  word = text[start..end]
  Word { key: if word.is_ascii() { word.lower_ascii() } else { unicode.lower(word) }, start, end }
}

// Symbols outside ASCII count as words, since an emoji can be all that a writer adds.
fn is_in_word(char: Char) -> Bool {
  if Int(char) < 128 { return char is 'a'..='z' | 'A'..='Z' | '0'..='9' }
  char is not '\u{a0}' | '\u{feff}' | '\u{2000}'..='\u{206f}' | '\u{3000}'..='\u{3002}'
}

// Returns the sentences of a letter that have any words.
pub fn sentences(text: Str) -> List<Sentence> {
  var found = split(text).map(chunk => Sentence(chunk))
  found.retain(sentence => not sentence.words.is_empty())
  found
}

// Cuts a letter into its sentences and the white space between them.
pub fn split(text: Str) -> List<Text> {
  claim result.join("") == text

  var chunks = List<Text>(), start = 0
  while start < text.size {
    spaces = space_end(text, start)
    end = if spaces > start { spaces } else { sentence_end(text, start) }
    chunks.push(text[start..end])
    start = end
  }

  chunks
}

fn space_end(text: Str, start: Int) -> Int {
  start + unicode.split_prefix_where(text[start..], is_space).0.size
}

fn token_end(text: Str, start: Int) -> Int {
  start + unicode.split_prefix_where(text[start..], char => not is_space(char)).0.size
}

// Two rare spaces count as words, and would be additions if they were cut out by themselves.
fn is_space(char: Char) -> Bool { char.is_space() and not is_in_word(char) }

fn sentence_end(text: Str, start: Int) -> Int {
  var at = start
  loop {
    token_start = at
    at = token_end(text, at)
    next = space_end(text, at)
    if next == text.size
        or has_full_stop(text[token_start..at])
        or is_break(text, start, at, next) {
      return at
    }

    at = next
  }
}

// Whether the white space at `start..end` holds a blank line, or ends a short one that wasn't
// wrapped. The sentence so far begins at `sentence`.
fn is_break(text: Str, sentence: Int, start: Int, end: Int) -> Bool {
  match text.bytes[start..end].count(byte => byte == '\n') {
    0 => false
    1 => {
      (_, rest) = text[..start].cut_last('\n')
      line = rest else text[..start]
      line.size < short_line
        and (not was_wrapped(line, text[end..token_end(text, end)])
          or is_greeting_or_name(text, sentence, start))
    }
    else => true
  }
}

// Whether the next word is a link or an address that wouldn't have fitted on the line.
fn was_wrapped(line: Str, next: Str) -> Bool {
  next.is_ascii()
    and may_have_link(next)
    and line.char_count() + 1 + next.char_count() > wrap_columns
}

pub fn may_have_link(text: Str) -> Bool { text.has('/') or text.has('@') }

// A lone word such as "See" passes for a name only under a farewell, which ends in a comma.
fn is_greeting_or_name(text: Str, start: Int, end: Int) -> Bool {
  if end - start >= short_line { return false }
  if text[start..end].ends_with(",") { return true }
  line = Sentence(text[start..end])
  fewest_words = if text[..start].trim_end().ends_with(",") { 1 } else { 2 }
  line.words.size >= fewest_words and blanks.kind_for(line, 0, line.words.size) == :name
}

// Whether the text ends as a sentence does. The dot after an initial or "Sen." doesn't count.
pub fn has_full_stop(text: Str) -> Bool {
  (bare, _) = unicode.split_suffix_where(text, char => char is '"' | '\'' | ')' | '”' | '’')
  stem = bare.strip_suffix(".")
    else return ["!", "?", "…", "。", "！", "？"].any(mark => bare.ends_with(mark))

  (_, word) = unicode.split_suffix_where(stem, char => is_in_word(char) or char is '\'' | '’')
  is_initial = word.size == 1 and word[0] is 'A'..='Z'
  not is_initial and not abbreviations.has(word.lower_ascii())
}
