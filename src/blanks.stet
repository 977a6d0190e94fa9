// Decides what a sender may put in a template's blank. Nobody reads what's there, so these rules
// lean toward refusing, which only sends the sentence to a reader.
import unicode
import ./prose { Sentence, Word }

pub table Blank | label: Str {
  name          | "[Name]"   // a person, a place or a number, such as "12 Elm St"
  phrase        | "[words]"  // a name, or a few ordinary words, such as "retired nurse"
}

pub const max_name_words = 6
const max_phrase_words = 3
const max_bytes = 60

// Words that make a plea or take a side.
const telling_words: Set<Text> = prose.word_set("""
  i me my we us our help please need sos urgent emergency dying died dead sick evicted eviction
  homeless deported arrested suicide suicidal yes no not never cannot support oppose for against
  """)

// These are also the postal codes of Maine and the United States.
const postal_codes: Set<Text> = prose.word_set("ME US")

const name_particles: Set<Text> =
  prose.word_set("al and bin da de del der di du la le of s van von")

// Returns the narrowest kind of blank that the words `from..to` could fill.
pub fn kind_for(sentence: Sentence, from: Int, to: Int) -> Blank? {
  require 0 <= from < to <= sentence.words.size

  // Whatever fits a blank is short, and has no word of appeal or stance, and no emoji.
  claim if result is not none {
    to - from <= 6
      and sentence.span(from, to).size <= 60
      and every word in sentence.words[from..to] { is_bland(sentence, word) }
  }

  // Ordinary words fit only three at a time, and never as a name.
  claim if result == :phrase { to - from <= 3 }
  claim if result == :name and not is_email_address(sentence.span(from, to)) {
    every word in sentence.words[from..to] {
      is_capitalized(sentence.text[word.start..word.end]) or name_particles.has(word.key)
    }
  }

  text = sentence.span(from, to)
  if to - from > max_name_words or text.size > max_bytes { return none }

  var is_name = true
  words = sentence.words[from..to]
  for at, word in words {
    spelling = sentence.text[word.start..word.end]
    if telling_words.has(word.key)
        and not (postal_codes.has(spelling) and is_in_address(sentence.text, words, at)) {
      return none
    }

    if not spelling.chars.all(is_name_char) { return none }
    if not is_capitalized(spelling) and not name_particles.has(word.key) { is_name = false }
  }

  if is_name or is_email_address(text) { return :name }
  is_one_phrase = text.chars.all(char => is_name_char(char) or char.is_space() or char == '-')
  if is_one_phrase and to - from <= max_phrase_words { :phrase } else { none }
}

pub spec fn is_bland(sentence: Sentence, word: Word) -> Bool {
  spelling = sentence.text[word.start..word.end]
  spelling.chars.all(is_name_char)
    and (not telling_words.has(word.key) or postal_codes.has(spelling))
}

pub table accepts(blank: Blank, filler: Blank) -> Bool {
  :name | :phrase => false
  _     | _       => true
}

// Whether a fill's word stands as the ME of "Bangor, ME" or "Bangor ME 04401", and not of "CALL
// ME".
fn is_in_address(text: Str, words: [Word], at: Size) -> Bool {
  before = words.get(at - 1) else return true
  is_zip_code(before)
    or text[before.end..words[at].start].has(',')
    or (words.get(at + 1) is some(after) and is_zip_code(after))
}

fn is_zip_code(word: Word) -> Bool { word.key.size == 5 and word.key.parse_digits(10) is not none }

fn is_email_address(text: Str) -> Bool {
  (_, some(domain)) = text.cut('@') else return false
  domain.has('.')
    and not domain.has('@')
    and text.chars.all(char => is_name_char(char) or char is '@' | '.' | '_' | '+' | '-' | '\'')
}

// A script without capitals gives no way to tell a name from a plea, and nor does an emoji.
fn is_name_char(char: Char) -> Bool {
  char.is_digit() or unicode.is_upper(char) or unicode.is_lower(char)
}

fn is_capitalized(word: Str) -> Bool {
  word.chars.first() is some(first) and not unicode.is_lower(first)
}
