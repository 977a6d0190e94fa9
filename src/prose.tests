fn texts(letter: Str) -> List<Text> { sentences(letter).map(sentence => sentence.text) }

test "a sentence ends at its mark, even inside quotes" {
  expect texts(`Vote no! Why? He said "never." I can't. Go`)
    == ["Vote no!", "Why?", `He said "never."`, "I can't.", "Go"]
}

test "initials and abbreviations don't end a sentence" {
  expect texts("Sen. J. Smith backs H.R. 12. It costs $1.5 million.")
    == ["Sen. J. Smith backs H.R. 12.", "It costs $1.5 million."]
}

test "a short line or a blank one ends a sentence, and a wrapped line doesn't" {
  wrapped = "I am writing to ask you to protect the rivers of our\r\nstate from the mine"
  expect texts("Dear Senator,\n{wrapped}\n\nYours,\nAnn Lee\n")
    == ["Dear Senator,", wrapped, "Yours,", "Ann Lee"]
}

test "a key ignores case, spacing and punctuation, but not symbols" {
  expect Sentence("DON’T  close the\nCAFÉ!").key() == Sentence("Don't close the café.").key()
  expect Sentence("Vote no 🆘").key() == "vote no 🆘"
  expect texts(" \n--- \n").is_empty()
}

test "any text can be cut up, and nothing is lost" (text: Text) {
  expect split(text).join("") == text
  expect sentences(text).sum(sentence => sentence.words.size) == Sentence(text).words.size
}

table Space   | text: Str {
  plain       | " "
  tab         | "\t"
  no_break    | "\u{a0}"
  thin        | "\u{2009}"
  narrow      | "\u{202f}"
  ideographic | "\u{3000}"
}

table Token    | text: Str {
  word         | "mill"
  stop         | "river."
  quoted       | "“Why?”"
  abbreviation | "Sen."
  paragraph    | "\n\n"
}

type Spaced = List<(Token, Space, Space)> where it.size <= 5

test "the kind and amount of space between words changes no sentence" (tokens: Spaced) {
  plain = tokens.map(((token, _, _)) => token.text).join(" ")
  spaced = tokens.map(((token, first, second)) => token.text + first.text + second.text).join("")
  expect sentences(spaced).map(each => each.key()) == sentences(plain).map(each => each.key())
}

test "a line that holds only a space is blank" {
  long = "I am writing to ask you to protect the rivers of our state"
  expect texts("{long}\n{each(Space.all).text}\nAnn Lee") == [long, "Ann Lee"]
}

type LinkSize = Int where 14 <= it <= 90
type Width = Int where 72 <= it <= 80

// A run of ordinary words, and the link that follows it.
data Stretch { words: u8, link_size: LinkSize, is_sentence: Bool }
type Stretches = List<Stretch> where it.size <= 4

fn link(size: Int) -> Text { "https://x.org/".pad_end(size, 'a') }

// Fills each line as far as it goes, as a mail program does.
fn wrap(paragraph: Str, width: Int, line_end: Str) -> Text {
  var lines = List<Text>()
  for word in paragraph.words() {
    if edit lines.last() is some(line) and line.char_count() + 1 + word.char_count() <= width {
      line.add(" {word}")
    } else {
      lines.push(word)
    }
  }

  lines.join(line_end)
}

test "wrapping a paragraph around links of any length changes no sentence" (
  stretches: Stretches,
  width: Width,
) {
  words = "See the café’s report on the Clean Rivers Act, which is at".words().list()
  paragraph = stretches
    .map(stretch => {
      run = words.first_items(Int(stretch.words) % words.size + 1).join(" ")
      "{run} {link(stretch.link_size)}{if stretch.is_sentence { "." } else { "" }}"
    })
    .join(" ")

  wrapped = wrap(paragraph, width, each("\n", "\r\n"))
  expect sentences(wrapped).map(each => each.key()) == sentences(paragraph).map(each => each.key())
}

test "a greeting or a signature ends at its line, whatever comes next" (size: LinkSize) {
  lines = each(
    "Dear Senator Park,",
    "To whom it may concern,",
    "Yours truly,\nGus",
    "Ed van der Fox",
    "Ann Lee\n12 Elm St",
  )
  next = each(link(size), "-".repeat(size) + "x", "河".repeat(size))
  expect texts("{lines}\n{next}").join("|") == "{lines.replace("\n", "|")}|{next}"
}
