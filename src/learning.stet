// Learns a template's lines, with their blanks, from the letters of one campaign.
import diff
import ./blanks { Blank }
import ./prose { Sentence }
import ./templates { Line, Part, Pattern, Place }

// How many different senders have to write a sentence before it counts as shared wording.
pub type Quorum = Int where 2 <= it <= 100

// These bound the work of learning. Any letter can still be separated by the template.
const max_examples = 400
const max_seeds = 50
const max_seed_words = 25_000
const second_opinions = 4
const max_example_sentences = 300
const max_compared_words = 200
const max_blanks_in_line = 5

// A line has to be in one letter of every ten.
const rarest_share = 10

// A letter, with the sentences that no line fits yet.
type Example { sentences: List<Sentence>, leftovers: List<Leftover> = [] }

type Leftover { index: Size, place: Place }

fn Example.compare(edit self, patterns: [Pattern]) {
  @leftovers.clear()
  var used = List<Size>(), place = Place.opening
  for index, sentence in @sentences {
    found = templates.find_line(patterns, sentence, used, place).map(((line, _)) => line)
    match found {
      some(line) => used.push(line)
      none => @leftovers.push(Leftover { index, place })
    }

    place = templates.place_after(found)
  }
}

// Returns one more of the letter's sentences that the line would account for.
fn Example.gain(self, pattern: Pattern) -> Leftover? {
  @leftovers.first_where(leftover => {
    pattern.may_stand(leftover.place) and pattern.fills(@sentences[leftover.index]) is not none
  })
}

// Returns the lines that the template lacks. Each letter has to be from a different sender.
pub fn new_lines(template: [Line], letters: [Str], quorum: Quorum) -> List<Line> {
  var patterns = template.map(line => Pattern(line)), learned = List<Line>()
  var examples = sample(letters.size).map(at => Example { sentences: prose.sentences(letters[at]) })
  examples.retain(example => example.sentences.size <= max_example_sentences)
  for edit example in examples { example.compare(patterns) }

  seeds = seeds_among(examples)
  for seed in seeds {
    for index in 0..examples[seed].sentences.size {
      leftover = examples[seed].leftovers.first_where(each => each.index == index) else continue
      line = line_for(examples[seed].sentences[index], leftover.place, examples, seeds, quorum)
        else continue
      patterns.push(Pattern(line))
      learned.push(line)
      for edit example in examples { example.compare(patterns) }
    }
  }

  learned
}

// Returns the indexes of the letters that learning looks at, out of so many.
pub fn sample(count: Size) -> List<Int> { spread(count, max_examples) }

// Returns the indexes of the examples that propose lines. Each of their sentences is compared with
// all the others, so there are fewer of them if they're long.
fn seeds_among(examples: [Example]) -> List<Int> {
  // Comparing even a short sentence costs about as much as ten words do.
  sizes = examples.map(example => {
    example.sentences.sum(sentence => sentence.words.size.clamp(10, max_compared_words))
  })

  for count in reverse 2..=max_seeds {
    seeds = spread(examples.size, count)
    if seeds.sum(seed => sizes[seed]) <= max_seed_words { return seeds }
  }

  spread(examples.size, 1)
}

// Returns at most `limit` evenly spaced indexes below `size`.
fn spread(size: Size, limit: Size) -> List<Int> {
  count = min(size, limit)
  List.filled_by(count, step => step * size / count)
}

// Returns the line that's behind this sentence and others like it, if enough senders share one.
fn line_for(
  sentence: Sentence,
  place: Place,
  examples: [Example],
  seeds: [Int],
  quorum: Quorum,
) -> Line? {
  var proposals = propose(sentence, place, examples, seeds)
  first_choice = try choose(proposals, examples, quorum)

  // This sentence may be the odd one out, so a few of the others propose lines too.
  pattern = Pattern(first_choice)
  var asked = 0
  for example in examples {
    other = example.gain(pattern) else continue
    for line in propose(example.sentences[other.index], other.place, examples, seeds) {
      proposals.push_unique(line)
    }

    asked += 1
    if asked == second_opinions { break }
  }

  choose(proposals, examples, quorum)
}

// Returns the lines that the sentence might have come from.
fn propose(sentence: Sentence, place: Place, examples: [Example], seeds: [Int]) -> List<Line> {
  var lines: List<Line> = [Line { parts: [:fixed(sentence.text)] }]
  for partner in seeds {
    for other in examples[partner].sentences {
      if common_line(sentence, other) is some(line) { lines.push_unique(line) }
    }
  }

  if blanks.kind_for(sentence, 0, sentence.words.size) == :name {
    name = with_blanks(sentence, [(0, sentence.words.size, :name)])
    match place {
      :opening => lines.push(Line { ..name, is_opening: true })
      :after_line(line) => lines.push(Line { ..name, after: line })
      :after_addition => {}
    }
  }

  lines
}

fn phrase_count(line: Line) -> Int { line.parts.count(part => part == :blank(:phrase)) }

// Every blank is a place where a writer's words go unread. So a looser line wins only if many more
// senders need it, and one sender's edit never opens a blank.
fn choose(proposals: [Line], examples: [Example], quorum: Quorum) -> Line? {
  many = max(quorum, examples.size.ceil_div(rarest_share))
  var best: Line? = none, best_gain = 0
  for line in proposals.sorted_by(each => (phrase_count(each), -Pattern(each).fixed_words)) {
    pattern = Pattern(line)
    margin = if phrase_count(line) > 0 or pattern.is_vague() { many } else { quorum }
    gain = examples.count(example => example.gain(pattern) is not none)
    if gain < best_gain + margin { continue }

    writers = examples.count(example => {
      example.sentences.any(sentence => pattern.fills(sentence) is not none)
    })

    if writers >= many { (best, best_gain) = (line, gain) }
  }

  best
}

// Returns the line that has a blank wherever the two sentences differ, if blanks can hold that.
fn common_line(ours: Sentence, theirs: Sentence) -> Line? {
  if max(ours.words.size, theirs.words.size) > max_compared_words { return none }
  if not look_alike(ours, theirs) { return none }
  var gaps = List<(Int, Int, Blank)>(), our_start = 0, their_start = 0
  for (our_end, their_end) in shared_words(ours, theirs) + [(ours.words.size, theirs.words.size)] {
    if (our_start < our_end) != (their_start < their_end) { return none }
    if our_start < our_end {
      our_kind = try blanks.kind_for(ours, our_start, our_end)
      their_kind = try blanks.kind_for(theirs, their_start, their_end)
      gaps.push((our_start, our_end, if our_kind == :name { their_kind } else { our_kind }))
    }

    (our_start, their_start) = (our_end + 1, their_end + 1)
  }

  if not (1 <= gaps.size <= max_blanks_in_line) { return none }
  line = with_blanks(ours, gaps)
  if Pattern(line).is_vague() and phrase_count(line) > 0 { none } else { line }
}

// A quick test that spares most pairs a full comparison.
fn look_alike(ours: Sentence, theirs: Sentence) -> Bool {
  ours.words.first()?.key == theirs.words.first()?.key
    or ours.words.last()?.key == theirs.words.last()?.key
    or ours.words.count(word => theirs.words.any(other => other.key == word.key)) * 2
      > ours.words.size
}

// Returns the positions, in each sentence, of the words that the two have in common.
fn shared_words(ours: Sentence, theirs: Sentence) -> List<(Size, Size)> {
  changes = diff.items(ours.words.map(word => word.key), theirs.words.map(word => word.key))
  changes.filter_map(change => if change is :same(here, there) { (here, there) } else { none })
}

// Turns each gap, which is a range of the sentence's words, into a blank.
fn with_blanks(sentence: Sentence, gaps: [(Int, Int, Blank)]) -> Line {
  var parts = List<Part>(), done = 0
  for (from, to, blank) in gaps {
    parts.push(:fixed(sentence.text[done..sentence.words[from].start]))
    parts.push(:blank(blank))
    done = sentence.words[to - 1].end
  }

  parts.push(:fixed(sentence.text[done..]))
  Line { parts }
}
