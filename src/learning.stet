// Learns a template's lines, with their blanks, from the letters of one campaign.
import diff
import ./blanks { Blank }
import ./indexes { indexes_below, spread }
import ./prose { Sentence }
import ./templates { Line, Part, Pattern, Place }

// How many different senders have to write a sentence before it counts as shared wording.
pub type Quorum = Int where 2 <= it <= 100

// These bound the work of learning. Any letter can still be separated by the template.
const max_senders = 400
const max_seeds = 50
const max_seed_words = 25_000
const max_unseeded_sentences = 100
const second_opinions = 4
const max_example_sentences = 300
const max_compared_words = 200
const max_blanks_in_line = 5

// One sender of every ten has to write a line.
const rarest_share = 10

// The letters of the senders whom learning looks at, each sender's together.
pub type Sample { senders: List<List<Text>> }

// Picks among so many senders, and asks for the letters of just those. They come in runs of ten, so
// that each of up to ten wordings that come in turn has its tenth.
pub fn Sample.new(senders: Size, letters_of: fn(Size) -> List<Text>) -> Sample {
  Sample { senders: spread(senders, max_senders, run: rarest_share).map(at => letters_of(at)) }
}

// Returns the lines that the template lacks.
pub fn new_lines(template: [Line], sample: Sample, quorum: Quorum) -> List<Line> {
  var learner = Learner(template, sample, quorum)
  for seed in copy learner.seeds {
    for index in 0..learner.examples[seed].sentences.size { learner.learn_from(seed, index) }
  }

  for (at, index) in learner.unseeded() { learner.learn_from(at, index) }

  take learner.learned
}

// A letter, with the sentences that no line fits yet.
type Example { sender: Size, sentences: List<Sentence>, leftovers: List<Leftover> = [] }

type Leftover { index: Size, place: Place }

fn Example.compare(edit self, patterns: [Pattern]) {
  @leftovers.clear()
  var used = List<Size>(), place = Place.opening
  for index, sentence in @sentences {
    found = templates.find_line(patterns, sentence, used, place).map(((line, _)) => line)
    match found {
      some(line) => used.push(line)
      none => @leftovers.push(Leftover { index, place })
    }

    place = templates.place_after(found)
  }
}

// Returns one more of the letter's sentences that the line would account for.
fn Example.gain(self, pattern: Pattern) -> Leftover? {
  @leftovers.first_where(leftover => {
    pattern.may_stand(leftover.place) and pattern.fills(@sentences[leftover.index]) is not none
  })
}

// Goes through a sample, and keeps what it has learned so far.
type Learner {
  examples: List<Example>,   // each sender's are together
  seeds: List<Size>,         // the examples that propose lines
  partners: List<Sentence>,  // their sentences, each once
  common: Set<Text>,         // the keys of the sentences that `many` senders have
  quorum: Quorum,
  many: Int,                // a quorum, and a tenth of the senders
  patterns: List<Pattern>,  // the template's lines, and then those in `learned`
  learned: List<Line> = [],
  failed: Set<(Text, Place)> = Set(),  // what has been tried since the last line was learned
}

fn Learner.new(template: [Line], sample: Sample, quorum: Quorum) -> Learner {
  var examples = List<Example>()
  for sender, letters in sample.senders {
    for letter in Set.of(letters) {
      sentences = prose.sentences(letter)
      if sentences.size <= max_example_sentences { examples.push(Example { sender, sentences }) }
    }
  }

  patterns = template.map(line => Pattern(line))
  for edit example in examples { example.compare(patterns) }

  groups = indexes_below(examples.size).group_by(at => examples[at].sender).values()
  many = max(quorum, groups.size.ceil_div(rarest_share))
  var counts = Map<Text, Int>()
  for group in groups {
    keys = group.flat_map(at => examples[at].sentences.map(sentence => sentence.key()))
    for key in Set.of(keys) { counts.increment(key) }
  }

  counts.retain((_, count) => count >= many)
  seeds = seeds_among(examples, groups)
  var texts = Set<Text>()
  partners = seeds.flat_map(seed => examples[seed].sentences.filter(each => texts.add(each.text)))
  Learner { seeds, partners, examples, common: Set.of(counts.keys()), quorum, many, patterns }
}

// A sender counts once, however many of their letters pass the test.
fn Learner.count_senders(self, test: fn(Example) -> Bool) -> Int {
  var count = 0, last: Size? = none
  for example in @examples {
    if example.sender != last and test(example) { (count, last) = (count + 1, example.sender) }
  }

  count
}

// Learns the line that's behind one of an example's sentences, if there's a new one.
fn Learner.learn_from(edit self, at: Size, index: Size) {
  place = @examples[at].leftovers.first_where(each => each.index == index)?.place else return
  if not @failed.add((@examples[at].sentences[index].text, place)) { return }
  line = @line_for(@examples[at].sentences[index], place) else return
  pattern = Pattern(line)
  @patterns.push(pattern)
  @learned.push(line)
  @failed.clear()
  for edit example in @examples {
    if example.gain(pattern) is not none { example.compare(@patterns) }
  }
}

// Returns where to find the common sentences that are left over, since no seed happened to have
// them.
fn Learner.unseeded(self) -> List<(Size, Size)> {
  var found = Map<Text, (Size, Size)>()
  for at, example in @examples {
    for leftover in example.leftovers {
      key = example.sentences[leftover.index].key()
      if @common.has(key) and found.size < max_unseeded_sentences {
        _ = found.get_or_insert(key, (at, leftover.index))
      }
    }
  }

  found.values()
}

// Returns the indexes of the examples that propose lines, given each sender's. Each of their
// sentences is compared with all the others, so there are fewer of them if they're long.
fn seeds_among(examples: [Example], groups: [List<Size>]) -> List<Size> {
  // Comparing even a short sentence costs about as much as ten words do.
  sizes = examples.map(example => {
    example.sentences.sum(sentence => sentence.words.size.clamp(10, max_compared_words))
  })

  for count in reverse 2..=max_seeds {
    seeds = one_each_in_turn(groups, count)
    if seeds.sum(seed => sizes[seed]) <= max_seed_words { return seeds }
  }

  one_each_in_turn(groups, 1)
}

// Picks up to `count` letters, and no sender's second until all have one. Some senders start with
// their first letter, and others with a later one.
fn one_each_in_turn(groups: [List<Size>], count: Size) -> List<Size> {
  senders = spread(groups.size, count, run: 1)
  var picked = List<Size>()
  for round in 0..count {
    for at, sender in senders {
      letters = groups[sender]
      if round < letters.size and picked.size < count {
        picked.push(letters[(at + round) % letters.size])
      }
    }
  }

  picked
}

// Returns the line that's behind this sentence and others like it, if enough senders share one.
fn Learner.line_for(self, sentence: Sentence, place: Place) -> Line? {
  var proposals = @propose(sentence, place)
  first_choice = try @choose(proposals)

  // This sentence may be the odd one out, so a few other senders propose lines too.
  pattern = Pattern(first_choice)
  var asked = Set<Size>()
  for example in @examples {
    other = example.gain(pattern) else continue
    if not asked.add(example.sender) { continue }
    for line in @propose(example.sentences[other.index], other.place) {
      proposals.push_unique(line)
    }

    if asked.size == second_opinions { break }
  }

  @choose(proposals)
}

// Returns the lines that the sentence might have come from.
fn Learner.propose(self, sentence: Sentence, place: Place) -> List<Line> {
  var lines = List<Line>()
  if @common.has(sentence.key()) { lines.push(Line { parts: [:fixed(sentence.text)] }) }
  for partner in @partners {
    if common_line(sentence, partner) is some(line) { lines.push_unique(line) }
  }

  if blanks.kind_for(sentence, 0, sentence.words.size) == :name {
    name = with_blanks(sentence, [(0, sentence.words.size, :name)])
    match place {
      :opening => lines.push(Line { ..name, is_opening: true })
      :after_line(line) => lines.push(Line { ..name, after: line })
      :after_addition => {}
    }
  }

  lines
}

fn phrase_count(line: Line) -> Int { line.parts.count(part => part == :blank(:phrase)) }

// Every blank is a place where a writer's words go unread. So a looser line wins only if many more
// senders need it, and one sender's edit never opens a blank.
fn Learner.choose(self, proposals: [Line]) -> Line? {
  var best: Line? = none, best_gain = 0
  for line in proposals.sorted_by(each => (phrase_count(each), -Pattern(each).fixed_words)) {
    pattern = Pattern(line)
    margin = if phrase_count(line) > 0 or pattern.is_vague() { @many } else { @quorum }
    gain = @count_senders(example => example.gain(pattern) is not none)
    if gain < best_gain + margin { continue }

    writers = @count_senders(example => {
      example.sentences.any(sentence => pattern.fills(sentence) is not none)
    })

    if writers >= @many { (best, best_gain) = (line, gain) }
  }

  best
}

// Returns the line that has a blank wherever the two sentences differ, if blanks can hold that.
fn common_line(ours: Sentence, theirs: Sentence) -> Line? {
  if max(ours.words.size, theirs.words.size) > max_compared_words { return none }
  if differs_at_length(ours, theirs) or not look_alike(ours, theirs) { return none }
  var gaps = List<(Int, Int, Blank)>(), our_start = 0, their_start = 0
  for (our_end, their_end) in shared_words(ours, theirs) + [(ours.words.size, theirs.words.size)] {
    if (our_start < our_end) != (their_start < their_end) { return none }
    if our_start < our_end {
      our_kind = try blanks.kind_for(ours, our_start, our_end)
      their_kind = try blanks.kind_for(theirs, their_start, their_end)
      gaps.push((our_start, our_end, if our_kind == :name { their_kind } else { our_kind }))
    }

    (our_start, their_start) = (our_end + 1, their_end + 1)
  }

  if not (1 <= gaps.size <= max_blanks_in_line) { return none }
  line = with_blanks(ours, gaps)
  if Pattern(line).is_vague() and phrase_count(line) > 0 { none } else { line }
}

// Whether more of our words in a row are missing from theirs than any blank could hold.
fn differs_at_length(ours: Sentence, theirs: Sentence) -> Bool {
  var run = 0
  for word in ours.words {
    run = if theirs.words.any(other => other.key == word.key) { 0 } else { run + 1 }
    if run > blanks.max_name_words { return true }
  }

  false
}

// Like that, this is a quick test that spares most pairs a full comparison.
fn look_alike(ours: Sentence, theirs: Sentence) -> Bool {
  ours.words.first()?.key == theirs.words.first()?.key
    or ours.words.last()?.key == theirs.words.last()?.key
    or ours.words.count(word => theirs.words.any(other => other.key == word.key)) * 2
      > ours.words.size
}

// Returns the positions, in each sentence, of the words that the two have in common.
fn shared_words(ours: Sentence, theirs: Sentence) -> List<(Size, Size)> {
  changes = diff.items(ours.words.map(word => word.key[..]), theirs.words.map(word => word.key[..]))
  changes.filter_map(change => if change is :same(here, there) { (here, there) } else { none })
}

// Turns each gap, which is a range of the sentence's words, into a blank.
fn with_blanks(sentence: Sentence, gaps: [(Int, Int, Blank)]) -> Line {
  var parts = List<Part>(), done = 0
  for (from, to, blank) in gaps {
    parts.push(:fixed(sentence.text[done..sentence.words[from].start]))
    parts.push(:blank(blank))
    done = sentence.words[to - 1].end
  }

  parts.push(:fixed(sentence.text[done..]))
  Line { parts }
}
