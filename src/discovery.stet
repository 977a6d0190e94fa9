// Finds campaigns among unsorted letters, and says which campaign a letter belongs to.
import ./indexes { indexes_below }
import ./learning { Quorum, Sample }
import ./prose { Sentence }
import ./templates { Line, Separator }

// Shorter sentences, such as "Thank you.", are repeated by people who share no campaign.
const min_telltale_words = 4

// This much shared wording marks a campaign's letter, however much its writer adds.
const ample_words = 25

// A sentence that has been in so many guesses that came to nothing is no reason for another.
const max_failures = 3

// The sentences by which a campaign is recognized: each one's key, and its number of words.
pub data Core { sentences: Map<Text, Size> }

fn Core.words(self) -> Int { @sentences.values().sum() }

fn Core.key(self) -> List<Text> { @sentences.keys().sorted() }

// Whether the sentences that the two have in common make over half of each.
fn Core.mostly_agrees(self, other: Core) -> Bool {
  var shared = 0
  for key, words in @sentences {
    if other.sentences.has(key) { shared += words }
  }

  shared * 2 > max(@words(), other.words())
}

// Whether half of its wording has been in too many guesses that came to nothing.
fn Core.is_stale(self, failures: Map<Text, Int>) -> Bool {
  var stale = 0
  for key, words in @sentences {
    if failures.get(key) is some(count) and count >= max_failures { stale += words }
  }

  stale * 2 >= @words()
}

// The sentences that could tie a letter to a campaign, and the number of words in the whole letter.
type Profile { sentences: Map<Text, Size>, words: Int }

fn Profile.new(letter: Str) -> Profile {
  var profile = Profile { sentences: Map(), words: 0 }
  for sentence in prose.sentences(letter) {
    words = sentence.words.size
    profile.words += words
    if words >= min_telltale_words { profile.sentences[sentence.key()] = words }
  }

  profile
}

// Returns how many of the core's words the letter has, or none if that's too few for it to belong.
fn Profile.words_from(self, core: Core) -> Int? {
  var shared = 0, missing = 0
  for key, words in core.sentences {
    if @sentences.has(key) { shared += words } else { missing += words }
  }

  if shared > missing and (shared >= ample_words or shared * 4 >= @words) { shared } else { none }
}

// Returns the index of the core that the letter has most of, among those that it belongs to.
pub fn recognize(cores: [Core], letter: Str) -> Size? {
  if cores.is_empty() { return none }
  profile = Profile(letter)
  var best: Size? = none, most = 0
  for index, core in cores {
    if profile.words_from(core) is some(shared) and shared > most { (best, most) = (index, shared) }
  }

  best
}

pub data Unsorted { sender: Text, text: Text }

pub data Discovery { core: Core, template: List<Line> }

// Returns the campaigns that at least a quorum of senders have joined.
pub fn discover(letters: [Unsorted], quorum: Quorum) -> List<Discovery> {
  var search = Search(Pile(letters), quorum), found = List<Discovery>()

  // The longest come first, so that a campaign isn't taken for a shorter one that it quotes.
  for index in indexes_below(letters.size).sorted_by(at => -search.guesses[at].words()) {
    if not search.is_worth_trying(index) { continue }
    match search.try_guess(index) {
      some(campaign) => found.push(campaign)
      none => search.note_failure(index)
    }
  }

  found
}

// Each letter in the pile makes a guess at a core. This keeps what the guesses so far have shown,
// since trying every one would compare each letter with every other.
type Search {
  pile: Pile,
  quorum: Quorum,
  guesses: List<Core>,               // each letter's
  popular: Set<Size>,                // the letters whose very guess a quorum of senders make
  taken: Set<Size> = Set(),          // those that belong to a campaign that has been found
  ruled_out: Set<Size> = Set(),      // those whose guess mostly agrees with one that failed
  failures: Map<Text, Int> = Map(),  // how many failed guesses each sentence has been in
  tried: Set<List<Text>> = Set(),    // the keys of the cores that guesses have led to
}

fn Search.new(take pile: Pile, quorum: Quorum) -> Search {
  guesses = pile.guesses(quorum)
  popular = pile.popular(guesses, quorum)
  Search { pile, quorum, guesses, popular }
}

fn Search.is_worth_trying(self, index: Size) -> Bool {
  if @taken.has(index) or @ruled_out.has(index) { return false }

  // Where senders mix a few wordings of each sentence, every letter is a new guess.
  @popular.has(index) or not @guesses[index].is_stale(@failures)
}

// Returns the campaign that a letter's guess leads to, if it's new, and takes its letters.
fn Search.try_guess(edit self, index: Size) -> Discovery? {
  core = @pile.majority_core(@pile.one_each(@members(@guesses[index])))
  if not @tried.add(core.key()) { return none }

  members = @members(core)
  template = try @pile.template_of(members, @quorum)
  @taken.extend(members)
  Discovery { core, template }
}

// Guesses that mostly agree gather much the same letters, as those with some footer do, so one
// failure stands for them all.
fn Search.note_failure(edit self, index: Size) {
  guess = @guesses[index]
  for key, _ in guess.sentences { @failures.increment(key) }

  @ruled_out.extend(@pile.nearby(guess).filter(at => guess.mostly_agrees(@guesses[at])))
}

// Returns the letters that belong to the core, and to no campaign that has been found.
fn Search.members(self, core: Core) -> List<Size> {
  @pile.nearby(core)
    .filter(index => not @taken.has(index) and @pile.profiles[index].words_from(core) is not none)
}

// The unsorted letters, known by their indexes.
type Pile { letters: [Unsorted], profiles: List<Profile>, by_sentence: Map<Text, List<Size>> }

fn Pile.new(letters: [Unsorted]) -> Pile {
  profiles = letters.map(letter => Profile(letter.text))
  var by_sentence = Map<Text, List<Size>>()
  for index, profile in profiles {
    for key, _ in profile.sentences { by_sentence.get_or_insert(key, []).push(index) }
  }

  Pile { letters, profiles, by_sentence }
}

// Returns each letter's repeated sentences, which are a guess at a core.
fn Pile.guesses(self, quorum: Quorum) -> List<Core> {
  var repeated = Set<Text>()
  for key, holders in @by_sentence {
    if holders.size >= quorum and @one_each(holders).size >= quorum { repeated.add(key) }
  }

  @profiles.map(profile => {
    var guess = Core { sentences: profile.sentences }
    guess.sentences.retain((key, _) => repeated.has(key))
    guess
  })
}

// Returns the letters whose very guess a quorum of senders make.
fn Pile.popular(self, guesses: [Core], quorum: Quorum) -> Set<Size> {
  var popular = Set<Size>()
  for key, letters in indexes_below(@letters.size).group_by(index => guesses[index].key()) {
    if not key.is_empty() and @one_each(letters).size >= quorum { popular.extend(letters) }
  }

  popular
}

fn Pile.holders(self, key: Str) -> [Size] {
  @by_sentence.get(key) else panic("a core's sentences come from the pile")
}

// Returns the letters that might have over half of the core. Each of those has a sentence from its
// rarer half, so there's no need to look at everyone who has the commonest.
fn Pile.nearby(self, core: Core) -> List<Size> {
  var nearby = Set<Size>(), missing = 0
  words = core.words()
  for entry in core.sentences.entry_list().sorted_by(each => @holders(each.key).size) {
    if missing * 2 >= words { break }
    nearby.extend(@holders(entry.key))
    missing += entry.value
  }

  nearby.keys().sorted()
}

// Keeps each sender's first letter, so that nobody makes a campaign by repeating themselves.
fn Pile.one_each(self, members: [Size]) -> List<Size> {
  var senders = Set<Text>()
  members.filter(member => senders.add(@letters[member].sender))
}

fn Pile.majority_core(self, members: [Size]) -> Core {
  var counts = Map<Text, Int>(), core = Core { sentences: Map() }
  for member in members {
    for key, words in @profiles[member].sentences {
      edit count = counts.get_or_insert(key, 0)
      count += 1
      if count * 2 > members.size { core.sentences[key] = words }
    }
  }

  core
}

// Returns the template of these letters, if they make a campaign.
fn Pile.template_of(self, members: [Size], quorum: Quorum) -> List<Line>? {
  senders = members.group_by(member => @letters[member].sender).values()
  if senders.size < quorum { return none }

  sample = Sample(senders.size, at => senders[at].map(member => @letters[member].text))
  template = learning.new_lines([], sample, quorum)
  if @is_form_letter(template, senders, quorum) { template } else { none }
}

// Personal letters share courtesies and footers too. What sets a campaign apart is that some
// senders add nothing, or that most add little, in any of their letters.
fn Pile.is_form_letter(self, template: [Line], senders: [List<Size>], quorum: Quorum) -> Bool {
  separator = Separator(template)
  var plain = 0, mostly_shared = 0
  for letters in senders {
    sizes = letters.map(at => (added_size(separator, @letters[at].text), @letters[at].text.size))
    if sizes.any(((added, _)) => added == 0) { plain += 1 }
    if sizes.any(((added, whole)) => added * 4 <= whole) { mostly_shared += 1 }
  }

  plain >= quorum or mostly_shared * 2 > senders.size
}

fn added_size(separator: Separator, letter: Str) -> Int {
  separator.separate(letter).sum(piece => if piece is :added(text) { text.size } else { 0 })
}
