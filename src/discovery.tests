import random
import ./samples { rivers_letter, trains_letter }

fn pile_of(count: Size, letter: fn(Int) -> Text) -> List<Unsorted> {
  List.filled_by(count, writer => Unsorted { sender: "{writer}@example.org", text: letter(writer) })
}

test "two campaigns that arrive mixed are told apart, despite a shared sentence" {
  thanks = "Thank you for your time."
  pile = pile_of(12, writer => {
    if writer % 2 == 0 { rivers_letter(writer, thanks) } else { trains_letter(writer, thanks) }
  })

  cores = discover(pile, 5).map(found => found.core)
  expect cores.size == 2
  expect recognize(cores, rivers_letter(20, "My well is dry.")) == 0
  expect recognize(cores, trains_letter(21)) == 1
  expect recognize(cores, "My passport is late. {thanks}") is none
  expect recognize(cores, "") is none
}

test "a campaign needs a quorum of different senders" {
  expect discover(pile_of(4, writer => rivers_letter(writer)), 5).is_empty()
  expect discover(pile_of(5, writer => rivers_letter(writer)), 5).size == 1
  expect discover(List.filled(50, Unsorted { sender: "ann", text: rivers_letter(0) }), 5).is_empty()
}

test "a campaign is found even if every sender adds a little" {
  troubles = ["Wells fail.", "I fish.", "It stinks here.", "Act now!", "My dog swims."]
  expect discover(pile_of(5, writer => rivers_letter(writer, troubles[writer])), 5).size == 1
}

test "personal letters with one footer aren't a campaign" {
  footer = "This message was sent through the contact form on the web site."
  pile = pile_of(30, writer => "My case has been {"very ".repeat(writer)}slow to move. {footer}")
  expect discover(pile, 5).is_empty()
}

test "a campaign that quotes a shorter one stays apart from it" {
  slogan = "Our rivers supply the water that we drink."
  pile = pile_of(10, writer => if writer < 5 { slogan } else { rivers_letter(writer) })
  cores = discover(pile, 5).map(found => found.core)
  expect recognize(cores, rivers_letter(0)) == 0 and recognize(cores, slogan) == 1
}

const form = "Children learn to read in public libraries. Keep their grants in the next budget."

const extras: List<Text> = [
  "Fund them now.",
  "Books matter here.",
  "Our branch may close.",
  "Reading changes lives.",
  "Do the right thing.",
  "Every town needs one.",
  "Time is short.",
  "Stand up for readers.",
  "They cost so little.",
  "Voters will remember.",
]

// Nothing like this is in anyone else's letter, or in the writer's other letters.
fn own_words(writer: Int, letter: Int) -> Text {
  "My case {writer} needs help, and my file {letter} has been stuck in my county since my last call."
}

fn is_plain_in(found: [Discovery], letter: Str) -> Bool {
  index = recognize(found.map(each => each.core), letter) else return false
  not Separator(found[index].template).separate(letter).any(piece => piece is :added(_))
}

type Hundreds = Int where 1 <= it <= 12
type Turns = Int where 2 <= it <= 10

test "however many letters there are, each of a few wordings that come in turn is learned" (
  hundreds: Hundreds,
  wordings: Turns,
) {
  set_time_limit(120s)
  found = discover(pile_of(hundreds * 100, writer => "{form} {extras[writer % wordings]}"), 5)
  expect found.size == 1 and extras[..wordings].all(extra => is_plain_in(found, "{form} {extra}"))
}

type Senders = Int where 1 <= it <= 70
type Times = Int where 1 <= it <= 6

test "a sentence is learned just if a quorum and a tenth of the senders have it in any letter" (
  senders: Senders,
  sharers: Senders,
  letters_each: Times,
  repeats: Times,
) {
  set_time_limit(120s)
  shared = "{form} {extras[0]}"
  own = List.filled_by(
    letters_each,
    turn => pile_of(senders, writer => "{form} {own_words(writer, turn)}"),
  )
  copies = List.filled_by(
    repeats,
    spaces => pile_of(min(sharers, senders), _ => shared + " ".repeat(spaces)),
  )

  // Everyone sends a plain copy in the end.
  waves = if each(true, false) { copies + own } else { own + copies }
  pile = waves.join([]) + pile_of(senders, _ => form)
  found = discover(pile, 5)
  expect found.size == if senders >= 5 { 1 } else { 0 }
  expect is_plain_in(found, shared) == (min(sharers, senders) >= 5 and sharers * 10 >= senders)
}

test "copies are found among reworded letters, even if they use the same wordings" {
  var rng = random.new(1)
  reworded = List.filled_by(300, _ => {
    List
      .filled_by(10, point => "Point {point} is for {"us and ".repeat(rng.below(20) + 1)}me.")
      .join(" ")
  })

  copies = List.filled_by(10, point => "Point {point} is for us and me.").join(" ")
  pile = pile_of(305, writer => reworded.get(writer) else copies)
  expect is_plain_in(discover(pile, 5), copies)
}
