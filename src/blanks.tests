fn kind_of(text: Str) -> Blank? {
  sentence = Sentence(text)
  kind_for(sentence, 0, sentence.words.size)
}

test "names, places and numbers" {
  text = each("José de la Cruz", "12 Elm St., Apt. 4B", "Bangor, ME 04401", "ann.lee@example.org")
  expect kind_of(text) == :name
}

test "a few ordinary words" {
  expect kind_of(each("nurse", "ICU nurse", "part-time nurse")) == :phrase
  expect kind_of("part-time ICU nurse") is none  // A hyphen separates words, so this has four.
}

test "a plea or a stance fits no blank" {
  expect kind_of(each("HELP ME", "Ann Lee Evicted Friday", "Dayton.Roof fell", "NO")) is none
  expect kind_of(each("nurse whose visa has expired", "nurse, fired", "请帮帮我", "Ann 🆘")) is none
  expect kind_of("The Bank Took The Farm Last Week") is none
}

test "an email address doesn't carry a plea into a blank" {
  text = each(
    "请帮帮我，我要被驱逐了，ann@x.org",
    "🆘ann@x.org",
    "Lost\u{a0}the\u{a0}farm\u{a0}ann@x.org",
    "lost,the,farm,ann@x.org",
    "roof-fell-call@5551234",
    "help.me.evicted@x.org",
  )
  expect kind_of(text) is none
}

test "a blank takes up to six words and 60 bytes" {
  expect kind_of("A B C D E F") == :name and kind_of("A B C D E F G") is none
  expect kind_of("A".repeat(60)) == :name and kind_of("A".repeat(61)) is none
  expect kind_of(each("o'neil+news@x.org", "zoë_lee@an-isp.org")) == :name
}

test "no word of appeal or stance fits a blank, in any case" {
  appeals = "i me my we us our help please need sos urgent emergency dying died dead sick evicted "
    + "eviction homeless deported arrested suicide suicidal yes no not never cannot support oppose "
    + "for against"
  for word in appeals.words() {
    expect kind_of(word) is none and kind_of("Ann {word[..1].upper_ascii()}{word[1..]}") is none

    for start in ["CALL ", "Ann Lee, Call\n", "12 Elm St SAVE-"] {
      for end in ["", " NOW", " 911", " 5551234", ", Ann"] {
        expect kind_of("{start}{word.upper_ascii()}{end}") is none
      }
    }
  }
}

test "a postal code fits wherever an address has one" {
  text = each("ME", "Bangor, ME", "BANGOR ME 04401-1234", "Dayton, OH 45402 US", "Dayton, OH, US")
  expect kind_of(text) == :name and kind_of("US citizen") == :phrase
}

test "a plea in capitals isn't an address" {
  expect kind_of(each("Ann Lee CALL ME", "SAVE US", "CALL ME 555 1234")) is none
}
