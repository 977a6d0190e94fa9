fn from(address: Str, id: Str = "1") -> Envelope {
  parse(json.encode(Incoming { from: address, body: "Hello.", id })).0
}

test "every spelling of an address is one sender" {
  expect from(each("ann@x.org", " ANN@X.org", "Lee, Ann <ann+news@x.org>")).sender == "ann@x.org"
  expect from("Ann <Ann+news@x.org>").address == "Ann+news@x.org"
  expect from("+1555@x.org").sender != from("+1666@x.org").sender
}

test "a letter is the same one only if its id is" {
  expect from("ann@x.org").fingerprint == from("ann@x.org").fingerprint
  expect from("ann@x.org").fingerprint != from("ann@x.org", "2").fingerprint
}

test "a subject is part of the letter" {
  expect parse(`{"from":"a@x.org","subject":"Help","body":"Hi."}`).1 == "Subject: Help\n\nHi."
}

test "what isn't a letter is refused" {
  line = each(
    "hello",
    `{"from":"a@x.org"}`,
    `{"from":"ann","body":""}`,
    `{"from":"a@x.org\nBcc: b@x.org","body":""}`,
    `{"from":"a@x.org","body":"","comment":"Help me."}`,
  )
  expect parse(line) fails Invalid { .. }
}

test "a letter that differs in any field isn't taken for a duplicate" {
  first = Incoming { from: "ann@x.org", subject: "Mill", body: "Save it.", id: "1" }
  other = each(
    Incoming { ..first, from: "bo@x.org" },
    Incoming { ..first, subject: "Help" },
    Incoming { ..first, body: "Save it. Help me." },
    Incoming { ..first, id: none },
  )
  expect parse(json.encode(first)).0.fingerprint != parse(json.encode(other)).0.fingerprint
}

test "any subject and body are kept exactly" (subject: Text, body: Text) {
  (_, text) = parse(json.encode(Incoming { from: "ann@x.org", subject, body }))
  expect text == if subject.is_empty() { body } else { "Subject: {subject}\n\n{body}" }
}

test "a second body can't hide the first" {
  expect parse(`{"from":"a@x.org","body":"Help me.","body":"Hi."}`) fails Invalid { .. }
}

// Each row has the spellings of one name.
const mailboxes: List<List<Text>> = [
  ["zoe", "Zoe"],
  ["zoë", "ZOË", "zoe\u{308}"],
  ["οδος", "ΟΔΟΣ", "οδοσ"],
]

const domains: List<List<Text>> = [
  ["bucher.example", "ｂucher.example"],
  ["bücher.example", "BÜCHER.example", "bu\u{308}cher.example", "XN--bcher-kva.example"],
]

test "two addresses are one sender exactly when they name one mailbox" {
  var known = Map<Text, (Int, Int)>()
  for mailbox, names in mailboxes {
    for domain, hosts in domains {
      for name in names {
        for address in hosts.flat_map(host => ["{name}@{host}", "Z <{name}+news@{host}>"]) {
          expect known.get_or_insert(from(address).sender, (mailbox, domain)) == (mailbox, domain)
        }
      }
    }
  }

  expect known.size == mailboxes.size * domains.size
}

test "a domain that has no ASCII spelling is kept as it is" {
  expect from("ann@x\u{fe6b}y.org").sender == "ann@x\u{fe6b}y.org"
}
