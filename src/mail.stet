// Reads a letter from one line of an inbox file.
import codec
import json { Json }
import sha256
import smtp
import unicode
import ./templates

// An unknown field is refused, since it could hold words that nobody would ever read.
data Incoming is Json { from: Text, body: Text, subject: Text? = none, id: Text? = none }

pub data Envelope is Json {
  address: Text,       // where a reply goes
  sender: Text,        // the same for every spelling of that address
  fingerprint: Text,   // the same if this very letter is delivered again
  from: Text? = none,  // as it was sent, name and all. It's optional for office_older.stet
}

pub data Invalid { reason: Text }

// Returns the letter's envelope and its text, which starts with its subject if it has one.
pub fn parse(line: [u8]) -> (Envelope, Text) {
  incoming = json.decode_strict<Incoming>(line) catch e { fail Invalid { reason: "{e}" } }
  address = parse_address(incoming.from)
    else fail Invalid { reason: `"from" isn't an email address` }
  text = if incoming.subject is some(subject) and not subject.is_empty() {
    "{templates.subject_label}{subject}\n\n{incoming.body}"
  } else {
    incoming.body
  }

  (
    Envelope {
      address,
      sender: sender_of(address),
      fingerprint: fingerprint(json.encode(incoming)),
      from: incoming.from,
    },
    text,
  )
}

pub fn fingerprint(bytes: [u8]) -> Text { codec.hex(sha256.sha256(bytes)[..16]) }

// Accepts "ann@example.org" or "Ann Lee <ann@example.org>".
fn parse_address(from: Str) -> Text? {
  (bare, bracketed) = from.trim().cut_last('<')
  text = if bracketed is some(rest) { try rest.strip_suffix(">") } else { bare }
  address = try smtp.Address.parse_international(text)
  address.as_str()
}

// Ignores case, how accents are encoded, and a tag such as the "+news" of ann+news@example.org.
fn sender_of(address: Str) -> Text {
  (local, some(domain)) = address.cut_last('@') else panic("an address has a domain")
  (untagged, _) = local.cut('+')
  unicode.name_key("{if untagged.is_empty() { local } else { untagged }}@{ascii_domain(domain)}")
}

// Spells bücher.example as xn--bcher-kva.example. smtp does that only after an ASCII local part.
fn ascii_domain(domain: Str) -> Text {
  address = smtp.Address.parse_international("a@{unicode.nfkc(domain)}") else return domain
  address.with_ascii_domain().as_str().trim_prefix("a@")
}
