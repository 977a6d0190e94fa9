// A campaign, how a letter is filed under it, and which of that letter's sentences are to be read.
//
// A sentence counts as the line that it's filed under, which its piece names. While another line
// that it fits is struck, it counts as that line too, and an overlap records that it fits.
// `has_line_where` and `struck_sentences` put the two together, and the rest of the program goes by
// their answers.
import ./discovery { Core }
import ./moves { Phrase }
import ./templates { Line, Overlap, Piece }

// A form reply that staff approved when they had read the template's first `lines` lines.
pub data Approval { reply: Text, lines: Size }

// A template only ever grows at its end, so the differences of earlier letters stay true.
pub data Campaign {
  core: Core,
  template: List<Line>,
  struck: Set<Size> = Set(),  // the lines that staff want read, however many senders write them
  approval: Approval? = none,
  phrase: Phrase? = none,     // what it was split off on, in which case its core is empty
  merged_into: Size? = none,  // where it went. Its core still recognizes letters for that campaign
}

// A letter's place in a campaign. `known_lines` is how long the template was at the time.
pub data Filing {
  campaign: Size,
  known_lines: Size,
  pieces: List<Piece>,
  overlaps: List<Overlap> = [],  // each counts while its line is struck, and only those are sought
}

// Whether any of the letter's sentences counts as a line that passes the test. The newest overlaps
// come first, so that recording a long letter's many overlaps stays quick.
pub fn Campaign.has_line_where(self, filing: Filing, test: fn(Size) -> Bool) -> Bool {
  filing.overlaps.find_last_where(each => @struck.has(each.line) and test(each.line)) is not none
    or filing.pieces.any(piece => piece.line() is some(line) and test(line))
}

// The sentence at the index `at` counts as this struck line.
pub data StruckSentence { at: Size, line: Size, is_overlap: Bool }

// Returns each struck line that each of the letter's sentences counts as.
pub fn Campaign.struck_sentences(self, filing: Filing) -> List<StruckSentence> {
  claim every at, piece in filing.pieces {
    if piece.line() is some(line) and @struck.has(line) {
      result.has(StruckSentence { at, line, is_overlap: false })
    }
  }

  claim every overlap in filing.overlaps {
    if @struck.has(overlap.line) {
      result.has(StruckSentence { at: overlap.at, line: overlap.line, is_overlap: true })
    }
  }

  claim every sentence in result {
    @struck.has(sentence.line) and counts_as(filing, sentence.at, sentence.line)
  }

  var found = List<StruckSentence>()
  if @struck.is_empty() { return found }
  for at, piece in filing.pieces {
    if piece.line() is some(line) and @struck.has(line) {
      found.push(StruckSentence { at, line, is_overlap: false })
    }
  }

  for overlap in filing.overlaps {
    if @struck.has(overlap.line) {
      found.push(StruckSentence { at: overlap.at, line: overlap.line, is_overlap: true })
    }
  }

  found
}

// Whether the piece is to be read for its own sake, whatever it overlaps with.
pub fn Campaign.is_added_or_struck(self, piece: Piece) -> Bool {
  piece is :added(_) or (piece.line() is some(line) and @struck.has(line))
}

pub fn Filing.has_additions(self) -> Bool { @pieces.any(piece => piece is :added(_)) }

pub fn Campaign.has_anything_to_read(self, filing: Filing) -> Bool {
  (not @struck.is_empty() and @has_line_where(filing, line => @struck.has(line)))
    or filing.has_additions()
}

// Returns the struck lines that the letter has, in the order of its sentences.
pub fn Campaign.struck_lines(self, filing: Filing) -> Set<Size> {
  places = @struck_sentences(filing).map(sentence => (sentence.at, sentence.line))
  Set.of(places.sorted().map(((_, line)) => line))
}

// Returns, by their indexes, the sentences that are listed under a struck line in place of their
// own.
pub fn Campaign.relisted_sentences(self, filing: Filing) -> Map<Size, Size> {
  claim every at, piece in filing.pieces {
    (is_to_read(self, piece) or result.has(at)) == is_to_read_at(self, filing, at)
  }

  var lines = Map<Size, Size>()
  if filing.overlaps.is_empty() { return lines }
  struck = @struck_sentences(filing)
  for done, sentence in struck {
    invariant every at, piece in filing.pieces {
      is_to_read(self, piece) or lines.has(at) == any seen in struck[..done] { seen.at == at }
    }

    if not @is_added_or_struck(filing.pieces[sentence.at]) { lines[sentence.at] = sentence.line }
  }

  lines
}

// Returns the struck lines that are new to a sentence, when a letter is filed again. Returns none
// if the letter has a new addition.
pub fn Campaign.struck_lines_gained(self, earlier: Filing, later: Filing) -> Set<Size>? {
  claim if result is some(lines) {
    every piece in later.pieces {
      earlier.pieces.has(piece)
        or not is_to_read(self, piece)
        or (piece.line() is some(line) and lines.has(line))
    }
  }

  claim if result is some(lines) {
    every overlap in later.overlaps {
      (earlier.overlaps.has(overlap)
          and earlier.pieces.get(overlap.at) == later.pieces.get(overlap.at))
        or not @struck.has(overlap.line)
        or lines.has(overlap.line)
    }
  }

  (pieces, overlaps) = (Set.of(earlier.pieces), Set.of(earlier.overlaps))
  if later.pieces.any(piece => piece is :added(_) and not pieces.has(piece)) { return none }
  var lines = Set<Size>()
  struck = @struck_sentences(later)
  for done, sentence in struck {
    invariant every seen in struck[..done] {
      lines.has(seen.line)
        or if seen.is_overlap {
          earlier.overlaps.has(Overlap { at: seen.at, line: seen.line })
            and earlier.pieces.get(seen.at) == later.pieces.get(seen.at)
        } else {
          later.pieces.get(seen.at) is some(own) and earlier.pieces.has(own)
        }
    }

    // A piece names its own line wherever it stands, but an overlap names a piece by its index.
    piece = later.pieces[sentence.at]
    is_known = if sentence.is_overlap {
      overlaps.has(Overlap { at: sentence.at, line: sentence.line })
        and earlier.pieces.get(sentence.at) == piece
    } else {
      pieces.has(piece)
    }

    if not is_known { lines.add(sentence.line) }
  }

  lines
}

// A sentence that the writer added, or a line that staff struck.
pub spec fn is_to_read(campaign: Campaign, piece: Piece) -> Bool {
  match piece {
    :added(_) => true
    :copied(line, _) | :respelled(line, _) => campaign.struck.has(line)
    :spacing(_) => false
  }
}

// The sentence at this index is one of those, or fits a struck line.
pub spec fn is_to_read_at(campaign: Campaign, filing: Filing, at: Int) -> Bool {
  piece = filing.pieces.get(at) else return false
  is_to_read(campaign, piece)
    or any overlap in filing.overlaps { overlap.at == at and campaign.struck.has(overlap.line) }
}

pub spec fn has_any_to_read(campaign: Campaign, filing: Filing) -> Bool {
  (any piece in filing.pieces { is_to_read(campaign, piece) })
    or any overlap in filing.overlaps { campaign.struck.has(overlap.line) }
}

// The sentence at this index is filed under the line, or overlaps with it.
pub spec fn counts_as(filing: Filing, at: Size, line: Size) -> Bool {
  filing.pieces.get(at)?.line() == line or filing.overlaps.has(Overlap { at, line })
}
