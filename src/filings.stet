// A campaign, how a letter is filed under it, and which of that letter's sentences are to be read.
import ./discovery { Core }
import ./moves { Phrase }
import ./templates { Line, Overlap, Piece }

// A form reply that staff approved when they had read the template's first `lines` lines.
pub data Approval { reply: Text, lines: Size }

// A template only ever grows at its end, so the differences of earlier letters stay true.
pub data Campaign {
  core: Core,
  template: List<Line>,
  struck: Set<Size> = Set(),  // the lines that staff want read, however many senders write them
  approval: Approval? = none,
  phrase: Phrase? = none,     // what it was split off on, in which case its core is empty
  merged_into: Size? = none,  // where it went. Its core still recognizes letters for that campaign
}

// A letter's place in a campaign. `known_lines` is how long the template was at the time.
pub data Filing {
  campaign: Size,
  known_lines: Size,
  pieces: List<Piece>,
  overlaps: List<Overlap> = [],  // each counts while its line is struck, and only those are sought
}

pub fn Filing.has_line(self, line: Size) -> Bool {
  @pieces.any(piece => piece.line() == line) or @overlaps.any(overlap => overlap.line == line)
}

pub fn Campaign.is_added_or_struck(self, piece: Piece) -> Bool {
  piece is :added(_) or (piece.line() is some(line) and @struck.has(line))
}

// The newest overlaps come first, so that recording a long letter's many overlaps stays quick.
pub fn Campaign.has_anything_to_read(self, filing: Filing) -> Bool {
  filing.overlaps.find_last_where(overlap => @struck.has(overlap.line)) is not none
    or filing.pieces.any(piece => @is_added_or_struck(piece))
}

// A sentence that the writer added, or a line that staff struck.
pub spec fn is_to_read(campaign: Campaign, piece: Piece) -> Bool {
  match piece {
    :added(_) => true
    :copied(line, _) | :respelled(line, _) => campaign.struck.has(line)
    :spacing(_) => false
  }
}

// The sentence at this index is one of those, or fits a struck line.
pub spec fn is_to_read_at(campaign: Campaign, filing: Filing, at: Int) -> Bool {
  piece = filing.pieces.get(at) else return false
  is_to_read(campaign, piece)
    or any overlap in filing.overlaps { overlap.at == at and campaign.struck.has(overlap.line) }
}

pub spec fn has_any_to_read(campaign: Campaign, filing: Filing) -> Bool {
  (any piece in filing.pieces { is_to_read(campaign, piece) })
    or any overlap in filing.overlaps { campaign.struck.has(overlap.line) }
}
