// Carries one template's lines, and the pieces that use them, over to another template.
import ./templates { Line, Pattern, Piece, slots_of, text_of_piece }

// `targets` has the index that each line takes, once the other template has `gained` at its end.
pub data Alignment { targets: List<Size> = [], gained: List<Line> = [] }

pub fn align(lines: [Line], kept: [Line]) -> Alignment {
  claim result.targets.size == lines.size

  // Each line goes to one with the same words and blanks, in the same place.
  claim every index, target in result.targets {
    target < kept.size + result.gained.size
      and is_twin(lines[index], (kept + result.gained)[target], result.targets)
  }

  // A template that meets itself stays as it is.
  claim if lines == kept {
    result.gained.is_empty() and every index, target in result.targets { target == index }
  }

  patterns = kept.map(line => Pattern(line))
  var alignment = Alignment {}
  for done, line in lines {
    invariant alignment.targets.size == done
    invariant every index, target in alignment.targets {
      target < kept.size + alignment.gained.size
        and is_twin(lines[index], (kept + alignment.gained)[target], alignment.targets)
    }

    invariant if lines == kept {
      alignment.gained.is_empty() and every index, target in alignment.targets { target == index }
    }

    // A line is only ever tied to an earlier one.
    carried = Line { ..line, after: line.after.map(earlier => alignment.targets[earlier]) }
    if find_twin(patterns, Pattern(carried), alignment.targets) is some(twin) {
      alignment.targets.push(twin)
    } else {
      alignment.targets.push(kept.size + alignment.gained.size)
      alignment.gained.push(carried)
    }
  }

  alignment
}

spec fn is_twin(line: Line, twin: Line, targets: [Size]) -> Bool {
  slots_of(twin) == slots_of(line) and twin.is_opening == line.is_opening and match line.after {
    some(earlier) => earlier < targets.size and twin.after == targets[earlier]
    none => twin.after is none
  }
}

// A line with blanks fits a letter only once, so a template may need it twice. Each copy has its
// own twin.
fn find_twin(patterns: [Pattern], pattern: Pattern, taken: [Size]) -> Size? {
  for index, other in patterns {
    if other == pattern and not taken.has(index) { return index }
  }

  none
}

// Returns the piece that has the same text in the template `to`, which may spell its line
// otherwise.
pub fn carry_piece(piece: Piece, from: [Line], to: [Line], targets: [Size]) -> Piece {
  claim match piece.line() {
    some(line) => result.line() == targets[line]
    none => result == piece
  }

  claim text_of_piece(to, result) == text_of_piece(from, piece)

  line = piece.line() else return piece
  target = targets[line]
  if from[line].parts == to[target].parts {
    return if piece is :copied(_, fills) {
      :copied(target, fills)
    } else {
      :respelled(target, piece.text(from))
    }
  }

  text = piece.text(from)
  fills: List<Text> = if piece is :copied(_, own) { own } else { [] }
  if to[target].filled(fills) == text { :copied(target, fills) } else { :respelled(target, text) }
}
