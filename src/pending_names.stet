// Names of parts that haven't been looked up yet, since that's quicker to do for many together.
import ./labels { Labels, Word }
import ./lines { BadLine }
import ./lists
import ./model { PartId }
import ./pieces { Piece }

// It only has their places in a piece. Copying them, or numbering their lines, would slow a survey.
pub type PendingNames { places: List<Word> }

// It starts with room for that many.
pub fn PendingNames.new(room: Size = 0) -> PendingNames {
  PendingNames { places: lists.with_room(room) }
}

pub inline fn PendingNames.add(edit self, place: Word) { @places.push(place) }

// Returns the parts up to the first name that no part has, and that name's line.
pub fn PendingNames.look_up(self, known: Labels, piece: Piece) -> (List<PartId>, BadLine?) {
  var parts = known.find_all(piece.bytes, @places)
  index = parts.find(labels.unknown) else return (parts, none)
  parts.truncate(index)
  Word { start, end } = @places[index]
  name = piece.bytes[start..end].utf8_lossy()
  (parts, BadLine { number: @line_number(piece, index), problem: :unknown_part(name) })
}

// Lines are counted from the piece's start.
pub fn PendingNames.line_number(self, piece: Piece, index: Int) -> Int {
  piece.count_lines(piece.start, @places[index].start) + 1
}
