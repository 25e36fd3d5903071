// Names of parts that haven't been looked up yet, since that's quicker to do for many together.
import ./labels { Labels, Word }
import ./lines { BadLine }
import ./lists
import ./model { PartId }

const usual_name_size = 32

pub type PendingNames {
  // The names, end to end.
  text: List<u8>,
  words: List<Word>,
  line_numbers: List<Int>,
}

// It starts with room for about that many.
pub fn PendingNames.new(room: Size = 0) -> PendingNames {
  PendingNames {
    text: lists.with_room(room * usual_name_size),
    words: lists.with_room(room),
    line_numbers: lists.with_room(room),
  }
}

pub inline fn PendingNames.add(edit self, name: [u8], line_number: Int) {
  start = @text.size
  @text.extend(name)
  @words.push(Word { start, end: @text.size })
  @line_numbers.push(line_number)
}

pub fn PendingNames.line_number(self, index: Int) -> Int { @line_numbers[index] }

// Returns the parts up to the first name that no part has, and that name's line.
pub fn PendingNames.look_up(self, known: Labels) -> (List<PartId>, BadLine?) {
  var parts = known.find_all(@text, @words)
  index = parts.find(labels.unknown) else return (parts, none)
  parts.truncate(index)
  Word { start, end } = @words[index]
  name = @text[start..end].utf8_lossy()
  (parts, BadLine { number: @line_numbers[index], problem: :unknown_part(name) })
}
