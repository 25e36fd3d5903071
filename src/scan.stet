// Reads lines of the usual form quickly: ASCII words with one space between them, and lengths in
// plain decimals. It gives up on anything else, which `lines` then reads or refuses.
import masks
import ./geometry { Bounds, Clearance, Coordinate, Extent, Shape }

// How many bytes a scan may look at, from the start of its line. That's enough for two words, and
// two runs of lengths, each of which is found in a mask of 64 bytes.
pub const lookahead = 256

// A line's first word has four letters, so this is where its second starts.
pub const name_start = 5

type Place = Int where 0 <= it < lookahead

pub inline fn has_keyword(line: [u8], keyword: [u8]) -> Bool {
  require line.size == lookahead, keyword.size == 4

  line.load_le32(0) == keyword.load_le32(0) and line[4] == ' '
}

// Returns where the word that starts there ends, if it's printable ASCII and under 64 bytes.
inline fn word_end(line: [u8], start: Int) -> Place? {
  require line.size == lookahead, 0 <= start <= 128

  size = masks.bitmask_x64(k => i8.wrap(line[start + k] +% 1) <= 33).trailing_zeros()
  if 1 <= size < 64 { start + size } else { none }
}

// Returns where the next line starts, if this one ends at `at`.
inline fn after_ending(line: [u8], at: Int) -> Place? {
  require line.size == lookahead, 0 <= at < lookahead - 2

  if line[at] == '\n' { return at + 1 }
  if line[at] == '\r' and line[at + 1] == '\n' { at + 2 } else { none }
}

// Returns where the line's second and third words end.
inline fn two_words(line: [u8]) -> (Place, Place)? {
  require line.size == lookahead

  gaps = masks.bitmask_x64(k => i8.wrap(line[name_start + k] +% 1) <= 33)
  (first, second) = (gaps.trailing_zeros(), masks.clear_first_set_bit(gaps).trailing_zeros())
  if first == 0 or first == 64 or line[name_start + first] != ' ' { return none }
  if first + 1 < second < 64 { return (name_start + first, name_start + second) }
  (name_start + first, try word_end(line, name_start + first + 1))
}

const ascii_zeros: u64 = 0x3030_3030_3030_3030

// Returns the number that 1 to 8 digits spell. They're the low bytes of the word.
inline fn value_of(word: u64, count: Int) -> Int {
  require 1 <= count <= 8

  digits = (word ^ ascii_zeros) <<% (64 - 8 * count)
  pairs = ((digits *% (1 + (10 << 8))) >> 8) & 0x00ff_00ff_00ff_00ff
  fours = ((pairs *% (1 + (100 << 16))) >> 16) & 0x0000_ffff_0000_ffff
  Int((fours *% (1 + (10_000 << 32))) >> 32)
}

// Returns the thousandths that 1 to 3 decimals spell. They're the low bytes of the word.
inline fn thousandths(word: u32, count: Int) -> Int {
  require 1 <= count <= 3

  digits = Int(word) & 0x0f0f0f & ((1 << (8 * count)) - 1)
  100 * (digits & 0xf) + 10 * ((digits >> 8) & 0xf) + (digits >> 16)
}

// Reads lengths from 64 bytes of a line. `stops` has a bit for each byte from `at` on that isn't a
// digit. `at` and the bits count from `base`.
type Cursor { base: Int where 0 <= it <= 180, at: Int where 0 <= it <= 64, stops: u64 }

inline fn Cursor.new(line: [u8], base: Int) -> Cursor? {
  require line.size == lookahead, 0 <= base

  if base > 180 { return none }
  Cursor { base, at: 0, stops: masks.bitmask_x64(k => line[base + k] -% '0' > 9) }
}

// Passes over some digits and the byte after them, and returns how many digits there were.
inline fn Cursor.pass_digits(edit self) -> Int? {
  if @stops == 0 { return none }
  end = @stops.trailing_zeros()
  count = end - @at
  (@at, @stops) = (end + 1, masks.clear_first_set_bit(@stops))
  count
}

inline fn Cursor.place(self) -> Place { @base + @at }

// Returns a length in micrometers, and passes over the byte after it.
inline fn Cursor.length(edit self, line: [u8]) -> Int? {
  require line.size == lookahead

  var start = @place(), count = try @pass_digits(), is_negative = false
  if count == 0 {
    if line[start] != '-' { return none }
    (start, is_negative) = (start + 1, true)
    count = try @pass_digits()
  }

  var value = 0
  if 1 <= count <= 8 {
    value = value_of(line.load_le64(start), count)
  } else if count == 9 {
    value = Int(line[start] & 0xf) * 100_000_000 + value_of(line.load_le64(start + 1), 8)
  } else if count == 10 {
    leading = Int(line[start] & 0xf) * 10 + Int(line[start + 1] & 0xf)
    value = leading * 100_000_000 + value_of(line.load_le64(start + 2), 8)
  } else {
    return none
  }

  value *= 1000
  if line[start + count] == '.' {
    decimals = line.load_le32(@place())
    places = try @pass_digits()
    if not 1 <= places <= 3 { return none }
    value += thousandths(decimals, places)
  }

  if is_negative { -value } else { value }
}

// Reads a length that's followed by a space.
inline fn Cursor.spaced_length(edit self, line: [u8]) -> Int? {
  require line.size == lookahead

  value = try @length(line)
  if line[@place() - 1] == ' ' { value } else { none }
}

// Returns a box, and a cursor that has passed the byte after it.
inline fn bounds_at(line: [u8], start: Place) -> (Bounds, Cursor)? {
  require line.size == lookahead

  var lows = try Cursor.new(line, start)
  x = try lows.spaced_length(line)
  y = try lows.spaced_length(line)
  z = try lows.spaced_length(line)
  var highs = try Cursor.new(line, lows.place())
  along_x = try extent(x, try highs.spaced_length(line))
  along_y = try extent(y, try highs.spaced_length(line))
  along_z = try extent(z, try highs.length(line))
  (Bounds { x: along_x, y: along_y, z: along_z }, highs)
}

inline fn extent(low: Int, high: Int) -> Extent? {
  if low > high { return none }
  Extent { low: try Coordinate.of(low), high: try Coordinate.of(high) }
}

// In each of these, `size` is the line's, with its ending.
pub data PartLine { name_end: Place, trade_end: Place, shape: Shape, size: Place }
pub data JoinLine { first_end: Place, second_end: Place, size: Place }
pub data MoveLine { name_end: Place, bounds: Bounds, size: Place }

pub inline fn part_line(line: [u8]) -> PartLine? {
  require line.size == lookahead

  (name_end, trade_end) = try two_words(line)
  if line[trade_end] != ' ' { return none }
  (bounds, after) = try bounds_at(line, trade_end + 1)
  var cursor = copy after
  if line[cursor.place() - 1] != ' ' { return none }
  clearance = try Clearance.of(try cursor.length(line))
  size = try after_ending(line, cursor.place() - 1)
  PartLine { name_end, trade_end, shape: Shape { bounds, clearance }, size }
}

pub inline fn join_line(line: [u8]) -> JoinLine? {
  require line.size == lookahead

  (first_end, second_end) = try two_words(line)
  JoinLine { first_end, second_end, size: try after_ending(line, second_end) }
}

pub inline fn move_line(line: [u8]) -> MoveLine? {
  require line.size == lookahead

  name_end = try word_end(line, name_start)
  if line[name_end] != ' ' { return none }
  (bounds, cursor) = try bounds_at(line, name_end + 1)
  MoveLine { name_end, bounds, size: try after_ending(line, cursor.place() - 1) }
}
