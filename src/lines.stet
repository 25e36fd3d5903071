// What the lines of each kind of file have in common: words, lengths in millimeters, and the ways
// in which they can be wrong.
import ./geometry { Bounds, Clearance, Coordinate, Extent }
import ./labels { Word }

// Its units are micrometers.
pub type Millimeters = Decimal(3)

pub type Problem =
  | not_text
  | lone_carriage_return
  | wrong_form(expected: Text)
  | bad_name(Text)
  | bad_coordinate(Text)
  | bad_clearance(Text)
  | bad_allowance(Text)
  | inside_out(low: Text, high: Text)
  | repeated_part(Text)
  | unknown_part(Text)
  | unknown_trade(Text)
  | joined_to_itself(Text)
  | paired_with_itself(Text)

pub data BadLine { number: Int, problem: Problem }

// A bad line, and the name of the file that has it.
pub data Fault { file: Text, line: BadLine }

pub fn Fault.message(self) -> Text { "{@file}:{@line.number}: {@line.problem.message()}" }

fn Problem.message(self) -> Text {
  match self {
    :not_text => "the line isn't UTF-8 text"
    :lone_carriage_return => "lines have to end in LF or CR LF, and not in CR alone"
    :wrong_form(expected) => "expected {expected}"
    :bad_name(name) => "{name} has a control character in it"
    :bad_coordinate(word) =>
      "{word} isn't a coordinate: millimeters, with at most 3 decimals, within 10,000 km of 0"
    :bad_clearance(word) =>
      "{word} isn't a clearance: millimeters, with at most 3 decimals, from 0 to 1 km"
    :bad_allowance(word) =>
      "{word} isn't a tolerance or a gap: millimeters, with at most 3 decimals, from 0 to 1 km"
    :inside_out(low, high) => "the box ends at {high}, before it starts at {low}"
    :repeated_part(name) => "there's already a part called {name}"
    :unknown_part(name) => "the model has no part called {name}"
    :unknown_trade(trade) => "the model has no trade called {trade}"
    :joined_to_itself(name) => "{name} can't be joined to itself"
    :paired_with_itself(name) => "{name} can't be paired with itself"
  }
}

// Replaces `words` with the line's. A comment has none, and needn't be text.
pub fn split(line: [u8], edit words: List<Str>) {
  from line

  words.clear()

  // Otherwise a file whose lines end in CR alone could be taken for one long comment.
  if line.trim_end().has('\r') { fail Problem.lone_carriage_return }
  if line.trim_start().starts_with("#") { return }
  text = line.utf8() else fail Problem.not_text
  for word in text.words() { words.push(word) }
}

// What separates words.
const spaces = ascii_set(" \t\n\r\u{c}")

// A line's words, and the place of each in the text that it's part of.
pub type Line { pub readonly words: List<Str>, pub readonly places: List<Word> }

pub fn Line.new() -> Line { Line { words: [], places: [] } }

// It becomes the line between two places in the text.
pub fn Line.split(edit self, text: [u8], start: Int, end: Int) {
  from text

  split(text[start..end], edit @words)
  @places.clear()
  var at = start
  for word in @words {
    at = text.skip(at, spaces)
    @places.push(Word { start: at, end: at + word.size })
    at += word.size
  }
}

// Names and trades are printed as they are, so they mustn't be able to steer a terminal.
pub fn check_name(word: Str) {
  if word.chars.any(char => char.is_unsafe_to_print()) { fail Problem.bad_name(word) }
}

// Reads the lowest corner of a box, and then the highest.
pub fn bounds(words: [Str]) -> Bounds {
  require words.size == 6

  Bounds {
    x: extent(words[0], words[3]),
    y: extent(words[1], words[4]),
    z: extent(words[2], words[5]),
  }
}

fn extent(low_word: Str, high_word: Str) -> Extent {
  (low, high) = (coordinate(low_word), coordinate(high_word))
  if low > high { fail Problem.inside_out(low_word, high_word) }
  Extent { low, high }
}

fn coordinate(word: Str) -> Coordinate {
  length = Millimeters.read(word) else fail Problem.bad_coordinate(word)
  Coordinate.of(length.units) else fail Problem.bad_coordinate(word)
}

pub fn clearance(word: Str) -> Clearance {
  length = Millimeters.read(word) else fail Problem.bad_clearance(word)
  Clearance.of(length.units) else fail Problem.bad_clearance(word)
}

// Reads a tolerance or a signed-off gap, which is written as a clearance is.
pub fn allowance(word: Str) -> Clearance {
  clearance(word) catch _ { fail Problem.bad_allowance(word) }
}
