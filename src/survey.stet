// Reads site measurements a piece at a time, as they arrive, and gathers them into rounds.
import hint
import ./geometry { Bounds }
import ./labels { Labels, Word }
import ./lines { BadLine, Problem }
import ./model { PartId }
import ./pieces { Piece }
import ./scan

pub const line_form = "`move NAME X0 Y0 Z0 X1 Y1 Z1`"
const usual_line_size = 64

pub data Measurement { part: PartId, bounds: Bounds }

// What a piece holds, up to its first bad line.
pub type Parsed {
  measurements: List<Measurement>,
  // How many measurements come before each blank line.
  round_ends: List<Int>,
  line_count: Int,
  // What's wrong with the last line that was counted.
  problem: Problem?,
}

pub simd fn parse(known: Labels, piece: Piece) -> Parsed {
  var parsed = Parsed { measurements: [], round_ends: [], line_count: 0, problem: none }
  var names = List<Word>(), at = piece.start
  parsed.measurements.reserve((piece.end - piece.start) / usual_line_size)
  names.reserve((piece.end - piece.start) / usual_line_size)
  text = piece.bytes[..]
  while at < piece.end and parsed.problem is none {
    parsed.line_count += 1
    if text.slice(at, at + scan.lookahead) is some(line)
        and scan.has_keyword(line, "move")
        and scan.move_line(line) is some(move) {
      parsed.measurements.push(Measurement { part: 0, bounds: move.bounds })
      names.push(Word { start: at + scan.name_start, end: at + move.name_end })
      at += move.size
      continue
    }

    end = pieces.line_end(text, at)
    parsed.add_any_line(known, text, at, end, edit names) catch problem { parsed.problem = problem }
    at = end
  }

  // The names are quicker to look up together.
  for index, part in known.find_all(text, names) {
    if part == labels.unknown {
      name = names[index]
      parsed.round_ends.retain(end => end <= index)
      parsed.measurements.truncate(index)
      parsed.line_count = piece.count_lines(piece.start, name.start) + 1
      parsed.problem = :unknown_part(text[name.start..name.end].utf8_lossy())
      break
    }

    parsed.measurements[index].part = part
  }

  parsed
}

fn Parsed.add_any_line(
  edit self,
  known: Labels,
  text: [u8],
  start: Int,
  end: Int,
  edit names: List<Word>,
) {
  hint.no_inline()
  if text[start..end].trim().is_empty() {
    @round_ends.push(@measurements.size)
    return
  }

  var words = List<Str>()
  lines.split(text[start..end], edit words)
  match words {
    [] => {}
    ["move", name, _, _, _, _, _, _] => {
      part = known.find(name) else fail Problem.unknown_part(name)
      @measurements.push(Measurement { part, bounds: lines.bounds(words[2..]) })
      names.push(lines.next_word(text, text.skip(start, lines.spaces) + "move".size, name.size))
    }
    else => fail Problem.wrong_form(line_form)
  }
}

// `pending` has the measurements of a round that hasn't ended.
pub type Survey { line_count: Int, pending: List<Measurement> }

pub fn Survey.new() -> Survey { Survey { line_count: 0, pending: [] } }

// Passes on each round that ends in the piece, and then returns its bad line, if it has one.
pub inline fn Survey.add<E>(
  edit self,
  parsed: Parsed,
  on_round: fn([Measurement]) fails E,
) -> BadLine? {
  var start = 0
  for end in parsed.round_ends {
    if @pending.is_empty() {
      if start < end { on_round(parsed.measurements[start..end]) }
    } else {
      @pending.extend(parsed.measurements[start..end])
      @end_round(on_round)
    }

    start = end
  }

  @pending.extend(parsed.measurements[start..])
  @line_count += parsed.line_count
  BadLine { number: @line_count, problem: try parsed.problem }
}

// Passes on the measurements since the last round, if there are any.
pub inline fn Survey.end_round<E>(edit self, on_round: fn([Measurement]) fails E) {
  if not @pending.is_empty() { on_round(@pending) }
  @pending.clear()
}
