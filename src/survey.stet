// Reads site measurements a piece at a time, as they arrive, and gathers them into rounds.
import ./accept_file { NamedDecisions }
import ./geometry { Bounds, Clearance }
import ./labels { Labels, Word }
import ./lines { BadLine, Problem }
import ./lists
import ./model { PartId }
import ./pieces { Piece }
import ./scan
import ./survey_round { Round }

const move_form = "`move NAME X0 Y0 Z0 X1 Y1 Z1`"
pub const clearance_form = "`clearance NAME MM`"
pub const line_forms = "{move_form} or {clearance_form}"
pub const accepting_line_forms = "{move_form}, {clearance_form}, {accept_file.decision_forms}"
const usual_line_size = 64

// What a piece holds, up to its first bad line. The stretch that has that line is never used.
pub type Parsed {
  // There's a blank line between each of these and the next.
  stretches: List<Round>,
  line_count: Int,
  // What's wrong with the last line that was counted.
  problem: Problem?,
}

type Found {
  names: List<Word>,
  bounds: List<Bounds>,
  // The parts that get new clearances, and those.
  corrected: List<Word> = [],
  clearances: List<Clearance> = [],
  decisions: NamedDecisions = NamedDecisions.new(),
  // There's one for each blank line.
  round_ends: List<Position> = [],
}

// How many of each come before some line.
data Position { measurements: Int, clearances: Int, decisions: Int }

// Unless the run is accepting clashes, a decision is a bad line.
pub simd fn parse(known: Labels, piece: Piece, is_accepting: Bool) -> Parsed {
  room = (piece.end - piece.start) / usual_line_size
  var found = Found { names: lists.with_room(room), bounds: lists.with_room(room) }
  var at = piece.start, line_count = 0, problem: Problem? = none
  text = piece.bytes[..]
  while at < piece.end and problem is none {
    line_count += 1
    text.prefetch(at + 512)
    if text.slice(at, at + scan.lookahead) is some(line)
        and scan.has_keyword(line, "move")
        and scan.move_line(line) is some(move) {
      found.bounds.push(move.bounds)
      found.names.push(Word { start: at + scan.name_start, end: at + move.name_end })
      at += move.size
      continue
    }

    end = pieces.line_end(text, at)
    found.add_any_line(known, text, at, end, line_count, is_accepting) catch wrong {
      problem = wrong
    }

    at = end
  }

  // The names are quicker to look up together.
  var parts = known.find_all(text, found.names)
  if first_unknown(piece, found.names, parts) is some((index, bad)) {
    parts.truncate(index)
    found.round_ends.retain(end => end.measurements <= index)
    (line_count, problem) = (bad.number, bad.problem)
  }

  var corrected = known.find_all(text, found.corrected)
  if first_unknown(piece, found.corrected, corrected) is some((index, bad))
      and bad.number <= line_count {
    corrected.truncate(index)
    found.round_ends.retain(end => end.clearances <= index)
    (line_count, problem) = (bad.number, bad.problem)
  }

  (decisions, bad_decision) = found.decisions.resolve(known)
  if bad_decision is some(bad) and bad.number <= line_count {
    found.round_ends.retain(end => end.decisions <= decisions.size)
    (line_count, problem) = (bad.number, bad.problem)
  }

  var stretches = List<Round>(), start = Position { measurements: 0, clearances: 0, decisions: 0 }
  last = Position {
    measurements: parts.size,
    clearances: corrected.size,
    decisions: decisions.size,
  }

  for end in found.round_ends + [last] {
    var clearances = Map<PartId, Clearance>()
    clearances.reserve(end.clearances - start.clearances)
    for k in start.clearances..end.clearances { clearances[corrected[k]] = found.clearances[k] }
    stretches.push(Round {
      parts: copy parts[start.measurements..end.measurements],
      bounds: copy found.bounds[start.measurements..end.measurements],
      clearances,
      decisions: copy decisions[start.decisions..end.decisions],
    })

    start = end
  }

  Parsed { stretches, line_count, problem }
}

// Returns the place of the first of these names that wasn't found, and its line in the piece.
fn first_unknown(piece: Piece, names: [Word], parts: [PartId]) -> (Int, BadLine)? {
  index = try parts.find(labels.unknown)
  Word { start, end } = names[index]
  number = piece.count_lines(piece.start, start) + 1
  (index, BadLine { number, problem: :unknown_part(piece.bytes[start..end].utf8_lossy()) })
}

fn Found.add_any_line(
  edit self,
  known: Labels,
  text: [u8],
  start: Int,
  end: Int,
  line_number: Int,
  is_accepting: Bool,
) {
  if text[start..end].trim().is_empty() {
    @round_ends.push(Position {
      measurements: @names.size,
      clearances: @clearances.size,
      decisions: @decisions.gaps.size,
    })

    return
  }

  var words = List<Str>()
  lines.split(text[start..end], edit words)
  match words {
    [] => {}
    ["move", name, _, _, _, _, _, _] => {
      if known.find(name) is none { fail Problem.unknown_part(name) }
      @bounds.push(lines.bounds(words[2..]))
      @names.push(lines.next_word(text, text.skip(start, lines.spaces) + "move".size, name.size))
    }
    ["clearance", name, length] => {
      @clearances.push(lines.clearance(length) catch problem {
        if known.find(name) is none { fail Problem.unknown_part(name) }
        fail problem
      })

      @corrected.push(
        lines.next_word(text, text.skip(start, lines.spaces) + "clearance".size, name.size)
      )
    }
    ["clearance", ..] => fail Problem.wrong_form(clearance_form)
    else => {
      if not is_accepting { fail Problem.wrong_form(line_forms) }
      if not @decisions.add(words, line_number) { fail Problem.wrong_form(accepting_line_forms) }
    }
  }
}

// `pending` is the round that hasn't ended.
pub type Survey { line_count: Int, pending: Round }

pub fn Survey.new() -> Survey { Survey { line_count: 0, pending: Round.new() } }

// Adds the rounds that end in these pieces to `ended`, up to the first bad line, which it returns.
pub fn Survey.add(edit self, take wave: List<Parsed>, edit ended: List<Round>) -> BadLine? {
  for parsed in take wave {
    for index, stretch in take parsed.stretches {
      if index > 0 { @end_round(edit ended) }
      @pending = if @pending.is_empty() {
        stretch
      } else {
        joined(replace(edit @pending, Round.new()), stretch)
      }
    }

    @line_count += parsed.line_count
    if parsed.problem is some(problem) { return BadLine { number: @line_count, problem } }
  }

  none
}

fn joined(take first: Round, second: Round) -> Round {
  Round { parts, bounds, clearances, decisions } = take first
  var corrected = clearances
  for part, clearance in second.clearances { corrected[part] = clearance }
  Round {
    parts: parts + second.parts,
    bounds: bounds + second.bounds,
    clearances: corrected,
    decisions: decisions + second.decisions,
  }
}

// Adds what has come since the last round to `ended`, if anything has.
pub fn Survey.end_round(edit self, edit ended: List<Round>) {
  if not @pending.is_empty() { ended.push(replace(edit @pending, Round.new())) }
}
