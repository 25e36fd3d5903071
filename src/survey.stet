// Reads site measurements a piece at a time, as they arrive, and gathers them into rounds.
import ./decision_lines { PendingDecisions }
import ./geometry { Bounds, Clearance }
import ./labels { Labels }
import ./lines { BadLine, Problem }
import ./lists
import ./model { PartId }
import ./pending_names { PendingNames }
import ./pieces { Piece }
import ./scan
import ./survey_round { Round }

const move_form = "`move NAME X0 Y0 Z0 X1 Y1 Z1`"
pub const clearance_form = "`clearance NAME MM`"
pub const line_forms = "{move_form} or {clearance_form}"
pub const accepting_line_forms = "{move_form}, {clearance_form}, {decision_lines.forms}"
const usual_line_size = 64

// What a piece holds, up to its first bad line. The stretch that has that line is never used.
pub type Parsed {
  // There's a blank line between each of these and the next.
  stretches: List<Round>,
  line_count: Int,
  // What's wrong with the last line that was counted.
  problem: Problem?,
}

type Found {
  moved: PendingNames,
  bounds: List<Bounds>,
  // The parts that get new clearances, and those.
  corrected: PendingNames = PendingNames.new(),
  clearances: List<Clearance> = [],
  decisions: PendingDecisions = PendingDecisions.new(),
  // There's one for each blank line.
  round_ends: List<Position> = [],
}

// How many of each come before some line.
data Position { measurements: Int, clearances: Int, decisions: Int }

// Unless the run is accepting clashes, a decision is a bad line.
pub simd fn parse(known: Labels, piece: Piece, is_accepting: Bool) -> Parsed {
  room = (piece.end - piece.start) / usual_line_size
  var found = Found { moved: PendingNames.new(room), bounds: lists.with_room(room) }
  var at = piece.start, line_count = 0, problem: Problem? = none
  text = piece.bytes[..]
  while at < piece.end and problem is none {
    line_count += 1
    text.prefetch(at + 512)
    if text.slice(at, at + scan.lookahead) is some(line)
        and scan.has_keyword(line, "move")
        and scan.move_line(line) is some(move) {
      found.bounds.push(move.bounds)
      found.moved.add(line[scan.name_start..move.name_end], line_count)
      at += move.size
      continue
    }

    end = pieces.line_end(text, at)
    found.add_any_line(text[at..end], line_count, is_accepting) catch wrong { problem = wrong }

    at = end
  }

  (parts, bad_move) = found.moved.look_up(known)
  if bad_move is some(bad) {
    found.round_ends.retain(end => end.measurements <= parts.size)
    (line_count, problem) = (bad.number, bad.problem)
  }

  (corrected, bad_clearance) = found.corrected.look_up(known)
  if bad_clearance is some(bad) and bad.number <= line_count {
    found.round_ends.retain(end => end.clearances <= corrected.size)
    (line_count, problem) = (bad.number, bad.problem)
  }

  (decisions, bad_decision) = found.decisions.look_up(known)
  if bad_decision is some(bad) and bad.number <= line_count {
    found.round_ends.retain(end => end.decisions <= decisions.size)
    (line_count, problem) = (bad.number, bad.problem)
  }

  var stretches = List<Round>(), start = Position { measurements: 0, clearances: 0, decisions: 0 }
  last = Position {
    measurements: min(parts.size, found.bounds.size),
    clearances: min(corrected.size, found.clearances.size),
    decisions: decisions.size,
  }

  for end in found.round_ends + [last] {
    var clearances = Map<PartId, Clearance>()
    clearances.reserve(end.clearances - start.clearances)
    for k in start.clearances..end.clearances { clearances[corrected[k]] = found.clearances[k] }
    stretches.push(Round {
      parts: copy parts[start.measurements..end.measurements],
      bounds: copy found.bounds[start.measurements..end.measurements],
      clearances,
      decisions: copy decisions[start.decisions..end.decisions],
    })

    start = end
  }

  Parsed { stretches, line_count, problem }
}

// A name is noted before the lengths are read, since an unknown part is the fault that's told if a
// line has both.
fn Found.add_any_line(edit self, line: [u8], line_number: Int, is_accepting: Bool) {
  if line.trim().is_empty() {
    @round_ends.push(Position {
      measurements: @bounds.size,
      clearances: @clearances.size,
      decisions: @decisions.count(),
    })

    return
  }

  var words = List<Str>()
  lines.split(line, edit words)
  match words {
    [] => {}
    ["move", name, _, _, _, _, _, _] => {
      @moved.add(name, line_number)
      @bounds.push(lines.bounds(words[2..]))
    }
    ["clearance", name, length] => {
      @corrected.add(name, line_number)
      @clearances.push(lines.clearance(length))
    }
    ["clearance", ..] => fail Problem.wrong_form(clearance_form)
    else => {
      if not is_accepting { fail Problem.wrong_form(line_forms) }
      if not @decisions.add(words, line_number) { fail Problem.wrong_form(accepting_line_forms) }
    }
  }
}

// `pending` is the round that hasn't ended.
pub type Survey { line_count: Int, pending: Round }

pub fn Survey.new() -> Survey { Survey { line_count: 0, pending: Round.new() } }

// Adds the rounds that end in these pieces to `ended`, up to the first bad line, which it returns.
pub fn Survey.add(edit self, take wave: List<Parsed>, edit ended: List<Round>) -> BadLine? {
  for parsed in take wave {
    for index, stretch in take parsed.stretches {
      if index > 0 { @end_round(edit ended) }
      @pending = if @pending.is_empty() {
        stretch
      } else {
        joined(replace(edit @pending, Round.new()), stretch)
      }
    }

    @line_count += parsed.line_count
    if parsed.problem is some(problem) { return BadLine { number: @line_count, problem } }
  }

  none
}

fn joined(take first: Round, second: Round) -> Round {
  Round { parts, bounds, clearances, decisions } = take first
  var corrected = clearances
  for part, clearance in second.clearances { corrected[part] = clearance }
  Round {
    parts: parts + second.parts,
    bounds: bounds + second.bounds,
    clearances: corrected,
    decisions: decisions + second.decisions,
  }
}

// Adds what has come since the last round to `ended`, if anything has.
pub fn Survey.end_round(edit self, edit ended: List<Round>) {
  if not @pending.is_empty() { ended.push(replace(edit @pending, Round.new())) }
}
