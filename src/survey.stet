// Reads site measurements a piece at a time, as they arrive, and gathers them into rounds.
import ./acceptance { Decision }
import ./decision_lines { PendingDecisions }
import ./geometry { Bounds, Clearance }
import ./labels { Labels, Word }
import ./lines { BadLine, Line, Problem }
import ./lists
import ./model { PartId }
import ./pending_names { PendingNames }
import ./pieces { Piece }
import ./scan
import ./survey_round { Round }

const move_form = "`move NAME X0 Y0 Z0 X1 Y1 Z1`"
pub const clearance_form = "`clearance NAME MM`"
pub const line_forms = "{move_form} or {clearance_form}"
pub const accepting_line_forms = "{move_form}, {clearance_form}, {decision_lines.forms}"
const usual_line_size = 64

// What a piece holds, up to its first bad line.
pub type Parsed {
  // A blank line ends each of these. The first may have begun in an earlier piece.
  ended: List<Round>,
  rest: Rest,
}

// What follows those. In here, lines are counted from the start of their piece.
type Rest = unended(Round, line_count: Int) | bad(BadLine)

// Unless the run is accepting clashes, a decision is a bad line.
pub fn parse(known: Labels, piece: Piece, is_accepting: Bool) -> Parsed {
  scanned = scan_lines(piece, is_accepting)
  (named, bad) = scanned.look_up(known, piece)
  var ended = List<Round>()
  var start = Position { line: 0, measurements: 0, clearances: 0, decisions: 0 }
  for end in scanned.blank_lines {
    if bad is some(line) and line.number < end.line { break }
    ended.push(scanned.round_between(start, end, named))
    start = end
  }

  if bad is some(line) { return Parsed { ended, rest: :bad(line) } }
  unended = scanned.round_between(start, scanned.position(), named)
  Parsed { ended, rest: :unended(unended, scanned.line_count) }
}

// A piece's lines, up to the first that's bad whatever parts the model has.
type Scanned {
  moved: PendingNames,
  bounds: List<Bounds>,
  corrected: PendingNames = PendingNames.new(),
  clearances: List<Clearance> = [],
  decisions: PendingDecisions = PendingDecisions.new(),
  blank_lines: List<Position> = [],
  line_count: Int = 0,
  bad: BadLine? = none,
}

// A line's number, and how many of each kind there have been by its end.
data Position { line: Int, measurements: Int, clearances: Int, decisions: Int }

fn Scanned.position(self) -> Position {
  Position {
    line: @line_count,
    measurements: @bounds.size,
    clearances: @clearances.size,
    decisions: @decisions.count(),
  }
}

simd fn scan_lines(piece: Piece, is_accepting: Bool) -> Scanned {
  room = (piece.end - piece.start) / usual_line_size
  var scanned = Scanned { moved: PendingNames.new(room), bounds: lists.with_room(room) }
  var at = piece.start, line = Line.new()
  text = piece.bytes[..]
  while at < piece.end {
    scanned.line_count += 1
    text.prefetch(at + 512)
    if text.slice(at, at + scan.lookahead) is some(ahead)
        and scan.has_keyword(ahead, "move")
        and scan.move_line(ahead) is some(move) {
      scanned.moved.add(Word { start: at + scan.name_start, end: at + move.name_end })
      scanned.bounds.push(move.bounds)
      at += move.size
      continue
    }

    end = pieces.line_end(text, at)
    {
      if text[at..end].trim().is_empty() {
        scanned.blank_lines.push(scanned.position())
      } else {
        line.split(text, at, end)
        scanned.add_any_line(line, is_accepting)
      }
    } catch problem {
      scanned.bad = BadLine { number: scanned.line_count, problem }
      break
    }

    at = end
  }

  scanned
}

// A name is noted before the lengths are read, so that it's looked up even if they're bad.
fn Scanned.add_any_line(edit self, line: Line, is_accepting: Bool) {
  match line.words {
    [] => {}
    ["move", _, _, _, _, _, _, _] => {
      @moved.add(line.places[1])
      @bounds.push(lines.bounds(line.words[2..]))
    }
    ["clearance", _, length] => {
      @corrected.add(line.places[1])
      @clearances.push(lines.clearance(length))
    }
    ["clearance", ..] => fail Problem.wrong_form(clearance_form)
    else => {
      if not is_accepting { fail Problem.wrong_form(line_forms) }
      if not @decisions.add(line) { fail Problem.wrong_form(accepting_line_forms) }
    }
  }
}

// What the scanned lines name. It has all that come before the first bad line.
data Named { moved: List<PartId>, corrected: List<PartId>, decisions: List<Decision> }

// It also returns the piece's first bad line.
fn Scanned.look_up(self, known: Labels, piece: Piece) -> (Named, BadLine?) {
  (moved, bad_move) = @moved.look_up(known, piece)
  (corrected, bad_clearance) = @corrected.look_up(known, piece)
  (decisions, bad_decision) = @decisions.look_up(known, piece)

  // A tie goes to the earlier of these, so a line's unknown part is told and not its bad length.
  faults = [bad_move, bad_clearance, bad_decision, @bad].filter_map(fault => fault)
  (Named { moved, corrected, decisions }, faults.min_by(line => line.number))
}

fn Scanned.round_between(self, start: Position, end: Position, named: Named) -> Round {
  var clearances = Map<PartId, Clearance>()
  clearances.reserve(end.clearances - start.clearances)
  for k in start.clearances..end.clearances { clearances[named.corrected[k]] = @clearances[k] }
  Round {
    parts: copy named.moved[start.measurements..end.measurements],
    bounds: copy @bounds[start.measurements..end.measurements],
    clearances,
    decisions: copy named.decisions[start.decisions..end.decisions],
  }
}

// `pending` is the round that hasn't ended.
pub type Survey { line_count: Int, pending: Round }

pub fn Survey.new() -> Survey { Survey { line_count: 0, pending: Round.new() } }

// Adds the rounds that end in these pieces to `ended`, up to the first bad line, which it returns.
pub fn Survey.add(edit self, take wave: List<Parsed>, edit ended: List<Round>) -> BadLine? {
  for parsed in take wave {
    for stretch in take parsed.ended {
      @extend_round(stretch)
      @end_round(edit ended)
    }

    match take parsed.rest {
      :unended(stretch, line_count) => {
        @extend_round(stretch)
        @line_count += line_count
      }
      :bad(line) => return BadLine { ..line, number: @line_count + line.number }
    }
  }

  none
}

fn Survey.extend_round(edit self, take stretch: Round) {
  @pending = if @pending.is_empty() {
    stretch
  } else {
    joined(replace(edit @pending, Round.new()), stretch)
  }
}

fn joined(take first: Round, second: Round) -> Round {
  Round { parts, bounds, clearances, decisions } = take first
  var corrected = clearances
  for part, clearance in second.clearances { corrected[part] = clearance }
  Round {
    parts: parts + second.parts,
    bounds: bounds + second.bounds,
    clearances: corrected,
    decisions: decisions + second.decisions,
  }
}

// Adds what has come since the last round to `ended`, if anything has.
pub fn Survey.end_round(edit self, edit ended: List<Round>) {
  if not @pending.is_empty() { ended.push(replace(edit @pending, Round.new())) }
}
