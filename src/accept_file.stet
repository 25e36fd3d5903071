// Reads the tolerances and sign-offs that --accept names. The files' pieces are parsed apart, and
// then put together in order.
import parallel
import ./acceptance { Acceptance, Decision, Tolerances, TradeId }
import ./decision_lines { PendingDecisions }
import ./geometry { Clearance }
import ./labels { Labels }
import ./lines { BadLine, Fault, Line, Problem }
import ./model { PartId }
import ./pieces { Piece }
import ./shapes { Shapes }

const line_forms = "`tolerance [TRADE TRADE] MM`, {decision_lines.forms}"

// Its trades are looked for later, since that takes a pass over the model.
data TradeLine { number: Int, trades: [Text; 2], tolerance: Clearance }

// What a piece holds, up to its first bad line. Its lines are counted from its start.
pub type Parsed {
  site_tolerance: Clearance? = none,
  trade_lines: List<TradeLine> = [],
  decisions: List<Decision> = [],
  line_count: Int = 0,
  // What's wrong with the last line that was counted.
  problem: Problem? = none,
}

pub fn parse(known: Labels, piece: Piece) -> Parsed {
  var parsed = Parsed {}, pending = PendingDecisions.new(), line = Line.new(), at = piece.start
  while at < piece.end and parsed.problem is none {
    parsed.line_count += 1
    end = pieces.line_end(piece.bytes, at)
    {
      line.split(piece.bytes, at, end)
      if not pending.add(line) { parsed.add_other_line(line.words) }
    } catch problem {
      parsed.problem = problem
    }

    at = end
  }

  (decisions, bad) = pending.look_up(known, piece)
  parsed.decisions = decisions
  if bad is some(BadLine { number, problem }) {
    parsed.trade_lines.retain(earlier => earlier.number < number)
    (parsed.line_count, parsed.problem) = (number, problem)
  }

  parsed
}

fn Parsed.add_other_line(edit self, words: [Str]) {
  match words {
    [] => {}
    ["tolerance", length] => @site_tolerance = lines.allowance(length)
    ["tolerance", a, b, length] => @trade_lines.push(TradeLine {
      number: @line_count,
      trades: [a, b],
      tolerance: lines.allowance(length),
    })
    else => fail Problem.wrong_form(line_forms)
  }
}

// It takes any number of files, in order, as though their lines were in one.
pub type AcceptReader { files: List<File>, site_tolerance: Clearance, decisions: List<Decision> }

// What's needed to name a file's bad line.
type File { name: Text, line_count: Int = 0, trade_lines: List<TradeLine> = [] }

pub fn AcceptReader.new() -> AcceptReader {
  AcceptReader { files: [], site_tolerance: 0, decisions: [] }
}

pub fn AcceptReader.start_file(edit self, name: Str) { @files.push(File { name }) }

// Adds the next pieces of the file that was last started. It fails at a bad line, but doesn't
// notice an unknown trade.
pub fn AcceptReader.add(edit self, take wave: List<Parsed>) {
  edit file = @files[@files.size - 1]
  for parsed in take wave {
    @site_tolerance = parsed.site_tolerance else @site_tolerance
    for line in take parsed.trade_lines {
      file.trade_lines.push(TradeLine { ..line, number: file.line_count + line.number })
    }

    @decisions.extend(parsed.decisions)
    file.line_count += parsed.line_count
    if parsed.problem is some(problem) { fail file.fault(file.line_count, problem) }
  }
}

fn File.fault(self, number: Int, problem: Problem) -> Fault {
  Fault { file: @name, line: BadLine { number, problem } }
}

// Fails with the first line so far that has an unknown trade. Call it if reading fails, since that
// line is then the earlier fault.
pub fn AcceptReader.check_trades(self, known: Labels) { _ = @tolerances(known) }

// It fails as `check_trades` does. The sign-offs are for the room that's needed in the model.
pub fn AcceptReader.finish(self, known: Labels, planned: Shapes) -> Acceptance {
  var accepting = Acceptance.new(@tolerances(known))
  accepting.apply_rulings(parallel.map(@decisions, decision => {
    decision.given_for(planned.get(decision.pair.first), planned.get(decision.pair.second))
  }))

  accepting
}

fn AcceptReader.tolerances(self, known: Labels) -> Tolerances {
  var ids = Map<List<u8>, TradeId>()
  for file in @files {
    for line in file.trade_lines {
      for trade in line.trades { _ = ids.get_or_insert(trade.bytes, TradeId(ids.size)) }
    }
  }

  if ids.is_empty() { return Tolerances.new(@site_tolerance, []) }

  // The trades that no line names share the last id.
  unnamed = TradeId(ids.size)
  part_trades = parallel.filled_by(known.count, part => {
    ids.get(known.name_and_trade(PartId(part)).1) else unnamed
  })

  var is_used = List.filled(ids.size + 1, false)
  for id in part_trades { is_used[id] = true }

  var found = Tolerances.new(@site_tolerance, part_trades)
  for file in @files {
    for TradeLine { number, trades, tolerance } in file.trade_lines {
      if trades.first_where(trade => not is_used[ids[trade.bytes]]) is some(trade) {
        fail file.fault(number, :unknown_trade(trade))
      }

      found.set(ids[trades[0].bytes], ids[trades[1].bytes], tolerance)
    }
  }

  found
}
