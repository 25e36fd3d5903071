// Reads the tolerances and sign-offs that --accept names. The files' pieces are parsed apart, and
// then put together in order.
import parallel
import ./acceptance { Acceptance, Decision, Tolerances, TradeId }
import ./decision_lines { PendingDecisions }
import ./geometry { Clearance }
import ./labels { Labels }
import ./lines { BadLine, Problem }
import ./model { PartId }
import ./pieces { Piece }
import ./shapes { Shapes }

const line_forms = "`tolerance [TRADE TRADE] MM`, {decision_lines.forms}"

// Its trades are looked for later, since that takes a pass over the model.
data TradeLine { number: Int, trades: [Text; 2], tolerance: Clearance }

// What some lines hold, up to the first bad one.
pub type Parsed {
  site_tolerance: Clearance? = none,
  trade_lines: List<TradeLine> = [],
  decisions: List<Decision> = [],
  pub readonly line_count: Int = 0,
  // What's wrong with the last line that was counted.
  problem: Problem? = none,
}

pub fn Parsed.new() -> Parsed { Parsed {} }

pub fn parse(known: Labels, piece: Piece) -> Parsed {
  var parsed = Parsed.new(), pending = PendingDecisions.new(), words = List<Str>(), at = piece.start
  while at < piece.end and parsed.problem is none {
    parsed.line_count += 1
    end = pieces.line_end(piece.bytes, at)
    {
      lines.split(piece.bytes[at..end], edit words)
      if not pending.add(words, parsed.line_count) { parsed.add_other_line(words) }
    } catch problem {
      parsed.problem = problem
    }

    at = end
  }

  (decisions, bad) = pending.look_up(known)
  parsed.decisions = decisions
  if bad is some(line) {
    parsed.trade_lines.retain(earlier => earlier.number < line.number)
    (parsed.line_count, parsed.problem) = (line.number, line.problem)
  }

  parsed
}

fn Parsed.add_other_line(edit self, words: [Str]) {
  match words {
    [] => {}
    ["tolerance", length] => @site_tolerance = lines.allowance(length)
    ["tolerance", a, b, length] => @trade_lines.push(TradeLine {
      number: @line_count,
      trades: [a, b],
      tolerance: lines.allowance(length),
    })
    else => fail Problem.wrong_form(line_forms)
  }
}

// Adds the next pieces, and returns false once it has met a bad line.
pub fn Parsed.add(edit self, take wave: List<Parsed>) -> Bool {
  for later in take wave {
    if @problem is not none { break }
    @site_tolerance = later.site_tolerance else @site_tolerance
    for line in take later.trade_lines {
      @trade_lines.push(TradeLine { ..line, number: @line_count + line.number })
    }

    @decisions.extend(later.decisions)
    @line_count += later.line_count
    @problem = take later.problem
  }

  @problem is none
}

// Fails with the first bad line. The sign-offs are for the room that's needed in the model.
pub fn Parsed.finish(self, known: Labels, planned: Shapes) -> Acceptance {
  var accepting = Acceptance.new(tolerances(known, @site_tolerance else 0, @trade_lines))
  if @problem is some(problem) { fail BadLine { number: @line_count, problem } }
  accepting.decide(parallel.map(@decisions, decision => {
    decision.given_for(planned.get(decision.pair.first), planned.get(decision.pair.second))
  }))

  accepting
}

fn tolerances(known: Labels, site: Clearance, trade_lines: [TradeLine]) -> Tolerances {
  if trade_lines.is_empty() { return Tolerances.new(site, []) }
  var ids = Map<List<u8>, TradeId>()
  for line in trade_lines {
    for trade in line.trades { _ = ids.get_or_insert(trade.bytes, TradeId(ids.size)) }
  }

  // The trades that no line names share the last id.
  unnamed = TradeId(ids.size)
  part_trades = parallel.filled_by(known.count, part => {
    ids.get(known.name_and_trade(PartId(part)).1) else unnamed
  })

  var is_used = List.filled(ids.size + 1, false)
  for id in part_trades { is_used[id] = true }

  var found = Tolerances.new(site, part_trades)
  for TradeLine { number, trades, tolerance } in trade_lines {
    if trades.first_where(trade => not is_used[ids[trade.bytes]]) is some(trade) {
      fail BadLine { number, problem: :unknown_trade(trade) }
    }

    found.set(ids[trades[0].bytes], ids[trades[1].bytes], tolerance)
  }

  found
}
