// Reads the tolerances and sign-offs that --accept names. Its pieces are parsed apart, and then put
// together in order.
import parallel
import ./acceptance { Acceptance, Decision, Gap, Tolerances, TradeId }
import ./geometry { Clearance }
import ./labels { Labels }
import ./lines { BadLine, Problem }
import ./model { Pair, PartId }
import ./pieces { Piece }

pub const decision_forms = "`accept NAME NAME MM apart|deep` or `revoke NAME NAME`"
const line_forms = "`tolerance [TRADE TRADE] MM`, {decision_forms}"

// Returns none if the words aren't in either of a decision's forms.
pub fn decision(known: Labels, words: [Str]) -> Decision? {
  (a, b, gap): (Str, Str, Gap?) = match words {
    ["accept", a, b, length, "apart"] => (a, b, lines.allowance(length))
    ["accept", a, b, length, "deep"] => (a, b, -lines.allowance(length))
    ["revoke", a, b] => (a, b, none)
    else => return none
  }

  first = known.find(a) else fail Problem.unknown_part(a)
  second = known.find(b) else fail Problem.unknown_part(b)
  if first == second { fail Problem.paired_with_itself(a) }
  Decision { pair: Pair.of_parts(first, second), gap }
}

// Its trades are looked for later, since that takes a pass over the model.
data TradeLine { number: Int, trades: [Text; 2], tolerance: Clearance }

// What some lines hold, up to the first bad one.
pub type Parsed {
  site_tolerance: Clearance? = none,
  trade_lines: List<TradeLine> = [],
  decisions: List<Decision> = [],
  line_count: Int = 0,
  // What's wrong with the last line that was counted.
  problem: Problem? = none,
}

pub fn Parsed.new() -> Parsed { Parsed {} }

pub fn parse(known: Labels, piece: Piece) -> Parsed {
  var parsed = Parsed.new(), words = List<Str>(), at = piece.start
  while at < piece.end and parsed.problem is none {
    parsed.line_count += 1
    end = pieces.line_end(piece.bytes, at)
    {
      lines.split(piece.bytes[at..end], edit words)
      parsed.add_line(known, words)
    } catch problem {
      parsed.problem = problem
    }

    at = end
  }

  parsed
}

fn Parsed.add_line(edit self, known: Labels, words: [Str]) {
  match words {
    [] => {}
    ["tolerance", length] => @site_tolerance = lines.allowance(length)
    ["tolerance", a, b, length] => @trade_lines.push(TradeLine {
      number: @line_count,
      trades: [a, b],
      tolerance: lines.allowance(length),
    })
    else => @decisions.push(decision(known, words) else fail Problem.wrong_form(line_forms))
  }
}

// Adds the next pieces of the file, and returns false once it has met a bad line.
pub fn Parsed.add(edit self, take wave: List<Parsed>) -> Bool {
  for later in take wave {
    if @problem is not none { break }
    @site_tolerance = later.site_tolerance else @site_tolerance
    for line in take later.trade_lines {
      @trade_lines.push(TradeLine { ..line, number: @line_count + line.number })
    }

    @decisions.extend(later.decisions)
    @line_count += later.line_count
    @problem = take later.problem
  }

  @problem is none
}

// Fails with the file's first bad line.
pub fn Parsed.finish(self, known: Labels) -> Acceptance {
  var accepting = Acceptance.new(tolerances(known, @site_tolerance else 0, @trade_lines))
  if @problem is some(problem) { fail BadLine { number: @line_count, problem } }
  accepting.decide(@decisions)
  accepting
}

fn tolerances(known: Labels, site: Clearance, trade_lines: [TradeLine]) -> Tolerances {
  if trade_lines.is_empty() { return Tolerances.new(site, []) }
  var ids = Map<List<u8>, TradeId>()
  for line in trade_lines {
    for trade in line.trades { _ = ids.get_or_insert(trade.bytes, TradeId(ids.size)) }
  }

  // The trades that no line names share the last id.
  unnamed = TradeId(ids.size)
  part_trades = parallel.filled_by(known.count, part => {
    ids.get(known.name_and_trade(PartId(part)).1) else unnamed
  })

  var is_used = List.filled(ids.size + 1, false)
  for id in part_trades { is_used[id] = true }

  var found = Tolerances.new(site, part_trades)
  for TradeLine { number, trades, tolerance } in trade_lines {
    if trades.first_where(trade => not is_used[ids[trade.bytes]]) is some(trade) {
      fail BadLine { number, problem: :unknown_trade(trade) }
    }

    found.set(ids[trades[0].bytes], ids[trades[1].bytes], tolerance)
  }

  found
}
