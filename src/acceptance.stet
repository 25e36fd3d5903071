// Which clashes are accepted, since they're within tolerance or signed off, and which are open.
import parallel
import ./agenda { Agenda }
import ./clashes { Change, Clash, Verdicts }
import ./geometry { Clearance, Severity, max_clearance }
import ./model { Pair }
import ./shapes { Shapes }

// How many pairs' records are asked for ahead of their use.
const prefetch_distance = 16

// How far apart a pair was signed off at, or minus how deep.
pub type Gap = Int where -max_clearance <= it <= max_clearance

// It signs off a pair, or revokes its sign-off if there's no gap.
pub data Decision { pair: Pair, gap: Gap? }

pub type TradeId = u32

pub type Tolerances {
  site: Clearance,
  // Each key has its lower id first.
  between: Map<(TradeId, TradeId), Clearance>,
  // Each part's trade. It's only needed if some trades have a tolerance of their own.
  trades: List<TradeId>,
}

pub fn Tolerances.new(site: Clearance, take trades: List<TradeId>) -> Tolerances {
  Tolerances { site, between: Map(), trades }
}

pub fn Tolerances.set(edit self, a: TradeId, b: TradeId, tolerance: Clearance) {
  @between.put((min(a, b), max(a, b)), tolerance)
}

inline fn Tolerances.for_pair(self, pair: Pair) -> Clearance {
  if @between.is_empty() { return @site }
  (a, b) = (@trades[pair.first], @trades[pair.second])
  @between.get((min(a, b), max(a, b))) else @site
}

pub type Acceptance { tolerances: Tolerances, sign_offs: Map<Pair, Gap> }

pub fn Acceptance.new(take tolerances: Tolerances) -> Acceptance {
  Acceptance { tolerances, sign_offs: Map() }
}

// A later decision about a pair replaces an earlier one.
pub fn Acceptance.decide(edit self, decisions: [Decision]) {
  for Decision { pair, gap } in decisions {
    match gap {
      some(signed) => @sign_offs.put(pair, signed)
      none => @sign_offs.swap_remove(pair)
    }
  }
}

// All that a pair's clash is judged by. `required` is the larger of its clearances.
pub data Terms { required: Clearance, signed: Gap?, tolerance: Clearance }

// Only the shapes' clearances are used, so it doesn't matter where the parts are now.
inline fn Acceptance.terms(self, shapes: Shapes, pair: Pair) -> Terms {
  Terms {
    required: max(shapes.get(pair.first).clearance, shapes.get(pair.second).clearance),
    signed: @sign_offs.get(pair),
    tolerance: @tolerances.for_pair(pair),
  }
}

pub type Standing = clear | accepted(Severity) | open(Severity)

inline fn Terms.standing(self, verdict: Severity?) -> Standing {
  severity = verdict else return :clear
  limit = if @signed is some(gap) { min(@required, gap) } else { @required }
  if gap_of(severity) >= limit - @tolerance { :accepted(severity) } else { :open(severity) }
}

inline fn gap_of(severity: Severity) -> Int {
  match severity {
    :overlap(depth) => -depth
    :too_close(distance, _) => distance
  }
}

pub inline fn Acceptance.is_open(self, shapes: Shapes, clash: Clash) -> Bool {
  @terms(shapes, clash.pair).standing(clash.severity) is :open(_)
}

// They stay in the same order.
pub fn Acceptance.open_among(self, shapes: Shapes, clashes: [Clash]) -> List<Clash> {
  parallel.filter(clashes, clash => @is_open(shapes, clash))
}

// Returns how the open clashes change among these pairs, in one of the agenda's rounds. None of its
// decisions has been made yet.
pub fn Acceptance.changes_among(
  self,
  shapes: Shapes,
  agenda: Agenda,
  round: Int,
  touched: [Verdicts],
) -> List<Change> {
  var changes = List<Change>()
  for one in touched.first_items(prefetch_distance) { @prefetch(shapes, one.pair) }
  for k, Verdicts { pair, before, after } in touched {
    if touched.get(k + prefetch_distance) is some(later) { @prefetch(shapes, later.pair) }
    terms = @terms(shapes, pair)
    was = Terms { ..terms, signed: agenda.signed_after(round, pair, terms.signed) }.standing(before)
    now = Terms { ..terms, signed: agenda.signed_after(round + 1, pair, terms.signed) }.standing(
      after
    )
    if change_between(pair, was, now) is some(change) { changes.push(change) }
  }

  changes
}

inline fn Acceptance.prefetch(self, shapes: Shapes, pair: Pair) {
  for part in [pair.first, pair.second] {
    shapes.prefetch(part)
    @tolerances.trades.prefetch(part)
  }
}

inline fn change_between(pair: Pair, before: Standing, after: Standing) -> Change? {
  match (before, after) {
    (:clear, :open(severity)) => :appeared(Clash { pair, severity })
    (:open(was), :open(severity)) => Change.between(pair, was, severity)
    (:accepted(was), :open(severity)) => :reopened(Clash { pair, severity }, was)
    (:open(was), :accepted(severity)) => :accepted(Clash { pair, severity }, was)
    (:open(severity), :clear) => :cleared(Clash { pair, severity })
    (:clear | :accepted(_), :clear | :accepted(_)) => none
  }
}
