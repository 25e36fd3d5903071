// Which clashes are accepted, since they're within tolerance or signed off, and which are open.
import parallel
import ./clashes { Change, Clash, Verdicts }
import ./geometry { Clearance, Severity, max_clearance }
import ./model { Pair }
import ./shapes { Shapes }

// How far apart a pair was signed off at, or minus how deep.
pub type Gap = Int where -max_clearance <= it <= max_clearance

// It signs off a pair, or revokes its sign-off if there's no gap.
pub data Decision { pair: Pair, gap: Gap? }

pub type TradeId = u32

pub type Tolerances {
  site: Clearance,
  // Each key has its lower id first.
  between: Map<(TradeId, TradeId), Clearance>,
  // Each part's trade. It's only needed if some trades have a tolerance of their own.
  trades: List<TradeId>,
}

pub fn Tolerances.new(site: Clearance, take trades: List<TradeId>) -> Tolerances {
  Tolerances { site, between: Map(), trades }
}

pub fn Tolerances.set(edit self, a: TradeId, b: TradeId, tolerance: Clearance) {
  @between.put((min(a, b), max(a, b)), tolerance)
}

inline fn Tolerances.for_pair(self, pair: Pair) -> Clearance {
  if @between.is_empty() { return @site }
  (a, b) = (@trades[pair.first], @trades[pair.second])
  @between.get((min(a, b), max(a, b))) else @site
}

pub type Acceptance { tolerances: Tolerances, sign_offs: Map<Pair, Gap> }

pub fn Acceptance.new(take tolerances: Tolerances) -> Acceptance {
  Acceptance { tolerances, sign_offs: Map() }
}

// A later decision about a pair replaces an earlier one.
pub fn Acceptance.decide(edit self, decisions: [Decision]) {
  for Decision { pair, gap } in decisions {
    match gap {
      some(signed) => @sign_offs.put(pair, signed)
      none => @sign_offs.swap_remove(pair)
    }
  }
}

// Only the shapes' clearances are used, so it doesn't matter where the parts are now.
pub inline fn Acceptance.is_open(self, shapes: Shapes, clash: Clash) -> Bool {
  Clash { pair, severity } = clash
  required = max(shapes.get(pair.first).clearance, shapes.get(pair.second).clearance)
  limit = if @sign_offs.get(pair) is some(signed) { min(required, signed) } else { required }
  gap_of(severity) < limit - @tolerances.for_pair(pair)
}

inline fn gap_of(severity: Severity) -> Int {
  match severity {
    :overlap(depth) => -depth
    :too_close(distance, _) => distance
  }
}

// They stay in the same order.
pub fn Acceptance.open_among(self, shapes: Shapes, clashes: [Clash]) -> List<Clash> {
  parallel.filter(clashes, clash => @is_open(shapes, clash))
}

pub type Standing = clear | accepted(Severity) | open(Severity)

inline fn Acceptance.standing(self, shapes: Shapes, pair: Pair, verdict: Severity?) -> Standing {
  severity = verdict else return :clear
  if @is_open(shapes, Clash { pair, severity }) { :open(severity) } else { :accepted(severity) }
}

// Makes a round's decisions, and returns how the open clashes change among these pairs.
pub fn Acceptance.follow(
  edit self,
  shapes: Shapes,
  touched: [Verdicts],
  decisions: [Decision],
) -> List<Change> {
  earlier = touched.map(one => @standing(shapes, one.pair, one.before))
  @decide(decisions)
  var changes = List<Change>()
  for k, one in touched {
    now = @standing(shapes, one.pair, one.after)
    if change_between(one.pair, earlier[k], now) is some(change) { changes.push(change) }
  }

  changes
}

inline fn change_between(pair: Pair, before: Standing, after: Standing) -> Change? {
  match (before, after) {
    (:clear, :open(severity)) => :appeared(Clash { pair, severity })
    (:open(was), :open(severity)) => Change.between(pair, was, severity)
    (:accepted(was), :open(severity)) => :reopened(Clash { pair, severity }, was)
    (:open(was), :accepted(severity)) => :accepted(Clash { pair, severity }, was)
    (:open(severity), :clear) => :cleared(Clash { pair, severity })
    (:clear | :accepted(_), :clear | :accepted(_)) => none
  }
}
