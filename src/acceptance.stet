// Which clashes are accepted, since they're within tolerance or signed off, and which are open.
import parallel
import ./clashes { Clash }
import ./geometry { Clearance, Severity, max_clearance }
import ./model { Pair }
import ./shapes { Shapes }

// How far apart a pair was signed off at, or minus how deep.
pub type Gap = Int where -max_clearance <= it <= max_clearance

// It signs off a pair, or revokes its sign-off if there's no gap.
pub data Decision { pair: Pair, gap: Gap? }

pub type TradeId = u32

pub type Tolerances {
  site: Clearance,
  // Each key has its lower id first.
  between: Map<(TradeId, TradeId), Clearance>,
  // Each part's trade. It's only needed if some trades have a tolerance of their own.
  trades: List<TradeId>,
}

pub fn Tolerances.new(site: Clearance, take trades: List<TradeId>) -> Tolerances {
  Tolerances { site, between: Map(), trades }
}

pub fn Tolerances.set(edit self, a: TradeId, b: TradeId, tolerance: Clearance) {
  @between.put((min(a, b), max(a, b)), tolerance)
}

inline fn Tolerances.for_pair(self, pair: Pair) -> Clearance {
  if @between.is_empty() { return @site }
  (a, b) = (@trades[pair.first], @trades[pair.second])
  @between.get((min(a, b), max(a, b))) else @site
}

pub type Acceptance { tolerances: Tolerances, sign_offs: Map<Pair, Gap> }

pub fn Acceptance.new(take tolerances: Tolerances) -> Acceptance {
  Acceptance { tolerances, sign_offs: Map() }
}

// A later decision about a pair replaces an earlier one.
pub fn Acceptance.decide(edit self, decisions: [Decision]) {
  for Decision { pair, gap } in decisions {
    match gap {
      some(signed) => @sign_offs.put(pair, signed)
      none => @sign_offs.swap_remove(pair)
    }
  }
}

// Only the shapes' clearances are used, so it doesn't matter where the parts are now.
pub inline fn Acceptance.is_open(self, shapes: Shapes, clash: Clash) -> Bool {
  Clash { pair, severity } = clash
  required = max(shapes.get(pair.first).clearance, shapes.get(pair.second).clearance)
  limit = if @sign_offs.get(pair) is some(signed) { min(required, signed) } else { required }
  gap_of(severity) < limit - @tolerances.for_pair(pair)
}

inline fn gap_of(severity: Severity) -> Int {
  match severity {
    :overlap(depth) => -depth
    :too_close(distance, _) => distance
  }
}

// They stay in the same order.
pub fn Acceptance.open_among(self, shapes: Shapes, clashes: [Clash]) -> List<Clash> {
  parallel.filter(clashes, clash => @is_open(shapes, clash))
}
