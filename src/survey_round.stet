// One round of a survey, and what some rounds do to a part.
import ./acceptance { Decision }
import ./geometry { Bounds, Clearance, Shape }
import ./model { PartId }

// Measurements, new clearances and decisions that take effect together. If a part is measured
// twice, the later one stands.
pub data Round {
  parts: List<PartId>,
  bounds: List<Bounds>,
  clearances: Map<PartId, Clearance>,
  decisions: List<Decision>,
} where parts.size == bounds.size

// A part's shape after the round, if it had that one before.
pub spec fn Round.applied(self, part: PartId, was: Shape) -> Shape {
  Shape {
    bounds: if @parts.find_last_where(one => one == part) is some(index) {
      @bounds[index]
    } else {
      was.bounds
    },
    clearance: @clearances.get(part) else was.clearance,
  }
}

// A part's shape after the first `count` rounds, if it began as `start`.
pub spec fn shape_after(rounds: [Round], count: Int, part: PartId, start: Shape) -> Shape {
  decreases max(count, 0)

  round = rounds.get(count - 1) else return start
  round.applied(part, shape_after(rounds, count - 1, part, start))
}

// A part's clearance is only altered by a line for that part, and its place only by a measurement.
pub proof fn only_named_parts_change(rounds: [Round], count: Int, part: PartId, start: Shape) {
  decreases max(count, 0)

  claim if rounds.all(round => not round.clearances.has(part)) {
    shape_after(rounds, count, part, start).clearance == start.clearance
  }

  claim if rounds.all(round => not round.parts.has(part)) {
    shape_after(rounds, count, part, start).bounds == start.bounds
  }

  if count > 0 { only_named_parts_change(rounds, count - 1, part, start) }
}

pub fn Round.new() -> Round {
  Round { parts: [], bounds: [], clearances: Map(), decisions: [] }
}

// It changes no more parts than this.
pub inline fn Round.most_changed(self) -> Int { @parts.size + @clearances.size }

pub fn Round.is_empty(self) -> Bool { @most_changed() == 0 and @decisions.is_empty() }
