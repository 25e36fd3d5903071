// Upright boxes, and the rule that says when two of them clash. Every length is a whole number of
// micrometers, so nothing is rounded before it's compared.

// 10,000 km, which leaves room for a model that's placed on a map grid.
pub const max_coordinate = 10_000_000_000_000

// 1 km, so that the squares of three gaps can be added in an Int.
pub const max_clearance = 1_000_000_000

pub type Coordinate = Int where -max_coordinate <= it <= max_coordinate
pub type Clearance = Int where 0 <= it <= max_clearance
pub type Depth = Int where 1 <= it <= 2 * max_coordinate

// What a box covers along one axis.
pub data Extent { low: Coordinate, high: Coordinate } where low <= high

pub data Bounds { x: Extent, y: Extent, z: Extent }

// A part's box, and the room that it needs around it.
pub data Shape { bounds: Bounds, clearance: Clearance }

// `required` is the larger of the two parts' clearances, which a clash is accepted or not by.
pub type Severity =
  // The depth is the shortest move along an axis that would part the two.
  | overlap(depth: Depth, required: Clearance)
  // The distance is rounded down, so it's always less than what's required.
  | too_close(distance: Clearance, required: Clearance)

// Returns how two parts clash, or none if they don't. Parts that only touch don't overlap.
pub fn clash(a: Shape, b: Shape) -> Severity? {
  claim (result is not none)
    == (overlaps(a.bounds, b.bounds) or crowds(a.bounds, b) or crowds(b.bounds, a))
  claim (result is some(:overlap(_, _))) == overlaps(a.bounds, b.bounds)
  claim if result is some(:overlap(depth, required)) {
    required == max(a.clearance, b.clearance)
      and can_part(a.bounds, b.bounds, depth)
      and every shorter in 0..depth { not can_part(a.bounds, b.bounds, shorter) }
  }

  claim if result is some(:too_close(distance, required)) {
    required == max(a.clearance, b.clearance)
      and distance < required
      and distance * distance <= squared_distance(a.bounds, b.bounds)
      and squared_distance(a.bounds, b.bounds) < (distance + 1) * (distance + 1)
  }

  x = gap(a.bounds.x, b.bounds.x)
  y = gap(a.bounds.y, b.bounds.y)
  z = gap(a.bounds.z, b.bounds.z)
  widest = max(x, max(y, z))
  required = max(a.clearance, b.clearance)
  if widest < 0 { return :overlap(-widest, required) }

  if widest >= required { return none }
  squared = square(max(x, 0)) + square(max(y, 0)) + square(max(z, 0))
  if squared >= square(required) { return none }
  :too_close(squared.isqrt(), required)
}

// Returns how much nearer two parts can surely come before they clash. It's negative if they may
// now.
pub inline fn spare_room(a: Shape, b: Shape) -> Int {
  (x, y, z) =
    (gap(a.bounds.x, b.bounds.x), gap(a.bounds.y, b.bounds.y), gap(a.bounds.z, b.bounds.z))
  max(x, max(y, z)) - max(a.clearance, b.clearance)
}

// Returns the room between two extents, which is negative if they overlap.
fn gap(a: Extent, b: Extent) -> Int { max(a.low - b.high, b.low - a.high) }

fn square(length: Clearance) -> Int { length * length }

// Returns a number that's larger for a worse clash. Every overlap outranks every missed clearance.
pub fn Severity.rank(self) -> Int {
  match self {
    :overlap(depth, _) => max_clearance + depth
    :too_close(distance, required) => required - distance
  }
}

// Returns the distance, or minus the depth.
pub inline fn Severity.gap(self) -> Int {
  match self {
    :overlap(depth, _) => -depth
    :too_close(distance, _) => distance
  }
}

pub inline fn Severity.required(self) -> Clearance {
  match self {
    :overlap(_, required) | :too_close(_, required) => required
  }
}

// The terms of the claims above. They share no helper with the code.
pub spec fn overlaps(a: Bounds, b: Bounds) -> Bool {
  a.x.low < b.x.high
    and b.x.low < a.x.high
    and a.y.low < b.y.high
    and b.y.low < a.y.high
    and a.z.low < b.z.high
    and b.z.low < a.z.high
}

// Whether moving a box that far, one way or the other along some axis, takes it out of another.
pub spec fn can_part(a: Bounds, b: Bounds, distance: Int) -> Bool {
  slides_clear(a.x, b.x, distance)
    or slides_clear(a.y, b.y, distance)
    or slides_clear(a.z, b.z, distance)
}

pub spec fn slides_clear(a: Extent, b: Extent, distance: Int) -> Bool {
  a.low + distance >= b.high or a.high - distance <= b.low
}

// Whether a box is inside the clearance that a part asks for.
pub spec fn crowds(bounds: Bounds, part: Shape) -> Bool {
  squared_distance(bounds, part.bounds) < part.clearance * part.clearance
}

pub spec fn squared_distance(a: Bounds, b: Bounds) -> Int {
  apart(a.x, b.x) * apart(a.x, b.x)
    + apart(a.y, b.y) * apart(a.y, b.y)
    + apart(a.z, b.z) * apart(a.z, b.z)
}

pub spec fn apart(a: Extent, b: Extent) -> Int {
  if a.high < b.low { b.low - a.high } else if b.high < a.low { a.low - b.high } else { 0 }
}

pub spec fn is_worse(a: Severity, b: Severity) -> Bool {
  match (a, b) {
    (:overlap(a_depth, _), :overlap(b_depth, _)) => a_depth > b_depth
    (:overlap(_, _), :too_close(_, _)) => true
    (:too_close(_, _), :overlap(_, _)) => false
    (:too_close(a_has, a_needs), :too_close(b_has, b_needs)) => a_needs - a_has > b_needs - b_has
  }
}

// Which of two parts comes first in the model makes no difference.
pub proof fn order_is_ignored(a: Shape, b: Shape) { claim clash(a, b) == clash(b, a) }

// Asking for more room never hides a clash, or makes it look less severe.
pub proof fn more_clearance_hides_nothing(a: Shape, wider: Shape, b: Shape) {
  require wider.bounds == a.bounds, wider.clearance >= a.clearance

  claim if clash(a, b) is some(before) {
    clash(wider, b) is some(after) and not is_worse(before, after)
  }
}
