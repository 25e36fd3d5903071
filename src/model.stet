// A building's parts and joins.
import ./geometry { Severity, Shape }
import ./joins { Joins }
import ./shapes { Shapes }

// A part's place in the model file, counted from 0.
pub type PartId = u32

// Two different parts. There's only one way to write a pair, so it can be used as a key.
pub data Pair { first: PartId, second: PartId } where first < second

pub fn Pair.of_parts(a: PartId, b: PartId) -> Pair {
  require a != b

  Pair { first: min(a, b), second: max(a, b) }
}

// Returns a number that puts pairs in the model's order.
pub inline fn Pair.order(self) -> Int { (Int(@first) - (1 << 31)) * (1 << 32) + @second }

// It's what the search needs. The parts' labels are kept apart.
pub data Model { shapes: Shapes, joins: Joins }

// What comparing two parts has to give. A join exempts its own two parts from each other, and has
// no effect on any other pair.
pub spec fn Model.verdict(self, pair: Pair) -> Severity? {
  if @joins.holds(pair) { return none }
  geometry.clash(@shapes.at(pair.first), @shapes.at(pair.second))
}

// Returns how the two parts clash, or none if they don't.
pub fn Model.judge(self, pair: Pair) -> Severity? {
  require pair.second < @shapes.count
  claim result == @verdict(pair)

  if @joins.has(pair.first, pair.second) { return none }
  geometry.clash(@shapes.get(pair.first), @shapes.get(pair.second))
}
