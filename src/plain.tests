// A slow and obvious clash finder, which compares every pair, and random buildings to try it on. It
// calls none of the program's code, so that one slip can't change both.
import random

// In micrometers.
pub data PlainPart { low: [Int; 3], high: [Int; 3], clearance: Int }

pub data Building {
  parts: List<PlainPart>,
  joins: List<(Int, Int)>,
  size_bits: Int,
  trade_count: Int = 1,
}

// The amount is an overlap's depth, or else the distance between the two.
pub data PlainClash { first: Int, second: Int, is_overlap: Bool, amount: Int, required: Int }

pub fn Building.clashes(self) -> List<PlainClash> {
  var found = List<PlainClash>()
  for first in 0..@parts.size {
    for second in first + 1..@parts.size {
      clash = @compare(first, second) else continue
      if not @joins.has((first, second)) and not @joins.has((second, first)) { found.push(clash) }
    }
  }

  // The sort is stable, so ties stay in the model's order.
  found.sorted_by(clash => {
    if clash.is_overlap { (0, -clash.amount) } else { (1, clash.amount - clash.required) }
  })
}

fn Building.compare(self, first: Int, second: Int) -> PlainClash? {
  (a, b) = (@parts[first], @parts[second])
  var way_out = Int.max_value(), squared = i128(0)
  for axis in 0..3 {
    for push in [a.high[axis] - b.low[axis], b.high[axis] - a.low[axis]] {
      way_out = min(way_out, push)
      if push < 0 { squared += i128(push) * i128(push) }
    }
  }

  required = if a.clearance > b.clearance { a.clearance } else { b.clearance }
  if way_out > 0 {
    return PlainClash { first, second, is_overlap: true, amount: way_out, required }
  }

  if squared >= i128(required) * i128(required) { return none }
  PlainClash { first, second, is_overlap: false, amount: Int(squared).isqrt(), required }
}

pub fn Building.trade(self, index: Int) -> Text { "t".repeat(1 + index % @trade_count) }

pub fn Building.model_file(self) -> Text {
  var file = ""
  for index, part in @parts {
    file.add("part p{index} {@trade(index)} {part.corners()} {part.clearance}e-3\n")
  }

  for (a, b) in @joins { file.add("join p{a} p{b}\n") }
  file
}

pub fn PlainPart.corners(self) -> Text {
  "{@low[0]}e-3 {@low[1]}e-3 {@low[2]}e-3 {@high[0]}e-3 {@high[1]}e-3 {@high[2]}e-3"
}

const edge_of_world = 10_000_000_000_000

// Each building has its own range of sizes, which may be anything from a speck to the whole world.
pub fn any_building(edit rng: random.Rng, part_count: Int) -> Building {
  var building = Building { parts: [], joins: [], size_bits: 12 + rng.below(33) }
  for index in 0..part_count {
    building.parts.push(building.any_part(edit rng))
    if index > 0 and rng.below(3) == 0 { building.joins.push((index, rng.below(index))) }
  }

  building
}

// Most parts are put against an earlier one, at about the distance where a clash begins.
fn Building.any_part(self, edit rng: random.Rng) -> PlainPart {
  size_bits = @size_bits
  clearance = if rng.below(2) == 0 { 0 } else { any_length(edit rng, min(size_bits, 29)) }
  var part = PlainPart { low: [0; 3], high: [0; 3], clearance }
  neighbor = if rng.below(8) == 0 { none } else { rng.choice(@parts) }
  own_bits = 1 + rng.below(size_bits)
  for axis in 0..3 {
    length = any_length(edit rng, if rng.below(4) == 0 { size_bits } else { own_bits })
    low = if neighbor is some(other) {
      room = max(clearance, other.clearance) + rng.below(3) - 1
      match rng.below(6) {
        0 => other.high[axis] + room
        1 => other.low[axis] - room - length
        else => other.low[axis] + rng.below(other.high[axis] - other.low[axis] + 1)
      }
    } else {
      any_length(edit rng, size_bits) * (rng.below(3) - 1)
    }

    part.low[axis] = low.clamp(-edge_of_world, edge_of_world)
    part.high[axis] = (low + length).clamp(-edge_of_world, edge_of_world)
  }

  part
}

// Measures a part at random, and returns its number. It may be found just where it was, a little
// off, or somewhere else at another size.
pub fn Building.measure_any(edit self, edit rng: random.Rng) -> Int {
  index = rng.below(@parts.size)
  match rng.below(6) {
    0 => {}
    1..=3 => {
      most = [1000, 15_000, 1 << rng.below(@size_bits)][rng.below(3)]
      (axis, shift) = (rng.below(3), rng.below(2 * most + 1) - most)
      edit part = @parts[index]
      part.low[axis] = (part.low[axis] + shift).clamp(-edge_of_world, edge_of_world)
      part.high[axis] = (part.high[axis] + shift).clamp(-edge_of_world, edge_of_world)
    }
    else => @parts[index] = PlainPart { ..@any_part(edit rng), clearance: @parts[index].clearance }
  }

  index
}

// Gives a part a clearance at random, and returns its number. It may be the same, a little off,
// unrelated, or within a micrometer of reaching another part.
pub fn Building.correct_any(edit self, edit rng: random.Rng) -> Int {
  (index, other) = (rng.below(@parts.size), @parts[rng.below(@parts.size)])
  part = @parts[index]
  clearance = match rng.below(7) {
    0 => part.clearance
    1 => 0
    2 | 3 => {
      most = [2, 1000, 15_000][rng.below(3)]
      part.clearance + rng.below(2 * most + 1) - most
    }
    4 => any_length(edit rng, min(@size_bits, 30))
    else => {
      var gap = 0
      for axis in 0..3 {
        gap = max(gap, max(part.low[axis] - other.high[axis], other.low[axis] - part.high[axis]))
      }

      gap + rng.below(3) - 1
    }
  }

  @parts[index].clearance = clearance.clamp(0, 1_000_000_000)
  index
}

// Changes a part at random, and returns the survey's line for that.
pub fn Building.any_survey_line(edit self, edit rng: random.Rng, has_clearances: Bool) -> Text {
  if has_clearances and rng.below(2) == 0 {
    index = @correct_any(edit rng)
    "clearance p{index} {@parts[index].clearance}e-3\n"
  } else {
    index = @measure_any(edit rng)
    "move p{index} {@parts[index].corners()}\n"
  }
}

// Returns how many parts are somewhere else than they were.
pub fn Building.moved_since(self, earlier: Building) -> Int {
  var count = 0
  for index, was in earlier.parts {
    count += Int(@parts[index].low != was.low or @parts[index].high != was.high)
  }

  count
}

pub fn PlainClash.is_same_pair(self, other: PlainClash) -> Bool {
  @first == other.first and @second == other.second
}

// Half of them are a power of two or one less, as the edges of cells are.
fn any_length(edit rng: random.Rng, max_bits: Int) -> Int {
  if rng.below(2) == 0 { return rng.below(1 << max_bits) }
  (1 << rng.below(max_bits + 1)) - rng.below(2)
}
