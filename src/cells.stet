// The arithmetic of the grids: which level suits a part, which cells it covers there, and which one
// cell speaks for a pair.
//
// A cell is 4 times as wide as those of the level below, so it has 64 children. The widths are
// 8 mm, 33 mm, 131 mm, 0.5 m, 2 m, 8 m, 34 m and so on, up to one that's wider than any model.
part proofs/cells

import ./geometry { Extent, Shape, max_clearance, max_coordinate }

pub const level_count = 17
const finest_width_bits = 13

// 2 m. A part that's longer than this is laid across several cells. See `Reach.level`.
const long_part = 1 << 21

pub type Level = Int where 0 <= it < level_count

type Position = Int where -(max_coordinate + max_clearance) <= it <= max_coordinate + max_clearance

// Both ends are included.
pub data Span { low: Position, high: Position } where low <= high

// A part's box, grown by its own clearance. Two parts can only clash if their reaches meet, since
// the larger of two clearances is no more than their sum.
pub data Reach { x: Span, y: Span, z: Span }

pub data Cell { x: i32, y: i32, z: i32, level: u8 } where level < level_count

pub fn Reach.of_shape(shape: Shape) -> Reach {
  Reach {
    x: grown(shape.bounds.x, shape.clearance),
    y: grown(shape.bounds.y, shape.clearance),
    z: grown(shape.bounds.z, shape.clearance),
  }
}

fn grown(extent: Extent, clearance: geometry.Clearance) -> Span {
  Span { low: extent.low - clearance, high: extent.high + clearance }
}

fn width_bits(level: Level) -> Int { finest_width_bits + 2 * level }

// Returns the finest level whose cells are wide enough for the part. Any level would give the same
// clashes, so this only decides the speed.
//
// A small part gets cells that are twice as wide as it's long, so it usually touches one or two.
// That would put most of a building's beams and pipes in the same few cells, for every bolt to look
// through. So a long part gets cells that suit its width, and is filed in a row of up to 33.
pub fn Reach.level(self) -> Level {
  (x, y, z) = (@x.high - @x.low, @y.high - @y.low, @z.high - @z.low)
  longest = max(x, max(y, z))
  middle = max(min(x, y), min(max(x, y), z))
  wanted = max(min(2 * longest, long_part), max(middle, longest.ceil_div(32)))
  var level: Level = 0
  while 1 << width_bits(level) < wanted { level += 1 }
  level
}

// Returns the number, along one axis, of the cell that holds a position.
inline fn index_at(position: Position, level: Level) -> Int { position >> width_bits(level) }

// Visits each cell of the level that the reach touches.
pub inline fn Reach.each_cell(self, level: Level, visit: fn(Cell)) {
  for z in index_at(@z.low, level)..=index_at(@z.high, level) {
    for y in index_at(@y.low, level)..=index_at(@y.high, level) {
      for x in index_at(@x.low, level)..=index_at(@x.high, level) {
        visit(Cell { x: i32(x), y: i32(y), z: i32(z), level: u8(level) })
      }
    }
  }
}

// Returns the cell of the next level up that holds this one, or none at the top.
pub fn Cell.parent(self) -> Cell? {
  if @level == level_count - 1 { return none }
  Cell { x: @x >> 2, y: @y >> 2, z: @z >> 2, level: @level + 1 }
}

// Returns the bit that stands for this cell among its parent's 64 children.
pub fn Cell.child_bit(self) -> u64 { u64(1) << ((@x & 3) | ((@y & 3) << 2) | ((@z & 3) << 4)) }

// Visits each of the cell's children that the reach touches.
pub inline fn Reach.each_child(self, cell: Cell, visit: fn(Cell)) {
  require cell.level > 0

  level = cell.level - 1
  (first_x, last_x) = children_along(@x, cell.x, level)
  (first_y, last_y) = children_along(@y, cell.y, level)
  (first_z, last_z) = children_along(@z, cell.z, level)
  for z in first_z..=last_z {
    for y in first_y..=last_y {
      for x in first_x..=last_x { visit(Cell { x: i32(x), y: i32(y), z: i32(z), level }) }
    }
  }
}

inline fn children_along(span: Span, parent: i32, child_level: Level) -> (Int, Int) {
  first = 4 * Int(parent)
  (max(index_at(span.low, child_level), first), min(index_at(span.high, child_level), first + 3))
}

// Where a reach lies within one cell. Each axis has a lane of 20 bits:
// - Bits 0 to 15 say which sixteenths of the cell it touches.
// - Bit 16 is clear, to take a carry.
// - Bit 17 is set if it started in an earlier cell.
pub type Footprint = u64

const slice_bits: u64 = 0x0ffff_0ffff_0ffff
const carry_bits: u64 = 0x10000_10000_10000
const started_earlier_bits: u64 = 0x20000_20000_20000

// The reach has to touch the cell.
pub inline fn Reach.footprint(self, cell: Cell) -> Footprint {
  packed(lane(@x, cell.x, cell.level), lane(@y, cell.y, cell.level), lane(@z, cell.z, cell.level))
}

inline fn packed(x: u64, y: u64, z: u64) -> Footprint { x | (y << 20) | (z << 40) }

inline fn lane(span: Span, index: i32, level: Level) -> u64 {
  start = 16 * Int(index)
  lane_between(slice_at(span.low, level) - start, slice_at(span.high, level) - start)
}

// It's like `index_at`, for sixteenths of a cell.
inline fn slice_at(position: Position, level: Level) -> Int { position >> (width_bits(level) - 4) }

// The slices are counted from the cell's start, and may lie beyond either end of it.
inline fn lane_between(first: Int, last: Int) -> u64 {
  require first <= last, first < 16, last >= 0

  slices = (u64(2) << min(last, 15)) - (u64(1) << max(first, 0))
  slices | (u64(first < 0) << 17)
}

// Returns whether two parts should be compared in the cell that these footprints are for. They have
// to share a slice on each axis, and the cell has to be the first that they share, so that parts
// which run side by side through many cells are compared only once.
pub inline fn meet_here(a: Footprint, b: Footprint) -> Bool {
  // Adding 0xffff to a lane carries unless all of its slices are clear.
  ((a & b) +% slice_bits) & (carry_bits | started_earlier_bits) == carry_bits
}
