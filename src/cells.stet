// The arithmetic of the grids: which level suits a part, which cells it covers there, and which one
// cell speaks for a pair.
//
// A cell is 4 times as wide as those of the level below, so it has 64 children. The widths are
// 16 mm, 66 mm, 0.26 m, 1 m, 4 m, 17 m, 67 m and so on, up to one that's wider than any model.
part proofs/cells

import ./geometry { Bounds, Extent, Shape, max_clearance, max_coordinate }

pub const level_count = 17
const finest_width_bits = 14

pub type Level = Int where 0 <= it < level_count

// 16 mm, which is more than a part is usually found to be off by.
const max_margin = 16_000
const max_position = max_coordinate + max_clearance + max_margin

type Margin = Int where 0 <= it <= max_margin
type Position = Int where -max_position <= it <= max_position

// Both ends are included.
pub data Span { low: Position, high: Position } where low <= high

// A part's box, grown by its own clearance and its margin. Two parts can only clash if their
// reaches meet, since the larger of two clearances is no more than their sum.
pub data Reach { x: Span, y: Span, z: Span }

pub data Cell { x: i32, y: i32, z: i32, level: u8 } where level < level_count

pub inline fn Reach.of_shape(shape: Shape) -> Reach {
  by = shape.clearance + margin(shape)
  Reach { x: grown(shape.bounds.x, by), y: grown(shape.bounds.y, by), z: grown(shape.bounds.z, by) }
}

// Returns how far a part may stray before it has to be filed again. A fine wire or a speck gets
// less, or it might have thousands of others in its margin.
pub inline fn margin(shape: Shape) -> Margin {
  Bounds { x, y, z } = shape.bounds
  (width, depth, height) = (x.high - x.low, y.high - y.low, z.high - z.low)
  size = min(median(width, depth, height), max(width, max(depth, height)) >> 1)
  min(size + 2 * shape.clearance, max_margin)
}

// Whether a part that was filed as `home` would be inside its margin if it grew by `left` more.
// Any clearance that it has gained comes out of the margin too.
pub spec fn keeps_within(home: Shape, now: Shape, left: Int) -> Bool {
  room = margin(home) - left - max(now.clearance - home.clearance, 0)
  left >= 0
    and is_inside(now.bounds.x, home.bounds.x, room)
    and is_inside(now.bounds.y, home.bounds.y, room)
    and is_inside(now.bounds.z, home.bounds.z, room)
}

pub spec fn is_inside(now: Extent, home: Extent, room: Int) -> Bool {
  home.low - room <= now.low and now.high <= home.high + room
}

// Whether two parts can't clash, wherever they go within their margins.
pub spec fn stay_clear(a: Shape, b: Shape) -> Bool {
  opaque

  every a_now: Shape {
    every b_now: Shape {
      if keeps_within(a, a_now, 0) and keeps_within(b, b_now, 0) {
        geometry.clash(a_now, b_now) is none
      }
    }
  }
}

inline fn median(a: Int, b: Int, c: Int) -> Int { max(min(a, b), min(max(a, b), c)) }

inline fn grown(extent: Extent, by: Int) -> Span {
  Span { low: extent.low - by, high: extent.high + by }
}

fn width_bits(level: Level) -> Int { finest_width_bits + 2 * level }

// Returns the finest level whose cells are wide enough for the part. Any level would give the same
// clashes, so this only decides the speed.
//
// Cells as wide as a beam is long would put most of a building's beams and pipes in the same few.
// So a long part gets cells that suit its width, and is filed in a row of up to 5.
pub inline fn Reach.level(self) -> Level {
  (x, y, z) = (@x.high - @x.low, @y.high - @y.low, @z.high - @z.low)
  longest = max(x, max(y, z))
  wanted = max(median(x, y, z), longest >> 2)
  ((wanted >> finest_width_bits).bit_width() + 1) >> 1
}

// Returns the number, along one axis, of the cell that holds a position.
inline fn index_at(position: Position, level: Level) -> Int { position >> width_bits(level) }

// Returns the lowest and the highest of the level's cells that the reach touches.
pub inline fn Reach.corner_cells(self, level: Level) -> (Cell, Cell) {
  claim result.0.level == level,
    every cell: Cell {
      cell.is_between(result.0, result.1) == (cell.level == level and touches(self, cell))
    }

  (cell_at(@x.low, @y.low, @z.low, level), cell_at(@x.high, @y.high, @z.high, level))
}

pub spec fn Cell.is_between(self, first: Cell, last: Cell) -> Bool {
  @level == first.level
    and first.x <= @x <= last.x
    and first.y <= @y <= last.y
    and first.z <= @z <= last.z
}

inline fn cell_at(x: Position, y: Position, z: Position, level: Level) -> Cell {
  Cell {
    x: i32(index_at(x, level)),
    y: i32(index_at(y, level)),
    z: i32(index_at(z, level)),
    level: u8(level),
  }
}

// Visits each cell of the level that the reach touches.
pub inline fn Reach.each_cell(self, level: Level, visit: fn(Cell)) {
  (first, last) = @corner_cells(level)
  for z in first.z..=last.z {
    for y in first.y..=last.y {
      for x in first.x..=last.x { visit(Cell { ..first, x, y, z }) }
    }
  }
}

// Returns the cell of the next level up that holds this one, or none at the top.
pub fn Cell.parent(self) -> Cell? {
  if @level == level_count - 1 { return none }
  Cell { x: @x >> 2, y: @y >> 2, z: @z >> 2, level: @level + 1 }
}

pub inline fn Cell.ancestor(self, level: Level) -> Cell {
  require level >= @level

  shift = 2 * (level - @level)
  Cell {
    x: i32(Int(@x) >> shift),
    y: i32(Int(@y) >> shift),
    z: i32(Int(@z) >> shift),
    level: u8(level),
  }
}

// Returns the bit that stands for this cell among its parent's 64 children.
pub fn Cell.child_bit(self) -> u64 { u64(1) << ((@x & 3) | ((@y & 3) << 2) | ((@z & 3) << 4)) }

// Visits each of the cell's children that the reach touches.
pub inline fn Reach.each_child(self, cell: Cell, visit: fn(Cell)) {
  require cell.level > 0

  level = cell.level - 1
  (first_x, last_x) = children_along(@x, cell.x, level)
  (first_y, last_y) = children_along(@y, cell.y, level)
  (first_z, last_z) = children_along(@z, cell.z, level)
  for z in first_z..=last_z {
    for y in first_y..=last_y {
      for x in first_x..=last_x { visit(Cell { x: i32(x), y: i32(y), z: i32(z), level }) }
    }
  }
}

inline fn children_along(span: Span, parent: i32, child_level: Level) -> (Int, Int) {
  first = 4 * Int(parent)
  (max(index_at(span.low, child_level), first), min(index_at(span.high, child_level), first + 3))
}

// Along each axis, a cell is cut into slices, which are numbered from 1.
const slice_bits = 14
const slice_count = 1 << slice_bits

// The first and last slices that a reach touches. `low` is 0 if it started in an earlier cell.
pub data Stretch { low: i16, high: i16 }

// Where a reach lies within one cell.
pub data Footprint { x: Stretch, y: Stretch, z: Stretch }

// The reach has to touch the cell.
pub inline fn Reach.footprint(self, cell: Cell) -> Footprint {
  claim result.shows(self, cell, cell.level)

  Footprint {
    x: stretch(@x, cell.x, cell.level),
    y: stretch(@y, cell.y, cell.level),
    z: stretch(@z, cell.z, cell.level),
  }
}

inline fn stretch(span: Span, index: i32, level: Level) -> Stretch {
  claim result.shows(span, index, level, level)

  start = slice_count * Int(index)
  clipped(slice_at(span.low, level) - start + 1, slice_at(span.high, level) - start + 1)
}

// It's like `index_at`, for slices.
inline fn slice_at(position: Position, level: Level) -> Int {
  position >> (width_bits(level) - slice_bits)
}

// The slices may lie beyond either end of the cell.
inline fn clipped(first: Int, last: Int) -> Stretch {
  require first <= slice_count, last >= 1

  Stretch { low: i16(max(first, 0)), high: i16(min(last, slice_count)) }
}

// Returns whether two parts should be compared in the cell that these footprints are for. What they
// share has to start in it, so that parts which run side by side through many cells are compared
// only once.
pub inline fn meet_here(a: Footprint, b: Footprint) -> Bool {
  start_together(a.x, b.x) & start_together(a.y, b.y) & start_together(a.z, b.z)
}

inline fn start_together(a: Stretch, b: Stretch) -> Bool {
  first = max(a.low, b.low)
  (first > 0) & (first <= min(a.high, b.high))
}

// Returns the cell's own footprint in its ancestor at that level.
pub inline fn Cell.outline_at(self, level: Level) -> Footprint {
  require level > @level
  claim result.outlines(self, level)

  shift = 2 * (level - @level)
  Footprint { x: outline(@x, shift), y: outline(@y, shift), z: outline(@z, shift) }
}

// A slice of the ancestor is as wide as 2^shift of the cell's.
type Shift = Int where 0 <= it <= 2 * (level_count - 1)

// Returns how many of the cell's slices would fit between its ancestor's start and its own.
inline fn slices_before(index: i32, shift: Shift) -> Int {
  (Int(index) & ((1 << shift) - 1)) * slice_count
}

inline fn outline(index: i32, shift: Shift) -> Stretch {
  claim result.outlines(index, shift) by { cases shift }

  before = slices_before(index, shift)
  clipped((before >> shift) + 1, ((before + slice_count - 1) >> shift) + 1)
}

// Turns a footprint in the cell's ancestor at that level into one in the cell, whose outline it has
// to meet. The result may be a little wider than the reach's own footprint there.
pub inline fn Footprint.within(self, cell: Cell, level: Level) -> Footprint {
  require level > cell.level
  claim every reach: Reach {
    if @shows(reach, cell.ancestor(level), level) { result.shows(reach, cell, level) }
  }

  shift = 2 * (level - cell.level)
  Footprint {
    x: magnified(@x, cell.x, shift),
    y: magnified(@y, cell.y, shift),
    z: magnified(@z, cell.z, shift),
  }
}

inline fn magnified(coarse: Stretch, index: i32, shift: Shift) -> Stretch {
  claim every first: Int {
    every end: Int {
      if coarse.is_cut_from(first, end, Int(index) >> shift) {
        result.is_cut_from(first * (1 << shift), end * (1 << shift), index)
      }
    }
  } by {
    cases shift
  }

  before = slices_before(index, shift)
  clipped(
    (Int(coarse.low) - 1) * (1 << shift) - before + 1,
    Int(coarse.high) * (1 << shift) - before,
  )
}
