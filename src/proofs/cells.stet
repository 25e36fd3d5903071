part of cells

// At any level, two parts that clash both touch the cell where their reaches first meet. They're
// compared in that cell, and in no other that they share.
pub proof fn a_clash_has_one_cell(a: Shape, b: Shape, cell: Cell) {
  require geometry.clash(a, b) is not none

  claim if is_first_shared(Reach.of_shape(a), Reach.of_shape(b), cell) {
    touches(Reach.of_shape(a), cell) and touches(Reach.of_shape(b), cell)
  }

  claim if touches(Reach.of_shape(a), cell) and touches(Reach.of_shape(b), cell) {
    meet_here(Reach.of_shape(a).footprint(cell), Reach.of_shape(b).footprint(cell))
      == is_first_shared(Reach.of_shape(a), Reach.of_shape(b), cell)
  }

  p = Reach.of_shape(a)
  q = Reach.of_shape(b)

  // The proof is found without this step, but it's the heart of it: a clash makes the reaches meet.
  prove spans_overlap(p.x, q.x) and spans_overlap(p.y, q.y) and spans_overlap(p.z, q.z)

  // The three axes are argued alike.
  first_shared_is_covered(p.x, q.x, cell.level)
  first_shared_is_covered(p.y, q.y, cell.level)
  first_shared_is_covered(p.z, q.z, cell.level)
  if touches(p, cell) and touches(q, cell) {
    along_one_axis(p.x, q.x, cell.x, cell.level)
    along_one_axis(p.y, q.y, cell.y, cell.level)
    along_one_axis(p.z, q.z, cell.z, cell.level)
  }
}

// A parent holds all that its child does, so a search that goes down from it misses nothing.
pub proof fn a_parent_holds_its_child(reach: Reach, cell: Cell) {
  require touches(reach, cell)

  claim if cell.parent() is some(parent) { touches(reach, parent) }

  // Both ends of each span keep their side of the cell, one level up.
  if cell.level < level_count - 1 {
    levels_nest(reach.x.low, cell.level)
    levels_nest(reach.x.high, cell.level)
    levels_nest(reach.y.low, cell.level)
    levels_nest(reach.y.high, cell.level)
    levels_nest(reach.z.low, cell.level)
    levels_nest(reach.z.high, cell.level)
  }
}

pub spec fn touches(reach: Reach, cell: Cell) -> Bool {
  covers(reach.x, cell.x, cell.level)
    and covers(reach.y, cell.y, cell.level)
    and covers(reach.z, cell.z, cell.level)
}

pub spec fn is_first_shared(a: Reach, b: Reach, cell: Cell) -> Bool {
  cell.x == first_shared(a.x, b.x, cell.level)
    and cell.y == first_shared(a.y, b.y, cell.level)
    and cell.z == first_shared(a.z, b.z, cell.level)
}

spec fn spans_overlap(a: Span, b: Span) -> Bool { a.low <= b.high and b.low <= a.high }

spec fn covers(span: Span, index: Int, level: Level) -> Bool {
  index_at(span.low, level) <= index <= index_at(span.high, level)
}

spec fn first_shared(a: Span, b: Span, level: Level) -> Int {
  max(index_at(a.low, level), index_at(b.low, level))
}

proof fn levels_nest(position: Position, level: Level) {
  require level < level_count - 1

  claim index_at(position, level + 1) == index_at(position, level) >> 2
}

proof fn slices_nest(position: Position, level: Level) {
  claim 0 <= slice_at(position, level) - slice_count * index_at(position, level) < slice_count
}

proof fn first_shared_is_covered(a: Span, b: Span, level: Level) {
  require spans_overlap(a, b)

  claim covers(a, first_shared(a, b, level), level), covers(b, first_shared(a, b, level), level)
}

proof fn along_one_axis(a: Span, b: Span, index: i32, level: Level) {
  require spans_overlap(a, b), covers(a, index, level), covers(b, index, level)

  claim start_together(stretch(a, index, level), stretch(b, index, level))
    == (index == first_shared(a, b, level))

  slices_nest(a.low, level)
  slices_nest(a.high, level)
  slices_nest(b.low, level)
}

// Parts whose reaches don't meet can't clash, even if they move within their margins.
pub proof fn distant_parts_stay_clear(a: Shape, b: Shape) {
  require not do_meet(Reach.of_shape(a), Reach.of_shape(b))

  claim stay_clear(a, b), geometry.clash(a, b) is none
}

// A bolt and a beam: `a` is filed at the cell's level, and `b` at a coarser one. If their reaches
// meet, they're compared in one of a's cells, and in no other.
pub proof fn reaches_at_two_levels_have_one_cell(a: Reach, b: Reach, cell: Cell, level: Level) {
  require do_meet(a, b), level > cell.level

  claim if cell == meeting_cell(a, b, cell.level, level) {
    touches(a, cell)
      and touches(b, cell.ancestor(level))
      and if b.footprint(cell.ancestor(level)) returns coarse {
        meet_here(coarse, cell.outline_at(level))
      }
  }

  claim if b.footprint(cell.ancestor(level)) returns coarse {
    if coarse.within(cell, level) returns seen {
      if a.footprint(cell) returns own {
        meet_here(own, seen) == (cell == meeting_cell(a, b, cell.level, level))
      }
    }
  }

  meeting_cell_works(a, b, cell, level)
}

pub proof fn meeting_cell_works(a: Reach, b: Reach, cell: Cell, level: Level) {
  require do_meet(a, b), level >= cell.level

  claim if cell == meeting_cell(a, b, cell.level, level) {
    touches(a, cell) and touches(b, cell.ancestor(level))
  }

  claim every own: Footprint {
    every seen: Footprint {
      if own.shows(a, cell, cell.level) and seen.shows(b, cell, level) {
        meet_here(own, seen) == (cell == meeting_cell(a, b, cell.level, level))
      }
    }
  }

  claim if cell == meeting_cell(a, b, cell.level, level) { is_seen_from(b, cell, level) }

  meeting_along(a.x, b.x, cell.x, cell.level, level)
  meeting_along(a.y, b.y, cell.y, cell.level, level)
  meeting_along(a.z, b.z, cell.z, cell.level, level)
}

pub proof fn meeting_is_mutual(a: Reach, b: Reach, level: Level) {
  claim meeting_cell(a, b, level, level) == meeting_cell(b, a, level, level) by { cases level }
}

proof fn meeting_along(a: Span, b: Span, index: i32, fine: Level, coarse: Level) {
  require spans_overlap(a, b), fine <= coarse

  claim if index == meeting_index(a, b, fine, coarse) {
    covers(a, index, fine) and covers(b, Int(index) >> (2 * (coarse - fine)), coarse)
  }

  claim every own: Stretch {
    every seen: Stretch {
      if own.shows(a, index, fine, fine) and seen.shows(b, index, fine, coarse) {
        start_together(own, seen) == (index == meeting_index(a, b, fine, coarse))
      }
    }
  }

  claim every wide: Stretch {
    every edge: Stretch {
      if index == meeting_index(a, b, fine, coarse)
          and wide.shows(b, Int(index) >> (2 * (coarse - fine)), coarse, coarse)
          and edge.outlines(index, 2 * (coarse - fine)) {
        start_together(wide, edge)
      }
    }
  }

  slices_nest(a.low, fine)
  slices_nest(a.high, fine)
  slices_are_in_order(a.low, a.high, fine)
  slices_are_in_order(a.low, b.high, fine)
  slices_are_in_order(b.low, a.high, fine)
  slices_are_in_order(b.low, b.high, fine)
  slices_are_in_order(b.low, b.high, coarse)
  rounding_widens(b, fine, coarse)
  slices_nest(b.low, coarse)
  slices_nest(b.high, coarse)
  outline_is_met(slice_at(b.low, coarse), slice_at(b.high, coarse) + 1, index, 2 * (coarse - fine))
}

proof fn slices_are_in_order(low: Position, high: Position, level: Level) {
  claim if low <= high { slice_at(low, level) <= slice_at(high, level) } by { cases level }
}

proof fn rounding_widens(span: Span, fine: Level, coarse: Level) {
  require fine <= coarse

  claim first_slice(span, fine, coarse) <= slice_at(span.low, fine)
  claim slice_at(span.high, fine) < end_slice(span, fine, coarse)

  coarse_slices_nest(span.low, fine, coarse)
  coarse_slices_nest(span.high, fine, coarse)
}

proof fn coarse_slices_nest(position: Position, fine: Level, coarse: Level) {
  require fine <= coarse

  claim slice_at(position, coarse) == slice_at(position, fine) >> (2 * (coarse - fine))
}

// Coarse slices that reach into a cell are in its ancestor, and meet its outline there.
proof fn outline_is_met(first: Int, end: Int, index: Int, shift: Shift) {
  claim if first < end
      and first * (1 << shift) < slice_count * (index + 1)
      and end * (1 << shift) > slice_count * index {
    first < slice_count * ((index >> shift) + 1)
      and end > slice_count * (index >> shift)
      and every wide: Stretch {
        every edge: Stretch {
          if wide.is_cut_from(first, end, index >> shift) and edge.outlines(index, shift) {
            start_together(wide, edge)
          }
        }
      }
  } by {
    cases shift
  }
}

pub spec fn do_meet(a: Reach, b: Reach) -> Bool {
  spans_overlap(a.x, b.x) and spans_overlap(a.y, b.y) and spans_overlap(a.z, b.z)
}

// The first cell at the fine level that `a` shares with `b`, once that's rounded out to the slices
// of the coarse level.
pub spec fn meeting_cell(a: Reach, b: Reach, fine: Level, coarse: Level) -> Cell {
  opaque

  require fine <= coarse
  claim result.level == fine

  Cell {
    x: i32(meeting_index(a.x, b.x, fine, coarse)),
    y: i32(meeting_index(a.y, b.y, fine, coarse)),
    z: i32(meeting_index(a.z, b.z, fine, coarse)),
    level: u8(fine),
  }
}

spec fn meeting_index(a: Span, b: Span, fine: Level, coarse: Level) -> Int {
  require fine <= coarse
  claim i32.min_value() < result <= i32.max_value() by {
    cases fine
    cases coarse
  }

  max(index_at(a.low, fine), first_slice(b, fine, coarse) >> slice_bits)
}

// Where a span starts and ends, in the fine level's slices, once it's rounded out to the coarse
// level's.
spec fn first_slice(span: Span, fine: Level, coarse: Level) -> Int {
  require fine <= coarse

  slice_at(span.low, coarse) * (1 << (2 * (coarse - fine)))
}

spec fn end_slice(span: Span, fine: Level, coarse: Level) -> Int {
  require fine <= coarse

  (slice_at(span.high, coarse) + 1) * (1 << (2 * (coarse - fine)))
}

// Whether it's where a reach that's filed at that level lies within the cell.
pub spec fn Footprint.shows(self, reach: Reach, cell: Cell, level: Level) -> Bool {
  opaque

  @x.shows(reach.x, cell.x, cell.level, level)
    and @y.shows(reach.y, cell.y, cell.level, level)
    and @z.shows(reach.z, cell.z, cell.level, level)
}

spec fn Stretch.shows(self, span: Span, index: Int, fine: Level, coarse: Level) -> Bool {
  fine <= coarse
    and @is_cut_from(first_slice(span, fine, coarse), end_slice(span, fine, coarse), index)
}

// Whether it's the part of the slices `first..end` that lies in a cell.
spec fn Stretch.is_cut_from(self, first: Int, end: Int, index: Int) -> Bool {
  @low == max(first - slice_count * index + 1, 0)
    and @high == min(end - slice_count * index, slice_count)
}

// Whether a reach that's filed at that coarser level passes the test of the cell's outline.
pub spec fn is_seen_from(reach: Reach, cell: Cell, level: Level) -> Bool {
  level >= cell.level and touches(reach, cell.ancestor(level)) and every coarse: Footprint {
    every outline: Footprint {
      if coarse.shows(reach, cell.ancestor(level), level) and outline.outlines(cell, level) {
        meet_here(coarse, outline)
      }
    }
  }
}

// Whether it's where the cell lies within its ancestor at that level.
pub spec fn Footprint.outlines(self, cell: Cell, level: Level) -> Bool {
  opaque

  shift = 2 * (level - cell.level)
  shift >= 0
    and @x.outlines(cell.x, shift)
    and @y.outlines(cell.y, shift)
    and @z.outlines(cell.z, shift)
}

spec fn Stretch.outlines(self, index: Int, shift: Shift) -> Bool {
  start = slice_count * (index >> shift)
  @low == ((slice_count * index) >> shift) - start + 1
    and @high == ((slice_count * index + slice_count - 1) >> shift) - start + 1
}
