part of cells

// At any level, two parts that clash both touch the cell where their reaches first meet. They're
// compared in that cell, and in no other that they share.
pub proof fn a_clash_has_one_cell(a: Shape, b: Shape, cell: Cell) {
  require geometry.clash(a, b) is not none

  claim if is_first_shared(Reach.of_shape(a), Reach.of_shape(b), cell) {
    touches(Reach.of_shape(a), cell) and touches(Reach.of_shape(b), cell)
  }

  claim if touches(Reach.of_shape(a), cell) and touches(Reach.of_shape(b), cell) {
    meet_here(Reach.of_shape(a).footprint(cell), Reach.of_shape(b).footprint(cell))
      == is_first_shared(Reach.of_shape(a), Reach.of_shape(b), cell)
  }

  p = Reach.of_shape(a)
  q = Reach.of_shape(b)

  // The proof is found without this step, but it's the heart of it: a clash makes the reaches meet.
  prove spans_overlap(p.x, q.x) and spans_overlap(p.y, q.y) and spans_overlap(p.z, q.z)

  // The three axes are argued alike.
  first_shared_is_covered(p.x, q.x, cell.level)
  first_shared_is_covered(p.y, q.y, cell.level)
  first_shared_is_covered(p.z, q.z, cell.level)
  if touches(p, cell) and touches(q, cell) {
    along_one_axis(p.x, q.x, cell.x, cell.level)
    along_one_axis(p.y, q.y, cell.y, cell.level)
    along_one_axis(p.z, q.z, cell.z, cell.level)
  }
}

// A parent holds all that its child does, so a search that goes down from it misses nothing.
pub proof fn a_parent_holds_its_child(reach: Reach, cell: Cell) {
  require touches(reach, cell)

  claim if cell.parent() is some(parent) { touches(reach, parent) }

  // Both ends of each span keep their side of the cell, one level up.
  if cell.level < level_count - 1 {
    levels_nest(reach.x.low, cell.level)
    levels_nest(reach.x.high, cell.level)
    levels_nest(reach.y.low, cell.level)
    levels_nest(reach.y.high, cell.level)
    levels_nest(reach.z.low, cell.level)
    levels_nest(reach.z.high, cell.level)
  }
}

pub spec fn touches(reach: Reach, cell: Cell) -> Bool {
  covers(reach.x, cell.x, cell.level)
    and covers(reach.y, cell.y, cell.level)
    and covers(reach.z, cell.z, cell.level)
}

pub spec fn is_first_shared(a: Reach, b: Reach, cell: Cell) -> Bool {
  cell.x == first_shared(a.x, b.x, cell.level)
    and cell.y == first_shared(a.y, b.y, cell.level)
    and cell.z == first_shared(a.z, b.z, cell.level)
}

spec fn spans_overlap(a: Span, b: Span) -> Bool { a.low <= b.high and b.low <= a.high }

spec fn covers(span: Span, index: Int, level: Level) -> Bool {
  index_at(span.low, level) <= index <= index_at(span.high, level)
}

spec fn first_shared(a: Span, b: Span, level: Level) -> Int {
  max(index_at(a.low, level), index_at(b.low, level))
}

proof fn levels_nest(position: Position, level: Level) {
  require level < level_count - 1

  claim index_at(position, level + 1) == index_at(position, level) >> 2
}

proof fn slices_nest(position: Position, level: Level) {
  claim 0 <= slice_at(position, level) - slice_count * index_at(position, level) < slice_count
}

proof fn first_shared_is_covered(a: Span, b: Span, level: Level) {
  require spans_overlap(a, b)

  claim covers(a, first_shared(a, b, level), level), covers(b, first_shared(a, b, level), level)
}

proof fn along_one_axis(a: Span, b: Span, index: i32, level: Level) {
  require spans_overlap(a, b), covers(a, index, level), covers(b, index, level)

  claim start_together(stretch(a, index, level), stretch(b, index, level))
    == (index == first_shared(a, b, level))

  slices_nest(a.low, level)
  slices_nest(a.high, level)
  slices_nest(b.low, level)
}
