const mm = 1000

fn sized(x: Int, y: Int, z: Int) -> Reach {
  Reach { x: Span { low: 0, high: x }, y: Span { low: 0, high: y }, z: Span { low: 0, high: z } }
}

fn cells_of(reach: Reach, level: Level) -> List<Cell> {
  var cells = List<Cell>()
  reach.each_cell(level, cell => cells.push(cell))
  cells
}

test "each part gets a level that suits its size" {
  expect sized(0, 0, 0).level() == 0
  expect sized(3 * mm, 3 * mm, 12 * mm).level() == 0
  expect sized(20 * mm, 20 * mm, 80 * mm).level() == 1
  expect sized(400 * mm, 400 * mm, 400 * mm).level() == 3
  expect sized(6000 * mm, 500 * mm, 300 * mm).level() == 4
  expect sized(40_000 * mm, 300 * mm, 600 * mm).level() == 5
  expect sized(30_000 * mm, 30_000 * mm, 200 * mm).level() == 6
}

test "no part is filed in more than a row of cells" (shape: Shape) {
  reach = Reach.of_shape(shape)
  expect cells_of(reach, reach.level()).size <= 5 * 2 * 2
}

test "the largest part fits the top level" {
  whole = Extent { low: -max_coordinate, high: max_coordinate }
  bounds = geometry.Bounds { x: whole, y: whole, z: whole }
  expect Reach.of_shape(Shape { bounds, clearance: max_clearance }).level() == level_count - 1
}

test "a footprint has the slices that are touched, and where the reach came from" {
  reach = Reach {
    x: Span { low: -1, high: 511 },
    y: Span { low: 512, high: 1024 },
    z: Span { low: 16_383, high: 17_000 },
  }

  y = Stretch { low: 513, high: 1025 }
  expect reach.footprint(Cell { x: 0, y: 0, z: 0, level: 0 })
    == Footprint { x: Stretch { low: 0, high: 512 }, y, z: Stretch { low: 16_384, high: 16_384 } }
  expect reach.footprint(Cell { x: -1, y: 0, z: 1, level: 0 })
    == Footprint { x: Stretch { low: 16_384, high: 16_384 }, y, z: Stretch { low: 0, high: 617 } }
}

// Its ends are on the edges of sixteenths of a cell, or just short of them.
data NearOrigin { start: i8, length: u8 where it < 64, is_short: Bool }

fn NearOrigin.span(self) -> Span {
  low = Int(@start) % 32 * 1024 - Int(@is_short)
  Span { low, high: low + Int(@length) * 1024 }
}

fn near_origin(axes: [NearOrigin; 3]) -> Reach {
  Reach { x: axes[0].span(), y: axes[1].span(), z: axes[2].span() }
}

fn spans_meet(a: Span, b: Span) -> Bool { a.low <= b.high and b.low <= a.high }

test "reaches that meet are compared in exactly one cell" (
  a_axes: [NearOrigin; 3],
  b_axes: [NearOrigin; 3],
) {
  (a, b) = (near_origin(a_axes), near_origin(b_axes))
  for level in 0..level_count {
    shared = cells_of(a, level).filter(cell => cells_of(b, level).has(cell))
    meetings = shared.count(cell => meet_here(a.footprint(cell), b.footprint(cell)))
    if spans_meet(a.x, b.x) and spans_meet(a.y, b.y) and spans_meet(a.z, b.z) {
      expect meetings == 1
    } else {
      expect meetings <= 1
    }
  }
}

test "so are they if one is seen through its footprint at a coarser level" (
  a_axes: [NearOrigin; 3],
  b_axes: [NearOrigin; 3],
) {
  (a, b) = (near_origin(a_axes), near_origin(b_axes))
  for level in 1..level_count {
    meetings = cells_of(a, 0).count(cell => {
      if not cells_of(b, level).has(cell.ancestor(level)) { return false }
      coarse = b.footprint(cell.ancestor(level))
      meet_here(coarse, cell.outline_at(level))
        and meet_here(a.footprint(cell), coarse.within(cell, level))
    })

    if spans_meet(a.x, b.x) and spans_meet(a.y, b.y) and spans_meet(a.z, b.z) {
      expect meetings == 1
    } else {
      expect meetings <= 1
    }
  }
}
