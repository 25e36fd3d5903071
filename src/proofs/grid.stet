part of grid

// Whether the grid is as it was built, with each part in every cell where it belongs.
pub spec fn Grid.is_fresh(self, shapes: Shapes) -> Bool {
  shapes.count <= PartId.max_value()
    and @first_starts.size == @first_cells.size + 1
    and is_rising(@first_starts)
    and @first_starts[@first_cells.size] == @block_count
    and @block_count <= @blocks.size
    and (every k, cell in @first_cells {
      is_entered(@table, @occupied_levels, cell, @first_starts[k], @first_starts[k + 1])
    })
    and every part: PartId {
      every cell: Cell {
        if part < shapes.count and belongs_in(shapes.at(part), @finest, cell) {
          any k in 0..@first_cells.size {
            @first_cells[k] == cell
              and is_between(
                @blocks,
                @first_starts[k],
                @first_starts[k + 1],
                entry_for(shapes, @finest, part, cell),
              )
          }
        }
      }
    }
}

spec fn is_rising(starts: [Int]) -> Bool {
  every k in 0..starts.size {
    0 <= starts[k] and every j in 0..k { starts[j] <= starts[k] }
  }
}

spec fn is_entered(table: CellTable, levels: u32, cell: Cell, start: Int, end: Int) -> Bool {
  table.entries_of(cell).start == start
    and table.entries_of(cell).end() == end
    and has_level(levels, cell.level)
}

// A part that's filed by that reach at that level, as it's seen in a cell there or below.
spec data Entry { part: PartId, reach: Reach, cell: Cell, level: Level }

spec fn entry_for(shapes: Shapes, finest: Level, part: PartId, cell: Cell) -> Entry {
  Entry {
    part,
    reach: Reach.of_shape(shapes.at(part)),
    cell,
    level: level_for(shapes.at(part), finest),
  }
}

spec fn Entry.matches(self, part: PartId, footprint: Footprint) -> Bool {
  part == @part and footprint.shows(@reach, @cell, @level)
}

spec fn Entry.is_at(self, block: Block, lane: Lane) -> Bool {
  opaque

  @matches(block.parts[lane], block.footprint(lane))
}

// Whether it's one of the first `count` entries of these blocks.
spec fn is_among(all: [Block], count: Int, entry: Entry) -> Bool {
  any at in 0..all.size {
    any lane in 0..lane_count {
      at * lane_count + lane < count and entry.is_at(all[at], lane)
    }
  }
}

// Whether it's in one of the blocks `start..end`.
spec fn is_between(all: [Block], start: Int, end: Int, entry: Entry) -> Bool {
  any at in 0..all.size {
    start <= at < end and any lane in 0..lane_count { entry.is_at(all[at], lane) }
  }
}

spec fn is_filled(shapes: Shapes, filing: Filing, one: Occupied, out: [Block]) -> Bool {
  opaque

  every part: PartId {
    if filing.leads_to(one.last_group, part)
        and belongs_in(shapes.at(part), filing.finest, one.cell) {
      is_between(out, 0, out.size, entry_for(shapes, filing.finest, part, one.cell))
    }
  }
}

// Whether the first `count` cells' blocks have been filled.
spec fn are_filled(
  shapes: Shapes,
  filing: Filing,
  starts: [Int],
  all: [Block],
  count: Int,
) -> Bool {
  count <= filing.occupied.size and count < starts.size and every k in 0..count {
    0 <= starts[k] <= starts[k + 1] <= all.size
      and is_filled(shapes, filing, filing.occupied[k], all[starts[k]..starts[k + 1]])
  }
}

// Whether it's for a part at that coarser level, which touches the cell.
spec fn Entry.is_senior(self, cell: Cell, level: Level) -> Bool {
  @cell == cell
    and @level == level
    and level > cell.level
    and cells.is_seen_from(@reach, cell, level)
}

// The same part's entry in the cell where it's filed.
spec fn Entry.at_home(self) -> Entry {
  Entry { ..self, cell: if @level >= @cell.level { @cell.ancestor(@level) } else { @cell } }
}

// Whether the first `count` entries have all the cell's seniors below that level.
spec fn Grid.has_seniors(
  self,
  shapes: Shapes,
  cell: Cell,
  found: [Block],
  count: Int,
  end_level: Int,
) -> Bool {
  every part: PartId {
    entry = entry_for(shapes, @finest, part, cell)
    if part < shapes.count and entry.level < end_level and entry.is_senior(cell, entry.level) {
      is_among(found, count, entry)
    }
  }
}

pub spec fn Sweep.is_for(self, grid: Grid, shapes: Shapes) -> Bool {
  grid.first_cells.get(@cell_number) is some(cell)
    and grid.has_seniors(shapes, cell, @seniors, lane_count * @seniors.size, level_count)
}

// Whether a sweep has to propose the pair when it gets to that block.
pub spec fn Grid.is_due(self, shapes: Shapes, at: Int, pair: Pair) -> Bool {
  opaque

  @pairs_up(shapes, at, pair.first, pair.second) or @pairs_up(shapes, at, pair.second, pair.first)
}

// Whether that block has `a`, and it meets `b` in one of the cell's blocks so far or as a senior.
spec fn Grid.pairs_up(self, shapes: Shapes, at: Int, a: PartId, b: PartId) -> Bool {
  opaque

  a != b
    and a < shapes.count
    and b < shapes.count
    and 0 <= at < @blocks.size
    and any k in 0..min(@first_cells.size, @first_starts.size - 1) {
      0 <= @first_starts[k] <= at < @first_starts[k + 1]
        and ((any own in @first_starts[k]..at + 1 {
          are_met(@blocks[at], @blocks[own], own == at, a, b)
        }) or meets_senior(@blocks[at], a, entry_for(shapes, @finest, b, @first_cells[k])))
    }
}

spec fn meets_senior(block: Block, a: PartId, senior: Entry) -> Bool {
  senior.is_senior(senior.cell, senior.level) and every other: Block {
    every lane in 0..lane_count {
      if senior.is_at(other, lane) { are_met(block, other, false, a, senior.part) }
    }
  }
}

// Whether sifting one block against another pairs `a` with `b`.
spec fn are_met(block: Block, other: Block, is_same: Bool, a: PartId, b: PartId) -> Bool {
  any lane in 0..lane_count {
    any other_lane in 0..lane_count {
      block.parts[lane] == a
        and other.parts[other_lane] == b
        and block.meets(lane, other, other_lane)
        and (other_lane < lane or not is_same)
    }
  }
}

spec fn is_exempt(joins: Joins, a: PartId, b: PartId) -> Bool {
  a == b or b == PartId.max_value() or joins.holds(Pair.of_parts(a, b))
}

spec fn is_listed(pairs: [Pair], joins: Joins, a: PartId, b: PartId) -> Bool {
  is_exempt(joins, a, b) or pairs.has(Pair.of_parts(a, b))
}

spec fn are_listed(pairs: [Pair], joins: Joins, block: Block, other: Block, is_same: Bool) -> Bool {
  every a: PartId {
    every b: PartId {
      if are_met(block, other, is_same, a, b) { is_listed(pairs, joins, a, b) }
    }
  }
}

// Whether `met` has each of the other block's lanes that this one has to be compared with.
spec fn has_meetings(
  met: u16,
  joins: Joins,
  block: Block,
  lane: Lane,
  other: Block,
  is_same: Bool,
) -> Bool {
  every other_lane in 0..lane_count {
    if block.meets(lane, other, other_lane) and (other_lane < lane or not is_same) {
      has_lane(met, other_lane) or is_exempt(joins, block.parts[lane], other.parts[other_lane])
    }
  }
}

// Whether a part is paired with those in the block's lanes `met`, but for the lanes that are
// `left`.
spec fn has_pairs(pairs: [Pair], part: PartId, block: Block, met: u16, left: u16) -> Bool {
  every lane in 0..lane_count {
    if has_lane(met, lane) and not has_lane(left, lane) {
      part != block.parts[lane] and pairs.has(Pair.of_parts(part, block.parts[lane]))
    }
  }
}

proof fn block_is_done(
  grid: Grid,
  model: Model,
  sweep: Sweep,
  at: Size,
  pairs: [Pair],
  a: PartId,
  b: PartId,
) {
  require grid.is_fresh(model.shapes), sweep.is_for(grid, model.shapes)
  require grid.first_starts[sweep.cell_number] <= at < grid.first_starts[sweep.cell_number + 1]
  require every own in grid.first_starts[sweep.cell_number]..at + 1 {
    are_listed(pairs, model.joins, grid.blocks[at], grid.blocks[own], own == at)
  }

  require every k in 0..sweep.seniors.size {
    are_listed(pairs, model.joins, grid.blocks[at], sweep.seniors[k], false)
  }

  claim if grid.pairs_up(model.shapes, at, a, b) { is_listed(pairs, model.joins, a, b) }
}

// Any two parts whose reaches meet are due at some block.
pub proof fn no_pair_is_missed(grid: Grid, shapes: Shapes, pair: Pair) {
  require grid.is_fresh(shapes), pair.second < shapes.count
  require cells.do_meet(
    Reach.of_shape(shapes.at(pair.first)),
    Reach.of_shape(shapes.at(pair.second)),
  )

  claim any at in 0..grid.block_count { grid.is_due(shapes, at, pair) }

  first_level = level_for(shapes.at(pair.first), grid.finest)
  second_level = level_for(shapes.at(pair.second), grid.finest)
  if first_level < second_level {
    finer_finds_coarser(grid, shapes, pair.first, pair.second)
  } else if second_level < first_level {
    finer_finds_coarser(grid, shapes, pair.second, pair.first)
  } else {
    later_finds_earlier(grid, shapes, pair.first, pair.second)
  }
}

proof fn finer_finds_coarser(grid: Grid, shapes: Shapes, a: PartId, b: PartId) {
  require grid.is_fresh(shapes), a < shapes.count, b < shapes.count
  require cells.do_meet(Reach.of_shape(shapes.at(a)), Reach.of_shape(shapes.at(b)))
  require level_for(shapes.at(a), grid.finest) < level_for(shapes.at(b), grid.finest)

  claim any at in 0..grid.block_count { grid.pairs_up(shapes, at, a, b) }

  (p, q) = (Reach.of_shape(shapes.at(a)), Reach.of_shape(shapes.at(b)))
  (fine, coarse) = (level_for(shapes.at(a), grid.finest), level_for(shapes.at(b), grid.finest))
  cell = cells.meeting_cell(p, q, fine, coarse)
  cells.meeting_cell_works(p, q, cell, coarse)
  (own, senior) = (entry_for(shapes, grid.finest, a, cell), entry_for(shapes, grid.finest, b, cell))
  entries_meet(own, senior)
  prove belongs_in(shapes.at(a), grid.finest, cell)
  prove every at in 0..grid.blocks.size {
    every lane in 0..lane_count {
      if own.is_at(grid.blocks[at], lane) { meets_senior(grid.blocks[at], a, senior) }
    }
  }

  prove every k in 0..grid.first_cells.size {
    every at in grid.first_starts[k]..grid.first_starts[k + 1] {
      if grid.first_cells[k] == cell and meets_senior(grid.blocks[at], a, senior) {
        grid.pairs_up(shapes, at, a, b)
      }
    }
  }
}

proof fn later_finds_earlier(grid: Grid, shapes: Shapes, a: PartId, b: PartId) {
  require grid.is_fresh(shapes), a != b, a < shapes.count, b < shapes.count
  require cells.do_meet(Reach.of_shape(shapes.at(a)), Reach.of_shape(shapes.at(b)))
  require level_for(shapes.at(a), grid.finest) == level_for(shapes.at(b), grid.finest)

  claim any at in 0..grid.block_count {
    grid.pairs_up(shapes, at, a, b) or grid.pairs_up(shapes, at, b, a)
  }

  (p, q) = (Reach.of_shape(shapes.at(a)), Reach.of_shape(shapes.at(b)))
  level = level_for(shapes.at(a), grid.finest)
  cell = cells.meeting_cell(p, q, level, level)
  cells.meeting_is_mutual(p, q, level)
  cells.meeting_cell_works(p, q, cell, level)
  (one, other) = (entry_for(shapes, grid.finest, a, cell), entry_for(shapes, grid.finest, b, cell))
  entries_meet(one, other)
  entries_meet(other, one)
  prove belongs_in(shapes.at(a), grid.finest, cell) and belongs_in(shapes.at(b), grid.finest, cell)
  k = grid.first_cells.find(cell) else return
  (start, end) = (grid.first_starts[k], grid.first_starts[k + 1])
  prove end <= grid.block_count
  prove is_between(grid.blocks, start, end, one) and is_between(grid.blocks, start, end, other)

  // Whichever of the two entries is later meets the other.
  prove every at in start..end {
    every own in start..end {
      every lane in 0..lane_count {
        every own_lane in 0..lane_count {
          if one.is_at(grid.blocks[at], lane) and other.is_at(grid.blocks[own], own_lane) {
            if own < at or (own == at and own_lane < lane) {
              are_met(grid.blocks[at], grid.blocks[own], own == at, a, b)
            } else {
              are_met(grid.blocks[own], grid.blocks[at], own == at, b, a)
            }
          }
        }
      }
    }
  }

  prove any at in start..end {
    any own in start..at + 1 {
      are_met(grid.blocks[at], grid.blocks[own], own == at, a, b)
        or are_met(grid.blocks[at], grid.blocks[own], own == at, b, a)
    }
  }

  met_in_own_cell(grid, shapes, k, a, b)
  met_in_own_cell(grid, shapes, k, b, a)
}

proof fn met_in_own_cell(grid: Grid, shapes: Shapes, k: Size, a: PartId, b: PartId) {
  require grid.is_fresh(shapes),
    k < grid.first_cells.size,
    a != b,
    a < shapes.count,
    b < shapes.count

  claim every at in grid.first_starts[k]..grid.first_starts[k + 1] {
    every own in grid.first_starts[k]..at + 1 {
      if are_met(grid.blocks[at], grid.blocks[own], own == at, a, b) {
        grid.pairs_up(shapes, at, a, b)
      }
    }
  }
}

proof fn entries_meet(own: Entry, seen: Entry) {
  require cells.do_meet(own.reach, seen.reach), own.level == own.cell.level, own.level <= seen.level
  require seen.cell == own.cell,
    own.cell == cells.meeting_cell(own.reach, seen.reach, own.level, seen.level)

  claim every block: Block {
    every other: Block {
      every lane in 0..lane_count {
        every other_lane in 0..lane_count {
          if own.is_at(block, lane) and seen.is_at(other, other_lane) {
            block.parts[lane] == own.part
              and other.parts[other_lane] == seen.part
              and block.meets(lane, other, other_lane)
          }
        }
      }
    }
  }

  cells.meeting_cell_works(own.reach, seen.reach, own.cell, seen.level)
}
