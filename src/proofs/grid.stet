part of grid

// Whether the grid is as it was built, with each part in every cell where it belongs.
pub spec fn Grid.is_fresh(self, shapes: Shapes) -> Bool {
  shapes.count <= PartId.max_value()
    and @first_starts.size == @first_cells.size + 1
    and is_rising(@first_starts)
    and @first_starts[@first_cells.size] == @block_count
    and @block_count <= @blocks.size
    and (every k, cell in @first_cells {
      is_entered(@table, @occupied_levels, cell, @first_starts[k], @first_starts[k + 1])
    })
    and every part: PartId {
      every cell: Cell {
        if part < shapes.count and belongs_in(shapes.at(part), @finest, cell) {
          any k in 0..@first_cells.size {
            @first_cells[k] == cell
              and is_between(
                @blocks,
                @first_starts[k],
                @first_starts[k + 1],
                entry_for(shapes, @finest, part, cell),
              )
          }
        }
      }
    }
}

spec fn is_rising(starts: [Int]) -> Bool {
  every k in 0..starts.size {
    0 <= starts[k] and every j in 0..k { starts[j] <= starts[k] }
  }
}

spec fn is_entered(table: CellTable, levels: u32, cell: Cell, start: Int, end: Int) -> Bool {
  table.entries_of(cell).start == start
    and table.entries_of(cell).end() == end
    and has_level(levels, cell.level)
}

// A part that's filed by that reach at that level, as it's seen in a cell there or below.
spec data Entry { part: PartId, reach: Reach, cell: Cell, level: Level }

spec fn entry_for(shapes: Shapes, finest: Level, part: PartId, cell: Cell) -> Entry {
  Entry {
    part,
    reach: Reach.of_shape(shapes.at(part)),
    cell,
    level: level_for(shapes.at(part), finest),
  }
}

spec fn Entry.matches(self, part: PartId, footprint: Footprint) -> Bool {
  part == @part and footprint.shows(@reach, @cell, @level)
}

spec fn Entry.is_at(self, block: Block, lane: Lane) -> Bool {
  opaque

  @matches(block.parts[lane], block.footprint(lane))
}

// Whether it's one of the first `count` entries of these blocks.
spec fn is_among(all: [Block], count: Int, entry: Entry) -> Bool {
  any at in 0..all.size {
    any lane in 0..lane_count {
      at * lane_count + lane < count and entry.is_at(all[at], lane)
    }
  }
}

// Whether it's in one of the blocks `start..end`.
spec fn is_between(all: [Block], start: Int, end: Int, entry: Entry) -> Bool {
  any at in 0..all.size {
    start <= at < end and any lane in 0..lane_count { entry.is_at(all[at], lane) }
  }
}

spec fn is_filled(shapes: Shapes, filing: Filing, one: Occupied, out: [Block]) -> Bool {
  opaque

  every part: PartId {
    if filing.leads_to(one.last_group, part)
        and belongs_in(shapes.at(part), filing.finest, one.cell) {
      is_between(out, 0, out.size, entry_for(shapes, filing.finest, part, one.cell))
    }
  }
}

// Whether the first `count` cells' blocks have been filled.
spec fn are_filled(
  shapes: Shapes,
  filing: Filing,
  starts: [Int],
  all: [Block],
  count: Int,
) -> Bool {
  count <= filing.occupied.size and count < starts.size and every k in 0..count {
    0 <= starts[k] <= starts[k + 1] <= all.size
      and is_filled(shapes, filing, filing.occupied[k], all[starts[k]..starts[k + 1]])
  }
}
