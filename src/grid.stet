// The hierarchical spatial hash. It proposes the pairs of parts that are worth comparing: each pair
// whose reaches meet, exactly once, and a few that nearly do.
import ./cell_table { CellTable }
import ./cells { Cell, Footprint, Level, Reach, level_count }
import ./model { PartId }
import ./pool { Pool, Run }

// The footprint lets a search pass over most parts without fetching their shapes.
data Entry { footprint: Footprint, part: PartId }

pub type Grid { table: CellTable, entries: Pool<Entry>, parts_at_level: [Int; level_count] }

pub fn Grid.new() -> Grid {
  Grid { table: CellTable.new(), entries: Pool.new(), parts_at_level: [0; level_count] }
}

pub fn Grid.add(edit self, part: PartId, reach: Reach) {
  level = reach.level()
  @parts_at_level[level] += 1
  reach.each_cell(level, cell => {
    edit slot = @table.get_or_insert(cell)
    @entries.push(edit slot.entries, Entry { footprint: reach.footprint(cell), part })
  })
}

// Visits the part's neighbors at coarser levels, and those at its own that come before it in the
// model. So calling this for every part visits each pair from just one side.
pub inline fn Grid.each_senior_neighbor(self, part: PartId, reach: Reach, visit: fn(PartId)) {
  own_level = reach.level()
  @each_at_level(reach, own_level, other => if other < part { visit(other) })
  for level in own_level + 1..level_count {
    if @parts_at_level[level] > 0 { @each_at_level(reach, level, visit) }
  }
}

inline fn Grid.each_at_level(self, reach: Reach, level: Level, visit: fn(PartId)) {
  reach.each_cell(level, cell => {
    if @table.get(cell) is some(slot) { @each_in_cell(reach, cell, slot.entries, visit) }
  })
}

inline fn Grid.each_in_cell(self, reach: Reach, cell: Cell, run: Run, visit: fn(PartId)) {
  footprint = reach.footprint(cell)
  for entry in @entries.items_of(run) {
    if cells.meet_here(footprint, entry.footprint) { visit(entry.part) }
  }
}
