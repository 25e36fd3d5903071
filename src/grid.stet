// The hierarchical spatial hash. It proposes the pairs of parts that are worth comparing: each pair
// whose reaches meet, exactly once, and a few that nearly do.
//
// A full check only looks from each part toward coarser levels. But a beam that has moved also has
// to find the bolts that haven't, and trying every fine cell along it would take too long. So each
// cell's ancestors are in the table too, and say which of their children are. A cell stays there
// when its parts move out.
import ./cell_table { CellTable }
import ./cells { Cell, Footprint, Level, Reach, level_count }
import ./model { PartId }
import ./pool { Pool, Run }

// The footprint lets a search pass over most parts without fetching their shapes.
data Entry { footprint: Footprint, part: PartId }

pub type Grid { table: CellTable, entries: Pool<Entry>, parts_at_level: [Int; level_count] }

pub fn Grid.new() -> Grid {
  Grid { table: CellTable.new(), entries: Pool.new(), parts_at_level: [0; level_count] }
}

pub fn Grid.add(edit self, part: PartId, reach: Reach) {
  level = reach.level()
  @parts_at_level[level] += 1
  reach.each_cell(level, cell => {
    edit slot = @table.get_or_insert(cell)
    @entries.push(edit slot.entries, Entry { footprint: reach.footprint(cell), part })
    if slot.entries.count == 1 { @link_ancestors(cell) }
  })
}

fn Grid.link_ancestors(edit self, cell: Cell) {
  var child = cell
  while child.parent() is some(parent) {
    edit slot = @table.get_or_insert(parent)
    is_linked = slot.children != 0
    slot.children |= child.child_bit()
    if is_linked { return }
    child = parent
  }
}

// The reach has to be the one that the part was added with.
pub fn Grid.remove(edit self, part: PartId, reach: Reach) {
  level = reach.level()
  @parts_at_level[level] -= 1
  reach.each_cell(level, cell => {
    edit slot = @table.get_or_insert(cell)
    at = @entries.items_of(slot.entries).find_where(entry => entry.part == part)
      else panic("a part is in each cell that it was added to")
    @entries.swap_remove(edit slot.entries, at)
  })
}

// Visits the part's neighbors at coarser levels, and those at its own that come before it in the
// model. So calling this for every part visits each pair from just one side.
pub inline fn Grid.each_senior_neighbor(self, part: PartId, reach: Reach, visit: fn(PartId)) {
  own_level = reach.level()
  @each_at_level(reach, own_level, other => if other < part { visit(other) })
  @each_coarser(reach, own_level, visit)
}

// Visits the neighbors of a reach at every level. That includes its own part, if it's in the grid.
pub fn Grid.each_neighbor(self, reach: Reach, visit: fn(PartId)) {
  own_level = reach.level()
  reach.each_cell(own_level, cell => @each_in_and_below(reach, cell, visit))
  @each_coarser(reach, own_level, visit)
}

inline fn Grid.each_coarser(self, reach: Reach, own_level: Level, visit: fn(PartId)) {
  for level in own_level + 1..level_count {
    if @parts_at_level[level] > 0 { @each_at_level(reach, level, visit) }
  }
}

fn Grid.each_in_and_below(self, reach: Reach, cell: Cell, visit: fn(PartId)) {
  slot = @table.get(cell) else return
  @each_in_cell(reach, cell, slot.entries, visit)
  if slot.children == 0 { return }
  reach.each_child(cell, child => {
    if slot.children & child.child_bit() != 0 { @each_in_and_below(reach, child, visit) }
  })
}

inline fn Grid.each_at_level(self, reach: Reach, level: Level, visit: fn(PartId)) {
  reach.each_cell(level, cell => {
    if @table.get(cell) is some(slot) { @each_in_cell(reach, cell, slot.entries, visit) }
  })
}

inline fn Grid.each_in_cell(self, reach: Reach, cell: Cell, run: Run, visit: fn(PartId)) {
  footprint = reach.footprint(cell)
  for entry in @entries.items_of(run) {
    if cells.meet_here(footprint, entry.footprint) { visit(entry.part) }
  }
}
