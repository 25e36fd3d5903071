// The hierarchical spatial hash. It proposes the pairs of parts that are worth comparing: each pair
// whose reaches meet, exactly once, and a few that nearly do.
//
// A full check only looks from each cell toward coarser levels. But a beam that has moved also has
// to find the bolts that haven't, and trying every fine cell along it would take too long. So each
// cell's ancestors are in the table too, and say which of their children are. A cell stays there
// when its parts move out.
part proofs/grid

import masks
import parallel
import ./blocks { Block, Lane, Run, each_lane, lane_count }
import ./cell_table { CellTable }
import ./cells { Cell, Footprint, Level, Reach, level_count }
import ./filing { Filing, Occupied, belongs_in, level_for }
import ./joins { Joins }
import ./lists
import ./model { PartId }
import ./shapes { Shapes }

const prefetched_together = 32

pub type Grid {
  table: CellTable,
  // The first `block_count` have been given to cells.
  blocks: List<Block>,
  pub readonly block_count: Size,
  // The cells that the grid was built with, in the order of their blocks, and where those start.
  first_cells: List<Cell>,
  first_starts: List<Int>,
  // Finer levels are only used for parts that stray into a crowd.
  finest: Level,
  crowd_limit: Int,
  // A bit for each level that has had a part.
  occupied_levels: u32,
}

pub fn Grid.new(shapes: Shapes, crowd_limit: Int) -> Grid {
  require shapes.count <= PartId.max_value()
  claim result.is_fresh(shapes)

  var filing = Filing.of(shapes, crowd_limit)
  var table = replace(edit filing.table, CellTable.new())
  occupied = filing.occupied
  starts = lists.boundaries(occupied, 0, one => Int(one.count).ceil_div(lane_count))
  block_count = starts[occupied.size]
  prove is_rising(starts)

  // The other half is for cells that outgrow their blocks.
  var all_blocks = List.filled(2 * block_count, blocks.empty)
  (_, occupied_levels) = parallel.both_complete(
    () => fill_all(shapes, filing, starts, edit all_blocks),
    () => enter_all(edit table, occupied, starts),
  )

  Grid {
    table,
    blocks: all_blocks,
    block_count,
    first_cells: occupied.map(one => one.cell),
    first_starts: starts,
    finest: filing.finest,
    crowd_limit,
    occupied_levels,
  }
}

fn fill_all(shapes: Shapes, filing: Filing, starts: [Int], edit all: [Block]) {
  proved require starts.size == filing.occupied.size + 1, is_rising(starts)
  claim all.size == old all.size, are_filled(shapes, filing, starts, all, filing.occupied.size)

  parallel.parts(edit all, starts, (k, edit out) => {
    invariant all.size == old all.size, are_filled(shapes, filing, starts, all, k)

    fill(shapes, filing, k, edit out)
  })
}

// Fills the blocks of the filing's cell number k.
simd fn fill(shapes: Shapes, filing: Filing, k: Size, edit out: [Block]) {
  require k < filing.occupied.size
  claim is_filled(shapes, filing, filing.occupied[k], out)

  if filing.occupied.get(k + 2) is some(later) { prefetch_shapes(shapes, filing, later) }
  one = filing.occupied[k]
  var count: Size = 0, link = one.last_group
  while link != 0 {
    invariant every part: PartId {
      if filing.leads_to(one.last_group, part)
          and belongs_in(shapes.at(part), filing.finest, one.cell) {
        filing.leads_to(link, part)
          or is_among(out, count, entry_for(shapes, filing.finest, part, one.cell))
      }
    }

    (parts, earlier) = filing.group(link)
    spec (before, count_before) = (out, count)
    for at, part in parts {
      invariant every entry: Entry {
        if is_among(before, count_before, entry) { is_among(out, count, entry) }
      }

      invariant every done in parts[..at] {
        if belongs_in(shapes.at(done), filing.finest, one.cell) {
          is_among(out, count, entry_for(shapes, filing.finest, done, one.cell))
        }
      }

      put(edit out, count, part, Reach.of_shape(shapes.get(part)).footprint(one.cell))
      count += 1
    }

    link = earlier
  }
}

inline fn prefetch_shapes(shapes: Shapes, filing: Filing, one: Occupied) {
  var link = one.last_group
  while link != 0 {
    (parts, earlier) = filing.group(link)
    for part in parts.first_items(64) { shapes.prefetch(part) }
    link = earlier
  }
}

// Puts an entry after the first `count`.
inline fn put(edit out: [Block], count: Size, part: PartId, footprint: Footprint) {
  claim out.size == old out.size
  claim every entry: Entry {
    if is_among(old out, count, entry) or entry.matches(part, footprint) {
      is_among(out, count + 1, entry)
    }
  }

  out[count / lane_count].set(count % lane_count, part, footprint)
  prove every entry: Entry {
    if entry.matches(part, footprint) { entry.is_at(out[count / lane_count], count % lane_count) }
  }
}

// Tells the table where each cell's blocks are, and returns a bit for each level that has a cell.
fn enter_all(edit table: CellTable, occupied: [Occupied], starts: [Int]) -> u32 {
  proved require starts.size == occupied.size + 1
  proved require every k in 0..occupied.size {
    every j in 0..k { occupied[j].cell != occupied[k].cell }
  }

  claim every k, one in occupied {
    is_entered(table, result, one.cell, starts[k], starts[k + 1])
  }

  var levels: u32 = 0
  for k, one in occupied {
    invariant every j in 0..k {
      is_entered(table, levels, occupied[j].cell, starts[j], starts[j + 1])
    }

    table.set_entries(one.cell, Run {
      start: u32(starts[k]),
      count: u32(starts[k + 1] - starts[k]),
    })

    link_ancestors(edit table, one.cell)
    levels = with_level(levels, one.cell.level)
  }

  levels
}

inline fn with_level(levels: u32, added: Level) -> u32 {
  claim every level in 0..level_count {
    has_level(result, level) == (level == added or has_level(levels, level))
  }

  levels | (u32(1) << added)
}

inline fn has_level(levels: u32, level: Level) -> Bool { (levels >> level) & 1 == 1 }

fn link_ancestors(edit table: CellTable, cell: Cell) {
  claim every other: Cell { table.entries_of(other) == (old table).entries_of(other) }

  var child = cell
  while child.parent() is some(parent) {
    invariant every other: Cell { table.entries_of(other) == (old table).entries_of(other) }

    is_linked = table.add_child(parent, child.child_bit())
    if is_linked { return }
    child = parent
  }
}

inline fn Grid.level_of(self, reach: Reach) -> Level { max(reach.level(), @finest) }

inline fn Grid.each_level_above(self, level: Level, visit: fn(Level)) {
  var levels = @occupied_levels >> (level + 1) << (level + 1)
  while levels != 0 {
    visit(levels.trailing_zeros())
    levels &= levels - 1
  }
}

inline fn Grid.blocks_of(self, run: Run) -> [Block] { @blocks[run.start..run.end()] }

// Visits the pairs of a part in these blocks and one that's earlier in its cell or at a coarser
// level, so all the blocks together give each pair once. It leaves out most of the pairs that are
// joined. Nothing can have been added or removed.
pub inline fn Grid.each_pair(
  self,
  joins: Joins,
  first_block: Int,
  end_block: Int,
  visit: fn(PartId, PartId),
) {
  var k = @first_starts.partition_point(start => start <= first_block) - 1, seniors = List<Block>()
  while @first_starts[k] < end_block {
    (cell, cell_start) = (@first_cells[k], @first_starts[k])
    @find_seniors(cell, edit seniors)
    for at in max(cell_start, first_block)..min(@first_starts[k + 1], end_block) {
      @blocks.prefetch(at + 4)
      if at + 2 < end_block {
        for part in @blocks[at + 2].parts { joins.prefetch(part) }
      }

      // The seniors come after the cell's own blocks, up to this one.
      block = @blocks[at]
      for turn in cell_start..=at + seniors.size {
        other = if turn <= at { @blocks[turn] } else { seniors[turn - at - 1] }
        var met = block.sift(other)
        if turn == at {
          for lane in 0..lane_count { met[lane] &= earlier_lanes[lane] }
        }

        for lane in each_lane(nonzero(met)) {
          met[lane] &= ~other.lanes_with(joins.some_partners(block.parts[lane]))
        }

        for lane in each_lane(nonzero(met)) {
          for other_lane in each_lane(met[lane]) {
            visit(block.parts[lane], other.parts[other_lane])
          }
        }
      }
    }

    k += 1
  }
}

const earlier_lanes: [u16; lane_count] = [
  0, 1, 3, 7, 15, 31, 63, 127, 255, 511, 1023, 2047, 4095, 8191, 16_383, 32_767,
]

inline fn nonzero(row: [u16; lane_count]) -> u16 { masks.bitmask_x16(lane => row[lane] != 0) }

// Replaces `found` with the parts at coarser levels that touch the cell, as if they were filed in
// it.
inline fn Grid.find_seniors(self, cell: Cell, edit found: List<Block>) {
  found.clear()
  var count: Size = 0
  @each_level_above(cell.level, level => {
    slot = @table.get(cell.ancestor(level)) else return
    outline = cell.outline_at(level)
    for coarse in @blocks_of(slot.entries) {
      for lane in each_lane(coarse.lanes_that_meet(outline)) {
        if count % lane_count == 0 { found.push(blocks.empty) }
        footprint = coarse.footprint(lane).within(cell, level)
        found[count / lane_count].set(count % lane_count, coarse.parts[lane], footprint)
        count += 1
      }
    }
  })
}

// A part, and a reach that it's filed by.
pub data Filed { part: PartId, reach: Reach }

// Where a part was added.
pub data Placed { part: PartId, reach: Reach, level: Level }

// Asks for the cells that these parts are usually in, and then for the last block of each.
inline fn Grid.prefetch<T: Plain>(self, group: [T], reach_of: fn(T) -> Reach) {
  for one in group {
    reach = reach_of(one)
    reach.each_cell(@level_of(reach), cell => @table.prefetch(cell))
  }

  for one in group {
    reach = reach_of(one)
    reach.each_cell(@level_of(reach), cell => {
      if @table.get(cell) is some(slot) { @blocks.prefetch(slot.entries.end() - 1) }
    })
  }
}

// Returns the level that each was added at.
pub simd fn Grid.add_all(edit self, all: [Filed]) -> List<Level> {
  var levels = lists.with_room<Level>(all.size)
  for group in all.chunks(prefetched_together) {
    @prefetch(group, one => one.reach)
    for Filed { part, reach } in group {
      level = @level_with_room(reach)
      @add(Placed { part, reach, level })
      levels.push(level)
    }
  }

  levels
}

// Each has to have been added.
pub simd fn Grid.remove_all(edit self, all: [Placed]) {
  for group in all.chunks(prefetched_together) {
    @prefetch(group, one => one.reach)
    for placed in group { @remove(placed) }
  }
}

// The model may not have been crowded when its finest level was chosen. So a small part goes below
// that if its cells have filled up since, and a search finds it on the way down.
inline fn Grid.level_with_room(self, reach: Reach) -> Level {
  var level = @level_of(reach)
  while level > reach.level() and @is_crowded(reach, level) { level -= 1 }
  level
}

inline fn Grid.is_crowded(self, reach: Reach, level: Level) -> Bool {
  var most_blocks = 0
  reach.each_cell(level, cell => { most_blocks = max(most_blocks, @table.entries(cell).count) })
  most_blocks * lane_count > @crowd_limit
}

inline fn Grid.add(edit self, placed: Placed) {
  Placed { part, reach, level } = placed
  @occupied_levels = with_level(@occupied_levels, level)
  reach.each_cell(level, cell => {
    run = @table.entries(cell)
    if run.count == 0 { link_ancestors(edit @table, cell) }
    at = match @blocks_of(run).find_last_where(block => block.used_lanes() != 0xffff) {
      some(index) => run.start + index
      none => @enlarge(cell, run)
    }

    edit block = @blocks[at]
    block.set((~block.used_lanes()).trailing_zeros(), part, reach.footprint(cell))
  })
}

// Moves a cell's blocks to where they have room for more, and returns the place of an empty one.
fn Grid.enlarge(edit self, cell: Cell, run: Run) -> Int {
  larger = Run { start: u32(@block_count), count: run.count + run.count / 4 + 1 }
  @block_count = larger.end()
  lists.make_room(edit @blocks, @block_count, blocks.empty)
  @blocks.copy_items(run.start, larger.start, run.count)
  @table.set_entries(cell, larger)
  larger.end() - 1
}

inline fn Grid.remove(edit self, placed: Placed) {
  Placed { part, reach, level } = placed
  reach.each_cell(level, cell => {
    (run, footprint) = (@table.entries(cell), reach.footprint(cell))
    for at in reverse Int(run.start)..run.end() {
      if @blocks[at].find(part, footprint) is some(lane) {
        @blocks[at].clear(lane)
        return
      }
    }

    panic("a part is in each cell that it was added to")
  })
}

// One of a search's reaches, and a cell that it touches.
data Visit { index: Int, cell: Cell, goes_down: Bool }

// Visits each of these parts with each of its neighbors at every level, which may include itself.
// The searches go in step, so that their waits for memory overlap.
pub inline fn Grid.each_neighbor(self, group: [Filed], visit: fn(PartId, PartId)) {
  runs = @find_runs(group)
  for at, (one, run) in runs {
    if runs.get(at + 6) is some((_, later)) {
      for block in 0..min(later.count, 4) { @blocks.prefetch(later.start + block) }
    }

    Filed { part, reach } = group[one.index]
    footprint = reach.footprint(one.cell)
    for block in @blocks_of(run) {
      for lane in each_lane(block.lanes_that_meet(footprint)) { visit(part, block.parts[lane]) }
    }
  }
}

// Returns the occupied cells that the reaches touch, with their blocks.
simd fn Grid.find_runs(self, group: [Filed]) -> List<(Visit, Run)> {
  var queue = lists.with_room<Visit>(8 * group.size)
  for index, Filed { reach, .. } in group {
    own_level = @level_of(reach)
    reach.each_cell(own_level, cell => @enqueue(edit queue, Visit { index, cell, goes_down: true }))
    @each_level_above(own_level, level => reach.each_cell(level, cell => {
      @enqueue(edit queue, Visit { index, cell, goes_down: false })
    }))
  }

  var found = lists.with_room<(Visit, Run)>(queue.size), at = 0
  while at < queue.size {
    one = queue[at]
    at += 1
    slot = @table.get(one.cell) else continue
    if slot.entries.count > 0 { found.push((one, slot.entries)) }
    if one.goes_down and slot.children != 0 {
      group[one.index].reach.each_child(one.cell, child => {
        if slot.children & child.child_bit() != 0 {
          @enqueue(edit queue, Visit { ..one, cell: child })
        }
      })
    }
  }

  found
}

inline fn Grid.enqueue(self, edit queue: List<Visit>, visit: Visit) {
  @table.prefetch(visit.cell)
  queue.push(visit)
}
