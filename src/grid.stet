// The hierarchical spatial hash. It proposes the pairs of parts that are worth comparing: each pair
// whose reaches meet, exactly once, and a few that nearly do.
//
// A full check only looks from each cell toward coarser levels. But a beam that has moved also has
// to find the bolts that haven't, and trying every fine cell along it would take too long. So each
// cell's ancestors are in the table too, and say which of their children are. A cell stays there
// when its parts move out.
part proofs/grid

import masks
import parallel
import ./blocks { Block, Lane, Run, each_lane, has_lane, lane_count }
import ./cell_table { CellTable }
import ./cells { Cell, Footprint, Level, Reach, level_count }
import ./filing { Filing, Occupied, belongs_in, level_for }
import ./joins { Joins }
import ./lists
import ./model { Model, Pair, PartId }
import ./shapes { Shapes }

const prefetched_together = 32

// A large part may cover most of the grid, so a search only lists this many cells at a time.
const cells_per_step = 512

pub type Grid {
  table: CellTable,
  // The first `block_count` have been given to cells.
  blocks: List<Block>,
  pub readonly block_count: Size,
  // The cells that the grid was built with, in the order of their blocks, and where those start.
  first_cells: List<Cell>,
  first_starts: List<Int>,
  // Finer levels are only used for parts that stray into a crowd.
  finest: Level,
  crowd_limit: Int,
  // A bit for each level that has had a part.
  occupied_levels: u32,
}

pub fn Grid.new(shapes: Shapes, crowd_limit: Int) -> Grid {
  require shapes.count <= PartId.max_value()
  claim result.is_fresh(shapes)

  var filing = Filing.of(shapes, crowd_limit)
  var table = replace(edit filing.table, CellTable.new())
  occupied = filing.occupied
  starts = lists.boundaries(occupied, 0, one => Int(one.count).ceil_div(lane_count))
  block_count = starts[occupied.size]

  // The other half is for cells that outgrow their blocks.
  var all_blocks = List.filled(2 * block_count, blocks.empty)
  (_, occupied_levels) = parallel.both_complete(
    () => fill_all(shapes, filing, starts, edit all_blocks),
    () => enter_all(edit table, occupied, starts),
  )

  Grid {
    table,
    blocks: all_blocks,
    block_count,
    first_cells: occupied.map(one => one.cell),
    first_starts: starts,
    finest: filing.finest,
    crowd_limit,
    occupied_levels,
  }
}

fn fill_all(shapes: Shapes, filing: Filing, starts: [Int], edit all: [Block]) {
  proved require starts.size == filing.occupied.size + 1, is_rising(starts)
  claim all.size == old all.size, are_filled(shapes, filing, starts, all, filing.occupied.size)

  parallel.parts(edit all, starts, (k, edit out) => {
    invariant all.size == old all.size, are_filled(shapes, filing, starts, all, k)

    fill(shapes, filing, k, edit out)
  })
}

// Fills the blocks of the filing's cell number k.
simd fn fill(shapes: Shapes, filing: Filing, k: Size, edit out: [Block]) {
  require k < filing.occupied.size
  claim is_filled(shapes, filing, filing.occupied[k], out)

  if filing.occupied.get(k + 2) is some(later) { prefetch_shapes(shapes, filing, later) }
  one = filing.occupied[k]
  var count: Size = 0, link = one.last_group
  while link != 0 {
    invariant every part: PartId {
      if filing.leads_to(one.last_group, part)
          and belongs_in(shapes.at(part), filing.finest, one.cell) {
        filing.leads_to(link, part)
          or is_among(out, count, entry_for(shapes, filing.finest, part, one.cell))
      }
    }

    (parts, earlier) = filing.group(link)
    spec (before, count_before) = (out, count)
    for at, part in parts {
      invariant every entry: Entry {
        if is_among(before, count_before, entry) { is_among(out, count, entry) }
      }

      invariant every done in parts[..at] {
        if belongs_in(shapes.at(done), filing.finest, one.cell) {
          is_among(out, count, entry_for(shapes, filing.finest, done, one.cell))
        }
      }

      put(edit out, count, part, Reach.of_shape(shapes.get(part)).footprint(one.cell))
      count += 1
    }

    link = earlier
  }
}

inline fn prefetch_shapes(shapes: Shapes, filing: Filing, one: Occupied) {
  var link = one.last_group
  while link != 0 {
    (parts, earlier) = filing.group(link)
    for part in parts.first_items(64) { shapes.prefetch(part) }
    link = earlier
  }
}

// Puts an entry after the first `count`.
inline fn put(edit out: [Block], count: Size, part: PartId, footprint: Footprint) {
  claim out.size == old out.size
  claim every entry: Entry {
    if is_among(old out, count, entry) or entry.matches(part, footprint) {
      is_among(out, count + 1, entry)
    }
  }

  out[count / lane_count].set(count % lane_count, part, footprint)
}

// Tells the table where each cell's blocks are, and returns a bit for each level that has a cell.
fn enter_all(edit table: CellTable, occupied: [Occupied], starts: [Int]) -> u32 {
  proved require starts.size == occupied.size + 1
  proved require every k in 0..occupied.size {
    every j in 0..k { occupied[j].cell != occupied[k].cell }
  }

  claim every k, one in occupied {
    is_entered(table, result, one.cell, starts[k], starts[k + 1])
  }

  var levels: u32 = 0
  for k, one in occupied {
    table.set_entries(one.cell, Run {
      start: u32(starts[k]),
      count: u32(starts[k + 1] - starts[k]),
    })

    link_ancestors(edit table, one.cell)
    levels = with_level(levels, one.cell.level)
  }

  levels
}

inline fn with_level(levels: u32, added: Level) -> u32 {
  claim every level in 0..level_count {
    has_level(result, level) == (level == added or has_level(levels, level))
  }

  levels | (u32(1) << added)
}

inline fn has_level(levels: u32, level: Level) -> Bool { (levels >> level) & 1 == 1 }

fn link_ancestors(edit table: CellTable, cell: Cell) {
  claim every other: Cell { table.entries_of(other) == (old table).entries_of(other) }

  var child = cell
  while child.parent() is some(parent) {
    is_linked = table.add_child(parent, child.child_bit())
    if is_linked { return }
    child = parent
  }
}

inline fn Grid.level_of(self, reach: Reach) -> Level { max(reach.level(), @finest) }

inline fn Grid.each_level_above(self, level: Level, visit: fn(Level)) {
  var levels = @occupied_levels >> (level + 1) << (level + 1)
  while levels != 0 {
    visit(levels.trailing_zeros())
    levels &= levels - 1
  }
}

inline fn Grid.blocks_of(self, run: Run) -> [Block] { @blocks[run.start..run.end()] }

// How far a pass over the blocks of a fresh grid has got.
pub type Sweep {
  cell_number: Size,
  // The parts at coarser levels that touch that cell, as if they were filed in it.
  seniors: List<Block>,
}

// `shapes` has what the grid was built from, here and below.
pub inline fn Grid.sweep_from(self, shapes: Shapes, block: Size) -> Sweep {
  proved require @is_fresh(shapes)
  claim result.is_for(self, shapes)

  var sweep = Sweep {
    cell_number: @first_starts.partition_point(start => start <= block) - 1,
    seniors: [],
  }

  @find_seniors(proof_only(shapes), @first_cells[sweep.cell_number], edit sweep.seniors)
  sweep
}

// Adds the pairs of a part in this block and one that's earlier in its cell or at a coarser level,
// so all the blocks together give each pair once. It leaves out most of the pairs that are joined.
// A sweep has to take its blocks in order.
pub inline fn Grid.add_pairs(
  self,
  model: Model,
  edit sweep: Sweep,
  at: Size,
  edit pairs: List<Pair>,
) {
  proved require @is_fresh(model.shapes), sweep.is_for(self, model.shapes)
  require @first_starts[sweep.cell_number] <= at
  claim sweep.is_for(self, model.shapes)
  claim every pair: Pair {
    if (old pairs).has(pair) or (@is_due(model.shapes, at, pair) and not model.joins.holds(pair)) {
      pairs.has(pair)
    }
  }

  while @first_starts[sweep.cell_number + 1] <= at {
    sweep.cell_number += 1
    @find_seniors(proof_only(model.shapes), @first_cells[sweep.cell_number], edit sweep.seniors)
  }

  @blocks.prefetch(at + 4)
  if @blocks.get(at + 2) is some(later) {
    for part in later.parts { model.joins.prefetch(part) }
  }

  // The seniors come after the cell's own blocks, up to this one.
  start = @first_starts[sweep.cell_number]
  for turn in start..at + 1 + sweep.seniors.size {
    invariant every pair: Pair {
      if (old pairs).has(pair) { pairs.has(pair) }
    }

    invariant every own in start..min(turn, at + 1) {
      are_listed(pairs, model.joins, @blocks[at], @blocks[own], own == at)
    }

    other = if turn <= at { @blocks[turn] } else { sweep.seniors[turn - at - 1] }
    add_meetings(model.joins, @blocks[at], other, turn == at, edit pairs)
  }

  prove every a: PartId {
    every b: PartId {
      if @pairs_up(model.shapes, at, a, b) { is_listed(pairs, model.joins, a, b) }
    }
  } by {
    proof block_is_done(self, model, sweep, at, pairs, a, b)
  }
}

inline fn add_meetings(
  joins: Joins,
  block: Block,
  other: Block,
  is_same: Bool,
  edit pairs: List<Pair>,
) {
  claim every pair: Pair {
    if (old pairs).has(pair) { pairs.has(pair) }
  }

  claim are_listed(pairs, joins, block, other, is_same)

  met = unjoined_meetings(joins, block, other, is_same)
  for lane in each_lane(nonzero(met)) {
    invariant every done in 0..lane_count {
      has_lane(_rest.left, done) or has_pairs(pairs, block.parts[done], other, met[done], 0)
    }

    spec before = pairs
    for other_lane in each_lane(met[lane]) {
      invariant every pair: Pair {
        if before.has(pair) { pairs.has(pair) }
      }

      invariant has_pairs(pairs, block.parts[lane], other, met[lane], _rest.left)

      pairs.push(Pair.of_parts(block.parts[lane], other.parts[other_lane]))
    }
  }
}

// For each of a block's lanes, returns those of the other that it has to be compared with.
inline fn unjoined_meetings(
  joins: Joins,
  block: Block,
  other: Block,
  is_same: Bool,
) -> [u16; lane_count] {
  claim every lane in 0..lane_count {
    has_meetings(result[lane], joins, block, lane, other, is_same)
  }

  var met = block.sift(other)
  if is_same {
    for lane in 0..lane_count {
      met[lane] = blocks.without(met[lane], blocks.lanes_from(lane))
    }
  }

  for lane in each_lane(nonzero(met)) {
    met[lane] = blocks.without(met[lane], other.lanes_with(joins.some_partners(block.parts[lane])))
  }

  met
}

inline fn nonzero(row: [u16; lane_count]) -> u16 {
  claim every lane in 0..lane_count { has_lane(result, lane) == (row[lane] != 0) }

  masks.bitmask_x16(lane => row[lane] != 0)
}

// Replaces `found` with the parts at coarser levels that touch the cell, as if they were filed in
// it.
inline fn Grid.find_seniors(self, shapes: ProofOnly<Shapes>, cell: Cell, edit found: List<Block>) {
  proved require @is_fresh(shapes)
  claim @has_seniors(shapes, cell, found, lane_count * found.size, level_count)

  found.clear()
  var count: Size = 0
  for level in cell.level + 1..level_count {
    invariant @has_seniors(shapes, cell, found, count, level)

    if not has_level(@occupied_levels, level) { continue }
    run = @table.entries(cell.ancestor(level))
    add_seniors(@blocks, run, cell, level, edit found, edit count)
  }
}

// Adds those of an ancestor's entries that touch the cell to the `count` that have been found.
inline fn add_seniors(
  all: [Block],
  run: Run,
  cell: Cell,
  level: Level,
  edit found: List<Block>,
  edit count: Size,
) {
  require level > cell.level
  claim every entry: Entry {
    if is_among(old found, old count, entry)
        or (entry.is_senior(cell, level)
          and is_between(all, run.start, run.end(), entry.at_home())) {
      is_among(found, count, entry)
    }
  }

  outline = cell.outline_at(level)
  for at in Int(run.start)..run.end() {
    invariant every entry: Entry {
      if is_among(old found, old count, entry)
          or (entry.is_senior(cell, level) and is_between(all, run.start, at, entry.at_home())) {
        is_among(found, count, entry)
      }
    }

    coarse = all[at]
    spec (before, count_before) = (found, count)
    for lane in each_lane(coarse.lanes_that_meet(outline)) {
      invariant every entry: Entry {
        if is_among(before, count_before, entry) { is_among(found, count, entry) }
      }

      invariant every entry: Entry {
        every done in 0..lane_count {
          if entry.is_senior(cell, level) and entry.at_home().is_at(coarse, done) {
            has_lane(_rest.left, done) or is_among(found, count, entry)
          }
        }
      }

      push(edit found, count, coarse.parts[lane], coarse.footprint(lane).within(cell, level))
      count += 1
    }
  }
}

inline fn push(edit out: List<Block>, count: Size, part: PartId, footprint: Footprint) {
  claim every entry: Entry {
    if is_among(old out, count, entry) or entry.matches(part, footprint) {
      is_among(out, count + 1, entry)
    }
  }

  if count % lane_count == 0 { out.push(blocks.empty) }

  put(edit out, count, part, footprint)
}

// A part, and a reach that it's filed by.
pub data Filed { part: PartId, reach: Reach }

// Where a part was added.
pub data Placed { part: PartId, reach: Reach, level: Level }

// Asks for the cells that these parts are usually in, and then for the last block of each.
inline fn Grid.prefetch<T: Plain>(self, group: [T], reach_of: fn(T) -> Reach) {
  for one in group {
    reach = reach_of(one)
    reach.each_cell(@level_of(reach), cell => @table.prefetch(cell))
  }

  for one in group {
    reach = reach_of(one)
    reach.each_cell(@level_of(reach), cell => {
      if @table.get(cell) is some(slot) { @blocks.prefetch(slot.entries.end() - 1) }
    })
  }
}

// Returns the level that each was added at.
pub simd fn Grid.add_all(edit self, all: [Filed]) -> List<Level> {
  var levels = lists.with_room<Level>(all.size)
  for group in all.chunks(prefetched_together) {
    @prefetch(group, one => one.reach)
    for Filed { part, reach } in group {
      level = @level_with_room(reach)
      @add(Placed { part, reach, level })
      levels.push(level)
    }
  }

  levels
}

// Each has to have been added.
pub simd fn Grid.remove_all(edit self, all: [Placed]) {
  for group in all.chunks(prefetched_together) {
    @prefetch(group, one => one.reach)
    for placed in group { @remove(placed) }
  }
}

// The model may not have been crowded when its finest level was chosen. So a small part goes below
// that if its cells have filled up since, and a search finds it on the way down.
inline fn Grid.level_with_room(self, reach: Reach) -> Level {
  var level = @level_of(reach)
  while level > reach.level() and @is_crowded(reach, level) { level -= 1 }
  level
}

inline fn Grid.is_crowded(self, reach: Reach, level: Level) -> Bool {
  var most_blocks = 0
  reach.each_cell(level, cell => { most_blocks = max(most_blocks, @table.entries(cell).count) })
  most_blocks * lane_count > @crowd_limit
}

inline fn Grid.add(edit self, placed: Placed) {
  Placed { part, reach, level } = placed
  @occupied_levels = with_level(@occupied_levels, level)
  reach.each_cell(level, cell => {
    run = @table.entries(cell)
    if run.count == 0 { link_ancestors(edit @table, cell) }
    at = match @blocks_of(run).find_last_where(block => block.used_lanes() != 0xffff) {
      some(index) => run.start + index
      none => @enlarge(cell, run)
    }

    edit block = @blocks[at]
    block.set((~block.used_lanes()).trailing_zeros(), part, reach.footprint(cell))
  })
}

// Moves a cell's blocks to where they have room for more, and returns the place of an empty one.
fn Grid.enlarge(edit self, cell: Cell, run: Run) -> Int {
  larger = Run { start: u32(@block_count), count: run.count + run.count / 4 + 1 }
  @block_count = larger.end()
  lists.make_room(edit @blocks, @block_count, blocks.empty)
  @blocks.copy_items(run.start, larger.start, run.count)
  @table.set_entries(cell, larger)
  larger.end() - 1
}

inline fn Grid.remove(edit self, placed: Placed) {
  Placed { part, reach, level } = placed
  reach.each_cell(level, cell => {
    (run, footprint) = (@table.entries(cell), reach.footprint(cell))
    for at in reverse Int(run.start)..run.end() {
      if @blocks[at].find(part, footprint) is some(lane) {
        @blocks[at].clear(lane)
        return
      }
    }

    panic("a part is in each cell that it was added to")
  })
}

// One of a search's reaches, and a cell that it touches.
data Visit { index: Int, cell: Cell, goes_down: Bool }

// Visits each of these parts with each of its neighbors at every level, which may include itself.
// The searches go in step, so that their waits for memory overlap.
pub inline fn Grid.each_neighbor(self, group: [Filed], visit: fn(PartId, PartId)) {
  var queue = @first_visits(group)
  while not queue.is_empty() {
    runs = @find_runs(group, edit queue)
    for at, (one, run) in runs {
      if runs.get(at + 6) is some((_, later)) {
        for block in 0..min(later.count, 4) { @blocks.prefetch(later.start + block) }
      }

      Filed { part, reach } = group[one.index]
      footprint = reach.footprint(one.cell)
      for block in @blocks_of(run) {
        for lane in each_lane(block.lanes_that_meet(footprint)) { visit(part, block.parts[lane]) }
      }
    }
  }
}

// Returns the cells that the reaches touch, at their own levels and the coarser ones.
simd fn Grid.first_visits(self, group: [Filed]) -> List<Visit> {
  var queue = lists.with_room<Visit>(8 * group.size)
  for index, Filed { reach, .. } in group {
    own_level = @level_of(reach)
    reach.each_cell(own_level, cell => @enqueue(edit queue, Visit { index, cell, goes_down: true }))
    @each_level_above(own_level, level => reach.each_cell(level, cell => {
      @enqueue(edit queue, Visit { index, cell, goes_down: false })
    }))
  }

  queue
}

// Replaces the queue's last cells with their children, and returns those that have blocks. Taking
// the last ones first keeps the queue short.
simd fn Grid.find_runs(self, group: [Filed], edit queue: List<Visit>) -> List<(Visit, Run)> {
  claim result.size <= cells_per_step

  step = queue.split_off(max(queue.size - cells_per_step, 0))
  var found = lists.with_room<(Visit, Run)>(step.size)
  for one in step {
    slot = @table.get(one.cell) else continue
    if slot.entries.count > 0 { found.push((one, slot.entries)) }
    if one.goes_down and slot.children != 0 {
      group[one.index].reach.each_child(one.cell, child => {
        if slot.children & child.child_bit() != 0 {
          @enqueue(edit queue, Visit { ..one, cell: child })
        }
      })
    }
  }

  found
}

inline fn Grid.enqueue(self, edit queue: List<Visit>, visit: Visit) {
  @table.prefetch(visit.cell)
  queue.push(visit)
}
