// Works out, on all cores, which of a model's parts are in each cell.
part proofs/filing

import parallel
import ./blocks { Run }
import ./cell_table { CellTable }
import ./cells { Cell, Level, Reach, touches }
import ./geometry { Shape }
import ./lists
import ./model { PartId }
import ./shapes { Shapes }

const chunk_size = 1 << 15

// 4 m. Sifting a few dozen parts takes less time than looking up a cell, so the finer grids are
// only used if this one is crowded.
const usual_finest_level = 4

// A grid is crowded if a part has more than this many others in its cell, on average.
pub const usual_crowd_limit = 500

// Some parts that are next to each other in the model, grouped by cell. The parts of `cells[k]` are
// from `starts[k]` to `starts[k + 1]`.
type Chunk { cells: List<Cell>, starts: List<u32>, parts: List<PartId>, lowest_level: Level }

// Whether a part of this shape has to be filed in the cell.
pub spec fn belongs_in(shape: Shape, finest: Level, cell: Cell) -> Bool {
  cell.level == level_for(shape, finest) and touches(Reach.of_shape(shape), cell)
}

pub spec fn level_for(shape: Shape, finest: Level) -> Level {
  max(Reach.of_shape(shape).level(), finest)
}

// A chunk only remembers its recent cells, and lists one again if it has forgotten it. Cells that
// are near each other get different places.
const recent_cells = 1 << 13

inline fn place_among_recent(cell: Cell) -> Int {
  (Int(cell.x) + 43 * Int(cell.y) + 1171 * Int(cell.z) + 3571 * Int(cell.level))
    & (recent_cells - 1)
}

// A chunk's cells so far, how many parts each has, and each of those parts with its cell's number.
type Listing { cells: List<Cell>, counts: List<u32>, entries: List<(u32, PartId)> }
  claim @counts.size == @cells.size, are_counted(@entries, @counts)

simd fn Chunk.of(shapes: Shapes, first: PartId, end: PartId, finest: Level) -> Chunk {
  claim every part in first..end {
    every cell: Cell {
      if belongs_in(shapes.at(part), finest, cell) { result.lists(cell, part) }
    }
  }

  var listing = Listing { cells: [], counts: [], entries: lists.with_room(2 * (end - first)) }
  var recent = [u32(0); recent_cells], lowest_level = finest
  for part in first..end {
    invariant every done in first..part {
      every cell: Cell {
        if belongs_in(shapes.at(done), finest, cell) { listing.lists(cell, done) }
      }
    }

    reach = Reach.of_shape(shapes.get(part))
    suited = reach.level()
    lowest_level = min(lowest_level, suited)
    listing.add_part(edit recent, part, reach, max(suited, finest))
  }

  Chunk.sorted(listing, lowest_level)
}

inline fn Listing.add_part(
  edit self,
  edit recent: [u32; recent_cells],
  part: PartId,
  reach: Reach,
  level: Level,
) {
  claim @extends(old self)
  claim every cell: Cell {
    if cell.level == level and touches(reach, cell) { @lists(cell, part) }
  }

  (first, last) = reach.corner_cells(level)
  for z in Int(first.z)..Int(last.z) + 1 {
    for y in Int(first.y)..Int(last.y) + 1 {
      invariant @extends(old self), @lists_up_to(part, first, last, first.x, y, z)

      for x in Int(first.x)..Int(last.x) + 1 {
        invariant @extends(old self), @lists_up_to(part, first, last, x, y, z)

        cell = Cell { x: i32(x), y: i32(y), z: i32(z), level: u8(level) }
        @add(edit recent[place_among_recent(cell)], cell, part)
      }
    }
  }
}

// `number` may be the cell's, and is afterward.
inline fn Listing.add(edit self, edit number: u32, cell: Cell, part: PartId) {
  claim @extends(old self), @lists(cell, part)

  if @cells.get(number) != cell {
    number = u32(@cells.size)
    @cells.push(cell)
    @counts.push(0)
  }

  @counts[number] += 1
  @entries.push((number, part))
}

// A counting sort. Each count becomes its cell's end, and is moved back to its start.
inline fn Chunk.sorted(take listing: Listing, lowest_level: Level) -> Chunk {
  claim every cell: Cell {
    every part: PartId {
      if (old listing).lists(cell, part) { result.lists(cell, part) }
    }
  }

  Listing { cells: found, counts, entries } = take listing
  var starts = lists.with_room<u32>(counts.size + 1), total: u32 = 0
  for k, count in counts {
    invariant are_ends(starts, counts[..k]), total == end_before(starts, k)

    total += count
    starts.push(total)
  }

  spec ends = starts
  var parts = List.filled(total, PartId(0))
  for at, (k, part) in reverse entries {
    invariant parts.size == total, are_sorted_from(at, entries, ends, starts, parts)

    starts[k] -= 1
    parts[starts[k]] = part
  }

  starts.push(total)
  Chunk { cells: found, starts, parts, lowest_level }
}

// One chunk's parts in a cell. `earlier` is the place of that cell's previous group plus 1, or 0.
data Group { chunk: u32, index: u32, earlier: u32 }

pub data Occupied { cell: Cell, count: u32, last_group: u32 }

pub type Filing {
  pub readonly finest: Level,
  // They're in the order that the model first touches them, which keeps neighbors together.
  pub readonly occupied: List<Occupied>,
  // It has those cells, and each one's `entries.start` is its place among them.
  pub table: CellTable,
  chunks: List<Chunk>,
  groups: List<Group>,
}

// Whether no cell is listed twice, and each has all the parts that belong in it.
pub spec fn Filing.is_complete(self, shapes: Shapes) -> Bool {
  (every k in 0..@occupied.size {
    every j in 0..k { @occupied[j].cell != @occupied[k].cell }
  })
    and every part: PartId {
      every cell: Cell {
        if part < shapes.count and belongs_in(shapes.at(part), @finest, cell) {
          any one in @occupied { one.cell == cell and @leads_to(one.last_group, part) }
        }
      }
    }
}

// Whether the part is in that group, or in one of its cell's earlier ones.
pub spec fn Filing.leads_to(self, link: u32, part: PartId) -> Bool {
  claim if result { link != 0 }

  chain_has(@chunks, @groups, link, part)
}

pub fn Filing.of(shapes: Shapes, crowd_limit: Int) -> Filing {
  claim result.is_complete(shapes)

  var finest: Level = usual_finest_level
  loop {
    filing = Filing.from_level(shapes, finest)
    has_smaller_parts = filing.chunks.any(chunk => chunk.lowest_level < finest)
    if not has_smaller_parts or filing.crowding() <= F64(crowd_limit) * F64(shapes.count) {
      return filing
    }

    finest -= 1
  }
}

// Returns how many pairs share a cell of the finest grid, counting each both ways.
fn Filing.crowding(self) -> F64 {
  @occupied.sum(one => if one.cell.level == @finest {
    F64(one.count) * F64(one.count - 1)
  } else {
    0.0
  })
}

fn Filing.from_level(shapes: Shapes, finest: Level) -> Filing {
  claim result.is_complete(shapes)

  chunks = parallel.filled_by(shapes.count.ceil_div(chunk_size), k => {
    Chunk.of(
      shapes,
      PartId(k * chunk_size),
      PartId(min((k + 1) * chunk_size, shapes.count)),
      finest,
    )
  })

  // If the model is in no order, its chunks all list the same cells.
  group_count = chunks.sum(chunk => chunk.cells.size)
  var census = Census {
    table: CellTable.new(min(group_count, shapes.count / 12)),
    occupied: lists.with_room(group_count),
    groups: lists.with_room(group_count),
  }

  for number, chunk in chunks {
    invariant census.has_groups_up_to(chunks, number, 0)

    for index in 0..chunk.cells.size {
      invariant census.has_groups_up_to(chunks, number, index)

      if chunk.cells.get(index + 8) is some(later) { census.table.prefetch(later) }
      census.add_group(chunks, u32(number), u32(index))
    }
  }

  prove every part: PartId {
    every cell: Cell {
      if part < shapes.count and belongs_in(shapes.at(part), finest, cell) {
        chunks[part / chunk_size].lists(cell, part) and census.lists(chunks, cell, part)
      }
    }
  }

  Census { table, occupied, groups } = take census
  Filing { finest, occupied, table, chunks, groups }
}

// The cells that the chunks so far have listed.
type Census { table: CellTable, occupied: List<Occupied>, groups: List<Group> }
  claim every k, one in @occupied {
    @table.entries_of(one.cell).start == k and @table.entries_of(one.cell).count != 0
  }
  claim every cell: Cell {
    @table.entries_of(cell).count == 0 or @occupied.get(@table.entries_of(cell).start)?.cell == cell
  }

inline fn Census.add_group(edit self, chunks: [Chunk], number: u32, index: u32) {
  claim number < chunks.size and index < chunks[number].cells.size
  claim every cell: Cell {
    every part: PartId {
      if (old self).lists(chunks, cell, part)
          or (cell == chunks[number].cells[index] and chunks[number].group_has(index, part)) {
        @lists(chunks, cell, part)
      }
    }
  }

  chunk = chunks[number]
  cell = chunk.cells[index]
  var place = @table.entries(cell)
  if place.count == 0 {
    place = Run { start: u32(@occupied.size), count: 1 }
    @table.set_entries(cell, place)
    @occupied.push(Occupied { cell, count: 0, last_group: 0 })
  }

  edit one = @occupied[place.start]
  group = Group { chunk: number, index, earlier: one.last_group }
  @groups.push(group)
  one.count += chunk.starts[index + 1] - chunk.starts[index]
  one.last_group = u32(@groups.size)
}

// Returns one group of a cell's parts, and the link to the group before it, or 0.
pub inline fn Filing.group(self, link: u32) -> ([PartId], u32) {
  claim every part: PartId {
    if @leads_to(link, part) { result.0.has(part) or @leads_to(result.1, part) }
  }

  group = @groups[link - 1]
  chunk = @chunks[group.chunk]
  (chunk.parts[chunk.starts[group.index]..chunk.starts[group.index + 1]], group.earlier)
}
