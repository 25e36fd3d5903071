// Works out, on all cores, which of a model's parts are in each cell.
import parallel
import ./blocks { Run }
import ./cell_table { CellTable }
import ./cells { Cell, Level, Reach }
import ./lists
import ./model { PartId }
import ./shapes { Shapes }

const batch_size = 1 << 15

// 4 m. Sifting a few dozen parts takes less time than looking up a cell, so the finer grids are
// only used if this one is crowded.
const usual_finest_level = 4

// A grid is crowded if a part has more than this many others in its cell, on average.
pub const usual_crowd_limit = 500

// Some parts that are next to each other in the model, grouped by cell. The parts of `cells[k]` are
// from `starts[k]` to `starts[k + 1]`.
type Batch { cells: List<Cell>, starts: List<u32>, parts: List<PartId>, lowest_level: Level }

// A batch only remembers its recent cells, and lists one again if it has forgotten it. Cells that
// are near each other get different places.
const recent_cells = 1 << 13

inline fn place_among_recent(cell: Cell) -> Int {
  (Int(cell.x) + 43 * Int(cell.y) + 1171 * Int(cell.z) + 3571 * Int(cell.level))
    & (recent_cells - 1)
}

simd fn Batch.of(shapes: Shapes, first: PartId, end: PartId, finest: Level) -> Batch {
  var found = List<Cell>(), starts = List<u32>(), recent = [u32(0); recent_cells]
  var entries = lists.with_room<(u32, PartId)>(2 * (end - first)), lowest_level = finest
  for part in first..end {
    reach = Reach.of_shape(shapes.get(part))
    suited = reach.level()
    lowest_level = min(lowest_level, suited)
    reach.each_cell(max(suited, finest), cell => {
      edit number = recent[place_among_recent(cell)]
      if found.get(number) != cell {
        number = u32(found.size)
        found.push(cell)
        starts.push(0)
      }

      starts[number] += 1
      entries.push((number, part))
    })
  }

  // A counting sort. Each count becomes its cell's end, and is moved back to its start.
  for k in 1..starts.size { starts[k] += starts[k - 1] }
  var parts = List.filled(entries.size, PartId(0))
  for (k, part) in reverse entries {
    starts[k] -= 1
    parts[starts[k]] = part
  }

  starts.push(u32(parts.size))
  Batch { cells: found, starts, parts, lowest_level }
}

// One batch's parts in a cell. `earlier` is the place of that cell's previous group plus 1, or 0.
data Group { batch: u32, index: u32, earlier: u32 }

pub data Occupied { cell: Cell, count: u32, last_group: u32 }

pub type Filing {
  pub readonly finest: Level,
  // They're in the order that the model first touches them, which keeps neighbors together.
  pub readonly occupied: List<Occupied>,
  // It has those cells, and each one's `entries.start` is its place among them.
  pub table: CellTable,
  batches: List<Batch>,
  groups: List<Group>,
}

pub fn Filing.of(shapes: Shapes, crowd_limit: Int) -> Filing {
  var finest: Level = usual_finest_level
  loop {
    filing = Filing.from_level(shapes, finest)
    has_smaller_parts = filing.batches.any(batch => batch.lowest_level < finest)
    if not has_smaller_parts or filing.crowding() <= F64(crowd_limit) * F64(shapes.count) {
      return filing
    }

    finest -= 1
  }
}

// Returns how many pairs share a cell of the finest grid, counting each both ways.
fn Filing.crowding(self) -> F64 {
  @occupied.sum(one => if one.cell.level == @finest {
    F64(one.count) * F64(one.count - 1)
  } else {
    0.0
  })
}

fn Filing.from_level(shapes: Shapes, finest: Level) -> Filing {
  batches = parallel.filled_by(shapes.count.ceil_div(batch_size), k => {
    Batch.of(
      shapes,
      PartId(k * batch_size),
      PartId(min((k + 1) * batch_size, shapes.count)),
      finest,
    )
  })

  // If the model is in no order, its batches all list the same cells.
  group_count = batches.sum(batch => batch.cells.size)
  var table = CellTable.new(min(group_count, shapes.count / 12))
  var occupied = lists.with_room<Occupied>(group_count)
  var groups = lists.with_room<Group>(group_count)
  for number, batch in batches {
    for index, cell in batch.cells {
      if batch.cells.get(index + 8) is some(later) { table.prefetch(later) }
      var place = table.entries(cell)
      if place.count == 0 {
        place = Run { start: u32(occupied.size), count: 1 }
        table.set_entries(cell, place)
        occupied.push(Occupied { cell, count: 0, last_group: 0 })
      }

      edit one = occupied[place.start]
      groups.push(Group { batch: u32(number), index: u32(index), earlier: one.last_group })
      one.count += batch.starts[index + 1] - batch.starts[index]
      one.last_group = u32(groups.size)
    }
  }

  Filing { finest, occupied, table, batches, groups }
}

// Visits the cell's parts, some at a time.
pub inline fn Filing.each_group(self, occupied: Occupied, visit: fn([PartId])) {
  var next = occupied.last_group
  while next != 0 {
    group = @groups[next - 1]
    batch = @batches[group.batch]
    visit(batch.parts[batch.starts[group.index]..batch.starts[group.index + 1]])
    next = group.earlier
  }
}
