// The one flat hash table that holds the cells of every level, with open addressing. A slot is 32
// bytes and holds its own key, so most lookups touch one cache line.
import ./cells { Cell }
import ./blocks { Run }

const initial_slots = 16

// No cell is this far out, at any level.
const vacant = Cell { x: i32.min_value(), y: 0, z: 0, level: 0 }

pub type Slot {
  pub readonly cell: Cell,
  pub entries: Run = Run { start: 0, count: 0 },
  // A bit for each of the cell's 64 children that's in the table.
  pub children: u64 = 0,
}

// The number of slots is a power of two, and over a quarter are vacant, so every search ends.
pub type CellTable { slots: List<Slot>, pub readonly size: Size } where slots.size > 0

// It starts with room for that many cells, and grows if need be.
pub fn CellTable.new(room: Size = 0) -> CellTable {
  slot_count = max(1 << (room + room / 3).bit_width(), initial_slots)
  CellTable { slots: List.filled(slot_count, Slot { cell: vacant }), size: 0 }
}

pub inline fn CellTable.prefetch(self, cell: Cell) { @slots.prefetch(home(@slots, cell)) }

pub inline fn CellTable.get(self, cell: Cell) -> read Slot? {
  at = find_slot(@slots, cell)
  if @slots[at].cell == vacant { none } else { @slots[at] }
}

// Returns the cell's slot, which starts empty if the cell is new.
pub inline fn CellTable.get_or_insert(edit self, cell: Cell) -> edit Slot {
  require cell != vacant

  if 4 * (@size + 1) >= 3 * @slots.size { @grow() }
  at = find_slot(@slots, cell)
  if @slots[at].cell == vacant {
    @slots[at].cell = cell
    @size += 1
  }

  @slots[at]
}

fn CellTable.grow(edit self) {
  var larger = List.filled(2 * @slots.size, Slot { cell: vacant })
  for slot in @slots {
    if slot.cell != vacant { larger[find_slot(larger, slot.cell)] = slot }
  }

  @slots = larger
}

// Returns the slot that holds the cell, or else the vacant one where it belongs.
inline fn find_slot(slots: [Slot], cell: Cell) -> Int {
  require slots.size > 0

  var at = home(slots, cell)
  while slots[at].cell != cell and slots[at].cell != vacant { at = (at + 1) & (slots.size - 1) }
  at
}

inline fn home(slots: [Slot], cell: Cell) -> Int { Int(hash(cell) & u64(slots.size - 1)) }

// Buildings repeat at regular steps, so every bit of a cell has to affect the low bits here.
inline fn hash(cell: Cell) -> u64 {
  across = u64(u32.wrap(cell.x)) | (u64(u32.wrap(cell.y)) << 32)
  up = u64(u32.wrap(cell.z)) | (u64(cell.level) << 32)
  mix(mix(across) ^ up)
}

// The factor is 2^64 over the golden ratio.
inline fn mix(word: u64) -> u64 {
  factor = u64(0x9e37_79b9_7f4a_7c15)
  (word *% factor) ^ word.mul_high(factor)
}
