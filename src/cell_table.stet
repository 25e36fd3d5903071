// The one flat hash table that holds the cells of every level, with open addressing. A slot is 32
// bytes and holds its own key, so most lookups touch one cache line.
part proofs/cell_table

import ./cells { Cell }
import ./blocks { Run }

const initial_slots = 16

// No cell is this far out, at any level.
const vacant = Cell { x: i32.min_value(), y: 0, z: 0, level: 0 }

pub const no_entries = Run { start: 0, count: 0 }

pub type Slot {
  pub readonly cell: Cell,
  pub readonly entries: Run = no_entries,
  // A bit for each of the cell's 64 children that's in the table.
  pub readonly children: u64 = 0,
}

// The number of slots is a power of two, and over a quarter are vacant, so every search ends.
pub type CellTable { slots: List<Slot>, pub readonly size: Size } where slots.size > 0
  claim is_searchable(@slots)

// A cell's blocks, of which it has none unless they've been set.
pub spec fn CellTable.entries_of(self, cell: Cell) -> Run {
  opaque

  entries_in(@slots, cell)
}

// It starts with room for that many cells, and grows if need be.
pub fn CellTable.new(room: Size = 0) -> CellTable {
  claim every cell: Cell { result.entries_of(cell) == no_entries }

  slot_count = max(1 << (room + room / 3).bit_width(), initial_slots)
  CellTable { slots: List.filled(slot_count, Slot { cell: vacant }), size: 0 }
}

pub inline fn CellTable.prefetch(self, cell: Cell) { @slots.prefetch(home(@slots, cell)) }

pub inline fn CellTable.get(self, cell: Cell) -> read Slot? {
  claim (result?.entries else no_entries) == @entries_of(cell)

  at = find_slot(@slots, cell)
  if @slots[at].cell == vacant { none } else { @slots[at] }
}

pub inline fn CellTable.entries(self, cell: Cell) -> Run {
  claim result == @entries_of(cell)

  @get(cell)?.entries else no_entries
}

pub inline fn CellTable.set_entries(edit self, cell: Cell, entries: Run) {
  claim every other: Cell {
    @entries_of(other) == if other == cell { entries } else { (old self).entries_of(other) }
  }

  at = @slot_for(cell)
  @slots[at].entries = entries
}

// Returns whether the cell already had a child.
pub inline fn CellTable.add_child(edit self, cell: Cell, child_bit: u64) -> Bool {
  claim every other: Cell { @entries_of(other) == (old self).entries_of(other) }

  at = @slot_for(cell)
  had = @slots[at].children
  @slots[at].children = had | child_bit
  had != 0
}

// Returns where the cell's slot is, which starts empty if the cell is new.
inline fn CellTable.slot_for(edit self, cell: Cell) -> Size {
  require cell != vacant
  claim result < @slots.size and @slots[result].cell == cell and cell != vacant
  claim every other: Cell { @entries_of(other) == (old self).entries_of(other) }

  if 4 * (@size + 1) >= 3 * @slots.size { @slots = doubled(@slots) }
  at = find_slot(@slots, cell)
  if @slots[at].cell == vacant {
    @slots[at] = Slot { cell }
    @size += 1
  }

  at
}

fn doubled(slots: [Slot]) -> List<Slot> {
  proved require slots.size > 0, is_searchable(slots)
  claim result.size == 2 * slots.size, is_searchable(result)
  claim every cell: Cell { entries_in(result, cell) == entries_in(slots, cell) }

  var larger = List.filled(2 * slots.size, Slot { cell: vacant })
  for k, slot in slots {
    invariant every cell: Cell { entries_in(larger, cell) == entries_in(slots[..k], cell) }
    invariant every one in larger { one.cell == vacant or slots[..k].has(one) }

    if slot.cell == vacant { continue }
    at = find_slot(larger, slot.cell)
    spec before = larger
    larger[at] = slot
    proof cell_is_added(before, larger, at)
  }

  larger
}

// Returns the slot that holds the cell, or else the vacant one where it belongs.
inline fn find_slot(slots: [Slot], cell: Cell) -> Size {
  require slots.size > 0
  claim result < slots.size and leads_to(slots, cell, result)
  claim slots[result].cell == cell or slots[result].cell == vacant
  claim if is_searchable(slots) {
    entries_in(slots, cell)
      == if slots[result].cell == vacant { no_entries } else { slots[result].entries }
  }

  var at = home(slots, cell)
  while slots[at].cell != cell and slots[at].cell != vacant {
    // Each slot that it has passed holds some other cell.
    invariant 0 <= at < slots.size and leads_to(slots, cell, at)

    at = if at + 1 == slots.size { 0 } else { at + 1 }
  }

  at
}

inline fn home(slots: [Slot], cell: Cell) -> Int {
  claim result == start_of(slots.size, cell)

  Int(hash(cell) & u64(slots.size - 1))
}

// Buildings repeat at regular steps, so every bit of a cell has to affect the low bits here.
inline fn hash(cell: Cell) -> u64 {
  across = u64(u32.wrap(cell.x)) | (u64(u32.wrap(cell.y)) << 32)
  up = u64(u32.wrap(cell.z)) | (u64(cell.level) << 32)
  mix(mix(across) ^ up)
}

// The factor is 2^64 over the golden ratio.
inline fn mix(word: u64) -> u64 {
  factor = u64(0x9e37_79b9_7f4a_7c15)
  (word *% factor) ^ word.mul_high(factor)
}
