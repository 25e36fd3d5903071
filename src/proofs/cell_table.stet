part of cell_table

spec fn entries_in(slots: [Slot], cell: Cell) -> Run {
  if cell != vacant and slots.find_where(slot => slot.cell == cell) is some(at) {
    slots[at].entries
  } else {
    no_entries
  }
}

// Whether a search finds each cell in the slot where it is.
spec fn is_searchable(slots: [Slot]) -> Bool {
  every at, slot in slots { slot.cell == vacant or leads_to(slots, slot.cell, at) }
}

// Whether a search for the cell gets as far as that slot.
spec fn leads_to(slots: [Slot], cell: Cell, end: Int) -> Bool {
  every at, slot in slots {
    if is_on_the_way(start_of(slots.size, cell), at, end) {
      slot.cell != cell and slot.cell != vacant
    }
  }
}

spec fn start_of(size: Int, cell: Cell) -> Int {
  opaque

  claim 0 <= result < max(size, 1)

  if 0 < size <= 1 << 56 { Int(hash(cell) & u64(size - 1)) } else { 0 }
}

spec fn is_on_the_way(start: Int, at: Int, end: Int) -> Bool {
  if start <= end { start <= at < end } else { at >= start or at < end }
}

// A cell has been put where a search for it ended.
proof fn cell_is_added(before: [Slot], after: [Slot], at: Size) {
  require is_searchable(before), at < before.size, after.size == before.size
  require every k in 0..before.size { k == at or after[k] == before[k] }
  require before[at].cell == vacant, after[at].cell != vacant, leads_to(before, after[at].cell, at)

  claim is_searchable(after)
  claim entries_in(before, after[at].cell) == no_entries
  claim every cell: Cell {
    entries_in(after, cell)
      == if cell == after[at].cell { after[at].entries } else { entries_in(before, cell) }
  }
}
