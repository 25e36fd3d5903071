type Near = i32 where -2 <= it <= 2

test "it holds what the built-in Map would" (keys: List<(Near, Near, Near, Bool)>) {
  var table = CellTable.new(), model = Map<Cell, (Run, u64)>()
  for k, (x, y, z, is_coarse) in keys {
    cell = Cell { x, y, z, level: u8(is_coarse) }
    expect table.get(cell).map(slot => (slot.entries, slot.children)) == model.get(cell)
    edit expected = model.get_or_insert(cell, (no_entries, 0))
    if k % 2 == 0 {
      expected.0 = Run { start: u32(k), count: 1 }
      table.set_entries(cell, expected.0)
    } else {
      expect table.add_child(cell, u64(1) << (k % 64)) == (expected.1 != 0)
      expected.1 |= u64(1) << (k % 64)
    }
  }

  expect table.size == model.size
  for cell, kept in model {
    expect table.get(cell).map(slot => (slot.entries, slot.children)) == kept
  }
}

test "cells at regular steps are all kept, and stay near their home slots" {
  step = each(i32(1), 1024, 1 << 20)
  var table = CellTable.new()
  for n in i32(0)..8000 {
    cell = Cell { x: n % 20 * step, y: n / 20 % 20 * step, z: n / 400 * step, level: 2 }
    _ = table.add_child(cell, u64(n))
  }

  var steps_from_home = 0
  mask = table.slots.size - 1
  for at, slot in table.slots {
    if slot.cell == vacant { continue }
    expect table.get(slot.cell)?.children == slot.children
    steps_from_home += (at - Int(hash(slot.cell) & u64(mask))) & mask
  }

  expect table.size == 8000 and steps_from_home < 8000
}
