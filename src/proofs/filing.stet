part of filing

spec fn Listing.lists(self, cell: Cell, part: PartId) -> Bool {
  any entry in @entries { entry.1 == part and @cells.get(entry.0) == cell }
}

spec fn Listing.extends(self, earlier: Listing) -> Bool {
  every cell: Cell {
    every part: PartId {
      if earlier.lists(cell, part) { @lists(cell, part) }
    }
  }
}

// Whether the part is listed in the cells between two corners, up to the one at (x, y, z).
spec fn Listing.lists_up_to(
  self,
  part: PartId,
  first: Cell,
  last: Cell,
  x: Int,
  y: Int,
  z: Int,
) -> Bool {
  every cell: Cell {
    if cell.is_between(first, last)
        and (cell.z < z or (cell.z == z and (cell.y < y or (cell.y == y and cell.x < x)))) {
      @lists(cell, part)
    }
  }
}

spec fn Chunk.lists(self, cell: Cell, part: PartId) -> Bool {
  any k in 0..@cells.size { @cells[k] == cell and @group_has(k, part) }
}

spec fn Chunk.group_has(self, k: Int, part: PartId) -> Bool {
  0 <= k < @starts.size - 1 and has_between(@parts, @starts[k], @starts[k + 1], part)
}

spec fn has_between(parts: [PartId], start: Int, end: Int, part: PartId) -> Bool {
  any at in 0..parts.size { start <= at < end and parts[at] == part }
}

spec fn count_in(entries: [(u32, PartId)], k: Int) -> Int { entries.count(entry => entry.0 == k) }

spec fn are_counted(entries: [(u32, PartId)], counts: [u32]) -> Bool {
  (every entry in entries { entry.0 < counts.size })
    and every k in 0..counts.size { counts[k] == count_in(entries, k) }
}

spec fn end_before(ends: [u32], k: Int) -> Int {
  if 0 < k <= ends.size { ends[k - 1] } else { 0 }
}

spec fn are_ends(ends: [u32], counts: [u32]) -> Bool {
  ends.size == counts.size
    and (every k in 0..ends.size { ends[k] == end_before(ends, k) + counts[k] })
    and every k in 0..ends.size {
      every j in 0..k { ends[j] <= end_before(ends, k) }
    }
}

// Whether the entries from `at` on are in their cells' runs of `parts`, with room for the rest.
spec fn are_sorted_from(
  at: Int,
  entries: [(u32, PartId)],
  ends: [u32],
  starts: [u32],
  parts: [PartId],
) -> Bool {
  0 <= at <= entries.size
    and starts.size == ends.size
    and (every k in 0..ends.size {
      starts[k] == end_before(ends, k) + count_in(entries[..at], k) and starts[k] <= ends[k]
    })
    and every done in at..entries.size {
      k = entries[done].0
      k < ends.size and has_between(parts, starts[k], ends[k], entries[done].1)
    }
}

spec fn chain_has(chunks: [Chunk], groups: [Group], link: Int, part: PartId) -> Bool {
  decreases max(link, 0)
  claim if result { 0 < link <= groups.size }

  group = groups.get(link - 1) else return false
  (group.chunk < chunks.size and chunks[group.chunk].group_has(group.index, part))
    or (group.earlier < link and chain_has(chunks, groups, group.earlier, part))
}

spec fn Census.lists(self, chunks: [Chunk], cell: Cell, part: PartId) -> Bool {
  @occupied.get(@table.entries_of(cell).start) is some(one)
    and one.cell == cell
    and chain_has(chunks, @groups, one.last_group, part)
}

spec fn Census.has_groups_up_to(self, chunks: [Chunk], end_chunk: Int, end_index: Int) -> Bool {
  every number, chunk in chunks {
    every index, cell in chunk.cells {
      every part: PartId {
        if (number < end_chunk or (number == end_chunk and index < end_index))
            and chunk.group_has(index, part) {
          @lists(chunks, cell, part)
        }
      }
    }
  }
}
