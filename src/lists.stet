// Long lists that are filled in on all cores. Each starts as zeros, which take no memory until
// they're written, so it's given room for all that its input could hold, and then never moves.

// Lengthens the list if it has fewer than `needed` items, as when the input's size wasn't known.
pub inline fn make_room<T: Plain>(edit items: List<T>, needed: Size, zero: T) {
  if needed <= items.size { return }
  var longer = List.filled(max(needed, 2 * items.size), zero)
  longer[..items.size].copy_from(items)
  items = longer
}

pub inline fn with_room<T>(room: Size) -> List<T> {
  var items = List<T>()
  items.reserve(room)
  items
}

// Returns where each of some runs would start if they were laid end to end, and where they'd end.
pub inline fn boundaries<T: Any>(runs: [T], start: Int, size_of: fn(T) -> Int) -> List<Int> {
  claim result.size == runs.size + 1, result[0] == start
  claim every k in 0..runs.size { result[k + 1] == result[k] + size_of(runs[k]) }

  var found: List<Int> = [start]
  for index, run in runs { found.push(found[index] + size_of(run)) }
  found
}
