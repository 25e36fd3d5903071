// Which parts are near enough to each other that a small move could make them clash, or clear them.
//
// A part is filed with a margin around it. While it stays within that, it can only clash with the
// few parts on its watch list, so a move of a few millimeters needs no search.
import ./geometry { Shape }
import ./cells
import ./model { Pair, PartId }

// These keep the lists' memory in step with the model's size, however crowded it is. A part that
// goes over a limit loses its list, and is searched for whenever it moves.
pub data Limits { per_part: u16 where it < u16.max_value(), average: Size, per_job: Size }

pub const usual_limits = Limits { per_part: 1000, average: 8, per_job: 16_384 }

// What one core's job found.
pub type Sightings { pairs: List<Pair>, crowded: Set<PartId>, limit: Size }

pub fn Sightings.new(limits: Limits) -> Sightings {
  Sightings { pairs: [], crowded: Set(), limit: limits.per_job }
}

pub inline fn Sightings.add(edit self, pair: Pair) {
  if @pairs.size < @limit { @pairs.push(pair) } else { @crowded.extend([pair.first, pair.second]) }
}

// Returns whether two parts could clash while both stay within their margins.
pub inline fn are_near(a: Shape, b: Shape) -> Bool {
  geometry.widest_gap(a.bounds, b.bounds)
    < max(a.clearance, b.clearance) + cells.margin(a) + cells.margin(b)
}

// A part's list is `count` entries from `start`.
data Watcher { start: u32, count: u16 }

// It's in place of the count, for a part that has lost its list.
const unlisted = u16.max_value()

pub type Watch {
  watchers: List<Watcher>,
  // The first `packed_size` are the lists from the full check, with no room between them. A list
  // that grows moves to the end, where its room is its count rounded up to a power of two.
  entries: List<PartId>,
  packed_size: Size,
  max_size: Size,
  pub readonly limits: Limits,
}

pub fn Watch.new(part_count: Size, limits: Limits, found: [Sightings]) -> Watch {
  var watchers = List.filled(part_count, Watcher { start: 0, count: 0 })
  for sightings in found {
    for part in sightings.crowded { watchers[part].count = unlisted }
    each_side(sightings.pairs, edit watchers, (edit watcher, _) => {
      watcher.count = if watcher.count < limits.per_part { watcher.count + 1 } else { unlisted }
    })
  }

  // Each list is filled from its end.
  max_size = min(limits.average * part_count, u32.max_value())
  var size = 0
  for edit watcher in watchers {
    if size + watcher.count > max_size { watcher.count = unlisted }
    if watcher.count != unlisted { size += watcher.count }
    watcher.start = u32(size)
  }

  var entries = List.filled(2 * size, PartId(0))
  entries.truncate(size)
  for sightings in found {
    each_side(
      sightings.pairs,
      edit watchers,
      (edit watcher, other) => if watcher.count != unlisted {
        watcher.start -= 1
        entries[watcher.start] = other
      },
    )
  }

  Watch { watchers, entries, packed_size: size, max_size, limits }
}

// Visits both parts of each pair, with the other.
inline fn each_side(pairs: [Pair], edit watchers: [Watcher], visit: fn(edit Watcher, PartId)) {
  for at, pair in pairs {
    if pairs.get(at + 16) is some(later) {
      watchers.prefetch(later.first)
      watchers.prefetch(later.second)
    }

    visit(edit watchers[pair.first], pair.second)
    visit(edit watchers[pair.second], pair.first)
  }
}

pub fn Watch.add(edit self, sightings: Sightings) {
  for part in sightings.crowded { @watchers[part].count = unlisted }
  each_side(sightings.pairs, edit @watchers, (edit watcher, _) => @entries.prefetch(watcher.start))
  for pair in sightings.pairs {
    @add_to_list(pair.first, pair.second)
    @add_to_list(pair.second, pair.first)
  }
}

inline fn Watch.add_to_list(edit self, owner: PartId, part: PartId) {
  edit watcher = @watchers[owner]
  if watcher.count >= @limits.per_part {
    watcher.count = unlisted
    return
  }

  if watcher.start < @packed_size or watcher.count == 0 or watcher.count.is_power_of_two() {
    (start, room) = (@entries.size, 1 << watcher.count.bit_width())
    if start + room > @max_size {
      watcher.count = unlisted
      return
    }

    @entries.grow_by(room, 0)
    @entries.copy_items(watcher.start, start, watcher.count)
    watcher.start = u32(start)
  }

  @entries[Int(watcher.start) + watcher.count] = part
  watcher.count += 1
}

pub inline fn Watch.prefetch(self, part: PartId) { @watchers.prefetch(part) }

// Returns none if the part has lost its list.
pub inline fn Watch.list_of(self, part: PartId) -> [PartId]? {
  Watcher { start, count } = @watchers[part]
  if count == unlisted { none } else { @entries[start..Int(start) + count] }
}
