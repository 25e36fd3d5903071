// Which parts are near enough to each other that a small move could make them clash, or clear them.
//
// A part is filed with a margin around it. While it stays within that, it can only clash with the
// few parts on its watch list, so a move of a few millimeters needs no search.
import parallel
import ./geometry { Shape }
import ./cells
import ./lists
import ./model { Pair, PartId }

// These keep the lists' memory in step with the model's size, however crowded it is. A part that
// goes over a limit loses its list, and is searched for whenever it moves.
pub data Limits { per_part: u16 where it < u16.max_value(), average: Size, per_job: Size }

pub const usual_limits = Limits { per_part: 1000, average: 8, per_job: 16_384 }

// What one core's job found.
pub type Sightings {
  pairs: List<Pair>,
  crowded: Set<PartId>,
  limit: Size,
  // No pair has a part outside these.
  lowest: PartId,
  highest: PartId,
}

pub fn Sightings.new(limits: Limits) -> Sightings {
  Sightings {
    pairs: [],
    crowded: Set(),
    limit: limits.per_job,
    lowest: PartId.max_value(),
    highest: 0,
  }
}

pub inline fn Sightings.add(edit self, pair: Pair) {
  (@lowest, @highest) = (min(@lowest, pair.first), max(@highest, pair.second))
  if @pairs.size < @limit { @pairs.push(pair) } else { @crowded.extend([pair.first, pair.second]) }
}

// Returns whether two parts could clash while both stay within their margins.
pub inline fn are_near(a: Shape, b: Shape) -> Bool {
  geometry.widest_gap(a.bounds, b.bounds)
    < max(a.clearance, b.clearance) + cells.margin(a) + cells.margin(b)
}

// The parts are split among this many regions at most, whose lists are made on different cores.
const max_regions = 8

// A part's list is `count` entries from `start`.
data Watcher { start: u32, count: u16 }

// It's in place of the count, for a part that has lost its list.
const unlisted = u16.max_value()

// The lists of the parts from `first` on.
type Region {
  first: Int,
  watchers: List<Watcher>,
  // The first `packed_size` are the lists from the full check, with no room between them. A list
  // that grows moves to the end, where its room is its count rounded up to a power of two.
  entries: List<PartId>,
  packed_size: Size,
  max_size: Size,
}

fn Region.new(first: Int, part_count: Size, limits: Limits, found: [Sightings]) -> Region {
  var watchers = List.filled(part_count, Watcher { start: 0, count: 0 })
  drop_crowded(found, first, edit watchers)
  each_side(found, first, edit watchers, (edit watcher, _) => {
    watcher.count = if watcher.count < limits.per_part { watcher.count + 1 } else { unlisted }
  })

  // Each list is filled from its end.
  max_size = min(limits.average * part_count, u32.max_value())
  var size = 0
  for edit watcher in watchers {
    if size + watcher.count > max_size { watcher.count = unlisted }
    if watcher.count != unlisted { size += watcher.count }
    watcher.start = u32(size)
  }

  var entries = lists.with_room<PartId>(size + size / 2)
  entries.grow_to(size, 0)
  each_side(found, first, edit watchers, (edit watcher, other) => if watcher.count != unlisted {
    watcher.start -= 1
    entries[watcher.start] = other
  })

  Region { first, watchers, entries, packed_size: size, max_size }
}

fn drop_crowded(found: [Sightings], first: Int, edit watchers: [Watcher]) {
  for sightings in found {
    for part in sightings.crowded {
      if edit watchers.get(part - first) is some(watcher) { watcher.count = unlisted }
    }
  }
}

// Visits each of these watchers that's for a part in a pair, with the pair's other part.
inline fn each_side(
  found: [Sightings],
  first: Int,
  edit watchers: [Watcher],
  visit: fn(edit Watcher, PartId),
) {
  for sightings in found {
    if sightings.highest < first or sightings.lowest >= first + watchers.size { continue }
    for at, pair in sightings.pairs {
      if sightings.pairs.get(at + 16) is some(later) {
        watchers.prefetch(later.first - first)
        watchers.prefetch(later.second - first)
      }

      if edit watchers.get(pair.first - first) is some(watcher) { visit(edit watcher, pair.second) }
      if edit watchers.get(pair.second - first) is some(watcher) { visit(edit watcher, pair.first) }
    }
  }
}

fn Region.add(edit self, limits: Limits, found: [Sightings]) {
  drop_crowded(found, @first, edit @watchers)
  each_side(found, @first, edit @watchers, (edit watcher, other) => {
    is_full = watcher.start < @packed_size or watcher.count == 0 or watcher.count.is_power_of_two()
    room = if is_full { 1 << watcher.count.bit_width() } else { 0 }
    if watcher.count >= limits.per_part or @entries.size + room > @max_size {
      watcher.count = unlisted
      return
    }

    if is_full {
      start = @entries.size
      @entries.grow_by(room, 0)
      @entries.copy_items(watcher.start, start, watcher.count)
      watcher.start = u32(start)
    }

    @entries[Int(watcher.start) + watcher.count] = other
    watcher.count += 1
  })
}

pub type Watch {
  regions: List<Region>,
  region_bits: Int where 0 <= it <= 32,
  pub readonly limits: Limits,
}

pub fn Watch.new(part_count: Size, limits: Limits, found: [Sightings]) -> Watch {
  region_bits = (part_count / max_regions).bit_width()
  size = 1 << region_bits
  regions = parallel.filled_by(part_count.ceil_div(size), k => {
    Region.new(k * size, min(size, part_count - k * size), limits, found)
  })

  Watch { regions, region_bits, limits }
}

pub fn Watch.add(edit self, found: [Sightings]) {
  limits = @limits
  if not found.is_empty() {
    @regions.parallel_each((_, edit region) => region.add(limits, found))
  }
}

pub inline fn Watch.prefetch(self, part: PartId) {
  region = @regions[Int(part) >> @region_bits]
  region.watchers.prefetch(part - region.first)
}

// Returns none if the part has lost its list.
pub inline fn Watch.list_of(self, part: PartId) -> [PartId]? {
  region = @regions[Int(part) >> @region_bits]
  Watcher { start, count } = region.watchers[part - region.first]
  if count == unlisted { none } else { region.entries[start..Int(start) + count] }
}
