// Which parts are near enough to each other that a small move could make them clash, or clear them.
//
// A part is filed with a margin around it. While it stays within that, it can only clash with the
// few parts on its watch list, so a move of a few millimeters needs no search.
import parallel
import ./lists
import ./model { Pair, PartId }

// These keep the lists' memory in step with the model's size, however crowded it is. A part that
// goes over a limit loses its list, and is searched for whenever it moves.
pub data Limits {
  per_part: u16,
  average: Size,
  per_job: Size,
  // A list keeps the parts that have since left. So if strays have filled it to this length, and it
  // needs more room again, a search is likely to be quicker.
  regrown: u16,
}

pub const usual_limits = Limits { per_part: 1000, average: 8, per_job: 16_384, regrown: 64 }

const recent_count = 4093

// What one core's job found.
pub type Sightings {
  pairs: List<Pair>,
  crowded: Set<PartId>,
  // Some of those, to save looking them up again and again.
  recently_crowded: List<PartId?>,
  limit: Size,
  // No pair has a part outside these.
  lowest: PartId,
  highest: PartId,
}
  claim every recent in @recently_crowded {
    if recent is some(part) { @crowded.has(part) }
  }
  claim every pair in @pairs { @lowest <= pair.first and pair.second <= @highest }

// Whether the pair will be watched, or else both of its parts will lose their lists.
pub spec fn Sightings.covers(self, pair: Pair) -> Bool {
  @pairs.has(pair) or (@crowded.has(pair.first) and @crowded.has(pair.second))
}

pub fn Sightings.new(limits: Limits) -> Sightings {
  Sightings {
    pairs: [],
    crowded: Set(),
    recently_crowded: [],
    limit: limits.per_job,
    lowest: PartId.max_value(),
    highest: 0,
  }
}

pub inline fn Sightings.add(edit self, pair: Pair) {
  claim @covers(pair),
    every other: Pair {
      if (old self).covers(other) { @covers(other) }
    }

  (@lowest, @highest) = (min(@lowest, pair.first), max(@highest, pair.second))
  if @pairs.size < @limit { return @pairs.push(pair) }
  @recently_crowded.grow_to(recent_count, none)
  for part in [pair.first, pair.second] {
    if replace(edit @recently_crowded[part % recent_count], part) != part { @crowded.add(part) }
  }
}

// The parts are split among this many regions at most, whose lists are made on different cores.
const max_regions = 8

// Where a part's list is among its region's entries. The first entry there is the list's length.
type Start = u32

// The entries begin with an empty list.
const empty: Start = 0

// It's for a part that has lost its list.
const unlisted = Start.max_value()

// The lists of the parts from `first` on.
type Region {
  first: Int,
  starts: List<Start>,
  // The first `packed_size` are the lists from the full check, with no room between them. A list
  // that grows moves to the end, where its room is its length rounded up to a power of two.
  entries: List<u32>,
  packed_size: Size,
  max_size: Size,
}

fn Region.new(first: Int, part_count: Size, limits: Limits, found: [Sightings]) -> Region {
  // At first these are the lists' lengths.
  var starts = List.filled(part_count, empty)
  drop_crowded(found, first, edit starts)
  each_side(found, first, edit starts, (edit length, _) => {
    length = if length < limits.per_part { length + 1 } else { unlisted }
  })

  max_size = min(limits.average * part_count, unlisted)
  var size = 1
  for edit start in starts {
    length = start
    if length == 0 { continue }
    if size + 1 + length > max_size {
      start = unlisted
    } else {
      (start, size) = (Start(size), size + 1 + length)
    }
  }

  var entries = lists.with_room<u32>(size + size / 2)
  entries.grow_to(size, 0)
  each_side(found, first, edit starts, (edit start, other) => {
    if start != unlisted { push(edit entries, start, other) }
  })

  Region { first, starts, entries, packed_size: size, max_size }
}

inline fn push(edit entries: [u32], start: Start, part: PartId) {
  entries[start] += 1
  entries[Int(start) + entries[start]] = part
}

fn drop_crowded(found: [Sightings], first: Int, edit starts: [Start]) {
  for sightings in found {
    for part in sightings.crowded {
      if edit starts.get(part - first) is some(start) { start = unlisted }
    }
  }
}

// Visits each of these starts that's for a part in a pair, with the pair's other part.
inline fn each_side(
  found: [Sightings],
  first: Int,
  edit starts: [Start],
  visit: fn(edit Start, PartId),
) {
  for sightings in found {
    if sightings.highest < first or sightings.lowest >= first + starts.size { continue }
    for at, pair in sightings.pairs {
      if sightings.pairs.get(at + 16) is some(later) {
        starts.prefetch(later.first - first)
        starts.prefetch(later.second - first)
      }

      if edit starts.get(pair.first - first) is some(start) { visit(edit start, pair.second) }
      if edit starts.get(pair.second - first) is some(start) { visit(edit start, pair.first) }
    }
  }
}

fn Region.add(edit self, limits: Limits, found: [Sightings]) {
  drop_crowded(found, @first, edit @starts)
  each_side(found, @first, edit @starts, (edit start, other) => {
    if start == unlisted { return }
    length = @entries[start]

    // A pair is seen again each time that either part strays.
    if @entries[Int(start) + 1..Int(start) + 1 + length].has(other) { return }
    is_full = start < @packed_size or length.is_power_of_two()
    room = if is_full { 1 + (1 << length.bit_width()) } else { 0 }
    is_stale = is_full and start >= @packed_size and length >= limits.regrown
    if is_stale or length >= limits.per_part or @entries.size + room > @max_size {
      start = unlisted
      return
    }

    if is_full {
      end = @entries.size
      @entries.grow_by(room, 0)
      @entries.copy_items(start, end, 1 + length)
      start = Start(end)
    }

    push(edit @entries, start, other)
  })
}

pub type Watch {
  regions: List<Region>,
  region_bits: Int where 0 <= it <= 32,
  pub readonly limits: Limits,
}

pub fn Watch.new(part_count: Size, limits: Limits, found: [Sightings]) -> Watch {
  region_bits = (part_count / max_regions).bit_width()
  size = 1 << region_bits
  regions = parallel.filled_by(part_count.ceil_div(size), k => {
    Region.new(k * size, min(size, part_count - k * size), limits, found)
  })

  Watch { regions, region_bits, limits }
}

pub fn Watch.add(edit self, found: [Sightings]) {
  limits = @limits
  if not found.is_empty() {
    @regions.parallel_each((_, edit region) => region.add(limits, found))
  }
}

inline fn Watch.region_of(self, part: PartId) -> read Region { @regions[Int(part) >> @region_bits] }

pub inline fn Watch.prefetch_start(self, part: PartId) {
  region = @region_of(part)
  region.starts.prefetch(part - region.first)
}

// Returns false if the list is empty.
pub inline fn Watch.prefetch_list(self, part: PartId) -> ignorable Bool {
  region = @region_of(part)
  start = region.starts[part - region.first]
  region.entries.prefetch(start)
  start != empty
}

// Whether the part has a list, with the other on it.
pub spec fn Watch.lists(self, part: PartId, other: PartId) -> Bool {
  opaque

  region = @regions.get(Int(part) >> @region_bits) else return false
  start = region.starts.get(part - region.first) else return false
  start != unlisted and any at in 0..region.entries.size {
    start < at <= start + (region.entries.get(start) else 0) and region.entries[at] == other
  }
}

// Returns none if the part has lost its list.
pub inline fn Watch.list_of(self, part: PartId) -> [PartId]? {
  claim every other: PartId {
    @lists(part, other) == (result is some(list) and list.has(other))
  }

  region = @region_of(part)
  start = region.starts[part - region.first]
  if start == unlisted { return none }
  region.entries[Int(start) + 1..Int(start) + 1 + region.entries[start]]
}
