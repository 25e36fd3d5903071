// Which parts are near enough to each other that a small move could make them clash, or clear them.
//
// A part is filed with a margin around it. While it stays within that, it can only clash with the
// few parts on its watch list, so a move of a few millimeters needs no search.
import ./geometry { Bounds, Extent, Shape }
import ./cells
import ./model { Pair, PartId }

// These keep the lists' memory in step with the model's size, however crowded it is. A part that
// goes over a limit loses its list, and is searched for whenever it moves.
pub data Limits { per_part: u16 where it < u16.max_value(), average: Size, per_job: Size }

pub const usual_limits = Limits { per_part: 1000, average: 8, per_job: 8192 }

// What one core's job found.
pub type Sightings { pairs: List<Pair>, crowded: Set<PartId>, limit: Size }

pub fn Sightings.new(limits: Limits) -> Sightings {
  Sightings { pairs: [], crowded: Set(), limit: limits.per_job }
}

pub inline fn Sightings.add(edit self, pair: Pair) {
  if @pairs.size < @limit { @pairs.push(pair) } else { @crowded.extend([pair.first, pair.second]) }
}

// Returns whether two parts could clash while both stay within their margins.
pub inline fn are_near(a: Shape, b: Shape) -> Bool {
  geometry.widest_gap(a.bounds, b.bounds)
    < max(a.clearance, b.clearance) + cells.margin(a) + cells.margin(b)
}

// Returns how far any side has moved outward.
pub inline fn drift(from: Bounds, to: Bounds) -> Size {
  max(max(growth(from.x, to.x), growth(from.y, to.y)), max(growth(from.z, to.z), 0))
}

inline fn growth(from: Extent, to: Extent) -> Int { max(from.low - to.low, to.high - from.high) }

// A place in `nodes` plus 1, or 0 for none.
type Link = u32

data Node { part: PartId, next: Link }

// `leeway` is 1 more than what's left of the part's margin, or 0 if it has all of it.
data Watcher { first: Link, count: u16, leeway: u16 }

// It's in place of the count, for a part that has lost its list.
const unlisted = u16.max_value()

pub type Watch { watchers: List<Watcher>, nodes: List<Node>, pub readonly limits: Limits }

pub fn Watch.new(part_count: Size, limits: Limits) -> Watch {
  Watch {
    watchers: List.filled(part_count, Watcher { first: 0, count: 0, leeway: 0 }),
    nodes: [],
    limits,
  }
}

pub inline fn Watch.prefetch(self, part: PartId) { @watchers.prefetch(part) }

pub fn Watch.add(edit self, sightings: Sightings) {
  for part in sightings.crowded { @watchers[part].count = unlisted }
  for at, pair in sightings.pairs {
    if sightings.pairs.get(at + 8) is some(later) {
      @prefetch(later.first)
      @prefetch(later.second)
    }

    @add_to_list(pair.first, pair.second)
    @add_to_list(pair.second, pair.first)
  }
}

inline fn Watch.add_to_list(edit self, owner: PartId, part: PartId) {
  is_full = @nodes.size >= min(@limits.average * @watchers.size, Link.max_value())
  edit watcher = @watchers[owner]
  if is_full or watcher.count >= @limits.per_part {
    watcher.count = unlisted
    return
  }

  @nodes.push(Node { part, next: watcher.first })
  watcher.first = Link(@nodes.size)
  watcher.count += 1
}

// Adds the parts on its list, or returns false if it has lost its list.
pub inline fn Watch.find_near(self, part: PartId, edit found: List<PartId>) -> Bool {
  watcher = @watchers[part]
  if watcher.count == unlisted { return false }
  var link = watcher.first
  while link != 0 {
    node = @nodes[link - 1]
    found.push(node.part)
    link = node.next
  }

  true
}

// Takes a move out of the part's margin. If there isn't enough left, it returns false, and the part
// has to be filed again, with a new one.
pub inline fn Watch.absorb(edit self, part: PartId, from: Shape, to: Bounds) -> Bool {
  edit watcher = @watchers[part]
  had = if watcher.leeway == 0 { cells.margin(from) } else { Int(watcher.leeway) - 1 }
  left = had - drift(from.bounds, to)
  watcher.leeway = u16(max(left + 1, 0))
  left >= 0
}
