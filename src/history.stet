// What has happened to the parts of one zone: how they were before each move in a batch of
// rounds, and how much of their margins is left. The model only has how they are now, so this is
// what lets a batch's rounds be rechecked all at once.
part proofs/history

import ./batches { MoveNumber, max_rounds }
import ./cells { Level, Reach, keeps_within }
import ./geometry { Bounds, Extent, Shape }
import ./grid { Filed, Placed }
import ./model { PartId }
import ./shapes { place_in_zone, zone_of, zone_size }

// Rounds are counted from the batch's first. A part has at most one move in each, which may change
// its bounds, its clearance or both.
pub data Move { part: PartId, round: u16, earlier: Link, before: Shape }

// A place in the list of moves plus 1, or 0 for none.
type Link = MoveNumber

data Mark {
  // The part's last move, counted from the first batch so that it needn't be cleared. It may wrap.
  latest: u16,
  // 1 more than what's left of its margin, or 0 if it has all of it.
  leeway: u16,
}

pub type History {
  // There are none until one of the parts is measured.
  marks: List<Mark> = [],
  earlier_move_count: u16 = 0,
  // The parts that have been filed again, after straying beyond their margins.
  strays: Map<PartId, Placed> = Map(),
  // The rest are for this batch.
  pub readonly moves: List<Move> = [],
  // How many parts ended each round somewhere else than they began it.
  moved_counts: List<Int> = [],
  // The places that parts have strayed to, and those that strays have left.
  pub readonly arrivals: List<Filed> = [],
  pub readonly vacated: List<Placed> = [],
}
  claim are_chained(@moves), are_marked(@moves, @marks, @earlier_move_count)

// A part's shape as that round began, given the one that it has now.
pub spec fn History.before(self, round: Int, part: PartId, now: Shape) -> Shape {
  moved_from(@moves, round, part, now)
}

pub spec fn History.has_move(self, round: Int, part: PartId) -> Bool {
  any move in @moves { move.round == round and move.part == part }
}

pub fn History.new() -> History { History {} }

// Forgets the last batch's moves. The count is 0 if this one has none in the zone.
pub fn History.start_batch(edit self, round_count: Size) {
  claim @moves.is_empty(), @has_leeways_of(old self)

  if round_count > 0 { @marks.grow_to(zone_size, Mark { latest: 0, leeway: 0 }) }
  @earlier_move_count = @earlier_move_count +% Link(@moves.size)
  (@moves, @arrivals, @vacated) = ([], [], [])
  @moved_counts = List.filled(round_count, 0)
}

// Returns the moves of the rounds from `first` up to `end`.
pub fn History.moves_in(self, first: Int, end: Int) -> [Move] {
  claim every move in @moves {
    if first <= move.round < end { result.has(move) }
  }

  start = @moves.partition_point(move => move.round < first)
  @moves[start..@moves.partition_point(move => move.round < end)]
}

pub inline fn History.moved_count(self, round: Int) -> Int {
  if @moves.is_empty() { 0 } else { @moved_counts[round] }
}

pub inline fn History.prefetch(self, part: PartId) { @marks.prefetch(place_in_zone(part)) }

inline fn History.last_move(self, part: PartId) -> Link {
  claim is_last_before(@moves, @moves.size, part, result)

  if @moves.is_empty() { return 0 }
  link = @marks[place_in_zone(part)].latest -% @earlier_move_count
  if @moves.get(Int(link) - 1)?.part == part { link } else { 0 }
}

// How much farther a part that has this shape now may move before it's filed again.
pub spec fn History.leeway(self, part: PartId, shape: Shape) -> Int {
  if @marks.get(place_in_zone(part)) is some(mark) and mark.leeway > 0 { return mark.leeway - 1 }
  cells.margin(shape)
}

pub spec fn History.has_leeways_of(self, earlier: History) -> Bool {
  every part: PartId {
    every shape: Shape { @leeway(part, shape) == earlier.leeway(part, shape) }
  }
}

inline fn History.can_record(self, round: u16, part: PartId) -> Bool {
  last = @moves.last() else return true
  earlier = @last_move(part)
  zone_of(last.part) == zone_of(part)
    and last.round <= round
    and (earlier == 0 or @moves[earlier - 1].round < round)
}

// It takes the parts of one zone, a round at a time, and each at most once in a round.
pub inline fn History.record(edit self, round: u16, part: PartId, was: Shape, now: Shape) {
  require @can_record(round, part)

  // The part has its new shape from the end of this round, and the past stays as it was.
  claim every start in 0..=max_rounds {
    @before(start, part, now)
      == if start > round { now } else { (old self).before(start, part, was) }
  }

  claim every other: PartId {
    every start in 0..=max_rounds {
      every shape: Shape {
        other == part or @before(start, other, shape) == (old self).before(start, other, shape)
      }
    }
  }

  // A part has no more leeway than is left of the margin that it was last filed with.
  claim if @arrivals.size == old @arrivals.size {
    every home: Shape {
      if keeps_within(home, was, (old self).leeway(part, was)) {
        keeps_within(home, now, @leeway(part, now))
      }
    }
  } else {
    @arrivals == old @arrivals + [Filed { part, reach: Reach.of_shape(now) }]
      and keeps_within(now, now, @leeway(part, now))
  }

  claim every other: PartId {
    every shape: Shape {
      place_in_zone(other) == place_in_zone(part)
        or @leeway(other, shape) == (old self).leeway(other, shape)
    }
  }

  if now == was { return }
  earlier = @last_move(part)
  @moves.push(Move { part, round, earlier, before: was })
  @moved_counts[round] += Int(now.bounds != was.bounds)

  edit mark = @marks[place_in_zone(part)]
  mark.latest = @earlier_move_count +% Link(@moves.size)
  had = if mark.leeway == 0 { cells.margin(was) } else { Int(mark.leeway) - 1 }
  left = had - drift(was, now)
  mark.leeway = u16(max(left + 1, 0))
  if left < 0 { @arrivals.push(Filed { part, reach: Reach.of_shape(now) }) }
}

// Notes where the batch's strays have gone, given the levels that its arrivals were added at.
pub fn History.settle_strays(edit self, levels: [Level]) {
  for k, Filed { part, reach } in @arrivals {
    (placed, count) = (Placed { part, reach, level: levels[k] }, @strays.size)
    earlier = replace(edit @strays.get_or_insert(part, placed), placed)
    if @strays.size == count { @vacated.push(earlier) }
  }
}

// Returns how much of a margin it uses up to go from one shape to the other.
pub inline fn drift(from: Shape, to: Shape) -> Size {
  outward(from.bounds, to.bounds) + max(to.clearance - from.clearance, 0)
}

// Returns how far any side has moved outward.
inline fn outward(from: Bounds, to: Bounds) -> Size {
  max(max(growth(from.x, to.x), growth(from.y, to.y)), max(growth(from.z, to.z), 0))
}

inline fn growth(from: Extent, to: Extent) -> Int { max(from.low - to.low, to.high - from.high) }

// A part's shape at a round's end, and at its start if it has a move in that round.
pub data During { before: Shape?, after: Shape }

pub inline fn History.during(self, round: u16, part: PartId, now: Shape) -> During {
  claim result.after == @before(round + 1, part, now)
  claim (result.before else result.after) == @before(round, part, now)
  claim (result.before is not none) == @has_move(round, part)

  var after = now, link = @last_move(part)
  spec var end = @moves.size
  while link != 0 {
    invariant is_last_before(@moves, end, part, link)
    invariant every k in end..@moves.size { @moves[k].part != part or @moves[k].round > round }
    invariant is_first_from(@moves, end, part, now, after)

    move = @moves[link - 1]
    if move.round < round { break }
    if move.round == round { return During { before: move.before, after } }
    spec end = link - 1
    (after, link) = (move.before, move.earlier)
  }

  During { before: none, after }
}

// Two parts with room to spare can't clash until their sides have moved out and their clearances
// have grown by more than that, in all. No other proof uses this. It's a second check that `drift`
// never counts too little, which doesn't depend on how `keeps_within` defines a margin.
pub proof fn spare_room_is_safe(a: Shape, b: Shape, a_now: Shape, b_now: Shape) {
  require drift(a, a_now) + drift(b, b_now) <= geometry.spare_room(a, b)

  claim geometry.clash(a_now, b_now) is none
}

// The full check relies on this to pass over a pair. Two parts with room to spare don't clash, and
// two with as much as their margins add up to needn't be watched.
pub proof fn spare_room_is_enough(a: Shape, b: Shape) {
  claim if geometry.spare_room(a, b) >= 0 { geometry.clash(a, b) is none }
  claim if geometry.spare_room(a, b) >= cells.margin(a) + cells.margin(b) { cells.stay_clear(a, b) }
}
