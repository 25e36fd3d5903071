// Clashes, the ways in which they change, and the order that they're listed in.
part proofs/clashes

import parallel
import ./geometry { Severity }
import ./lists
import ./model { Pair }

pub data Clash { pair: Pair, severity: Severity }

// How a list of clashes changes. Only a list of the open ones has any reopened or accepted.
pub type Change =
  | appeared(Clash)
  | altered(Clash, was: Severity)
  | reopened(Clash, was: Severity)
  | accepted(Clash, was: Severity)
  | cleared(Clash)

// How a pair clashed before a round, and after it.
pub data Verdicts { pair: Pair, before: Severity?, after: Severity? }

// Returns none if there's no difference.
pub inline fn Change.between(pair: Pair, before: Severity?, after: Severity?) -> Change? {
  claim match result {
    none => before == after
    some(:appeared(clash)) => clash.pair == pair and before is none and after == clash.severity
    some(:altered(clash, was)) =>
      clash.pair == pair and before == was and after == clash.severity and before != after
    some(:cleared(clash)) => clash.pair == pair and before == clash.severity and after is none
    some(:reopened(_, _) | :accepted(_, _)) => false
  }

  match (before, after) {
    (none, none) => none
    (none, some(severity)) => :appeared(Clash { pair, severity })
    (some(severity), none) => :cleared(Clash { pair, severity })
    (some(was), some(severity)) => if was == severity {
      none
    } else {
      :altered(Clash { pair, severity }, was)
    }
  }
}

pub inline fn Change.clash(self) -> Clash {
  match self {
    :appeared(clash) | :cleared(clash) => clash
    :altered(clash, _) | :reopened(clash, _) | :accepted(clash, _) => clash
  }
}

pub inline fn Change.verdicts(self) -> Verdicts {
  Clash { pair, severity } = @clash()
  match self {
    :appeared(_) => Verdicts { pair, before: none, after: severity }
    :altered(_, was) | :reopened(_, was) | :accepted(_, was) => Verdicts {
      pair,
      before: was,
      after: severity,
    }
    :cleared(_) => Verdicts { pair, before: severity, after: none }
  }
}

// An overlap that only needs a different clearance reads just as it did, so nobody is told of it.
// The lists still take it in.
pub inline fn Change.is_silent(self) -> Bool {
  claim if result {
    @growth() == 0
      and @clash().severity is :overlap(depth, _)
      and @verdicts().before is some(:overlap(was, _))
      and depth == was
  }

  self is :altered(Clash { severity: :overlap(depth, _), .. }, :overlap(was, _)) and depth == was
}

// Returns how much longer it makes the list.
inline fn Change.growth(self) -> Int {
  match self {
    :appeared(_) | :reopened(_, _) => 1
    :altered(_, _) => 0
    :accepted(_, _) | :cleared(_) => -1
  }
}

pub type Recheck {
  pub readonly moved_count: Int,
  // The clashes that are new, different or reopened, then those that are accepted, and then those
  // that are gone. Each group is worst first.
  pub readonly changes: List<Change>,
}
  claim every later in 0..@changes.size {
    every earlier in 0..later { is_listed_before(@changes[earlier], @changes[later]) }
  }

// The changes may come in any order, and be repeated.
pub fn Recheck.new(moved_count: Int, changes: [Change]) -> Recheck {
  claim result.moved_count == moved_count

  // No change is made up, and no pair's is lost.
  claim every kept in result.changes { changes.has(kept) }
  claim every change in changes {
    any kept in result.changes { kept.clash().pair == change.clash().pair }
  }

  var places = List.filled_by(changes.size, index => Place.of(changes[index], index))
  spec unsorted = places
  parallel.sort_with(edit places, (a, b) => a.is_before(b))
  spec sorted = places
  places.dedup_by(place => place.pair)
  proof places_are_thinned(sorted)

  prove every place in places {
    0 <= place.index < changes.size and place == Place.of(changes[place.index], place.index)
  }

  prove every index in 0..changes.size {
    any place in places { place.pair == unsorted[index].pair }
  }

  Recheck { moved_count, changes: places.map(place => changes[place.index]) }
}

// Where a change goes in its round's list. These are quicker to sort than the changes.
data Place { rank: Int, pair: Int, index: Int }

inline fn Place.of(change: Change, index: Int) -> Place {
  Clash { pair, severity } = change.clash()
  group = match change {
    :appeared(_) | :altered(_, _) | :reopened(_, _) => Int.min_value() / 2
    :accepted(_, _) => Int.min_value() / 4
    :cleared(_) => 0
  }

  Place { rank: group - severity.rank(), pair: pair.order(), index }
}

inline fn Place.is_before(self, other: Place) -> Bool {
  (@rank < other.rank) | ((@rank == other.rank) & (@pair < other.pair))
}

// Returns how many more clashes there are than before, which may be negative.
pub fn Recheck.growth(self) -> Int { @changes.sum(change => change.growth()) }

// Brings the list of clashes from before the recheck up to date.
pub fn Recheck.apply_to(self, edit clashes: List<Clash>) {
  claim is_worst_first(clashes)

  // A pair that changed is listed as it is now, unless it was accepted or cleared, and the others
  // stay.
  claim every clash: Clash {
    clashes.has(clash)
      == (@sets(clash, @changes.size)
        or ((old clashes).has(clash)
          and every change in @changes { change.clash().pair != clash.pair }))
  }

  changed = Set.of(@changes.map(change => change.clash().pair))
  clashes.retain(clash => not changed.has(clash.pair))
  spec kept = clashes
  for k, change in @changes {
    invariant every clash: Clash { clashes.has(clash) == (kept.has(clash) or @sets(clash, k)) }

    if change.growth() >= 0 { clashes.push(change.clash()) }
  }

  sort_worst_first(edit clashes)
}

// Whether one of the first `count` changes puts it on the list, or alters a clash to it.
pub spec fn Recheck.sets(self, clash: Clash, count: Int) -> Bool {
  any k, change in @changes {
    k < count and group_of(change) == 0 and change.clash() == clash
  }
}

pub data Marked { clash: Clash, is_accepted: Bool }

// The open clashes are some of the others, in the same order.
pub fn mark_accepted(all: [Clash], open: [Clash]) -> List<Marked> {
  claim result.map(one => one.clash) == all
  claim every one in result { one.is_accepted or open.has(one.clash) }
  claim every clash in open { result.has(Marked { clash, is_accepted: false }) }

  var marked = lists.with_room<Marked>(all.size), open_count = 0
  for clash in all {
    is_open = open.get(open_count) == clash
    if is_open { open_count += 1 }
    marked.push(Marked { clash, is_accepted: not is_open })
  }

  if open_count < open.size { panic("every open clash is on the list of all") }
  marked
}

// Puts the clashes that a search found in order, with one for each pair.
pub fn put_in_order(edit clashes: List<Clash>) {
  proved require every a in clashes {
    every b in clashes { a.pair != b.pair or a == b }
  }

  claim is_worst_first(clashes), is_in_order(clashes)
  claim every clash: Clash { clashes.has(clash) == (old clashes).has(clash) }

  sort_worst_first(edit clashes)
  spec sorted = clashes
  clashes.dedup()
  proof clashes_are_thinned(sorted)
}

// Ties go by the parts' order in the model, so the list doesn't depend on how it was found.
pub fn sort_worst_first(edit clashes: [Clash]) {
  claim is_permutation(clashes, old clashes), is_worst_first(clashes)
  claim clashes.sorted((a, b) => goes_before(a, b))

  parallel.sort_with(edit clashes, (a, b) => {
    (a_rank, b_rank) = (a.severity.rank(), b.severity.rank())
    (a_rank > b_rank) | ((a_rank == b_rank) & (a.pair.order() < b.pair.order()))
  })
}

pub spec fn is_worst_first(clashes: [Clash]) -> Bool {
  every later in 0..clashes.size {
    every earlier in 0..later {
      not geometry.is_worse(clashes[later].severity, clashes[earlier].severity)
    }
  }
}

pub spec fn is_in_order(clashes: [Clash]) -> Bool {
  every later in 0..clashes.size {
    every earlier in 0..later { goes_before(clashes[earlier], clashes[later]) }
  }
}

// The worse clash goes first, or else the pair that's first in the model. None goes before itself.
pub spec fn goes_before(a: Clash, b: Clash) -> Bool {
  if geometry.is_worse(a.severity, b.severity) { return true }
  if geometry.is_worse(b.severity, a.severity) { return false }
  a.pair.first < b.pair.first or (a.pair.first == b.pair.first and a.pair.second < b.pair.second)
}

pub spec fn is_listed_before(a: Change, b: Change) -> Bool {
  if group_of(a) != group_of(b) { return group_of(a) < group_of(b) }
  goes_before(a.clash(), b.clash())
}

pub spec fn group_of(change: Change) -> Int {
  if change is :cleared(_) { 2 } else if change is :accepted(_, _) { 1 } else { 0 }
}
