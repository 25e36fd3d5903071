// Clashes, the ways in which they change, and the order that they're listed in.
import parallel
import ./geometry { Severity }
import ./model { Pair }

pub data Clash { pair: Pair, severity: Severity }

pub type Change = appeared(Clash) | altered(Clash, was: Severity) | cleared(Clash)

// Returns none if there's no difference.
pub inline fn Change.between(pair: Pair, before: Severity?, after: Severity?) -> Change? {
  match (before, after) {
    (none, none) => none
    (none, some(severity)) => :appeared(Clash { pair, severity })
    (some(severity), none) => :cleared(Clash { pair, severity })
    (some(was), some(severity)) => if was == severity {
      none
    } else {
      :altered(Clash { pair, severity }, was)
    }
  }
}

pub inline fn Change.clash(self) -> Clash {
  match self {
    :appeared(clash) | :altered(clash, _) | :cleared(clash) => clash
  }
}

pub data Recheck {
  moved_count: Int,
  // The clashes that are new or different, worst first, and then those that are gone.
  changes: List<Change>,
}

// The changes may come in any order, and be repeated.
pub fn Recheck.new(moved_count: Int, changes: [Change]) -> Recheck {
  var places = List.filled_by(changes.size, index => {
    Clash { pair, severity } = changes[index].clash()
    standing = if changes[index] is :cleared(_) { 0 } else { Int.min_value() / 2 }
    Place { rank: standing - severity.rank(), pair: pair.order(), index }
  })

  parallel.sort_with(
    edit places,
    (a, b) => (a.rank < b.rank) | ((a.rank == b.rank) & (a.pair < b.pair)),
  )
  places.dedup_by(place => place.pair)
  Recheck { moved_count, changes: places.map(place => changes[place.index]) }
}

// Where a change goes in its round's list. These are quicker to sort than the changes.
data Place { rank: Int, pair: Int, index: Int }

// Returns how many more clashes there are than before, which may be negative.
pub fn Recheck.growth(self) -> Int {
  @changes.count(change => change is :appeared(_)) - @changes.count(change => change is :cleared(_))
}

// Brings the list of all clashes from before the recheck up to date.
pub fn Recheck.apply_to(self, edit clashes: List<Clash>) {
  claim is_worst_first(clashes)

  changed = Set.of(@changes.map(change => change.clash().pair))
  clashes.retain(clash => not changed.has(clash.pair))
  for change in @changes {
    if change is not :cleared(_) { clashes.push(change.clash()) }
  }

  sort_worst_first(edit clashes)
}

// Ties go by the parts' order in the model, so the list doesn't depend on how it was found.
pub fn sort_worst_first(edit clashes: [Clash]) {
  claim is_permutation(clashes, old clashes), is_worst_first(clashes)

  parallel.sort_by_int(edit clashes, clash => clash.pair.order())
  parallel.sort_by_int(edit clashes, clash => -clash.severity.rank())
}

pub spec fn is_worst_first(clashes: [Clash]) -> Bool {
  every later in 0..clashes.size {
    every earlier in 0..later {
      not geometry.is_worse(clashes[later].severity, clashes[earlier].severity)
    }
  }
}
