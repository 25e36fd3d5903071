// Which pairs of parts are joined.
//
// Most parts are fixings, which are joined to one or two others. So each part has two places for
// partners, and a join is kept in a place of either of its parts. That needs no hashing, and
// neighbors in the model are neighbors in memory.
part proofs/joins

import parallel
import ./lists
import ./model { Pair, PartId }

// Each is a partner's id plus 1, or 0 if it's free. The first is filled first.
type Places = [u32; 2]

pub type Joins { places: List<Places>, spilled: Set<Pair>, pub readonly part_count: Size }
  claim @part_count <= @places.size
  claim every part in 0..@places.size { is_tidy(@places[part], part, @part_count) }

  // A join is only in `spilled` if both of its parts' places were full.
  claim every pair in @spilled {
    pair.second < @part_count and @places[pair.first][1] != 0 and @places[pair.second][1] != 0
  }

spec fn is_tidy(places: Places, part: Int, part_count: Int) -> Bool {
  places[0] <= part_count
    and places[1] <= part_count
    and (places[0] != 0 or places[1] == 0)
    and (part < part_count or places[0] == 0)
}

// Whether the table has a join between two parts, wherever it's kept.
pub spec fn Joins.holds(self, pair: Pair) -> Bool {
  pair.second < @part_count
    and (names(@places[pair.first], pair.second)
      or names(@places[pair.second], pair.first)
      or @spilled.has(pair))
}

pub spec fn names(places: [u32; 2], partner: Int) -> Bool {
  places[0] == partner + 1 or places[1] == partner + 1
}

// It starts with no parts but room for that many, and grows if need be.
pub fn Joins.new(room: Size) -> Joins {
  claim result.part_count == 0, every pair: Pair { not result.holds(pair) }

  Joins { places: List.filled(room, [0; 2]), spilled: Set(), part_count: 0 }
}

pub inline fn Joins.push_part(edit self) {
  claim @part_count == old @part_count + 1
  claim every pair: Pair { @holds(pair) == (old self).holds(pair) }

  if @part_count == @places.size { @places.push([0; 2]) }
  @part_count += 1
}

// Adds the parts of each piece, with the joins among them.
pub fn Joins.append(edit self, pieces: [Joins]) {
  claim @part_count == start_of(pieces, pieces.size, old @part_count)

  // Whether a pair is joined is up to the piece that has its second part.
  claim every pair: Pair {
    if pair.second < old @part_count { @holds(pair) == (old self).holds(pair) }
  }

  claim every k in 0..pieces.size {
    every pair: Pair {
      if start_of(pieces, k, old @part_count)
          <= pair.second
          < start_of(pieces, k + 1, old @part_count) {
        @holds(pair) == pieces[k].holds_from(start_of(pieces, k, old @part_count), pair)
      }
    }
  }

  starts = lists.boundaries(pieces, @part_count, piece => piece.part_count)
  prove every k in 0..=pieces.size { starts[k] == start_of(pieces, k, old @part_count) }
  prove is_laid_out(pieces, starts)
  @part_count = starts[pieces.size]
  lists.make_room(edit @places, @part_count, [0; 2])
  copy_places(edit @places, pieces, starts)
  copy_spilled(edit @spilled, pieces, starts)
  prove every pair in @spilled {
    pair.second < @part_count and @places[pair.first][1] != 0 and @places[pair.second][1] != 0
  }

  prove every k in 0..pieces.size {
    every pair: Pair {
      if starts[k] <= pair.second < starts[k + 1] {
        @holds(pair) == pieces[k].holds_from(starts[k], pair)
      }
    }
  }
}

fn copy_places(edit all: [Places], pieces: [Joins], starts: [Int]) {
  proved require is_laid_out(pieces, starts), starts[pieces.size] <= all.size
  claim are_copied(all, old all, pieces, starts, pieces.size)

  parallel.parts(edit all, starts, (k, edit places) => {
    invariant are_copied(all, old all, pieces, starts, k)

    renumber(edit places, pieces[k].places[..places.size], PartId(starts[k]))
  })
}

inline fn renumber(edit out: [Places], from: [Places], first: PartId) {
  require out.size == from.size
  claim every index in 0..out.size { is_renumbered(out[index], from[index], first) }

  for index, [a, b] in from {
    out[index] = [if a == 0 { 0 } else { a + first }, if b == 0 { 0 } else { b + first }]
  }
}

fn copy_spilled(edit spilled: Set<Pair>, pieces: [Joins], starts: [Int]) {
  proved require is_laid_out(pieces, starts)
  claim every pair: Pair {
    spilled.has(pair)
      == ((old spilled).has(pair)
        or any k in 0..pieces.size { has_from(pieces[k].spilled, starts[k], pair) })
  }

  for k, piece in pieces {
    first = PartId(starts[k])
    spec before = spilled
    for pair in piece.spilled {
      invariant every other: Pair {
        spilled.has(other)
          == (before.has(other)
            or (has_from(piece.spilled, first, other)
              and not _rest.has(shifted_back(other, first))))
      }

      spilled.add(Pair.of_parts(pair.first + first, pair.second + first))
    }
  }
}

// The number that a piece's first part gets, if that many parts come before all the pieces.
pub spec fn start_of(pieces: [Joins], k: Int, earlier: Int) -> Int {
  require 0 <= k <= pieces.size

  earlier + pieces[..k].sum(piece => piece.part_count)
}

// Whether a piece holds the pair, once its parts are numbered from `start`.
pub spec fn Joins.holds_from(self, start: Int, pair: Pair) -> Bool {
  0 <= start <= pair.first and @holds(shifted_back(pair, start))
}

pub spec fn shifted_back(pair: Pair, start: Int) -> Pair {
  require 0 <= start <= pair.first

  Pair { first: PartId(pair.first - start), second: PartId(pair.second - start) }
}

pub fn Joins.add_all(edit self, batches: [List<Pair>]) {
  claim @part_count == old @part_count
  claim every pair: Pair {
    @holds(pair) == ((old self).holds(pair) or any pairs in batches { pairs.has(pair) })
  }

  for pairs in batches {
    spec before = self
    for at, pair in pairs {
      invariant every other: Pair {
        @holds(other) == (before.holds(other) or pairs[..at].has(other))
      }

      if pairs.get(at + 32) is some(later) { @places.prefetch(later.second) }
      @add(pair)
    }
  }
}

// A fixing tends to come after what it holds, so the later part is tried first.
pub inline fn Joins.add(edit self, pair: Pair) {
  require pair.second < @part_count

  // It joins those two, and makes no difference to any other pair.
  claim every other: Pair { @holds(other) == (other == pair or (old self).holds(other)) }
  claim @part_count == old @part_count

  if not (place(edit @places[pair.second], pair.first)
      or place(edit @places[pair.first], pair.second)) {
    @spilled.add(pair)
  }
}

// Returns false if there's no room.
inline fn place(edit places: Places, partner: PartId) -> Bool {
  if places[1] != 0 { return false }
  places[Int(places[0] != 0)] = partner + 1
  true
}

pub inline fn Joins.prefetch(self, part: PartId) { @places.prefetch(part) }

// Returns the ids plus 1 of up to two of the parts that it's joined to, and otherwise 0.
pub inline fn Joins.some_partners(self, part: PartId) -> [u32; 2] {
  claim every other: PartId {
    if other != part and names(result, other) { @holds(Pair.of_parts(part, other)) }
  }

  @places[part]
}

pub inline fn Joins.has(self, a: PartId, b: PartId) -> Bool {
  claim if a != b { result == @holds(Pair.of_parts(a, b)) }

  (of_a, of_b) = (@places[a], @places[b])
  if (of_a[0] == b + 1) | (of_a[1] == b + 1) | (of_b[0] == a + 1) | (of_b[1] == a + 1) {
    return true
  }

  of_a[1] != 0 and of_b[1] != 0 and a != b and @spilled.has(Pair.of_parts(a, b))
}
