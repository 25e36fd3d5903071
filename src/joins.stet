// Which pairs of parts are joined.
//
// Most parts are fixings, which are joined to one or two others. So each part has two places for
// partners, and a join is kept in a place of either of its parts. That needs no hashing, and
// neighbors in the model are neighbors in memory.
import parallel
import ./lists
import ./model { Pair, PartId }

// Each is a partner's id plus 1, or 0 if it's free. The first is filled first.
type Places = [u32; 2]

// A join is only in `spilled` if both of its parts' places were full.
pub type Joins { places: List<Places>, spilled: Set<Pair>, part_count: Size }

// It starts with no parts but room for that many, and grows if need be.
pub fn Joins.new(room: Size) -> Joins {
  Joins { places: List.filled(room, [0; 2]), spilled: Set(), part_count: 0 }
}

pub inline fn Joins.push_part(edit self) {
  if @part_count == @places.size { @places.push([0; 2]) }
  @part_count += 1
}

// Adds the parts of each piece, with the joins among them.
pub fn Joins.append(edit self, pieces: [Joins]) {
  starts = lists.boundaries(pieces, @part_count, piece => piece.part_count)
  @part_count = starts[pieces.size]
  lists.make_room(edit @places, @part_count, [0; 2])
  parallel.parts(edit @places, starts, (k, edit places) => {
    first = PartId(starts[k])
    for index, [a, b] in pieces[k].places[..places.size] {
      places[index] = [if a == 0 { 0 } else { a + first }, if b == 0 { 0 } else { b + first }]
    }
  })

  for k, piece in pieces {
    first = PartId(starts[k])
    for pair in piece.spilled {
      @spilled.add(Pair.of_parts(pair.first + first, pair.second + first))
    }
  }
}

pub fn Joins.add_all(edit self, batches: [List<Pair>]) {
  for pairs in batches {
    for at, pair in pairs {
      if pairs.get(at + 32) is some(later) { @places.prefetch(later.second) }
      @add(pair)
    }
  }
}

// A fixing tends to come after what it holds, so the later part is tried first.
pub inline fn Joins.add(edit self, pair: Pair) {
  if not (place(edit @places[pair.second], pair.first)
      or place(edit @places[pair.first], pair.second)) {
    @spilled.add(pair)
  }
}

// Returns false if there's no room.
inline fn place(edit places: Places, partner: PartId) -> Bool {
  if places[1] != 0 { return false }
  places[Int(places[0] != 0)] = partner + 1
  true
}

pub inline fn Joins.prefetch(self, part: PartId) { @places.prefetch(part) }

// Returns the ids plus 1 of up to two of the parts that it's joined to, and otherwise 0.
pub inline fn Joins.some_partners(self, part: PartId) -> [u32; 2] { @places[part] }

pub inline fn Joins.has(self, a: PartId, b: PartId) -> Bool {
  (of_a, of_b) = (@places[a], @places[b])
  if (of_a[0] == b + 1) | (of_a[1] == b + 1) | (of_b[0] == a + 1) | (of_b[1] == a + 1) {
    return true
  }

  of_a[1] != 0 and of_b[1] != 0 and a != b and @spilled.has(Pair.of_parts(a, b))
}
