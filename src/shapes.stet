// Every part's shape, in 32 bytes where a Shape takes 56.
import parallel
import ./lists
import ./geometry { Bounds, Coordinate, Extent, Shape, max_coordinate }
import ./model { PartId }

// A coordinate has 45 bits, which leaves 19 beside it.
const spare_bits = 19
const spare_mask = (1 << spare_bits) - 1

// 268 m. A part with a longer side, or with more clearance than 268 m, isn't packed.
const length_bits = 28
const length_mask = (1 << length_bits) - 1

// x, y and z have the lowest corner in their high bits. The rest is shared out like this:
// - `lengths` has the lengths along x and y, at bits 0 and 32.
// - The low bits of x, y and z, end to end, have the length along z and then the clearance.
pub type Packed { x: Int, y: Int, z: Int, lengths: u64 }
  claim is_in_range(@x >> spare_bits, Int(@lengths & length_mask))
  claim is_in_range(@y >> spare_bits, Int((@lengths >> 32) & length_mask))
  claim is_in_range(@z >> spare_bits, rest_of(@x, @y, @z) & length_mask)

spec fn is_in_range(low: Int, length: Int) -> Bool {
  -max_coordinate <= low and low + length <= max_coordinate
}

// It stands for a shape that didn't fit.
const oversize = Packed { x: 0, y: 0, z: 0, lengths: u64.max_value() }

inline fn pack(shape: Shape) -> Packed? {
  claim if result is some(packed) {
    packed.lengths != oversize.lengths and packed.unpack() == shape
  }

  Bounds { x, y, z } = shape.bounds
  (width, depth, height) = (x.high - x.low, y.high - y.low, z.high - z.low)
  if (width | depth | height | shape.clearance) > length_mask { return none }
  rest = height | (shape.clearance << length_bits)
  Packed {
    x: (x.low << spare_bits) | (rest & spare_mask),
    y: (y.low << spare_bits) | ((rest >> spare_bits) & spare_mask),
    z: (z.low << spare_bits) | (rest >> (2 * spare_bits)),
    lengths: u64(width) | (u64(depth) << 32),
  }
}

inline fn Packed.unpack(self) -> Shape {
  claim never panics

  rest = rest_of(@x, @y, @z)
  bounds = Bounds {
    x: extent(@x >> spare_bits, Int(@lengths & length_mask)),
    y: extent(@y >> spare_bits, Int((@lengths >> 32) & length_mask)),
    z: extent(@z >> spare_bits, rest & length_mask),
  }

  Shape { bounds, clearance: (rest >> length_bits) & length_mask }
}

inline fn rest_of(x: Int, y: Int, z: Int) -> Int {
  (x & spare_mask) | ((y & spare_mask) << spare_bits) | ((z & spare_mask) << (2 * spare_bits))
}

inline fn extent(low: Coordinate, length: Int) -> Extent { Extent { low, high: low + length } }

// The shapes from one piece of a model file.
pub type NewShapes { packed: List<Packed>, oversize: List<(Int, Shape)> }

pub fn NewShapes.new(room: Size) -> NewShapes {
  NewShapes { packed: lists.with_room(room), oversize: [] }
}

pub inline fn NewShapes.push(edit self, shape: Shape) {
  packed = pack(shape) else {
    @oversize.push((@packed.size, shape))
    oversize
  }

  @packed.push(packed)
}

const unused = Packed { x: 0, y: 0, z: 0, lengths: 0 }

// Parts that are next to each other in the model make up a zone, and one core can move a zone's
// parts while others move the rest.
const zone_bits = 14
pub const zone_size = 1 << zone_bits

pub inline fn zone_of(part: PartId) -> Int { Int(part) >> zone_bits }
pub inline fn place_in_zone(part: PartId) -> Int { Int(part) & (zone_size - 1) }

// The shapes in a zone that aren't packed.
pub type Unpacked { shapes: Map<PartId, Shape> }

pub type Shapes { packed: List<Packed>, unpacked: List<Unpacked>, pub readonly count: Size }
  claim @count <= @packed.size, @unpacked.size == @count.ceil_div(zone_size)

// It starts with room for that many, and grows if need be.
pub fn Shapes.new(room: Size) -> Shapes {
  Shapes { packed: List.filled(room, unused), unpacked: [], count: 0 }
}

pub fn Shapes.zone_count(self) -> Size { @unpacked.size }

pub fn Shapes.append(edit self, pieces: [NewShapes]) {
  starts = lists.boundaries(pieces, @count, piece => piece.packed.size)
  @count = starts[pieces.size]
  lists.make_room(edit @packed, @count, unused)
  parallel.parts(edit @packed, starts, (k, edit packed) => packed.copy_from(pieces[k].packed))
  @unpacked.grow_to(@count.ceil_div(zone_size), Unpacked { shapes: Map() })
  for k, piece in pieces {
    for (index, shape) in piece.oversize {
      part = PartId(starts[k] + index)
      @unpacked[zone_of(part)].shapes.put(part, shape)
    }
  }
}

pub inline fn Shapes.prefetch(self, part: PartId) { @packed.prefetch(part) }

pub inline fn Shapes.get(self, part: PartId) -> Shape {
  claim result == @at(part)

  packed = @packed[part]
  if packed.lengths == oversize.lengths {
    @unpacked[zone_of(part)].get(part)
  } else {
    packed.unpack()
  }
}

// It's `get` for claims, and has a value even for a part that doesn't exist.
pub spec fn Shapes.at(self, part: PartId) -> Shape {
  opaque

  packed = @packed.get(part) else unused
  if @unpacked.get(zone_of(part)) is some(unpacked) {
    unpacked.shape_of(packed, part)
  } else {
    packed.unpack()
  }
}

spec fn Unpacked.shape_of(self, packed: Packed, part: PartId) -> Shape {
  if packed.lengths == oversize.lengths and @shapes.get(part) is some(shape) { return shape }
  packed.unpack()
}

// The same, for a part among its own zone's shapes.
pub spec fn Unpacked.shape_in(self, zone: [Packed], part: PartId) -> Shape {
  @shape_of(zone.get(place_in_zone(part)) else unused, part)
}

fn Unpacked.get(self, part: PartId) -> Shape {
  @shapes.get(part) else panic("a shape that isn't packed is in the map")
}

// Visits each zone's shapes on all cores, along with its number and the caller's own record for it.
pub inline fn Shapes.each_zone<T>(
  edit self,
  edit records: [T],
  visit: pure fn(Int, edit T, edit [Packed], edit Unpacked),
) {
  require records.size == @unpacked.size

  edit packed = @packed[..@count]
  edit unpacked = @unpacked[..]
  parallel.each_index(records.size, zone => {
    visit(zone, edit records[zone], edit packed.chunk_up_to(zone, zone_size), edit unpacked[zone])
  })
}

// Returns the shape of one of a zone's parts.
pub inline fn get_in_zone(zone: [Packed], unpacked: Unpacked, part: PartId) -> Shape {
  claim result == unpacked.shape_in(zone, part)

  packed = zone[place_in_zone(part)]
  if packed.lengths == oversize.lengths { unpacked.get(part) } else { packed.unpack() }
}

pub inline fn set_in_zone(
  edit zone: [Packed],
  edit unpacked: Unpacked,
  part: PartId,
  shape: Shape,
) {
  claim zone.size == old zone.size, unpacked.shape_in(zone, part) == shape

  // No other part is disturbed.
  claim every other: PartId {
    if other != part and zone_of(other) == zone_of(part) {
      unpacked.shape_in(zone, other) == (old unpacked).shape_in(old zone, other)
    }
  }

  zone[place_in_zone(part)] = pack(shape) else {
    unpacked.shapes.put(part, shape)
    oversize
  }
}
