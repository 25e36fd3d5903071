// Every part's shape, in 32 bytes where a Shape takes 56.
import hint
import parallel
import ./lists
import ./geometry { Bounds, Coordinate, Extent, Shape }
import ./model { PartId }

// A coordinate has 45 bits, which leaves 19 beside it.
const spare_bits = 19
const spare_mask = (1 << spare_bits) - 1

// 268 m. A part with a longer side, or with more clearance than 268 m, isn't packed.
const length_bits = 28
const length_mask = (1 << length_bits) - 1

// x, y and z have the lowest corner in their high bits. The rest is shared out like this:
// - `lengths` has the lengths along x and y, at bits 0 and 32.
// - The low bits of x, y and z, end to end, have the length along z and then the clearance.
pub type Packed { x: Int, y: Int, z: Int, lengths: u64 }

// It stands for a shape that didn't fit.
const oversize = Packed { x: 0, y: 0, z: 0, lengths: u64.max_value() }

inline fn pack(shape: Shape) -> Packed? {
  Bounds { x, y, z } = shape.bounds
  (width, depth, height) = (x.high - x.low, y.high - y.low, z.high - z.low)
  if (width | depth | height | shape.clearance) > length_mask { return none }
  rest = height | (shape.clearance << length_bits)
  Packed {
    x: (x.low << spare_bits) | (rest & spare_mask),
    y: (y.low << spare_bits) | ((rest >> spare_bits) & spare_mask),
    z: (z.low << spare_bits) | (rest >> (2 * spare_bits)),
    lengths: u64(width) | (u64(depth) << 32),
  }
}

inline fn Packed.unpack(self) -> Shape {
  rest =
    (@x & spare_mask) | ((@y & spare_mask) << spare_bits) | ((@z & spare_mask) << (2 * spare_bits))
  bounds = Bounds {
    x: extent(@x >> spare_bits, Int(@lengths & length_mask)),
    y: extent(@y >> spare_bits, Int((@lengths >> 32) & length_mask)),
    z: extent(@z >> spare_bits, rest & length_mask),
  }

  Shape { bounds, clearance: (rest >> length_bits) & length_mask }
}

inline fn extent(low: Coordinate, length: Int) -> Extent { Extent { low, high: low + length } }

// The shapes from one piece of a model file.
pub type NewShapes { packed: List<Packed>, oversize: List<(Int, Shape)> }

pub fn NewShapes.new(room: Size) -> NewShapes {
  NewShapes { packed: lists.with_room(room), oversize: [] }
}

pub inline fn NewShapes.push(edit self, shape: Shape) {
  packed = pack(shape) else {
    @oversize.push((@packed.size, shape))
    oversize
  }

  @packed.push(packed)
}

const unused = Packed { x: 0, y: 0, z: 0, lengths: 0 }

pub type Shapes { packed: List<Packed>, oversize: Map<PartId, Shape>, pub readonly count: Size }

// It starts with room for that many, and grows if need be.
pub fn Shapes.new(room: Size) -> Shapes {
  Shapes { packed: List.filled(room, unused), oversize: Map(), count: 0 }
}

pub fn Shapes.append(edit self, pieces: [NewShapes]) {
  starts = lists.boundaries(pieces, @count, piece => piece.packed.size)
  @count = starts[pieces.size]
  lists.make_room(edit @packed, @count, unused)
  parallel.parts(edit @packed, starts, (k, edit packed) => packed.copy_from(pieces[k].packed))
  for k, piece in pieces {
    for (index, shape) in piece.oversize { @oversize.put(PartId(starts[k] + index), shape) }
  }
}

pub inline fn Shapes.prefetch(self, part: PartId) { @packed.prefetch(part) }

pub inline fn Shapes.get(self, part: PartId) -> Shape {
  packed = @packed[part]
  if packed.lengths == oversize.lengths { @get_oversize(part) } else { packed.unpack() }
}

fn Shapes.get_oversize(self, part: PartId) -> Shape {
  hint.no_inline()
  @oversize.get(part) else panic("a shape that isn't packed is in the map")
}

pub inline fn Shapes.set(edit self, part: PartId, shape: Shape) {
  @packed[part] = pack(shape) else {
    @oversize.put(part, shape)
    oversize
  }
}
