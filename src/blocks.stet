// A cell's entries are kept in blocks of 16, with one row for each side, so that a part is sifted
// against a whole block at once.
import masks
import ./cells { Footprint, Stretch }
import ./model { PartId }

pub const lane_count = 16

pub type Lane = Int where 0 <= it < lane_count
type Row = [i16; lane_count]

// A lane that's all zeros is empty, and meets nothing.
pub type Block {
  low_x: Row,
  low_y: Row,
  low_z: Row,
  high_x: Row,
  high_y: Row,
  high_z: Row,
  pub readonly parts: [PartId; lane_count],
}

const zeros: Row = [0; lane_count]

pub const empty = Block {
  low_x: zeros,
  low_y: zeros,
  low_z: zeros,
  high_x: zeros,
  high_y: zeros,
  high_z: zeros,
  parts: [0; lane_count],
}

pub inline fn Block.footprint(self, lane: Lane) -> Footprint {
  Footprint {
    x: Stretch { low: @low_x[lane], high: @high_x[lane] },
    y: Stretch { low: @low_y[lane], high: @high_y[lane] },
    z: Stretch { low: @low_z[lane], high: @high_z[lane] },
  }
}

pub inline fn Block.set(edit self, lane: Lane, part: PartId, footprint: Footprint) {
  Footprint { x, y, z } = footprint
  (@low_x[lane], @low_y[lane], @low_z[lane]) = (x.low, y.low, z.low)
  (@high_x[lane], @high_y[lane], @high_z[lane]) = (x.high, y.high, z.high)
  @parts[lane] = part
}

pub inline fn Block.clear(edit self, lane: Lane) { @set(lane, 0, empty.footprint(0)) }

// These return a bit for each lane.
pub inline fn Block.used_lanes(self) -> u16 { masks.bitmask_x16(lane => @high_x[lane] != 0) }

pub inline fn Block.lanes_that_meet(self, other: Footprint) -> u16 {
  masks.bitmask_x16(lane => cells.meet_here(@footprint(lane), other))
}

// For each of this block's lanes, returns which of the other block's first `count` it meets.
pub inline fn Block.sift(self, other: Block, count: Int) -> [u16; lane_count] {
  require count <= lane_count

  var met = [u16(0); lane_count]
  for other_lane in reverse 0..count {
    footprint = other.footprint(other_lane)
    for lane in 0..lane_count {
      met[lane] = met[lane] +% met[lane] +% u16(cells.meet_here(@footprint(lane), footprint))
    }
  }

  met
}

// It takes ids plus 1, as joins are kept.
pub inline fn Block.lanes_with(self, partners: [u32; 2]) -> u16 {
  (first, second) = (partners[0] -% 1, partners[1] -% 1)
  masks.bitmask_x16(lane => (@parts[lane] == first) | (@parts[lane] == second))
}

pub inline fn Block.find(self, part: PartId, footprint: Footprint) -> Lane? {
  if not @parts.has(part) { return none }
  for lane in 0..lane_count {
    if @parts[lane] == part and @footprint(lane) == footprint { return lane }
  }

  none
}

pub inline fn each_lane(lanes: u16, visit: fn(Lane)) {
  var left = lanes
  while left != 0 {
    visit(left.trailing_zeros())
    left &= left - 1
  }
}

// Where a cell's blocks are, in the grid's one list of them.
pub data Run { start: u32, count: u32 }

pub inline fn Run.end(self) -> Int { Int(@start) + @count }
