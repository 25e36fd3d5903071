// A cell's entries are kept in blocks of 16, with one row for each side, so that a part is sifted
// against a whole block at once.
import masks
import ./cells { Footprint, Stretch }
import ./joins
import ./model { PartId }

pub const lane_count = 16

pub type Lane = Int where 0 <= it < lane_count
type Row = [i16; lane_count]

// A lane that's all zeros is empty, and meets nothing.
pub type Block {
  low_x: Row,
  low_y: Row,
  low_z: Row,
  high_x: Row,
  high_y: Row,
  high_z: Row,
  pub readonly parts: [PartId; lane_count],
}

const zeros: Row = [0; lane_count]

pub const empty = Block {
  low_x: zeros,
  low_y: zeros,
  low_z: zeros,
  high_x: zeros,
  high_y: zeros,
  high_z: zeros,
  parts: [0; lane_count],
}

pub inline fn Block.footprint(self, lane: Lane) -> Footprint {
  Footprint {
    x: Stretch { low: @low_x[lane], high: @high_x[lane] },
    y: Stretch { low: @low_y[lane], high: @high_y[lane] },
    z: Stretch { low: @low_z[lane], high: @high_z[lane] },
  }
}

pub inline fn Block.set(edit self, lane: Lane, part: PartId, footprint: Footprint) {
  claim @parts[lane] == part and @footprint(lane) == footprint
  claim every other in 0..lane_count {
    other == lane
      or (@parts[other] == (old self).parts[other]
        and @footprint(other) == (old self).footprint(other))
  }

  Footprint { x, y, z } = footprint
  (@low_x[lane], @low_y[lane], @low_z[lane]) = (x.low, y.low, z.low)
  (@high_x[lane], @high_y[lane], @high_z[lane]) = (x.high, y.high, z.high)
  @parts[lane] = part
}

pub inline fn Block.clear(edit self, lane: Lane) { @set(lane, 0, empty.footprint(0)) }

// These return a bit for each lane.
pub inline fn Block.used_lanes(self) -> u16 {
  claim every lane in 0..lane_count { has_lane(result, lane) == (@footprint(lane).x.high != 0) }

  masks.bitmask_x16(lane => @high_x[lane] != 0)
}

pub inline fn Block.lanes_that_meet(self, other: Footprint) -> u16 {
  claim every lane in 0..lane_count {
    has_lane(result, lane) == cells.meet_here(@footprint(lane), other)
  }

  masks.bitmask_x16(lane => cells.meet_here(@footprint(lane), other))
}

// For each of this block's lanes, returns which of the other block's it meets.
pub inline fn Block.sift(self, other: Block) -> [u16; lane_count] {
  claim every lane in 0..lane_count {
    every other_lane in 0..lane_count {
      has_lane(result[lane], other_lane) == @meets(lane, other, other_lane)
    }
  }

  var met = [u16(0); lane_count]
  count = other.used_lanes().bit_width()
  for other_lane in reverse 0..count {
    footprint = other.footprint(other_lane)
    for lane in 0..lane_count {
      invariant every one in 0..lane_count {
        is_sifted_from(
          met[one],
          self,
          one,
          other,
          if one < lane { other_lane } else { other_lane + 1 },
        )
      }

      met[lane] = shifted_in(met[lane], cells.meet_here(@footprint(lane), footprint))
    }
  }

  met
}

pub spec fn Block.meets(self, lane: Lane, other: Block, other_lane: Lane) -> Bool {
  opaque

  cells.meet_here(@footprint(lane), other.footprint(other_lane))
}

spec fn is_sifted_from(met: u16, block: Block, lane: Lane, other: Block, first: Int) -> Bool {
  every k in 0..lane_count {
    has_lane(met, k) == (0 <= first + k < lane_count and block.meets(lane, other, first + k))
  }
}

inline fn shifted_in(lanes: u16, first: Bool) -> u16 {
  claim has_lane(result, 0) == first
  claim every lane in 1..lane_count { has_lane(result, lane) == has_lane(lanes, lane - 1) }

  lanes +% lanes +% u16(first)
}

// It takes ids plus 1, as joins are kept.
pub inline fn Block.lanes_with(self, partners: [u32; 2]) -> u16 {
  claim every lane in 0..lane_count {
    if @parts[lane] < PartId.max_value() {
      has_lane(result, lane) == joins.names(partners, @parts[lane])
    }
  }

  (first, second) = (partners[0] -% 1, partners[1] -% 1)
  masks.bitmask_x16(lane => (@parts[lane] == first) | (@parts[lane] == second))
}

pub inline fn Block.find(self, part: PartId, footprint: Footprint) -> Lane? {
  if not @parts.has(part) { return none }
  for lane in 0..lane_count {
    if @parts[lane] == part and @footprint(lane) == footprint { return lane }
  }

  none
}

pub spec fn has_lane(lanes: u16, lane: Lane) -> Bool { (u64(lanes) >> lane) & 1 == 1 }

pub inline fn lanes_from(first: Lane) -> u16 {
  claim every lane in 0..lane_count { has_lane(result, lane) == (lane >= first) }

  u16.max_value() <<% first
}

pub inline fn without(lanes: u16, others: u16) -> u16 {
  claim every lane in 0..lane_count {
    has_lane(result, lane) == (has_lane(lanes, lane) and not has_lane(others, lane))
  }

  lanes & ~others
}

// A loop over these visits the lanes whose bits are set.
pub data Lanes { left: u16 }

pub inline fn each_lane(lanes: u16) -> Lanes { Lanes { left: lanes } }

pub Lanes is Iterator {
  inline fn next(edit self) -> Lane? {
    claim (result is none) == (old @left == 0)
    claim every lane in 0..lane_count {
      has_lane(old @left, lane) == (has_lane(@left, lane) or result == lane)
    }

    if @left == 0 { return none }
    lane = @left.trailing_zeros()
    @left &= @left - 1
    lane
  }
}

// Where a cell's blocks are, in the grid's one list of them.
pub data Run { start: u32, count: u32 }

pub inline fn Run.end(self) -> Int { Int(@start) + @count }
