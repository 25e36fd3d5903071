// A small cache of the names that a piece of a model has just used. A join nearly always names a
// part that's been mentioned a few lines before, and this saves looking it up in the large index.

const slot_bits = 10

// Three words and a size spell out any name of up to 24 bytes. A size of 0 marks a free slot.
data Slot { first: u64, middle: u64, last: u64, size: u32, value: u32 }

pub type RecentNames { slots: [Slot; 1 << slot_bits] }

pub inline fn RecentNames.new() -> RecentNames {
  RecentNames { slots: [Slot { first: 0, middle: 0, last: 0, size: 0, value: 0 }; 1 << slot_bits] }
}

// Returns none if the name is too long to keep.
inline fn slot_for(name: [u8], value: u32) -> Slot? {
  if name.size > 24 { return none }
  size = u32(name.size)
  if size < 8 {
    return Slot { first: name.load_le64_padded(), middle: 0, last: 0, size, value }
  }

  (first, middle) = (name.load_le64(0), name.load_le64((name.size - 8) >> 1))
  Slot { first, middle, last: name.load_le64(name.size - 8), size, value }
}

inline fn Slot.place(self) -> Int {
  mixed = (@first ^ @middle.rotate_left(19) ^ @last.rotate_left(37)) *% 0x9e37_79b9_7f4a_7c15
  Int(mixed >> (64 - slot_bits))
}

pub inline fn RecentNames.put(edit self, name: [u8], value: u32) {
  if slot_for(name, value) is some(slot) { @slots[slot.place()] = slot }
}

// Returns the name's value if it's remembered, and otherwise gives it the new one.
pub inline fn RecentNames.get_or_put(edit self, name: [u8], new_value: u32) -> u32 {
  require name.size > 0

  wanted = slot_for(name, new_value) else return new_value
  edit slot = @slots[wanted.place()]
  difference =
    (slot.first ^ wanted.first) | (slot.middle ^ wanted.middle) | (slot.last ^ wanted.last)
  if difference != 0 or slot.size != wanted.size { slot = wanted }
  slot.value
}
