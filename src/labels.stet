// Every part's name and trade, end to end in one text, and the index that finds a part by name.
import masks
import parallel
import ./lists
import ./model { PartId }

// The index is split by the top bits of a name's hash, so that the cores can fill it together.
const shard_bits = 4
const shard_count = 1 << shard_bits

// How many names are looked up together, so that their waits for memory overlap.
const group_size = 64

// Where a word is in some text.
pub data Word { start: Int, end: Int }

// An offset into the text, in 40 bits.
type Offset = [u8; 5]

inline fn to_offset(at: Int) -> Offset {
  [u8.wrap(at), u8.wrap(at >> 8), u8.wrap(at >> 16), u8.wrap(at >> 24), u8(at >> 32)]
}

inline fn from_offset(offset: Offset) -> Int { Int(offset.load_le32(0)) | (Int(offset[4]) << 32) }

// A part's label is its name, a space and its trade. It runs from its own offset to the next.
type Texts { bytes: List<u8>, offsets: List<Offset> }

inline fn Texts.label(self, part: PartId) -> [u8] {
  @bytes[from_offset(@offsets[part])..from_offset(@offsets[Int(part) + 1])]
}

fn Texts.name(self, part: PartId) -> [u8] { @label(part).cut(' ').0 }

// The name has no space in it.
inline fn Texts.is_called(self, part: PartId, name: [u8]) -> Bool {
  label = @label(part)
  name.size < label.size and label[name.size] == ' ' and is_same(label[..name.size], name)
}

// Three words cover any name of 8 to 24 bytes, with no branch on its length.
inline fn is_same(a: [u8], b: [u8]) -> Bool {
  require a.size == b.size

  if not 8 <= a.size <= 24 { return a == b }
  last = a.size - 8
  first_difference = a.load_le64(0) ^ b.load_le64(0)
  middle_difference = a.load_le64(last >> 1) ^ b.load_le64(last >> 1)
  first_difference | middle_difference | (a.load_le64(last) ^ b.load_le64(last)) == 0
}

inline fn hash(name: [u8]) -> u64 {
  if not 8 <= name.size <= 24 { return hash_any_length(name) }
  last = name.size - 8
  start = mix(name.load_le64(0) ^ u64(name.size), name.load_le64(last >> 1))
  mix(start, name.load_le64(last))
}

fn hash_any_length(name: [u8]) -> u64 {
  var state = u64(name.size)
  for chunk in name.chunks(8) { state = mix(state, chunk.load_le64_padded()) }
  mix(state, 0)
}

// Neither constant is UTF-8, so a name can't cancel one out.
inline fn mix(a: u64, b: u64) -> u64 {
  (x, y) = (a ^ 0x9e37_79b9_7f4a_7cf5, b ^ 0xe703_7ed1_a0b4_28fb)
  (x *% y) ^ x.mul_high(y)
}

inline fn shard_of(hashed: u64) -> Int { Int(hashed >> (64 - shard_bits)) }

// One cache line of slots, which are filled in order. A slot is 0 if it's free. Otherwise its low
// bits are a part's id plus 1, and the others are from the hash of its name.
type Bucket = [u32; 16]

// A name whose bucket is full goes in the next, and at least an eighth of the slots are free.
type Shard { buckets: List<Bucket>, id_mask: u32, count: Int }

fn Shard.new(bucket_count: Size, highest_id: Int) -> Shard {
  id_bits = min((highest_id + 1).bit_width(), 32)
  Shard { buckets: List.filled(bucket_count, [0; 16]), id_mask: u32((1 << id_bits) - 1), count: 0 }
}

inline fn Shard.home(self, hashed: u64) -> Int {
  Int((hashed <<% shard_bits).mul_high(u64(@buckets.size)))
}

inline fn Shard.next(self, at: Int) -> Int {
  if at + 1 == @buckets.size { 0 } else { at + 1 }
}

// The top bit is set if ids leave it over, so that a free slot doesn't match.
inline fn Shard.tag(self, hashed: u64) -> u32 { (u32.wrap(hashed) | (1 << 31)) & ~@id_mask }

inline fn Shard.matching_slots(self, at: Int, hashed: u64) -> u64 {
  (tag, tag_mask, bucket) = (@tag(hashed), ~@id_mask, @buckets[at])
  masks.bitmask_x16(k => bucket[k] & tag_mask == tag)
}

// Returns the id plus 1 of the first part that may have the name, or 0.
inline fn Shard.guess(self, hashed: u64) -> u32 {
  at = @home(hashed)
  matching = @matching_slots(at, hashed)
  if matching == 0 { 0 } else { @buckets[at][matching.trailing_zeros()] & @id_mask }
}

inline fn Shard.find(self, hashed: u64, is_wanted: fn(PartId) -> Bool) -> PartId? {
  var at = @home(hashed)
  loop {
    var matching = @matching_slots(at, hashed)
    while matching != 0 {
      id = @buckets[at][matching.trailing_zeros()] & @id_mask
      if id != 0 and is_wanted(id - 1) { return id - 1 }
      matching = masks.clear_first_set_bit(matching)
    }

    if @buckets[at][15] == 0 { return none }
    at = @next(at)
  }
}

inline fn Shard.insert(edit self, hashed: u64, part: PartId) {
  var at = @home(hashed)
  while @buckets[at][15] != 0 { at = @next(at) }
  bucket = @buckets[at]
  free = masks.bitmask_x16(k => bucket[k] == 0)
  @buckets[at][free.trailing_zeros()] = @tag(hashed) | (part + 1)
  @count += 1
}

// `part_count` and `expected_count` are for all the shards together.
fn Shard.make_room(edit self, texts: Texts, more: Int, part_count: Int, expected_count: Int) {
  if @count + more <= 14 * @buckets.size and part_count <= @id_mask { return }
  wanted = max(expected_count / shard_count, 2 * @count + more)
  var larger = Shard.new(wanted / 12 + 1, 2 * max(part_count, expected_count))
  for bucket in @buckets {
    for slot in bucket {
      if slot == 0 { break }
      part = (slot & @id_mask) - 1
      larger.insert(hash(texts.name(part)), part)
    }
  }

  self = larger
}

data Hashed { hashed: u64, index: Int }

// Returns the first of these parts whose name was taken.
simd fn Shard.add_all(edit self, texts: Texts, first_part: Int, names: [Hashed]) -> PartId? {
  for at, name in names {
    if names.get(at + 12) is some(later) { @buckets.prefetch(@home(later.hashed)) }
    part = PartId(first_part + name.index)
    if @find(name.hashed, other => texts.name(other) == texts.name(part)) is not none {
      return part
    }

    @insert(name.hashed, part)
  }

  none
}

// The labels from one piece of a model file.
pub type NewLabels { bytes: List<u8>, ends: List<Int>, by_shard: List<List<Hashed>> }

pub fn NewLabels.new() -> NewLabels {
  NewLabels { bytes: [], ends: [], by_shard: List.filled_by(shard_count, _ => []) }
}

// The label is a name of that many bytes, a space and a trade.
pub inline fn NewLabels.push(edit self, label: [u8], name_size: Int) {
  hashed = hash(label[..name_size])
  @by_shard[shard_of(hashed)].push(Hashed { hashed, index: @ends.size })
  @bytes.extend(label)
  @ends.push(@bytes.size)
}

pub type Labels { texts: Texts, shards: List<Shard>, pub readonly count: Int }

// It starts with room for that many labels and bytes, and grows if need be.
pub fn Labels.new(part_room: Size, byte_room: Size) -> Labels {
  texts = Texts { bytes: List.filled(byte_room, 0), offsets: List.filled(part_room + 1, [0; 5]) }
  Labels { texts, shards: List.filled_by(shard_count, _ => Shard.new(1, 0)), count: 0 }
}

// Gives the labels the next ids, and returns the first part whose name was taken. After that, not
// every part can be found. `expected_count` is a guess at how many there will be in the end.
pub fn Labels.append(edit self, pieces: [NewLabels], expected_count: Int) -> PartId? {
  parts = lists.boundaries(pieces, @count, piece => piece.ends.size)
  starts = lists.boundaries(pieces, from_offset(@texts.offsets[@count]), piece => piece.bytes.size)
  count = parts[pieces.size]
  if count == @count { return none }
  @count = count
  lists.make_room(edit @texts.bytes, starts[pieces.size], 0)
  lists.make_room(edit @texts.offsets, count + 1, [0; 5])
  parallel.parts(edit @texts.bytes, starts, (k, edit bytes) => bytes.copy_from(pieces[k].bytes))
  parallel.parts(edit @texts.offsets[1..], parts, (k, edit offsets) => {
    for index, end in pieces[k].ends { offsets[index] = to_offset(starts[k] + end) }
  })

  texts = @texts
  var repeated = [PartId.max_value(); shard_count]
  edit shards = @shards[..]
  parallel.each_index(shard_count, s => {
    edit shard = shards[s]
    shard.make_room(texts, pieces.sum(piece => piece.by_shard[s].size), count, expected_count)
    for k, piece in pieces {
      if shard.add_all(texts, parts[k], piece.by_shard[s]) is some(part) {
        repeated[s] = part
        break
      }
    }
  })

  repeated.filter(part => part < count).min()
}

pub inline fn Labels.name_and_trade(self, part: PartId) -> ([u8], [u8]) {
  label = @texts.label(part)
  space = label.find_or_end(' ')
  (label[..space], label[space + 1..])
}

pub inline fn Labels.prefetch(self, part: PartId) {
  @texts.bytes.prefetch(from_offset(@texts.offsets[part]))
}

// The name has no space in it.
pub simd fn Labels.find(self, name: [u8]) -> PartId? {
  hashed = hash(name)
  @shards[shard_of(hashed)].find(hashed, part => @texts.is_called(part, name))
}

// What `find_all` gives for a name that no part has.
pub const unknown = PartId.max_value()

// Returns the part that each of these words names.
pub simd fn Labels.find_all(self, text: [u8], words: [Word]) -> List<PartId> {
  var found = List.filled(words.size, PartId(0))
  var hashes = [u64(0); group_size], guesses = [u32(0); group_size]
  shards = @shards[..shard_count]
  for first in 0..words.size by group_size {
    group = words[first..min(first + group_size, words.size)]
    for k, word in group {
      hashes[k] = hash(text[word.start..word.end])
      shard = shards[shard_of(hashes[k])]
      shard.buckets.prefetch(shard.home(hashes[k]))
    }

    for k in 0..group.size {
      guesses[k] = shards[shard_of(hashes[k])].guess(hashes[k])
      @texts.offsets.prefetch(Int(guesses[k]) - 1)
    }

    for k in 0..group.size {
      if guesses[k] != 0 {
        @texts.bytes.prefetch(from_offset(@texts.offsets[guesses[k] - 1]))
      }
    }

    for k, word in group {
      name = text[word.start..word.end]
      found[first + k] = if guesses[k] != 0 and @texts.is_called(guesses[k] - 1, name) {
        guesses[k] - 1
      } else {
        @find(name) else unknown
      }
    }
  }

  found
}
