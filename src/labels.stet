// Every part's name and trade, end to end in one text, and the index that finds a part by name.
import masks
import parallel
import ./lists
import ./model { PartId }
import ./trades { Spelling, Trades }

// The index is split by the top bits of a name's hash, so that the cores can fill it together.
const shard_bits = 4
const shard_count = 1 << shard_bits

// How many names are looked up together, so that their waits for memory overlap.
const group_size = 64

const names_per_job = 1 << 14
const usual_label_size = 32

// Where a word is in some text.
pub data Word { start: Int, end: Int }

// Most words are short enough to be copied in one step, along with what follows them.
pub inline fn Word.add_to(self, edit out: List<u8>, text: [u8]) {
  if @end - @start <= 32 and text.slice(@start, @start + 32) is some(run) {
    size = out.size + @end - @start
    out.extend(run)
    out.truncate(size)
  } else {
    out.extend(text[@start..@end])
  }
}

// An offset into the text, in 40 bits.
type Offset = [u8; 5]

inline fn to_offset(at: Int) -> Offset {
  [u8.wrap(at), u8.wrap(at >> 8), u8.wrap(at >> 16), u8.wrap(at >> 24), u8(at >> 32)]
}

inline fn from_offset(offset: Offset) -> Int { Int(offset.load_le32(0)) | (Int(offset[4]) << 32) }

// A part's label is its name, and then either its trade's code or a space and its trade. It runs
// from its own offset to the next.
type Texts { bytes: List<u8>, offsets: List<Offset> }

inline fn Texts.label(self, part: PartId) -> [u8] {
  @bytes[from_offset(@offsets[part])..from_offset(@offsets[Int(part) + 1])]
}

// A name may run into a second cache line.
inline fn Texts.prefetch(self, part: PartId) {
  start = from_offset(@offsets[part])
  @bytes.prefetch(start)
  @bytes.prefetch(start + 31)
}

inline fn Texts.name(self, part: PartId) -> [u8] {
  start = from_offset(@offsets[part])
  if @bytes.slice(start, start + 32) is some(run) {
    ends = masks.bitmask_x32(k => run[k] <= ' ')
    if ends != 0 { return run[..ends.trailing_zeros()] }
  }

  label = @label(part)
  label[..label.find_where(byte => byte <= ' ') else panic("a label has a trade")]
}

// The name has no space in it.
inline fn Texts.is_called(self, part: PartId, name: [u8]) -> Bool {
  label = @label(part)
  name.size < label.size and label[name.size] <= ' ' and is_same(label[..name.size], name)
}

// Three words cover any name of 8 to 24 bytes, with no branch on its length.
inline fn is_same(a: [u8], b: [u8]) -> Bool {
  require a.size == b.size

  if not 8 <= a.size <= 24 { return a == b }
  last = a.size - 8
  first_difference = a.load_le64(0) ^ b.load_le64(0)
  middle_difference = a.load_le64(last >> 1) ^ b.load_le64(last >> 1)
  first_difference | middle_difference | (a.load_le64(last) ^ b.load_le64(last)) == 0
}

inline fn hash(name: [u8]) -> u64 {
  if not 8 <= name.size <= 24 { return hash_any_length(name) }
  last = name.size - 8
  start = mix(name.load_le64(0) ^ u64(name.size), name.load_le64(last >> 1))
  mix(start, name.load_le64(last))
}

fn hash_any_length(name: [u8]) -> u64 {
  var state = u64(name.size)
  for chunk in name.chunks(8) { state = mix(state, chunk.load_le64_padded()) }
  mix(state, 0)
}

// Neither constant is UTF-8, so a name can't cancel one out.
inline fn mix(a: u64, b: u64) -> u64 {
  (x, y) = (a ^ 0x9e37_79b9_7f4a_7cf5, b ^ 0xe703_7ed1_a0b4_28fb)
  (x *% y) ^ x.mul_high(y)
}

inline fn shard_of(hashed: u64) -> Int { Int(hashed >> (64 - shard_bits)) }

// What a shard knows a name by. The high bits choose a bucket, and the low ones are its tag.
type Key = u32

// One cache line of slots, which are filled in order. A slot is 0 if it's free. Otherwise its low
// bits are a part's id plus 1, and any others are a tag.
type Bucket = [u32; 16]

// A name whose bucket is full goes in the next, and at least an eighth of the slots are free.
type Shard { buckets: List<Bucket>, id_mask: u32, count: Int }

const most_per_bucket = 14
const usual_per_bucket = 11

fn Shard.new(room: Size, highest_id: Int) -> Shard {
  id_mask = u32((1 << min((highest_id + 1).bit_width(), 32)) - 1)
  Shard { buckets: List.filled(room / usual_per_bucket + 1, [0; 16]), id_mask, count: 0 }
}

inline fn Shard.home(self, key: Key) -> Int { Int((u64(key) << 32).mul_high(u64(@buckets.size))) }

inline fn Shard.next(self, at: Int) -> Int {
  if at + 1 == @buckets.size { 0 } else { at + 1 }
}

inline fn Shard.tag(self, key: Key) -> u32 { key.swap_bytes() & ~@id_mask }

inline fn Shard.matching_slots(self, at: Int, key: Key) -> u64 {
  (tag, tag_mask, bucket) = (@tag(key), ~@id_mask, @buckets[at])
  masks.bitmask_x16(k => bucket[k] & tag_mask == tag)
}

// Returns the id plus 1 of the first part that may have the name, or 0.
inline fn Shard.guess(self, key: Key) -> u32 {
  at = @home(key)
  matching = @matching_slots(at, key)
  if matching == 0 { 0 } else { @buckets[at][matching.trailing_zeros()] & @id_mask }
}

inline fn Shard.find(self, key: Key, is_wanted: fn(PartId) -> Bool) -> PartId? {
  var at = @home(key)
  loop {
    var matching = @matching_slots(at, key)
    while matching != 0 {
      id = @buckets[at][matching.trailing_zeros()] & @id_mask
      if id != 0 and is_wanted(id - 1) { return id - 1 }
      matching = masks.clear_first_set_bit(matching)
    }

    if @buckets[at][15] == 0 { return none }
    at = @next(at)
  }
}

inline fn Shard.insert(edit self, key: Key, part: PartId) {
  var at = @home(key)
  while @buckets[at][15] != 0 { at = @next(at) }
  bucket = @buckets[at]
  free = masks.bitmask_x16(k => bucket[k] == 0)
  @buckets[at][free.trailing_zeros()] = @tag(key) | (part + 1)
  @count += 1
}

data Keyed { key: Key, part: PartId }

// Returns the first of these parts whose name was taken.
simd fn Shard.add_all(edit self, texts: Texts, names: [Keyed]) -> PartId? {
  for at, Keyed { key, part } in names {
    if names.get(at + 16) is some(later) { @buckets.prefetch(@home(later.key)) }
    if @find(key, other => texts.name(other) == texts.name(part)) is not none { return part }
    @insert(key, part)
  }

  none
}

// Returns a list for each shard, in each of several jobs.
fn Texts.keys(self, first: Int, end: Int) -> List<List<List<Keyed>>> {
  parallel.filled_by((end - first).ceil_div(names_per_job), job => {
    start = first + job * names_per_job
    @keys_by_shard(PartId(start), PartId(min(start + names_per_job, end)))
  })
}

simd fn Texts.keys_by_shard(self, first: PartId, end: PartId) -> List<List<Keyed>> {
  var found =
    List.filled_by(shard_count, _ => lists.with_room<Keyed>((end - first) / (shard_count - 2)))
  for part in first..end {
    @bytes.prefetch(from_offset(@offsets[part]) + 1024)
    hashed = hash(@name(part))
    found[shard_of(hashed)].push(Keyed { key: Key.wrap(hashed), part })
  }

  found
}

// The labels from one piece of a model file.
pub type NewLabels { bytes: List<u8>, ends: List<Int>, known_trades: Trades, new_trades: Trades }

// The trades are those of the labels that it will be appended to, now or at any time before.
pub fn NewLabels.new(room: Size, known_trades: Trades) -> NewLabels {
  bytes = lists.with_room<u8>(room * usual_label_size)
  NewLabels { bytes, ends: lists.with_room(room), known_trades, new_trades: Trades.new() }
}

// The label is a name, a space and a trade.
pub inline fn NewLabels.push(edit self, text: [u8], label: Word, name_end: Int) {
  var end = label.end, code: u8? = none
  trade_size = label.end - (name_end + 1)
  if trade_size <= trades.max_size
      and text.slice(name_end + 1, name_end + 1 + trades.max_size) is some(bytes) {
    trade = Spelling.of(bytes, trade_size)
    code = @known_trades.code_of(trade)
    if code is none { @new_trades.add(trade) } else { end = name_end }
  }

  Word { ..label, end }.add_to(edit @bytes, text)
  if code is some(byte) { @bytes.push(byte) }
  @ends.push(@bytes.size)
}

// Only the first `indexed_count` parts can be found by name.
pub type Labels {
  texts: Texts,
  pub readonly trades: Trades,
  shards: List<Shard>,
  pub readonly count: Int,
  indexed_count: Int,
}

// It starts with room for that many labels and bytes, and grows if need be.
pub fn Labels.new(part_room: Size, byte_room: Size) -> Labels {
  texts = Texts { bytes: List.filled(byte_room, 0), offsets: List.filled(part_room + 1, [0; 5]) }
  Labels {
    texts,
    trades: Trades.new(),
    shards: List.filled_by(shard_count, _ => Shard.new(0, 0)),
    count: 0,
    indexed_count: 0,
  }
}

// Gives the labels the next ids.
pub fn Labels.append(edit self, pieces: [NewLabels]) {
  for piece in pieces { @trades.add_all(piece.new_trades) }
  parts = lists.boundaries(pieces, @count, piece => piece.ends.size)
  starts = lists.boundaries(pieces, from_offset(@texts.offsets[@count]), piece => piece.bytes.size)
  @count = parts[pieces.size]
  lists.make_room(edit @texts.bytes, starts[pieces.size], 0)
  lists.make_room(edit @texts.offsets, @count + 1, [0; 5])
  parallel.parts(edit @texts.bytes, starts, (k, edit bytes) => bytes.copy_from(pieces[k].bytes))
  parallel.parts(edit @texts.offsets[1..], parts, (k, edit offsets) => {
    for index, end in pieces[k].ends { offsets[index] = to_offset(starts[k] + end) }
  })
}

// Lets every part be found, or else returns the first whose name was taken.
pub fn Labels.index(edit self) -> PartId? {
  if @indexed_count == @count { return none }
  var jobs = @texts.keys(@indexed_count, @count)
  sizes = List.filled_by(shard_count, s => @shards[s].count + jobs.sum(job => job[s].size))
  is_outgrown = @count > @shards[0].id_mask
    or any s in 0..shard_count { sizes[s] > most_per_bucket * @shards[s].buckets.size }

  // An index that's been outgrown once is likely to be again, so then it's given room to spare.
  if is_outgrown {
    growth = if @indexed_count == 0 { 1 } else { 2 }
    @shards = sizes.map(size => Shard.new(growth * size, growth * @count))
    jobs = @texts.keys(0, @indexed_count) + jobs
  }

  @indexed_count = @count
  texts = @texts
  edit shards = @shards[..]
  var repeated = [unknown; shard_count]
  parallel.each_index(shard_count, s => {
    edit shard = shards[s]
    for k, job in jobs {
      if jobs.get(k + 1) is some(next) {
        for at in 0..next[s].size by 8 { next[s].prefetch(at) }
      }

      if shard.add_all(texts, job[s]) is some(part) {
        repeated[s] = part
        break
      }
    }
  })

  repeated.filter(part => part != unknown).min()
}

pub fn Labels.name(self, part: PartId) -> Text { @texts.name(part).utf8_lossy() }

pub inline fn Labels.name_and_trade(self, part: PartId) -> ([u8], [u8]) {
  name = @texts.name(part)
  rest = @texts.label(part)[name.size..]
  (name, if rest[0] == ' ' { rest[1..] } else { @trades.name(rest[0]) })
}

pub inline fn Labels.prefetch(self, part: PartId) { @texts.prefetch(part) }

// The name has no space in it.
pub simd fn Labels.find(self, name: [u8]) -> PartId? {
  hashed = hash(name)
  @shards[shard_of(hashed)].find(Key.wrap(hashed), part => @texts.is_called(part, name))
}

// What `find_all` gives for a name that no part has.
pub const unknown = PartId.max_value()

// Returns the part that each of these words names.
pub simd fn Labels.find_all(self, text: [u8], words: [Word]) -> List<PartId> {
  var found = List.filled(words.size, PartId(0))
  var hashes = [u64(0); group_size], guesses = [u32(0); group_size]
  shards = @shards[..shard_count]
  for first in 0..words.size by group_size {
    group = words[first..min(first + group_size, words.size)]
    for k, word in group {
      hashes[k] = hash(text[word.start..word.end])
      shard = shards[shard_of(hashes[k])]
      shard.buckets.prefetch(shard.home(Key.wrap(hashes[k])))
    }

    for k in 0..group.size {
      guesses[k] = shards[shard_of(hashes[k])].guess(Key.wrap(hashes[k]))
      @texts.offsets.prefetch(Int(guesses[k]) - 1)
    }

    for k in 0..group.size {
      if guesses[k] != 0 { @texts.prefetch(guesses[k] - 1) }
    }

    for k, word in group {
      name = text[word.start..word.end]
      found[first + k] = if guesses[k] != 0 and @texts.is_called(guesses[k] - 1, name) {
        guesses[k] - 1
      } else {
        @find(name) else unknown
      }
    }
  }

  found
}
