// A model has few trades and many parts, so a label can give its trade as one byte. That's only
// done for the first few short ones. Any other trade is spelled out.
import masks

// A code is below this, so it's a control character, which no name has.
const max_count = 16
pub const max_size = 16

// A trade's bytes, filled out with zeros. No trade's first word is 0.
pub data Spelling { first: u64, second: u64 }

// Returns the spelling of a trade that's the first `size` of these bytes.
pub inline fn Spelling.of(bytes: [u8], size: Int) -> Spelling {
  require bytes.size == max_size, 1 <= size <= max_size

  Spelling {
    first: bytes.load_le64(0) & (u64.max_value() >> (64 - 8 * min(size, 8))),
    second: if size <= 8 { 0 } else { bytes.load_le64(8) & (u64.max_value() >> (128 - 8 * size)) },
  }
}

pub type Trades { firsts: [u64; max_count], seconds: [u64; max_count], names: List<List<u8>> }

pub fn Trades.new() -> Trades {
  Trades { firsts: [0; max_count], seconds: [0; max_count], names: [] }
}

pub inline fn Trades.code_of(self, trade: Spelling) -> u8? {
  found = masks.bitmask_x16(k => (@firsts[k] == trade.first) & (@seconds[k] == trade.second))
  if found == 0 { none } else { u8(found.trailing_zeros()) }
}

pub inline fn Trades.name(self, code: u8) -> [u8] { @names[code] }

// Gives the trade a code if it has none and there's one left.
pub inline fn Trades.add(edit self, trade: Spelling) {
  if @names.size == max_count or @code_of(trade) is not none { return }
  (@firsts[@names.size], @seconds[@names.size]) = (trade.first, trade.second)
  @names.push(concat([trade.first.le_bytes(), trade.second.le_bytes()]).filter(byte => byte != 0))
}

pub fn Trades.add_all(edit self, others: Trades) {
  for k in 0..others.names.size {
    @add(Spelling { first: others.firsts[k], second: others.seconds[k] })
  }
}
