// The slow and obvious way to accept clashes, which looks back through every line that it has been
// given, and random lines to try it on. It calls none of the program's code.
import random
import ./plain { Building, PlainClash }

// Lengths are in micrometers.
type Line = site(Int) | trades(Text, Text, Int) | accept(Int, Int, gap: Int) | revoke(Int, Int)

pub type PlainRules {
  lines: List<Line>,
  // The building as it stood when each line took effect.
  buildings: List<Building>,
}

pub fn PlainRules.new() -> PlainRules { PlainRules { lines: [], buildings: [] } }

// It's called after the accept file, and after each round.
pub fn PlainRules.take_effect(edit self, building: Building) {
  @buildings.grow_to(@lines.size, building)
}

fn room_needed(building: Building, a: Int, b: Int) -> Int {
  max(building.parts[a].clearance, building.parts[b].clearance)
}

fn gap_of(clash: PlainClash) -> Int {
  if clash.is_overlap { -clash.amount } else { clash.amount }
}

pub fn PlainRules.is_open(self, building: Building, clash: PlainClash) -> Bool {
  (first, second) = (clash.first, clash.second)
  (first_trade, second_trade) = (building.trade(first), building.trade(second))
  var site = 0, of_trades: Int? = none, signed: Int? = none
  var limit = room_needed(building, first, second)
  for at, line in @lines {
    match line {
      :site(length) => site = length
      :trades(a, b, length) => if (a == first_trade and b == second_trade)
          or (b == first_trade and a == second_trade) {
        of_trades = length
      }
      :accept(a, b, gap) => if (a, b) == (first, second) or (b, a) == (first, second) {
        signed = if limit > room_needed(@buildings[at], a, b) { none } else { gap }
      }
      :revoke(a, b) => if (a, b) == (first, second) or (b, a) == (first, second) { signed = none }
    }
  }

  if signed is some(gap) and gap < limit { limit = gap }
  not gap_of(clash) >= limit - (of_trades else site)
}

const one_km = 1_000_000_000

// Takes in a line at random, and returns its text. Most are about a pair that clashes now, and put
// it within a micrometer of being accepted. A survey has no tolerances.
pub fn PlainRules.add_any(
  edit self,
  edit rng: random.Rng,
  building: Building,
  is_survey: Bool,
) -> Text {
  var a = rng.below(building.parts.size - 1)
  var b = a + 1, gap = rng.below(20_001) - 10_000
  if rng.below(5) > 0 and rng.choice(building.clashes()) is some(clash) {
    (a, b, gap) = (clash.first, clash.second, gap_of(clash) + rng.below(3) - 1)
  }

  if rng.below(2) == 0 { swap(edit a, edit b) }
  missing = room_needed(building, a, b) - gap
  length = if rng.below(2) == 0 { rng.below(3) } else { missing.clamp(0, one_km) }
  line: Line = match rng.below(if is_survey { 3 } else { 6 }) {
    0 => :revoke(a, b)
    1 | 2 => :accept(a, b, gap.clamp(-one_km, one_km))
    3 => :site(length)
    else => :trades(building.trade(a), building.trade(b), length)
  }

  @lines.push(line)
  match line {
    :site(tolerance) => "tolerance {tolerance}e-3\n"
    :trades(one, other, tolerance) => "tolerance {one} {other} {tolerance}e-3\n"
    :accept(_, _, signed) =>
      "accept p{a} p{b} {signed.abs()}e-3 {if signed < 0 { "deep" } else { "apart" }}\n"
    :revoke(_, _) => "revoke p{a} p{b}\n"
  }
}
