// Gives parts the places and clearances that a batch of rounds found, each zone's on its own core.
part proofs/moves

import ./batches { max_rounds }
import ./geometry { Shape }
import ./history { History }
import ./model { PartId }
import ./shapes { Packed, Shapes, Unpacked, place_in_zone, zone_of }
import ./survey_round { Round, shape_after }

// How many parts' records are asked for ahead of their use.
const prefetch_distance = 32

// A part that a round changes, and where its measurement is there. It has none if the round only
// gives it a clearance.
data Pending { round: u16, part: PartId, index: Size? }

// Whether `now` has each part as the last round left it, and the histories have it as each began.
pub spec fn are_made(now: Shapes, histories: [History], start: Shapes, rounds: [Round]) -> Bool {
  now.count == start.count and every part: PartId {
    part >= now.count
      or (histories.get(zone_of(part)) is some(zone)
        and is_replayed(zone, part, now.at(part), start.at(part), rounds))
  }
}

pub spec fn is_replayed(
  zone: History,
  part: PartId,
  now: Shape,
  start: Shape,
  rounds: [Round],
) -> Bool {
  now == shape_after(rounds, rounds.size, part, start) and every round in 0..=rounds.size {
    zone.before(round, part, now) == shape_after(rounds, round, part, start)
  }
}

// There's a history for each zone. `is_due` is room to tick off each of the model's parts.
pub fn make_all(edit all: Shapes, edit histories: [History], edit is_due: [Bool], rounds: [Round]) {
  require rounds.size <= max_rounds
  claim are_made(all, histories, old all, rounds)

  pending = deal(rounds, histories.size, edit is_due)
  all.each_zone(edit histories, (number, edit zone, edit packed, edit unpacked) => {
    // The zones before this one are done, and the others haven't been touched.
    invariant all.count == old all.count,
      histories.size == old histories.size,
      every part: PartId {
        part >= all.count
          or if zone_of(part) < number {
            is_replayed(histories[zone_of(part)], part, all.at(part), (old all).at(part), rounds)
          } else {
            all.at(part) == (old all).at(part)
          }
      }

    make_in_zone(number, pending[number], rounds, edit zone, edit packed, edit unpacked)
  })
}

// Returns the parts that change in each zone, in the order of their rounds. If a round has two
// measurements of a part, it only gives the later one.
fn deal(rounds: [Round], zone_count: Size, edit is_due: [Bool]) -> List<List<Pending>> {
  claim result.size == zone_count
  claim every zone, pending in result { is_dealt(pending, zone, rounds, rounds.size) }

  var dealt = List.filled_by(zone_count, _ => List<Pending>())
  for number, round in rounds {
    invariant dealt.size == zone_count,
      every zone, pending in dealt { is_dealt(pending, zone, rounds, number) }

    // A part that's also measured is dealt once, with its measurement.
    for part, _ in round.clearances { is_due[part] = false }
    for part in round.parts { is_due[part] = true }
    deal_unmeasured(rounds, u16(number), is_due, edit dealt)
    deal_measured(rounds, u16(number), edit is_due, edit dealt)
  }

  dealt
}

inline fn deal_unmeasured(
  rounds: [Round],
  number: u16,
  is_measured: [Bool],
  edit dealt: [List<Pending>],
) {
  proved require number < rounds.size, extends(dealt, dealt, rounds, number)
  proved require every part, _ in rounds[number].clearances {
    is_measured.get(part) == rounds[number].parts.has(part)
  }

  claim extends(dealt, old dealt, rounds, number)
  claim every part, _ in rounds[number].clearances {
    rounds[number].parts.has(part) or was_dealt(dealt, number, part)
  }

  round = rounds[number]
  for part, _ in round.clearances {
    if not is_measured[part] {
      dealt[zone_of(part)].push(Pending { round: number, part, index: none })
    }
  }
}

inline fn deal_measured(
  rounds: [Round],
  number: u16,
  edit is_due: [Bool],
  edit dealt: [List<Pending>],
) {
  proved require number < rounds.size, extends(dealt, dealt, rounds, number)
  proved require every part in rounds[number].parts { is_due.get(part) == true }
  claim extends(dealt, old dealt, rounds, number)
  claim every part in rounds[number].parts { was_dealt(dealt, number, part) }

  parts = rounds[number].parts
  for index, part in reverse parts {
    invariant every k in 0..parts.size {
      parts[k] < is_due.size
        and is_due[parts[k]] == every later in index..parts.size { parts[later] != parts[k] }
    }

    if replace(edit is_due[part], false) {
      dealt[zone_of(part)].push(Pending { round: number, part, index })
    }
  }
}

simd fn make_in_zone(
  number: Int,
  pending: [Pending],
  rounds: [Round],
  edit zone: History,
  edit packed: [Packed],
  edit unpacked: Unpacked,
) {
  proved require rounds.size <= max_rounds, is_dealt(pending, number, rounds, rounds.size)
  claim packed.size == old packed.size
  claim every part: PartId {
    if zone_of(part) == number and place_in_zone(part) < packed.size {
      is_replayed(
        zone,
        part,
        unpacked.shape_in(packed, part),
        (old unpacked).shape_in(old packed, part),
        rounds,
      )
    }
  }

  zone.start_batch(if pending.is_empty() { 0 } else { rounds.size })
  for one in pending.first_items(prefetch_distance) { prefetch(one, rounds, zone, packed) }
  for at, Pending { round, part, index } in pending {
    invariant every other: PartId {
      if zone_of(other) == number and place_in_zone(other) < packed.size {
        follows(
          zone,
          other,
          unpacked.shape_in(packed, other),
          (old unpacked).shape_in(old packed, other),
          pending[..at],
          rounds,
        )
      }
    }

    if pending.get(at + prefetch_distance) is some(later) { prefetch(later, rounds, zone, packed) }
    was = shapes.get_in_zone(packed, unpacked, part)
    now = Shape {
      bounds: if index is some(k) { rounds[round].bounds[k] } else { was.bounds },
      clearance: rounds[round].clearances.get(part) else was.clearance,
    }

    prove pending[..at + 1][..at] == pending[..at]
    shapes.set_in_zone(edit packed, edit unpacked, part, now)
    zone.record(round, part, was, now)
  }

  prove every part: PartId {
    if zone_of(part) == number and place_in_zone(part) < packed.size {
      is_replayed(
        zone,
        part,
        unpacked.shape_in(packed, part),
        (old unpacked).shape_in(old packed, part),
        rounds,
      )
    }
  } by {
    proof all_are_made(pending, rounds, part, (old unpacked).shape_in(old packed, part))
  }
}

inline fn prefetch(one: Pending, rounds: [Round], zone: History, packed: [Packed]) {
  packed.prefetch(place_in_zone(one.part))
  zone.prefetch(one.part)
  if one.index is some(index) { rounds[one.round].bounds.prefetch(index) }
}
