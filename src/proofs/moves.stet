part of moves

// Whether it's its round's last measurement of its part.
spec fn Pending.stands(self, rounds: [Round]) -> Bool {
  rounds.get(@round) is some(round)
    and is_last(round.parts, @index)
    and round.parts[@index] == @part
}

spec fn is_last(parts: [PartId], index: Int) -> Bool {
  0 <= index < parts.size and every later in index + 1..parts.size { parts[later] != parts[index] }
}

// Whether it has just the zone's measurements that stand in the first `count` rounds, in order. Of
// the last round's, it only needs those from `first_index` on.
spec fn is_dealt(
  pending: [Pending],
  zone: Int,
  rounds: [Round],
  count: Int,
  first_index: Int,
) -> Bool {
  (every k, one in pending {
    one.round < count
      and one.stands(rounds)
      and zone_of(one.part) == zone
      and every j in 0..k { pending[j].round <= one.round }
  })
    and every number, round in rounds {
      every index, part in round.parts {
        if zone_of(part) == zone
            and (number < count - 1 or (number == count - 1 and index >= first_index)) {
          any one in pending { one.round == number and one.part == part }
        }
      }
    }
}

// Where these measurements leave a part, counting only those before that round.
spec fn left_by(
  done: [Pending],
  rounds: [Round],
  end_round: Int,
  part: PartId,
  start: Bounds,
) -> Bounds {
  last = done.last() else return start
  if last.part == part
      and last.round < end_round
      and rounds.get(last.round)?.bounds.get(last.index) is some(bounds) {
    return bounds
  }

  left_by(done[..done.size - 1], rounds, end_round, part, start)
}

// Whether a part and its history are as these measurements leave them.
spec fn follows(
  zone: History,
  part: PartId,
  now: Shape,
  start: Shape,
  done: [Pending],
  rounds: [Round],
) -> Bool {
  now == Shape { ..start, bounds: left_by(done, rounds, rounds.size, part, start.bounds) }
    and every round in 0..=rounds.size {
      zone.before(round, part, now.bounds) == left_by(done, rounds, round, part, start.bounds)
    }
}

proof fn all_are_made(pending: [Pending], rounds: [Round], part: PartId, start: Bounds) {
  require is_dealt(pending, zone_of(part), rounds, rounds.size, 0)

  claim every count in 0..=rounds.size {
    left_by(pending, rounds, count, part, start) == bounds_after(rounds, count, part, start)
  }

  made_up_to(pending, rounds, rounds.size, part, start)
}

proof fn made_up_to(pending: [Pending], rounds: [Round], end: Int, part: PartId, start: Bounds) {
  require is_dealt(pending, zone_of(part), rounds, rounds.size, 0), 0 <= end <= rounds.size
  decreases end

  claim every count in 0..=end {
    left_by(pending, rounds, count, part, start) == bounds_after(rounds, count, part, start)
  }

  none_is_before_the_first(pending, rounds, part, start)
  if end == 0 { return }
  made_up_to(pending, rounds, end - 1, part, start)
  one_round_is_made(pending, rounds, end - 1, part, start)

  // The last round has a measurement of the part just when one was dealt.
  prove rounds[end - 1].parts.has(part)
    == pending.any(one => one.round == end - 1 and one.part == part)
  prove left_by(pending, rounds, end, part, start) == bounds_after(rounds, end, part, start)
}

proof fn none_is_before_the_first(done: [Pending], rounds: [Round], part: PartId, start: Bounds) {
  claim left_by(done, rounds, 0, part, start) == start
}

proof fn one_round_is_made(
  done: [Pending],
  rounds: [Round],
  number: Int,
  part: PartId,
  start: Bounds,
) {
  require number >= 0,
    every k, one in done {
      one.stands(rounds) and every j in 0..k { done[j].round <= one.round }
    }

  claim if not done.any(one => one.round == number and one.part == part) {
    left_by(done, rounds, number + 1, part, start) == left_by(done, rounds, number, part, start)
  }

  claim every one in done {
    if one.round == number and one.part == part {
      left_by(done, rounds, number + 1, part, start) == rounds[number].bounds[one.index]
    }
  }

  if done.size > 0 {
    one_round_is_made(done[..done.size - 1], rounds, number, part, start)
  }
}
