part of moves

// Whether it has its round's last measurement of its part, or none if there's none.
spec fn Pending.stands(self, rounds: [Round]) -> Bool {
  rounds.get(@round) is some(round) and @index == round.parts.find_last_where(one => one == @part)
}

// Whether it has the zone's parts that change in the first `count` rounds, in order.
spec fn is_dealt(pending: [Pending], zone: Int, rounds: [Round], count: Int) -> Bool {
  is_in_order(pending, zone, rounds, count) and every number, round in rounds {
    every part: PartId {
      if zone_of(part) == zone
          and number < count
          and (round.parts.has(part) or round.clearances.has(part)) {
        has_pending(pending, number, part)
      }
    }
  }
}

// Whether each is for this zone, and stands in one of the first `count` rounds.
spec fn is_in_order(pending: [Pending], zone: Int, rounds: [Round], count: Int) -> Bool {
  every k, one in pending {
    one.round < count
      and one.stands(rounds)
      and zone_of(one.part) == zone
      and every j in 0..k { pending[j].round <= one.round }
  }
}

spec fn has_pending(pending: [Pending], round: Int, part: PartId) -> Bool {
  any one in pending { one.round == round and one.part == part }
}

spec fn was_dealt(dealt: [List<Pending>], round: Int, part: PartId) -> Bool {
  dealt.get(zone_of(part)) is some(pending) and has_pending(pending, round, part)
}

// Whether it's only been added to since, and is in order up to the end of that round.
spec fn extends(
  dealt: [List<Pending>],
  earlier: [List<Pending>],
  rounds: [Round],
  number: Int,
) -> Bool {
  dealt.size == earlier.size
    and (every zone, pending in dealt { is_in_order(pending, zone, rounds, number + 1) })
    and every round: Int {
      every part: PartId {
        if was_dealt(earlier, round, part) { was_dealt(dealt, round, part) }
      }
    }
}

// How these changes leave a part, counting only those before that round.
spec fn left_by(
  done: [Pending],
  rounds: [Round],
  end_round: Int,
  part: PartId,
  start: Shape,
) -> Shape {
  last = done.last() else return start
  earlier = left_by(done[..done.size - 1], rounds, end_round, part, start)
  if last.part == part and last.round < end_round and rounds.get(last.round) is some(round) {
    round.applied(part, earlier)
  } else {
    earlier
  }
}

// Whether a part and its history are as these changes leave them.
spec fn follows(
  zone: History,
  part: PartId,
  now: Shape,
  start: Shape,
  done: [Pending],
  rounds: [Round],
) -> Bool {
  now == left_by(done, rounds, rounds.size, part, start) and every round in 0..=rounds.size {
    zone.before(round, part, now) == left_by(done, rounds, round, part, start)
  }
}

proof fn all_are_made(pending: [Pending], rounds: [Round], part: PartId, start: Shape) {
  require is_dealt(pending, zone_of(part), rounds, rounds.size)

  claim every count in 0..=rounds.size {
    left_by(pending, rounds, count, part, start) == shape_after(rounds, count, part, start)
  }

  made_up_to(pending, rounds, rounds.size, part, start)
}

proof fn made_up_to(pending: [Pending], rounds: [Round], end: Int, part: PartId, start: Shape) {
  require is_dealt(pending, zone_of(part), rounds, rounds.size), 0 <= end <= rounds.size
  decreases end

  claim every count in 0..=end {
    left_by(pending, rounds, count, part, start) == shape_after(rounds, count, part, start)
  }

  if end == 0 { return }
  made_up_to(pending, rounds, end - 1, part, start)
  one_round_is_made(pending, rounds, end - 1, part, start)

  // The part was dealt if the last round says anything about it.
  prove if rounds[end - 1].parts.has(part) or rounds[end - 1].clearances.has(part) {
    pending.any(one => one.round == end - 1 and one.part == part)
  }
}

proof fn one_round_is_made(
  done: [Pending],
  rounds: [Round],
  number: Int,
  part: PartId,
  start: Shape,
) {
  require number >= 0,
    every k, one in done {
      one.stands(rounds) and every j in 0..k { done[j].round <= one.round }
    }

  claim if not done.any(one => one.round == number and one.part == part) {
    left_by(done, rounds, number + 1, part, start) == left_by(done, rounds, number, part, start)
  }

  claim every one in done {
    if one.round == number and one.part == part {
      left_by(done, rounds, number + 1, part, start)
        == rounds[number].applied(part, left_by(done, rounds, number, part, start))
    }
  }

  if done.size > 0 {
    one_round_is_made(done[..done.size - 1], rounds, number, part, start)
  }
}
