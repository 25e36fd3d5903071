part of moves

// Whether it has its round's last measurement of its part, or none if there's none.
spec fn Pending.stands(self, rounds: [Round]) -> Bool {
  rounds.get(@round) is some(round) and @index == round.parts.find_last_where(one => one == @part)
}

// Whether it has the zone's parts that change in the first `count` rounds, in order. Of the last
// round's measurements, it only needs those from `first_index` on.
spec fn is_dealt(
  pending: [Pending],
  zone: Int,
  rounds: [Round],
  count: Int,
  first_index: Int,
) -> Bool {
  (every k, one in pending {
    one.round < count
      and one.stands(rounds)
      and zone_of(one.part) == zone
      and every j in 0..k { pending[j].round <= one.round }
  })
    and every number, round in rounds {
      every index, part in round.parts {
        if zone_of(part) == zone
            and (number < count - 1 or (number == count - 1 and index >= first_index)) {
          any one in pending { one.round == number and one.part == part }
        }
      }
    }
    and every number, round in rounds {
      every part: PartId {
        if zone_of(part) == zone
            and number < count
            and round.clearances.has(part)
            and not round.parts.has(part) {
          any one in pending { one.round == number and one.part == part }
        }
      }
    }
}

// How these changes leave a part, counting only those before that round.
spec fn left_by(
  done: [Pending],
  rounds: [Round],
  end_round: Int,
  part: PartId,
  start: Shape,
) -> Shape {
  last = done.last() else return start
  earlier = left_by(done[..done.size - 1], rounds, end_round, part, start)
  if last.part == part and last.round < end_round and rounds.get(last.round) is some(round) {
    round.applied(part, earlier)
  } else {
    earlier
  }
}

// Whether a part and its history are as these changes leave them.
spec fn follows(
  zone: History,
  part: PartId,
  now: Shape,
  start: Shape,
  done: [Pending],
  rounds: [Round],
) -> Bool {
  now == left_by(done, rounds, rounds.size, part, start) and every round in 0..=rounds.size {
    zone.before(round, part, now) == left_by(done, rounds, round, part, start)
  }
}

proof fn all_are_made(pending: [Pending], rounds: [Round], part: PartId, start: Shape) {
  require is_dealt(pending, zone_of(part), rounds, rounds.size, 0)

  claim every count in 0..=rounds.size {
    left_by(pending, rounds, count, part, start) == shape_after(rounds, count, part, start)
  }

  made_up_to(pending, rounds, rounds.size, part, start)
}

proof fn made_up_to(pending: [Pending], rounds: [Round], end: Int, part: PartId, start: Shape) {
  require is_dealt(pending, zone_of(part), rounds, rounds.size, 0), 0 <= end <= rounds.size
  decreases end

  claim every count in 0..=end {
    left_by(pending, rounds, count, part, start) == shape_after(rounds, count, part, start)
  }

  none_is_before_the_first(pending, rounds, part, start)
  if end == 0 { return }
  made_up_to(pending, rounds, end - 1, part, start)
  one_round_is_made(pending, rounds, end - 1, part, start)

  // The part was dealt if the last round says anything about it.
  prove if rounds[end - 1].parts.has(part) or rounds[end - 1].clearances.has(part) {
    pending.any(one => one.round == end - 1 and one.part == part)
  }

  prove left_by(pending, rounds, end, part, start) == shape_after(rounds, end, part, start)
}

proof fn none_is_before_the_first(done: [Pending], rounds: [Round], part: PartId, start: Shape) {
  claim left_by(done, rounds, 0, part, start) == start
}

proof fn one_round_is_made(
  done: [Pending],
  rounds: [Round],
  number: Int,
  part: PartId,
  start: Shape,
) {
  require number >= 0,
    every k, one in done {
      one.stands(rounds) and every j in 0..k { done[j].round <= one.round }
    }

  claim if not done.any(one => one.round == number and one.part == part) {
    left_by(done, rounds, number + 1, part, start) == left_by(done, rounds, number, part, start)
  }

  claim every one in done {
    if one.round == number and one.part == part {
      left_by(done, rounds, number + 1, part, start)
        == rounds[number].applied(part, left_by(done, rounds, number, part, start))
    }
  }

  if done.size > 0 {
    one_round_is_made(done[..done.size - 1], rounds, number, part, start)
  }
}
