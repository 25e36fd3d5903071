// The decisions in some rounds, by pair. It says what a pair's sign-off will be after any of those
// rounds, which is what lets them be reviewed all at once.
import ./acceptance { Decision, Gap }
import ./model { Pair }
import ./survey { Round }

data Dated { round: Int, gap: Gap? }

// A pair has at most one entry for each round, and they're in order.
pub type Agenda { by_pair: Map<Pair, List<Dated>> }

// A pair's sign-off after the first `count` rounds, if it began as `start`.
pub spec fn signed_after_rounds(rounds: [Round], count: Int, pair: Pair, start: Gap?) -> Gap? {
  decreases max(count, 0)

  round = rounds.get(count - 1) else return start
  acceptance.signed_after(
    round.decisions,
    pair,
    signed_after_rounds(rounds, count - 1, pair, start),
  )
}

pub spec fn Agenda.tells(self, count: Int, pair: Pair, start: Gap?) -> Gap? {
  entries = @by_pair.get(pair) else return start
  if entries.find_last_where(entry => entry.round < count) is some(at) {
    entries[at].gap
  } else {
    start
  }
}

// Whether it's right about each of the first `count` rounds, and the time before them.
pub spec fn Agenda.is_for(self, rounds: [Round], count: Int) -> Bool {
  every done in 0..=count {
    every pair: Pair {
      every start: Gap? {
        @tells(done, pair, start) == signed_after_rounds(rounds, done, pair, start)
      }
    }
  }
}

spec fn Agenda.ends_before(self, count: Int) -> Bool {
  every pair: Pair {
    if @by_pair.get(pair) is some(entries) {
      every entry in entries { entry.round < count }
    }
  }
}

pub fn Agenda.new(rounds: [Round]) -> Agenda {
  claim result.is_for(rounds, rounds.size)

  var agenda = Agenda { by_pair: Map() }
  for number, round in rounds {
    invariant agenda.is_for(rounds, number), agenda.ends_before(number)

    agenda.add_round(number, round.decisions)
  }

  agenda
}

fn Agenda.add_round(edit self, round: Size, decisions: [Decision]) {
  proved require @ends_before(round)
  claim @ends_before(round + 1), @has_added(old self, round, decisions)

  for at, decision in decisions {
    invariant @ends_before(round + 1), @has_added(old self, round, decisions[..at])

    @add(round, decision.pair, decision.gap)
  }
}

spec fn Agenda.has_added(self, earlier: Agenda, round: Int, decisions: [Decision]) -> Bool {
  every pair: Pair {
    every start: Gap? {
      @tells(round + 1, pair, start)
          == acceptance.signed_after(decisions, pair, earlier.tells(round, pair, start))
        and every done in 0..=round {
          @tells(done, pair, start) == earlier.tells(done, pair, start)
        }
    }
  }
}

inline fn Agenda.add(edit self, round: Size, pair: Pair, gap: Gap?) {
  proved require @ends_before(round + 1)
  claim @ends_before(round + 1)
  claim every count: Int {
    every other: Pair {
      every start: Gap? {
        @tells(count, other, start)
          == if other == pair and count > round {
            gap
          } else {
            (old self).tells(count, other, start)
          }
      }
    }
  }

  edit entries = @by_pair.get_or_insert(pair, [])
  if entries.last()?.round == round { _ = entries.pop() }
  entries.push(Dated { round, gap })
}

// Returns the pair's sign-off after the first `count` rounds, if it began as `start`.
pub inline fn Agenda.signed_after(self, count: Int, pair: Pair, start: Gap?) -> Gap? {
  claim result == @tells(count, pair, start)

  entries = @by_pair.get(pair) else return start
  latest = entries.last_where(entry => entry.round < count) else return start
  latest.gap
}
