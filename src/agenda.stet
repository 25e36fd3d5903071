// The rulings in some rounds, by pair. It says what a pair's sign-off will be after any of those
// rounds, which is what lets them be reviewed all at once.
import ./acceptance { Ruling, SignOff }
import ./model { Pair }

data Dated { round: Int, sign_off: SignOff? }

// A pair has at most one entry for each round, and they're in order.
pub type Agenda { by_pair: Map<Pair, List<Dated>> }

// A pair's sign-off after the first `count` rounds, if it began as `start`.
pub spec fn signed_after_rounds(
  rounds: [List<Ruling>],
  count: Int,
  pair: Pair,
  start: SignOff?,
) -> SignOff? {
  decreases max(count, 0)

  rulings = rounds.get(count - 1) else return start
  acceptance.signed_after_rulings(
    rulings,
    pair,
    signed_after_rounds(rounds, count - 1, pair, start),
  )
}

pub spec fn Agenda.signed_after(self, count: Int, pair: Pair, start: SignOff?) -> SignOff? {
  entries = @by_pair.get(pair) else return start
  if entries.find_last_where(entry => entry.round < count) is some(at) {
    entries[at].sign_off
  } else {
    start
  }
}

// Whether it's right about each of the first `count` rounds, and the time before them.
pub spec fn Agenda.is_for(self, rounds: [List<Ruling>], count: Int) -> Bool {
  every done in 0..=count {
    every pair: Pair {
      every start: SignOff? {
        @signed_after(done, pair, start) == signed_after_rounds(rounds, done, pair, start)
      }
    }
  }
}

spec fn Agenda.ends_before(self, count: Int) -> Bool {
  every pair: Pair {
    if @by_pair.get(pair) is some(entries) {
      every entry in entries { entry.round < count }
    }
  }
}

pub fn Agenda.new(rounds: [List<Ruling>]) -> Agenda {
  claim result.is_for(rounds, rounds.size)

  var agenda = Agenda { by_pair: Map() }
  for number, rulings in rounds {
    invariant agenda.is_for(rounds, number), agenda.ends_before(number)

    agenda.add_round(number, rulings)
  }

  agenda
}

fn Agenda.add_round(edit self, round: Size, rulings: [Ruling]) {
  proved require @ends_before(round)
  claim @ends_before(round + 1), @has_added(old self, round, rulings)

  for at, ruling in rulings {
    invariant @ends_before(round + 1), @has_added(old self, round, rulings[..at])

    @add(round, ruling.pair, ruling.sign_off)
  }
}

spec fn Agenda.has_added(self, earlier: Agenda, round: Int, rulings: [Ruling]) -> Bool {
  every pair: Pair {
    every start: SignOff? {
      @signed_after(round + 1, pair, start) == acceptance.signed_after_rulings(
        rulings,
        pair,
        earlier.signed_after(round, pair, start),
      )
        and every done in 0..=round {
          @signed_after(done, pair, start) == earlier.signed_after(done, pair, start)
        }
    }
  }
}

inline fn Agenda.add(edit self, round: Size, pair: Pair, sign_off: SignOff?) {
  proved require @ends_before(round + 1)
  claim @ends_before(round + 1)
  claim every count: Int {
    every other: Pair {
      every start: SignOff? {
        @signed_after(count, other, start)
          == if other == pair and count > round {
            sign_off
          } else {
            (old self).signed_after(count, other, start)
          }
      }
    }
  }

  edit entries = @by_pair.get_or_insert(pair, [])
  if entries.last()?.round == round { _ = entries.pop() }
  entries.push(Dated { round, sign_off })
}

// Returns the pair's sign-off after the first `count` rounds, if it began as `start`.
pub inline fn Agenda.look_up(self, count: Int, pair: Pair, start: SignOff?) -> SignOff? {
  claim result == @signed_after(count, pair, start)

  entries = @by_pair.get(pair) else return start
  latest = entries.last_where(entry => entry.round < count) else return start
  latest.sign_off
}
