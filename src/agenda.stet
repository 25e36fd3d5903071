// The decisions in some rounds, by pair. It says what a pair's sign-off will be after any of those
// rounds, which is what lets them be reviewed all at once.
import ./acceptance { Gap }
import ./model { Pair }
import ./survey { Round }

data Dated { round: Int, gap: Gap? }

// A pair has at most one entry for each round, and they're in order.
pub type Agenda { by_pair: Map<Pair, List<Dated>> }

pub fn Agenda.new(rounds: [Round]) -> Agenda {
  var agenda = Agenda { by_pair: Map() }
  for number, round in rounds {
    for decision in round.decisions { agenda.add(number, decision.pair, decision.gap) }
  }

  agenda
}

inline fn Agenda.add(edit self, round: Int, pair: Pair, gap: Gap?) {
  edit entries = @by_pair.get_or_insert(pair, [])
  if entries.last()?.round == round { _ = entries.pop() }
  entries.push(Dated { round, gap })
}

// Returns the pair's sign-off after the first `count` rounds, if it began as `start`.
pub inline fn Agenda.signed_after(self, count: Int, pair: Pair, start: Gap?) -> Gap? {
  entries = @by_pair.get(pair) else return start
  latest = entries.last_where(entry => entry.round < count) else return start
  latest.gap
}
