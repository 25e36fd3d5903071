// Works out how rounds change the open clashes. A pair's standing can only change if its clash did,
// or if the round has a decision about it, so no other pair is looked at.
import parallel
import ./acceptance { Acceptance }
import ./agenda { Agenda }
import ./clashes { Recheck }
import ./finder { Finder, Stage }
import ./survey { Round }

// Makes a stage's decisions, and returns how each of its rounds changed the open clashes. The stage
// is one of the finder's last batch, and `found` is its recheck.
pub fn open_changes(
  edit accepting: Acceptance,
  finder: Finder,
  batch: [Round],
  stage: Stage,
  found: [Recheck],
) -> List<Recheck> {
  rounds = batch[stage.first..stage.end]
  due = Agenda.new(rounds)
  open = parallel.filled_by(rounds.size, k => {
    touched = found[k].changes.map(change => change.verdicts())
      + rounds[k].decisions.map(decision => finder.verdicts(u16(stage.first + k), decision.pair))
    Recheck.new(found[k].moved_count, accepting.changes_among(finder.model.shapes, due, k, touched))
  })

  for round in rounds { accepting.decide(round.decisions) }
  open
}
