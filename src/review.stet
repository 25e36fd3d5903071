// Works out how a round changes the open clashes. A pair's standing can only change if its clash
// did, or if the round has a decision about it, so no other pair is looked at.
import ./acceptance { Acceptance, Decision }
import ./clashes { Recheck }
import ./finder { Finder }

// The round is one of the finder's last batch, and `found` is its recheck.
pub fn open_changes(
  edit accepting: Acceptance,
  finder: Finder,
  round: u16,
  found: Recheck,
  decisions: [Decision],
) -> Recheck {
  touched = found.changes.map(change => change.verdicts())
    + decisions.map(decision => finder.verdicts(round, decision.pair))
  Recheck.new(found.moved_count, accepting.follow(finder.model.shapes, touched, decisions))
}
