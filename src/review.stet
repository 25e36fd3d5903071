// Works out how rounds change the open clashes. A pair's standing can only change if its clash did,
// or if the round has a decision about it, so no other pair is looked at.
part proofs/review

import parallel
import ./acceptance { Acceptance, Ruling, Standing, Terms }
import ./agenda { Agenda, signed_after_rounds }
import ./clashes { Change, Recheck, Verdicts }
import ./finder { Finder, Stage, change_in, shape_after, verdicts_in }
import ./geometry { Severity }
import ./model { Model, Pair }
import ./survey_round { Round }

// Makes a stage's decisions, and returns how each of its rounds changed the open clashes. The stage
// is one of the finder's last batch, and `found` is its recheck.
pub fn open_changes(
  edit accepting: Acceptance,
  checked: Finder,
  batch: [Round],
  stage: Stage,
  found: [Recheck],
) -> List<Recheck> {
  require stage.end <= batch.size, found.size == stage.end - stage.first
  claim result.size == found.size, identical(accepting.tolerances, old accepting.tolerances)
  claim every start: Model {
    if checked.has_made(start, batch) {
      every pair: Pair {
        accepting.signed(pair) == signed_after_rounds(
          stage_rulings(start, batch, stage),
          found.size,
          pair,
          (old accepting).signed(pair),
        )
      }
    }
  }

  claim every start: Model {
    if checked.has_made(start, batch) {
      every k, open in result {
        is_review_of(start, batch, old accepting, stage, k, found[k].changes, open.changes)
      }
    }
  }

  rounds = parallel.filled_by(found.size, k => rulings_in(checked, batch, u16(stage.first + k)))
  due = Agenda.new(rounds)
  open = parallel.filled_by(
    rounds.size,
    k => review_round(accepting, checked, batch, stage, due, k, found[k]),
  )
  for k, rulings in rounds {
    invariant every pair: Pair {
      accepting.signed(pair) == signed_after_rounds(rounds, k, pair, (old accepting).signed(pair))
    }

    accepting.apply_rulings(rulings)
  }

  open
}

fn rulings_in(checked: Finder, batch: [Round], round: u16) -> List<Ruling> {
  require round < batch.size
  claim every start: Model {
    if checked.has_made(start, batch) { result == round_rulings(start, batch, round) }
  }

  batch[round].decisions.map(decision => {
    Pair { first, second } = decision.pair
    decision.given_for(checked.shape_at_end(round, first), checked.shape_at_end(round, second))
  })
}

// A survey's sign-off is for the room that its pair needs after its round.
pub spec fn round_rulings(start: Model, batch: [Round], number: Int) -> List<Ruling> {
  round = batch.get(number) else return []
  round.decisions.map(
    decision => decision.given_for(
      shape_after(start, batch, number + 1, decision.pair.first),
      shape_after(start, batch, number + 1, decision.pair.second),
    )
  )
}

pub spec fn stage_rulings(start: Model, batch: [Round], stage: Stage) -> List<List<Ruling>> {
  List.filled_by(stage.end - stage.first, k => round_rulings(start, batch, stage.first + k))
}

// It takes the stage's round `k`, counted from 0.
fn review_round(
  accepting: Acceptance,
  checked: Finder,
  batch: [Round],
  stage: Stage,
  due: Agenda,
  k: Size,
  found: Recheck,
) -> Recheck {
  proved require stage.first + k < stage.end <= batch.size
  proved require every start: Model {
    if checked.has_made(start, batch) {
      due.is_for(stage_rulings(start, batch, stage), stage.end - stage.first)
    }
  }

  claim every start: Model {
    if checked.has_made(start, batch) {
      is_review_of(start, batch, accepting, stage, k, found.changes, result.changes)
    }
  }

  touched = touched_in(checked, batch, u16(stage.first + k), found.changes)
  changes = accepting.changes_among(due, k, touched)
  open = Recheck.new(found.moved_count, changes)
  prove every start: Model {
    if checked.has_made(start, batch) {
      is_review_of(start, batch, accepting, stage, k, found.changes, open.changes)
    }
  } by {
    proof round_is_reviewed(
      start, batch, accepting, stage, k, due, found.changes, touched, changes, open.changes,
    )
  }

  open
}

// Returns the pairs whose clash the round changed, and those that it decides about.
fn touched_in(checked: Finder, batch: [Round], round: u16, found: [Change]) -> List<Verdicts> {
  require round < batch.size
  claim every start: Model {
    if checked.has_made(start, batch) and are_changes_in(start, batch, round, found) {
      are_touched(start, batch, round, found, result)
    }
  }

  found.map(change => change.verdicts())
    + batch[round].decisions.map(decision => checked.verdicts(round, decision.pair))
}

// If the recheck made nothing up, then each change is how fresh checks before and after the round
// would differ. And none is missed, unless the recheck missed that pair's.
pub spec fn is_review_of(
  start: Model,
  batch: [Round],
  accepting: Acceptance,
  stage: Stage,
  k: Int,
  found: [Change],
  open: [Change],
) -> Bool {
  if not are_changes_in(start, batch, stage.first + k, found) { return true }
  (every change in open {
    fresh_change(start, batch, accepting, stage, k, change.clash().pair) == change
  })
    and every pair: Pair {
      if is_found(start, batch, stage.first + k, found, pair)
          and fresh_change(start, batch, accepting, stage, k, pair) is some(change) {
        open.has(change)
      }
    }
}

pub spec fn are_changes_in(start: Model, batch: [Round], number: Int, found: [Change]) -> Bool {
  every change in found {
    change_in(start, batch, number, change.clash().pair) == change
  }
}

pub spec fn is_found(
  start: Model,
  batch: [Round],
  number: Int,
  found: [Change],
  pair: Pair,
) -> Bool {
  if change_in(start, batch, number, pair) is some(change) { found.has(change) } else { true }
}

// `start` is the model as the batch began, and `accepting` has the sign-offs as the stage did.
pub spec fn fresh_change(
  start: Model,
  batch: [Round],
  accepting: Acceptance,
  stage: Stage,
  k: Int,
  pair: Pair,
) -> Change? {
  opaque

  claim if result is some(change) { change.clash().pair == pair }

  if stage.end > batch.size { return none }
  rounds = stage_rulings(start, batch, stage)
  terms = accepting.terms_of(pair)
  earlier = Terms { ..terms, signed: signed_after_rounds(rounds, k, pair, terms.signed) }
  later = Terms { ..terms, signed: signed_after_rounds(rounds, k + 1, pair, terms.signed) }
  Verdicts { before, after, .. } = verdicts_in(start, batch, stage.first + k, pair)
  acceptance.change_in_standing(pair, earlier.standing_of(before), later.standing_of(after))
}
