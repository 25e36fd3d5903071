part of review

// Whether each has its pair's real verdicts, and they have every pair that was found or decided.
spec fn are_touched(
  start: Model,
  batch: [Round],
  number: Int,
  found: [Change],
  touched: [Verdicts],
) -> Bool {
  round = batch.get(number) else return false
  (every one in touched { one == verdicts_in(start, batch, number, one.pair) })
    and (every change in found {
      any one in touched { one.pair == change.clash().pair }
    })
    and every decision in round.decisions {
      any one in touched { one.pair == decision.pair }
    }
}

proof fn round_is_reviewed(
  start: Model,
  batch: [Round],
  accepting: Acceptance,
  stage: Stage,
  k: Size,
  due: Agenda,
  found: [Change],
  touched: [Verdicts],
  changes: [Change],
  open: [Change],
) {
  require stage.first + k < stage.end <= batch.size
  require due.is_for(stage_rulings(start, batch, stage), stage.end - stage.first)
  require if are_changes_in(start, batch, stage.first + k, found) {
    are_touched(start, batch, stage.first + k, found, touched)
  }

  require accepting.are_changes_among(due, k, touched, changes)
  require every kept in open { changes.has(kept) }
  require every change in changes {
    any kept in open { kept.clash().pair == change.clash().pair }
  }

  claim is_review_of(start, batch, accepting, stage, k, found, open)

  if are_changes_in(start, batch, stage.first + k, found) {
    // The agenda has the right sign-offs.
    prove every one in touched {
      accepting.change_of(due, k, one) == fresh_change(start, batch, accepting, stage, k, one.pair)
    }

    prove every change in changes {
      fresh_change(start, batch, accepting, stage, k, change.clash().pair) == change
    }

    prove every pair: Pair {
      if is_found(start, batch, stage.first + k, found, pair)
          and fresh_change(start, batch, accepting, stage, k, pair) is some(change) {
        changes.has(change)
      }
    } by {
      a_change_needs_a_cause(start, batch, accepting, stage, k, pair)
    }
  }
}

// This is why the pairs that weren't touched needn't be looked at.
proof fn a_change_needs_a_cause(
  start: Model,
  batch: [Round],
  accepting: Acceptance,
  stage: Stage,
  k: Size,
  pair: Pair,
) {
  require stage.first + k < stage.end <= batch.size

  claim fresh_change(start, batch, accepting, stage, k, pair) is none
    or change_in(start, batch, stage.first + k, pair) is not none
    or any decision in batch[stage.first + k].decisions { decision.pair == pair }
}
