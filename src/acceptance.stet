// Which clashes are accepted, since they're within tolerance or signed off, and which are open.
import parallel
import ./agenda { Agenda }
import ./clashes { Change, Clash, Verdicts }
import ./geometry { Clearance, Severity, Shape, max_clearance }
import ./model { Pair }

// How many pairs' records are asked for ahead of their use.
const prefetch_distance = 16

// How far apart a pair was signed off at, or minus how deep.
pub type Gap = Int where -max_clearance <= it <= max_clearance

// It signs off a pair, or revokes its sign-off if there's no gap.
pub data Decision { pair: Pair, gap: Gap? }

// It only holds while its pair needs no more than `room`.
pub data SignOff { gap: Gap, room: Clearance }

// A decision that has taken effect.
pub data Ruling { pair: Pair, sign_off: SignOff? }

// It takes the pair's two parts, as they are when the decision takes effect.
pub inline fn Decision.given_for(self, a: Shape, b: Shape) -> Ruling {
  claim result.pair == @pair and result.sign_off?.gap == @gap
  claim if result.sign_off is some(signed) { signed.room == max(a.clearance, b.clearance) }

  room = max(a.clearance, b.clearance)
  Ruling { pair: @pair, sign_off: @gap.map(gap => SignOff { gap, room }) }
}

// A pair's sign-off after these rulings, if it began as `start`.
pub spec fn signed_after_rulings(rulings: [Ruling], pair: Pair, start: SignOff?) -> SignOff? {
  if rulings.find_last_where(one => one.pair == pair) is some(at) {
    rulings[at].sign_off
  } else {
    start
  }
}

pub type TradeId = u32

pub type Tolerances {
  site: Clearance,
  // Each key has its lower id first.
  between: Map<(TradeId, TradeId), Clearance>,
  // Each part's trade. It's only needed if some trades have a tolerance of their own.
  trades: List<TradeId>,
}

// The tolerance between two trades, in either order.
pub spec fn Tolerances.of_trades(self, a: TradeId, b: TradeId) -> Clearance {
  @between.get(if a < b { (a, b) } else { (b, a) }) else @site
}

pub spec fn Tolerances.of_parts(self, pair: Pair) -> Clearance {
  (some(a), some(b)) = (@trades.get(pair.first), @trades.get(pair.second)) else return @site
  @of_trades(a, b)
}

pub fn Tolerances.new(site: Clearance, take trades: List<TradeId>) -> Tolerances {
  claim every a: TradeId {
    every b: TradeId { result.of_trades(a, b) == site }
  }

  Tolerances { site, between: Map(), trades }
}

pub fn Tolerances.set(edit self, a: TradeId, b: TradeId, tolerance: Clearance) {
  claim every x: TradeId {
    every y: TradeId {
      @of_trades(x, y)
        == if (x, y) == (a, b) or (y, x) == (a, b) { tolerance } else { (old self).of_trades(x, y) }
    }
  }

  @between.put((min(a, b), max(a, b)), tolerance)
}

inline fn Tolerances.for_pair(self, pair: Pair) -> Clearance {
  claim result == @of_parts(pair)

  if @between.is_empty() { return @site }
  (a, b) = (@trades[pair.first], @trades[pair.second])
  @between.get((min(a, b), max(a, b))) else @site
}

pub type Acceptance { pub readonly tolerances: Tolerances, sign_offs: Map<Pair, SignOff> }

pub spec fn Acceptance.signed(self, pair: Pair) -> SignOff? { @sign_offs.get(pair) }

pub spec fn Acceptance.terms_of(self, pair: Pair) -> Terms {
  Terms { signed: @signed(pair), tolerance: @tolerances.of_parts(pair) }
}

pub fn Acceptance.new(take tolerances: Tolerances) -> Acceptance {
  Acceptance { tolerances, sign_offs: Map() }
}

// A later ruling on a pair replaces an earlier one.
pub fn Acceptance.apply_rulings(edit self, rulings: [Ruling]) {
  claim every pair: Pair {
    @signed(pair) == signed_after_rulings(rulings, pair, (old self).signed(pair))
  }

  claim identical(@tolerances, old @tolerances)

  for Ruling { pair, sign_off } in rulings {
    match sign_off {
      some(signed) => @sign_offs.put(pair, signed)
      none => @sign_offs.swap_remove(pair)
    }
  }
}

// All that a pair's clash is judged by, besides its severity.
pub data Terms { signed: SignOff?, tolerance: Clearance }

inline fn Acceptance.terms(self, pair: Pair) -> Terms {
  claim result == @terms_of(pair)

  Terms { signed: @sign_offs.get(pair), tolerance: @tolerances.for_pair(pair) }
}

pub type Standing = clear | accepted(Severity) | open(Severity)

// A clash is accepted if it's within tolerance of the clearance, or of a sign-off that was given
// for at least that much room.
pub spec fn Terms.standing_of(self, verdict: Severity?) -> Standing {
  severity = verdict else return :clear
  required = match severity {
    :overlap(_, length) | :too_close(_, length) => length
  }

  if is_within(severity, required, @tolerance)
      or (@signed is some(signed)
        and required <= signed.room
        and is_within(severity, signed.gap, @tolerance)) {
    :accepted(severity)
  } else {
    :open(severity)
  }
}

pub spec fn is_within(severity: Severity, limit: Int, tolerance: Int) -> Bool {
  match severity {
    :overlap(depth, _) => limit + depth <= tolerance
    :too_close(distance, _) => limit - distance <= tolerance
  }
}

inline fn Terms.standing(self, verdict: Severity?) -> Standing {
  claim result == @standing_of(verdict)

  severity = verdict else return :clear
  var limit: Int = severity.required()
  if @signed is some(SignOff { gap, room }) and severity.required() <= room {
    limit = min(limit, gap)
  }

  if severity.gap() >= limit - @tolerance { :accepted(severity) } else { :open(severity) }
}

pub inline fn Acceptance.is_open(self, clash: Clash) -> Bool {
  @terms(clash.pair).standing(clash.severity) is :open(_)
}

// They stay in the same order.
pub fn Acceptance.open_among(self, clashes: [Clash]) -> List<Clash> {
  claim result
    == clashes.filter(clash => @terms_of(clash.pair).standing_of(clash.severity) is :open(_))

  parallel.filter(clashes, clash => @is_open(clash))
}

// Returns how the open clashes change among these pairs, in one of the agenda's rounds. None of its
// rulings has been made yet.
pub fn Acceptance.changes_among(
  self,
  agenda: Agenda,
  round: Int,
  touched: [Verdicts],
) -> List<Change> {
  claim @are_changes_among(agenda, round, touched, result)

  var changes = List<Change>()
  for one in touched.first_items(prefetch_distance) { @prefetch(one.pair) }
  for k, Verdicts { pair, before, after } in touched {
    invariant @are_changes_among(agenda, round, touched[..k], changes)

    if touched.get(k + prefetch_distance) is some(later) { @prefetch(later.pair) }
    terms = @terms(pair)
    was = Terms { ..terms, signed: agenda.look_up(round, pair, terms.signed) }
    now = Terms { ..terms, signed: agenda.look_up(round + 1, pair, terms.signed) }
    if change_in_standing(pair, was.standing(before), now.standing(after)) is some(change) {
      changes.push(change)
    }
  }

  changes
}

// Whether none is made up, and none is missed.
pub spec fn Acceptance.are_changes_among(
  self,
  agenda: Agenda,
  round: Int,
  touched: [Verdicts],
  changes: [Change],
) -> Bool {
  (every change in changes {
    any one in touched { @change_of(agenda, round, one) == change }
  })
    and every one in touched {
      if @change_of(agenda, round, one) is some(change) { changes.has(change) }
    }
}

pub spec fn Acceptance.change_of(self, agenda: Agenda, round: Int, one: Verdicts) -> Change? {
  terms = @terms_of(one.pair)
  earlier = Terms { ..terms, signed: agenda.signed_after(round, one.pair, terms.signed) }
  later = Terms { ..terms, signed: agenda.signed_after(round + 1, one.pair, terms.signed) }
  change_in_standing(one.pair, earlier.standing_of(one.before), later.standing_of(one.after))
}

inline fn Acceptance.prefetch(self, pair: Pair) {
  for part in [pair.first, pair.second] { @tolerances.trades.prefetch(part) }
}

// Returns none if the pair is open neither before nor after, or is open with the same severity.
pub inline fn change_in_standing(pair: Pair, before: Standing, after: Standing) -> Change? {
  claim match result {
    none => before == after or (before is not :open(_) and after is not :open(_))
    some(:appeared(clash)) => before is :clear and after == :open(clash.severity)
    some(:altered(clash, was)) =>
      before == :open(was) and after == :open(clash.severity) and before != after
    some(:reopened(clash, was)) => before == :accepted(was) and after == :open(clash.severity)
    some(:accepted(clash, was)) => before == :open(was) and after == :accepted(clash.severity)
    some(:cleared(clash)) => before == :open(clash.severity) and after is :clear
  }

  claim if result is some(change) { change.clash().pair == pair }

  match (before, after) {
    (:clear, :open(severity)) => :appeared(Clash { pair, severity })
    (:open(was), :open(severity)) => Change.between(pair, was, severity)
    (:accepted(was), :open(severity)) => :reopened(Clash { pair, severity }, was)
    (:open(was), :accepted(severity)) => :accepted(Clash { pair, severity }, was)
    (:open(severity), :clear) => :cleared(Clash { pair, severity })
    (:clear | :accepted(_), :clear | :accepted(_)) => none
  }
}

// Two parts whose clash is accepted are never nearer, or deeper in each other, than was allowed.
// It's about where they are, so it makes no difference how they got there.
pub proof fn nothing_worse_is_hidden(a: Shape, b: Shape, terms: Terms) {
  require terms.standing_of(geometry.clash(a, b)) is :accepted(_)

  claim keep_to(a, b, max(a.clearance, b.clearance) - terms.tolerance)
    or (terms.signed is some(signed)
      and a.clearance <= signed.room
      and b.clearance <= signed.room
      and keep_to(a, b, signed.gap - terms.tolerance))
}

// Whether two parts are at least that far apart, or if it's negative, can be parted by that much.
pub spec fn keep_to(a: Shape, b: Shape, gap: Int) -> Bool {
  if geometry.overlaps(a.bounds, b.bounds) { return geometry.can_part(a.bounds, b.bounds, -gap) }
  gap <= 0 or geometry.squared_distance(a.bounds, b.bounds) >= gap * gap
}

// A pair that needs more room than it was signed off for is judged as if it hadn't been.
pub proof fn a_sign_off_hides_no_greater_need(a: Shape, b: Shape, terms: Terms) {
  require terms.signed is some(signed) and (a.clearance > signed.room or b.clearance > signed.room)

  claim terms.standing_of(geometry.clash(a, b))
    == Terms { ..terms, signed: none }.standing_of(geometry.clash(a, b))
}

// With no tolerance and no sign-off, every clash is open.
pub proof fn nothing_is_accepted_unasked(a: Shape, b: Shape) {
  claim Terms { signed: none, tolerance: 0 }.standing_of(geometry.clash(a, b)) is not :accepted(_)
}
