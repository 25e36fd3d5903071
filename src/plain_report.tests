// The slow and obvious way to write the report, which judges every pair afresh after each round. It
// calls none of the program's code.
import ./plain { Building, PlainClash }
import ./plain_accepting { PlainRules }

pub data Flags { is_full: Bool, shows_all: Bool = false }

pub type PlainReport {
  flags: Flags,
  // How things stood when they were last reported.
  building: Building,
  judged: Judged,
  round_count: Int,
  pub readonly text: Text,
}

// There are no rules without --accept.
pub fn PlainReport.new(flags: Flags, building: Building, rules: PlainRules?) -> PlainReport {
  judged = judge_afresh(building, rules)
  heading =
    "Model: {building.parts.size} parts, {plain_count(judged)}{plain_open_count(judged, rules)}\n"
  text = heading + plain_open_list(building, judged, flags.shows_all)
  PlainReport { flags, building, judged, round_count: 0, text }
}

pub fn PlainReport.add_round(edit self, building: Building, rules: PlainRules?) {
  judged = judge_afresh(building, rules)
  moved = building.moved_since(@building).with_noun("part", "parts")
  @round_count += 1
  @text.add("\nRound {@round_count}: {moved} moved, ")
  @text.add("{plain_count(judged)} now{plain_open_count(judged, rules)}\n")
  @text.add(
    if @flags.is_full {
      plain_open_list(building, judged, @flags.shows_all)
    } else {
      plain_open_changes(building, @judged, judged)
    }
  )
  (@building, @judged) = (building, judged)
}

pub fn PlainReport.exit_code(self) -> Int {
  if @judged.any(one => one.1) { 1 } else { 0 }
}

// What a fresh check gives: every clash, and whether it's open.
type Judged = List<(PlainClash, Bool)>

fn judge_afresh(building: Building, rules: PlainRules?) -> Judged {
  building.clashes()
    .map(clash => (clash, rules.map(given => given.is_open(building, clash)) else true))
}

fn plain_count(judged: Judged) -> Text { judged.size.with_noun("clash", "clashes") }

fn plain_open_count(judged: Judged, rules: PlainRules?) -> Text {
  if rules is none { "" } else { ", {judged.count(one => one.1)} open" }
}

fn plain_open_list(building: Building, judged: Judged, shows_all: Bool) -> Text {
  var list = ""
  for (clash, is_open) in judged {
    if is_open { list.add("{plain_line(building, clash)}\n") }
    if shows_all and not is_open { list.add("{plain_line(building, clash)}, accepted\n") }
  }

  list
}

fn plain_open_changes(building: Building, before: Judged, after: Judged) -> Text {
  var open = "", accepted = "", cleared = ""
  for (clash, is_open) in after {
    line = plain_line(building, clash)
    (was, was_open) = before.first_where(one => one.0.is_same_pair(clash)) else {
      if is_open { open.add("new      {line}\n") }
      continue
    }

    var ending = ""
    needs_differ = was.required != clash.required
    tells_why = was.is_overlap and clash.is_overlap and needs_differ and was_open != is_open
    if tells_why { ending.add(", needs {plain_millimeters(clash.required)}") }
    if plain_measure(was) != plain_measure(clash) { ending.add(", was {plain_measure(was)}") }
    if tells_why or (not was.is_overlap and not clash.is_overlap and needs_differ) {
      ending.add(", needed {plain_millimeters(was.required)}")
    }

    ending.add("\n")
    if was_open and is_open and plain_line(building, was) != line {
      open.add("changed  {line}{ending}")
    }

    if is_open and not was_open { open.add("reopened {line}{ending}") }
    if was_open and not is_open { accepted.add("accepted {line}{ending}") }
  }

  for (was, was_open) in before {
    if was_open and not after.any(one => one.0.is_same_pair(was)) {
      cleared.add("cleared  {plain_line(building, was)}\n")
    }
  }

  open + accepted + cleared
}

fn plain_millimeters(micrometers: Int) -> Text {
  var text = "{micrometers / 1000}.{(micrometers % 1000).zero_pad(3)}"
  while text.ends_with("0") { _ = text.pop() }
  "{text.trim_suffix(".")} mm"
}

fn plain_measure(clash: PlainClash) -> Text {
  "{plain_millimeters(clash.amount)} {if clash.is_overlap { "deep" } else { "apart" }}"
}

fn plain_line(building: Building, clash: PlainClash) -> Text {
  (a, b) = (clash.first, clash.second)
  found = "p{a} ({building.trade(a)}) and p{b} ({building.trade(b)}): {plain_measure(clash)}"
  if clash.is_overlap { return "overlap    {found}" }
  "too close  {found}, needs {plain_millimeters(clash.required)}"
}
