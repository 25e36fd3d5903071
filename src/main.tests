// Compares the command's whole output with the plain model's, on random sites. The tests of each
// rule are in command/.
import random
import server/scenarios { CommandResult }
import ./command/sites { Site }
import ./plain { Building }
import ./plain_accepting { PlainRules }
import ./plain_report { Flags, PlainReport }

// Makes up some rounds, and returns each one's lines with the whole result that's due. If there are
// rules, the rounds also sign off and revoke.
fn any_rounds(
  edit rng: random.Rng,
  take building: Building,
  take rules: PlainRules?,
  flags: Flags,
  round_count: Size,
) -> (List<Text>, CommandResult) {
  var report = PlainReport.new(flags, building, rules), rounds = List<Text>()
  has_clearances = rng.below(3) > 0
  for _ in 0..round_count {
    var round = ""
    for _ in 0..=rng.below(4) {
      if edit rules is some(given) and rng.below(2) == 0 {
        round.add(given.add_any(edit rng, building, true))
      } else {
        round.add(building.any_survey_line(edit rng, has_clearances))
      }
    }

    rounds.push("{round}\n")
    if edit rules is some(given) { given.take_effect(building) }
    report.add_round(building, rules)
  }

  (rounds, CommandResult { exit_code: report.exit_code(), stdout: report.text })
}

fn options_for(flags: Flags) -> Text {
  "{if flags.is_full { "--full " } else { "" }}{if flags.shows_all { "--all " } else { "" }}"
}

test "it prints what comparing every pair would, after each round" (seed: u64) with scenarios {
  var rng = random.new(seed)
  flags = Flags { is_full: each(false, true) }
  building = plain.any_building(edit rng, 12)
  (rounds, expected) = any_rounds(edit rng, building, none, flags, 3)
  site = Site { model: building.model_file() }
  expect site.run("{options_for(flags)}model -", input: rounds.join("")) == expected
}

test "--accept prints what judging every pair afresh would, after each round" (seed: u64)
    with scenarios {
  var rng = random.new(seed), rules = PlainRules.new(), accepts = ""
  flags = Flags { is_full: each(false, true), shows_all: each(false, true) }
  building = Building { ..plain.any_building(edit rng, 8), trade_count: 3 }
  for _ in 0..rng.below(8) { accepts.add(rules.add_any(edit rng, building, false)) }
  rules.take_effect(building)
  (rounds, expected) = any_rounds(edit rng, building, rules, flags, 12)
  command = "{options_for(flags)}--accept accepts model survey -"
  site = Site { model: building.model_file(), accepts, survey: rounds[..9].join("") }
  expect site.run(command, input: rounds[9..].join("")) == expected
}
