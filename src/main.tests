// These tests run the real main on a simulated machine.
import random
import server/scenarios { CommandResult, becomes_true, run_command, start_command, write_file }
import ./command/sites {
  lowered_duct, main_and_tray, plant_room, plant_room_list, plant_room_survey, refused,
  shifted_tray, survey_forms,
}
import ./plain { Building }
import ./plain_accepting { PlainRules }
import ./plain_report { Flags, PlainReport }

fn with_tool(scene: fn()) {
  scenarios.run(
    main,
    autostart: false,
    files: [("model", plant_room), ("survey", plant_room_survey)],
    scene,
  )
}

test "a bad line in the accept file stops the run before anything is printed" with scenarios {
  model = "part beam steel 0 0 0 1000 500 500 0\npart duct air 960 0 0 2000 500 500 0\n"
  accepts = "tolerance 5\ntolerance steel Air 50\n"
  with_tool(() => {
    write_file("model", model)
    write_file("accepts", accepts)
    expect run_command("--accept accepts model")
      == refused("accepts:2: the model has no trade called Air")
  })
}

// Makes up some rounds, and returns each one's lines with the whole result that's due. If there are
// rules, the rounds also sign off and revoke.
fn any_rounds(
  edit rng: random.Rng,
  take building: Building,
  take rules: PlainRules?,
  flags: Flags,
  round_count: Size,
) -> (List<Text>, CommandResult) {
  var report = PlainReport.new(flags, building, rules), rounds = List<Text>()
  has_clearances = rng.below(3) > 0
  for _ in 0..round_count {
    var round = ""
    for _ in 0..=rng.below(4) {
      if edit rules is some(given) and rng.below(2) == 0 {
        round.add(given.add_any(edit rng, building, true))
      } else {
        round.add(building.any_survey_line(edit rng, has_clearances))
      }
    }

    rounds.push("{round}\n")
    if edit rules is some(given) { given.take_effect(building) }
    report.add_round(building, rules)
  }

  (rounds, CommandResult { exit_code: report.exit_code(), stdout: report.text })
}

fn options_for(flags: Flags) -> Text {
  "{if flags.is_full { "--full " } else { "" }}{if flags.shows_all { "--all " } else { "" }}"
}

test "it prints what comparing every pair would, after each round" (seed: u64) with scenarios {
  var rng = random.new(seed)
  flags = Flags { is_full: each(false, true) }
  building = plain.any_building(edit rng, 12)
  (rounds, expected) = any_rounds(edit rng, building, none, flags, 3)
  with_tool(() => {
    write_file("model", building.model_file())
    expect run_command("{options_for(flags)}model -", input: rounds.join("")) == expected
  })
}

test "--accept prints what judging every pair afresh would, after each round" (seed: u64)
    with scenarios {
  var rng = random.new(seed), rules = PlainRules.new(), accepts = ""
  flags = Flags { is_full: each(false, true), shows_all: each(false, true) }
  building = Building { ..plain.any_building(edit rng, 8), trade_count: 3 }
  for _ in 0..rng.below(8) { accepts.add(rules.add_any(edit rng, building, false)) }
  rules.take_effect(building)
  (rounds, expected) = any_rounds(edit rng, building, rules, flags, 12)
  command = "{options_for(flags)}--accept accepts model survey -"
  with_tool(() => {
    write_file("model", building.model_file())
    write_file("accepts", accepts)
    write_file("survey", rounds[..9].join(""))
    expect run_command(command, input: rounds[9..].join("")) == expected
  })
}

// Deals the lines out among some files, in order. A file may get none.
fn any_split(edit rng: random.Rng, all: [Text]) -> List<List<Text>> {
  var files: List<List<Text>> = [[]]
  for line in all {
    while rng.below(3) == 0 { files.push([]) }
    files[files.size - 1].push(line)
  }

  files
}

fn any_accept_lines(edit rng: random.Rng, building: Building) -> List<Text> {
  var rules = PlainRules.new()
  List.filled_by(rng.below(12), _ => {
    if rng.below(5) == 0 { "\n" } else { rules.add_any(edit rng, building, false) }
  })
}

fn accept_options(count: Int) -> Text { List.filled_by(count, k => "--accept a{k}").join(" ") }

test "splitting accept lines among files never changes the answer" (seed: u64) with scenarios {
  var rng = random.new(seed)
  var building = Building { ..plain.any_building(edit rng, 6), trade_count: 3 }
  (model_file, all) = (building.model_file(), any_accept_lines(edit rng, building))
  input = List.filled_by(4, _ => building.any_survey_line(edit rng, true)).join("\n")
  files = any_split(edit rng, all).map(some_lines => {
    text = some_lines.join("")
    if rng.below(2) == 0 { text } else { "{text.trim_suffix("\n")}" }
  })

  with_tool(() => {
    write_file("model", model_file)
    write_file("whole", all.join(""))
    for k, text in files { write_file("a{k}", text) }
    expected = run_command("--accept whole model -", input: input)
    expect expected.stderr == ""
    expect run_command("{accept_options(files.size)} model -", input: input) == expected
  })
}

test "the first fault in any of the accept files is the one that's named" (seed: u64)
    with scenarios {
  var rng = random.new(seed)
  building = Building { ..plain.any_building(edit rng, 6), trade_count: 3 }
  all = any_accept_lines(edit rng, building)
  var files = any_split(edit rng, all), missing = Set<Int>(), first = ""

  // Each kind is noticed at a different step. The faults are put in from last to first.
  faults: List<(Text, Text)> = [
    ("tolerance t nope 1\n", "the model has no trade called nope"),
    ("revoke p0 nope\n", "the model has no part called nope"),
    ("nope\n", "expected `tolerance [TRADE TRADE] MM`, {accept_file.decision_forms}"),
  ]
  for k in reverse 0..files.size {
    for at in reverse 0..files[k].size + 1 {
      if rng.below(6) > 0 { continue }
      (line, message) = faults[rng.below(faults.size)]
      files[k].insert(at, line)
      first = "a{k}:{at + 1}: {message}"
    }

    if rng.below(4) == 0 {
      missing.add(k)
      first = "a{k}: no such file or folder"
    }
  }

  if first == "" { return }
  with_tool(() => {
    write_file("model", building.model_file())
    for k, some_lines in files {
      if not missing.has(k) { write_file("a{k}", some_lines.join("")) }
    }

    expect run_command("{accept_options(files.size)} model") == refused(first)
  })
}

test "a missing accept file is an error" with scenarios {
  with_tool(() => {
    expect run_command("--accept missing model") == refused("missing: no such file or folder")
  })
}

test "an accept file can't correct a clearance" with scenarios {
  message = "accepts:2: expected `tolerance [TRADE TRADE] MM`, `accept NAME NAME MM apart|deep` or `revoke NAME NAME`"
  with_tool(() => {
    write_file("model", main_and_tray)
    write_file("accepts", "tolerance 5\nclearance tray 100\n")
    expect run_command("--accept accepts model") == refused(message)
  })
}

test "two accept files are read as one" with scenarios {
  model = """
    part main water 0 700 2400 12000 800 2500 50
    part tray power 0 920 2400 12000 1220 2460 150
    part beam steel 0 5000 0 1000 5500 500 0
    part duct air 700 5000 0 2000 5500 500 0
    part post steel 0 8000 0 1000 8500 500 0
    part vent air 750 8000 0 2000 8500 500 0
    """
  tolerances = """
    accept beam duct 300 deep
    accept post vent 250 deep
    tolerance water power 0
    """
  expected = """
    Model: 6 parts, 3 clashes, 2 open
    overlap    post (steel) and vent (air): 250 mm deep
    too close  main (water) and tray (power): 120 mm apart, needs 150 mm

    """
  with_tool(() => {
    write_file("model", model)
    write_file("tolerances", tolerances)
    write_file("signed", "tolerance 200\nrevoke vent post\n")
    expect run_command("--accept tolerances --accept signed model")
      == CommandResult { exit_code: 1, stdout: expected }
  })
}

test "a bad or missing accept file is named, though a good one follows it" with scenarios {
  with_tool(() => {
    write_file("model", main_and_tray)
    write_file("first", "# Agreed on site\ntolerance 5\n\n")
    write_file("second", "tolerance 6\naccept main Tray 120 apart\n")
    write_file("third", "tolerance 200\n")
    expect run_command("--accept first --accept second --accept third model")
      == refused("second:2: the model has no part called Tray")
    expect run_command("--accept missing --accept third model")
      == refused("missing: no such file or folder")
  })
}
