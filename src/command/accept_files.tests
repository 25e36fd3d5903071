// Reading one accept file or several, and naming the first fault in them.
import random
import server/scenarios { CommandResult }
import ../decision_lines
import ../plain { Building }
import ../plain_accepting { PlainRules }
import ./sites { Site, example, main_and_tray, refused }

test "two accept files are read as one" with scenarios {
  model = """
    part main water 0 700 2400 12000 800 2500 50
    part tray power 0 920 2400 12000 1220 2460 150
    part beam steel 0 5000 0 1000 5500 500 0
    part duct air 700 5000 0 2000 5500 500 0
    part post steel 0 8000 0 1000 8500 500 0
    part vent air 750 8000 0 2000 8500 500 0
    """
  tolerances = """
    accept beam duct 300 deep
    accept post vent 250 deep
    tolerance water power 0
    """
  expected = """
    Model: 6 parts, 3 clashes, 2 open
    overlap    post (steel) and vent (air): 250 mm deep
    too close  main (water) and tray (power): 120 mm apart, needs 150 mm

    """
  site = Site {
    model,
    others: [("tolerances", tolerances), ("signed", "tolerance 200\nrevoke vent post\n")],
  }

  expect site.run("--accept tolerances --accept signed model")
    == CommandResult { exit_code: 1, stdout: expected }
}

test "a missing accept file is an error" with scenarios {
  expect example.run("--accept missing model") == refused("missing: no such file or folder")
}

test "a bad line in the accept file stops the run before anything is printed" with scenarios {
  model = "part beam steel 0 0 0 1000 500 500 0\npart duct air 960 0 0 2000 500 500 0\n"
  accepts = "tolerance 5\ntolerance steel Air 50\n"
  site = Site { model, accepts }
  expect site.run("--accept accepts model")
    == refused("accepts:2: the model has no trade called Air")
}

test "an accept file can't correct a clearance" with scenarios {
  message = "accepts:2: expected `tolerance [TRADE TRADE] MM`, `accept NAME NAME MM apart|deep` or `revoke NAME NAME`"
  site = Site { model: main_and_tray, accepts: "tolerance 5\nclearance tray 100\n" }
  expect site.run("--accept accepts model") == refused(message)
}

test "an unknown trade is named before a later file that's missing" with scenarios {
  site = Site {
    model: main_and_tray,
    others: [
      ("site", "# Laser scan\ntolerance 5"),
      ("empty", ""),
      ("trades", "tolerance water gas 10\ntolerance water power 0\n"),
    ],
  }

  expect site.run("--accept site --accept empty --accept trades --accept missing model")
    == refused("trades:1: the model has no trade called gas")
}

test "a bad model is named before a bad accept file" with scenarios {
  model = "{main_and_tray}# The return\npart main water 0 500 2400 12000 600 2500 50\n"
  site = Site { model, accepts: "tolerance five\n" }
  expect site.run("--accept accepts model")
    == refused("model:4: there's already a part called main")
}

test "a bad or missing accept file is named, though a good one follows it" with scenarios {
  site = Site {
    model: main_and_tray,
    others: [
      ("first", "# Agreed on site\ntolerance 5\n\n"),
      ("second", "tolerance 6\naccept main Tray 120 apart\n"),
      ("third", "tolerance 200\n"),
    ],
  }

  expect site.run("--accept first --accept second --accept third model")
    == refused("second:2: the model has no part called Tray")
  expect site.run("--accept missing --accept third model")
    == refused("missing: no such file or folder")
}

// Deals the lines out among some files, in order. A file may get none.
fn any_split(edit rng: random.Rng, all: [Text]) -> List<List<Text>> {
  var files: List<List<Text>> = [[]]
  for line in all {
    while rng.below(3) == 0 { files.push([]) }
    files[files.size - 1].push(line)
  }

  files
}

fn any_accept_lines(edit rng: random.Rng, building: Building) -> List<Text> {
  var rules = PlainRules.new()
  List.filled_by(rng.below(12), _ => {
    if rng.below(5) == 0 { "\n" } else { rules.add_any(edit rng, building, false) }
  })
}

fn accept_options(count: Int) -> Text { List.filled_by(count, k => "--accept a{k}").join(" ") }

test "splitting accept lines among files never changes the answer" (seed: u64) with scenarios {
  var rng = random.new(seed)
  var building = Building { ..plain.any_building(edit rng, 6), trade_count: 3 }
  (model_file, all) = (building.model_file(), any_accept_lines(edit rng, building))
  input = List.filled_by(4, _ => building.any_survey_line(edit rng, true)).join("\n")
  files = any_split(edit rng, all).map(some_lines => {
    text = some_lines.join("")
    if rng.below(2) == 0 { text } else { "{text.trim_suffix("\n")}" }
  })

  var site = Site { model: model_file, accepts: all.join("") }
  for k, text in files { site.others.push(("a{k}", text)) }
  expected = site.run("--accept accepts model -", input: input)
  expect expected.stderr == ""
  expect site.run("{accept_options(files.size)} model -", input: input) == expected
}

test "the first fault in any of the accept files is the one that's named" (seed: u64)
    with scenarios {
  var rng = random.new(seed)
  building = Building { ..plain.any_building(edit rng, 6), trade_count: 3 }
  all = any_accept_lines(edit rng, building)
  var files = any_split(edit rng, all), missing = Set<Int>(), first = ""

  // Each kind is noticed at a different step. The faults are put in from last to first.
  faults: List<(Text, Text)> = [
    ("tolerance t nope 1\n", "the model has no trade called nope"),
    ("revoke p0 nope\n", "the model has no part called nope"),
    ("nope\n", "expected `tolerance [TRADE TRADE] MM`, {decision_lines.forms}"),
  ]
  for k in reverse 0..files.size {
    for at in reverse 0..files[k].size + 1 {
      if rng.below(6) > 0 { continue }
      (line, message) = faults[rng.below(faults.size)]
      files[k].insert(at, line)
      first = "a{k}:{at + 1}: {message}"
    }

    if rng.below(4) == 0 {
      missing.add(k)
      first = "a{k}: no such file or folder"
    }
  }

  if first == "" { return }
  var site = Site { model: building.model_file() }
  for k, some_lines in files {
    if not missing.has(k) { site.others.push(("a{k}", some_lines.join(""))) }
  }

  expect site.run("{accept_options(files.size)} model") == refused(first)
}
