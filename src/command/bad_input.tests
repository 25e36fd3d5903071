// A model or a survey that's missing or has a bad line. accept_files.tests has the accept files'.
import server/scenarios { CommandResult, run_command, write_file }
import ./sites {
  Site, example, lowered_duct, main_and_tray, plant_room, plant_room_list, refused, shifted_tray,
  survey_forms,
}

test "a bad model prints no list, and exits with 2" with scenarios {
  site = Site { others: [("bad", "{plant_room}join duct dcut\n")] }
  expect site.run("bad") == refused("bad:13: the model has no part called dcut")
  expect site.run("missing") == refused("missing: no such file or folder")
  expect site.run("").exit_code == 2
}

test "each kind of bad line is named, and says what's wrong" with scenarios {
  (line, message) = each(
    (
      "part b t 0 0 0 1 1 1",
      "expected `part NAME TRADE X0 Y0 Z0 X1 Y1 Z1 CLEARANCE` or `join NAME NAME`",
    ),
    ("part a u 0 0 0 1 1 1 0", "there's already a part called a"),
    ("clearance a 5", "expected `part NAME TRADE X0 Y0 Z0 X1 Y1 Z1 CLEARANCE` or `join NAME NAME`"),
    ("join a a", "a can't be joined to itself"),
    ("# note\rjoin a b", "lines have to end in LF or CR LF, and not in CR alone"),
    (
      "part b t 0 0 0 1 1 0.0001 0",
      "0.0001 isn't a coordinate: millimeters, with at most 3 decimals, within 10,000 km of 0",
    ),
    (
      "part b t 0 0 0 1 1 1 -1",
      "-1 isn't a clearance: millimeters, with at most 3 decimals, from 0 to 1 km",
    ),
    ("part b\u{1b} t 0 0 0 1 1 1 0", "b\\x1b has a control character in it"),
  )
  site = Site { others: [("bad", "part a t 0 0 0 1 1 1 0\n{line}\n")] }
  expect site.run("bad") == refused("bad:2: {message}")
}

test "a line that isn't UTF-8 is named" with scenarios {
  example.with_tool(() => {
    write_file("bad", concat(["\n\npart ", [0xff], " t 0 0 0 1 1 1 0\n"]))
    expect run_command("bad") == refused("bad:3: the line isn't UTF-8 text")
  })
}

test "a missing survey is an error" with scenarios {
  expect example.run("model missing")
    == CommandResult { ..refused("missing: no such file or folder"), stdout: plant_room_list }
}

test "a bad measurement stops the run before its round is reported" with scenarios {
  (line, message) = each(
    ("move dcut 0 0 0 1 1 1", "the model has no part called dcut"),
    ("move dcut 2 0 0 1 1 1", "the model has no part called dcut"),
    ("clearance dcut -1", "the model has no part called dcut"),
    ("move duct 0 0 0 1 1", "expected {survey_forms}"),
    ("join duct main", "expected {survey_forms}"),
    ("clearance duct", "expected `clearance NAME MM`"),
    (
      "clearance duct 1000000.001",
      "1000000.001 isn't a clearance: millimeters, with at most 3 decimals, from 0 to 1 km",
    ),
    ("move duct 2 0 0 1 1 1", "the box ends at 1, before it starts at 2"),
  )
  expect example.run("model -", input: "{shifted_tray}{line}\n")
    == CommandResult { ..refused("standard input:2: {message}"), stdout: plant_room_list }
}

test "the rounds before a bad measurement are reported, and none after it" with scenarios {
  input = "{shifted_tray}\n{lowered_duct}\n{lowered_duct}move duct\n\n{shifted_tray}"
  site = Site { others: [("good", "{shifted_tray}\n{lowered_duct}"), ("bad", input)] }
  (file, name) = each(("bad", "bad"), ("-", "standard input"))
  expect site.run("model {file} good", input: input) == CommandResult {
    ..refused("{name}:6: expected {survey_forms}"),
    stdout: site.run("model good").stdout,
  }
}

test "a clearance for an unknown part stops the run before its round is reported" with scenarios {
  survey = "clearance tray 140\n\nclearance main 0\nclearance Tray 100\n"
  expected = """
    Model: 2 parts, 1 clash
    too close  main (water) and tray (power): 120 mm apart, needs 150 mm

    Round 1: 0 parts moved, 1 clash now
    changed  too close  main (water) and tray (power): 120 mm apart, needs 140 mm, needed 150 mm

    """
  message = "survey:4: the model has no part called Tray"
  site = Site { model: main_and_tray, survey }
  expect site.run("model survey") == CommandResult { ..refused(message), stdout: expected }
}

test "a negative clearance stops the run before its round is reported" with scenarios {
  expected = """
    Model: 2 parts, 1 clash
    too close  main (water) and tray (power): 120 mm apart, needs 150 mm

    """
  message = "survey:2: -1 isn't a clearance: millimeters, with at most 3 decimals, from 0 to 1 km"
  site = Site { model: main_and_tray, survey: "clearance tray 100\nclearance main -1\n" }
  expect site.run("model survey") == CommandResult { ..refused(message), stdout: expected }
}

test "a bad line in a survey stops the run before its round's sign-offs count" with scenarios {
  forms = "`move NAME X0 Y0 Z0 X1 Y1 Z1`, `clearance NAME MM`, `accept NAME NAME MM apart|deep` or `revoke NAME NAME`"
  (line, message): (Text, Text) = each(
    ("tolerance 5", "expected {forms}"),
    ("revoke duct dcut", "the model has no part called dcut"),
    ("accept duct duct 5 deep", "duct can't be paired with itself"),
    (
      "accept duct main -5 apart",
      "-5 isn't a tolerance or a gap: millimeters, with at most 3 decimals, from 0 to 1 km",
    ),
  )
  site = Site { accepts: "" }
  stdout = plant_room_list.replace("clashes", "clashes, 2 open")
  expect site.run("--accept accepts model -", input: "accept main tray 0 apart\n{line}\n\n")
    == CommandResult { ..refused("standard input:2: {message}"), stdout }
}

test "of a survey's bad lines of several kinds, the first is named" with scenarios {
  survey = """
    accept main tray 120 apart

    move tray 0 900 2400 12000 1200 2460
    revoke main trey

    clearance mian 60

    move dcut 0 0 0 1 1 1

    nonsense

    """
  stdout = """
    Model: 2 parts, 1 clash, 1 open
    too close  main (water) and tray (power): 120 mm apart, needs 150 mm

    Round 1: 0 parts moved, 1 clash now, 0 open
    accepted too close  main (water) and tray (power): 120 mm apart, needs 150 mm

    """
  site = Site { model: main_and_tray, survey, accepts: "" }
  expect site.run("--accept accepts model survey")
    == CommandResult { ..refused("survey:4: the model has no part called trey"), stdout }
}

test "without --accept, a survey can't sign off" with scenarios {
  model = "part beam steel 0 0 0 1000 500 500 0\npart duct air 960 0 0 2000 500 500 0\n"
  survey = """
    move duct 970 0 0 2000 500 500

    accept beam duct 30 deep
    """
  expected = """
    Model: 2 parts, 1 clash
    overlap    beam (steel) and duct (air): 40 mm deep

    Round 1: 1 part moved, 1 clash now
    changed  overlap    beam (steel) and duct (air): 30 mm deep, was 40 mm deep

    """
  site = Site { model, survey }
  expect site.run("model survey")
    == CommandResult { ..refused("survey:3: expected {survey_forms}"), stdout: expected }
}

test "a misspelt survey line is told each form that it may have" with scenarios {
  stdout = """
    Model: 2 parts, 1 clash
    too close  main (water) and tray (power): 120 mm apart, needs 150 mm

    """
  message = "survey:1: expected {survey_forms}"
  site = Site { model: main_and_tray, survey: "clearence tray 200\n" }
  expect site.run("model survey") == CommandResult { ..refused(message), stdout }
}

test "in any file, a line of an unknown kind is told of just the kinds that the file takes"
    with scenarios {
  command = each("tried", "model tried", "--accept tried model", "--accept empty model tried")
  (keyword, rest) = each(
    ("part", "bolt steel 0 0 0 1 1 1 0"),
    ("join", "main tray"),
    ("move", "tray 0 0 0 1 1 1"),
    ("clearance", "tray 200"),
    ("tolerance", "5"),
    ("accept", "main tray 120 apart"),
    ("revoke", "main tray"),
  )
  start = if command == "tried" { main_and_tray } else { "" }
  site = Site {
    model: main_and_tray,
    others: [("empty", ""), ("tried", "{start}{keyword} {rest}\n")],
  }

  site.with_tool(() => {
    is_taken = run_command(command).stderr == ""
    write_file("tried", "{start}{keyword}s {rest}\n")
    result = run_command(command)
    expect result.exit_code == 2 and result.stderr.contains("`{keyword} ") == is_taken
  })
}
