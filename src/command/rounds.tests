// A survey's rounds of measurements.
import server/scenarios { CommandResult, becomes_true, start_command }
import ./sites { Site, example, lowered_duct, plant_room_list, plant_room_survey, shifted_tray }

test "the example's survey" with scenarios {
  rounds = """

    Round 1: 2 parts moved, 3 clashes now
    new      too close  duct (air) and tray (power): 80 mm apart, needs 150 mm
    changed  too close  main (water) and tray (power): 90 mm apart, needs 150 mm, was 120 mm apart
    new      too close  duct (air) and main (water): 40 mm apart, needs 50 mm
    cleared  overlap    beam-1 (steel) and duct (air): 120 mm deep

    Round 2: 1 part moved, 4 clashes now
    new      overlap    beam-1 (steel) and drain (water): 20 mm deep

    """
  expected = CommandResult { exit_code: 1, stdout: plant_room_list + rounds }
  expect example.run("model survey") == expected
  expect example.run("model -", input: plant_room_survey.replace("\n", "\r\n")) == expected
}

test "surveys build on each other, and the exit code is for the last state" with scenarios {
  site = Site { others: [("first", shifted_tray), ("second", lowered_duct)] }
  result = site.run("model first second")
  expect result.exit_code == 0 and result.stdout.contains("Round 2: 1 part moved, 0 clashes now")
}

test "a part's last measurement stands, and an empty round isn't reported" with scenarios {
  input = "\n\n{lowered_duct}# again\nmove duct 8000 -900 2700 8600 5000 3120\n \n\n# done\n"
  expect example.run("model -", input: input).stdout
    == "{plant_room_list}\nRound 1: 0 parts moved, 2 clashes now\n"
}

test "a join may come first or twice, and lasts through a move into its partner" with scenarios {
  model = """
    join bolt beam
    join hanger bolt
    part beam steel 0 0 3000 40000 300 3600 0
    part bolt steel 39000 140 2960 39020 160 3040 0
    part hanger fixings 38990 100 2500 39030 200 3002 0
    join beam bolt

    """
  survey = "move bolt 39000 140 3200 39020 160 3280\nmove hanger 38990 100 2500 39030 200 3000\n"
  expected = """
    Model: 3 parts, 1 clash
    overlap    beam (steel) and hanger (fixings): 2 mm deep

    Round 1: 2 parts moved, 0 clashes now
    cleared  overlap    beam (steel) and hanger (fixings): 2 mm deep

    """
  site = Site { model, survey }
  expect site.run("model survey") == CommandResult { stdout: expected }
}

test "untidy files are read as tidy ones are" with scenarios {
  model = "\u{feff}# Exported\r\npart\tmain#1  water 0 7e2 2400 1.2e4 800.0000 2500 50\r\n\r\n"
    + "  part bøyle power 0 920.5 2400 12000 1220 2460 150"
  survey = "\r\n\r\nmove bøyle 0 0 0 1 1 1\r\n# Measured again\r\n"
    + "move\tbøyle 0 920.5 2400 12000 1220 2460\r\n \r\n# Nothing on Tuesday\r\n\r\n"
    + "move main#1 0 700 2400 12000 825 2500"
  expected = """
    Model: 2 parts, 1 clash
    too close  main#1 (water) and bøyle (power): 120.5 mm apart, needs 150 mm

    Round 1: 0 parts moved, 1 clash now

    Round 2: 1 part moved, 1 clash now
    changed  too close  main#1 (water) and bøyle (power): 95.5 mm apart, needs 150 mm, was 120.5 mm apart

    """
  site = Site { model, survey }
  expect site.run("--all model survey") == CommandResult { exit_code: 1, stdout: expected }
}

test "each round is answered as it arrives" with scenarios {
  example.with_tool(() => {
    process = start_command("model -")
    expect becomes_true(1s, () => process.stdout() == plant_room_list)
    process.type_text("{shifted_tray}\n")
    expect becomes_true(1s, () => process.stdout().contains("cleared  too close  main"))
    process.type_text(lowered_duct)
    process.close_input()
    expect process.wait_for_exit(1m) == 0
  })
}
