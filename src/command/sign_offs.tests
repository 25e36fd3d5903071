// Signing a pair off, and how long that holds.
import server/scenarios { CommandResult, becomes_true, start_command }
import ./sites { Site, main_and_tray }

test "small moves add up past a sign-off, which outlasts the clash" with scenarios {
  model = "part beam steel 0 0 0 1000 500 500 0\npart duct air 880 0 0 2000 500 500 25\n"
  accepts = "tolerance 5\naccept duct beam 120 deep\n"
  survey = """
    move duct 877 0 0 2000 500 500

    move duct 875 0 0 2000 500 500

    move duct 874 0 0 2000 500 500

    move duct 870 0 0 2000 500 500

    move duct 876 0 0 2000 500 500

    move duct 1100 0 0 2000 500 500

    move duct 1010 0 0 2000 500 500
    """
  expected = """
    Model: 2 parts, 1 clash, 0 open

    Round 1: 1 part moved, 1 clash now, 0 open

    Round 2: 1 part moved, 1 clash now, 0 open

    Round 3: 1 part moved, 1 clash now, 1 open
    reopened overlap    beam (steel) and duct (air): 126 mm deep, was 125 mm deep

    Round 4: 1 part moved, 1 clash now, 1 open
    changed  overlap    beam (steel) and duct (air): 130 mm deep, was 126 mm deep

    Round 5: 1 part moved, 1 clash now, 0 open
    accepted overlap    beam (steel) and duct (air): 124 mm deep, was 130 mm deep

    Round 6: 1 part moved, 0 clashes now, 0 open

    Round 7: 1 part moved, 1 clash now, 0 open

    """
  site = Site { model, accepts, survey }
  expect site.run("--accept accepts model survey") == CommandResult { stdout: expected }
}

test "a survey signs off and revokes, and its decisions last into the next" with scenarios {
  model = """
    part main water 0 0 0 1000 500 500 50
    part tray power 1120 0 0 2000 500 500 150
    part bus power 1130 0 600 2000 500 700 0
    part hook fixings 100 100 400 120 120 600 0
    join hook main
    """
  accepts = ""
  survey = """
    accept tray main 120 apart
    accept hook main 1 deep

    revoke main tray
    accept main tray 110 apart
    """
  expected = """
    Model: 4 parts, 2 clashes, 2 open
    too close  tray (power) and bus (power): 100 mm apart, needs 150 mm
    too close  main (water) and tray (power): 120 mm apart, needs 150 mm

    Round 1: 0 parts moved, 2 clashes now, 1 open
    accepted too close  main (water) and tray (power): 120 mm apart, needs 150 mm

    Round 2: 0 parts moved, 2 clashes now, 1 open

    Round 3: 1 part moved, 2 clashes now, 1 open

    Round 4: 0 parts moved, 2 clashes now, 2 open
    reopened too close  main (water) and tray (power): 110 mm apart, needs 150 mm

    """
  input = "move tray 1110 0 0 2000 500 500\n\nrevoke main tray\nrevoke main bus\nrevoke main hook\n"
  site = Site { model, accepts, survey }
  expect site.run("--accept accepts model survey -", input: input)
    == CommandResult { exit_code: 1, stdout: expected }
}

test "a round of one sign-off is answered as it arrives" with scenarios {
  site = Site { accepts: "accept duct beam-1 120 deep\n" }
  site.with_tool(() => {
    process = start_command("--accept accepts model -")
    process.type_text("accept main tray 120 apart\n\n")
    expect becomes_true(1s, () => process.stdout().contains("accepted too close  main"))
    process.close_input()
    expect process.wait_for_exit(1m) == 0
  })
}

test "a sign-off lapses while its pair needs more room than it did in the model" with scenarios {
  survey = """
    clearance main 150

    clearance main 190

    clearance main 50

    clearance tray 130

    clearance tray 150

    clearance tray 150.001
    """
  expected = """
    Model: 2 parts, 1 clash, 0 open

    Round 1: 0 parts moved, 1 clash now, 0 open

    Round 2: 0 parts moved, 1 clash now, 1 open
    reopened too close  main (water) and tray (power): 120 mm apart, needs 190 mm, needed 150 mm

    Round 3: 0 parts moved, 1 clash now, 0 open
    accepted too close  main (water) and tray (power): 120 mm apart, needs 150 mm, needed 190 mm

    Round 4: 0 parts moved, 1 clash now, 0 open

    Round 5: 0 parts moved, 1 clash now, 0 open

    Round 6: 0 parts moved, 1 clash now, 1 open
    reopened too close  main (water) and tray (power): 120 mm apart, needs 150.001 mm, needed 150 mm

    """
  site = Site { model: main_and_tray, accepts: "accept main tray 120 apart\n", survey }
  expect site.run("--accept accepts model survey")
    == CommandResult { exit_code: 1, stdout: expected }
}

test "a survey's sign-off is for the room that's needed after its round" with scenarios {
  survey = """
    accept main tray 120 apart
    clearance main 190

    clearance main 200

    accept tray main 120 apart

    clearance main 0
    clearance tray 122
    accept main tray 100 apart
    """
  expected = """
    Model: 2 parts, 1 clash, 1 open
    too close  main (water) and tray (power): 120 mm apart, needs 150 mm

    Round 1: 0 parts moved, 1 clash now, 0 open
    accepted too close  main (water) and tray (power): 120 mm apart, needs 190 mm, needed 150 mm

    Round 2: 0 parts moved, 1 clash now, 1 open
    reopened too close  main (water) and tray (power): 120 mm apart, needs 200 mm, needed 190 mm

    Round 3: 0 parts moved, 1 clash now, 0 open
    accepted too close  main (water) and tray (power): 120 mm apart, needs 200 mm

    Round 4: 0 parts moved, 1 clash now, 0 open

    Round 5: 0 parts moved, 1 clash now, 0 open

    Round 6: 0 parts moved, 1 clash now, 1 open
    reopened too close  main (water) and tray (power): 120 mm apart, needs 126 mm, needed 125 mm

    """
  site = Site { model: main_and_tray, accepts: "tolerance 5\n", survey }
  expect site.run(
    "--accept accepts model survey -",
    input: "clearance tray 125\n\nclearance tray 126\n",
  ) == CommandResult { exit_code: 1, stdout: expected }
}

test "more room reopens a signed-off overlap, and a pair that didn't clash yet" with scenarios {
  model = """
    part beam steel 0 0 0 1000 500 500 0
    part duct air 880 0 0 2000 500 500 25
    part flue air 0 5000 0 200 5200 3000 100
    part stud timber 400 5000 0 450 5100 3000 0
    """
  accepts = """
    accept duct beam 120 deep
    accept flue stud 60 apart
    """
  survey = """
    clearance flue 110
    clearance beam 25

    move stud 260 5000 0 310 5100 3000
    clearance beam 26

    clearance flue 100
    """
  expected = """
    Model: 4 parts, 1 clash, 0 open
    overlap    beam (steel) and duct (air): 120 mm deep, accepted

    Round 1: 0 parts moved, 1 clash now, 0 open
    overlap    beam (steel) and duct (air): 120 mm deep, accepted

    Round 2: 1 part moved, 2 clashes now, 2 open
    overlap    beam (steel) and duct (air): 120 mm deep
    too close  flue (air) and stud (timber): 60 mm apart, needs 110 mm

    Round 3: 0 parts moved, 2 clashes now, 1 open
    overlap    beam (steel) and duct (air): 120 mm deep
    too close  flue (air) and stud (timber): 60 mm apart, needs 100 mm, accepted

    """
  site = Site { model, accepts, survey }
  expect site.run("--full --all --accept accepts model survey")
    == CommandResult { exit_code: 1, stdout: expected }
}
