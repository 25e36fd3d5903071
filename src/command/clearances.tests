// A survey's `clearance` lines, without --accept.
import server/scenarios { CommandResult }
import ./sites { Site, main_and_tray }

test "a smaller clearance clears a clash, and moves nothing" with scenarios {
  expected = """
    Model: 2 parts, 1 clash
    too close  main (water) and tray (power): 120 mm apart, needs 150 mm

    Round 1: 0 parts moved, 0 clashes now
    cleared  too close  main (water) and tray (power): 120 mm apart, needs 150 mm

    """
  site = Site {
    model: main_and_tray,
    survey: "# The tray only carries data.\nclearance tray 120\n",
  }

  expect site.run("model survey") == CommandResult { stdout: expected }
}

test "a clearance takes effect with its round, and lasts through later moves" with scenarios {
  survey = """
    clearance tray 200

    move tray 0 890 2400 12000 1190 2460
    clearance tray 175.5

    move tray 0 900 2400 12000 1200 2460

    clearance tray 150
    move tray 0 790 2400 12000 1090 2460

    """
  expected = """
    Model: 2 parts, 1 clash
    too close  main (water) and tray (power): 120 mm apart, needs 150 mm

    Round 1: 0 parts moved, 1 clash now
    changed  too close  main (water) and tray (power): 120 mm apart, needs 200 mm, needed 150 mm

    Round 2: 1 part moved, 1 clash now
    changed  too close  main (water) and tray (power): 90 mm apart, needs 175.5 mm, was 120 mm apart, needed 200 mm

    Round 3: 1 part moved, 1 clash now
    changed  too close  main (water) and tray (power): 100 mm apart, needs 175.5 mm, was 90 mm apart

    Round 4: 1 part moved, 1 clash now
    changed  overlap    main (water) and tray (power): 10 mm deep, was 100 mm apart

    """
  site = Site { model: main_and_tray, survey }
  expect site.run("model survey") == CommandResult { exit_code: 1, stdout: expected }
}

test "a round's later clearance stands, and the larger of a pair's still applies" with scenarios {
  survey = "clearance main 130\n\nclearance tray 0\nclearance tray 150\n\nclearance tray 0\n"
  expected = """
    Model: 2 parts, 1 clash
    too close  main (water) and tray (power): 120 mm apart, needs 150 mm

    Round 1: 0 parts moved, 1 clash now

    Round 2: 0 parts moved, 1 clash now

    Round 3: 0 parts moved, 1 clash now
    changed  too close  main (water) and tray (power): 120 mm apart, needs 130 mm, needed 150 mm

    """
  site = Site { model: main_and_tray, survey }
  expect site.run("model survey") == CommandResult { exit_code: 1, stdout: expected }
}

test "an overlap's line doesn't tell of a new clearance" with scenarios {
  model = "part beam steel 0 0 0 1000 500 500 0\npart duct air 960 0 0 2000 500 500 25\n"
  input = """
    clearance duct 60

    clearance duct 10
    move duct 970 0 0 2000 500 500

    clearance duct 40
    move duct 1040 0 0 2000 500 500

    """
  expected = """
    Model: 2 parts, 1 clash
    overlap    beam (steel) and duct (air): 40 mm deep

    Round 1: 0 parts moved, 1 clash now

    Round 2: 1 part moved, 1 clash now
    changed  overlap    beam (steel) and duct (air): 30 mm deep, was 40 mm deep

    Round 3: 1 part moved, 0 clashes now
    cleared  overlap    beam (steel) and duct (air): 30 mm deep

    """
  site = Site { model }
  expect site.run("model -", input: input) == CommandResult { stdout: expected }
}

test "--full puts a corrected clash in its new place, and the clearance lasts into the next survey"
    with scenarios {
  model = """
    part main water 0 700 2400 12000 800 2500 50
    part tray power 0 920 2400 12000 1220 2460 150
    part flue air 0 5000 0 200 5200 3000 100
    part stud timber 260 5000 0 310 5100 3000 0

    """
  expected = """
    Model: 4 parts, 2 clashes
    too close  flue (air) and stud (timber): 60 mm apart, needs 100 mm
    too close  main (water) and tray (power): 120 mm apart, needs 150 mm

    Round 1: 0 parts moved, 2 clashes now
    too close  main (water) and tray (power): 120 mm apart, needs 150 mm
    too close  flue (air) and stud (timber): 60 mm apart, needs 70 mm

    Round 2: 1 part moved, 2 clashes now
    too close  main (water) and tray (power): 120 mm apart, needs 150 mm
    too close  flue (air) and stud (timber): 55 mm apart, needs 70 mm

    """
  site = Site { model, survey: "clearance flue 70\n" }
  expect site.run("--full model survey -", input: "move stud 255 5000 0 305 5100 3000\n")
    == CommandResult { exit_code: 1, stdout: expected }
}

test "the largest clearance reaches a far part, but not a joined one" with scenarios {
  model = """
    part tank gas 0 0 0 10 10 10 0
    part valve gas 20 0 0 30 10 10 0
    part school civil 1000009.999 0 0 1000020 10 10 0
    join tank valve
    """
  clash = "too close  tank (gas) and school (civil): 999999.999 mm apart, needs 1000000 mm"
  expected = """
    Model: 3 parts, 0 clashes

    Round 1: 0 parts moved, 1 clash now
    new      {clash}

    Round 2: 0 parts moved, 0 clashes now
    cleared  {clash}

    """
  site = Site { model }
  expect site.run("model -", input: "clearance tank 1e6\n\nclearance tank 999999.999")
    == CommandResult { stdout: expected }
}
