// What's listed with --accept, and how it's worded.
import server/scenarios { CommandResult }
import ./sites { Site }

test "a round lists the open clashes, then the accepted ones, and then the cleared ones"
    with scenarios {
  model = """
    part a1 steel 0 2000 0 1000 2500 500 0
    part b1 air 910 2000 0 2000 2500 500 50
    part a2 steel 0 4000 0 1000 4500 500 0
    part b2 air 920 4000 0 2000 4500 500 50
    part a3 steel 0 6000 0 1000 6500 500 0
    part b3 air 1030 6000 0 2000 6500 500 50
    part a4 steel 0 8000 0 1000 8500 500 0
    part b4 air 1020 8000 0 2000 8500 500 50
    part a5 steel 0 10000 0 1000 10500 500 0
    part b5 air 1100 10000 0 2000 10500 500 50
    part a6 steel 0 12000 0 1000 12500 500 0
    part b6 air 1100 12000 0 2000 12500 500 50
    part a7 steel 0 14000 0 1000 14500 500 0
    part b7 air 1010 14000 0 2000 14500 500 50
    """
  accepts = "accept a4 b4 20 apart\naccept a7 b7 10 apart\n"
  survey = """
    move b1 1060 2000 0 2000 2500 500
    accept a2 b2 85 deep
    move b2 915 4000 0 2000 4500 500
    move b3 1025 6000 0 2000 6500 500
    move b4 990 8000 0 2000 8500 500
    move b5 1005 10000 0 2000 10500 500
    move b6 1000 12000 0 2000 12500 500
    accept a6 b6 0 apart
    revoke a7 b7
    """
  expected = """
    Model: 14 parts, 5 clashes, 3 open
    overlap    a1 (steel) and b1 (air): 90 mm deep
    overlap    a2 (steel) and b2 (air): 80 mm deep
    too close  a3 (steel) and b3 (air): 30 mm apart, needs 50 mm

    Round 1: 6 parts moved, 6 clashes now, 4 open
    reopened overlap    a4 (steel) and b4 (air): 10 mm deep, was 20 mm apart
    new      too close  a5 (steel) and b5 (air): 5 mm apart, needs 50 mm
    reopened too close  a7 (steel) and b7 (air): 10 mm apart, needs 50 mm
    changed  too close  a3 (steel) and b3 (air): 25 mm apart, needs 50 mm, was 30 mm apart
    accepted overlap    a2 (steel) and b2 (air): 85 mm deep, was 80 mm deep
    cleared  overlap    a1 (steel) and b1 (air): 90 mm deep

    """
  site = Site { model, accepts, survey }
  expect site.run("--accept accepts model survey")
    == CommandResult { exit_code: 1, stdout: expected }
}

test "an overlap that a clearance reopens or gets accepted says why" with scenarios {
  model = """
    part beam steel 0 0 0 1000 500 500 0
    part duct air 998 0 0 2000 500 500 0
    """
  survey = """
    clearance duct 1

    clearance duct 0

    clearance duct 1
    move duct 997 0 0 2000 500 500

    clearance duct 5
    move duct 996 0 0 2000 500 500

    accept beam duct 4 deep

    clearance beam 30
    """
  expected = """
    Model: 2 parts, 1 clash, 0 open

    Round 1: 0 parts moved, 1 clash now, 1 open
    reopened overlap    beam (steel) and duct (air): 2 mm deep, needs 1 mm, needed 0 mm

    Round 2: 0 parts moved, 1 clash now, 0 open
    accepted overlap    beam (steel) and duct (air): 2 mm deep, needs 0 mm, needed 1 mm

    Round 3: 1 part moved, 1 clash now, 1 open
    reopened overlap    beam (steel) and duct (air): 3 mm deep, needs 1 mm, was 2 mm deep, needed 0 mm

    Round 4: 1 part moved, 1 clash now, 1 open
    changed  overlap    beam (steel) and duct (air): 4 mm deep, was 3 mm deep

    Round 5: 0 parts moved, 1 clash now, 0 open
    accepted overlap    beam (steel) and duct (air): 4 mm deep

    Round 6: 0 parts moved, 1 clash now, 1 open
    reopened overlap    beam (steel) and duct (air): 4 mm deep, needs 30 mm, needed 5 mm

    """
  site = Site { model, accepts: "tolerance 2\n", survey }
  expect site.run("--accept accepts model survey")
    == CommandResult { exit_code: 1, stdout: expected }
}

test "--full lists only the open clashes" with scenarios {
  model = """
    part beam steel 0 0 0 1000 500 500 0
    part duct air 960 0 0 2000 500 500 0
    part main water 0 2000 0 1000 2500 500 50
    part tray power 1146 2000 0 2000 2500 500 150
    """
  accepts = "tolerance 5\naccept main tray 200 apart\n"
  survey = """
    accept beam duct 35 deep
    move tray 1144 2000 0 2000 2500 500

    move tray 1145 2000 0 2000 2500 500
    """
  expected = """
    Model: 4 parts, 2 clashes, 1 open
    overlap    beam (steel) and duct (air): 40 mm deep

    Round 1: 1 part moved, 2 clashes now, 1 open
    too close  main (water) and tray (power): 144 mm apart, needs 150 mm

    Round 2: 1 part moved, 2 clashes now, 0 open

    """
  site = Site { model, accepts, survey }
  expect site.run("--full --accept accepts model survey") == CommandResult { stdout: expected }
}

test "--all changes neither a round's changes nor a run without --accept" with scenarios {
  site = Site { accepts: "accept main tray 90 apart\n" }
  expect site.run("--all --full model survey") == site.run("--full model survey")
  marked = "too close  main (water) and tray (power): 120 mm apart, needs 150 mm, accepted\n"
  expect site.run("--all --accept accepts model survey").stdout
    == site.run("--accept accepts model survey").stdout.replace("\nRound 1", "{marked}\nRound 1")
}
