// Tolerances, and how they follow the clearances of the time.
import server/scenarios { CommandResult }
import ./sites { Site, main_and_tray }

test "a tolerance excuses a clash to the micrometer, and no farther" with scenarios {
  model = """
    part beam steel 0 0 0 1000 500 500 0
    part duct air 995 0 0 2000 500 500 0
    part post steel 0 2000 0 1000 2500 500 0
    part vent air 994.999 2000 0 2000 2500 500 0
    part main water 0 4000 0 1000 4500 500 50
    part tray power 1145 4000 0 2000 4500 500 150
    part feed water 0 6000 0 1000 6500 500 50
    part bus power 1144.999 6000 0 2000 6500 500 150
    part drain water 0 8000 0 1000 8500 500 0
    part cable power 998 8000 0 2000 8500 500 150
    """
  accepts = """
    # laser scan

    tolerance 5
    """
  expected = """
    Model: 10 parts, 5 clashes, 3 open
    overlap    post (steel) and vent (air): 5.001 mm deep
    overlap    drain (water) and cable (power): 2 mm deep
    too close  feed (water) and bus (power): 144.999 mm apart, needs 150 mm

    """
  site = Site { model, accepts }
  expect site.run("--accept accepts model") == CommandResult { exit_code: 1, stdout: expected }
}

test "--all marks the accepted clashes, and two trades' tolerance replaces the site's"
    with scenarios {
  model = """
    part beam steel 0 0 0 1000 500 500 0
    part duct air 980 0 0 2000 500 500 0
    part post steel 0 2000 0 1000 2500 500 0
    part brace steel 997 2000 0 2000 2500 500 0
    part main water 0 4000 0 1000 4500 500 50
    part tray power 1149 4000 0 2000 4500 500 150
    part feed water 0 6000 0 1000 6500 500 50
    part joist steel 1042 6000 0 2000 6500 500 0
    """
  accepts = """
    tolerance steel air 1
    tolerance air steel 20
    tolerance power water 0
    tolerance steel steel 2
    tolerance 3
    tolerance 8
    """
  expected = """
    Model: 8 parts, 4 clashes, 2 open
    overlap    beam (steel) and duct (air): 20 mm deep, accepted
    overlap    post (steel) and brace (steel): 3 mm deep
    too close  feed (water) and joist (steel): 42 mm apart, needs 50 mm, accepted
    too close  main (water) and tray (power): 149 mm apart, needs 150 mm

    """
  site = Site { model, accepts }
  expect site.run("--accept accepts --all model")
    == CommandResult { exit_code: 1, stdout: expected }
}

test "a new clearance gets a clash accepted, and reopens it" with scenarios {
  expected = """
    Model: 2 parts, 1 clash, 1 open
    too close  main (water) and tray (power): 120 mm apart, needs 150 mm

    Round 1: 0 parts moved, 1 clash now, 0 open
    accepted too close  main (water) and tray (power): 120 mm apart, needs 125 mm, needed 150 mm

    Round 2: 0 parts moved, 1 clash now, 1 open
    reopened too close  main (water) and tray (power): 120 mm apart, needs 125.001 mm, needed 125 mm

    """
  site = Site {
    model: main_and_tray,
    accepts: "tolerance 5\n",
    survey: "clearance tray 125\n\nclearance tray 125.001\n",
  }

  expect site.run("--accept accepts model survey")
    == CommandResult { exit_code: 1, stdout: expected }
}

test "an overlap is judged by the clearance of its own round, at the same depth" with scenarios {
  model = "part beam steel 0 0 0 1000 500 500 0\npart duct air 998 0 0 2000 500 500 0\n"
  survey =
    [3_000, 3_001, 150_000, 0, 4_000].map(length => "clearance duct {length}e-3\n\n").join("")
  overlap = "overlap    beam (steel) and duct (air): 2 mm deep"
  expected = """
    Model: 2 parts, 1 clash, 0 open

    Round 1: 0 parts moved, 1 clash now, 0 open

    Round 2: 0 parts moved, 1 clash now, 1 open
    reopened {overlap}, needs 3.001 mm, needed 3 mm

    Round 3: 0 parts moved, 1 clash now, 1 open

    Round 4: 0 parts moved, 1 clash now, 0 open
    accepted {overlap}, needs 0 mm, needed 150 mm

    Round 5: 0 parts moved, 1 clash now, 1 open
    reopened {overlap}, needs 4 mm, needed 0 mm

    """
  site = Site { model, accepts: "tolerance 5\n", survey }
  expect site.run("--accept accepts model survey")
    == CommandResult { exit_code: 1, stdout: expected }
}
