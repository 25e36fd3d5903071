// The model's own list of clashes, and the exit code.
import server/scenarios { CommandResult, start_command }
import ./sites { Site, example, plant_room_list }

test "the example's clashes" with scenarios {
  expect example.run("model") == CommandResult { exit_code: 1, stdout: plant_room_list }
}

test "overlaps come first, then the most missing room, and ties in the model's order"
    with scenarios {
  model = """
    part wall  t   0 0 0  100 1000 100  0
    part near  t 101 0 0  110   10  10  2
    part far   t 150 500 0 160 510  10  60.5
    part z     t  99.999 100 0 110 110 10 0
    part a     t  99.999 200 0 110 210 10 0
    part deep  t  95 300 0 110 310 10 0
    """
  expected = """
    Model: 6 parts, 5 clashes
    overlap    wall (t) and deep (t): 5 mm deep
    overlap    wall (t) and z (t): 0.001 mm deep
    overlap    wall (t) and a (t): 0.001 mm deep
    too close  wall (t) and far (t): 50 mm apart, needs 60.5 mm
    too close  wall (t) and near (t): 1 mm apart, needs 2 mm

    """
  site = Site { model }
  expect site.run("model") == CommandResult { exit_code: 1, stdout: expected }
}

test "parts may touch, have no thickness, or be too close along a diagonal" with scenarios {
  model = """
    part wall concrete 0 0 0 200 6000 3000 0
    part skirting timber 200 0 0 220 1000 100 0
    part sleeve water -50 2000 1000 250 2100 1100 0
    part membrane sealing 100 3000 0 100 4000 3000 0
    part valve water 230 6040 3120 300 6100 3200 150
    part gauge water 210 -50 3010 260 -10 3050 20
    part riser water 250 5000 0 350 5100 2000 50
    part flue air 260 4500 0 400 4700 2000 80

    """
  expected = """
    Model: 8 parts, 5 clashes
    overlap    wall (concrete) and sleeve (water): 250 mm deep
    overlap    wall (concrete) and membrane (sealing): 100 mm deep
    too close  wall (concrete) and valve (water): 130 mm apart, needs 150 mm
    too close  wall (concrete) and flue (air): 60 mm apart, needs 80 mm
    too close  wall (concrete) and gauge (water): 17.32 mm apart, needs 20 mm

    """
  site = Site { model }
  expect site.run("model") == CommandResult { exit_code: 1, stdout: expected }
}

test "a model with no clash exits with 0" with scenarios {
  site = Site { others: [("empty", ""), ("one", "part a t 0 0 0 1 1 1 5")] }
  expect site.run("empty") == CommandResult { stdout: "Model: 0 parts, 0 clashes\n" }
  expect site.run("one") == CommandResult { stdout: "Model: 1 part, 0 clashes\n" }
}

test "a reader that goes away ends the tool with 141" with scenarios {
  example.with_tool(() => {
    process = start_command("model")
    process.close_output()
    expect process.wait_for_exit(1m) == 141
  })
}
