// The model's own list of clashes, and the exit code.
import server/scenarios { CommandResult, start_command }
import ./sites { Site, example, plant_room_list }

test "the example's clashes" with scenarios {
  expect example.run("model") == CommandResult { exit_code: 1, stdout: plant_room_list }
}

test "overlaps come first, then the most missing room, and ties in the model's order"
    with scenarios {
  model = """
    part wall  t   0 0 0  100 1000 100  0
    part near  t 101 0 0  110   10  10  2
    part far   t 150 500 0 160 510  10  60.5
    part z     t  99.999 100 0 110 110 10 0
    part a     t  99.999 200 0 110 210 10 0
    part deep  t  95 300 0 110 310 10 0
    """
  expected = """
    Model: 6 parts, 5 clashes
    overlap    wall (t) and deep (t): 5 mm deep
    overlap    wall (t) and z (t): 0.001 mm deep
    overlap    wall (t) and a (t): 0.001 mm deep
    too close  wall (t) and far (t): 50 mm apart, needs 60.5 mm
    too close  wall (t) and near (t): 1 mm apart, needs 2 mm

    """
  site = Site { model }
  expect site.run("model") == CommandResult { exit_code: 1, stdout: expected }
}

test "a model with no clash exits with 0" with scenarios {
  site = Site { others: [("empty", ""), ("one", "part a t 0 0 0 1 1 1 5")] }
  expect site.run("empty") == CommandResult { stdout: "Model: 0 parts, 0 clashes\n" }
  expect site.run("one") == CommandResult { stdout: "Model: 1 part, 0 clashes\n" }
}

test "a reader that goes away ends the tool with 141" with scenarios {
  example.with_tool(() => {
    process = start_command("model")
    process.close_output()
    expect process.wait_for_exit(1m) == 141
  })
}
