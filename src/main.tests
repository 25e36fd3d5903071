// These tests run the real main on a simulated machine.
import server/scenarios { CommandResult, run_command, start_command, write_file }

const plant_room: Str = embed "../example/plant-room.model"

const plant_room_list = """
  Model: 7 parts, 2 clashes
  overlap    beam-1 (steel) and duct (air): 120 mm deep
  too close  main (water) and tray (power): 120 mm apart, needs 150 mm

  """

fn with_tool(scene: fn()) {
  scenarios.run(main, autostart: false, files: [("model", plant_room)], scene)
}

fn refused(message: Str) -> CommandResult {
  CommandResult { exit_code: 2, stderr: "clash-finder: {message}\n" }
}

test "the example's clashes" with scenarios {
  with_tool(() => {
    expect run_command("model") == CommandResult { exit_code: 1, stdout: plant_room_list }
  })
}

test "overlaps come first, then the most missing room, and ties in the model's order"
    with scenarios {
  model = """
    part wall  t   0 0 0  100 1000 100  0
    part near  t 101 0 0  110   10  10  2
    part far   t 150 500 0 160 510  10  60.5
    part z     t  99.999 100 0 110 110 10 0
    part a     t  99.999 200 0 110 210 10 0
    part deep  t  95 300 0 110 310 10 0
    """
  expected = """
    Model: 6 parts, 5 clashes
    overlap    wall (t) and deep (t): 5 mm deep
    overlap    wall (t) and z (t): 0.001 mm deep
    overlap    wall (t) and a (t): 0.001 mm deep
    too close  wall (t) and far (t): 50 mm apart, needs 60.5 mm
    too close  wall (t) and near (t): 1 mm apart, needs 2 mm

    """
  with_tool(() => {
    write_file("model", model)
    expect run_command("model") == CommandResult { exit_code: 1, stdout: expected }
  })
}

test "a model with no clash exits with 0" with scenarios {
  with_tool(() => {
    write_file("empty", "")
    write_file("one", "part a t 0 0 0 1 1 1 5")
    expect run_command("empty") == CommandResult { stdout: "Model: 0 parts, 0 clashes\n" }
    expect run_command("one") == CommandResult { stdout: "Model: 1 part, 0 clashes\n" }
  })
}

test "a bad model prints no list, and exits with 2" with scenarios {
  with_tool(() => {
    write_file("bad", "{plant_room}join duct dcut\n")
    expect run_command("bad") == refused("bad:13: the model has no part called dcut")
    expect run_command("missing") == refused("missing: no such file or folder")
    expect run_command("").exit_code == 2
  })
}

test "a reader that goes away ends the tool with 141" with scenarios {
  with_tool(() => {
    process = start_command("model")
    process.close_output()
    expect process.wait_for_exit(1m) == 141
  })
}
