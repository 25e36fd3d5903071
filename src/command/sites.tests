// The tests in this folder run the real main on a simulated machine. This is what they share.
import server/scenarios { CommandResult, run_command }
import ../main

pub const plant_room: Str = embed "../../example/plant-room.model"
pub const plant_room_survey: Str = embed "../../example/plant-room.survey"

pub const plant_room_list = """
  Model: 7 parts, 2 clashes
  overlap    beam-1 (steel) and duct (air): 120 mm deep
  too close  main (water) and tray (power): 120 mm apart, needs 150 mm

  """

pub const survey_forms = "`move NAME X0 Y0 Z0 X1 Y1 Z1` or `clearance NAME MM`"

pub const lowered_duct = "move duct 8000 -900 2550 8600 5000 2970\n"
pub const shifted_tray = "move tray 0 950 2300 12000 1250 2360\n"

pub const main_and_tray = """
  part main water 0 700 2400 12000 800 2500 50
  part tray power 0 920 2400 12000 1220 2460 150

  """

// The machine's files. The first three are called `model`, `survey` and `accepts`.
pub data Site {
  model: Text = plant_room,
  survey: Text = plant_room_survey,
  accepts: Text = "",
  others: List<(Text, Text)> = [],
}

pub const example = Site {}

pub fn Site.run(self, command: Str, input: Str = "") -> CommandResult {
  var result = CommandResult {}
  @with_tool(() => { result = run_command(command, input: input) })
  result
}

// It's for a test that talks to the tool while it runs, or that changes a file between runs.
pub fn Site.with_tool(self, scene: fn()) {
  var files: List<(Str, [u8])> = [("model", @model), ("survey", @survey), ("accepts", @accepts)]
  for (name, text) in @others { files.push((name, text)) }
  scenarios.run(main.main, autostart: false, files: files, scene)
}

pub fn refused(message: Str) -> CommandResult {
  CommandResult { exit_code: 2, stderr: "clash-finder: {message}\n" }
}
