// clash-finder MODEL
//
// This is the only module that reads or writes anything.
import cli
import io
import system
import ./clashes { Finder }
import ./lines { BadLine }
import ./model { Model }
import ./report

// Lists the parts of a building that collide or stand too close, worst first. Exits with 0 if
// there's no clash, 1 if there is, 2 for bad input and 3 if output was lost.
data Options {
  // lines of `part NAME TRADE X0 Y0 Z0 X1 Y1 Z1 CLEARANCE`, in mm, and `join NAME NAME`
  model: cli.File,
}

Options is cli.Cli { model as "MODEL" }

// Each case holds the message for the user.
type Failure = bad_input(Text) | lost_output(Text)

fn bad_line(file_name: Str, bad: BadLine) -> Failure {
  :bad_input("{file_name}:{bad.number}: {bad.problem.message()}")
}

fn read_model(path: Path) -> Model {
  file = io.reader(path).read_all() catch e { fail Failure.bad_input(e.unquoted()) }
  Model.parse(file) catch bad { fail bad_line("{path}", bad) }
}

fn print(fill: fn(fn([u8]) fails io.Error) fails io.Error) {
  io.with_stdout(fill) catch e {
    fail Failure.lost_output("the output is incomplete: {e.text()}")
  }
}

// Returns how many clashes there are.
fn run(options: Options) -> Int {
  finder = Finder.new(read_model(options.model.path()))
  found = finder.find_all()
  print(add => {
    add(report.model_heading(finder.model, found.size))
    report.write_list(finder.model, found, add)
  })

  found.size
}

fn complain(exit_code: u8, message: Str) -> u8 {
  io.report(exit_code, "clash-finder: {system.unquoted_line(message)}")
}

fn main() -> u8 {
  options = cli.read<Options>("clash-finder") catch e { return cli.report(e) }
  clash_count = run(options) catch failure {
    return match failure {
      :bad_input(message) => complain(2, message)
      :lost_output(message) => complain(3, message)
    }
  }

  if clash_count == 0 { 0 } else { 1 }
}
