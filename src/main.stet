// clash-finder [--accept FILE]... MODEL [SURVEY...]
//
// Only `input` reads anything, and only `printer` writes to standard output.
import cli
import cores
import io
import system
import ./acceptance { Acceptance }
import ./inspection { Inspection }
import ./lines { Fault }
import ./loading
import ./printer { LostOutput, Style }

// Lists the parts of a building that collide or stand too close, worst first, and then what
// each round of site measurements changes. Exits with 0 if no clash is left open, 1 if any is, 2
// for bad input and 3 if output was lost.
data Options {
  // lines of `part NAME TRADE X0 Y0 Z0 X1 Y1 Z1 CLEARANCE`, in mm, and `join NAME NAME`
  model: cli.File,
  // lines of `move NAME X0 Y0 Z0 X1 Y1 Z1` and `clearance NAME MM`, where a blank line ends a
  // round. - is standard input
  surveys: List<cli.FileOrDash>,
  // after each round, list every clash and not just the changes
  full: Bool,
  // list only the clashes that are left open by lines of `tolerance [TRADE TRADE] MM`,
  // `accept NAME NAME MM apart|deep` and `revoke NAME NAME`. A survey may then have the last two.
  // Several files are read in order, as one
  accept: List<cli.File>,
  // keep the accepted clashes in the model's list and those of --full, and mark them
  all: Bool,
}

Options is cli.Cli {
  model as "MODEL", surveys as "SURVEY", accept as "--accept FILE"
}

// Returns how many clashes are left open.
fn run(options: Options) -> Int {
  (model, labels) = loading.read_model(options.model.path())
  accepting: Acceptance? = if options.accept.is_empty() {
    none
  } else {
    loading.read_acceptance(options.accept.map(file => file.path()), model, labels)
  }

  style = Style { is_full: options.full, shows_accepted: options.all }
  var inspection = Inspection.start(model, labels, accepting, style)
  for file in options.surveys { inspection.follow(labels, file.path()) }
  inspection.open_count()
}

fn complain(exit_code: u8, message: Str) -> u8 {
  io.report(exit_code, "clash-finder: {system.unquoted_line(message)}")
}

fn main() -> u8 {
  cores.use_huge_pages()
  options = cli.read<Options>("clash-finder") catch e { return cli.report(e) }
  open_count = run(options) catch failure {
    return match failure {
      io.Error(e) => complain(2, e.unquoted())
      Fault(fault) => complain(2, fault.message())
      LostOutput(lost) => complain(3, "the output is incomplete: {lost.reason}")
    }
  }

  if open_count == 0 { 0 } else { 1 }
}
