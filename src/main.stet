// clash-finder [--accept FILE]... MODEL [SURVEY...]
//
// Only `input` reads anything, and only `printer` writes to standard output.
import cli
import cores
import io
import system
import ./acceptance { Acceptance }
import ./finder { Finder, Stage }
import ./input { Input }
import ./labels { Labels }
import ./lines { Fault }
import ./loading
import ./model { Model }
import ./printer { LostOutput, Outcomes, Printer, Style }
import ./review
import ./survey { Survey }
import ./survey_round { Round }

// Lists the parts of a building that collide or stand too close, worst first, and then what
// each round of site measurements changes. Exits with 0 if no clash is left open, 1 if any is, 2
// for bad input and 3 if output was lost.
data Options {
  // lines of `part NAME TRADE X0 Y0 Z0 X1 Y1 Z1 CLEARANCE`, in mm, and `join NAME NAME`
  model: cli.File,
  // lines of `move NAME X0 Y0 Z0 X1 Y1 Z1` and `clearance NAME MM`, where a blank line ends a
  // round. - is standard input
  surveys: List<cli.FileOrDash>,
  // after each round, list every clash and not just the changes
  full: Bool,
  // list only the clashes that are left open by lines of `tolerance [TRADE TRADE] MM`,
  // `accept NAME NAME MM apart|deep` and `revoke NAME NAME`. A survey may then have the last two.
  // Several files are read in order, as one
  accept: List<cli.File>,
  // keep the accepted clashes in the model's list and those of --full, and mark them
  all: Bool,
}

Options is cli.Cli {
  model as "MODEL", surveys as "SURVEY", accept as "--accept FILE"
}

type Inspection {
  finder: Finder,
  accepting: Acceptance?,
  printer: Printer,
  // The last stage of rounds that was rechecked.
  unprinted: Outcomes?,
}

// Checks the whole model, and prints its clashes.
fn Inspection.start(
  take model: Model,
  labels: Labels,
  take accepting: Acceptance?,
  style: Style,
) -> Inspection {
  (checked, found) = finder.check(model)
  open = accepting.map(rules => rules.open_among(found))
  printer = Printer.start(labels, style, found, open)
  Inspection { finder: checked, accepting, printer, unprinted: none }
}

// It prints every round that has ended before it waits for a pipe, or fails. The path is none for
// standard input.
fn Inspection.follow(edit self, labels: Labels, path: Path?) {
  name = if path is some(file) { "{file}" } else { "standard input" }
  is_accepting = @accepting is not none
  var progress = Survey.new(), rounds = List<Round>()
  {
    var input = Input.open(path)
    while input.next(:promptly, piece => survey.parse(labels, piece, is_accepting)) is some(wave) {
      bad = progress.add(wave, edit rounds)
      @answer(labels, rounds.take())
      if bad is some(line) { fail Fault { file: name, line } }
      if input.size is none { @catch_up(labels) }
    }
  } catch failure {
    @catch_up(labels)
    fail failure
  }

  progress.end_round(edit rounds)
  @answer(labels, rounds)
  @catch_up(labels)
}

// Each batch's last stage is printed while the next batch is started.
fn Inspection.answer(edit self, labels: Labels, rounds: [Round]) {
  var left = rounds
  while not left.is_empty() {
    (count, earlier) = (@finder.batch_size(left), @unprinted.take())
    edit printer = @printer
    stages = @finder.start_batch(left[..count], () => {
      if earlier is some(outcomes) { printer.print_rounds(labels, outcomes) }
    })

    for stage in stages {
      @catch_up(labels)
      @unprinted = @recheck(left[..count], stage)
    }

    left = left[count..]
  }
}

fn Inspection.recheck(edit self, batch: [Round], stage: Stage) -> Outcomes {
  found = @finder.recheck(stage)
  edit rules = @accepting else return :all_open(found)
  open = review.open_changes(edit rules, @finder, batch, stage, found)
  :reviewed(open, found)
}

fn Inspection.catch_up(edit self, labels: Labels) {
  if @unprinted.take() is some(outcomes) { @printer.print_rounds(labels, outcomes) }
}

// Returns how many clashes are left open.
fn run(options: Options) -> Int {
  (model, labels) = loading.read_model(options.model.path())
  accepting: Acceptance? = if options.accept.is_empty() {
    none
  } else {
    loading.read_acceptance(options.accept.map(file => file.path()), model, labels)
  }

  style = Style { is_full: options.full, shows_accepted: options.all }
  var inspection = Inspection.start(model, labels, accepting, style)
  for file in options.surveys { inspection.follow(labels, file.path()) }
  inspection.printer.open_count()
}

fn complain(exit_code: u8, message: Str) -> u8 {
  io.report(exit_code, "clash-finder: {system.unquoted_line(message)}")
}

fn main() -> u8 {
  cores.use_huge_pages()
  options = cli.read<Options>("clash-finder") catch e { return cli.report(e) }
  open_count = run(options) catch failure {
    return match failure {
      io.Error(e) => complain(2, e.unquoted())
      Fault(fault) => complain(2, fault.message())
      LostOutput(lost) => complain(3, "the output is incomplete: {lost.reason}")
    }
  }

  if open_count == 0 { 0 } else { 1 }
}
