// clash-finder [--accept FILE]... MODEL [SURVEY...]
//
// Only `input` reads anything, and only this module writes.
import cli
import cores
import io
import parallel
import system
import ./acceptance { Acceptance }
import ./clashes { Clash, Recheck }
import ./finder { Finder, Stage }
import ./input { Input }
import ./labels { Labels }
import ./lines { Fault }
import ./loading
import ./model { Model }
import ./report { Counts }
import ./review
import ./survey { Survey }
import ./survey_round { Round }

// A long list is worded and written this much at a time.
const lines_per_write = 1 << 14

// Lists the parts of a building that collide or stand too close, worst first, and then what
// each round of site measurements changes. Exits with 0 if no clash is left open, 1 if any is, 2
// for bad input and 3 if output was lost.
data Options {
  // lines of `part NAME TRADE X0 Y0 Z0 X1 Y1 Z1 CLEARANCE`, in mm, and `join NAME NAME`
  model: cli.File,
  // lines of `move NAME X0 Y0 Z0 X1 Y1 Z1` and `clearance NAME MM`, where a blank line ends a
  // round. - is standard input
  surveys: List<cli.FileOrDash>,
  // after each round, list every clash and not just the changes
  full: Bool,
  // list only the clashes that are left open by lines of `tolerance [TRADE TRADE] MM`,
  // `accept NAME NAME MM apart|deep` and `revoke NAME NAME`. A survey may then have the last two.
  // Several files are read in order, as one
  accept: List<cli.File>,
  // keep the accepted clashes in the model's list and those of --full, and mark them
  all: Bool,
}

Options is cli.Cli {
  model as "MODEL", surveys as "SURVEY", accept as "--accept FILE"
}

type LostOutput { reason: Text }

fn print(fill: fn(fn([u8]) fails io.Error) fails io.Error) {
  io.with_stdout(fill) catch e { fail LostOutput { reason: "{e.text()}" } }
}

// A whole list. It only has the accepted clashes, among `all`, if they're to be shown.
type Listing { open: List<Clash>, all: List<Clash>? }

fn Listing.write(self, labels: Labels, add: fn([u8]) fails io.Error) {
  if @all is some(all) {
    for some_clashes in clashes.mark_accepted(all, @open).chunks(lines_per_write) {
      for text in report.marked_list(labels, some_clashes) { add(text) }
    }
  } else {
    for some_clashes in @open.chunks(lines_per_write) {
      for text in report.list(labels, some_clashes) { add(text) }
    }
  }
}

fn Listing.update(edit self, outcomes: Outcomes, round: Int) {
  edit open = @open
  edit all = @all else return outcomes.open[round].apply_to(edit open)
  _ = parallel.both_complete(
    () => outcomes.open[round].apply_to(edit open),
    () => outcomes.of_all(round).apply_to(edit all),
  )
}

// What has been reported so far.
type Tally {
  counts: Counts,
  round_count: Int,
  // It's only kept for --full, since updating it takes a pass over every clash.
  full_list: Listing?,
}

// How some rounds changed the open clashes, and all of them. Without --accept every clash is open,
// and `all` is left out.
data Outcomes { open: List<Recheck>, all: List<Recheck>? = none }

fn Outcomes.of_all(self, round: Int) -> read Recheck {
  if @all is some(all) { all[round] } else { @open[round] }
}

type Inspection {
  finder: Finder,
  accepting: Acceptance?,
  tally: Tally,
  // The last stage of rounds that was rechecked.
  unprinted: Outcomes?,
}

// Checks the whole model, and prints its clashes.
fn Inspection.start(
  take model: Model,
  labels: Labels,
  take accepting: Acceptance?,
  options: Options,
) -> Inspection {
  (checked, found) = finder.check(model)
  clash_count = found.size
  listing = if accepting is some(rules) {
    open = rules.open_among(found)
    Listing { open, all: if options.all { found } else { none } }
  } else {
    Listing { open: found, all: none }
  }

  counts = Counts { all: clash_count, open: accepting.map(_ => listing.open.size) }
  print(add => {
    add(report.model_heading(checked.model.shapes.count, counts))
    listing.write(labels, add)
  })

  tally = Tally { counts, round_count: 0, full_list: if options.full { listing } else { none } }
  Inspection { finder: checked, accepting, tally, unprinted: none }
}

// It prints every round that has ended before it waits for a pipe, or fails. The path is none for
// standard input.
fn Inspection.follow(edit self, labels: Labels, path: Path?) {
  name = if path is some(file) { "{file}" } else { "standard input" }
  is_accepting = @accepting is not none
  var progress = Survey.new(), rounds = List<Round>()
  {
    var input = Input.open(path)
    while input.next(:promptly, piece => survey.parse(labels, piece, is_accepting)) is some(wave) {
      bad = progress.add(wave, edit rounds)
      @answer(labels, rounds.take())
      if bad is some(line) { fail Fault { file: name, line } }
      if input.size is none { @catch_up(labels) }
    }
  } catch failure {
    @catch_up(labels)
    fail failure
  }

  progress.end_round(edit rounds)
  @answer(labels, rounds)
  @catch_up(labels)
}

// Each batch's last stage is printed while the next batch is started.
fn Inspection.answer(edit self, labels: Labels, rounds: [Round]) {
  var left = rounds
  while not left.is_empty() {
    (count, earlier) = (@finder.batch_size(left), @unprinted.take())
    edit tally = @tally
    stages = @finder.start_batch(left[..count], () => tally.print(labels, earlier))
    for stage in stages {
      @catch_up(labels)
      @unprinted = @recheck(left[..count], stage)
    }

    left = left[count..]
  }
}

fn Inspection.recheck(edit self, batch: [Round], stage: Stage) -> Outcomes {
  found = @finder.recheck(stage)
  edit rules = @accepting else return Outcomes { open: found }
  Outcomes { open: review.open_changes(edit rules, @finder, batch, stage, found), all: found }
}

fn Inspection.catch_up(edit self, labels: Labels) { @tally.print(labels, @unprinted.take()) }

fn Tally.print(edit self, labels: Labels, stage: Outcomes?) {
  outcomes = stage else return
  var headings = List<Text>()
  for k, open in outcomes.open {
    @counts.all += outcomes.of_all(k).growth()
    if edit @counts.open is some(count) { count += open.growth() }
    @round_count += 1
    headings.push(report.round_heading(@round_count, open.moved_count, @counts))
  }

  if edit @full_list is some(list) {
    return print(
      add => for k, heading in headings {
        list.update(outcomes, k)
        add(heading)
        list.write(labels, add)
      }
    )
  }

  texts = parallel.map(outcomes.open, recheck => report.changes(labels, recheck.changes))
  print(
    add => for k, heading in headings {
      add(heading)
      for text in texts[k] { add(text) }
    }
  )
}

// Returns how many clashes are left open.
fn run(options: Options) -> Int {
  (model, labels) = loading.read_model(options.model.path())
  accepting: Acceptance? = if options.accept.is_empty() {
    none
  } else {
    loading.read_acceptance(options.accept.map(file => file.path()), model, labels)
  }

  var inspection = Inspection.start(model, labels, accepting, options)
  for file in options.surveys { inspection.follow(labels, file.path()) }
  inspection.tally.counts.open else inspection.tally.counts.all
}

fn complain(exit_code: u8, message: Str) -> u8 {
  io.report(exit_code, "clash-finder: {system.unquoted_line(message)}")
}

fn main() -> u8 {
  cores.use_huge_pages()
  options = cli.read<Options>("clash-finder") catch e { return cli.report(e) }
  open_count = run(options) catch failure {
    return match failure {
      io.Error(e) => complain(2, e.unquoted())
      Fault(fault) => complain(2, fault.message())
      LostOutput(lost) => complain(3, "the output is incomplete: {lost.reason}")
    }
  }

  if open_count == 0 { 0 } else { 1 }
}
