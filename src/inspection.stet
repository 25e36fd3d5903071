// One run's work: it checks the model, and then takes each survey's rounds from the reader, through
// the finder and the review, to the printer.
import ./acceptance { Acceptance }
import ./finder { Finder, Stage }
import ./input { Input }
import ./labels { Labels }
import ./lines { Fault }
import ./model { Model }
import ./printer { Outcomes, Printer, Style }
import ./review
import ./survey { Survey }
import ./survey_round { Round }

pub type Inspection {
  finder: Finder,
  accepting: Acceptance?,
  printer: Printer,
  // The last stage of rounds that was rechecked.
  unprinted: Outcomes?,
}

// Checks the whole model, and prints its clashes.
pub fn Inspection.start(
  take model: Model,
  labels: Labels,
  take accepting: Acceptance?,
  style: Style,
) -> Inspection {
  (checked, found) = finder.check(model)
  open = accepting.map(rules => rules.open_among(found))
  printer = Printer.start(labels, style, found, open)
  Inspection { finder: checked, accepting, printer, unprinted: none }
}

// It prints every round that has ended before it waits for a pipe, or fails. The path is none for
// standard input.
pub fn Inspection.follow(edit self, labels: Labels, path: Path?) {
  name = if path is some(file) { "{file}" } else { "standard input" }
  is_accepting = @accepting is not none
  var progress = Survey.new(), rounds = List<Round>()
  {
    var input = Input.open(path)
    while input.next(:promptly, piece => survey.parse(labels, piece, is_accepting)) is some(wave) {
      bad = progress.add(wave, edit rounds)
      @answer(labels, rounds.take())
      if bad is some(line) { fail Fault { file: name, line } }
      if input.size is none { @catch_up(labels) }
    }
  } catch failure {
    @catch_up(labels)
    fail failure
  }

  progress.end_round(edit rounds)
  @answer(labels, rounds)
  @catch_up(labels)
}

pub fn Inspection.open_count(self) -> Int { @printer.open_count() }

// Each batch's last stage is printed while the next batch is started.
fn Inspection.answer(edit self, labels: Labels, rounds: [Round]) {
  var left = rounds
  while not left.is_empty() {
    (count, earlier) = (@finder.plan_batch(left), @unprinted.take())
    edit printer = @printer
    stages = @finder.start_batch(left[..count], () => {
      if earlier is some(outcomes) { printer.print_rounds(labels, outcomes) }
    })

    for stage in stages {
      @catch_up(labels)
      @unprinted = @recheck(left[..count], stage)
    }

    left = left[count..]
  }
}

fn Inspection.recheck(edit self, batch: [Round], stage: Stage) -> Outcomes {
  found = @finder.recheck(stage)
  edit rules = @accepting else return :all_open(found)
  open = review.open_changes(edit rules, @finder, batch, stage, found)
  :reviewed(open, found)
}

fn Inspection.catch_up(edit self, labels: Labels) {
  if @unprinted.take() is some(outcomes) { @printer.print_rounds(labels, outcomes) }
}
