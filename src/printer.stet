// Prints the report, and keeps the counts and the list that carry over from round to round.
import io
import parallel
import ./clashes { Clash, Marked, Recheck }
import ./labels { Labels }
import ./report { Counts }

// A long list is worded and written this much at a time.
const lines_per_write = 1 << 14

// What --full and --all ask for.
pub data Style { is_full: Bool, shows_accepted: Bool }

pub data LostOutput { reason: Text }

// How each of some rounds changed the clashes.
pub type Outcomes =
  // There's no --accept, so every clash is open.
  | all_open(List<Recheck>)
  | reviewed(open: List<Recheck>, all: List<Recheck>)

fn Outcomes.of_open(self) -> [Recheck] {
  match self {
    :all_open(open) | :reviewed(open, _) => open
  }
}

fn Outcomes.of_all(self) -> [Recheck] {
  match self {
    :all_open(all) | :reviewed(_, all) => all
  }
}

// A whole list, as it's shown.
type ClashList = open_only(List<Clash>) | with_accepted(open: List<Clash>, all: List<Clash>)

fn ClashList.write(self, labels: Labels, add: fn([u8]) fails io.Error) {
  match self {
    :open_only(open) => write_list(labels, open, clash => Marked { clash, is_accepted: false }, add)
    :with_accepted(open, all) =>
      write_list(labels, clashes.mark_accepted(all, open), marked => marked, add)
  }
}

fn write_list<T: Plain>(
  labels: Labels,
  items: [T],
  mark: pure fn(T) -> Marked,
  add: fn([u8]) fails io.Error,
) {
  for some_items in items.chunks(lines_per_write) {
    for text in report.list(labels, some_items, mark) { add(text) }
  }
}

fn ClashList.update(edit self, outcomes: Outcomes, round: Int) {
  match edit self {
    :open_only(open) => outcomes.of_open()[round].apply_to(edit open)
    :with_accepted(open, all) => _ = parallel.both_complete(
      () => outcomes.of_open()[round].apply_to(edit open),
      () => outcomes.of_all()[round].apply_to(edit all),
    )
  }
}

pub type Printer {
  counts: Counts,
  round_count: Int,
  // It's only kept for --full, since updating it takes a pass over every clash.
  full_list: ClashList?,
}

// Prints the model's clashes. With --accept, it's also told which of them are open.
pub fn Printer.start(
  labels: Labels,
  style: Style,
  take found: List<Clash>,
  take found_open: List<Clash>?,
) -> Printer {
  counts = Counts { all: found.size, open: found_open?.size }
  list: ClashList = match take found_open {
    none => :open_only(found)
    some(open) => if style.shows_accepted { :with_accepted(open, found) } else { :open_only(open) }
  }

  print(add => {
    add(report.model_heading(labels.count, counts))
    list.write(labels, add)
  })

  Printer { counts, round_count: 0, full_list: if style.is_full { list } else { none } }
}

pub fn Printer.print_rounds(edit self, labels: Labels, outcomes: Outcomes) {
  var headings = List<Text>()
  for k, open in outcomes.of_open() {
    @counts.all += outcomes.of_all()[k].growth()
    if edit @counts.open is some(count) { count += open.growth() }
    @round_count += 1
    headings.push(report.round_heading(@round_count, open.moved_count, @counts))
  }

  if edit @full_list is some(list) {
    return print(
      add => for k, heading in headings {
        list.update(outcomes, k)
        add(heading)
        list.write(labels, add)
      }
    )
  }

  texts = parallel.map(outcomes.of_open(), recheck => report.changes(labels, recheck.changes))
  print(
    add => for k, heading in headings {
      add(heading)
      for text in texts[k] { add(text) }
    }
  )
}

// Returns how many clashes were open when it last printed.
pub fn Printer.open_count(self) -> Int { @counts.open else @counts.all }

fn print(fill: fn(fn([u8]) fails io.Error) fails io.Error) {
  io.with_stdout(fill) catch e { fail LostOutput { reason: "{e.text()}" } }
}
