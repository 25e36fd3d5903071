// Finds a model's clashes, and puts them in order.
import parallel
import ./geometry { Severity }
import ./model { Model, Pair, PartId }

pub data Clash { pair: Pair, severity: Severity }

// Compares every pair of parts.
pub fn find_all(model: Model) -> List<Clash> {
  var found = List<Clash>()
  for second in 0..model.shapes.size {
    for first in 0..second {
      pair = Pair { first: PartId(first), second: PartId(second) }
      if model.judge(pair) is some(severity) { found.push(Clash { pair, severity }) }
    }
  }

  sort_worst_first(edit found)
  found
}

// Ties go by the parts' order in the model, so the list doesn't depend on how it was found.
fn sort_worst_first(edit clashes: [Clash]) {
  parallel.sort_by(edit clashes, clash => {
    (-clash.severity.rank(), clash.pair.first, clash.pair.second)
  })
}
