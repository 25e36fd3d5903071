// Finds a model's clashes, and puts them in order.
import parallel
import ./cells { Reach }
import ./geometry { Severity }
import ./grid { Grid }
import ./model { Model, Pair, PartId }

// The search is cut into this many jobs, so that a crowded corner doesn't leave cores idle.
const search_shares = 64

pub data Clash { pair: Pair, severity: Severity }

// A model, with each of its parts filed in a grid.
pub type Finder { pub readonly model: Model, grid: Grid }

pub fn Finder.new(take model: Model) -> Finder {
  var grid = Grid.new()
  for part, shape in model.shapes { grid.add(PartId(part), Reach.of_shape(shape)) }
  Finder { model, grid }
}

// Returns every clash, worst first.
pub fn Finder.find_all(self) -> List<Clash> {
  var all = parallel.fold(
    @model.shapes.size,
    search_shares,
    List<Clash>(),
    (edit found, index) => {
      part = PartId(index)
      @grid.each_senior_neighbor(part, Reach.of_shape(@model.shapes[part]), other => {
        @compare(part, other, edit found)
      })
    },
    (edit found, take more) => found.append(more),
  )

  sort_worst_first(edit all)
  all
}

fn Finder.compare(self, a: PartId, b: PartId, edit found: List<Clash>) {
  pair = Pair.of_parts(a, b)
  if @model.judge(pair) is some(severity) { found.push(Clash { pair, severity }) }
}

// Ties go by the parts' order in the model, so the list doesn't depend on how it was found.
fn sort_worst_first(edit clashes: [Clash]) {
  parallel.sort_by(edit clashes, clash => {
    (-clash.severity.rank(), clash.pair.first, clash.pair.second)
  })
}
