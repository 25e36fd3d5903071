// Reads the files that have to be whole before anything is checked. A read fails with an io.Error,
// or with the Fault of its first bad line.
import ./accept_file { AcceptReader }
import ./acceptance { Acceptance }
import ./input { Input }
import ./labels { Labels }
import ./lines { BadLine, Fault }
import ./model { Model }
import ./model_file { ModelReader }

pub fn read_model(path: Path) -> (Model, Labels) {
  {
    var input = Input.open(path)
    var reader = ModelReader.new(input.size else 0)
    while input.next(:in_bulk, piece => model_file.parse(reader.trades(), piece)) is some(wave) {
      reader.add(wave)
    }

    reader.finish()
  } catch BadLine(line) {
    fail Fault { file: "{path}", line }
  }
}

pub fn read_acceptance(paths: [Path], model: Model, labels: Labels) -> Acceptance {
  var reader = AcceptReader.new()
  for path in paths {
    add_accept_file(edit reader, path, labels) catch failure {
      reader.check_trades(labels)
      fail failure
    }
  }

  reader.finish(labels, model.shapes)
}

fn add_accept_file(edit reader: AcceptReader, path: Path, labels: Labels) {
  var input = Input.open(path)
  reader.start_file("{path}")
  while input.next(:in_bulk, piece => accept_file.parse(labels, piece)) is some(wave) {
    reader.add(wave)
  }
}
