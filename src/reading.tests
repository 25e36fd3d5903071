// Reads text that's in memory, as `loading` reads a file.
import ./accept_file { AcceptReader }
import ./acceptance { Acceptance, Decision }
import ./geometry { Bounds, Clearance }
import ./labels { Labels }
import ./model { Model, PartId }
import ./model_file { ModelReader }
import ./pieces
import ./survey_round { Round }

pub fn read_labeled(
  file: [u8],
  piece_size: Int = 1000,
  pieces_per_wave: Int = 3,
) -> (Model, Labels) {
  var reader = ModelReader.new(0)
  for wave in pieces.cut(file[pieces.mark_size(file)..], piece_size).chunks(pieces_per_wave) {
    reader.add(wave.map(piece => model_file.parse(reader.trades(), piece)))
  }

  reader.finish()
}

pub fn read_model(file: [u8]) -> Model { read_labeled(file).0 }

pub fn read_acceptance(
  model: Model,
  known: Labels,
  file: [u8],
  piece_size: Int = 100,
) -> Acceptance {
  var reader = AcceptReader.new()
  reader.start_file("accepts")
  for wave in pieces.cut(file, piece_size).chunks(3) {
    reader.add(wave.map(piece => accept_file.parse(known, piece))) catch fault {
      reader.check_trades(known)
      fail fault
    }
  }

  reader.finish(known, model.shapes)
}

pub fn round_of(
  measurements: [(PartId, Bounds)],
  decisions: [Decision] = [],
  clearances: [(PartId, Clearance)] = [],
) -> Round {
  Round {
    parts: measurements.map(one => one.0),
    bounds: measurements.map(one => one.1),
    clearances: Map.of(clearances, one => one),
    decisions,
  }
}
