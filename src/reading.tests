// Reads text that's in memory, as main reads a file.
import ./model { Model }
import ./model_file { ModelReader }
import ./pieces

pub fn read_model(file: [u8], piece_size: Int = 1000, pieces_per_wave: Int = 3) -> Model {
  var reader = ModelReader.new(0)
  for wave in pieces.cut(file[pieces.mark_size(file)..], piece_size).chunks(pieces_per_wave) {
    reader.add(wave.map(piece => model_file.parse(piece)))
  }

  reader.finish()
}
