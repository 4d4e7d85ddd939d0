// Saves a drawing as it's painted, so only a few bands of the picture are ever in memory.
import cores
import file_changes { Writer }
import io
import ./drawing { Drawing }
import ./note
import ./png { Band, Encoder }

const band_rows = 16

pub fn save(path: Path, drawing: Drawing) {
  file_changes.save_by_writer(path, (edit writer) => {
    :file(finished) = write(drawing, :file(writer.take())) else panic("it's still a file")
    writer = finished
  }) catch io.Error { reason: :invalid, .. } {
    // A device, such as standard output, can only be saved all at once.
    :memory(whole) = write(drawing, :memory([])) else panic("it's still in memory")
    io.save(path, whole)
  }
}

type Sink = file(Writer) | memory(List<u8>)

fn Sink.add(edit self, piece: [u8]) {
  match edit self {
    :file(writer) => writer.add(piece)
    :memory(whole) => whole.extend(piece)
  }
}

type Output { sink: Sink, encoder: Encoder }

fn write(drawing: Drawing, take sink: Sink) -> Sink {
  var output = Output { sink, encoder: Encoder() }
  height = drawing.height()
  output.sink.add(output.encoder.begin(drawing.view().width, height))
  output = cores.fold(
    List.filled_by(height.ceil_div(band_rows), k => k * band_rows),
    :in_order,
    output,
    top => Band(drawing.rows(top, min(band_rows, height - top))),
    (edit so_far, take band) => so_far.sink.add(so_far.encoder.add_band(band)),
  )

  output.sink.add(output.encoder.end_pixels())
  output.sink.add(output.encoder.add_note(note.opening(drawing.view(), drawing.view_top())))
  for wedge in drawing.view().wedges { output.sink.add(output.encoder.add_note(wedge.runs())) }
  output.sink.add(output.encoder.end())
  take output.sink
}
