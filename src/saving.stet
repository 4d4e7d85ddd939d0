// Saves a drawing as it's painted, so only a few bands of the picture are ever in memory.
import cores
import file_changes { Writer }
import io
import ./card
import ./drawing { Drawing }
import ./note
import ./png { Encoder, Piece }

const band_rows = 16

pub fn save(path: Path, drawing: Drawing) {
  file_changes.save_by_writer(path, (edit writer) => {
    :file(finished) = write(drawing, :file(writer.take())) else panic("it's still a file")
    writer = finished
  }) catch io.Error { reason: :invalid, .. } {
    // A device, such as standard output, can only be saved all at once.
    :memory(whole) = write(drawing, :memory([])) else panic("it's still in memory")
    io.save(path, whole)
  }
}

pub fn save_card(path: Path, drawing: Drawing) { io.save(path, card.text(drawing.seen)) }

type Sink = file(Writer) | memory(List<u8>)

// Syncing as it goes lets the disk work while the other cores paint, and leaves little for the end.
const sync_every = 8 << 20

fn Sink.add(edit self, bytes: [u8]) {
  match edit self {
    :file(writer) => {
      before = writer.position()
      writer.add(bytes)
      if writer.position() / sync_every > before / sync_every { writer.sync() }
    }
    :memory(whole) => whole.extend(bytes)
  }
}

type Output { sink: Sink, encoder: Encoder }

// What one chunk holds.
type Part = opening | wedge(Size) | band(top: Size)

fn write(drawing: Drawing, take sink: Sink) -> Sink {
  (view, height) = (drawing.view(), drawing.height())
  var parts: List<Part> = [:opening]
  for index in 0..view.wedges.size { parts.push(:wedge(index)) }
  for top in 0..height by band_rows { parts.push(:band(top)) }

  var output = Output { sink, encoder: Encoder() }
  output.sink.add(output.encoder.begin(view.width, height))
  output = cores.fold(
    parts,
    :in_order,
    output,
    part => match part {
      :opening => Piece.of_note(note.opening(view, drawing.view_top()))
      :wedge(index) => Piece.of_note(view.wedges[index].runs())
      :band(top) => Piece.of_rows(drawing.rows(top, min(band_rows, height - top)))
    },
    (edit so_far, take piece) => so_far.sink.add(so_far.encoder.add(piece)),
  )

  output.sink.add(output.encoder.end())
  take output.sink
}
