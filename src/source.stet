// An input that's read a piece at a time, from any offset and on any core.
import io

// A pipe can only be read once and in order, so its bytes are kept in memory.
pub type Source = on_disk(io.File, io.Stat) | in_memory(List<u8>)

pub fn Source.open(path: Path) -> Source {
  if io.stat(path) is some(stat) and stat.kind is :file and stat.size > 0 {
    file = io.open(path)
    opened = file.stat()
    return :on_disk(file, opened)
  }

  :in_memory(io.read(path))
}

pub fn Source.of(bytes: [u8]) -> Source { :in_memory(copy bytes) }

pub fn Source.size(self) -> Size {
  match self {
    :on_disk(_, opened) => opened.size
    :in_memory(bytes) => bytes.size
  }
}

pub fn Source.read_into(self, at: Size, edit into: [u8]) {
  require at + into.size <= @size()

  match self {
    :on_disk(file, _) => if file.read_at(at, edit into) < into.size { fail file.error(:changed) }
    :in_memory(bytes) => into.copy_from(bytes[at..at + into.size])
  }
}

// Returns fewer bytes if the input ends first.
pub fn Source.read(self, at: Size, size: Size) -> List<u8> {
  require at <= @size()

  var bytes = List.filled(min(size, @size() - at), u8(0))
  @read_into(at, edit bytes)
  bytes
}

// Call this after the last read, since pieces of two versions of a file mustn't be mixed.
pub fn Source.fail_if_changed(self) {
  if self is :on_disk(file, opened) and file.stat() != opened { fail file.error(:changed) }
}
