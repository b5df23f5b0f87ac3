// Reads a data file of any size, which may be a pipe or a device.
import io

const chunk_size = 65_536

// Of a file that's too big for every mask, only its size and its last two bytes are kept.
pub type Input = whole(List<u8>) | oversized(size: Size, end: List<u8>)

pub fn read(path: Path, max_bytes: Int) -> Input {
  proved require max_bytes >= 2
  claim before io.read(from, limit) { from == path and limit == max_bytes }
  claim before skim(from, limit) { from == path and limit == max_bytes }
  claim if succeeds {
    result.is_split_at(max_bytes)
      and ((last io.read(_, _) returned bytes and result == :whole(bytes))
        or (last skim(_, _) returned input and result == input))
  }

  claim if fails {
    io.stat failed _ or skim failed _ or any io.read(_, _) failed e { e.reason is not :too_large }
  }

  // A pipe can't be read twice, so it isn't tried whole first.
  if io.stat(path)?.kind != :file { return skim(path, max_bytes) }
  contents = io.read(path, max_bytes) catch io.Error { reason: :too_large, .. } {
    return skim(path, max_bytes)
  }

  :whole(contents)
}

// Reads a file that may be of any size, and never holds much more of it than `max_bytes`.
fn skim(path: Path, max_bytes: Int) -> Input {
  proved require max_bytes >= 2
  claim never uses files except [files.read]
  claim if succeeds { result.is_split_at(max_bytes) }
  claim every contents: List<u8> {
    if succeeds and io.holds(path.display(), contents) { result.is_from(contents) }
  }

  // Only a device is ever refused for its size.
  claim if fails {
    io.open failed _
      or io.File.stat failed _
      or io.File.size failed _
      or io.File.read_exact failed _
      or io.File.read_at failed _
      or any io.File.stat(_) returned found { found.kind is :char_device }
  }

  file = io.open(path)
  kind = file.stat().kind
  if kind is :file and seek_end(file, max_bytes) is some(input) { return input }
  count_to_end(file, max_bytes, is_device: kind is :char_device)
}

// Jumps to the end of a plain file that's too big. Returns none if it has shrunk since it was
// tried.
fn seek_end(file: io.File, max_bytes: Int) -> Input? {
  proved require max_bytes >= 2

  size = file.size()
  if size <= max_bytes { return none }
  :oversized(size, try file.read_exact(size - 2, 2))
}

// Reads a stream from its start, since its size is only known once it ends.
fn count_to_end(file: io.File, max_bytes: Int, is_device: Bool) -> Input {
  proved require max_bytes >= 2
  claim if succeeds { result.is_split_at(max_bytes) }
  claim every contents: List<u8> {
    if succeeds and io.holds(file.name, contents) { result.is_from(contents) }
  }

  claim if fails { is_device or io.File.read_at failed _ }

  var kept = List<u8>(), chunk = List.filled(chunk_size, u8(0)), seen: Size = 0
  loop {
    invariant chunk.size == chunk_size and kept.size == if seen > max_bytes { 2 } else { seen }
    invariant every contents: List<u8> {
      if io.holds(file.name, contents) {
        seen <= contents.size and kept == contents[seen - kept.size..seen]
      }
    }

    count = file.read_at(seen, edit chunk)
    kept.extend(chunk[..count])
    seen += count
    if seen > max_bytes {
      // A device such as /dev/zero never ends, and would hold up the other files for ever.
      if is_device { fail file.error(:too_large) }
      kept = kept.split_off(kept.size - 2)
    }

    if count < chunk_size { break }
  }

  if seen > max_bytes { :oversized(seen, kept) } else { :whole(kept) }
}

spec fn Input.is_split_at(self, max_bytes: Int) -> Bool {
  match self {
    :whole(contents) => contents.size <= max_bytes
    :oversized(size, end) => size > max_bytes and end.size == 2
  }
}

spec fn Input.is_from(self, contents: [u8]) -> Bool {
  match self {
    :whole(bytes) => bytes == contents
    :oversized(size, end) => size == contents.size and size >= 2 and end == contents[size - 2..]
  }
}
