// Follows a file by its name as it grows, and notices when it's been replaced.
import io

// A backlog is read in pieces, so that keys still work.
const piece_bytes = 1 << 20

// How much of each end of what was read is compared, to tell that the file is still the same.
const sample_bytes = 1024

// `lines` has only whole lines. If `is_replaced`, they're from the start of a different file.
pub data Growth { lines: List<u8>, is_replaced: Bool = false, has_more: Bool = false }

pub type Follower {
  path: Path,
  offset: Size = 0,
  head: List<u8> = [],
  tail: List<u8> = [],
  unfinished_line: List<u8> = [],
  has_differed: Bool = false,  // at the last poll
}

pub fn Follower.new(take path: Path) -> Follower { Follower { path } }

// Opens the file. A pipe is refused first, since opening one would wait for its writer.
pub fn Follower.open(self) -> io.File {
  if io.stat(@path) is some(stat) and stat.kind is not :file {
    fail io.error(@path, if stat.kind is :folder { :is_folder } else { :not_file })
  }

  io.open(@path)
}

// This goes by the contents, because some programs add a row by saving the whole file again.
fn Follower.is_continued_by(self, file: io.File) -> Bool {
  file.read_exact(0, @head.size) == @head
    and file.read_exact(@offset - @tail.size, @tail.size) == @tail
}

// Returns the lines that have been finished since the last call. A failure loses nothing.
pub fn Follower.poll(edit self) -> Growth {
  file = @open()
  is_replaced = not @is_continued_by(file)

  // The file may be partway through being saved again, so give it until the next poll.
  had_differed = replace(edit @has_differed, is_replaced)
  if is_replaced and not had_differed { return Growth { lines: [] } }

  start = if is_replaced { 0 } else { @offset }
  var piece = List.filled((file.size() - start).clamp(0, piece_bytes), u8(0))
  piece.truncate(file.read_at(start, edit piece))

  if is_replaced { self = Follower.new(@path) }
  @offset += piece.size
  @head.extend(piece.first_items(sample_bytes - @head.size))
  recent = concat([@tail[..], piece.last_items(sample_bytes)])
  @tail = copy recent.last_items(sample_bytes)

  var lines = List<u8>()
  if piece.find_last('\n') is some(end) {
    lines = replace(edit @unfinished_line, copy piece[end + 1..])
    lines.extend(piece[..end + 1])
  } else {
    @unfinished_line.extend(piece)
  }

  Growth { lines, is_replaced, has_more: piece.size == piece_bytes }
}
