// Follows a file by its name as it grows, and notices when it's been replaced.
import io

// A backlog is read in pieces, so that keys still work.
const piece_bytes = 1 << 20

// How much of each end of what was read is compared, to tell that the file is still the same.
const sample_bytes = 1024

// `lines` has only whole lines. If `is_replaced`, they're from the start of a different file.
// `is_utf16` says that the file has been seen to begin with that encoding's byte order mark.
pub data Growth {
  lines: List<u8>,
  is_replaced: Bool = false,
  has_more: Bool = false,
  is_utf16: Bool = false,
}

pub type Follower {
  path: Path,
  last_read: io.File? = none,
  offset: Size = 0,
  head: List<u8> = [],
  tail: List<u8> = [],
  unfinished_line: List<u8> = [],
  has_differed: Bool = false,  // at the last poll
}

pub fn Follower.new(take path: Path) -> Follower { Follower { path } }

// Opens the file. A pipe is refused first, since opening one would wait for its writer.
pub fn Follower.open(self) -> io.File {
  if io.stat(@path) is some(stat) and stat.kind is not :file {
    fail io.error(@path, if stat.kind is :folder { :is_folder } else { :not_file })
  }

  io.open(@path)
}

// This goes by the contents, because some programs add a row by saving the whole file again.
fn Follower.is_continued_by(self, file: io.File) -> Bool {
  file.read_exact(0, @head.size) == @head
    and file.read_exact(@offset - @tail.size, @tail.size) == @tail
}

// Returns the lines that have been finished since the last call. A failure loses nothing.
pub fn Follower.poll(edit self) -> Growth {
  file = @open()
  if @is_continued_by(file) {
    @has_differed = false
    return @read_on(file)
  }

  if @has_differed {
    var fresh = Follower.new(@path)
    var growth = fresh.read_on(file)
    self = fresh
    growth.is_replaced = true
    return growth
  }

  // The file may be partway through being saved again, so give it until the next poll. If it was
  // rotated, the one that had its name may have rows left.
  rest = if @last_read.take() is some(earlier) and @is_continued_by(earlier) {
    @read_on(earlier)
  } else {
    Growth { lines: [] }
  }

  @has_differed = not rest.has_more
  rest
}

// Reads the next piece of a file that continues what has been read.
fn Follower.read_on(edit self, take file: io.File) -> Growth {
  var piece = List.filled((file.size() - @offset).clamp(0, piece_bytes), u8(0))
  piece.truncate(file.read_at(@offset, edit piece))

  // It may have been rewritten since it was checked, and then this is part of another file.
  if not piece.is_empty() and not @is_continued_by(file) { return Growth { lines: [] } }

  @last_read = file
  @offset += piece.size
  @head.extend(piece.first_items(sample_bytes - @head.size))
  recent = concat([@tail[..], piece.last_items(sample_bytes)])
  @tail = copy recent.last_items(sample_bytes)

  var lines = List<u8>()
  if piece.find_last('\n') is some(end) {
    lines = replace(edit @unfinished_line, copy piece[end + 1..])
    lines.extend(piece[..end + 1])
  } else {
    @unfinished_line.extend(piece)
  }

  is_utf16 = @head.be16(0) is some(0xfeff | 0xfffe)
  Growth { lines, has_more: piece.size == piece_bytes, is_utf16 }
}
