// Sorts the lines of a file into its headers and its rows.
import ./cell { guess_separator, split }
import ./header { Header, is_header, may_be_new_header, read_header }
import ./selection { Selection }
import ./sheet { Choices }
import ./time_column

// A line that's meant as data, though it may be damaged, and the header that it's under.
pub data Row { line: Size, text: Text, header: Frozen<Header>? }

// Returns none if the row's quotes don't pair up.
pub fn Row.cells(self) -> List<Text>? { split(@text, (try @header).separator) }

// A row's time as it's written, its group if it has one, and whether it's kept.
pub data Timing { time: Text, group: Text?, is_kept: Bool }

// Returns none if the row doesn't fit its header.
pub fn Row.timing(self) -> Timing? {
  (header, cells) = (try @header, try @cells())
  if cells.size != header.names.size { return none }
  Timing {
    time: time_column.text_in(cells, try header.time_cells),
    group: header.selection.group_of(cells),
    is_kept: header.selection.keeps(cells),
  }
}

// Reads one file from its top. `line` counts its lines so far. `inherited` is the selection under
// the header before this one, and `last_saved` is the one that the file's last save ended with.
pub type Parser {
  choices: Choices,
  header: Frozen<Header>? = none,
  line: Size = 0,
  inherited: Selection? = none,
  last_saved: Selection,
}

pub fn Parser.new(take choices: Choices) -> Parser {
  Parser { last_saved: Selection.new(choices), choices }
}

// Returns a parser for the file's next save. That may begin with another header, in which a column
// that was asked for by number has moved.
pub fn Parser.for_next_save(self) -> Parser {
  Parser { choices: copy @choices, last_saved: copy (@header?.selection else @last_saved) }
}

fn Parser.adopt(edit self, take header: Header) {
  selection = if @inherited is some(earlier) {
    earlier.under(header, is_first: false)
  } else {
    @last_saved.under(header, is_first: true)
  }

  // A number that was past the last header's end may now name what was the time.
  time_cells = header.time_cells.map(cells => cells.filter(at => at != selection.group_cell()))
  @header = Frozen.of(Header { ..header, time_cells, selection })
}

// Returns whether a row has shown that there's no time column.
pub fn Parser.lacks_time(self) -> Bool { @header?.time_cells is some(cells) and cells.is_empty() }

// Takes the file's next line, without its line ending, and returns it if it's a row.
pub fn Parser.next(edit self, bytes: [u8]) -> Row? {
  @line += 1
  text = bytes.utf8_lossy()
  line = text.trim_prefix("\u{feff}")
  if line.is_blank() or line.trim_start().starts_with("#") { return none }

  if @header is none and read_header(line, guess_separator(line)) is some(first) { @adopt(first) }

  if @header is some(header)
      and header.time_cells is none
      and header.corrected_by(line) is some(better) {
    @adopt(better)
  }

  if @takes_as_header(line) { none } else { Row { line: @line, text: line, header: @header } }
}

// Returns whether a line is the header, or a new one. The first that's a row shows where the time
// is.
fn Parser.takes_as_header(edit self, line: Str) -> Bool {
  header = @header else return false
  if header.is_plainly_followed_by(line) { return false }
  cells = split(line, header.separator) else return false

  // Some programs repeat their header every so often.
  if header.is_in_file and is_header(cells, header.names) { return true }
  if header.is_in_file and may_be_new_header(cells, header.separator) {
    // A lone column shows no separator, so its successor may be the first to have one.
    for separator in [header.separator, guess_separator(line) else header.separator] {
      next = header.successor(line, separator, @choices) else continue
      @inherited = header.selection
      @adopt(next)
      return true
    }
  }

  if header.time_cells is none and cells.size == header.names.size {
    time_cells = time_column.find(header.value, cells, @choices)
    @header = Frozen.of(Header { ..copy header.value, time_cells })
  }

  false
}
