// Sorts the lines of a file into its header and its rows, and finds where their times are.
import csv
import time
import ./numeral { Numeral }
import ./selection { Selection }
import ./sheet { Choices }
import ./stamp { is_time_of_day }

const time_names: List<Text> = ["time", "timestamp", "date", "datetime", "epoch", "t", "ts"]

// The likeliest comes first.
const separators: List<csv.Separator> = ['\t', ';', ',', '|']

// Cells that mean "no reading this time", and aren't mistakes.
const gaps: List<Text> = ["", "-", "na", "n/a", "nan", "null", "none"]

// What the first line showed, or a new header after it. With no `separator`, cells are split at
// spaces. It takes a row that fits to show the `time_cells`.
pub data Header {
  line: Text,
  separator: csv.Separator?,
  names: List<Text>,
  is_in_file: Bool,
  time_cells: List<Size>? = none,
  selection: Selection = Selection {},
}

// A line that's meant as data, though it may be damaged, and the header that it's under.
pub data Row { line: Size, text: Text, header: Frozen<Header>? }

// Returns none if the row's quotes don't pair up.
pub fn Row.cells(self) -> List<Text>? { split(@text, (try @header).separator) }

// A row's time as it's written, its group if it has one, and whether it's kept.
pub data Timing { time: Text, group: Text?, is_kept: Bool }

// Returns none if the row doesn't fit its header.
pub fn Row.timing(self) -> Timing? {
  (header, cells) = (try @header, try @cells())
  if cells.size != header.names.size { return none }
  Timing {
    time: (try header.time_cells).map(at => copy cells[at]).join(" "),
    group: header.selection.group_of(cells),
    is_kept: header.selection.keeps(cells),
  }
}

// A mark between quotes counts only if there's none outside them.
fn guess_separator(line: Str) -> csv.Separator? {
  var unquoted = ""
  for at, part in line.split('"').list() {
    if at % 2 == 0 { unquoted.add(part) }
  }

  (separators.first_where(each => unquoted.has(each))
    else separators.first_where(each => line.has(each))).map(each => each)
}

// Quotes stay, but for those around a lone word, such as "1,200".
fn split_at_spaces(line: Str) -> List<Text> {
  words = line.words().map(word => copy word)
  if words is [word] and word.strip_prefix("\"")?.strip_suffix("\"") is some(inside) {
    return [inside]
  }

  words
}

// Returns none if the line's quotes don't pair up.
fn split(line: Str, separator: csv.Separator?) -> List<Text>? {
  between = separator else return split_at_spaces(line)
  if not line.has('"') { return line.split(between).map(cell => copy cell.trim()) }

  repaired =
    csv.repair(line, between, csv.Leniency { quotes: :allow_bare, trim_around_quotes: true })
  rows = csv.rows(repaired, between) catch _ { return none }
  (try rows.first()).map(cell => copy cell.trim())
}

// Files that are split at semicolons come from places that write a decimal comma.
fn has_decimal_comma(separator: csv.Separator?) -> Bool { separator == ';' }

pub fn number_in(cell: Str, separator: csv.Separator?) -> Numeral? {
  numeral.parse(cell, has_decimal_comma(separator))
}

// A number with a unit may be a name, as 5m and 5xx are. A plain one isn't.
pub fn is_plain_number(cell: Str, separator: csv.Separator?) -> Bool {
  numeral.plain_value(cell, has_decimal_comma(separator)) is not none
}

pub fn is_gap(cell: Str) -> Bool { gaps.has(cell.lower_ascii()) }

pub fn is_time_name(name: Str) -> Bool { time_names.has(name.lower_ascii()) }

// An hour alone, such as 9am, may be a name too.
fn is_datum(cell: Str, separator: csv.Separator?) -> Bool {
  is_plain_number(cell, separator)
    or (stamp.is_date_or_time(cell) and number_in(cell, separator) is none)
}

fn are_numbers(cells: [Text], separator: csv.Separator?) -> Bool {
  cells.all(cell => number_in(cell, separator) is not none)
}

fn are_headings(cells: [Text], separator: csv.Separator?) -> Bool {
  if are_numbers(cells, separator) { return false }
  first_datum = cells.find_where(cell => is_datum(cell, separator))
    else return not cells.all(cell => is_gap(cell))

  // After a number or a time, a t is likelier to mean true.
  any at in 0..cells.size {
    name = cells[at].lower_ascii()
    time_names.has(name) and (name != "t" or at < first_datum)
  }
}

// Returns none if the line's quotes don't pair up.
fn read_header(line: Str, separator: csv.Separator?) -> Header? {
  cells = try split(line, separator)
  is_in_file = are_headings(cells, separator)
  names = List.filled_by(cells.size, at => {
    if is_in_file and not cells[at].is_empty() { copy cells[at] } else { "column {at + 1}" }
  })

  Header { line, separator, names, is_in_file }
}

// A heading may have a mark in it that passed for the separator. If the first row shows that, this
// returns the header as it's split at the right one.
fn Header.corrected_by(self, row: Str) -> Header? {
  if split(row, @separator)?.size == @names.size { return none }

  // A plain number is the better evidence. But a heading that has no mark can only be of a lone
  // column, in which 1,200 mustn't be read with a decimal comma.
  if @separator is not none and @split_to_fit(row, is_plain_number) is some(header) {
    return header
  }

  @split_to_fit(row, (cell, separator) => number_in(cell, separator) is not none)
}

fn Header.split_to_fit(self, row: Str, is_number: fn(Str, csv.Separator?) -> Bool) -> Header? {
  for separator in separators {
    (some(header), some(cells)) =
      (read_header(@line, separator), split(row, separator)) else continue
    fits = cells.size == header.names.size and cells.any(cell => is_number(cell, separator))

    // Otherwise any row that was cut short would fit as one column.
    if fits and (cells.size > 1 or @separator is none) { return header }
  }

  none
}

// Finds a column by its name, or else by its number.
pub fn Header.find(self, name: Str) -> Size? {
  if (@names.find(name) else @names.find_where(each => each.equals_no_case_ascii(name)))
      is some(at) {
    return at
  }

  number = try name.to_int()
  if 1 <= number <= @names.size { number - 1 } else { none }
}

// What tells a column from the others, wherever it's moved to. `repeat` counts the columns before
// it that have its name.
pub data Column { name: Text, repeat: Size }

pub fn Header.column(self, at: Size) -> Column {
  Column { name: @names[at], repeat: @names[..at].count(name => name == @names[at]) }
}

pub fn Header.cell_of(self, column: Column) -> Size? {
  for at, name in @names {
    if name == column.name and @column(at) == column { return at }
  }

  none
}

fn is_date(cell: Str) -> Bool { time.Date.parse(cell) is not none }

fn is_date_and_time(cell: Str) -> Bool {
  stamp.is_unix_time(cell)
    or (stamp.is_date_or_time(cell) and not is_date(cell) and not is_time_of_day(cell))
}

// Finds the first column that's named as a time, and whose cell in this row `suits`.
fn Header.find_time(self, row: [Text], suits: fn(Str) -> Bool) -> Size? {
  for at, name in @names {
    if at == @selection.group_cell() { continue }
    if is_time_name(name) and suits(row[at]) { return at }
  }

  none
}

// A column that's both named as a time and holds one comes before any that's only one of those.
fn Header.guess_time_cell(self, row: [Text]) -> Size? {
  if row.size < 2 { return none }
  if not @is_in_file and stamp.is_unix_time(row[0]) { return 0 }
  @find_time(row, cell => is_date_and_time(cell))
    else @find_time(row, cell => is_time_of_day(cell))
    else @find_time(row, cell => is_date(cell))
    else row.find_where(cell => stamp.is_date_or_time(cell))
    else @find_time(row, _ => true)
}

// A date and a time of day make one time, if the other is beside this cell or is named as a time.
fn Header.time_cells_with(self, at: Size, row: [Text]) -> List<Size> {
  if is_date(row[at]) {
    if row.get(at + 1) is some(next) and is_time_of_day(next) { return [at, at + 1] }
    if @find_time(row, cell => is_time_of_day(cell)) is some(clock) { return [at, clock] }
  } else if is_time_of_day(row[at]) {
    if @find_time(row, cell => is_date(cell)) is some(date) { return [date, at] }
    if at > 0 and is_date(row[at - 1]) { return [at - 1, at] }
  }

  [at]
}

fn Header.time_cells_for(self, cells: [Text], choices: Choices) -> List<Size> {
  // The grouping column is no part of the time, whatever it holds.
  group_cell = @selection.group_cell()
  row = List.filled_by(cells.size, at => if at == group_cell { "" } else { copy cells[at] })
  time_cell = if choices.time is some(name) and (group_cell is none or @find(name) != group_cell) {
    @find(name)
  } else {
    @guess_time_cell(row)
  }

  var time_cells = @time_cells_with(time_cell else return [], row)
  after = time_cells[time_cells.size - 1] + 1
  if row.get(after) is some(next) and stamp.is_am_or_pm(next) { time_cells.push(after) }

  // A column that was asked for by name is data, unless it holds a date or a clock time.
  is_asked_for = choices.columns.any(name => {
    @find(name) is some(at) and time_cells.has(at) and not stamp.is_date_or_time(row[at])
  })

  if choices.time is none and is_asked_for { [] } else { time_cells }
}

fn is_header(row: [Text], names: [Text]) -> Bool {
  row.size == names.size and every at in 0..row.size {
    row[at] == names[at] or (row[at].is_empty() and names[at] == "column {at + 1}")
  }
}

fn may_be_new_header(cells: [Text], separator: csv.Separator?) -> Bool {
  not cells.any(cell => is_datum(cell, separator)) and not are_numbers(cells, separator)
}

// Returns the line as a new header, if it may be one, and repeats the names of the time and of
// another column.
fn Header.successor(self, line: Str, separator: csv.Separator?, choices: Choices) -> Header? {
  cells = try split(line, separator)
  if not may_be_new_header(cells, separator) { return none }
  var next = try read_header(line, separator)

  // Before any row, only its name can show the time.
  own_time = @time_cells else @time_cells_for(@names, choices)
  var time_cells = List<Size>()
  for at in own_time { time_cells.push(try next.cell_of(@column(at))) }
  shares_another = any at in 0..@names.size {
    not own_time.has(at) and next.cell_of(@column(at)) is some(cell) and not cells[cell].is_empty()
  }

  if @time_cells is not none and not time_cells.is_empty() { next.time_cells = time_cells }
  if shares_another { next } else { none }
}

// Returns whether a line's first cell shows that it's just one more row, which saves splitting it.
fn Header.is_plainly_followed_by(self, line: Str) -> Bool {
  first = line.trim_start().cut(@separator else ' ').0.trim()
  @time_cells is not none and first != @names[0] and is_datum(first, @separator)
}

// Reads one file from its top. `line` counts its lines so far. `inherited` is the selection under
// the header before this one, and `last_saved` is the one that the file's last save ended with.
pub type Parser {
  choices: Choices,
  header: Frozen<Header>? = none,
  line: Size = 0,
  inherited: Selection? = none,
  last_saved: Selection,
}

pub fn Parser.new(take choices: Choices) -> Parser {
  Parser { last_saved: Selection.new(choices), choices }
}

// Returns a parser for the file's next save. That may begin with another header, in which a column
// that was asked for by number has moved.
pub fn Parser.for_next_save(self) -> Parser {
  Parser { choices: copy @choices, last_saved: copy (@header?.selection else @last_saved) }
}

fn Parser.adopt(edit self, take header: Header) {
  selection = if @inherited is some(earlier) {
    earlier.under(header, is_first: false)
  } else {
    @last_saved.under(header, is_first: true)
  }

  // A number that was past the last header's end may now name what was the time.
  time_cells = header.time_cells.map(cells => cells.filter(at => at != selection.group_cell()))
  @header = Frozen.of(Header { ..header, time_cells, selection })
}

// Returns whether a row has shown that there's no time column.
pub fn Parser.lacks_time(self) -> Bool { @header?.time_cells is some(cells) and cells.is_empty() }

// Takes the file's next line, without its line ending, and returns it if it's a row.
pub fn Parser.next(edit self, bytes: [u8]) -> Row? {
  @line += 1
  text = bytes.utf8_lossy()
  line = text.trim_prefix("\u{feff}")
  if line.is_blank() or line.trim_start().starts_with("#") { return none }

  if @header is none and read_header(line, guess_separator(line)) is some(first) { @adopt(first) }

  if @header is some(header)
      and header.time_cells is none
      and header.corrected_by(line) is some(better) {
    @adopt(better)
  }

  if @takes_as_header(line) { none } else { Row { line: @line, text: line, header: @header } }
}

// Returns whether a line is the header, or a new one. The first that's a row shows where the time
// is.
fn Parser.takes_as_header(edit self, line: Str) -> Bool {
  header = @header else return false
  if header.is_plainly_followed_by(line) { return false }
  cells = split(line, header.separator) else return false

  // Some programs repeat their header every so often.
  if header.is_in_file and is_header(cells, header.names) { return true }
  if header.is_in_file and may_be_new_header(cells, header.separator) {
    // A lone column shows no separator, so its successor may be the first to have one.
    for separator in [header.separator, guess_separator(line) else header.separator] {
      next = header.successor(line, separator, @choices) else continue
      @inherited = header.selection
      @adopt(next)
      return true
    }
  }

  if header.time_cells is none and cells.size == header.names.size {
    time_cells = header.time_cells_for(cells, @choices)
    @header = Frozen.of(Header { ..copy header.value, time_cells })
  }

  false
}
