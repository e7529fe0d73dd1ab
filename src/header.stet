// Judges whether a line is a header, or a new one, and finds columns by it. NOTES.md and README.md
// give the rules.
import csv
import ./cell { are_numbers, is_datum, is_gap, is_plain_number, number_in, separators, split }
import ./selection { Selection }
import ./sheet { Choices }
import ./time_column { is_time_name }

// What the first line showed, or a new header after it. With no `separator`, cells are split at
// spaces. It takes a row that fits to show the `time_cells`.
pub data Header {
  line: Text,
  separator: csv.Separator?,
  names: List<Text>,
  is_in_file: Bool,
  time_cells: List<Size>? = none,
  selection: Selection = Selection {},
}

// Finds a column by its name, or else by its number.
pub fn Header.find(self, name: Str) -> Size? {
  if (@names.find(name) else @names.find_where(each => each.equals_no_case_ascii(name)))
      is some(at) {
    return at
  }

  number = try name.to_int()
  if 1 <= number <= @names.size { number - 1 } else { none }
}

// What tells a column from the others, wherever it's moved to. `repeat` counts the columns before
// it that have its name.
pub data Column { name: Text, repeat: Size }

pub fn Header.column(self, at: Size) -> Column {
  Column { name: @names[at], repeat: @names[..at].count(name => name == @names[at]) }
}

pub fn Header.cell_of(self, column: Column) -> Size? {
  for at, name in @names {
    if name == column.name and @column(at) == column { return at }
  }

  none
}

fn are_headings(cells: [Text], separator: csv.Separator?) -> Bool {
  if are_numbers(cells, separator) { return false }
  first_datum = cells.find_where(cell => is_datum(cell, separator))
    else return not cells.all(cell => is_gap(cell))

  // After a number or a time, a t is likelier to mean true.
  any at in 0..cells.size {
    name = cells[at].lower_ascii()
    is_time_name(name) and (name != "t" or at < first_datum)
  }
}

// Returns none if the line's quotes don't pair up.
pub fn read_header(line: Str, separator: csv.Separator?) -> Header? {
  cells = try split(line, separator)
  is_in_file = are_headings(cells, separator)
  names = List.filled_by(cells.size, at => {
    if is_in_file and not cells[at].is_empty() { copy cells[at] } else { "column {at + 1}" }
  })

  Header { line, separator, names, is_in_file }
}

// A heading may have a mark in it that passed for the separator. If the first row shows that, this
// returns the header as it's split at the right one.
pub fn Header.corrected_by(self, row: Str) -> Header? {
  if split(row, @separator)?.size == @names.size { return none }

  // A plain number is the better evidence. But a heading that has no mark can only be of a lone
  // column, in which 1,200 mustn't be read with a decimal comma.
  if @separator is not none and @split_to_fit(row, is_plain_number) is some(header) {
    return header
  }

  @split_to_fit(row, (cell, separator) => number_in(cell, separator) is not none)
}

fn Header.split_to_fit(self, row: Str, is_number: fn(Str, csv.Separator?) -> Bool) -> Header? {
  for separator in separators {
    (some(header), some(cells)) =
      (read_header(@line, separator), split(row, separator)) else continue
    fits = cells.size == header.names.size and cells.any(cell => is_number(cell, separator))

    // Otherwise any row that was cut short would fit as one column.
    if fits and (cells.size > 1 or @separator is none) { return header }
  }

  none
}

pub fn is_header(row: [Text], names: [Text]) -> Bool {
  row.size == names.size and every at in 0..row.size {
    row[at] == names[at] or (row[at].is_empty() and names[at] == "column {at + 1}")
  }
}

pub fn may_be_new_header(cells: [Text], separator: csv.Separator?) -> Bool {
  not cells.any(cell => is_datum(cell, separator)) and not are_numbers(cells, separator)
}

// Returns the line as a new header, if it may be one, and repeats the names of the time and of
// another column.
pub fn Header.successor(self, line: Str, separator: csv.Separator?, choices: Choices) -> Header? {
  cells = try split(line, separator)
  if not may_be_new_header(cells, separator) { return none }
  var next = try read_header(line, separator)

  // Before any row, only its name can show the time.
  own_time = @time_cells else time_column.find(self, @names, choices)
  var time_cells = List<Size>()
  for at in own_time { time_cells.push(try next.cell_of(@column(at))) }
  shares_another = any at in 0..@names.size {
    not own_time.has(at) and next.cell_of(@column(at)) is some(cell) and not cells[cell].is_empty()
  }

  if @time_cells is not none and not time_cells.is_empty() { next.time_cells = time_cells }
  if shares_another { next } else { none }
}

// Returns whether a line's first cell shows that it's just one more row, which saves splitting it.
pub fn Header.is_plainly_followed_by(self, line: Str) -> Bool {
  first = line.trim_start().cut(@separator else ' ').0.trim()
  @time_cells is not none and first != @names[0] and is_datum(first, @separator)
}
