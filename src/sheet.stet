// Turns the lines of a file into columns of readings.
import csv
import time
import zone
import ./series { Reading, Series, Value }
import ./stamp { Timeline }

const time_names: List<Text> = ["time", "timestamp", "date", "datetime", "epoch", "t", "ts"]

// The likeliest comes first.
const separators: List<csv.Separator> = ['\t', ';', ',', '|']

// Cells that mean "no reading this time", and aren't mistakes.
const gaps: List<Text> = ["", "-", "na", "n/a", "nan", "null", "none"]

// What the command line asked for. With no `columns`, every column of numbers is followed.
pub data Choices { columns: List<Text> = [], time: Text? = none, local_zone: zone.Zone }

// What the first line showed. With no `separator`, cells are split at spaces.
type Header { line: Text, separator: csv.Separator?, names: List<Text>, is_in_file: Bool }

// What the first row of data showed. `followed` has the cell for each series.
type Layout { time_cells: List<Size>, followed: List<Size> }

pub data Damage { line: Size, reason: Text }

pub type Sheet {
  choices: Choices,
  header: Header? = none,
  layout: Layout? = none,
  line: Size = 0,
  pub readonly timeline: Timeline = Timeline.new(),
  pub readonly series: List<Series> = [],
  pub readonly missing: List<Text> = [],  // names that were asked for, but aren't in the file
  pub readonly damage_count: Size = 0,
  pub readonly last_damage: Damage? = none,
}

pub fn Sheet.new(take choices: Choices) -> Sheet { Sheet { choices } }

// Returns an empty sheet with the same choices.
pub fn Sheet.emptied(self) -> Sheet { Sheet.new(copy @choices) }

pub fn Sheet.column_names(self) -> List<Text> { @header?.names else [] }

// Returns the columns that were asked for and are in the file, but haven't held a number.
pub fn Sheet.numberless(self) -> List<Text> {
  if @choices.columns.is_empty() { return [] }
  @series.filter_map(column => if column.readings.is_empty() { copy column.name } else { none })
}

// A mark between quotes counts only if there's none outside them.
fn guess_separator(line: Str) -> csv.Separator? {
  var unquoted = ""
  for at, part in line.split('"').list() {
    if at % 2 == 0 { unquoted.add(part) }
  }

  (separators.first_where(each => unquoted.has(each))
    else separators.first_where(each => line.has(each))).map(each => each)
}

// Returns none if the line's quotes don't pair up.
fn split(line: Str, separator: csv.Separator?) -> List<Text>? {
  between = separator else return line.words().map(word => copy word)
  if not line.has('"') { return line.split(between).map(cell => copy cell.trim()) }

  repaired =
    csv.repair(line, between, csv.Leniency { quotes: :allow_bare, trim_around_quotes: true })
  rows = csv.rows(repaired, between) catch _ { return none }
  (try rows.first()).map(cell => copy cell.trim())
}

// Files that are split at semicolons come from places that write a decimal comma.
fn number_in(cell: Str, separator: csv.Separator?) -> F64? {
  if separator == ';' { cell.replace(",", ".").to_float() } else { cell.to_float() }
}

fn are_headings(cells: [Text], separator: csv.Separator?) -> Bool {
  first_datum = cells.find_where(cell => {
    number_in(cell, separator) is not none or stamp.is_date_or_time(cell)
  }) else return not cells.all(cell => gaps.has(cell.lower_ascii()))

  // After a number or a time, a t is likelier to mean true.
  any at in 0..cells.size {
    name = cells[at].lower_ascii()
    time_names.has(name) and (name != "t" or at < first_datum)
  }
}

// Returns none if the line's quotes don't pair up.
fn read_header(line: Str, separator: csv.Separator?) -> Header? {
  cells = try split(line, separator)
  is_in_file = are_headings(cells, separator)
  names = List.filled_by(cells.size, at => {
    if is_in_file and not cells[at].is_empty() { copy cells[at] } else { "column {at + 1}" }
  })

  Header { line, separator, names, is_in_file }
}

// A heading may have a mark in it that passed for the separator. If the first row shows that, this
// returns the header as it's split at the right one.
fn Header.corrected_by(self, row: Str) -> Header? {
  if split(row, @separator)?.size == @names.size { return none }
  for separator in separators {
    (some(header), some(cells)) =
      (read_header(@line, separator), split(row, separator)) else continue
    fits =
      cells.size == header.names.size and cells.any(cell => number_in(cell, separator) is not none)

    // Otherwise any row that was cut short would fit as one column.
    if fits and (cells.size > 1 or @separator is none) { return header }
  }

  none
}

// Finds a column by its name, or else by its number.
fn Header.find(self, name: Str) -> Size? {
  if (@names.find(name) else @names.find_where(each => each.equals_no_case_ascii(name)))
      is some(at) {
    return at
  }

  number = try name.to_int()
  if 1 <= number <= @names.size { number - 1 } else { none }
}

fn is_date(cell: Str) -> Bool { time.Date.parse(cell) is not none }

fn is_time_of_day(cell: Str) -> Bool { time.TimeOfDay.parse(cell) is not none }

fn is_date_and_time(cell: Str) -> Bool {
  stamp.is_unix_time(cell)
    or (stamp.is_date_or_time(cell) and not is_date(cell) and not is_time_of_day(cell))
}

// Finds the first column that's named as a time, and whose cell in this row `suits`.
fn Header.find_time(self, row: [Text], suits: fn(Str) -> Bool) -> Size? {
  for at, name in @names {
    if time_names.has(name.lower_ascii()) and suits(row[at]) { return at }
  }

  none
}

// A column that's both named as a time and holds one comes before any that's only one of those.
fn Header.guess_time_cell(self, row: [Text]) -> Size? {
  if row.size < 2 { return none }
  if not @is_in_file and stamp.is_unix_time(row[0]) { return 0 }
  @find_time(row, cell => is_date_and_time(cell))
    else @find_time(row, cell => is_time_of_day(cell))
    else @find_time(row, cell => is_date(cell))
    else row.find_where(cell => stamp.is_date_or_time(cell))
    else @find_time(row, _ => true)
}

// A date and a time of day make one time, if the other is beside this cell or is named as a time.
fn Header.time_cells_with(self, at: Size, row: [Text]) -> List<Size> {
  if is_date(row[at]) {
    if row.get(at + 1) is some(next) and is_time_of_day(next) { return [at, at + 1] }
    if @find_time(row, cell => is_time_of_day(cell)) is some(clock) { return [at, clock] }
  } else if is_time_of_day(row[at]) {
    if @find_time(row, cell => is_date(cell)) is some(date) { return [date, at] }
    if at > 0 and is_date(row[at - 1]) { return [at - 1, at] }
  }

  [at]
}

fn Header.layout_for(self, row: [Text], choices: Choices) -> Layout {
  time_cell = if choices.time is some(name) { @find(name) } else { @guess_time_cell(row) }
  var time_cells: List<Size> = if time_cell is some(at) { @time_cells_with(at, row) } else { [] }
  if time_cells.last() is some(last)
      and row.get(last + 1) is some(next)
      and stamp.is_am_or_pm(next) {
    time_cells.push(last + 1)
  }

  var followed = List<Size>()
  for name in choices.columns {
    if @find(name) is some(at) { followed.push_unique(at) }
  }

  // A column that was asked for by name is data, even if it looks like the time.
  if choices.time is none and time_cells.any(at => followed.has(at)) { time_cells.clear() }
  if choices.columns.is_empty() {
    for at in 0..row.size {
      if not time_cells.has(at) { followed.push(at) }
    }
  }

  Layout { time_cells, followed }
}

fn Sheet.note_damage(edit self, take reason: Text) {
  @damage_count += 1
  @last_damage = Damage { line: @line, reason }
}

// Takes the file's next line, without its line ending.
pub fn Sheet.add_line(edit self, bytes: [u8]) {
  @line += 1
  text = bytes.utf8_lossy()
  line = text.trim_prefix("\u{feff}")
  if line.is_blank() or line.trim_start().starts_with("#") { return }

  if @header is none { @header = read_header(line, guess_separator(line)) }
  if @layout is none and @header?.corrected_by(line) is some(better) { @header = better }
  header = @header else return @note_damage("its quotes don't pair up")
  row = split(line, header.separator) else return @note_damage("its quotes don't pair up")

  // Some programs repeat their header every so often.
  if header.is_in_file and is_header(row, header.names) { return }
  if row.size != header.names.size {
    return @note_damage("it has {row.size.with_noun("cell", "cells")}, not {header.names.size}")
  }

  if @layout is none {
    layout = header.layout_for(row, @choices)
    @series = layout.followed.map(at => Series.new(header.names[at]))
    asked = @choices.columns + (if @choices.time is some(name) { [name] } else { [] })
    @missing = asked.filter(name => header.find(name) is none)
    @layout = layout
  }

  @add_row(row, header.separator)
}

fn is_header(row: [Text], names: [Text]) -> Bool {
  row.size == names.size and every at in 0..row.size {
    row[at] == names[at] or (row[at].is_empty() and names[at] == "column {at + 1}")
  }
}

fn Sheet.add_row(edit self, row: [Text], separator: csv.Separator?) {
  layout = @layout else panic("the first row sets the layout")
  time_text = layout.time_cells.map(at => copy row[at]).join(" ")
  when = Frozen.of(@timeline.next(time_text, @line, @choices.local_zone))

  var problem: Text? = none
  for index, at in layout.followed {
    edit column = @series[index]
    if number_in(row[at], separator) is some(number) {
      if Value.of(number) is some(value) {
        column.add(Reading { value, written: row[at], stamp: when })
      } else {
        problem = "its {column.name} is too large"
      }
    } else if not column.readings.is_empty() and not gaps.has(row[at].lower_ascii()) {
      // A column that has never held a number is just text.
      problem = "its {column.name} isn't a number"
    }
  }

  if problem is some(reason) { @note_damage(reason) }
}
