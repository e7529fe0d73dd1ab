// Finds which of a row's cells hold its time, and joins them. NOTES.md gives the rule.
import time
import ./header { Header }
import ./sheet { Choices }
import ./stamp { is_time_of_day }

const time_names: List<Text> = ["time", "timestamp", "date", "datetime", "epoch", "t", "ts"]

pub fn is_time_name(name: Str) -> Bool { time_names.has(name.lower_ascii()) }

fn is_date(cell: Str) -> Bool { time.Date.parse(cell) is not none }

fn is_date_and_time(cell: Str) -> Bool {
  stamp.is_unix_time(cell)
    or (stamp.is_date_or_time(cell) and not is_date(cell) and not is_time_of_day(cell))
}

// Finds the first column that's named as a time, and whose cell in this row `suits`.
fn find_named(header: Header, row: [Text], suits: fn(Str) -> Bool) -> Size? {
  for at, name in header.names {
    if at == header.selection.group_cell() { continue }
    if is_time_name(name) and suits(row[at]) { return at }
  }

  none
}

// A column that's both named as a time and holds one comes before any that's only one of those.
fn guess(header: Header, row: [Text]) -> Size? {
  if row.size < 2 { return none }
  if not header.is_in_file and stamp.is_unix_time(row[0]) { return 0 }
  find_named(header, row, cell => is_date_and_time(cell))
    else find_named(header, row, cell => is_time_of_day(cell))
    else find_named(header, row, cell => is_date(cell))
    else row.find_where(cell => stamp.is_date_or_time(cell))
    else find_named(header, row, _ => true)
}

// A date and a time of day make one time, if the other is beside this cell or is named as a time.
fn with_other_half(header: Header, at: Size, row: [Text]) -> List<Size> {
  if is_date(row[at]) {
    if row.get(at + 1) is some(next) and is_time_of_day(next) { return [at, at + 1] }
    if find_named(header, row, cell => is_time_of_day(cell)) is some(clock) { return [at, clock] }
  } else if is_time_of_day(row[at]) {
    if find_named(header, row, cell => is_date(cell)) is some(date) { return [date, at] }
    if at > 0 and is_date(row[at - 1]) { return [at - 1, at] }
  }

  [at]
}

// Returns the positions of the time's cells, as this row shows them. There may be none.
pub fn find(header: Header, cells: [Text], choices: Choices) -> List<Size> {
  // The grouping column is no part of the time, whatever it holds.
  group_cell = header.selection.group_cell()
  row = List.filled_by(cells.size, at => if at == group_cell { "" } else { copy cells[at] })
  time_cell = if choices.time is some(name)
      and (group_cell is none or header.find(name) != group_cell) {
    header.find(name)
  } else {
    guess(header, row)
  }

  var time_cells = with_other_half(header, time_cell else return [], row)
  after = time_cells[time_cells.size - 1] + 1
  if row.get(after) is some(next) and stamp.is_am_or_pm(next) { time_cells.push(after) }

  // A column that was asked for by name is data, unless it holds a date or a clock time.
  is_asked_for = choices.columns.any(name => {
    header.find(name) is some(at) and time_cells.has(at) and not stamp.is_date_or_time(row[at])
  })

  if choices.time is none and is_asked_for { [] } else { time_cells }
}

// Returns a row's time as it's written, given the positions that `find` did.
pub fn text_in(cells: [Text], time_cells: [Size]) -> Text {
  time_cells.map(at => copy cells[at]).join(" ")
}
