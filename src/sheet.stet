// Turns the rows of a file into columns of readings.
import time
import zone
import ./rows { Column, Header, Row, is_gap, number_in }
import ./selection { Selection }
import ./series { Reading, Series, Value }
import ./stamp { Timeline }

// What the command line asked for. With no `columns`, every column of numbers is followed. `only`
// has pairs of a column and a value.
pub data Choices {
  columns: List<Text> = [],
  time: Text? = none,
  only: List<(Text, Text)> = [],
  local_zone: zone.Zone,
}

// Where the cells go, in a row whose header has these `names`. `cells` has the one for each series,
// unless the header leaves that out.
type Layout { names: List<Text>, time_cells: List<Size>, cells: List<Size?> }

pub data Damage { line: Size, reason: Text }

pub type Sheet {
  choices: Choices,
  layout: Layout? = none,
  followed: List<Column> = [],        // one for each series
  pub readonly selection: Selection,  // under the latest header
  pub readonly unmet: List<Size>,     // the selection's filters that no row has met
  pub readonly timeline: Timeline = Timeline.new(),
  pub readonly series: List<Series> = [],
  pub readonly today: time.Date? = none,  // the latest date of any reading
  pub readonly missing: List<Text> = [],  // names that were asked for, but aren't in the file
  pub readonly damage_count: Size = 0,
  pub readonly last_damage: Damage? = none,
}

pub fn Sheet.new(take choices: Choices) -> Sheet {
  unmet = List.filled_by(choices.only.size, at => Size(at))
  Sheet { selection: Selection.new(choices), unmet, choices }
}

// Returns an empty sheet with the same choices.
pub fn Sheet.emptied(self) -> Sheet { Sheet.new(copy @choices) }

pub fn Sheet.column_names(self) -> List<Text> { @layout?.names else [] }

// Returns the columns that were asked for and are in the file, but haven't held a number.
pub fn Sheet.numberless(self) -> List<Text> {
  if @choices.columns.is_empty() { return [] }
  @series.filter_map(column => if column.readings.is_empty() { copy column.name } else { none })
}

// Finds the cell of each series, and starts one for each new column. What was asked for by number
// keeps the name that it had then.
fn Sheet.lay_out(edit self, header: Header) {
  time_cells = header.time_cells else panic("a row that fits shows where the time is")
  var asked = @choices.columns + (if @choices.time is some(name) { [name] } else { [] })
  for name in @selection.asked() { asked.push_unique(name) }
  sought = if @layout is none { asked } else { copy @missing }
  wanted = if @choices.columns.is_empty() {
    List.filled_by(header.names.size, at => Size(at)).filter(at => not time_cells.has(at))
  } else {
    sought.filter(name => @choices.columns.has(name)).filter_map(name => header.find(name))
  }

  for at in wanted { @followed.push_unique(header.column(at)) }
  for column in @followed[@series.size..] { @series.push(Series.new(column.name, @today)) }
  @missing = sought.filter(name => header.find(name) is none)
  @selection = header.selection
  @layout = Layout {
    names: header.names,
    time_cells,
    cells: @followed.map(column => header.cell_of(column)),
  }
}

pub fn Sheet.note_move(edit self) {
  for edit column in @series { column.note_move() }
}

// Call this with the date of each reading.
fn Sheet.note_date(edit self, date: time.Date) {
  if @today is some(latest) and date <= latest { return }
  @today = date
  for edit column in @series { column.note_today(date) }
}

fn Sheet.note_damage(edit self, row: Row, take reason: Text) {
  @damage_count += 1
  @last_damage = Damage { line: row.line, reason }
}

pub fn Sheet.add(edit self, row: Row) {
  (some(header), some(cells)) =
    (row.header, row.cells()) else return @note_damage(row, "its quotes don't pair up")
  if cells.size != header.names.size {
    return @note_damage(
      row,
      "it has {cells.size.with_noun("cell", "cells")}, not {header.names.size}",
    )
  }

  if not (@layout is some(last) and last.names == header.names) { @lay_out(header.value) }
  @unmet.retain(at => not header.selection.only[at].is_met_by(cells))
  if not header.selection.keeps(cells) { return }

  layout = @layout else panic("it has just been laid out")
  time_text = layout.time_cells.map(at => copy cells[at]).join(" ")
  when = Frozen.of(@timeline.next(time_text, row.line, @choices.local_zone))

  var problem: Text? = none, has_reading = false
  for index, cell in layout.cells {
    at = cell else continue
    edit column = @series[index]
    if number_in(cells[at], header.separator) is some(number) {
      if Value.of(number) is some(value) {
        column.add(Reading { value, written: cells[at], stamp: when })
        has_reading = true
      } else {
        problem = "its {column.name} is too large"
      }
    } else if not column.readings.is_empty() and not is_gap(cells[at]) {
      // A column that has never held a number is just text.
      problem = "its {column.name} isn't a number"
    }
  }

  if has_reading and when.date() is some(date) { @note_date(date) }
  if problem is some(reason) { @note_damage(row, reason) }
}
