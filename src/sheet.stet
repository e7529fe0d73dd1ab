// Turns the rows of a file into columns of readings.
import zone
import ./rows { Header, Row, is_gap, number_in }
import ./series { Reading, Series, Value }
import ./stamp { Timeline }

// What the command line asked for. With no `columns`, every column of numbers is followed.
pub data Choices { columns: List<Text> = [], time: Text? = none, local_zone: zone.Zone }

// Where a row's cells go. `followed` has the cell for each series.
type Layout { names: List<Text>, time_cells: List<Size>, followed: List<Size> }

pub data Damage { line: Size, reason: Text }

pub type Sheet {
  choices: Choices,
  layout: Layout? = none,
  pub readonly timeline: Timeline = Timeline.new(),
  pub readonly series: List<Series> = [],
  pub readonly missing: List<Text> = [],  // names that were asked for, but aren't in the file
  pub readonly damage_count: Size = 0,
  pub readonly last_damage: Damage? = none,
}

pub fn Sheet.new(take choices: Choices) -> Sheet { Sheet { choices } }

// Returns an empty sheet with the same choices.
pub fn Sheet.emptied(self) -> Sheet { Sheet.new(copy @choices) }

pub fn Sheet.column_names(self) -> List<Text> { @layout?.names else [] }

// Returns the columns that were asked for and are in the file, but haven't held a number.
pub fn Sheet.numberless(self) -> List<Text> {
  if @choices.columns.is_empty() { return [] }
  @series.filter_map(column => if column.readings.is_empty() { copy column.name } else { none })
}

fn Sheet.lay_out(edit self, header: Header) {
  time_cells = header.time_cells else panic("a row that fits shows where the time is")
  var followed = List<Size>()
  for name in @choices.columns {
    if header.find(name) is some(at) { followed.push_unique(at) }
  }

  if @choices.columns.is_empty() {
    for at in 0..header.names.size {
      if not time_cells.has(at) { followed.push(at) }
    }
  }

  @series = followed.map(at => Series.new(header.names[at]))
  asked = @choices.columns + (if @choices.time is some(name) { [name] } else { [] })
  @missing = asked.filter(name => header.find(name) is none)
  @layout = Layout { names: header.names, time_cells, followed }
}

fn Sheet.note_damage(edit self, row: Row, take reason: Text) {
  @damage_count += 1
  @last_damage = Damage { line: row.line, reason }
}

pub fn Sheet.add(edit self, row: Row) {
  (some(header), some(cells)) =
    (row.header, row.cells()) else return @note_damage(row, "its quotes don't pair up")
  if cells.size != header.names.size {
    return @note_damage(
      row,
      "it has {cells.size.with_noun("cell", "cells")}, not {header.names.size}",
    )
  }

  if @layout is none { @lay_out(header.value) }
  layout = @layout else panic("the first row sets the layout")
  time_text = layout.time_cells.map(at => copy cells[at]).join(" ")
  when = Frozen.of(@timeline.next(time_text, row.line, @choices.local_zone))

  var problem: Text? = none
  for index, at in layout.followed {
    edit column = @series[index]
    if number_in(cells[at], header.separator) is some(number) {
      if Value.of(number) is some(value) {
        column.add(Reading { value, written: cells[at], stamp: when })
      } else {
        problem = "its {column.name} is too large"
      }
    } else if not column.readings.is_empty() and not is_gap(cells[at]) {
      // A column that has never held a number is just text.
      problem = "its {column.name} isn't a number"
    }
  }

  if problem is some(reason) { @note_damage(row, reason) }
}
