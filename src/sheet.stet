// Turns the rows of a file into a series of readings for each column of each group.
import time
import zone
import ./cell { is_gap, number_in }
import ./group { Group }
import ./header { Column, Header }
import ./mixing { Entry, Mixing }
import ./rows { Row }
import ./selection { Selection }
import ./series { Reading, Series, Value }
import ./stamp { Stamp }
import ./time_column { is_time_name }
import ./units { unit_of }

pub const most_groups = 200

// What the command line asked for. With no `columns`, every column of numbers is followed. `only`
// has pairs of a column and a value.
pub data Choices {
  columns: List<Text> = [],
  time: Text? = none,
  by: Text? = none,
  only: List<(Text, Text)> = [],
  local_zone: zone.Zone,
}

// Where the cells go, in a row whose header has these `names`. `cells` has the one for each column
// that's followed, unless the header leaves that out.
type Layout { names: List<Text>, time_cells: List<Size>, cells: List<Size?> }

pub data Damage { line: Size, reason: Text }

pub type Sheet {
  choices: Choices,
  layout: Layout? = none,
  pub readonly followed: List<Column> = [],
  places: Map<Text, Size> = Map(),             // of the groups, by their cells
  pub readonly selection: Selection,           // under the latest header
  pub readonly unmet: List<Size>,              // the selection's filters that no row has met
  pub readonly groups: List<Group> = [],       // in the order that they were first read
  pub readonly has_more_groups: Bool = false,  // than are followed
  pub readonly mixture: Mixing = Mixing.new(),
  pub readonly went_back_at: Size? = none,  // the first line where a group's time did
  pub readonly series: List<Series> = [],
  pub readonly today: time.Date? = none,  // the latest date of any reading
  pub readonly missing: List<Text> = [],  // names that were asked for, but aren't in the file
  pub readonly damage_count: Size = 0,
  pub readonly last_damage: Damage? = none,
}

pub fn Sheet.new(take choices: Choices) -> Sheet {
  unmet = List.filled_by(choices.only.size, at => Size(at))
  Sheet { selection: Selection.new(choices), unmet, choices }
}

// Returns an empty sheet with the same choices.
pub fn Sheet.emptied(self) -> Sheet { Sheet.new(copy @choices) }

pub fn Sheet.column_names(self) -> List<Text> { @layout?.names else [] }

// Returns the columns that were asked for and are in the file, but haven't held a number.
pub fn Sheet.numberless(self) -> List<Text> {
  if @choices.columns.is_empty() { return [] }
  var names = List<Text>()
  for index, column in @followed {
    if not @groups.any(group => @story_of(group, index) is not none) { names.push(column.name) }
  }

  names
}

// Returns the name of the column that holds the times, or else of one that sounds as if it does.
pub fn Sheet.time_column(self) -> Text? {
  layout = try @layout
  at = layout.time_cells.first() else layout.names.find_where(name => is_time_name(name))
  layout.names[try at]
}

// Returns the name of the grouping column, if --by gave one.
pub fn Sheet.group_column(self) -> Text? { (try @selection.by).name() }

// Returns the position of a group's series for one of the followed columns, if it has readings.
pub fn Sheet.story_of(self, group: Group, column: Size) -> Size? {
  at = try group.series.get(column)
  if @series[at].readings.is_empty() { none } else { at }
}

// Returns which of the followed columns a series is of.
pub fn Sheet.column_of(self, story: Size) -> Size {
  for group in @groups {
    if group.series.find(story) is some(column) { return column }
  }

  panic("every series is in a group")
}

// Returns the positions of a group's series that have any readings.
pub fn Sheet.stories_of(self, group: Group) -> List<Size> {
  group.series.filter(at => not @series[at].readings.is_empty())
}

pub fn Sheet.stories(self) -> List<Size> { @groups.flat_map(group => @stories_of(group)) }

// Finds the cell of each column that's followed, and takes on any new one. What was asked for by
// number keeps the name that it had then.
fn Sheet.lay_out(edit self, header: Header) {
  time_cells = header.time_cells else panic("a row that fits shows where the time is")
  var asked = @choices.columns + (if @choices.time is some(name) { [name] } else { [] })
  for name in @selection.asked() { asked.push_unique(name) }
  sought = if @layout is none { asked } else { copy @missing }
  wanted = if @choices.columns.is_empty() {
    List.filled_by(header.names.size, at => Size(at)).filter(at => not time_cells.has(at))
  } else {
    sought.filter(name => @choices.columns.has(name)).filter_map(name => header.find(name))
  }

  for at in wanted { @followed.push_unique(header.column(at)) }

  // No group has a series until the grouping column is found, so this moves none.
  @followed.retain(column => column != header.selection.by?.column)
  @missing = sought.filter(name => header.find(name) is none)
  @selection = header.selection
  @mixture.lay_out(header, time_cells)
  @layout = Layout {
    names: header.names,
    time_cells,
    cells: @followed.map(column => header.cell_of(column)),
  }
}

pub fn Sheet.note_move(edit self) {
  for edit column in @series { column.note_move() }
}

// Call this with the date of each reading.
fn Sheet.note_date(edit self, date: time.Date) {
  if @today is some(latest) and date <= latest { return }
  @today = date
  for edit column in @series { column.note_today(date) }
}

fn Sheet.note_damage(edit self, row: Row, take reason: Text) {
  @damage_count += 1
  @last_damage = Damage { line: row.line, reason }
}

pub fn Sheet.add(edit self, row: Row) {
  (some(header), some(cells)) =
    (row.header, row.cells()) else return @note_damage(row, "its quotes don't pair up")
  if cells.size != header.names.size {
    return @note_damage(
      row,
      "it has {cells.size.with_noun("cell", "cells")}, not {header.names.size}",
    )
  }

  if not (@layout is some(last) and last.names == header.names) { @lay_out(header.value) }
  @unmet.retain(at => not header.selection.only[at].is_met_by(cells))
  lacks_column = header.selection.by is some(by) and @missing.has(by.asked)
  if lacks_column or not header.selection.keeps(cells) { return }

  cell = header.selection.group_of(cells)
    else return @note_damage(row, "it has no {@group_column() else panic("it's grouped")}")
  if not @places.has(cell) { @start_group(cell, row, cells, header.value) }
  place = @places.get(cell) else return
  when = @add_readings(place, row, cells, header.value)
  @mixture.add(place, Entry { header, cells, when })
}

fn Sheet.time_in(self, cells: [Text]) -> Text {
  layout = @layout else panic("it has just been laid out")
  time_column.text_in(cells, layout.time_cells)
}

fn Sheet.start_group(edit self, cell: Str, row: Row, cells: [Text], header: Header) {
  if @groups.size == most_groups {
    @has_more_groups = true
    return
  }

  first = Stamp.parse(@time_in(cells), row.line, none, @choices.local_zone)
  @places[cell] = @groups.size
  @groups.push(Group.new(cell, header, first))
}

// Returns the row's time.
fn Sheet.add_readings(
  edit self,
  place: Size,
  row: Row,
  cells: [Text],
  header: Header,
) -> Frozen<Stamp> {
  layout = @layout else panic("it has just been laid out")
  time_text = @time_in(cells)
  edit group = @groups[place]
  for column in @followed[group.series.size..] {
    group.series.push(@series.size)
    @series.push(Series.new(group.story_name(column.name), @today))
  }

  when = Frozen.of(group.timeline.next(time_text, row.line, @choices.local_zone))
  @went_back_at = @went_back_at else group.timeline.went_back_at

  var problem: Text? = none, has_reading = false
  for index, cell in layout.cells {
    at = cell else continue
    edit column = @series[group.series[index]]
    if number_in(cells[at], header.separator) is some(number) {
      unit = unit_of(number, cells[at])
      if column.unit.refusal(unit) is some(reason) {
        problem = "its {header.names[at]} is {reason}"
      } else if Value.of(number.value) is some(value) {
        reading = Reading { value, resolution: number.resolution, written: cells[at], stamp: when }
        column.add(reading, unit)
        has_reading = true
      } else {
        problem = "its {header.names[at]} is too large"
      }
    } else if not column.readings.is_empty() and not is_gap(cells[at]) {
      // A column that has never held a number is just text.
      problem = "its {header.names[at]} isn't a number"
    }
  }

  if has_reading and when.date() is some(date) { @note_date(date) }
  if problem is some(reason) { @note_damage(row, reason) }
  when
}
