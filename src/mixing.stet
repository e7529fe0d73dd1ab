// Notices rows that seem to belong to different stories. README.md gives the rule and its limits.
import ./cell { is_gap, number_in }
import ./header { Column, Header }
import ./stamp { Stamp }

// A row that was kept.
pub data Entry { header: Frozen<Header>, cells: List<Text>, when: Frozen<Stamp> }

// `numeric` has the columns that have held a number, and `wordy` has the present header's other
// cells, but for the time. `latest` has each group's last row. `found_in` names the first column
// that showed any mixing.
pub type Mixing {
  numeric: Set<Column> = Set(),
  wordy: List<Size> = [],
  latest: List<Entry> = [],
  pub readonly found_in: Text? = none,
}

pub fn Mixing.new() -> Mixing { Mixing {} }

// Call this before the first row under each header.
pub fn Mixing.lay_out(edit self, header: Header, time_cells: [Size]) {
  @wordy = List
    .filled_by(header.names.size, at => Size(at))
    .filter(at => not time_cells.has(at) and not @numeric.has(header.column(at)))
}

// Takes a group's next row. Groups are numbered in the order of their first rows.
pub fn Mixing.add(edit self, group: Size, take entry: Entry) {
  if @found_in is not none { return }
  for index in reverse 0..@wordy.size {
    if number_in(entry.cells[@wordy[index]], entry.header.separator) is not none {
      @numeric.add(entry.header.column(@wordy.remove(index)))
    }
  }

  if group == @latest.size { return @latest.push(entry) }
  @found_in = @first_difference(@latest[group], entry)
  @latest[group] = entry
}

// Returns the leftmost column of text that two rows differ in, if they share a time.
fn Mixing.first_difference(self, before: Entry, after: Entry) -> Text? {
  if @wordy.is_empty() or not share_a_time(before.when, after.when) { return none }
  has_moved = before.header.names != after.header.names
  for at in @wordy {
    was_at = if has_moved { before.header.cell_of(after.header.column(at)) } else { at }
    if before.cells[was_at else continue] != after.cells[at] { return after.header.names[at] }
  }

  none
}

fn share_a_time(one: Stamp, other: Stamp) -> Bool {
  if one.moment is not none { return one.moment == other.moment }
  one.written == other.written and not is_gap(one.written.trim())
}
