// The rows that have one cell in the grouping column. Without --by, all that are kept are one
// group.
import ./cell { is_plain_number }
import ./header { Header }
import ./stamp { Stamp, Timeline }

// `cell` is empty if there's no grouping column, and `first` is the time of the group's first row.
// `series` has a position in the sheet's series for each column that's followed.
pub data Group {
  cell: Text,
  label: Text,
  first: Stamp,
  timeline: Timeline,
  series: List<Size> = [],
}

pub fn Group.new(cell: Str, header: Header, take first: Stamp) -> Group {
  // A number alone could be taken for a reading.
  label = if header.selection.by is some(by) and is_plain_number(cell, header.separator) {
    "{by.name()} {cell}"
  } else {
    copy cell
  }

  Group { cell, label, first, timeline: Timeline.new() }
}

// Returns what the group's story of a column is called, such as "web cpu" or "sensor 7 temp".
pub fn Group.story_name(self, column: Str) -> Text {
  if @label.is_empty() { copy column } else { "{@label} {column}" }
}
