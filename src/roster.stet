// What's said of the groups themselves: how many there are, which are new and how they compare.
import ./series { Value }
import ./sheet { Sheet, most_groups }
import ./units { Latest, comparable_sets }
import ./wording { join_with_and }

// The opening names the groups if there are no more than this.
const most_named = 10

// With --by, more stories than this are counted where fewer would each be told.
const most_told = 6

pub fn is_crowd(columns: Sheet, story_count: Size) -> Bool {
  columns.group_column() is not none and story_count > most_told
}

// `story` is the position of the series that keys are about, while the cursor is on this sentence.
pub data Remark { text: Text, story: Size? = none }

// How many groups she has been told of, and how many there were when she last caught up. Any that
// aren't followed count as one more.
pub type Roster { announced: Size, caught_up: Size }

fn count_of(columns: Sheet) -> Size {
  columns.groups.size + if columns.has_more_groups { 1 } else { 0 }
}

// Returns a roster for someone who has just heard the opening.
pub fn Roster.new(columns: Sheet) -> Roster {
  Roster { announced: count_of(columns), caught_up: count_of(columns) }
}

// Says so, if there are groups that aren't followed.
pub fn overflow(columns: Sheet) -> List<Text> {
  by = columns.group_column() else return []
  if not columns.has_more_groups { return [] }
  [
    "There are more than {most_groups} groups by {by}, so I'm following only the first {most_groups}.",
  ]
}

pub fn opening(columns: Sheet) -> List<Text> {
  by = columns.group_column() else return []
  if columns.has_more_groups { return overflow(columns) }
  count = columns.groups.size
  counted = if count == 1 { "There's 1 group by {by}" } else { "There are {count} groups by {by}" }
  if count > most_named { return ["{counted}."] }
  ["{counted}: {join_with_and(columns.groups.map(each => copy each.cell))}."]
}

// Tells of the groups that came after the first `known`.
fn arrivals(columns: Sheet, known: Size) -> List<Remark> {
  by = columns.group_column() else return []
  if known == count_of(columns) { return [] }
  columns.groups[known..].map(each => Remark {
    text: "There's a new {by}, {each.cell}, {each.first.spoken_at(columns.today)}.",
    story: columns.stories_of(each).first().map(at => at),
  }) + overflow(columns).map(text => Remark { text })
}

pub fn Roster.has_news(self, columns: Sheet) -> Bool { @announced < count_of(columns) }

pub fn Roster.tell_news(edit self, columns: Sheet) -> List<Remark> {
  arrivals(columns, replace(edit @announced, count_of(columns)))
}

pub fn Roster.catch_up(edit self, columns: Sheet) -> List<Remark> {
  arrivals(columns, replace(edit self, Roster.new(columns)).caught_up)
}

// Returns the positions of the values, with the highest first.
fn ranking(values: [Value]) -> List<Size> {
  // Each is there once.
  claim result.size == values.size and every at in 0..values.size { result.has(at) }
  claim every at in result { at < values.size }

  // None comes after a lower one, and equal ones keep their order.
  claim every later in 0..result.size {
    every earlier in 0..later {
      (first, second) = (result[earlier], result[later])
      values[first] > values[second] or (values[first] == values[second] and first < second)
    }
  }

  var ranked = List<Size>()
  for at, value in values {
    ranked.insert(ranked.find_where(other => values[other] < value) else ranked.size, at)
  }

  ranked
}

// A group's latest reading.
data Standing { remark: Remark, value: Value }

fn highest_first(standings: [Standing]) -> List<Remark> {
  ranking(standings.map(each => each.value)).map(at => copy standings[at].remark)
}

// Gives each group's latest reading, in the same column as one of the sheet's series.
pub fn comparison(columns: Sheet, story: Size) -> List<Remark> {
  by = columns.group_column() else return [Remark { text: "There are no groups to compare." }]
  column = columns.column_of(story)
  var standings = List<Standing>(), readings = List<Latest>()
  for each in columns.groups {
    at = columns.story_of(each, column) else continue
    latest = columns.series[at].readings.last() else panic("a story has readings")
    text = "{each.label} is {latest.written} {latest.stamp.spoken_at(columns.today)}."
    standings.push(Standing { remark: Remark { text, story: at }, value: latest.value })
    readings.push(Latest { unit: columns.series[at].unit, cell: latest.written })
  }

  sets = comparable_sets(readings)
  order = if sets.size == 1 { "highest first" } else { "a unit at a time, highest first in each" }
  [Remark { text: "The latest {columns.followed[column].name} by {by}, {order}:", story }]
    + sets.flat_map(alike => highest_first(alike.map(at => copy standings[at])))
}
