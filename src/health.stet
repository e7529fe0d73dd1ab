// Speaks up when silence would mislead: the file can't be read, has bad lines, has no times, is
// out of order or has stopped growing.
import ./roster
import ./series { Series }
import ./sheet { Sheet }
import ./stamp { say_duration }
import ./wording { join_with_and }

// A column has stalled when it's been silent for this long, and for three of its usual gaps.
const shortest_stall = 30s

// How many of the latest gaps between readings have a say in what's usual.
const gaps_kept = 8

// A story has lost its times once this many readings in a row have had none.
const most_untimed = 8

// How a column's readings have been arriving. Times are counted from the program's start.
type Pulse {
  count: Size = 0,
  arrived_at: Duration = 0s,
  gaps: List<Duration> = [],
  is_stalled: Bool = false,
}

// The usual gap is the longest but one, since the longest may have been an outage.
fn Pulse.patience(self) -> Duration {
  usual_gap = @gaps.sorted().last_items(2).min() else 0s
  max(shortest_stall, usual_gap * 3)
}

fn Pulse.observe(edit self, column: Series, now: Duration) {
  if column.readings.size > @count {
    // The file's own times show how slow it is, before any gap has been seen.
    gaps = if @count == 0 { written_gaps(column) } else { @gaps + [now - @arrived_at] }
    self = Pulse {
      count: column.readings.size,
      arrived_at: now,
      gaps: copy gaps.last_items(gaps_kept),
    }
  } else {
    @is_stalled = @count > 0 and now - @arrived_at >= @patience()
  }
}

fn written_gaps(column: Series) -> List<Duration> {
  latest = column.readings.last_items(gaps_kept + 1)
  var gaps = List<Duration>()
  for at in 1..latest.size {
    if stamp.elapsed(latest[at - 1].stamp, latest[at].stamp) is some(gap) { gaps.push(gap) }
  }

  gaps
}

// Why the file can't be read.
type Trouble = failed(Text) | utf16

// A column that isn't giving some story its times. It `has_stopped` if it did before.
type Untimed { column: Text, has_stopped: Bool }

fn find_untimed(columns: Sheet) -> Untimed? {
  column = try columns.time_column()
  for at in columns.stories() {
    readings = columns.series[at].readings[..]
    if not readings.last_items(most_untimed).any(each => each.stamp.has_time()) {
      return Untimed { column, has_stopped: readings.any(each => each.stamp.has_time()) }
    }
  }

  none
}

// What's wrong at one moment.
type State {
  trouble: Trouble? = none,
  missing: List<Text> = [],
  numberless: List<Text> = [],
  unmet: List<Size> = [],
  is_empty: Bool = false,
  untimed: Untimed? = none,
  went_back_at: Size? = none,
  mixed_in: Text? = none,
  stalled: List<Size> = [],
  damage_count: Size = 0,
}

pub type Health { pulses: List<Pulse> = [], current: State = State {}, told: State = State {} }

pub fn Health.new() -> Health { Health {} }

pub fn Health.note_trouble(edit self, take reason: Text) { @current.trouble = :failed(reason) }

pub fn Health.note_utf16(edit self) { @current = State { trouble: :utf16 } }

// Looks at the sheet after the file has been read to its end.
pub fn Health.observe(edit self, columns: Sheet, now: Duration) {
  @pulses.grow_to(columns.series.size, Pulse {})
  var stalled = List<Size>()
  for at in columns.stories() {
    @pulses[at].observe(columns.series[at], now)
    if @pulses[at].is_stalled { stalled.push(at) }
  }

  is_empty = columns.series.all(column => column.readings.is_empty())
  @current = State {
    missing: columns.missing,
    numberless: if is_empty { [] } else { columns.numberless() },
    unmet: columns.unmet.filter(
      at => not columns.missing.has(columns.selection.only[at].pick.asked)
    ),
    is_empty,
    untimed: @current.untimed else find_untimed(columns),
    went_back_at: columns.went_back_at,
    mixed_in: columns.mixture.found_in,
    stalled,
    damage_count: columns.damage_count,
  }
}

fn names(columns: Sheet, positions: [Size]) -> Text {
  if roster.is_crowd(columns, positions.size) { return "{positions.size.with_commas()} stories" }
  join_with_and(positions.map(at => copy columns.series[at].name))
}

// Says that no row meets these filters of the sheet's selection.
fn say_unmet(columns: Sheet, filters: [Size]) -> List<Text> {
  var lines = List<Text>()
  for at in filters {
    (name, value) = (columns.selection.only[at].pick.name(), columns.selection.only[at].value)
    cell = if value.is_empty() { "an empty {name}" } else { "{name} {value}" }
    lines.push_unique("No row has {cell} yet.")
  }

  lines
}

// Says how things now differ from `was`.
fn Health.changes_from(self, was: State, columns: Sheet) -> List<Text> {
  var lines = List<Text>()
  if @current.trouble != was.trouble {
    lines.push(match @current.trouble {
      some(:utf16) => "I can't read this file, since it's UTF-16. Save it as UTF-8."
      some(:failed(reason)) => "I can't read the file: {reason}. I'll keep trying."
      none => "I can read the file again."
    })
  }

  if @current.missing != was.missing and not @current.missing.is_empty() {
    lines.push(
      "The file has no column called {@current.missing.join(" or ")}. It has {join_with_and(columns.column_names())}."
    )
  }

  numberless = @current.numberless.filter(name => not was.numberless.has(name))
  if not numberless.is_empty() {
    lines.push("There are no numbers in {numberless.join(" or ")} yet.")
  }

  lines.append(say_unmet(columns, @current.unmet.filter(at => not was.unmet.has(at))))
  if @current.is_empty and not was.is_empty { lines.push("There are no readings yet.") }

  if @current.untimed is some(Untimed { column, has_stopped }) and was.untimed is none {
    lines.push(
      if has_stopped {
        "{column} has stopped giving the times, so I speak of lines."
      } else {
        "{column} isn't giving the times, so rows are taken in the file's order."
      }
    )
  }

  if @current.went_back_at is some(line) and was.went_back_at is none {
    lines.push(
      "The time goes back at line {line}. I go by the order of the rows, as if each were later than the last."
    )
  }

  if @current.mixed_in is some(name) and was.mixed_in is none {
    lines.push(
      "Rows with the same time differ in {name}, so I may be mixing stories. Try --by or --only."
    )
  }

  // A file that's full of bad lines mustn't drown out the story.
  if @is_damage_due(was) and columns.last_damage is some(damage) {
    total = if @current.damage_count > 1 {
      " That makes {@current.damage_count.with_commas()} bad lines."
    } else {
      ""
    }

    lines.push("I couldn't use all of line {damage.line}: {damage.reason}.{total}")
  }

  stopped = @current.stalled.filter(at => not was.stalled.has(at))
  if stopped.map(at => @pulses[at].patience()).min() is some(silence) {
    lines.push(
      "No readings of {names(columns, stopped)} have arrived for {say_duration(silence)} or more."
    )
  }

  resumed = was.stalled.filter(at => not @current.stalled.has(at))
  if not resumed.is_empty() {
    lines.push("Readings of {names(columns, resumed)} are arriving again.")
  }

  lines
}

// Bad lines are told at the first, and then each time that there are ten times as many.
fn Health.is_damage_due(self, was: State) -> Bool {
  @current.damage_count >= max(10 * was.damage_count, 1)
}

pub fn Health.has_news(self, columns: Sheet) -> Bool {
  not @changes_from(@told, columns).is_empty()
}

// Returns what has gone wrong or come right since the last call.
pub fn Health.tell_news(edit self, columns: Sheet) -> List<Text> {
  lines = @changes_from(@told, columns)
  damage_count = if @is_damage_due(@told) { @current.damage_count } else { @told.damage_count }
  @told = State { ..@current, damage_count }
  lines
}

// Returns everything that's wrong now, whether or not it's been told, but for `unmet_values` and
// what's told only once.
pub fn Health.summary(self, columns: Sheet) -> List<Text> {
  known = State { unmet: @current.unmet, untimed: @current.untimed, mixed_in: @current.mixed_in }
  @changes_from(known, columns)
}

// Names the values that --only asked for, and that no row has.
pub fn Health.unmet_values(self, columns: Sheet) -> List<Text> {
  say_unmet(columns, @current.unmet)
}
