// When a reading was taken, according to its own row of the file, and how to say that.
import time
import zone

// Numbers in a time column count as Unix time from September 2001 on. Smaller ones may be anything.
const first_unix_second = 1_000_000_000

// A row that's less than this far behind the latest was only written late.
const lateness = 10s

type When =
  | unknown
  | number
  | date(time.Date)
  | time_of_day(time.TimeOfDay)
  | date_and_time(zone.LocalTime)

// `written` is the time cell as the file has it. `moment` is only for measuring durations, and
// `setbacks` counts the times that its group's clock had gone back by then.
pub type Stamp {
  pub readonly line: Size,
  pub readonly written: Text,
  when: When,
  pub readonly moment: Moment?,
  setbacks: Size = 0,
}

// Reads a time cell, which is empty if the file has no times. `previous` is the latest moment
// before it, which shows when midnight has passed.
pub fn Stamp.parse(cell: Str, line: Size, previous: Moment?, local_zone: zone.Zone) -> Stamp {
  (when, moment) = read_cell(on_24_hour_clock(cell) else cell, previous, local_zone)
  Stamp { line, written: cell, when, moment }
}

// Follows a group's clock from row to row. `went_back_at` is the first line where that went back.
pub type Timeline {
  latest: Moment? = none,
  latest_number: F64? = none,
  setbacks: Size = 0,
  pub readonly went_back_at: Size? = none,
}

pub fn Timeline.new() -> Timeline { Timeline {} }

// Reads the time cell of the next row.
pub fn Timeline.next(edit self, cell: Str, line: Size, local_zone: zone.Zone) -> Stamp {
  stamp = Stamp.parse(cell, line, @latest, local_zone)
  var has_gone_back = false
  if stamp.moment is some(moment) {
    latest = @latest else moment
    has_gone_back = latest - moment >= lateness
    @latest = if has_gone_back { moment } else { max(latest, moment) }
  } else if cell.to_float() is some(number) {
    has_gone_back = number < (@latest_number else number)
    @latest_number = number
  }

  if has_gone_back {
    @setbacks += 1
    @went_back_at = @went_back_at else line
  }

  Stamp { ..stamp, setbacks: @setbacks }
}

// One group's dates or clock times so far.
type Run { previous: Moment, count: Size = 0, has_gone_back: Bool = false }

// Which way the dates or clock times of a file's rows go, from its top and within each group. It
// `may_go_back` until one goes forward, or is only a count.
pub type Order { runs: Map<Text, Run> = Map(), pub readonly may_go_back: Bool = true }

pub fn Order.new() -> Order { Order {} }

// Reads the time cell of the next row. One that holds no time has no say.
pub fn Order.add(edit self, group: Str, cell: Str, local_zone: zone.Zone) {
  stamp = Stamp.parse(cell, 0, @runs.get(group)?.previous, local_zone)
  if stamp.when is :number { @may_go_back = false }
  var moment = stamp.moment else return
  edit run = @runs.get_or_insert(group, Run { previous: moment })

  // A time of day has gone the shorter way round the clock.
  if stamp.when is :time_of_day(_) and moment - run.previous > 12h { moment -= 24h }
  if moment > run.previous { @may_go_back = false }
  if moment < run.previous { run.has_gone_back = true }
  (run.previous, run.count) = (moment, run.count + 1)
}

pub fn Order.is_empty(self) -> Bool { @runs.is_empty() }

pub fn Order.only_goes_back(self) -> Bool {
  @may_go_back and @runs.any((_, run) => run.has_gone_back)
}

pub fn Order.is_newest_first(self) -> Bool {
  @may_go_back and @runs.any((_, run) => run.has_gone_back and run.count >= 3)
}

pub fn is_am_or_pm(word: Str) -> Bool { word.lower_ascii() is "am" | "pm" }

// Rewrites a time that has a one-digit hour, or ends in AM or PM, such as "2027-01-09 1:30 PM".
fn on_24_hour_clock(cell: Str) -> Text? {
  half = cell.last_bytes(2)
  has_half = is_am_or_pm(half)
  (front, rest) = (if has_half { cell.trim_suffix(half).trim_end() } else { cell }).cut(':')
  digits = front.cut_last(' ').1 else front.cut_last('T').1 else front
  if not has_half and (digits.size != 1 or rest is none) { return none }
  var hour = try digits.to_int()
  if has_half {
    if not (1 <= hour <= 12) { return none }
    hour = hour % 12 + (if half.equals_no_case_ascii("pm") { 12 } else { 0 })
  }

  "{front.trim_suffix(digits)}{hour.zero_pad(2)}:{rest else "00"}"
}

fn read_cell(cell: Str, previous: Moment?, local_zone: zone.Zone) -> (When, Moment?) {
  if cell.to_float() is not none {
    moment = unix_moment(cell) else return (:number, none)
    return (:date_and_time(local_zone.to_local(moment)), moment)
  }

  if time.Date.parse(cell) is some(date) { return (:date(date), date.start_of_day()) }
  if time.TimeOfDay.parse(cell) is some(of_day) {
    return (:time_of_day(of_day), nearest_moment(of_day, previous else Moment.epoch()))
  }

  parsed = zone.parse_iso8601(cell) else return (:unknown, none)
  local = parsed.local_time()
  (:date_and_time(local), parsed.moment() else local.date.at(local.time))
}

pub fn is_time_of_day(cell: Str) -> Bool {
  time.TimeOfDay.parse(on_24_hour_clock(cell) else cell) is not none
}

// Returns whether a cell is a date or a time, whatever its column is called.
pub fn is_date_or_time(cell: Str) -> Bool {
  cell.to_float() is none
    and (is_time_of_day(cell) or zone.parse_iso8601(on_24_hour_clock(cell) else cell) is not none)
}

pub fn is_unix_time(cell: Str) -> Bool { unix_moment(cell) is not none }

// Reads seconds, milliseconds, microseconds or nanoseconds since 1970, by their count of digits.
fn unix_moment(cell: Str) -> Moment? {
  (whole, fraction) = cell.cut('.')
  count = try whole.to_int()
  if count < first_unix_second { return none }
  match whole.size {
    10 => {
      micros = try (fraction else "").first_bytes(6).pad_end(6, '0').parse_digits(10)
      Moment.checked_from_micros(count * 1_000_000 + Int(micros))
    }
    13 => Moment.checked_from_ms(count)
    16 => Moment.checked_from_micros(count)
    19 => Moment.checked_from_micros(count / 1000)
    else => none
  }
}

// A time of day that's far behind the last one belongs to the next day, and one that's nearly a day
// ahead is from just before midnight.
fn nearest_moment(of_day: time.TimeOfDay, previous: Moment) -> Moment {
  same_day = time.date(previous).at(of_day)
  if previous - same_day >= 12h { return same_day + 24h }
  if same_day - previous > 23h { same_day - 24h } else { same_day }
}

pub fn Stamp.has_time(self) -> Bool { @when is not :unknown }

pub fn Stamp.date(self) -> time.Date? {
  match @when {
    :date(date) => date
    :date_and_time(local) => local.date
    :unknown | :number | :time_of_day(_) => none
  }
}

fn say_date(date: time.Date, today: time.Date?) -> Text {
  day = "{date.day} {time.month_names[date.month - 1]}"
  if date.year == today?.year { day } else { "{day} {date.year}" }
}

fn say_time(of_day: time.TimeOfDay) -> Text {
  minute = "{of_day.hour.zero_pad(2)}:{of_day.minute.zero_pad(2)}"
  if of_day.second == 0 { minute } else { "{minute}:{of_day.second.zero_pad(2)}" }
}

// Says the time briefly, as in "10:03". The day and the year are left out if they're `today`'s.
pub fn Stamp.spoken(self, today: time.Date?) -> Text {
  match @when {
    :unknown => "line {@line}"
    :number => "time {@written}"
    :date(date) => say_date(date, today)
    :time_of_day(of_day) => say_time(of_day)
    :date_and_time(local) if local.date == today => say_time(local.time)
    :date_and_time(local) => "{say_time(local.time)} on {say_date(local.date, today)}"
  }
}

// The same, as in "at 10:03" or "on 9 January".
pub fn Stamp.spoken_at(self, today: time.Date?) -> Text {
  "{if @when is :date(_) { "on" } else { "at" }} {@spoken(today)}"
}

// The time exactly as the file has it, or else the line.
pub fn Stamp.exact(self) -> Text {
  if @written.is_empty() { "line {@line}" } else { @written }
}

// Returns how long it is from one stamp to another, if both have times and those are in order. If
// the clock went back between them, there's no telling.
pub fn elapsed(from: Stamp, to: Stamp) -> Duration? {
  if from.setbacks != to.setbacks { return none }
  duration = (try to.moment) - (try from.moment)
  if duration > 0s { duration } else { none }
}

// `least` is the shortest duration that's said in the unit, so that rounding never loses much.
table Unit    | length: Duration | least: Duration {
  day         | 24h              | 72h
  hour        | 1h               | 3h
  minute      | 1m               | 3m
  second      | 1s               | 3s
  millisecond | 1ms              | 0s
}

fn Unit.count_in(self, duration: Duration) -> Int {
  (duration.micros() + @length.micros() / 2) / @length.micros()
}

// A unit suits a shorter duration too, if that's very nearly a whole number of them.
fn Unit.suits(self, duration: Duration) -> Bool {
  micros = duration.micros()
  duration >= @least or (micros - @count_in(duration) * @length.micros()).abs() <= micros / 40
}

// Says a duration in one unit, as in "10 minutes" or "about 4 hours".
pub fn say_duration(duration: Duration, is_estimate: Bool = false) -> Text {
  if duration < 1ms { return "under a millisecond" }
  unit = Unit.all.first_where(unit => unit.suits(duration)) else panic("a millisecond suits any")
  count = unit.count_in(duration)
  about = if is_estimate or unit.length * count != duration { "about " } else { "" }
  "{about}{count.with_noun(unit.name, "{unit.name}s")}"
}
