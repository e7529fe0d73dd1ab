// What she hears of the times, however they're written.
import system { FakeDisk }
import ./listening { Listener, bottom_up, opening_of }

with Fs, Disk, FileInfo, FileControl = FakeDisk.new()

// Returns a row for each minute from 0 to 39.
fn climb(is_newest_first: Bool, row: fn(Text, Int) -> Text) -> Text {
  lines = List.filled_by(40, minute => "{row(minute.zero_pad(2), 40 + minute)}\n")
  (if is_newest_first { lines.reversed() } else { lines }).join("")
}

const climbing: List<Text> = [
  "v has 40 readings, from 09:00 to 09:39. The lowest is 40 at 09:00, and the highest is 79 at 09:39.",
  "v has been climbing since 09:00, from 40 to 79.",
]

test "a climb with its newest row first isn't a fall, if its hour has one digit or an AM" {
  (heading, before, after) = each(
    ("time", "9", ""),
    ("time", "9", ":00"),
    ("when", "9", " AM"),
    ("Recorded", "2027-01-09 09", " AM"),
  )

  lines = climb(true, (minute, value) => "{before}:{minute}{after},{value}")
  opening = opening_of("{heading},v\n{lines}")
  expect opening[0] == bottom_up and opening[1..] == climbing
}

test "such a time is joined to its date, and shows that a first line is a row" {
  dated = climb(false, (minute, value) => "2027-01-09,9:{minute} AM,{value}")
  expect opening_of("date,time,v\n{dated}") == climbing
  expect opening_of(climb(false, (minute, value) => "9:{minute},{value}%"))[1..]
    == ["column 2 has been climbing since 09:00, from 40% to 79%."]
}

test "an hour alone may be a heading" {
  expect opening_of("city,9am,3pm\nRome,12,19\n")
    == ["9am has one reading, 12 at line 2.", "3pm has one reading, 19 at line 2."]
}

test "naming the time among the columns doesn't lose the times" {
  var listener = Listener.new(["time", "v"])
  lines = climb(true, (minute, value) => "09:{minute},{value}")
  expect listener.after_saving("time,v\n{lines}").last() == climbing[1]
}

fn in_file_order(name: Str) -> Text {
  "{name} isn't giving the times, so rows are taken in the file's order."
}

test "she's told once, before the story, if the dates can't be read" {
  lines = List.filled_by(30, row => "12/{(30 - row).zero_pad(2)}/2026,{69 - row}\n").join("")
  var listener = Listener.new()
  expect listener.after_saving("date,v\n{lines}") is [warning, _overview, _trend]
    and warning == in_file_order("date")
  later = listener.after_saving("date,v\n{lines}11/30/2026,39\n")
  expect not (later + listener.ask(:summary) + listener.ask(:catch_up)).has(in_file_order("date"))
}

test "times that stop are told at the eighth reading without one, and only then" {
  var listener = Listener.new()
  _ = listener.feed(List.filled(40, 20), is_live: false)
  for row in 1..=18 {
    news = listener.hear("soon,20\n")
    if row == 8 {
      expect news == ["time has stopped giving the times, so I speak of lines."]
    } else {
      expect news == []
    }
  }

  expect listener.ask(:summary).last() == "The latest v is 20 at line 59."
}

test "there's no such warning with no time's name, or with times that are a count" {
  contents = each(
    "v\n{climb(false, (_, value) => "{value}")}",
    "time,v\n{climb(false, (_, value) => "{value - 40},{value}")}",
  )

  expect opening_of(contents) is [_overview, trend] and trend.starts_with("v has been climbing")
}

table Dating | heading: Str | text: Str {
  undated    | ""           | ""
  spaced     | ""           | "2027-01-09 "
  joined     | ""           | "2027-01-09T"
  apart      | "day,"       | "2027-01-09,"
}

type Hour = Int where 0 <= it < 24
type Half = capitals | small | unspaced

// A way to write a time of day. Only one that has its `half` of the day may be `whole_hours`.
data Style { is_padded: Bool, has_seconds: Bool, half: Half?, whole_hours: Bool }

fn Style.write(self, hour: Int, minute: Int) -> Text {
  number = if @half is none { hour } else { (hour + 11) % 12 + 1 }
  digits = number.zero_pad(if @is_padded { 2 } else { 1 })
  clock = "{digits}:{minute.zero_pad(2)}{if @has_seconds { ":00" } else { "" }}"
  half = @half else return clock
  letters = if hour < 12 { "AM" } else { "PM" }
  shown = if @whole_hours and minute == 0 { digits } else { clock }
  match half {
    :capitals => "{shown} {letters}"
    :small => "{shown} {letters.lower_ascii()}"
    :unspaced => "{shown}{letters}"
  }
}

test "however a clock time is written, and under any heading, the story is the same" (
  style: Style,
  dating: Dating,
  start: Hour,
  is_newest_first: Bool,
) {
  heading = each("time", "when", "")
  said = [style, Style { is_padded: true, has_seconds: false, half: none, whole_hours: false }].map(
    each => {
      var lines = List.filled_by(12, row => {
        "{dating.text}{each.write(min(start, 21) + row / 4, row % 4 * 15)},{40 + row}\n"
      })

      if is_newest_first { lines.reverse() }
      header = if heading.is_empty() { "" } else { "{dating.heading}{heading},v\n" }
      opening_of("{header}{lines.join("")}")
    }
  )

  expect said[0] == said[1] and said[0].last()?.ends_with("from 40 to 51.") == true
}

// What a column with a time's name may hold.
type Form = clock | count | slashes | month | zulu | unit | word | gap

fn Form.write(self, row: Int) -> Text {
  match self {
    :clock => "10:{row.zero_pad(2)}"
    :count => "{row}"
    :slashes => "12/{row + 1}/2026"
    :month => "{2000 + row}-12"
    :zulu => "10:{row.zero_pad(2)}:00Z"
    :unit => "{row}ms"
    :word => "noon"
    :gap => ""
  }
}

test "if a column has a time's name, she hears times, or else is told once why not" {
  set_time_limit(120s)
  name = each("time", "Date", "ts")
  (earlier, later) = (each(Form.all), each(Form.all))
  columns = each(List<Text>(), ["v"], [name, "v"])
  var listener = Listener.new(columns), text = "{name},v\n", said = List<Text>()
  for row in 0..24 {
    text.add("{(if row < 12 { earlier } else { later }).write(row)},{40 + row}\n")
    if row % 12 == 11 {
      said.append(listener.after_saving(text) + listener.ask(:summary))
      has_heard_lines = said.any(each => each.starts_with("The latest v") and each.contains("line"))
      expect said.count(each => each.starts_with(name) and each.contains(" giving the times"))
        == (if has_heard_lines { 1 } else { 0 })
    }
  }
}
