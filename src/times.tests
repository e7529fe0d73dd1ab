// What she hears of the times, however they're written.
import system { FakeDisk }
import ./listening { Listener, bottom_up }

with Fs, Disk, FileInfo, FileControl = FakeDisk.new()

// Returns a row for each minute from 0 to 39.
fn climb(is_newest_first: Bool, row: fn(Text, Int) -> Text) -> Text {
  lines = List.filled_by(40, minute => "{row(minute.zero_pad(2), 40 + minute)}\n")
  (if is_newest_first { lines.reversed() } else { lines }).join("")
}

fn opening_of(contents: Str) -> List<Text> {
  var listener = Listener.new()
  listener.after_saving(contents)
}

const climbing: List<Text> = [
  "v has 40 readings, from 09:00 to 09:39. The lowest is 40 at 09:00, and the highest is 79 at 09:39.",
  "v has been climbing since 09:00, from 40 to 79.",
]

test "a climb with its newest row first isn't a fall, if its hour has one digit or an AM" {
  (heading, before, after) = each(
    ("time", "9", ""),
    ("time", "9", ":00"),
    ("when", "9", " AM"),
    ("Recorded", "2027-01-09 09", " AM"),
  )

  lines = climb(true, (minute, value) => "{before}:{minute}{after},{value}")
  opening = opening_of("{heading},v\n{lines}")
  expect opening[0] == bottom_up and opening[1..] == climbing
}

test "such a time is joined to its date, and shows that a first line is a row" {
  dated = climb(false, (minute, value) => "2027-01-09,9:{minute} AM,{value}")
  expect opening_of("date,time,v\n{dated}") == climbing
  expect opening_of(climb(false, (minute, value) => "9:{minute},{value}%"))[1..]
    == ["column 2 has been climbing since 09:00, from 40% to 79%."]
}

fn in_file_order(name: Str) -> Text {
  "{name} isn't giving the times, so rows are taken in the file's order."
}

test "she's told once, before the story, if the dates can't be read" {
  lines = List.filled_by(30, row => "12/{(30 - row).zero_pad(2)}/2026,{69 - row}\n").join("")
  var listener = Listener.new()
  expect listener.after_saving("date,v\n{lines}") is [warning, _overview, _trend]
    and warning == in_file_order("date")
  later = listener.after_saving("date,v\n{lines}11/30/2026,39\n")
  expect not (later + listener.ask(:summary) + listener.ask(:catch_up)).has(in_file_order("date"))
}

test "there's no such warning with no time's name, or with times that are a count" {
  contents = each(
    "v\n{climb(false, (_, value) => "{value}")}",
    "time,v\n{climb(false, (_, value) => "{value - 40},{value}")}",
  )

  expect opening_of(contents) is [_overview, trend] and trend.starts_with("v has been climbing")
}
