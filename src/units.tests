// What she hears of numbers that are written with a unit.
import system { FakeDisk }
import ./listening { Listener, clock, opening_of, rows }
import ./signals { Strokes, draw, noisy }

with Fs, Disk, FileInfo, FileControl = FakeDisk.new()

fn disk_file() -> Text { "time,disk\n{rows(0, 40, row => "{40 + row}%")}" }

test "a percentage is read, and quoted as it was written" {
  var listener = Listener.new()
  expect listener.after_saving(disk_file()) == [
    "disk has 40 readings, from 09:00 to 09:39. The lowest is 40% at 09:00, and the highest is 79% at 09:39.",
    "disk has been climbing since 09:00, from 40% to 79%.",
  ]
  expect listener.ask(:readings).last() == "79% at 09:39"
}

test "each column has its own unit" {
  lines = rows(0, 40, row => "{if row < 20 { 12 } else { 48 }}.5ms,{row - 10} °C,3MB/s")
  var listener = Listener.new()
  _ = listener.after_saving("time,latency,temp,rate\n{lines}")
  expect listener.ask(:whole_story).has("latency stepped up from 12.5ms to 48.5ms at 09:20.")
  summary = listener.ask(:summary)
  expect summary.has("temp has been climbing since 09:00, from -10 °C to 29 °C.")
  expect summary.has("rate has been steady at 3MB/s since 09:00.")
}

// Returns a row for each of the first 30 days of December.
fn days(cell: fn(Int) -> Text) -> Text {
  List.filled_by(30, day => "2026-12-{(day + 1).zero_pad(2)},{cell(day)}\n").join("")
}

test "money may have commas" {
  lines = days(day => "\"${(900 + 20 * day).with_commas()}\"")
  expect opening_of("date,sales\n{lines}")[1..]
    == ["sales has been climbing since 1 December, from $900 to $1,480."]
}

test "in a file that's split at semicolons, a comma is still a decimal comma" {
  lines = List.filled_by(40, row => "{clock(row)};1,{200 + 10 * row} m\n").join("")
  expect opening_of("time;level\n{lines}09:40;1.6 m\n")[1..]
    == ["level has been climbing since 09:00, from 1,200 m to 1.6 m."]
}

test "money may go below nothing" {
  lines = days(day => "{if day > 10 { "-" } else { "" }}£{(100 - 10 * day).abs()}")
  expect opening_of("date,profit\n{lines}")[1..]
    == ["profit has been falling since 1 December, from £100 to -£190."]
}

test "a cell that can't be used is still a bad line" {
  var listener = Listener.new(), text = disk_file()
  _ = listener.after_saving(text)
  text.add("09:40,about 80%\n")
  expect listener.after_saving(text) == ["I couldn't use all of line 42: its disk isn't a number."]
  text.add("09:41,\"8,1%\"\n09:42,80%\n")
  _ = listener.after_saving(text)
  summary = listener.ask(:summary)
  expect summary.has(
    "I couldn't use all of line 43: its disk isn't a number. That makes 2 bad lines."
  )
  expect summary.has("The latest disk is 80% at 09:42.")
  _ = listener.after_saving("{text}09:43,1e200%\n")
  expect listener.ask(:summary)[0].contains("line 45: its disk is too large.")
}

test "a number in another unit is a bad line, and never a false low" {
  (usual, odd, reason) = each(
    ("900ms", "1.2s", "in s, not ms"),
    ("900ms", "2m", "in m, not ms"),
    ("900Mb", "200MB", "in MB, not Mb"),
    ("$900", "£800", "in £, not $"),
    ("900", "1.2k", "in k, not plain numbers"),
    ("1.2K", "900", "in plain numbers, not K"),
  )

  expect opening_of("time,v\n{rows(0, 40, row => if row == 30 { odd } else { usual })}") == [
    "I couldn't use all of line 32: its v is {reason}.",
    "v has 39 readings, from 09:00 to 09:39. Every one is {usual}.",
    "v has been steady at {usual} since 09:00.",
  ]
}

test "a unit may be left off a 0, set apart or made plural" {
  cells = each(["0"[..], "2%", "0.0", "4 %"], ["1 day"[..], "2 days", "3days", "4 day"])
  expect opening_of("time,v\n{rows(0, 4, row => cells[row])}")[0]
    == "v has 4 readings, from 09:00 to 09:03. The lowest is {cells[0]} at 09:00, and the highest is {cells[3]} at 09:03."
}

test "a unit after plain numbers, or a plain number after a unit, is a bad line" {
  sizes = rows(0, 40, row => if row < 20 { "{600 + 20 * row}" } else { "{F64(row - 10) / 10.0}kB" })
  expect opening_of("time,v\n{sizes}")[..2] == [
    "I couldn't use all of line 41: its v is in kB, not plain numbers. That makes 20 bad lines.",
    "v has 20 readings, from 09:00 to 09:19. The lowest is 600 at 09:00, and the highest is 980 at 09:19.",
  ]
  expect opening_of("time,v\n{rows(0, 40, row => "{600 + 10 * row}m")}09:40,1\n")[0]
    == "I couldn't use all of line 42: its v is in plain numbers, not m."
}

test "a plain 0 goes with any unit" {
  sizes = rows(0, 40, row => if row == 0 { "0" } else { "{4 * row}K" })
  expect opening_of("time,v\n{sizes}")[1..] == ["v has been climbing since 09:00, from 0 to 156K."]
}

test "under a lone heading, a comma that could mark thousands does" {
  quote = each("", "\"")
  sales = List.filled_by(40, row => "{quote}{(1200 - 20 * row).with_commas()}{quote}\n")
  expect opening_of("Total sales\n{sales.join("")}")[1..]
    == ["Total sales has been falling since line 2, from 1,200 to 420."]
  levels = List.filled_by(40, row => "{1 + row / 10},{row % 10}\n")
  expect opening_of("water level\n{levels.join("")}")[1..]
    == ["water level has been climbing since line 2, from 1,0 to 4,9."]
}

// `worth` is how many thousandths of a plain 1 it is.
table Bulk | text: Str | worth: Int {
  bare     | ""        | 1000
  milli    | "m"       | 1
  kilo     | "K"       | 1_000_000
  kilobyte | "kB"      | 1_000_000
  kibi     | "Ki"      | 1_024_000
  mega     | "M"       | 1_000_000_000
}

test "whatever units a column mixes, its high and low are those of the amounts that were read" (
  cells: List<(u8, Bulk)>,
) {
  var listener = Listener.new()
  texts = cells.map(((count, bulk)) => "{count}{bulk.text}")
  opening = listener.after_saving("time,v\n{rows(0, cells.size, row => texts[row])}")
  amounts = Map.of(cells, ((count, bulk)) => ("{count}{bulk.text}", count * bulk.worth))
  taken = listener.readings_of("v").sorted_by(text => amounts[text.cut(' ').0])
  expect (taken.size < cells.size) == opening.any(text => text.starts_with("I couldn't use"))
  if opening.first_where(text => text.contains("The lowest is")) is some(overview) {
    expect overview.contains("lowest is {taken[0].cut(' ').0} at")
    expect overview.contains("highest is {taken[taken.size - 1].cut(' ').0} at")
  }
}

test "whatever units the groups have, g puts a lower amount first only if it says so" (
  cells: List<(u8, Bulk)>,
) {
  groups = cells.first_items(20)
  if groups.is_empty() { return }
  lines = List.filled_by(groups.size, at => "h{at},{groups[at].0}{groups[at].1.text}\n")
  var listener = Listener.new(by: "host")
  _ = listener.after_saving("host,v\n{lines.join("")}")
  answer = listener.ask(:comparison)
  ranked = answer[1..].map(text => groups[text[1..].cut(' ').0.to_int() else panic("it's no host")])
  units = Set.of(groups.filter(each => each != (0, :bare)).map(each => each.1))
  expect ranked.size == groups.size and answer[0].contains("a unit at a time") == (units.size > 1)
  expect units.size > 1 or ranked.map(((count, bulk)) => -(count * bulk.worth)).is_sorted()
}

test "a lone column's whole amounts are read as they were written, under any heading" (
  amounts: List<i32>,
  is_quoted: Bool,
) {
  heading = each("sales", "Total sales", "Total sales this year")
  quote = if is_quoted { "\"" } else { "" }
  texts = amounts.map(amount => Int(amount).with_commas())
  opening = opening_of("{heading}\n{texts.map(text => "{quote}{text}{quote}\n").join("")}")
  (some(low), some(high)) = (amounts.min(), amounts.max()) else return
  expect opening[0].starts_with(
    "{heading} has {if amounts.size == 1 { "one" } else { "{amounts.size}" }} reading"
  )
  expect low == high or opening[0].contains("lowest is {Int(low).with_commas()} at")
  expect low == high or opening[0].contains("highest is {Int(high).with_commas()} at")
}

test "a heading may look like a number with a unit" {
  opening = opening_of("when,1m,5m\n{rows(0, 40, _ => "2,3")}")
  expect opening.has("1m has been steady at 2 since 09:00.")
  expect opening.has("5m has been steady at 3 since 09:00.")
}

test "a first line of nothing but numbers is a row" {
  expect opening_of(List.filled_by(40, row => "{40 + row}%\n").join(""))[1..]
    == ["column 1 has been climbing since line 1, from 40% to 79%."]
}

test "groups are compared by their numbers, and not as text" {
  lines = List.filled_by(40, row => "{clock(row)},web,9%\n{clock(row)},db,{40 + row}%\n")
  var listener = Listener.new(by: "host")
  _ = listener.after_saving("time,host,disk\n{lines.join("")}")
  expect listener.ask(:comparison)[1..] == ["db is 79% at 09:39.", "web is 9% at 09:39."]
}

test "each group may have its own unit, and g ranks each unit apart" {
  var listener = Listener.new(by: "host")
  opening = listener.after_saving("host,disk\nweb,800MB\ndb,2GB\nmail,900 MB\nlog,3GB\nnew,0\n")
  expect not opening.any(text => text.starts_with("I couldn't use"))
  expect listener.ask(:comparison) == [
    "The latest disk by host, a unit at a time, highest first in each:",
    "mail is 900 MB at line 4.",
    "web is 800MB at line 2.",
    "log is 3GB at line 5.",
    "db is 2GB at line 3.",
    "new is 0 at line 6.",
  ]
}

test "g ranks plain numbers apart from a unit, but a plain 0 among any" {
  var listener = Listener.new(by: "host"), text = "host,disk\nweb,9%\ndb,50\nmail,70%\n"
  _ = listener.after_saving(text)
  expect listener.ask(:comparison) == [
    "The latest disk by host, a unit at a time, highest first in each:",
    "mail is 70% at line 4.",
    "web is 9% at line 2.",
    "db is 50 at line 3.",
  ]

  _ = listener.after_saving("{text}db,0\nlog,-1%\n")
  expect listener.ask(:comparison) == [
    "The latest disk by host, highest first:",
    "mail is 70% at line 4.",
    "web is 9% at line 2.",
    "db is 0 at line 5.",
    "log is -1% at line 6.",
  ]
}

test "a group whose name could be a number with a unit keeps that name" {
  var listener = Listener.new(by: "status")
  expect listener.after_saving("status,count\n5xx,3\n")
    .has("5xx count has one reading, 3 at line 2.")
}

test "numbers with units aren't taken for a sign of mixed stories" {
  expect not opening_of("time,disk\n09:00,40%\n09:00,41%\n").any(text => text.contains("mixing"))
}

table Unit | text: Str {
  percent  | "%"
  energy   | "keV"
  degrees  | " °C"
  rate     | " MB/s"
}

// Returns all that's said of these values, by the keys too, with `unit` after each.
fn all_said_of(values: [F64], places: Size, unit: Str) -> List<Text> {
  var listener = Listener.new(), text = "time,v\n", said = List<Text>()
  for row, value in values {
    text.add("{clock(row)},{value.to_fixed(places)}{unit}\n")
    if row % 25 == 0 { said.append(listener.after_saving(text)) }
  }

  said.append(listener.after_saving(text))
  said + listener.ask(:summary) + listener.ask(:whole_story) + listener.ask(:catch_up)
}

test "a unit after every number changes only how values are quoted" (
  strokes: Strokes,
  unit: Unit,
  seed: u16,
) {
  set_time_limit(120s)
  var height = 50.0

  // Slight noise makes the last digit flicker, which only its resolution tells from a change.
  values = noisy(draw(strokes, edit height), if seed % 2 == 0 { 0.25 } else { 2.0 }, seed)
  said = all_said_of(values, seed % 3, unit.text)
  expect said.map(text => text.replace(unit.text, "")) == all_said_of(values, seed % 3, "")
}
