fn sheet_of_lines(lines: [List<u8>], choices: Choices) -> Sheet {
  var parser = rows.Parser.new(choices), sheet = Sheet.new(choices)
  for line in lines {
    if parser.next(line) is some(row) { sheet.add(row) }
  }

  sheet
}

fn sheet_of(text: Str, take columns: List<Text> = [], take time_name: Text? = none) -> Sheet {
  choices = Choices { columns, time: time_name, local_zone: zone.Zone.new_utc() }
  sheet_of_lines(text.lines().map(line => copy line.bytes), choices)
}

// Lists each column that has readings, as in "cpu: 5@10:00".
fn Sheet.listed(self) -> Text {
  @series
    .filter(column => not column.readings.is_empty())
    .map(column => {
      readings = column.readings.map(each => "{each.written}@{each.stamp.exact()}")
      "{column.name}: {readings.join(", ")}"
    })
    .join("; ")
}

test "columns of numbers are followed, and text is left alone" {
  sheet = sheet_of("\u{feff}time,host,cpu\n10:00,a,5\n\n# note\n10:01,\"b, c\", 6.50")
  expect sheet.listed() == "cpu: 5@10:00, 6.50@10:01" and sheet.damage_count == 0
}

test "other separators, and files with no header or no time" {
  expect sheet_of("5\n6").listed() == "column 1: 5@line 1, 6@line 2"
  expect sheet_of("a\tb\n1\t2").listed() == "a: 1@line 2; b: 2@line 2"
  expect sheet_of("t;temp\n1;20,5").series[0].readings[0].value == 20.5
  expect sheet_of("2027-01-09 10:00  7").listed() == "column 3: 7@2027-01-09 10:00"
  expect sheet_of("1799488980 7").listed() == "column 2: 7@1799488980"
  expect sheet_of("bytes,n\n1799488980,7").listed() == "bytes: 1799488980@line 2; n: 7@line 2"
}

test "columns are chosen by name or number" {
  text = "step,a,b\n1,2,3"
  expect sheet_of(text, ["B", "2", "b"], "step").listed() == "b: 3@1; a: 2@1"
  expect sheet_of(text, ["a", "c"], "when").missing == ["c", "when"]
  expect sheet_of("url,time\nx,0.25", ["time"]).listed() == "time: 0.25@line 2"
}

test "gaps and repeated headers aren't damage" {
  sheet = sheet_of("a,b\n1,2\nNaN,\na,b\n3,4")
  expect sheet.listed() == "a: 1@line 2, 3@line 5; b: 2@line 2, 4@line 5"
    and sheet.damage_count == 0
}

test "damage is counted, and costs only its own cell or line" {
  (line, reason, count) = each(
    ("1", "it has 1 cell, not 2", 2),
    ("\"1,2", "its quotes don't pair up", 2),
    ("oops,2", "its a isn't a number", 3),
    ("1e200,2", "its a is too large", 3),
  )

  sheet = sheet_of("a,b\n1,2\n{line}\n3,4")
  expect sheet.last_damage == Damage { line: 3, reason } and sheet.damage_count == 1
  expect sheet.series[0].readings.size == 2 and sheet.series[1].readings.size == count
}

test "whatever the file holds, each reading is on the line that it names" (lines: List<List<u8>>) {
  sheet = sheet_of_lines(lines, Choices { local_zone: zone.Zone.new_utc() })
  for column in sheet.series {
    for reading in column.readings {
      expect lines[reading.stamp.line - 1].contains(reading.written)
    }
  }
}

fn time_between(first: Reading, last: Reading) -> Duration? {
  stamp.elapsed(first.stamp, last.stamp)
}

// Returns how long a file with these times is said to last.
fn length_of(times: [Str]) -> Duration? {
  sheet = sheet_of("time,v\n{times.map(each => "{each},1\n").join("")}")
  time_between(sheet.series[0].readings[0], sheet.series[0].readings[times.size - 1])
}

test "a night or a change of the clocks isn't left out of a duration" {
  expect length_of(["09:00", "17:00", "09:00", "10:00"]) is none
  expect length_of(["2026-10-25 01:00", "2026-10-25 02:50", "2026-10-25 02:00"]) is none
}

test "a row that's late at midnight doesn't add a day" {
  expect length_of(["23:59:50", "00:00:00", "23:59:59", "00:00:10"]) == 20s
}

// How much later a row was taken than the one before it. A late one was taken a little earlier.
type Gap = seconds(u8) | minutes(Minutes) | late
type Minutes = Int where 0 <= it < 23 * 60

test "a duration is the true one, or isn't given" (start: Minutes, gaps: List<Gap>) {
  var latest = Moment.epoch() + 23h + 58m + 1m * start, taken = [latest] + List<Moment>()
  for gap in gaps {
    if gap is :seconds(count) { latest += 1s * Int(count) }
    if gap is :minutes(count) { latest += 1m * count }
    taken.push(if gap is :late { latest - 2s } else { latest })
  }

  lines = taken.map(moment => "{time.time_of_day(moment)},1\n")
  sheet = sheet_of("time,v\n{lines.join("")}")
  for at, reading in sheet.series[0].readings {
    said = time_between(sheet.series[0].readings[0], reading)
    expect said is none or said == taken[at] - taken[0]

    // Only a long gap leaves the day in doubt.
    if gaps[..at].all(gap => gap is not :minutes(721..=1440)) and taken[at] > taken[0] {
      expect said is not none
    }
  }
}

test "a column that only looks like the time isn't taken for it" {
  expect sheet_of("timestamp,uptime,v\n1799488980,00:00:05,7").listed() == "v: 7@1799488980"
  expect sheet_of("t,timestamp\n21.5,1799488980").listed() == "t: 21.5@1799488980"
}

test "a date and a time of day make one time, wherever they are" {
  expect sheet_of("date,host,time,v\n2027-01-09,a,10:03,7").listed() == "v: 7@2027-01-09 10:03"
  expect sheet_of("time,date,v\n10:03,2027-01-09,7").listed() == "v: 7@2027-01-09 10:03"
  expect sheet_of("day,time,v\n2027-01-09,10:03,7").listed() == "v: 7@2027-01-09 10:03"
}

table Field | heading: Str | cell: Str {
  unix      | "timestamp"  | "1799488980"
  iso       | "datetime"   | "2027-01-09T10:03:00Z"
  date      | "Date"       | "2027-01-09"
  clock     | "Time"       | "10:03"
  uptime    | "uptime"     | "00:00:05"
  booted    | "booted"     | "2026-12-01T08:00:00Z"
  host      | "host"       | "a"
  degrees   | "t"          | "21.5"
}

test "a file's own time is found, whatever other columns it has and in any order" (
  others: List<Field>,
  is_unix: Bool,
) {
  var fields = List<Field>()
  clocks: List<Field> = if is_unix { [:unix] } else { [:date, :clock] }
  for field in others + clocks + [Field.degrees] { fields.push_unique(field) }
  header = fields.map(field => field.heading).join(",")
  sheet = sheet_of("{header}\n{fields.map(field => field.cell).join(",")}")
  degrees = sheet.series.first_where(column => column.name == "t") else panic("t isn't followed")
  expect degrees.readings[0].stamp.spoken(none) == "10:03 on 9 January 2027"
}

fn first_time_in(text: Str) -> Text {
  sheet = sheet_of(text)
  first = sheet.series[sheet.series.size - 1].readings[0].stamp
  first.spoken(first.date())
}

test "an afternoon isn't told as the small hours" {
  expect first_time_in("01:30:00 PM 7") == "13:30"
  expect first_time_in("2027-01-09 12:30:00 AM 7") == "00:30"
}

test "every hour of a twelve-hour clock is told as the same hour of the day" {
  (hour, date, between) = (each(0..24), each("", "2027-01-09 "), each(" ", ","))
  half = if hour < 12 { each("AM", "am") } else { each("PM", "pm") }
  clock = "{((hour + 11) % 12 + 1).zero_pad(2)}:30"
  expect first_time_in("time{between}half{between}v\n{clock}{between}{half}{between}7")
    == "{hour.zero_pad(2)}:30"
  expect first_time_in("{date}{clock} {half} 7") == "{hour.zero_pad(2)}:30"
  expect first_time_in("time,v\n{date}{clock.trim_prefix("0")} {half},7") == "{hour.zero_pad(2)}:30"
}

test "a space, comma or semicolon in a cell isn't taken for the separator" {
  expect sheet_of("response time\n5").listed() == "response time: 5@line 2"
  expect sheet_of("time|temp, C\n10:00|5").listed() == "temp, C: 5@10:00"
  expect sheet_of("time,\"cpu; all\"\n10:00,5").listed() == "cpu; all: 5@10:00"
  expect sheet_of("10:00,5,\"ok; warm\"").listed() == "column 2: 5@10:00"
}

table Mark  | text: Str {
  tab       | "\t"
  semicolon | ";"
  comma     | ","
  bar       | "|"
  space     | " "
}

type ColumnCount = Int where 1 <= it <= 4

test "a file is read as it was written, whatever marks are in its headings" (
  between: Mark,
  inside: List<Mark>,
  count: ColumnCount,
  is_quoted: Bool,
) {
  // Nothing can be inside a cell that's split at spaces, and a lone column has no separator.
  usable = inside.filter(mark => {
    between is not :space and (is_quoted or mark is :space or (mark != between and count > 1))
  })

  names = List.filled_by(count, at => "v{at}{usable.map(mark => "{mark.text}x").join("")}")
  header =
    names.map(name => if is_quoted and not usable.is_empty() { "\"{name}\"" } else { copy name })
  row = List.filled_by(count, at => "{at}").join(between.text)
  sheet = sheet_of("{header.join(between.text)}\n{row}")
  expect sheet.listed() == List.filled_by(count, at => "{names[at]}: {at}@line 2").join("; ")
  expect sheet.damage_count == 0
}

test "a first row with a t for true, or with only gaps, isn't a header" {
  expect sheet_of("10:00,100,t\n10:01,101,f").listed() == "column 2: 100@10:00, 101@10:01"
  expect sheet_of("NaN\n5").listed() == "column 1: 5@line 2"
  expect sheet_of("t,50,99\n1,2,3").listed() == "50: 2@1; 99: 3@1"
}

table Cell | text: Str {
  number   | "100"
  yes      | "t"
  no       | "F"
  word     | "ok"
  gap      | "NaN"
  empty    | ""
}

test "a row that begins with a time or a number, or has no readings yet, is never a header" (
  first: u8,
  cells: List<Cell>,
) {
  (start, rest) = match first % 3 {
    0 => ("10:00", cells)
    1 => ("7", cells)
    else => ("N/A", cells.filter(cell => cell is :gap | :empty))
  }

  sheet = sheet_of("{start}{rest.map(cell => ",{cell.text}").join("")}")
  expect sheet.column_names().all(name => name.starts_with("column "))
  expect sheet.series.count(column => not column.readings.is_empty())
    == rest.count(cell => cell is :number) + (if start == "7" { 1 } else { 0 })
}

test "a new header is followed by name, though a column was asked for by number" {
  text = "time,a,b\n10:00,1,2\nb,c,time,a\n3,4,10:01,5"
  expect sheet_of(text, ["2"], "1").listed() == "a: 1@10:00, 5@10:01"
  expect sheet_of(text, ["c", "d"]).listed() == "c: 4@10:01"
  expect sheet_of(text, ["c", "d"]).missing == ["d"]
}

test "columns with one name, or with none, keep their order under a new header" {
  expect sheet_of("time,v,v\n10:00,1,2\nv,time,v\n3,10:01,4").listed()
    == "v: 1@10:00, 3@10:01; v: 2@10:00, 4@10:01"
  expect sheet_of(",a,b\n10:00,1,2\n,b,a\n10:01,3,4").listed()
    == "a: 1@10:00, 4@10:01; b: 2@10:00, 3@10:01"
  expect sheet_of(",a\n1,2\n,oops\n3,4").column_names() == ["column 1", "a"]
}

test "a new header needs both the date and the time, and may have another separator" {
  text = "date,time,v\n2027-01-09,10:00,1\n"
  expect sheet_of("{text}v;time;date\n2,5;10:01;2027-01-09").listed()
    == "v: 1@2027-01-09 10:00, 2,5@2027-01-09 10:01"
  expect sheet_of("{text}time,v").damage_count == 1
  expect sheet_of("{text}no date or time for v").damage_count == 1
}

test "the time is found as usual if --time names the grouping column" {
  choices = Choices { time: "id", by: each("id", "1"), local_zone: zone.Zone.new_utc() }
  lines = "id,time,v\n7,10:00,5".lines().map(line => copy line.bytes)
  expect sheet_of_lines(lines, choices).listed() == "id 7 v: 5@10:00"
}

test "a first line with units in it is a row only if it's all numbers, or has a plain one or a time" {
  expect sheet_of("45%,$3").listed() == "column 1: 45%@line 1; column 2: $3@line 1"
  expect sheet_of("web,7,45%").listed() == "column 2: 7@line 1; column 3: 45%@line 1"
  expect sheet_of("10:00,45%").listed() == "column 2: 45%@10:00"
  expect sheet_of("{each("host", "")},1m,5m\nweb,2,3").listed() == "1m: 2@line 2; 5m: 3@line 2"
}

test "a new header may have names that look like units, but a line of numbers isn't one" {
  expect sheet_of("time,1m\n10:00,1\ntime,5m,1m\n10:01,2,3").listed()
    == "1m: 1@10:00, 3@10:01; 5m: 2@10:01"
  expect sheet_of(",a\n1%,2%\n3%,4%").listed()
    == "column 1: 1%@line 2, 3%@line 3; a: 2%@line 2, 4%@line 3"
  expect sheet_of("a,5m\n4m,5m").listed() == "a: 4m@line 2; 5m: 5m@line 2"
}

test "a first row with units shows the separator, as a plain one would" {
  expect sheet_of("response time\n5ms").listed() == "response time: 5ms@line 2"
  expect sheet_of("temp\n-10 °C\n-9 °C").listed() == "temp: -10 °C@line 2, -9 °C@line 3"
  expect sheet_of("time|temp, C\n10:00|5°").listed() == "temp, C: 5°@10:00"
  expect sheet_of("10:00 5 ms").listed() == "column 2: 5@10:00"
}

test "a lone column's commas mark thousands, unless its first can't" {
  (text, value) = each(
    ("sales\n1,200", 1200.0),
    ("depth\n1,200 m", 1200.0),
    ("monthly sales\n$1,200", 1200.0),
    ("water level\n1,200", 1200.0),
    ("water level\n0,200", 0.2),
    ("water level\n1,5m", 1.5),
  )

  expect sheet_of(text).series[0].readings[0].value == value
  expect sheet_of("water level\n1,5\n1,625").series[0].readings[1].value == 1.625
  expect sheet_of("water level\n1,625\n1,5").damage_count == 1
}
