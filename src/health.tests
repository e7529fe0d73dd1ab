import zone
import ./rows { Parser }

type Watch { parser: Parser, columns: Sheet, health: Health = Health {} }

fn Watch.new(take wanted: List<Text> = []) -> Watch {
  choices = sheet.Choices { columns: wanted, local_zone: zone.Zone.new_utc() }
  Watch { parser: Parser.new(choices), columns: Sheet.new(choices) }
}

// Adds the lines at this time, and returns what's then said.
fn Watch.at(edit self, now: Duration, text: Str = "") -> Text {
  for line in text.lines() {
    if @parser.next(line) is some(row) { @columns.add(row) }
  }

  @health.observe(@columns, now)
  @health.tell_news(@columns).join("|")
}

test "a column that stops is reported once, even if others go on" {
  var watch = Watch.new()
  expect watch.at(0s, "a,b\n1,2") == "" and watch.at(29s, "1,") == ""
  expect watch.at(30s) == "No readings of b have arrived for 30 seconds or more."
  expect watch.at(40s) == ""
  expect watch.at(50s, "1,2") == "Readings of b are arriving again."
}

test "a slow file is given time" {
  var watch = Watch.new()
  expect watch.at(0s, "time,a\n09:00,1\n10:00,2") == "" and watch.at(2h) == ""
  expect watch.at(3h) == "No readings of a have arrived for 3 hours or more."
}

test "an empty file and a missing column are each reported once" {
  var watch = Watch.new(["c"])
  expect watch.at(0s) == "There are no readings yet."
  expect watch.at(1s, "a,b\n1,2") == "The file has no column called c. It has a and b."
  expect watch.at(1h, "1,2") == ""
}

test "bad lines are reported less and less often" {
  var watch = Watch.new()
  expect watch.at(0s, "a\n1\nx") == "I couldn't use all of line 3: its a isn't a number."
  for _ in 0..8 { expect watch.at(1s, "x") == "" }
  expect watch.at(2s, "x").ends_with("That makes 10 bad lines.")
}

test "a long outage doesn't put off the warning of the next" {
  var watch = Watch.new()
  _ = watch.at(0s, "a")
  for second in 1..=20 { _ = watch.at(1s * second, "5") }
  _ = watch.at(1m)
  expect watch.at(2h, "5") == "Readings of a are arriving again."
  expect watch.at(2h + 30s) == "No readings of a have arrived for 30 seconds or more."
}

test "nor does a gap before the file's last row" {
  var watch = Watch.new()
  _ = watch.at(0s, "time,a\n09:00:00,1\n09:00:01,1\n09:00:02,1\n17:00:00,1")
  expect watch.at(30s) == "No readings of a have arrived for 30 seconds or more."
}

type Seconds = Int where 1 <= it <= 4000
type RowCount = Int where 3 <= it <= 12

test "whatever one odd gap it had, a column has stopped after three of its usual gaps" (
  usual: Seconds,
  odd: u16,
  odd_at: u8,
  count: RowCount,
  is_live: Bool,
) {
  var watch = Watch.new(), written = 0, now = 0s
  _ = watch.at(now, "time,a")
  var rows = ""
  for row in 0..=count {
    written += if row == 1 + odd_at % count { Int(odd) } else { usual }
    rows.add("{1_799_488_800 + written},5\n")
    if is_live { now = 1s * written }
    if is_live or row == count { _ = watch.at(now, replace(edit rows, "")) }
  }

  deadline = now + max(30s, 3s * usual)
  expect watch.at(deadline - 1s) == ""
  expect watch.at(deadline).starts_with("No readings of a have arrived")
}

test "rows that are taken with the newest first aren't described without a warning" {
  var watch = Watch.new()
  expect watch.at(0s, "date,price\n2027-01-08,100\n2027-01-07,101\n2027-01-06,102")
    == "The time goes back at line 3. I go by the order of the rows, as if each were later than the last."
  expect watch.at(1s, "2027-01-05,103") == ""
}

test "she's warned if rows are out of order, and only then" (moves: List<i8>, is_count: Bool) {
  var watch = Watch.new(), position = 0, said = ""
  _ = watch.at(0s, "time,a")
  for move in [i8(0)] + moves {
    position += move
    said.add(watch.at(0s, "{if is_count { position } else { 1_799_488_800 + 60 * position }},5"))
  }

  expect said.count("The time goes back") == (if moves.any(move => move < 0) { 1 } else { 0 })
}

test "a column that was asked for isn't passed over in silence" {
  var watch = Watch.new(["cpu", "mem"])
  expect watch.at(0s, "cpu,mem\n5,about 45%") == "There are no numbers in mem yet."
  expect watch.at(1s, "6,about 46%") == ""
}

type Holding = numbers | words | gaps | absent
type Holdings = List<Holding> where 1 <= it.size <= 6

test "every column that was asked for has readings, or she's told why not" (columns: Holdings) {
  asked = List.filled_by(columns.size, at => "c{at}")
  var watch = Watch.new(asked), header = "other", row = "1"
  for at, holding in columns {
    header.add(if holding is :absent { ",x" } else { ",{asked[at]}" })
    row.add(if holding is :words { ",high" } else if holding is :gaps { ",NA" } else { ",5" })
  }

  said = watch.at(0s, "{header}\n{row}")
  if not columns.has(:numbers) {
    expect said.contains("There are no readings yet.")
    return
  }

  for at, holding in columns {
    is_named = said.split('|').any(line => line.cut_text(" It has ").0.contains(asked[at]))
    expect is_named == (holding is not :numbers)
  }

  expect watch.at(1s, row) == ""
}
