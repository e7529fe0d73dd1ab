// What she hears of how long a pattern takes to repeat.
import math { tau }
import system { FakeDisk }
import time
import ./listening { Listener }
import ./signals { wave }

with Fs, Disk, FileInfo, FileControl = FakeDisk.new()

// Returns the answers to s and d, for a file whose rows are this many `minutes` after 09:00 on 9
// January 2027.
fn said_of(values: [F64], minutes: fn(Int) -> Int) -> Text {
  lines = List.filled_by(values.size, row => {
    "{time.format(Moment.from_seconds(1_799_485_200) + 1m * minutes(row))},{values[row].to_fixed(1)}\n"
  })

  var listener = Listener.new()
  _ = listener.after_saving("time,v\n{lines.join("")}")
  (listener.ask(:summary) + listener.ask(:detail)).join(" ")
}

// The logger runs for eight hours a day.
fn by_day(row: Int) -> Int { row / 480 * 1440 + row % 480 }

test "a night with no rows doesn't stretch a pattern" {
  spikes = List.filled_by(960, row => if row % 10 == 5 { 300.0 } else { 10.0 })
  expect said_of(spikes, by_day).contains(", about 10 minutes apart,")
  expect said_of(wave(960, 60.0, 100.0, 30.0), by_day).contains(", about 1 hour to a swing.")
  stairs = List.filled_by(960, row => F64(1000 + 50 * (row / 10)))
  expect said_of(stairs, by_day).contains(", about 10 minutes to a step.")
}

test "nor does one among its first few repeats" {
  night = each(1..200)
  said = said_of(wave(200, 60.0, 100.0, 30.0), row => if row < night { row } else { row + 900 })
  expect said.contains(", about 1 hour to a swing.")
}

test "times that are coarser than the rows still give its length" {
  expect said_of(wave(601, 15.0, 100.0, 30.0), row => row / 6).contains("about 150 seconds to a")
}

test "a daily swing takes a day, and says on which it began" {
  visits = wave(336, 24.0, 100.0, 50.0).map(value => value.round_half_even())
  lines = List.filled_by(visits.size, row => {
    "2027-01-{(1 + row / 24).zero_pad(2)} {(row % 24).zero_pad(2)}:00,{visits[row]}\n"
  })

  var listener = Listener.new()
  _ = listener.hear("time,visits\n{lines.join("")}")
  expect listener.ask(:summary) == [
    "visits has been swinging between 50 and 150 since 00:00 on 1 January, about 1 day to a swing.",
    "The latest visits is 87 at 23:00.",
  ]
}

test "a week of weekdays alone takes seven days" {
  values = List.filled_by(90, row => [100.0, 120.0, 140.0, 120.0, 80.0][row % 5])
  expect said_of(values, row => 1440 * (row / 5 * 7 + row % 5)).contains("about 7 days to a swing")
}

test "so does one whose weekends are dips" {
  values = List.filled_by(123, row => [100.0, 102.0, 104.0, 106.0, 108.0, 20.0, 20.0][row % 7])
  said = said_of(values, row => 1440 * row)
  expect said.contains("It's about 18 swings, of about 7 days each.")
}

test "spikes are as far apart as most of them are, and not as the first four" {
  values = List.filled_by(600, row => {
    if row > 0 and (if row <= 40 { row % 10 == 0 } else { row % 12 == 4 }) { 300.0 } else { 10.0 }
  })

  expect said_of(values, row => row).contains(", about 12 minutes apart,")
}

test "a swing isn't twice as long as it takes to repeat" {
  values = List.filled_by(300, row => [50.0, 74.0, 12.0, 88.0, 26.0][row % 5])
  expect said_of(values, row => row).contains("It's about 60 swings, of about 5 minutes each.")
}

type Pattern = spikes | swing | teeth | spiky_swing | stairs
type Period = Int where 12 <= it <= 50

// Returns the value after this many repeats and rows.
fn Pattern.at(self, repeats: Int, row: Int, period: Int) -> F64 {
  swing = 100.0 + 30.0 * (tau * F64(row) / F64(period)).sin()
  match self {
    :spikes => if row == 9 { 300.0 } else { 10.0 }
    :swing => swing
    :teeth => 100.0 + 60.0 * F64(row) / F64(period)
    :spiky_swing => if row == 9 { 900.0 } else { swing }
    :stairs => F64(1000 + 50 * repeats)
  }
}

// Returns each length that's given in these sentences, in minutes.
fn lengths_in(said: Str) -> List<Int> {
  words = said.words().list()
  var lengths = List<Int>()
  for at in 2..words.size {
    if words[at] is not ("apart," | "to" | "each.") { continue }
    minutes = match words[at - 1].trim_suffix("s") {
      "minute" => 1
      "hour" => 60
      "day" => 1440
      else => continue
    }

    lengths.push(minutes * (words[at - 2].to_int() else panic("a length has a count")))
  }

  lengths
}

// The logger is off for some `minutes`, before a row.
data Outage { row: u16, minutes: u16 }
type Outages = List<Outage> where it.size <= 4

test "whatever gaps the rows have, a pattern's length is what most of its repeats took" (
  pattern: Pattern,
  period: Period,
  starts_faster: Bool,
  outages: Outages,
) {
  set_time_limit(120s)
  var values = List<F64>()
  for repeats in 0..40 {
    rows = if starts_faster and repeats < 5 { period - period / 8 } else { period }
    for row in 0..rows { values.push(pattern.at(repeats, row, rows)) }
  }

  lengths = lengths_in(said_of(values, row => {
    row + outages.sum(each => if row >= each.row % values.size { Int(each.minutes) } else { 0 })
  }))

  expect not lengths.is_empty() and lengths.all(length => (length - period).abs() <= period / 25)
}
