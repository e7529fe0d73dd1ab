// Made-up data, for the tests of several modules.
import math { tau }
import random
import time
import zone
import ./numeral
import ./series { Reading, Series, Value }
import ./stamp { Stamp }

// Joins the corners, each a position and a height, by straight lines.
pub fn through(corners: [(Int, F64)]) -> List<F64> {
  var values = List<F64>()
  for at in 1..corners.size {
    ((from, start), (to, end)) = (corners[at - 1], corners[at])
    for position in from..to {
      values.push(start + (end - start) * F64(position - from) / F64(to - from))
    }
  }

  values
}

// Adds normal noise with this standard deviation, and rounds to two places.
pub fn noisy(values: [F64], deviation: F64, seed: Int) -> List<F64> {
  var rng = random.new(u64(seed))
  values.map(value => ((value + deviation * rng.normal()) * 100.0).round() / 100.0)
}

pub fn in_tenths(values: [F64]) -> List<Text> { values.map(value => value.to_fixed(1)) }

// A sine wave that starts at its middle.
pub fn wave(count: Size, period: F64, middle: F64, height: F64) -> List<F64> {
  List.filled_by(count, at => middle + height * (tau * F64(at) / period).sin())
}

// The readings are ten seconds apart, from 10:00.
pub fn time_of(position: Size) -> Text {
  time.format_ms(Moment.from_seconds(1_799_488_800) + 10s * position)
}

pub fn add_reading(edit column: Series, number: F64) {
  at = column.readings.size
  when = Stamp.parse(time_of(at), at + 2, none, zone.Zone.new_utc())
  value = Value.of(number) else panic("it's out of range")
  if when.date() is some(date) { column.note_today(date) }
  written = "{number}"
  resolution =
    numeral.parse(written, has_decimal_comma: false)?.resolution else panic("not a number")
  column.add(Reading { value, resolution, written, stamp: Frozen.of(when) })
}

pub fn series_of(values: [F64]) -> Series {
  var column = Series.new("cpu")
  for value in values { add_reading(edit column, value) }
  column
}

// Returns a line of a file for each value, the first of which has this position.
pub fn rows_of(values: [F64], first: Size = 0) -> Text {
  List.filled_by(values.size, at => "{time_of(first + at)},{values[at]}\n").join("")
}

pub type Length = Int where 1 <= it <= 80

// A part of a made-up graph.
pub type Stroke =
  | hold(Length)
  | slope(Length, i8)
  | step(i8)
  | spike(i8)
  | swing(Length, Length)
  | spikes(Length, i8, i8)
  | stairs(Length, i8)
  | scatter(Length)

// Returns a stroke's values, which begin at `height`, and moves that to where they end.
pub fn Stroke.values(self, edit height: F64) -> List<F64> {
  from = height
  match self {
    :hold(count) => List.filled(count + 15, from)
    :slope(count, change) => {
      height += F64(change)
      List.filled_by(count, at => from + F64(change) * F64(at + 1) / F64(count))
    }
    :step(change) => {
      height += F64(change)
      [height]
    }
    :spike(change) => [from + F64(change)]
    :swing(count, period) => wave(3 * count, F64(period % 40 + 4), from, 30.0)
    :spikes(gap, size, off_beat) => {
      period = gap % 12 + 8
      var values = List.filled_by(6 * period, at => if at % period == period - 2 {
        from + F64(size)
      } else {
        from
      })

      values[4 * period + 2] += F64(off_beat)
      values
    }
    :stairs(rows, change) => {
      tread = rows % 12 + 4
      height += 7.0 * F64(change)
      List.filled_by(7 * tread, at => from + F64(change) * F64(at / tread + 1))
    }
    :scatter(count) => noisy(List.filled(count, from), 20.0, count)
  }
}

pub type Rows = Int where 12 <= it <= 60
pub type Deviation = Int where 0 <= it <= 2

// Returns whole numbers that swing about a middle, which moves by `drift` in each row.
pub fn drifting(count: Size, period: F64, height: F64, drift: F64) -> List<F64> {
  swing = wave(count, period, 100.0, height)
  List.filled_by(count, at => (swing[at] + drift * F64(at)).round_half_even())
}

pub type Waveform = sine | teeth | square

// Returns the value of a swing that's 100 high, at some point in one of its repeats.
pub fn Waveform.at(self, row: Int, period: Rows) -> F64 {
  phase = F64(row % period) / F64(period)
  match self {
    :sine => 50.0 * (tau * phase).sin()
    :teeth => 100.0 * phase - 50.0
    :square => if phase < 0.5 { 50.0 } else { -50.0 }
  }
}

// Returns 100, an outage at 5000 and 100 again, which is `later` from 11:00 on.
pub fn latency(later: F64) -> List<F64> {
  List.filled(40, 100.0)
    + List.filled(10, 5000.0)
    + List.filled(70, 100.0)
    + List.filled(110, later)
}

// A change that's far larger than any movement.
pub type Upheaval = outage | ragged_outage | pile_up | slow_recovery

// Returns the values of a plateau at `usual`, and then of the upheaval.
pub fn Upheaval.values(self, usual: F64, rows: Size) -> List<F64> {
  List.filled(20, usual) + match self {
    :outage => List.filled(rows, 20_000.0)
    :ragged_outage => noisy(List.filled(rows, 20_000.0), 2000.0, 0)
    :pile_up => through([(0, usual), (rows, 20_000.0)])
    :slow_recovery => through([(0, 20_000.0), (rows, usual)])
  }
}

pub type Strokes = List<Stroke> where it.size <= 4

// The same, for one stroke after another.
pub fn draw(strokes: [Stroke], edit height: F64) -> List<F64> {
  var values = List<F64>()
  for stroke in strokes { values.append(stroke.values(edit height)) }
  values
}
