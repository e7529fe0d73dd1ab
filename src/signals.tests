// Made-up data, for the tests of several modules.
import math { tau }
import random
import time
import zone
import ./series { Reading, Series, Value }
import ./stamp { Stamp }

// Joins the corners, each a position and a height, by straight lines.
pub fn through(corners: [(Int, F64)]) -> List<F64> {
  var values = List<F64>()
  for at in 1..corners.size {
    ((from, start), (to, end)) = (corners[at - 1], corners[at])
    for position in from..to {
      values.push(start + (end - start) * F64(position - from) / F64(to - from))
    }
  }

  values
}

// Adds normal noise with this standard deviation, and rounds to two places.
pub fn noisy(values: [F64], deviation: F64, seed: Int) -> List<F64> {
  var rng = random.new(u64(seed))
  values.map(value => ((value + deviation * rng.normal()) * 100.0).round() / 100.0)
}

// A sine wave that starts at its middle.
pub fn wave(count: Size, period: F64, middle: F64, height: F64) -> List<F64> {
  List.filled_by(count, at => middle + height * (tau * F64(at) / period).sin())
}

// The readings are ten seconds apart, from 10:00.
pub fn time_of(position: Size) -> Text {
  time.format_ms(Moment.from_seconds(1_799_488_800) + 10s * position)
}

pub fn add_reading(edit column: Series, number: F64) {
  at = column.readings.size
  when = Stamp.parse(time_of(at), at + 2, none, zone.Zone.new_utc())
  value = Value.of(number) else panic("it's out of range")
  column.add(Reading { value, written: "{number}", stamp: Frozen.of(when) })
}

pub fn series_of(values: [F64]) -> Series {
  var column = Series.new("cpu")
  for value in values { add_reading(edit column, value) }
  column
}

// Returns a line of a file for each value, the first of which has this position.
pub fn rows_of(values: [F64], first: Size = 0) -> Text {
  List.filled_by(values.size, at => "{time_of(first + at)},{values[at]}\n").join("")
}
