// Measures how long a pattern usually takes from one repeat to the next. README.md gives the rule.
import ./series { Series }

// From the position `first` to `last`, a pattern repeated `count` times.
pub data Repeat { first: Size, last: Size, count: F64 = 1.0 }

// Returns a repeat from each of these positions to the one that's `apart` places later.
pub fn between(positions: [Size], apart: Size = 1) -> List<Repeat> {
  List.filled_by(max(positions.size - apart, 0), at => Repeat {
    first: positions[at],
    last: positions[at + apart],
  })
}

// Divides `count` positions into repeats, end to end, for a pattern that's this long.
pub fn throughout(count: Size, period: F64) -> List<Repeat> {
  lag = min(period.round().to_int() else panic("a period is finite"), count - 1)
  if lag == 0 { return [] }
  List.filled_by((count - 1) / lag, at => Repeat {
    first: at * lag,
    last: (at + 1) * lag,
    count: F64(lag) / period,
  })
}

// Returns whether this is one repeat of a pattern that's about this long, and hasn't missed a beat.
pub fn Repeat.is_about(self, period: F64) -> Bool { 0.5 < F64(@last - @first) / period < 1.8 }

// Returns the mean of the lengths that are near their median. They were measured in whole ticks,
// so one tick away is always near.
fn usual(lengths: [F64], tick: F64) -> F64? {
  median = try lengths.sorted_by(length => length).get((lengths.size - 1) / 2)
  near = lengths.filter(length => (length - median).abs() <= max(median / 5.0, tick))
  near.sum() / F64(near.size)
}

pub fn usual_readings(repeats: [Repeat]) -> F64 {
  usual(repeats.map(each => F64(each.last - each.first) / each.count), tick: 1.0)
    else panic("a pattern has repeats")
}

// The column's clock mustn't have gone back among the repeats, which are in order.
pub fn usual_time(repeats: [Repeat], column: Series) -> Duration? {
  var tick = F64.infinity()
  for at in repeats[0].first..repeats[repeats.size - 1].last {
    if seconds_between(column, at, at + 1) is some(gap) and gap > 0.0 { tick = min(tick, gap) }
  }

  lengths =
    repeats.filter_map(each => (try seconds_between(column, each.first, each.last)) / each.count)
  seconds = try usual(lengths, tick)
  if seconds > 0.0 { Duration.from_float_seconds(seconds) } else { none }
}

fn seconds_between(column: Series, from: Size, to: Size) -> F64? {
  (
    (try column.readings[to].stamp.moment) - (try column.readings[from].stamp.moment)
  ).float_seconds()
}
