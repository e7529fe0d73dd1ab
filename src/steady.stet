// What may be called steady, or leveling off. README.md gives the rule.
//
// In noise, readings that are close in time differ as much as any two do. On a slope or beside a
// step, neighbors differ far less than that, and so do readings that are one swing apart.
import ./scale { Scale, highest, lowest }

// The latest values are also judged by themselves, so that a long calm can't outweigh them.
pub const latest_count = 32

// How far back the end of a steady stretch is looked for, and the fewest values that it leaves.
const recent_count = 8
const shortest = 7

// More values than this that are far from the rest aren't a lone spike.
pub const most_strays = 2

// Values are compared up to this far apart. In a slower swing, even neighbors are alike.
const farthest_lag = 12

// Returns whether the values at each distance up to `reach` differ by at least this share of what
// any two do, in mean square.
fn scatters(values: [F64], share: F64, reach: Int) -> Bool {
  (count, origin) = (F64(values.size), values[0])
  var sum = 0.0, squares = 0.0
  for value in values {
    sum += value - origin
    squares += (value - origin).powi(2)
  }

  any_two = 2.0 * (squares - sum * sum / count) / count
  for lag in 1..=reach.clamp(1, farthest_lag) {
    var missing = share * any_two * F64(values.size - lag), at = lag
    while missing > 0.0 {
      if at == values.size { return false }
      missing -= (values[at] - values[at - lag]).powi(2)
      at += 1
    }
  }

  true
}

// A distance counts if there are four pairs at it.
fn is_noise(values: [F64]) -> Bool { scatters(values, 1.0 / 6.0, values.size - 4) }

pub fn is_narrow(values: [F64], by: Scale) -> Bool { by.is_slight(lowest(values), highest(values)) }

// The rule itself, which a stretch has to meet for as long as it's called steady.
pub fn holds(values: [F64], by: Scale) -> Bool {
  [values.last_items(latest_count), values].all(run => is_noise(run) or is_narrow(run, by))
}

// It takes more to be called steady in the first place, so that the word doesn't come and go.
pub fn is_plain_noise(values: [F64]) -> Bool {
  runs = [values.last_items(latest_count), values]
  runs.all(run => scatters(run, 0.5, run.size / 2) and is_noise(run) and is_jittery(run))
}

// Returns whether the values move about as far from one to the next as they are from their mean.
// This uses no squares, in which one drop could outweigh a whole climb.
fn is_jittery(values: [F64]) -> Bool {
  offsets = values.map(value => value - values[0])
  mean = offsets.sum() / F64(values.size)
  var travel = 0.0
  for at in 1..values.size { travel += (values[at] - values[at - 1]).abs() }
  travel >= 0.9 * offsets.sum(offset => (offset - mean).abs())
}

// Returns the positions in `others` of those that miss the band of `calm` by more than its width.
pub fn strays(calm: [F64], others: [F64], by: Scale) -> List<Size> {
  (low, high) = (lowest(calm), highest(calm))
  middle = (low + high) / 2.0
  var found = List<Size>()
  for at, value in others {
    if (value - middle).abs() > 1.5 * (high - low) and not by.is_slight(middle, value) {
      found.push(at)
    }
  }

  found
}

// Returns where values that were steady a moment ago have stopped being so, if they have.
pub fn find_end(values: [F64], by: Scale) -> Size? {
  if values.size <= shortest { return none }
  recent = max(values.size - recent_count, shortest)

  // A fast swing would pass for noise until it had repeated, but it leaves the old band at once.
  found = strays(values[..recent].last_items(latest_count), values[recent..], by)
  var end = if found.size > most_strays { recent + found[0] } else { values.size }
  while end > recent and not holds(values[..end].last_items(scale.window), by) { end -= 1 }
  if end < values.size { end } else { none }
}

// Returns where values that weren't steady have become so, if at least the last `count` are.
pub fn find_start(values: [F64], count: Size) -> Size? {
  if values.size < count or not is_plain_noise(values.last_items(count)) { return none }
  calm = values.last_items(count / 2)
  (low, high) = (lowest(calm), highest(calm))
  margin = (high - low) / 2.0
  earliest = max(values.size - scale.window, 0)
  var start = values.size - calm.size
  while start > earliest and low - margin <= values[start - 1] <= high + margin { start -= 1 }
  if 0 < start <= values.size - count and is_plain_noise(values[start..]) { start } else { none }
}
