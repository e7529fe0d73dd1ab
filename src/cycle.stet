// Finds regular swings, and where they stop.
//
// The values *flip* each time that they cross from the bottom quarter of their band to the top
// quarter, or back. A cycle is a run of evenly spaced flips, in which each swing looks like the
// last.
import ./line { Line }
import ./scale { highest, lowest }

// A longer run of values is averaged down to this many points, which also smooths out its noise.
const most_points = 128

// About three swings.
const fewest_flips = 6

// `grain` is how many values make a point. The other fields are measured in points.
pub type Cycle { grain: Size, period: F64, longest_half: Size, low: F64, high: F64 }

// The length of one swing, in values.
pub fn Cycle.length(self) -> F64 { @period * F64(@grain) }

// The same, to the nearest whole value.
pub fn Cycle.whole_length(self) -> Size { whole(@length()) }

fn whole(number: F64) -> Size {
  Size(number.round().to_int() else panic("a period is finite"))
}

pub fn Cycle.is_far_from(self, value: F64) -> Bool {
  (value - (@low + @high) / 2.0).abs() > @high - @low
}

// Returns the means of runs of `grain` values. Any that are left over are at the start.
fn points_of(values: [F64], grain: Size) -> List<F64> {
  values[values.size % grain..].chunks(grain).map(run => run.sum() / F64(grain))
}

fn flips_of(points: [F64], low: F64, high: F64) -> List<Size> {
  quarter = (high - low) / 4.0
  var flips = List<Size>(), was_high: Bool? = none
  for at, point in points {
    if low + quarter < point < high - quarter { continue }
    is_high = point >= high - quarter
    if was_high == not is_high { flips.push(at) }
    was_high = is_high
  }

  flips
}

// Returns the length of the swing that ends at this flip.
fn swing(flips: [Size], last: Size) -> F64 { F64(flips[last] - flips[last - 2]) }

fn is_near(length: F64, period: F64) -> Bool { (length - period).abs() <= max(period * 0.2, 1.0) }

// Returns whether the points repeat after `lag`, and by more than chance would explain.
fn repeats(points: [F64], lag: Size) -> Bool {
  pairs = points.size - lag
  mean = Line.through(points).mean
  variance = points.sum(point => (point - mean).powi(2)) / F64(points.size)
  var mismatch = 0.0
  for at in 0..pairs { mismatch += (points[at + lag] - points[at]).powi(2) }
  likeness = 1.0 - mismatch / F64(pairs) / (2.0 * variance)
  pairs >= 16 and likeness >= 0.8 and F64(pairs) * likeness >= 100.0 * (1.0 - likeness)
}

// Returns whether a point is about where the point one swing before it was.
fn Cycle.echoes(self, points: [F64], at: Size) -> Bool {
  (points[at] - points[at - whole(@period)]).abs() <= (@high - @low) / 4.0
}

// Looks for a cycle that runs to the end of the values, and returns it with its first position.
pub fn find(values: [F64], least_height: F64) -> (Cycle, Size)? {
  grain = values.size.ceil_div(most_points)
  points = points_of(values, grain)
  (low, high) = (lowest(points), highest(points))
  if high - low <= least_height { return none }
  all_flips = flips_of(points, low, high)
  if all_flips.size < fewest_flips { return none }

  last = all_flips.size - 1
  var from = last - 2
  while from > 0 and is_near(swing(all_flips, from + 1), swing(all_flips, last)) { from -= 1 }
  flips = all_flips[from..]
  if flips.size < fewest_flips { return none }

  swings = (flips.size - 1) / 2
  period = F64(all_flips[last] - all_flips[last - 2 * swings]) / F64(swings)
  var longest_half: Size = 0
  for at in 1..flips.size { longest_half = max(longest_half, flips[at] - flips[at - 1]) }
  run = points[flips[0]..]
  cycle = Cycle { grain, period, longest_half, low: lowest(run), high: highest(run) }
  if points.size - 1 - all_flips[last] > longest_half or not repeats(run, whole(period)) {
    return none
  }

  var start = flips[0]
  while start > 0 and cycle.echoes(points, start - 1 + whole(period)) { start -= 1 }
  (cycle, values.size - (points.size - start) * grain)
}

// Returns where the cycle stopped, if it has. `values` begins where the cycle did.
pub fn Cycle.find_end(self, values: [F64]) -> Size? {
  points = points_of(values.last_items(8 * @whole_length()), @grain)
  flips = flips_of(points, @low, @high)
  last_flip = flips.last() else 0

  var end = last_flip
  if @has_changed_pace(flips) {
    end = flips[flips.size - 7]
  } else {
    has_stalled = F64(points.size - 1 - last_flip) > F64(@longest_half) + 0.4 * @period + 1.0
    if not has_stalled and not @is_far_from(points[points.size - 1]) { return none }
    while end < points.size - 1 and end >= whole(@period) and @echoes(points, end) { end += 1 }
  }

  max(values.size - (points.size - end) * @grain, 1)
}

// One stray reading can upset four swings in a row, so this asks for five.
fn Cycle.has_changed_pace(self, flips: [Size]) -> Bool {
  flips.size >= 7
    and every at in flips.size - 5..flips.size { not is_near(swing(flips, at), @period) }
}
