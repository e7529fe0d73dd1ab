// Recognizes a cycle, on the level or on a slope.
part of cycle

// A longer run of values is averaged down to this many points, which also smooths out its noise.
const most_points = 128

// About three swings.
const fewest_flips = 6

// Sharp steps are found by their fifth, and followed more closely than a cycle could be.
const fewest_slow_steps = 6

// Looks for a cycle in the last `count` values that runs to their end, and returns it with its
// first position.
pub fn find(values: [F64], count: Size, by: Scale) -> (Cycle, Size)? {
  grain = count.ceil_div(most_points)
  points = points_of(values.last_items(count), grain)
  if find_sloping(values, points, grain, by) is some(found) { return found }
  (cycle, run) = try find_level(points, grain, by.speck)
  cycle.place(values, run, Course {})
}

fn find_sloping(values: [F64], points: [F64], grain: Size, by: Scale) -> (Cycle, Size)? {
  // On a steep slope, swings that are plain to see can be a small part of the graph's height.
  least_height = by.speck / 4.0
  tilt = try tilt_of(points, least_height)
  (level, run) = try find_level(tilt.offsets(points), grain, least_height)
  (cycle, start) = level.place(values, run, tilt)
  if cycle.slope() == 0.0 or by.is_rounding(points[0], points[0] + cycle.height()) { return none }
  if cycle.goes_back(points) { return (cycle, start) }
  is_stepping =
    values.size - start > fewest_slow_steps * cycle.whole_length() and cycle.pauses(points)
  if is_stepping { (Cycle { ..cycle, only_pauses: true }, start) } else { none }
}

// Returns the slope that the points seem to swing about, unless it's slight. The swings pull on a
// slope from their first third to their last, so that only serves to find their period.
fn tilt_of(points: [F64], least_height: F64) -> Course? {
  third = points.size / 3
  change = mean(points.last_items(third)) - mean(points[..third])
  if change.abs() < 2.0 * least_height { return none }
  rough = Course { slope: change / F64(points.size - third) }
  flips = try even_flips(rough.offsets(points), least_height)
  lag = whole(period_of(flips))
  Course { slope: mean(gains(points[flips[0]..], lag)) / F64(lag) }
}

// Looks for a cycle with a level band, and returns it with how many of the last points show it.
fn find_level(points: [F64], grain: Size, least_height: F64) -> (Cycle, Size)? {
  flips = try even_flips(points, least_height)
  period = period_of(flips)
  var longest_half: Size = 0
  for at in 1..flips.size { longest_half = max(longest_half, flips[at] - flips[at - 1]) }
  run = points[flips[0]..]
  if points.size - 1 - flips[flips.size - 1] > longest_half or not repeats(run, whole(period)) {
    return none
  }

  cycle = Cycle {
    grain,
    period,
    longest_half,
    low: lowest(run),
    high: highest(run),
    noise: noise_of(run, whole(period)),
    steepest: highest(mismatches(run, 1)),
  }

  (cycle, run.size)
}

// Returns the evenly spaced flips that the points end with, if there are enough for a cycle.
fn even_flips(points: [F64], least_height: F64) -> List<Size>? {
  (low, high) = (lowest(points), highest(points))
  if high - low <= least_height { return none }
  flips = flips_of(points, low, high)
  if flips.size < fewest_flips { return none }

  last = flips.size - 1
  var from = last - 2
  while from > 0 and is_near(swing(flips, from + 1), swing(flips, last)) { from -= 1 }
  if flips.size - from < fewest_flips { none } else { copy flips[from..] }
}

fn period_of(flips: [Size]) -> F64 {
  (last, swings) = (flips.size - 1, (flips.size - 1) / 2)
  F64(flips[last] - flips[last - 2 * swings]) / F64(swings)
}

// Returns whether the points repeat after `lag`, and by more than chance would explain.
fn repeats(points: [F64], lag: Size) -> Bool {
  pairs = points.size - lag
  mean = Line.through(points).mean
  variance = points.sum(point => (point - mean).powi(2)) / F64(points.size)
  var mismatch = 0.0
  for at in 0..pairs { mismatch += (points[at + lag] - points[at]).powi(2) }
  likeness = 1.0 - mismatch / F64(pairs) / (2.0 * variance)
  pairs >= 16 and likeness >= 0.8 and F64(pairs) * likeness >= 100.0 * (1.0 - likeness)
}

// Returns a cycle that shows in the last `run` points, once `tilt` is taken from them, with its
// middle and its first position. It may have begun well before the values that were searched.
fn Cycle.place(self, values: [F64], run: Size, tilt: Course) -> (Cycle, Size) {
  points = tilt.offsets(points_of(values.last_items(4 * run * @grain), @grain))
  tuned = @tuned(points.last_items(run))
  var from = points.size - run
  while from > 0 and tuned.echoes(points, from - 1 + whole(tuned.period)) { from -= 1 }
  start = values.size - (points.size - from) * @grain

  middle = tuned.middles(values[start..]).course()
  cycle = if middle.slope == 0.0 { self } else { tuned }
  band = points_of(middle.offsets(values[start..]), @grain).last_items(run)
  (Cycle { ..cycle, middle, low: lowest(band), high: highest(band) }, start)
}

// Drift makes the flips come early or late, and with the wrong period the middle would seem to
// swing too. This finds the period at which the points repeat best, whatever their drift.
fn Cycle.tuned(self, points: [F64]) -> Cycle {
  reach = whole(@period / 10.0)
  lags = List.filled_by(2 * reach + 1, at => Size(whole(@period) - reach + at))
  lag = lags.min_by(each => mean(mismatches(points, each))) else panic("there's one at least")
  Cycle {
    ..self,
    period: @period.clamp(F64(lag) - 0.4, F64(lag) + 0.4),
    noise: noise_of(points, lag),
  }
}

// Returns how far each gain over `lag` is from the mean one.
fn mismatches(points: [F64], lag: Size) -> List<F64> {
  each_swing = gains(points, lag)
  usual = mean(each_swing)
  each_swing.map(gain => (gain - usual).abs())
}

// For normal noise, the usual difference between two points is 1.8 deviations.
fn noise_of(points: [F64], lag: Size) -> F64 {
  scale.usual_of(mismatches(points, lag), wild: 0) / 1.8
}

// A climb that only pauses, as stairs do, repeats about its slope but isn't a swing. Nor is one
// that has gone back just once.
fn Cycle.goes_back(self, points: [F64]) -> Bool {
  if (@slope() * @length()).abs() < @height() / 2.0 { return true }
  latest = points.last_items(3 * whole(@period))
  latest.chunks(latest.size.ceil_div(2)).all(half => {
    setback(half, is_up: @slope() > 0.0) > 5.0 * @noise + @height() / 10.0
  })
}

// Returns whether the points have all but stood still for a quarter of the last swing. With much
// noise, that's no more than a climb.
fn Cycle.pauses(self, points: [F64]) -> Bool {
  if @height() < 14.0 * @noise { return false }
  quarter = whole(@period).ceil_div(4)
  usual = @slope() * F64(quarter * @grain)
  gains(points.last_items(whole(@period) + quarter), quarter).any(gain => gain / usual < 0.25)
}
