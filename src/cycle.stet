// Finds regular swings, and where they stop.
//
// The values *flip* each time that they cross from the bottom quarter of their band to the top
// quarter, or back. A cycle is a run of evenly spaced flips, in which each swing looks like the
// last. The band moves with the swing's middle, if that climbs or falls.
import ./drift { Course, Middles }
import ./line { Line }
import ./scale { Scale, highest, lowest }

// A longer run of values is averaged down to this many points, which also smooths out its noise.
const most_points = 128

// About three swings.
const fewest_flips = 6

// Sharp steps are found by their fifth, and followed more closely than a cycle could be.
const fewest_slow_steps = 6

// A turn in the middle is looked for in this many of the latest swings, and then in all of them.
const recent_swings = 16

// `grain` is how many values make a point, and `period` and `longest_half` are in points. `low` and
// `high` are offsets from `middle`, whose positions count values from the start of the cycle. So
// the values that a method is given have to begin there. `noise` is a point's deviation, and
// `steepest` is the largest move from one point to the next. One that `only_pauses` never
// goes back, and is told as steps.
pub type Cycle {
  grain: Size,
  period: F64,
  longest_half: Size,
  low: F64,
  high: F64,
  noise: F64,
  steepest: F64,
  middle: Course = Course {},
  pub readonly only_pauses: Bool = false,
}

// How far the middle moves from one value to the next.
pub fn Cycle.slope(self) -> F64 { @middle.slope }

pub fn Cycle.height(self) -> F64 { @high - @low }

// The length of one swing, in values.
pub fn Cycle.length(self) -> F64 { @period * F64(@grain) }

// The same, to the nearest whole value.
pub fn Cycle.whole_length(self) -> Size { whole(@length()) }

fn whole(number: F64) -> Size {
  Size(number.round().to_int() else panic("a period is finite"))
}

// Returns the same cycle, if it began this many values later.
pub fn Cycle.from(self, position: Int) -> Cycle { Cycle { ..self, middle: @middle.from(position) } }

fn Cycle.is_far_from(self, offset: F64) -> Bool {
  (offset - (@low + @high) / 2.0).abs() > @height()
}

pub fn Cycle.is_far_from_any(self, values: [F64]) -> Bool {
  @middle.offsets(values).any(offset => @is_far_from(offset))
}

fn mean(values: [F64]) -> F64 { values.sum() / F64(values.size) }

// Returns how far each value is above the one that's `lag` before it.
fn gains(values: [F64], lag: Size) -> List<F64> {
  List.filled_by(values.size - lag, at => values[at + lag] - values[at])
}

// Returns whether a jump to `value` lands far from the band, and wasn't made a swing ago too.
pub fn Cycle.is_left_by(self, values: [F64], value: F64) -> Bool {
  if not @is_far_from(value - @middle.at(values.size)) { return false }
  move = value - values[values.size - 1]
  slack = @whole_length() / 5 + 1
  swing_ago = values.last_items(@whole_length() + slack + 1).first_items(2 * slack + 2)
  not gains(swing_ago, 1).any(earlier => (move - earlier).abs() <= @height() / 4.0)
}

// Returns whether a jump to `value` goes far beyond any move of the last two swings. The way back
// from a stray value or two doesn't, and nor does a swing that stops at its middle.
pub fn Cycle.is_jolted_by(self, values: [F64], value: F64) -> Bool {
  lately = values.last_items(3)
  (rise, fall) = (value - highest(lately), lowest(lately) - value)
  if max(rise, fall) <= @height() * 2.0 / 3.0 { return false }
  moves = gains(values.last_items(2 * @whole_length()), 1)
  margin = max(@height() / 3.0, 7.0 * @noise * F64(@grain).sqrt())
  rise > highest(moves) + margin or -fall < lowest(moves) - margin
}

// Returns the means of runs of `grain` values. Any that are left over are at the start.
fn points_of(values: [F64], grain: Size) -> List<F64> {
  values[values.size % grain..].chunks(grain).map(run => run.sum() / F64(grain))
}

fn flips_of(points: [F64], low: F64, high: F64) -> List<Size> {
  quarter = (high - low) / 4.0
  var flips = List<Size>(), was_high: Bool? = none
  for at, point in points {
    if low + quarter < point < high - quarter { continue }
    is_high = point >= high - quarter
    if was_high == not is_high { flips.push(at) }
    was_high = is_high
  }

  flips
}

// Returns the length of the swing that ends at this flip.
fn swing(flips: [Size], last: Size) -> F64 { F64(flips[last] - flips[last - 2]) }

fn is_near(length: F64, period: F64) -> Bool { (length - period).abs() <= max(period * 0.2, 1.0) }

// Returns whether the points repeat after `lag`, and by more than chance would explain.
fn repeats(points: [F64], lag: Size) -> Bool {
  pairs = points.size - lag
  mean = Line.through(points).mean
  variance = points.sum(point => (point - mean).powi(2)) / F64(points.size)
  var mismatch = 0.0
  for at in 0..pairs { mismatch += (points[at + lag] - points[at]).powi(2) }
  likeness = 1.0 - mismatch / F64(pairs) / (2.0 * variance)
  pairs >= 16 and likeness >= 0.8 and F64(pairs) * likeness >= 100.0 * (1.0 - likeness)
}

// Returns whether a point is about where the point one swing before it was.
fn Cycle.echoes(self, points: [F64], at: Size) -> Bool {
  (points[at] - points[at - whole(@period)]).abs() <= @height() / 4.0
}

// Returns the evenly spaced flips that the points end with, if there are enough for a cycle.
fn even_flips(points: [F64], least_height: F64) -> List<Size>? {
  (low, high) = (lowest(points), highest(points))
  if high - low <= least_height { return none }
  flips = flips_of(points, low, high)
  if flips.size < fewest_flips { return none }

  last = flips.size - 1
  var from = last - 2
  while from > 0 and is_near(swing(flips, from + 1), swing(flips, last)) { from -= 1 }
  if flips.size - from < fewest_flips { none } else { copy flips[from..] }
}

fn period_of(flips: [Size]) -> F64 {
  (last, swings) = (flips.size - 1, (flips.size - 1) / 2)
  F64(flips[last] - flips[last - 2 * swings]) / F64(swings)
}

// Returns the slope that the points seem to swing about, unless it's slight. The swings pull on a
// slope from their first third to their last, so that only serves to find their period.
fn tilt_of(points: [F64], least_height: F64) -> Course? {
  third = points.size / 3
  change = mean(points.last_items(third)) - mean(points[..third])
  if change.abs() < 2.0 * least_height { return none }
  rough = Course { slope: change / F64(points.size - third) }
  flips = try even_flips(rough.offsets(points), least_height)
  lag = whole(period_of(flips))
  Course { slope: mean(gains(points[flips[0]..], lag)) / F64(lag) }
}

// Looks for a cycle in the last `count` values that runs to their end, and returns it with its
// first position.
pub fn find(values: [F64], count: Size, by: Scale) -> (Cycle, Size)? {
  grain = count.ceil_div(most_points)
  points = points_of(values.last_items(count), grain)
  if find_sloping(values, points, grain, by) is some(found) { return found }
  (cycle, run) = try find_level(points, grain, by.speck)
  cycle.place(values, run, Course {})
}

fn find_sloping(values: [F64], points: [F64], grain: Size, by: Scale) -> (Cycle, Size)? {
  // On a steep slope, swings that are plain to see can be a small part of the graph's height.
  least_height = by.speck / 4.0
  tilt = try tilt_of(points, least_height)
  (level, run) = try find_level(tilt.offsets(points), grain, least_height)
  (cycle, start) = level.place(values, run, tilt)
  if cycle.slope() == 0.0 or by.is_rounding(points[0], points[0] + cycle.height()) { return none }
  if cycle.goes_back(points) { return (cycle, start) }
  is_stepping =
    values.size - start > fewest_slow_steps * cycle.whole_length() and cycle.pauses(points)
  if is_stepping { (Cycle { ..cycle, only_pauses: true }, start) } else { none }
}

// Looks for a cycle with a level band, and returns it with how many of the last points show it.
fn find_level(points: [F64], grain: Size, least_height: F64) -> (Cycle, Size)? {
  flips = try even_flips(points, least_height)
  period = period_of(flips)
  var longest_half: Size = 0
  for at in 1..flips.size { longest_half = max(longest_half, flips[at] - flips[at - 1]) }
  run = points[flips[0]..]
  if points.size - 1 - flips[flips.size - 1] > longest_half or not repeats(run, whole(period)) {
    return none
  }

  cycle = Cycle {
    grain,
    period,
    longest_half,
    low: lowest(run),
    high: highest(run),
    noise: noise_of(run, whole(period)),
    steepest: highest(mismatches(run, 1)),
  }

  (cycle, run.size)
}

// Returns how far each gain over `lag` is from the mean one.
fn mismatches(points: [F64], lag: Size) -> List<F64> {
  each_swing = gains(points, lag)
  usual = mean(each_swing)
  each_swing.map(gain => (gain - usual).abs())
}

// For normal noise, the usual difference between two points is 1.8 deviations.
fn noise_of(points: [F64], lag: Size) -> F64 {
  scale.usual_of(mismatches(points, lag), wild: 0) / 1.8
}

// Drift makes the flips come early or late, and with the wrong period the middle would seem to
// swing too. This finds the period at which the points repeat best, whatever their drift.
fn Cycle.tuned(self, points: [F64]) -> Cycle {
  reach = whole(@period / 10.0)
  lags = List.filled_by(2 * reach + 1, at => Size(whole(@period) - reach + at))
  lag = lags.min_by(each => mean(mismatches(points, each))) else panic("there's one at least")
  Cycle {
    ..self,
    period: @period.clamp(F64(lag) - 0.4, F64(lag) + 0.4),
    noise: noise_of(points, lag),
  }
}

// Returns a cycle that shows in the last `run` points, once `tilt` is taken from them, with its
// middle and its first position. It may have begun well before the values that were searched.
fn Cycle.place(self, values: [F64], run: Size, tilt: Course) -> (Cycle, Size) {
  points = tilt.offsets(points_of(values.last_items(4 * run * @grain), @grain))
  tuned = @tuned(points.last_items(run))
  var from = points.size - run
  while from > 0 and tuned.echoes(points, from - 1 + whole(tuned.period)) { from -= 1 }
  start = values.size - (points.size - from) * @grain

  middle = tuned.middles(values[start..]).course()
  cycle = if middle.slope == 0.0 { self } else { tuned }
  band = points_of(middle.offsets(values[start..]), @grain).last_items(run)
  (Cycle { ..cycle, middle, low: lowest(band), high: highest(band) }, start)
}

// A climb that only pauses, as stairs do, repeats about its slope but isn't a swing. Nor is one
// that has gone back just once.
fn Cycle.goes_back(self, points: [F64]) -> Bool {
  if (@slope() * @length()).abs() < @height() / 2.0 { return true }
  latest = points.last_items(3 * whole(@period))
  latest.chunks(latest.size.ceil_div(2)).all(half => {
    scale.setback(half, is_up: @slope() > 0.0) > 5.0 * @noise + @height() / 10.0
  })
}

// Returns whether the points have all but stood still for a quarter of the last swing. With much
// noise, that's no more than a climb.
fn Cycle.pauses(self, points: [F64]) -> Bool {
  if @height() < 14.0 * @noise { return false }
  quarter = whole(@period).ceil_div(4)
  usual = @slope() * F64(quarter * @grain)
  gains(points.last_items(whole(@period) + quarter), quarter).any(gain => gain / usual < 0.25)
}

// The least change in the middle that counts. A sharp edge that falls between two points moves the
// mean of a swing by up to its share of it.
fn Cycle.least_drift(self) -> F64 {
  max(@height() / 16.0, max(2.0 * @noise, 1.25 * @steepest / @period))
}

fn Cycle.middles(self, values: [F64]) -> Middles {
  Middles.of(values, @whole_length(), @least_drift())
}

// Returns whether the middle of the last swing is where it was expected.
pub fn Cycle.is_on_course(self, values: [F64]) -> Bool {
  latest = values.last_items(@whole_length())
  mean(@middle.from(values.size - latest.size).offsets(latest)).abs() < @least_drift() / 2.0
}

// Returns where the middle began to climb or fall, stopped or changed its rate, and the cycle from
// there on.
pub fn Cycle.find_turn(self, values: [F64]) -> (Size, Cycle)? {
  if not @swings_on(values) { return none }
  for run in [values.last_items(recent_swings * @whole_length()), values] {
    if @middles(run).find_turn(@slope()) is some((turn, course)) {
      only_pauses = @only_pauses and course.slope * @slope() > 0.0
      return (
        values.size - run.size + turn,
        Cycle { ..self, middle: course.from(turn), only_pauses },
      )
    }

    if run.size == values.size { break }
  }

  none
}

// Returns whether another cycle climbs or falls on from this one. Their courses then cross within
// about a swing of the start, which they don't if the middle has shifted.
pub fn Cycle.leads_to(self, next: Cycle) -> Bool {
  gap = (next.middle.origin - @middle.origin).abs()
  @slope() * next.slope() > 0.0
    and gap <= (next.slope() - @slope()).abs() * @length() + @height() / 8.0
}

// Fits the middle to all the swings so far, in which a slow drift shows at last.
pub fn Cycle.refitted(self, values: [F64]) -> Cycle {
  middle = @middles(values).course()
  if middle.slope != 0.0 and middle.slope * @slope() >= 0.0 {
    Cycle { ..self, middle }
  } else {
    self
  }
}

// Returns whether the latest values still go up and down about as far as the cycle's did, wherever
// their middle has gone.
fn Cycle.swings_on(self, values: [F64]) -> Bool {
  lag = whole(@period)
  points = points_of(values.last_items(2 * @whole_length()), @grain)
  if points.size <= lag { return false }
  latest = points.last_items(lag + lag / 4 + 1)
  least = max(@height() / 3.0, min(6.0 * @noise, @height() / 2.0))
  [@slope() * F64(@grain), mean(gains(latest, lag)) / F64(lag)].any(slope => {
    offsets = Course { slope }.offsets(latest)
    [true, false].all(is_up => least <= scale.setback(offsets, is_up) <= 2.0 * @height())
  })
}

// Returns where the cycle stopped, if it has, or left its band.
pub fn Cycle.find_end(self, values: [F64]) -> Size? {
  latest = values.last_items(8 * @whole_length())
  points = points_of(@middle.from(values.size - latest.size).offsets(latest), @grain)
  longest_wait = F64(@longest_half) + 0.4 * @period + 1.0
  var flips = flips_of(points, @low, @high)

  // A band that drifts past values which have stopped makes one more flip.
  if flips is [.., before, last] and F64(last - before) > longest_wait and not @swings_on(values) {
    _ = flips.pop()
  }

  last_flip = flips.last() else 0

  var end = last_flip
  if @has_changed_pace(flips) {
    end = flips[flips.size - 8]
  } else {
    has_stalled = F64(points.size - 1 - last_flip) > longest_wait
    if not has_stalled and not @is_far_from(points[points.size - 1]) { return none }

    // The flip itself may be a sharp edge that came a point early.
    end = min(last_flip + 1, points.size - 1)
    while end < points.size - 1 and end >= whole(@period) and @echoes(points, end) { end += 1 }

    // If only its middle has moved, wait until there are enough swings to say where that's going.
    if F64(points.size - end) < 4.5 * @period and @swings_on(values) { return none }
  }

  max(values.size - (points.size - end) * @grain, 1)
}

// One stray reading can upset four swings in a row, and the first few at a new pace still have
// flips of the old. So this asks for six, which is enough to find the next cycle in.
fn Cycle.has_changed_pace(self, flips: [Size]) -> Bool {
  flips.size >= 8
    and every at in flips.size - 6..flips.size { not is_near(swing(flips, at), @period) }
}
