// Follows regular swings, and finds where they turn or stop.
//
// The values *flip* each time that they cross from the bottom quarter of their band to the top
// quarter, or back. A cycle is a run of evenly spaced flips, in which each swing looks like the
// last. The band moves with the swing's middle, if that climbs or falls.
part cycle_end, cycle_search

import ./drift { Course, Middles }
import ./line { Line }
import ./repeat
import ./scale { Scale, highest, lowest, setback }

// A turn in the middle is looked for in this many of the latest swings, and then in all of them.
const recent_swings = 16

// A swing that was found among points is checked for up to this many shorter ones inside it.
const most_hidden = 16

// `grain` is how many values make a point, and `period` and `longest_half` are in points. `low` and
// `high` are offsets from `middle`, whose positions count values from the start of the cycle. So
// the values that a method is given have to begin there. `noise` is a point's deviation, and
// `steepest` is the largest move from one point to the next. One that `only_pauses` never
// goes back, and is told as steps.
pub type Cycle {
  grain: Size,
  period: F64,
  longest_half: Size,
  low: F64,
  high: F64,
  noise: F64,
  steepest: F64,
  middle: Course = Course {},
  pub readonly only_pauses: Bool = false,
}

// How far the middle moves from one value to the next.
pub fn Cycle.slope(self) -> F64 { @middle.slope }

pub fn Cycle.height(self) -> F64 { @high - @low }

// The length of one swing, in values.
pub fn Cycle.length(self) -> F64 { @period * F64(@grain) }

// The same, to the nearest whole value.
pub fn Cycle.whole_length(self) -> Size { whole(@length()) }

fn whole(number: F64) -> Size {
  Size(number.round().to_int() else panic("a period is finite"))
}

// Returns the same cycle, if it began this many values later.
pub fn Cycle.from(self, position: Int) -> Cycle { Cycle { ..self, middle: @middle.from(position) } }

fn Cycle.is_far_from(self, offset: F64) -> Bool {
  (offset - (@low + @high) / 2.0).abs() > @height()
}

pub fn Cycle.is_far_from_any(self, values: [F64]) -> Bool {
  @middle.offsets(values).any(offset => @is_far_from(offset))
}

fn mean(values: [F64]) -> F64 { values.sum() / F64(values.size) }

// Returns how far each value is above the one that's `lag` before it.
fn gains(values: [F64], lag: Size) -> List<F64> {
  List.filled_by(values.size - lag, at => values[at + lag] - values[at])
}

// Returns whether a jump to `value` lands far from the band, and wasn't made a swing ago too.
pub fn Cycle.is_left_by(self, values: [F64], value: F64) -> Bool {
  if not @is_far_from(value - @middle.at(values.size)) { return false }
  move = value - values[values.size - 1]
  slack = @whole_length() / 5 + 1
  swing_ago = values.last_items(@whole_length() + slack + 1).first_items(2 * slack + 2)
  not gains(swing_ago, 1).any(earlier => (move - earlier).abs() <= @height() / 4.0)
}

// The farthest that noise could take one value from the next.
fn Cycle.wildest_noise(self) -> F64 { 7.0 * @noise * F64(@grain).sqrt() }

// Returns whether a jump to `value` goes far beyond any move of the last two swings. The way back
// from a stray value or two doesn't, and nor does a swing that stops at its middle.
pub fn Cycle.is_jolted_by(self, values: [F64], value: F64) -> Bool {
  lately = values.last_items(3)
  (rise, fall) = (value - highest(lately), lowest(lately) - value)

  // It takes more in a level swing, whose sharp edge may only have grown.
  (least, growth) = if @slope() == 0.0 { (@height(), 2.0) } else { (@height() * 2.0 / 3.0, 1.0) }
  if max(rise, fall) <= least { return false }
  moves = gains(values.last_items(2 * @whole_length()), 1)
  margin = max(@height() / 3.0, @wildest_noise())
  rise > growth * highest(moves) + margin or -fall < growth * lowest(moves) - margin
}

// Returns how far all of `inner` are beyond the values on both sides of them.
fn prominence(before: F64, inner: [F64], after: F64) -> F64 {
  max(lowest(inner) - max(before, after), min(before, after) - highest(inner))
}

// Returns the greatest prominence of any one, two or three values.
fn sharpest_peak(values: [F64]) -> F64 {
  var sharpest = 0.0
  for width in 1..=3 {
    for at in 1..values.size - width {
      sharpest =
        max(sharpest, prominence(values[at - 1], values[at..at + width], values[at + width]))
    }
  }

  sharpest
}

// Returns whether the `width` values before `value` were a lone spike, which may be inside the
// band. The swing's own peaks may be as narrow, so it has to stand out far more than they do.
pub fn Cycle.has_spiked(self, values: [F64], width: Size, value: F64) -> Bool {
  if values.size <= width + 1 { return false }
  (before, spike) = (values[..values.size - width], values.last_items(width))
  base = before[before.size - 1]
  size = prominence(base, spike, value)
  if size <= max(@height() / 3.0, @wildest_noise()) { return false }
  is_alone = (value - base).abs() <= size / 3.0 and scale.range(before.last_items(4)) < size / 1.5
  if not is_alone { return false }

  // The swings overlap a little, so that no peak falls between them.
  length = @whole_length()
  [length, 2 * length].any(back => {
    sharpest_peak(before.last_items(back + 5).first_items(length + 5)) < size / 2.0
  })
}

// Returns the means of runs of `grain` values. Any that are left over are at the start.
fn points_of(values: [F64], grain: Size) -> List<F64> {
  values[values.size % grain..].chunks(grain).map(run => run.sum() / F64(grain))
}

fn flips_of(points: [F64], low: F64, high: F64) -> List<Size> {
  quarter = (high - low) / 4.0
  var flips = List<Size>(), was_high: Bool? = none
  for at, point in points {
    if low + quarter < point < high - quarter { continue }
    is_high = point >= high - quarter
    if was_high == not is_high { flips.push(at) }
    was_high = is_high
  }

  flips
}

// Returns the length of the swing that ends at this flip.
fn swing(flips: [Size], last: Size) -> F64 { F64(flips[last] - flips[last - 2]) }

fn is_near(length: F64, period: F64) -> Bool { (length - period).abs() <= max(period * 0.2, 1.0) }

// Returns how many values most of its swings took. Its own length is only that of the first few.
pub fn Cycle.usual_length(self, values: [F64]) -> F64 {
  if values.size < 2 * @whole_length() { return @length() }
  if @hidden_length(values.last_items(4 * @whole_length())) is some(length) { return length }
  flips = flips_of(points_of(@middle.offsets(values), @grain), @low, @high)
  swings = repeat.between(flips, apart: 2).filter(each => each.is_about(@period))
  if swings.is_empty() { return @length() }

  // The flips of a jagged swing depend on where its points begin, so they may be wrong.
  length = repeat.usual_readings(swings) * F64(@grain)
  if misfit(values, length) <= misfit(values, @length()) { length } else { @length() }
}

// Points may repeat only once in several of their values' repeats. If they do, this returns how
// many values one of those takes.
fn Cycle.hidden_length(self, values: [F64]) -> F64? {
  most = min(2.0 * misfit(values, @length()) + @height() / 100.0, misfit(values, 1.0) / 4.0)
  for share in reverse 2..=min(@whole_length() / 2, most_hidden) {
    if misfit(values, @length() / F64(share)) < most { return (@length() / F64(share)).round() }
  }

  none
}

// Returns how far the values are from repeating at this length, whatever their drift.
fn misfit(values: [F64], length: F64) -> F64 { mean(mismatches(values, whole(length))) }

// Returns whether a point is about where the point one swing before it was.
fn Cycle.echoes(self, points: [F64], at: Size) -> Bool {
  (points[at] - points[at - whole(@period)]).abs() <= @height() / 4.0
}

// The least change in the middle that counts. A sharp edge that falls between two points moves the
// mean of a swing by up to its share of it.
fn Cycle.least_drift(self) -> F64 {
  max(@height() / 16.0, max(2.0 * @noise, 1.25 * @steepest / @period))
}

fn Cycle.middles(self, values: [F64]) -> Middles {
  Middles.of(values, @whole_length(), @least_drift())
}

// Returns whether the middle of the last swing is where it was expected.
pub fn Cycle.is_on_course(self, values: [F64]) -> Bool {
  latest = values.last_items(@whole_length())
  mean(@middle.from(values.size - latest.size).offsets(latest)).abs() < @least_drift() / 2.0
}

// Returns where the middle began to climb or fall, stopped or changed its rate, and the cycle from
// there on.
pub fn Cycle.find_turn(self, values: [F64]) -> (Size, Cycle)? {
  if not @swings_on(values) { return none }
  for run in [values.last_items(recent_swings * @whole_length()), values] {
    if @middles(run).find_turn(@slope()) is some((turn, course)) {
      only_pauses = @only_pauses and course.slope * @slope() > 0.0
      return (
        values.size - run.size + turn,
        Cycle { ..self, middle: course.from(turn), only_pauses },
      )
    }

    if run.size == values.size { break }
  }

  none
}

// Returns whether another cycle climbs or falls on from this one. Their courses then cross within
// about a swing of the start, which they don't if the middle has shifted.
pub fn Cycle.leads_to(self, next: Cycle) -> Bool {
  gap = (next.middle.origin - @middle.origin).abs()
  @slope() * next.slope() > 0.0
    and gap <= (next.slope() - @slope()).abs() * @length() + @height() / 8.0
}

// Fits the middle to all the swings so far, in which a slow drift shows at last.
pub fn Cycle.refitted(self, values: [F64]) -> Cycle {
  middle = @middles(values).course()
  if middle.slope != 0.0 and middle.slope * @slope() >= 0.0 {
    Cycle { ..self, middle }
  } else {
    self
  }
}
