// Finds where a cycle stops, or gives way to another.
//
// A swing that has left its band may be going on about another middle. It's given a few swings to
// show where that's heading, but only while it keeps its beat and its shape.
part of cycle

// It takes this many swings to tell where a middle is heading, unless it has only shifted.
const longest_doubt = 4.5

// A cycle that gave way still goes up and down, but not as it did. One that's in doubt may only be
// drifting.
pub type Fate = stopped | gave_way | in_doubt

pub data End { at: Size, fate: Fate }

// Returns where the cycle left its band or its pace, if it has.
pub fn Cycle.find_end(self, values: [F64]) -> End? {
  latest = values.last_items(8 * @whole_length())
  points = points_of(@middle.from(values.size - latest.size).offsets(latest), @grain)
  end = try @find_end_in(points, values)
  End { ..end, at: max(values.size - (points.size - end.at) * @grain, 1) }
}

// The same, among the points that the latest values make once the middle is taken from them.
fn Cycle.find_end_in(self, points: [F64], values: [F64]) -> End? {
  longest_wait = F64(@longest_half) + 0.4 * @period + 1.0
  var flips = flips_of(points, @low, @high)

  // A band that drifts past values which have stopped makes one more flip, and so may a stray.
  if flips is [.., earlier, before, last] {
    is_late = F64(last - before) > longest_wait and not @swings_on(values)
    if is_late or (is_stray(points, last) and not is_stray(points, earlier)) { _ = flips.pop() }
  }

  if @has_changed_pace(flips) { return End { at: flips[flips.size - 8], fate: :gave_way } }
  last_flip = flips.last() else 0
  has_stalled = F64(points.size - 1 - last_flip) > longest_wait
  if not has_stalled and not points[last_flip..].any(point => @is_far_from(point)) { return none }

  // The flip itself may be a sharp edge that came a point early, unless it overshot the band.
  has_overshot = not (@low - @height() / 4.0 <= points[last_flip] <= @high + @height() / 4.0)
  var end = if has_overshot { last_flip } else { min(last_flip + 1, points.size - 1) }
  while end < points.size - 1 and end >= whole(@period) and @echoes(points, end) { end += 1 }

  if not @swings_on(values) or @has_missed_beat(points, end) {
    return End { at: end, fate: :stopped }
  }

  swings_since = F64(points.size - end) / @period
  is_plain = swings_since >= longest_doubt
    or (swings_since >= 2.0 and @shifted(values) is not none)
    or @has_bolted(points)
    or @has_hurried(points[end..])
    or @has_changed_shape(points, end)
  End { at: end, fate: if is_plain { :gave_way } else { :in_doubt } }
}

// One stray reading can upset four swings in a row, and the first few at a new pace still have
// flips of the old. So this asks for six, which is enough to find the next cycle in.
fn Cycle.has_changed_pace(self, flips: [Size]) -> Bool {
  flips.size >= 8
    and every at in flips.size - 6..flips.size { not is_near(swing(flips, at), @period) }
}

// Returns whether the latest values still go up and down about as far as the cycle's did, wherever
// their middle has gone.
fn Cycle.swings_on(self, values: [F64]) -> Bool {
  lag = whole(@period)
  points = points_of(values.last_items(2 * @whole_length()), @grain)
  if points.size <= lag { return false }
  latest = points.last_items(lag + lag / 4 + 1)
  least = max(@height() / 3.0, min(6.0 * @noise, @height() / 2.0))
  [@slope() * F64(@grain), mean(gains(latest, lag)) / F64(lag)].any(slope => {
    offsets = Course { slope }.offsets(latest)
    [true, false].all(is_up => least <= setback(offsets, is_up) <= 2.0 * @height())
  })
}

// Returns the median of each run of five points, in which one or two strays have no say.
fn smoothed(points: [F64]) -> List<F64> {
  List.filled_by(max(points.size - 4, 0), at => points[at..at + 5].sorted_by(point => point)[2])
}

// Returns whether the points leap at this position, and are most of the way back two later.
fn is_stray(points: [F64], at: Size) -> Bool {
  points.get(at + 2) is some(later)
    and (later - points[at - 1]).abs() < (points[at] - points[at - 1]).abs() / 3.0
}

// Returns whether the points from `from` on haven't gone down at all where two earlier swings
// plainly did, or the same of going up.
fn Cycle.has_missed_beat(self, points: [F64], from: Size) -> Bool {
  (lag, slack) = (whole(@period), whole(@period / 20.0) + 1)
  count = min(points.size - from, 2 * lag)
  nearest = from - count.ceil_div(lag) * lag
  if nearest < lag or count <= 2 * slack { return false }
  since = smoothed(points[from..from + count])
  with_drift = Course { slope: -@slope() * F64(@grain) }.offsets(since)
  [true, false].any(is_up => {
    max(setback(since, is_up), setback(with_drift, is_up)) < @height() / 12.0
      and [nearest, nearest - lag].all(start => {
        setback(smoothed(points[start + slack..start + count - slack]), is_up) > @height() / 3.0
      })
  })
}

// Returns whether the last three points have gone far from the band, at more than twice the speed
// of any part of the last two swings.
fn Cycle.has_bolted(self, points: [F64]) -> Bool {
  if points.size <= whole(@period) + 6 or not @is_far_from(points[points.size - 1]) { return false }
  (before, latest) = (points[..points.size - 3], points.last_items(3))
  usual = gains(before.last_items(2 * whole(@period)), 3)
  move = latest[2] - before[before.size - 1]
  if move.abs() < @height() * 2.0 / 3.0 { return false }
  if move > 0.0 {
    lowest(latest) > @high and move > 2.0 * highest(usual)
  } else {
    highest(latest) < @low and move < 2.0 * lowest(usual)
  }
}

// Returns whether the last of these points have swung twice in the time that one swing took.
fn Cycle.has_hurried(self, points: [F64]) -> Bool {
  latest = points.last_items(whole(@period))
  (low, high) = (lowest(latest), highest(latest))
  high - low > @height() / 2.0 and flips_of(latest, low, high).size >= 4
}

// Returns how far the points go both up and down, but for strays.
fn sway(points: [F64]) -> F64 {
  calm = smoothed(points)
  min(setback(calm, is_up: true), setback(calm, is_up: false))
}

// Returns whether the points since `end` go up and down in a way that the swing before doesn't
// account for, at any height. If only the middle had moved, what's left would go just one way.
fn Cycle.has_changed_shape(self, points: [F64], end: Size) -> Bool {
  (lag, slack) = (whole(@period), whole(@period / 20.0))
  from = if points.size - end >= 2 * lag { points.size - lag } else { end - 1 }
  if from < lag + slack { return false }
  since = points[from..].first_items(lag + 1)
  sway(since) > @height() / 4.0 and every start in from - lag - slack..=from - lag + slack {
    [0.4, 0.7, 1.0, 1.4, 2.0].all(factor => {
      left = List.filled_by(since.size, at => since[at] - factor * points[start + at])
      sway(left) > @height() / 4.0 + 3.0 * @noise
    })
  }
}

// Returns the same cycle about another middle, if that's where the last two swings have been.
pub fn Cycle.shifted(self, values: [F64]) -> Cycle? {
  length = @whole_length()
  if values.size < 4 * length { return none }
  offsets = @middle.from(values.size - 2 * length).offsets(values.last_items(2 * length))
  middles = List.filled_by(9, at => mean(offsets[at * length / 8..][..length]))
  shift = mean(middles)
  has_settled = shift.abs() >= @height() / 4.0 and scale.range(middles) <= shift.abs() / 8.0
  is_as_high = (scale.range(points_of(offsets, @grain)) - @height()).abs() <= @height() / 4.0
  if not has_settled or not is_as_high { return none }
  Cycle { ..self, middle: Course { ..@middle, origin: @middle.origin + shift } }
}
