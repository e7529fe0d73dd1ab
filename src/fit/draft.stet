// The fit as it now stands: the values, the pieces that they're divided into, and what's known of
// their noise. The other modules in this folder each revise it by a rule of their own.
import ../creep { Creep }
import ../flicker { Flicker }
import ../line { Line }
import ../scale { Scale }
import ../sieve { Sieve, widest_spike }
import ../steady
import ./piece { Piece, Shape, Step }

// Nothing is said about fewer values than this, and no run of fewer is called level.
internal const fewest_values = 8

// A graph is too coarse for some values if a change has to be this many times their noise to show.
// With much less, a random walk would keep being looked at more closely.
const dwarfing = 45.0

// A piece that isn't plainly anything is left unclear until it has this many values.
internal const patience = 5 * fewest_values

// `values` leaves out the spikes, and `readings.kept` says which reading each of the others is.
// `reading_count` includes the latest readings, which may be held back in case they're only noise.
pub type Draft {
  pub readonly values: List<F64> = [],
  pub readonly readings: Sieve = Sieve.new(),
  pub readonly reading_count: Size = 0,
  pub readonly resolution: F64 = 0.0,  // the worth of the last digit
  pub pieces: List<Piece> = [Piece { first: 0 }],
  internal last_cycle: Size? = none,    // a position in `pieces`
  internal last_pattern: Size? = none,  // the same, for a cycle or stairs
  internal flicker: Flicker = Flicker.new(),
  internal creeps: [Creep; 2] = [Creep.new(is_up: true), Creep.new(is_up: false)],
  internal last_scale: Scale? = none,
  internal graph_from: Size = 0,        // the values before this have no say in the scale
  internal next_full_review: Size = 0,  // of the last piece, as a count of values
}

pub fn Draft.new() -> Draft { Draft {} }

// Counts a reading that has arrived, whether or not it's kept yet.
internal fn Draft.count_reading(edit self, resolution: F64) {
  (@reading_count, @resolution) = (@reading_count + 1, resolution)
}

pub fn Draft.end_of(self, piece: Size) -> Size { @pieces.get(piece + 1)?.first else @values.size }

pub fn Draft.values_of(self, piece: Size) -> [F64] { @values[@pieces[piece].first..@end_of(piece)] }

internal fn Draft.last(self) -> Size { @pieces.size - 1 }

// Returns whether the readings from `first` to `last` are all one number, but for spikes.
pub fn Draft.is_still(self, first: Size, last: Size) -> Bool {
  is_flat(@values[@values_before(first)..@values_before(last + 1)])
}

// Returns a piece as it should be told. A later one may have taken the values that gave it its
// shape, and left it flat, or too short for a swing.
pub fn Draft.piece_to_tell(self, index: Size) -> Piece {
  (piece, values) = (@pieces[index], @values_of(index))
  if piece.shape is :unclear | :level { return piece }
  if is_flat(values) {
    shape: Shape = if values.size < fewest_values / 2 { :unclear } else { :level }
    return Piece { ..piece, shape, mean: values[0], change: 0.0 }
  }

  is_too_short = piece.shape is :cycle(swing) and F64(values.size) < swing.length() / 2.0
  if is_too_short { Piece { ..piece, shape: :unclear } } else { piece }
}

// Returns whether a piece's trend may take in the values from `from` on, which come before it. A
// level one has to stay steady with them, and they mustn't go against a slope.
pub fn Draft.may_reach_back(self, index: Size, from: Size) -> Bool {
  piece = @piece_to_tell(index)
  if piece.shape is :rise | :fall {
    return scale.setback(@values[from..piece.first], piece.shape is :rise) <= piece.by.visible
  }

  if piece.shape is not :level { return true }
  if piece.origin is :standstill(_) | :flicker { return false }
  start = max(from, piece.first - scale.window)
  end = min(@end_of(index), piece.first + scale.window)
  calm = @values_of(index).first_items(steady.latest_count)
  nearest = @values[start..piece.first].last_items(fewest_values)
  steady.holds(@values[start..end], piece.by) and steady.strays(calm, nearest, piece.by).is_empty()
}

internal fn is_flat(values: [F64]) -> Bool { values.all(value => value == values[0]) }

internal fn Draft.values_before(self, reading: Int) -> Size {
  @readings.kept.partition_point(at => at < reading)
}

// Returns the step for a piece that's to begin at this value, in place of any that does now.
internal fn Draft.step_at(self, first: Size) -> Step? {
  later = @pieces[@pieces.partition_point(each => each.first < first)..]
  if later.first() is some(piece) and piece.first == first and piece.begins_with_step() {
    :seen
  } else {
    none
  }
}

internal fn Draft.drop_pieces_from(edit self, first: Size) {
  while @pieces.last() is some(last) and last.first >= first { _ = @pieces.pop() }
}

// A value that moves again is likely to be as noisy as it was. So a flatline counts as one value
// until there are enough after it to know.
internal fn Draft.graph_scale(self) -> Scale {
  from = min(@graph_from, @values.size - fewest_values)
  for index in reverse 0..@pieces.size {
    (piece, end) = (@pieces[index], @end_of(index))
    if @values.size - end >= scale.short_window or piece.first < from + fewest_values { break }
    if piece.is_stuck() {
      return Scale.of(
        @values[from..piece.first + 1].last_items(scale.window) + @values[end..],
        @resolution,
      )
    }
  }

  Scale.of(@values[from..], @resolution)
}

// Returns the scale to judge the latest values by. If they're moving, and a far larger change
// before them is all that hides it, that change is left off the graph from now on.
internal fn Draft.rescale(edit self) -> Scale {
  by = @graph_scale()
  (piece, values) = (@pieces[@last()], @values_of(@last()))
  may_be_hidden = not piece.shape.is_pattern() and values.size >= fewest_values and @is_faint(by)
  if not may_be_hidden or steady.find_end(values, by) is none { return by }

  // A few small counts often come in clumps by chance.
  if values.size < 2 * fewest_values and scale.range(values) <= 3.0 * @resolution { return by }
  own = Scale.of(values, @resolution)
  if by.visible <= dwarfing * own.noise { return by }
  @graph_from = piece.first
  own
}

internal fn Draft.keep(edit self, value: F64) {
  @values.push(value)
  @readings.keep_next()
}

internal fn Draft.keep_all(edit self, values: [F64]) {
  for value in values { @keep(value) }
}

// Forgets the values and the spikes from this reading on, so that they can be kept another way.
internal fn Draft.rewind(edit self, reading: Size) {
  @readings.rewind(reading)
  @values.truncate(@readings.kept.size)
}

internal fn Draft.is_flick(self, value: F64) -> Bool {
  @values.last() is some(before) and @flicker.has([before, value])
}

// Returns whether the last step is so recent that the values may yet come back.
pub fn Draft.may_be_in_spike(self) -> Bool {
  @pieces[@last()].begins_with_step() and @values_of(@last()).size <= widest_spike
}

// Returns whether the last piece has just become too long to be a spike.
internal fn Draft.has_just_outlasted_spike(self) -> Bool {
  @values_of(@last()).size == widest_spike + 1
}

// Returns the position and the height of the peak, if the values from `first` on are a spike.
internal fn Draft.peak_from(self, first: Size) -> (Size, F64) {
  base = @values[first - 1]
  peak =
    first + (@values[first..].find_max_by(each => (each - base).abs()) else panic("it's empty"))
  (peak, @values[peak] - base)
}

internal fn Draft.set_spike_aside(edit self, first: Size) {
  (peak, height) = @peak_from(first)
  @readings.set_aside(first, peak, height)
  @values.truncate(first)
}

// Returns the piece that has the value at this position, and those after it.
internal fn Draft.pieces_from(self, at: Size) -> [Piece] {
  @pieces[@pieces.partition_point(each => each.first <= at) - 1..]
}

internal fn Draft.push_pattern(edit self, piece: Piece) {
  @pieces.push(piece)
  @last_pattern = @last()

  // What it leaves of a slope may not go that way.
  if @last() > 0 and @pieces[@last() - 1].shape is :rise | :fall {
    @reshape(@last() - 1, @pieces[@last() - 1].by, is_over: true)
  }
}

// Returns where the values after a piece begin, if there is one.
internal fn Draft.after(self, piece: Size?) -> Size {
  if piece is some(index) { @end_of(index) } else { 0 }
}

// Returns whether the last piece fits on the graph, and has no slope that would show there.
internal fn Draft.is_faint(self, by: Scale) -> Bool {
  @values_of(@last()).size <= scale.window and @pieces[@last()].change.abs() < by.visible
}

internal fn slope_shape(line: Line, by: Scale, strictness: F64) -> Shape? {
  is_clear = line.change().abs() >= strictness * by.visible
    and line.explained() > strictness * by.evidence_needed(line.error(), line.count)
  if not is_clear { none } else if line.slope() > 0.0 { :rise } else { :fall }
}

// `is_over` says that the piece will get no more values.
internal fn Draft.reshape(edit self, piece: Size, by: Scale, is_over: Bool = false) {
  line = Line.through(@values_of(piece))
  shape = @shape_of(piece, line, by, is_over)
  @pieces[piece] = Piece { ..@pieces[piece], shape, mean: line.mean, change: line.change(), by }
}

fn Draft.shape_of(self, piece: Size, line: Line, by: Scale, is_over: Bool) -> Shape {
  was = @pieces[piece].shape
  is_still_sloping = line.change().abs() >= 0.3 * by.visible
    and was == (if line.slope() > 0.0 { Shape.rise } else { Shape.fall })
  if is_still_sloping or @pieces[piece].origin is :speedup { return was }

  // A short slope has to be plain to see.
  strictness = if line.count < 5.0 and not is_over { 2.0 } else { 1.0 }
  if line.count >= 3.0 and slope_shape(line, by, strictness) is some(shape) { return shape }
  if line.count < F64(if was is :level { fewest_values / 2 } else { fewest_values }) {
    return :unclear
  }

  if not @is_steady(piece, by) { return @unsteady_shape(piece, line, by) }
  if was is :level | :aimless or is_over or @has_settled(line, by) { :level } else { :unclear }
}

fn Draft.is_steady(self, index: Size, by: Scale) -> Bool {
  (piece, values) = (@pieces[index], @values_of(index))
  if piece.shape is :level { return steady.holds(values, by) }

  // Otherwise a slow drift could be told as one steady stretch after another.
  if index > 0 and @pieces[index - 1].shape is :level and not piece.begins_with_step() {
    return values.size >= patience and steady.is_plain_noise(values)
  }

  // A swing or two can pass for noise, so a few values have to be close together as well.
  is_enough = values.size >= 2 * fewest_values or index == 0 or scale.range(values) <= by.speck
  steady.is_narrow(values, by) or (is_enough and steady.is_plain_noise(values))
}

// Shapes a piece that isn't steady, but has no slope that's large enough to see.
fn Draft.unsteady_shape(self, piece: Size, line: Line, by: Scale) -> Shape {
  (was, values) = (@pieces[piece].shape, @values_of(piece))

  // The end of a swing is told along with what follows it, so that can't be left unclear for long,
  // however many of its readings were spikes.
  before = @pieces[..piece].last_where(each => each.shape is not :unclear)?.shape
  (waited, usual_wait) = if before is some(:cycle(_)) {
    (
      @readings.kept[@end_of(piece) - 1] - @readings.kept[@pieces[piece].first] + 1,
      2 * fewest_values,
    )
  } else {
    (values.size, patience)
  }

  if was is :unclear | :level and waited < usual_wait { return :unclear }
  if line.explained() > line.error() {
    return if line.slope() > 0.0 { :rise } else { :fall }
  }

  if was is :aimless { return :aimless }
  if @creeps.any(each => each.may_be_moving(by)) { return :unclear }

  // Noise that only missed being plain by chance will soon be found steady.
  wait = if steady.holds(values, by) { 2 * usual_wait } else { usual_wait }
  if waited >= wait { :aimless } else { :unclear }
}

// Returns whether the last piece, which has no clear slope yet, is really level. It may just be too
// early to tell.
fn Draft.has_settled(self, line: Line, by: Scale) -> Bool {
  if line.count >= F64(5 * fewest_values) and slope_shape(line, by, 0.4) is none { return true }
  if line.count >= F64(scale.window) { return true }
  if slope_shape(line, by, 0.15) is not none { return false }
  if @last() == 0 { return line.count >= F64(2 * fewest_values) }
  if @pieces[@last() - 1].shape is not (:rise | :fall) { return true }

  // After a slope, it has to be plainly flatter than that was.
  before = Line.through(@values_of(@last() - 1).last_items(scale.window))
  doubt = by.noise / line.sum_xx().sqrt()
  line.slope().abs() + 2.0 * doubt <= before.slope().abs() / 2.0
}
