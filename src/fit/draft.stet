// The fit as it now stands: the values, the pieces that they're divided into, and what's known of
// their noise. The other modules in this folder each revise it by a rule of their own.
part draft_scale, draft_shapes

import ../creep { Creep }
import ../flicker { Flicker }
import ../line { Line }
import ../scale { Scale }
import ../sieve { Sieve, widest_spike }
import ../steady
import ./piece { Piece, Shape, Step }

// Nothing is said about fewer values than this, and no run of fewer is called level.
internal const fewest_values = 8

// `values` leaves out the spikes, and `readings.kept` says which reading each of the others is.
// `reading_count` includes the latest readings, which may be held back in case they're only noise.
pub type Draft {
  pub readonly values: List<F64> = [],
  pub readonly readings: Sieve = Sieve.new(),
  pub readonly reading_count: Size = 0,
  pub readonly resolution: F64 = 0.0,  // the worth of the last digit
  pub pieces: List<Piece> = [Piece { first: 0 }],
  internal last_cycle: Size? = none,    // a position in `pieces`
  internal last_pattern: Size? = none,  // the same, for a cycle or stairs
  internal flicker: Flicker = Flicker.new(),
  internal creeps: [Creep; 2] = [Creep.new(is_up: true), Creep.new(is_up: false)],
  internal last_scale: Scale? = none,
  internal graph_from: Size = 0,        // the values before this have no say in the scale
  internal next_full_review: Size = 0,  // of the last piece, as a count of values
}

pub fn Draft.new() -> Draft { Draft {} }

// Counts a reading that has arrived, whether or not it's kept yet.
internal fn Draft.count_reading(edit self, resolution: F64) {
  (@reading_count, @resolution) = (@reading_count + 1, resolution)
}

internal fn Draft.keep(edit self, value: F64) {
  @values.push(value)
  @readings.keep_next()
}

internal fn Draft.keep_all(edit self, values: [F64]) {
  for value in values { @keep(value) }
}

// Forgets the values and the spikes from this reading on, so that they can be kept another way.
internal fn Draft.rewind(edit self, reading: Size) {
  @readings.rewind(reading)
  @values.truncate(@readings.kept.size)
}

// Returns the position and the height of the peak, if the values from `first` on are a spike.
internal fn Draft.peak_from(self, first: Size) -> (Size, F64) {
  base = @values[first - 1]
  peak =
    first + (@values[first..].find_max_by(each => (each - base).abs()) else panic("it's empty"))
  (peak, @values[peak] - base)
}

internal fn Draft.set_spike_aside(edit self, first: Size) {
  (peak, height) = @peak_from(first)
  @readings.set_aside(first, peak, height)
  @values.truncate(first)
}

// Returns how many values come before a reading, which is that reading's position if it's kept.
internal fn Draft.values_before(self, reading: Int) -> Size {
  @readings.kept.partition_point(at => at < reading)
}

internal fn is_flat(values: [F64]) -> Bool { values.all(value => value == values[0]) }

// Returns whether the readings from `first` to `last` are all one number, but for spikes.
pub fn Draft.is_still(self, first: Size, last: Size) -> Bool {
  is_flat(@values[@values_before(first)..@values_before(last + 1)])
}

// Returns whether moving to this value is only the noise of a known flicker.
internal fn Draft.is_flick(self, value: F64) -> Bool {
  @values.last() is some(before) and @flicker.has([before, value])
}

internal fn Draft.last(self) -> Size { @pieces.size - 1 }

pub fn Draft.end_of(self, piece: Size) -> Size { @pieces.get(piece + 1)?.first else @values.size }

pub fn Draft.values_of(self, piece: Size) -> [F64] { @values[@pieces[piece].first..@end_of(piece)] }

internal fn Draft.last_piece(self) -> read Piece { @pieces[@last()] }

internal fn Draft.last_values(self) -> [F64] { @values_of(@last()) }

// Returns where the values after a piece begin, if there is one.
internal fn Draft.after(self, piece: Size?) -> Size {
  if piece is some(index) { @end_of(index) } else { 0 }
}

// Returns the piece that has the value at this position, and those after it.
internal fn Draft.pieces_from(self, at: Size) -> [Piece] {
  @pieces[@pieces.partition_point(each => each.first <= at) - 1..]
}

// Returns whether the last step is so recent that the values may yet come back.
pub fn Draft.may_be_in_spike(self) -> Bool {
  @last_piece().begins_with_step() and @last_values().size <= widest_spike
}

// Returns whether the last piece has just become too long to be a spike.
internal fn Draft.has_just_outlasted_spike(self) -> Bool { @last_values().size == widest_spike + 1 }

// Returns the step for a piece that's to begin at this value, in place of any that does now. A step
// that's handed on this way no longer counts as dwarfed.
internal fn Draft.step_at(self, first: Size) -> Step? {
  later = @pieces[@pieces.partition_point(each => each.first < first)..]
  if later.first() is some(piece) and piece.first == first and piece.begins_with_step() {
    :seen
  } else {
    none
  }
}

internal fn Draft.drop_pieces_from(edit self, first: Size) {
  while @pieces.last() is some(last) and last.first >= first { _ = @pieces.pop() }
}

internal fn Draft.push_pattern(edit self, piece: Piece) {
  @pieces.push(piece)
  @last_pattern = @last()

  // What it leaves of a slope may not go that way.
  if @last() > 0 and @pieces[@last() - 1].shape is :rise | :fall {
    @reshape(@last() - 1, @pieces[@last() - 1].by, is_over: true)
  }
}
