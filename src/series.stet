// One column's readings. Sentences quote these by their text in the file, and never quote a number
// that was computed.
import time
import ./stamp { Stamp }
import ./units { StoryUnit }

// The fit adds up squares, which have to stay finite.
pub type Value = F64 where -1e100 <= it <= 1e100

// `resolution` is the worth of the last digit that was written.
pub data Reading { value: Value, resolution: F64, written: Text, stamp: Frozen<Stamp> }

// If it `has_moved`, its readings may no longer be on the lines that they were read from. `today`
// is the latest date of any reading, in this series or another.
pub type Series {
  pub readonly name: Text,
  pub readonly readings: List<Reading> = [],
  pub readonly unit: StoryUnit = StoryUnit.new(),
  pub readonly has_moved: Bool = false,
  pub readonly today: time.Date? = none,
}
  // A reading never changes, so whatever has been quoted stays true.
  claim every method {
    @readings.size >= (old @readings).size
      and identical(@readings[..(old @readings).size], (old @readings)[..])
  }

pub fn Series.new(name: Str, today: time.Date? = none) -> Series { Series { name, today } }

pub fn Series.add(edit self, take reading: Reading, unit: Str? = none) {
  @unit.note(unit)
  @readings.push(reading)
}

pub fn Series.note_move(edit self) { @has_moved = true }

pub fn Series.note_today(edit self, today: time.Date) { @today = today }

// The positions of a lowest and a highest reading.
pub data Extremes { low: Size, high: Size }

// Finds the extremes among the readings at these positions.
pub fn Series.extremes(self, among: [Size]) -> Extremes {
  require not among.is_empty() and among.all(at => at < @readings.size)
  claim among.has(result.low) and among.has(result.high)
  claim every at in among {
    @readings[result.low].value <= @readings[at].value <= @readings[result.high].value
  }

  var low = among[0], high = among[0]
  for at in among {
    if @readings[at].value < @readings[low].value { low = at }
    if @readings[at].value > @readings[high].value { high = at }
  }

  Extremes { low, high }
}

// The positions of a reading and of a later one.
pub data Move { from: Size, to: Size }

// How far the value went up, or else down, from one reading to another.
pub spec fn Series.progress(self, from: Size, to: Size, is_up: Bool) -> F64 {
  (first, last) = (@readings[from].value, @readings[to].value)
  if is_up { last - first } else { first - last }
}

// Rounding never makes a move from farther away come out smaller.
proof fn farther_is_larger(near: Value, far: Value, to: Value, is_up: Bool) {
  claim if is_up and far <= near { to - near <= to - far }
  claim if not is_up and far >= near { near - to <= far - to }
  claim (near < to) == (to - near > 0.0) and (near > to) == (near - to > 0.0)
}

// Finds the largest move up, or else down, among the readings at these positions, if there's any.
pub fn Series.largest_move(self, among: [Size], is_up: Bool) -> Move? {
  require among.all(at => at < @readings.size)
  proved require among.is_sorted()
  claim if result is some(move) { among.has(move.from) and among.has(move.to) }

  // A value that goes from A to B was at A first, and B is on the side of it that was asked for.
  claim if result is some(move) {
    (first, last) = (@readings[move.from].value, @readings[move.to].value)
    move.from < move.to and (if is_up { first < last } else { first > last })
  }

  // No move that way is larger, and it finds one if there's any.
  claim every from in among {
    every to in among {
      if from < to {
        @progress(from, to, is_up)
          <= if result is some(move) { @progress(move.from, move.to, is_up) } else { 0.0 }
      }
    }
  }

  var from = try among.first(), found: Move? = none, largest = 0.0
  for index, to in among {
    invariant among.has(from) and every at in index..among.size { from <= among[at] }
    invariant every at in among[..index] {
      if is_up {
        @readings[from].value <= @readings[at].value
      } else {
        @readings[from].value >= @readings[at].value
      }
    }

    invariant largest
      == if found is some(move) { @progress(move.from, move.to, is_up) } else { 0.0 }
    invariant largest >= 0.0
    invariant every j in 0..index {
      every i in 0..j { @progress(among[i], among[j], is_up) <= largest }
    }

    (first, last) = (@readings[from].value, @readings[to].value)
    has_moved = from < to and (if is_up { first < last } else { first > last })
    distance = if is_up { last - first } else { first - last }
    proof farther_is_larger(first, first, last, is_up)
    prove every i in 0..index { @progress(among[i], to, is_up) <= distance } by {
      farther_is_larger(@readings[among[i]].value, first, last, is_up)
    }

    if not has_moved { from = to }
    if has_moved and distance > largest { (found, largest) = (Move { from, to }, distance) }
  }

  found
}
