// Finds steps that go the same way at about the same size and spacing, and where they stop.
// README.md gives the rule.
//
// A *tread* is the values between two steps. It begins with the first that's past halfway.
import ./line { Line }
import ./repeat { Repeat }
import ./scale { Scale }

// Fewer steps are evenly spaced by chance too often.
const fewest_steps = 5

// A step counts once it has lasted this many values.
const lasting = 3

// Beside a tread that's this long, a step may be spread over three values.
const long_tread = 8

// How many times larger or smaller than the mean a step's size and spacing may be. It takes more to
// be called even than to stay so.
const strict = 1.4
const lenient = 1.75

// A tread's level is taken from no more than this many of its values.
const level_count = 32

// `height` and `spacing` are the means of `count` steps, and `landing` is where the last tread
// begins. `expects` and `follow` have to be given the values that `find` was, and any since.
pub type Stairs { pub readonly height: F64, pub readonly spacing: F64, count: Size, landing: Size }

data Tread { first: Size, level: F64, wobble: F64 }

fn level_of(values: [F64]) -> F64 {
  in_order = values.first_items(level_count).sorted_by(value => value)
  in_order[in_order.size / 2]
}

// Returns the deviation of a tread's values, leaving out any that may be part of a step.
fn wobble_of(values: [F64]) -> F64 {
  inner = if values.size >= long_tread { values[1..values.size - 1] } else { values }
  line = Line.through(inner)
  ((line.explained() + line.error()) / line.count).sqrt()
}

// Returns whether most of a change of `size` was made just where a tread begins, and not by a
// slope.
fn is_sudden(values: [F64], at: Size, size: F64, spacing: F64) -> Bool {
  reach = if spacing >= F64(long_tread) { 1 } else { 0 }
  (values[at + reach] - values[max(at - 1 - reach, 0)]) / size > 0.5
}

fn is_about(size: F64, usual: F64, factor: F64) -> Bool { 1.0 / factor <= size / usual <= factor }

// Returns the tread that the values end with, from `earliest` on, if its step was about this high.
// A lone stray value doesn't end it.
fn last_tread(values: [F64], earliest: Size, height: F64) -> Tread {
  var first = max(values.size - lasting, earliest)
  level = level_of(values[first..])
  while values[earliest..first].last_items(2)
      .any(value => (value - level).abs() < height.abs() / 2.0) {
    first -= 1
  }

  Tread { first, level: level_of(values[first..]), wobble: wobble_of(values[first..]) }
}

// Returns the stairs that these flat treads make, if their steps are even. The latest comes first.
fn stairs_of(values: [F64], treads: [Tread]) -> Stairs? {
  count = treads.size - 1
  height = (treads[0].level - treads[count].level) / F64(count)
  spacing = F64(treads[0].first - treads[count - 1].first) / F64(count - 1)
  is_even = every at in 0..count {
    size = treads[at].level - treads[at + 1].level
    is_about(size, height, strict)
      and is_sudden(values, treads[at].first, size, spacing)
      and (at == count - 1
        or is_about(F64(treads[at].first - treads[at + 1].first), spacing, strict))
  }

  is_flat = treads.sum(tread => tread.wobble) / F64(treads.size) <= height.abs() / 8.0
  if is_even and is_flat {
    Stairs { height, spacing, count, landing: treads[0].first }
  } else {
    none
  }
}

// Returns about how high the step was, if the values have only just come to rest after one.
fn latest_step(values: [F64], by: Scale) -> F64? {
  latest = values.last_items(lasting)
  (before, level) = (values[values.size - 2 * lasting], level_of(latest))
  height = level - before
  is_step = height.abs() > 2.0 * scale.range(latest)
    and (level - values[values.size - 2 * lasting - 1]) / height >= 0.5
  if is_step and not by.is_rounding(before, level) { height } else { none }
}

// Looks for stairs from `earliest` on that end with a step just now, and returns them with their
// first position.
pub fn find(values: [F64], earliest: Size, by: Scale) -> (Stairs, Size)? {
  if values.size - earliest <= fewest_steps * lasting { return none }
  height = try latest_step(values, by)
  var treads = List<Tread>(), found: Stairs? = none, end = values.size
  while end > earliest {
    tread = last_tread(values[..end], earliest, height)
    if treads.last() is some(next) and not is_about(next.level - tread.level, height, 2.0) { break }
    treads.push(tread)
    if treads.size > fewest_steps { found = stairs_of(values, treads) else break }
    end = tread.first
  }

  stairs = try found
  (bottom, first_step) = (treads[stairs.count], treads[stairs.count - 1].first)
  if by.is_slight(bottom.level, treads[0].level) { return none }

  // A long plateau before them stays one.
  is_plateau = F64(first_step - bottom.first) > lenient * stairs.spacing
  (stairs, if is_plateau { first_step - 1 } else { bottom.first })
}

// Returns the waits from each step to the next, among any of the stairs' values.
pub fn Stairs.waits(self, values: [F64]) -> List<Repeat> {
  var landings = List<Size>(), end = last_tread(values, 0, @height).first
  while end > 0 {
    landings.push(end)
    end = last_tread(values[..end], 0, @height).first
  }

  // What a later piece has left of them may be too short to show a wait.
  waits = repeat.between(landings.reversed()).filter(each => each.is_about(@spacing))
  if waits.is_empty() { repeat.throughout(values.size, @spacing) } else { waits }
}

// Returns whether a jump to `value` could be the next step.
pub fn Stairs.expects(self, values: [F64], value: F64) -> Bool {
  tread = values[@landing..]
  is_about(F64(tread.size), @spacing, lenient)
    and 0.5 <= (value - level_of(tread)) / @height <= lenient
}

// Where the values that aren't part of the stairs begin, and whether they begin with a step.
pub data End { at: Size, is_step: Bool }

// Takes account of the last value, and returns where the stairs ended, if they have.
pub fn Stairs.follow(edit self, values: [F64]) -> End? {
  at = values.size - lasting
  if at - @landing < lasting { return none }
  (tread, latest) = (values[@landing..at], values[at..])
  level = level_of(tread)
  last_step = End { at: @landing + 1, is_step: false }
  if latest.any(value => ((value - level) / @height).abs() < 0.5) {
    return if F64(tread.size) > lenient * @spacing { last_step } else { none }
  }

  // They've left the tread, by a slope or a step.
  size = level_of(latest) - level
  if not is_sudden(values, at, size, @spacing) { return last_step }
  if not is_about(size, @height, lenient) or not is_about(F64(tread.size), @spacing, lenient) {
    return if (values[at] - values[at - 1]) / size > 0.5 {
      End { at, is_step: true }
    } else {
      last_step
    }
  }

  @count += 1
  @height += (size - @height) / F64(@count)
  @spacing += (F64(tread.size) - @spacing) / F64(@count - 1)
  @landing = at
  none
}
