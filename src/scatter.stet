// Tells a plateau that has only grown noisier from one that has moved. README.md gives the rule.
//
// The scale takes many readings to catch up with new noise, and each of those would meanwhile pass
// for a step, a spike or a slope. So the fit isn't given them while they look like noise.
import ./scale { Scale }
import ./steady

// It takes this many values to be sure of noise, and this many to be sure that it's calm again.
const enough = 20
const enough_for_calm = 8

// What the values since a plateau look like. What `has_shape` may still turn out to be noise.
pub type Verdict = may_be_noise | has_shape | noise | not_noise

// `values` are those since the first that was far from a plateau, which had this `middle`.
pub type Scatter { middle: F64, by: Scale, pub readonly values: List<F64> }

// Starts to watch, if `value` is far out of the noise of the plateau that it follows.
pub fn Scatter.after(plateau: [F64], value: F64, by: Scale) -> Scatter? {
  calm = plateau.last_items(steady.latest_count)
  middle = calm.sum() / F64(calm.size)
  if (value - middle).abs() <= 4.0 * by.noise or by.is_rounding(middle, value) { return none }
  Scatter { middle, by, values: [value] }
}

pub fn Scatter.add(edit self, value: F64) -> Verdict {
  @values.push(value)
  offsets = @values.map(each => each - @middle)

  // After a spike, most values are as calm as ever, or else it dwarfs them.
  usual = median_size(offsets[1..])
  is_calm = usual <= 1.2 * @by.noise
  if is_calm and offsets.size >= enough_for_calm { return :not_noise }
  is_wild = not is_calm and offsets.all(offset => offset.abs() < 16.0 * usual)
  if offsets.size < enough {
    return if is_wild and is_rough(offsets) { :may_be_noise } else { :has_shape }
  }

  if is_wild and is_shapeless(offsets) and steady.holds(@values, @by) { :noise } else { :not_noise }
}

fn mean_size(numbers: [F64]) -> F64 { numbers.sum(number => number.abs()) / F64(numbers.size) }

fn median_size(numbers: [F64]) -> F64 {
  numbers.map(number => number.abs()).sorted_by(size => size)[(numbers.size - 1) / 2]
}

fn moves_of(numbers: [F64]) -> List<F64> {
  List.filled_by(numbers.size - 1, at => numbers[at + 1] - numbers[at])
}

// Returns whether the offsets move and bend at least a third as much as noise of their size would.
// After a step they hardly move, and on a slope or a swing they hardly bend.
fn is_rough(offsets: [F64]) -> Bool {
  (moves, least) = (moves_of(offsets), mean_size(offsets) / 3.0)
  mean_size(moves) >= 1.4 * least and (moves.size < 5 or mean_size(moves_of(moves)) >= 2.4 * least)
}

// Noise stays about the old middle. It bends at most of its values, unlike teeth, and doesn't die
// away, unlike ringing.
fn is_shapeless(offsets: [F64]) -> Bool {
  half = offsets.size / 2
  offsets.sum().abs() <= 3.2 * offsets.sum(offset => offset * offset).sqrt()
    and median_size(moves_of(moves_of(offsets))) >= 0.7 * median_size(offsets)
    and mean_size(offsets[half..]) >= mean_size(offsets[..half]) / 3.0
}
