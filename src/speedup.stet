// Finds where a rise or a fall gets far faster. README.md gives the rule.
import ./scale

// A slope has a pace of its own once it has this many values.
const shortest_slope = 20

// It then has to make this many moves, at this many times that pace.
const fewest_moves = 8
const least_factor = 5.0

// Moves that are too small to stand out of the noise at first are given this long to add up.
const most_moves = 32

// The noise is measured over this many values.
const noise_window = 100

// Returns how far these values usually bend, from one to the next or over eight moves.
fn sway_of(values: [F64], resolution: F64) -> F64 {
  usual = [1, fewest_moves / 2].map(reach => scale.usual_of(scale.bends(values, reach), wild: 1))

  // A few values give a poor idea of what's usual.
  (1.0 + 16.0 / F64(values.size)) * max(scale.highest(usual), resolution)
}

// Returns the first and last positions of the run that gains the most on this pace.
fn fastest_run(heights: [F64], pace: F64) -> (Size, Size) {
  var first: Size = 0, best = (first, first), most = 0.0
  for at, height in heights {
    lead = height - heights[first] - pace * F64(at - first)
    if lead <= 0.0 { first = at }
    if lead > most { (best, most) = ((first, at), lead) }
  }

  best
}

// Returns the last value at the old pace, if a slope that has these values has lately sped up.
pub fn find(values: [F64], is_up: Bool, resolution: F64) -> Size? {
  if values.size < shortest_slope + fewest_moves { return none }
  earliest = max(values.size - 1 - most_moves, shortest_slope - 1)
  heights =
    values[earliest..].map(value => if is_up { value - values[0] } else { values[0] - value })
  least_bar = (least_factor - 1.0) * heights[0] / F64(earliest)

  // Measuring the noise is slow, and most slopes can be ruled out without it.
  if every at in fewest_moves..heights.size {
    heights[at] - heights[at - fewest_moves] < least_bar * F64(fewest_moves)
  } {
    return none
  }

  sway = sway_of(values[..earliest + 1].last_items(noise_window), resolution)

  // A run has to outpace the noise too, or it would begin with any dip. The steeper it is, the more
  // of that it can afford.
  steepness = (scale.highest(heights) - heights[0]) / F64(most_moves)
  bar = max(least_bar, steepness.clamp(sway / 5.0, sway))
  (first, last) = fastest_run(heights, bar)
  (corner, moves) = (earliest + first, F64(last - first))
  if last - first < fewest_moves or heights[first] <= 0.0 { return none }
  (old_pace, gain) = (heights[first] / F64(corner), heights[last] - heights[first])

  // One step isn't a pace, so the largest move has no say in it.
  largest =
    scale.highest(List.filled_by(last - first, at => heights[first + at + 1] - heights[first + at]))
  new_pace = (gain - largest) / (moves - 1.0)

  // The margin keeps rounding from deciding a tie.
  is_faster = new_pace >= 0.999 * least_factor * old_pace
  is_beyond_noise = (new_pace - old_pace) * moves >= 3.5 * sway * (moves / F64(fewest_moves)).sqrt()
  if is_faster and is_beyond_noise { corner } else { none }
}
