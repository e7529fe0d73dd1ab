// How large a change has to be to show on a moving graph of the latest readings.
import sorted

// The width of that graph, in readings.
pub const window = 300

// Noise is measured over this many readings too, so that a sudden rise in it is seen soon.
pub const short_window = 30

pub data Scale {
  resolution: F64 = 0.0,  // the worth of the last digit that the file gives
  noise: F64 = 0.0,       // the standard deviation of a reading about its trend
  speck: F64 = 0.0,       // a change that's too small to see, even without noise
  visible: F64 = 0.0,     // the least change that's worth a sentence
  jump: F64 = 0.0,        // a change from one reading to the next that's news by itself
  leap: F64 = 0.0,        // one that stands far out of the noise, even if it's too small to see
}

// Returns the size that four in five are within, leaving out at least the `wild` largest.
pub fn usual_of(take sizes: List<F64>, wild: Size) -> F64 {
  rank = min((sizes.size - 1) * 4 / 5, sizes.size - 1 - wild)
  sorted.select_nth(edit sizes, rank, (a, b) => a < b)
  sizes[rank]
}

fn usual(sizes: [F64], wild: Size) -> F64 {
  max(usual_of(copy sizes, wild), usual_of(copy sizes.last_items(short_window), wild))
}

// Returns the sizes of second differences, which leave out any straight trend.
pub fn bends(values: [F64], reach: Size) -> List<F64> {
  List.filled_by(
    values.size - 2 * reach,
    at => (values[at] - 2.0 * values[at + reach] + values[at + 2 * reach]).abs(),
  )
}

pub fn lowest(values: [F64]) -> F64 {
  var low = values[0]
  for value in values { low = min(low, value) }
  low
}

pub fn highest(values: [F64]) -> F64 {
  var high = values[0]
  for value in values { high = max(high, value) }
  high
}

pub fn range(values: [F64]) -> F64 { highest(values) - lowest(values) }

// Returns the farthest that the values go back, if their way is up, or else down.
pub fn setback(values: [F64], is_up: Bool) -> F64 {
  var best = -F64.infinity(), farthest = 0.0
  for value in values {
    progress = if is_up { value } else { -value }
    best = max(best, progress)
    farthest = max(farthest, best - progress)
  }

  farthest
}

// The moves of a large change can make `unusual` far more than the latest values call for. A few
// values may be calm by chance, so they count only if they're far calmer.
fn leap_after(values: [F64], unusual: F64, resolution: F64) -> F64 {
  lately = min(unusual, 2.5 * range(values.last_items(short_window)))
  just_now = 6.0 * range(values.last_items(6))
  if max(just_now, 3.0 * resolution) < lately / 3.0 { just_now } else { lately }
}

// From 20.0 to 20.1 may be only rounding, but from 0 to 1 is an event.
fn rounding_at(magnitude: F64, resolution: F64) -> F64 {
  max(if magnitude >= 10.0 * resolution { resolution } else { 0.0 }, magnitude * 1e-13)
}

pub fn Scale.of(values: [F64], resolution: F64) -> Scale {
  require values.size >= 5

  recent = values.last_items(window)
  (low, high) = (lowest(recent), highest(recent))
  rounding = rounding_at(max(low.abs(), high.abs()), resolution)

  // A few readings give a poor idea of what's usual, so changes have to be larger at first.
  doubt = 8.0 / F64(recent.size)

  // For normal noise, the usual bend is 3.14 deviations.
  bend = (1.0 + doubt) * usual(bends(recent, 1), wild: 1)
  noise = max(bend / 3.14, rounding * 0.3)
  speck = max(1.5 * rounding, (high - low) / 6.0)

  // One spike can make three wild moves.
  moves = List.filled_by(recent.size - 1, at => (recent[at + 1] - recent[at]).abs())
  unusual = 4.0 * (1.0 + 3.0 * doubt) * usual(moves, wild: 3)
  jump = max(unusual, max(speck, 2.5 * rounding))

  // Values that wander bend more over a distance than from one reading to the next. A random
  // walk's bends grow with the root of the distance, and more than that is shape, not chance.
  // `bend` errs on the high side.
  reach = (recent.size / 24).clamp(1, 10)
  wander = min(usual_of(bends(recent, reach), wild: 1), 0.8 * F64(reach).sqrt() * bend)
  visible = max(max(3.0 * noise, 1.3 * wander), max(speck, (high - low) / 5.0))
  Scale { resolution, noise, speck, visible, jump, leap: leap_after(recent, unusual, resolution) }
}

pub fn Scale.is_rounding(self, one: F64, other: F64) -> Bool {
  (one - other).abs() <= 1.5 * rounding_at(max(one.abs(), other.abs()), @resolution)
}

// Returns whether two values are too close to matter, even without noise. Being too close to see
// isn't enough, since one large change can flatten all the rest of a graph.
pub fn Scale.is_slight(self, one: F64, other: F64) -> Bool {
  magnitude = max(one.abs(), other.abs())
  @is_rounding(one, other) or (one - other).abs() <= min(@speck, magnitude / 50.0)
}

// Returns how much squared error a feature has to explain, before it's believed not to be chance.
// `error` is what's left unexplained in `count` values.
pub fn Scale.evidence_needed(self, error: F64, count: F64) -> F64 {
  variance = max(error / count, @noise * @noise)

  // Values that wander together count for less than as many independent ones would.
  wander = if variance > 0.0 { 2.0 * variance / (@noise * @noise) - 1.0 } else { 1.0 }
  25.0 * variance * min(wander, max(count / 32.0, 1.0))
}

// The error that a step has to remove, to be a better account than a corner.
pub fn Scale.step_cost(self) -> F64 { 12.0 * @noise * @noise }
