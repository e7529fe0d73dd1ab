// Tells when a value that flickers between neighboring numbers is only noise. README.md gives the
// rule.
//
// Until that's known, each flick may be set aside as a spike. What's left then seems to have no
// noise, so the next flick stands out just as far. So this looks at the readings as they came.
import ./scale { Scale }
import ./spikes
import ./steady

// It takes this many readings to be sure.
pub const enough = 40

// A flicker is taken to have begun at most this many readings before it's known.
const farthest_back = 60

// It has died once fewer of the last readings than this are away from its usual number.
const fewest_flicks = 2

// `numbers` are those of the last flicker that was known to be noise, and `is_known` says that it
// still is.
pub type Flicker {
  pub readonly latest: List<F64> = [],
  pub readonly numbers: List<F64> = [],
  is_known: Bool = false,
}

// One that has `begun` has lasted this many readings. One that has `flicked` has just moved among
// its numbers, and one that has `died` stays at them.
pub type Change = begun(Size) | flicked | died

pub fn Flicker.new() -> Flicker { Flicker {} }

// Returns whether any move among these values is known to be noise.
pub fn Flicker.has(self, values: [F64]) -> Bool {
  @is_known and values.all(value => @numbers.has(value))
}

pub fn Flicker.add(edit self, value: F64, by: Scale?) -> Change? {
  if @latest.size == 2 * farthest_back { @latest = copy @latest.last_items(farthest_back) }
  @latest.push(value)
  if @latest.size < enough { return none }
  values = @latest.last_items(enough)
  if not @is_known {
    @numbers = try noise_in(values, try by)
    @is_known = true
    recent = @latest.last_items(farthest_back)
    other = recent.find_last_where(each => not @numbers.has(each)) else -1
    return :begun(recent.size - other - 1)
  }

  if not @is_quiet() {
    move = values.last_items(2)
    return if move[0] != move[1] and @has(move) { :flicked } else { none }
  }

  @is_known = false
  if values.all(each => @numbers.has(each)) { :died } else { none }
}

// Returns whether the latest readings have too few flicks for the last flicker to be going on.
pub fn Flicker.is_quiet(self) -> Bool {
  count_flicks(@latest.last_items(enough), @numbers) < fewest_flicks
}

// Counts the values that are one of these numbers, but not the commonest.
fn count_flicks(values: [F64], numbers: [F64]) -> Int {
  counts = numbers.map(number => values.count(value => value == number))
  counts.sum() - (counts.max() else 0)
}

// Returns the numbers that the values flicker between, if they're noise.
fn noise_in(values: [F64], by: Scale) -> List<F64>? {
  var found = List<F64>()
  for value in values {
    found.push_unique(value)
    if found.size > 3 { return none }
  }

  if 4 * count_flicks(values, found) < values.size { return none }
  numbers = found.sorted_by(number => number)
  if numbers[..] is [low, middle, high]
      and ((high - middle) - (middle - low)).abs() > by.resolution / 2.0 {
    return none
  }

  if by.is_rounding(numbers[0], numbers[numbers.size - 1]) { return none }

  // Three numbers leave room for a slope.
  is_steady = if numbers.size == 2 {
    steady.holds(values, by)
  } else {
    steady.is_plain_noise(values)
  }

  if is_steady and is_random(values) { numbers } else { none }
}

// Returns whether the values change often, and don't rise on a beat.
fn is_random(values: [F64]) -> Bool {
  var changes = 0, rises = List<Size>()
  for at in 1..values.size {
    if values[at] != values[at - 1] { changes += 1 }
    if values[at] > values[at - 1] { rises.push(at) }
  }

  if 4 * changes < values.size { return false }
  if any lag in 1..=values.size / 2 { values[lag..] == values[..values.size - lag] } {
    return false
  }

  gaps = List.filled_by(rises.size - 1, at => rises[at + 1] - rises[at])
  period = F64(gaps.sum()) / F64(gaps.size)
  not gaps.all(gap => spikes.is_on_beat(gap, period))
}
