// Tells when a value that flickers among two or three numbers is only noise. They may be any
// distance apart. README.md gives the rule.
//
// Until that's known, each flick may be set aside as a spike. What's left then seems to have no
// noise, so the next flick stands out just as far. So this looks at the readings as they came.
import ./scale { Scale }
import ./sieve { widest_spike }
import ./spikes
import ./steady

// It takes this many readings to be sure.
pub const enough = 40

// A flicker is taken to have begun at most this many readings before it's known.
const farthest_back = 60

// One that ends a standstill is looked for farther back, where a long wait may show its start.
pub const farthest_onset = 120
pub const long_wait = 16

// An onset is followed by at least half of the changes that it takes to know a flicker.
const fewest_changes = 5

// This many of the latest readings are kept.
const memory = farthest_onset + long_wait

// It has died once fewer of the last readings than this are away from its usual number.
const fewest_flicks = 2

// `numbers` are those of the last flicker that was known to be noise, and `is_known` says that it
// still is. `last_flick` is the reading at which it last moved, until it has given way to one
// number.
pub type Flicker {
  pub readonly latest: List<F64> = [],
  pub readonly numbers: List<F64> = [],
  pub readonly last_flick: Size? = none,
  is_known: Bool = false,
}

// A flicker that has just become known, and has lasted since the reading `first`. `earlier_flick`
// is the last of the flicker before it, if that never gave way to one number.
pub data Finding { first: Size, earlier_flick: Size? }

// One that has `died` stays at its numbers, but seldom moves.
pub type Change = found(Finding) | died

pub fn Flicker.new() -> Flicker { Flicker {} }

// Returns whether any move among these values is known to be noise.
pub fn Flicker.has(self, values: [F64]) -> Bool {
  @is_known and values.all(value => @numbers.has(value))
}

// Takes the value of the reading that's `at` this position.
pub fn Flicker.add(edit self, value: F64, at: Size, by: Scale?) -> Change? {
  if @latest.size == 2 * memory { @latest = copy @latest.last_items(memory) }
  @latest.push(value)
  if @latest.size < enough { return none }
  values = @latest.last_items(enough)
  if not @is_known {
    @numbers = try noise_in(values, try by)
    @is_known = true
    recent = @latest.last_items(farthest_back)
    first = start_of_run(recent, at, each => @numbers.has(each))
    flick = start_of_run(recent, at, each => each == value)
    return :found(Finding { first, earlier_flick: replace(edit @last_flick, flick) })
  }

  if not @is_quiet() {
    move = values.last_items(2)
    if move[0] != move[1] and @has(move) { @last_flick = at }
    return none
  }

  @is_known = false
  if values.all(each => @numbers.has(each)) { :died } else { none }
}

// Returns the reading from which these values all `belong`, given that the last is `at` this one.
fn start_of_run(values: [F64], at: Size, belongs: fn(F64) -> Bool) -> Size {
  other = values.find_last_where(value => not belongs(value)) else -1
  at + 1 - (values.size - other - 1)
}

// Call this once the last flicker has given way to one number.
pub fn Flicker.note_end(edit self) { @last_flick = none }

// Returns whether the latest readings have too few flicks for the last flicker to be going on.
pub fn Flicker.is_quiet(self) -> Bool {
  count_flicks(@latest.last_items(enough), @numbers) < fewest_flicks
}

// Returns how long a wait the last `count` readings follow, up to `long_wait`, if they may be a
// flicker that has left the number `still`.
pub fn Flicker.wait_before(self, count: Size, still: F64) -> Int? {
  (before, since) = (@latest[..@latest.size - count], @latest.last_items(count))
  if not @is_flick(since[0], still) or not @lasts_through(since, still) { return none }
  flick = before.last_items(long_wait).reversed().find_where(each => @is_flick(each, still))
  wait = flick else long_wait

  // A short wait among the readings that showed the flicker is only part of it.
  if count < enough and 2 * wait < long_wait { none } else { wait }
}

fn Flicker.is_flick(self, value: F64, still: F64) -> Bool { value != still and @numbers.has(value) }

// Returns whether these readings are all one flicker, but for spikes. An outage that's long over
// stays one.
fn Flicker.lasts_through(self, values: [F64], still: F64) -> Bool {
  runs = values.chunks_by(value => value)
  has_outage = runs.any(run => run.size >= long_wait and run[0] != still)
  parts = values.chunks_by(value => @numbers.has(value))
  runs.size > fewest_changes
    and not (has_outage and values.size > farthest_back)
    and parts.all(part => @has(part) or part.size <= widest_spike)
}

// Counts the values that are one of these numbers, but not the commonest.
fn count_flicks(values: [F64], numbers: [F64]) -> Int {
  counts = numbers.map(number => values.count(value => value == number))
  counts.sum() - (counts.max() else 0)
}

// Returns the numbers that the values flicker between, if they're noise.
fn noise_in(values: [F64], by: Scale) -> List<F64>? {
  var found = List<F64>()
  for value in values {
    found.push_unique(value)
    if found.size > 3 { return none }
  }

  if 4 * count_flicks(values, found) < values.size { return none }
  numbers = found.sorted_by(number => number)
  if numbers[..] is [low, middle, high]
      and ((high - middle) - (middle - low)).abs() > by.resolution / 2.0 {
    return none
  }

  if by.is_rounding(numbers[0], numbers[numbers.size - 1]) { return none }

  // Three numbers leave room for a slope.
  is_steady = if numbers.size == 2 {
    steady.holds(values, by)
  } else {
    steady.is_plain_noise(values)
  }

  if is_steady and is_random(values) { numbers } else { none }
}

// Returns whether the values change often, and don't rise on a beat.
fn is_random(values: [F64]) -> Bool {
  var changes = 0, rises = List<Size>()
  for at in 1..values.size {
    if values[at] != values[at - 1] { changes += 1 }
    if values[at] > values[at - 1] { rises.push(at) }
  }

  if 4 * changes < values.size { return false }
  if any lag in 1..=values.size / 2 { values[lag..] == values[..values.size - lag] } {
    return false
  }

  gaps = List.filled_by(rises.size - 1, at => rises[at + 1] - rises[at])
  period = F64(gaps.sum()) / F64(gaps.size)
  not gaps.all(gap => spikes.is_on_beat(gap, period))
}
