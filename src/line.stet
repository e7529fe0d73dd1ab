// Straight lines through evenly spaced values, by least squares.

// Fewer values than this are given a flat line, since a sloping one would fit any two.
const fewest_for_slope = 3

// Running sums, which are kept about their means so that large values don't swamp small changes.
pub type Line {
  pub readonly count: F64 = 0.0,
  pub readonly mean: F64 = 0.0,
  sum_xy: F64 = 0.0,
  sum_yy: F64 = 0.0,
}

fn Line.add(edit self, value: F64) {
  @count += 1.0
  before = value - @mean
  @mean += before / @count
  after = value - @mean
  @sum_xy += after * @count / 2.0
  @sum_yy += after * before
}

pub fn Line.through(values: [F64]) -> Line {
  var line = Line {}
  for value in values { line.add(value) }
  line
}

pub fn Line.sum_xx(self) -> F64 { @count * (@count * @count - 1.0) / 12.0 }

// The change from one value to the next.
pub fn Line.slope(self) -> F64 {
  if @count < 2.0 { 0.0 } else { @sum_xy / @sum_xx() }
}

// The change from the first value to the last.
pub fn Line.change(self) -> F64 { @slope() * (@count - 1.0) }

// The line's height at a position, where the first value is at 0.
pub fn Line.at(self, position: F64) -> F64 { @mean + @slope() * (position - (@count - 1.0) / 2.0) }

// How much squared error the slope removes.
pub fn Line.explained(self) -> F64 { @slope() * @sum_xy }

// The squared error that's left.
pub fn Line.error(self) -> F64 {
  if @count < F64(fewest_for_slope) { @sum_yy } else { max(@sum_yy - @explained(), 0.0) }
}

// Two lines that share some values between them. The second begins at `at`.
pub data Cut { at: Size, left: Line, right: Line }

pub fn Cut.of(values: [F64], at: Size) -> Cut {
  Cut { at, left: Line.through(values[..at]), right: Line.through(values[at..]) }
}

// Returns the cut that leaves the least error.
pub fn Cut.best(values: [F64]) -> Cut {
  require values.size >= 2

  var left = Line {}, left_errors = List<F64>()
  left_errors.reserve(values.size)
  for value in values {
    left_errors.push(left.error())
    left.add(value)
  }

  var right = Line {}, best = values.size - 1, least = F64.infinity()
  for at in reverse 1..values.size {
    right.add(values[at])
    error = left_errors[at] + right.error()
    if error < least { (best, least) = (at, error) }
  }

  Cut.of(values, best)
}

pub fn Cut.error(self) -> F64 { @left.error() + @right.error() }

// How far the second line starts above where the first one ends.
pub fn Cut.gap(self) -> F64 { @right.at(-0.5) - @left.at(@left.count - 0.5) }

// How far the shorter line strays from the course of the longer one.
pub fn Cut.divergence(self) -> F64 {
  turn = @right.slope() - @left.slope()
  reach = if @right.count <= @left.count { @right.count - 0.5 } else { 0.5 - @left.count }
  max(@gap().abs(), (@gap() + turn * reach).abs())
}

test "a line through exact values has no error, however large they are" {
  base = each(0.0, 1e12)
  line = Line.through([base + 1.0, base + 3.0, base + 5.0, base + 7.0])
  expect line.slope() == 2.0 and line.error() == 0.0 and line.at(0.0) == base + 1.0
}

test "the best cut is where the values break" {
  cut = Cut.best([1.0, 1.0, 1.0, 1.0, 9.0, 8.0, 7.0])
  expect cut.at == 4 and cut.error() == 0.0 and cut.gap() == 8.5
}
