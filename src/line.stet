// Straight lines through evenly spaced values, by least squares.

// Running sums, which are kept about their means so that large values don't swamp small changes.
pub type Line {
  pub readonly count: F64 = 0.0,
  pub readonly mean: F64 = 0.0,
  sum_xy: F64 = 0.0,
  sum_yy: F64 = 0.0,
}

fn Line.add(edit self, value: F64) {
  @count += 1.0
  before = value - @mean
  @mean += before / @count
  after = value - @mean
  @sum_xy += after * @count / 2.0
  @sum_yy += after * before
}

pub fn Line.through(values: [F64]) -> Line {
  var line = Line {}
  for value in values { line.add(value) }
  line
}

pub fn Line.sum_xx(self) -> F64 { @count * (@count * @count - 1.0) / 12.0 }

// The change from one value to the next.
pub fn Line.slope(self) -> F64 {
  if @count < 2.0 { 0.0 } else { @sum_xy / @sum_xx() }
}

// The change from the first value to the last.
pub fn Line.change(self) -> F64 { @slope() * (@count - 1.0) }

// The line's height at a position, where the first value is at 0.
pub fn Line.at(self, position: F64) -> F64 { @mean + @slope() * (position - (@count - 1.0) / 2.0) }

// How much squared error the slope removes.
pub fn Line.explained(self) -> F64 { @slope() * @sum_xy }

// The squared error that's left.
pub fn Line.error(self) -> F64 { max(@sum_yy - @explained(), 0.0) }

// How freely the line's height can move at a position: the variance there, for noise of 1.
fn Line.slack(self, position: F64) -> F64 {
  offset = position - (@count - 1.0) / 2.0
  1.0 / @count + (if offset == 0.0 { 0.0 } else { offset * offset / @sum_xx() })
}

fn Line.reversed(self) -> Line { Line { ..self, sum_xy: -@sum_xy } }

// Two lines that share some values between them. The second begins at `at`.
pub data Cut { at: Size, left: Line, right: Line }

pub fn Cut.of(values: [F64], at: Size) -> Cut {
  Cut { at, left: Line.through(values[..at]), right: Line.through(values[at..]) }
}

// Returns the cut that leaves the least error. Lines that don't meet are charged `step_cost`, since
// they could otherwise bend to the noise around a corner.
pub fn Cut.best(values: [F64], step_cost: F64) -> Cut {
  require values.size >= 2

  var left = Line {}, lefts = List<Line>()
  lefts.reserve(values.size)
  for value in values {
    lefts.push(left)
    left.add(value)
  }

  var right = Line {}, best = Cut { at: 0, left, right }, least = F64.infinity()
  for at in reverse 1..values.size {
    right.add(values[at])
    cut = Cut { at, left: lefts[at], right: right.reversed() }
    cost = cut.cost(step_cost)
    if cost < least { (best, least) = (cut, cost) }
  }

  best
}

pub fn Cut.error(self) -> F64 { @left.error() + @right.error() }

pub fn Cut.cost(self, step_cost: F64) -> F64 { @error() + min(@strain(), step_cost) }

// How much error it would add, to make the lines meet at the first one's last value.
pub fn Cut.strain(self) -> F64 {
  corner = @left.count - 1.0
  (@right.at(-1.0) - @left.at(corner)).powi(2) / (@left.slack(corner) + @right.slack(-1.0))
}

// How far the second line starts above where the first one ends.
pub fn Cut.gap(self) -> F64 { @right.at(-0.5) - @left.at(@left.count - 0.5) }

// How far the shorter line strays from the course of the longer one.
pub fn Cut.divergence(self) -> F64 {
  turn = @right.slope() - @left.slope()
  reach = if @right.count <= @left.count { @right.count - 0.5 } else { 0.5 - @left.count }
  max(@gap().abs(), (@gap() + turn * reach).abs())
}

test "a line through exact values has no error, however large they are" {
  base = each(0.0, 1e12)
  line = Line.through([base + 1.0, base + 3.0, base + 5.0, base + 7.0])
  expect line.slope() == 2.0 and line.error() == 0.0 and line.at(0.0) == base + 1.0
}

test "the best cut is where the values break" {
  cut = Cut.best([1.0, 1.0, 1.0, 1.0, 9.0, 8.0, 7.0], step_cost: 1.0)
  expect cut.at == 4 and cut.error() == 0.0 and cut.gap() == 8.5
}

test "lines that meet at a corner are under no strain" {
  cut = Cut.best([1.0, 1.0, 1.0, 1.0, 2.0, 3.0, 4.0], step_cost: 1.0)
  expect cut.at == 4 and cut.strain() == 0.0
}
