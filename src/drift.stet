// Follows the middle of a regular swing, which is the mean of one swing's values. README.md gives
// the rule for when it's climbing or falling.
import ./line { Cut, Line }

// The middle is taken at no more than this many places.
const most_places = 128

// A straight course for a swing's middle. `slope` is per value, and is 0 for a swing that's level.
pub data Course { origin: F64 = 0.0, slope: F64 = 0.0 }

pub fn Course.at(self, position: Int) -> F64 { @origin + @slope * F64(position) }

// Returns the same course, with positions counted from this one.
pub fn Course.from(self, position: Int) -> Course { Course { ..self, origin: @at(position) } }

// Returns how far each value is above the course.
pub fn Course.offsets(self, values: [F64]) -> List<F64> {
  List.filled_by(values.size, at => values[at] - @at(at))
}

// The means of runs of `length` values, which begin `stride` apart. A change of less than `least`
// in them doesn't count.
pub type Middles { means: List<F64>, length: Size, stride: Size, least: F64 }

pub fn Middles.of(values: [F64], length: Size, least: F64) -> Middles {
  require 0 < length <= values.size

  starts = values.size - length + 1
  stride = starts.ceil_div(most_places)
  means = List.filled_by(
    starts.ceil_div(stride),
    at => values[at * stride..][..length].sum() / F64(length),
  )
  Middles { means, length, stride, least }
}

// Returns the course of the means from this one on, if they climb or fall at an even rate.
fn Middles.sloping_course(self, from: Size) -> Course? {
  line = Line.through(@means[from..])
  if line.change().abs() < @least or line.explained() <= 6.0 * line.error() { return none }
  slope = line.slope() / F64(@stride)
  Course { origin: line.at(0.0) - slope * (F64(from * @stride) + F64(@length - 1) / 2.0), slope }
}

// Returns the course of the whole, which is level unless it climbs or falls at an even rate.
pub fn Middles.course(self) -> Course {
  @sloping_course(0) else Course { origin: @means.sum() / F64(@means.size) }
}

// Returns where the middle left a course that had this slope, and its course since, once that's
// plain.
pub fn Middles.find_turn(self, slope: F64) -> (Size, Course)? {
  swing = @length.ceil_div(@stride)
  error = Line.through(@means).error()
  if @means.size < 3 * swing or error < @least * @least { return none }
  cut = Cut.best(@means, step_cost: @least * @least * F64(swing))
  if cut.divergence() < 2.0 * @least or error < 3.0 * cut.error() { return none }

  // The first means after the turn have some values from before it.
  from = cut.at + swing / 2
  if @means.size - from < max(2 * swing, 8) { return none }
  turn = cut.at * @stride + @length / 2
  if @sloping_course(from) is some(course) { return (turn, course) }
  line = Line.through(@means[from..])
  has_leveled = (line.slope() / F64(@stride)).abs() < slope.abs() / 4.0
  if has_leveled { (turn, Course { origin: line.mean }) } else { none }
}
