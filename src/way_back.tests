// What she hears when a step is undone.
import ./event { Event }
import ./listening { Listener }
import ./series { Series }
import ./signals { add_reading, noisy }
import ./story { Story }

test "a count that misses a sample and catches up isn't left at twice its size" {
  var listener = Listener.new()
  news =
    listener.feed(List.filled(40, 100) + [0, 200] + List.filled(5, 100), is_live: true, from: 40)
  way_back = "v stepped down from 200 to 100 at 09:42."
  expect news.last() == way_back and listener.ask(:whole_story).has(way_back)
}

test "nor is a brief hump left as a step up" {
  var listener = Listener.new()
  news = listener.feed(
    List.filled(40, 100) + [500, 900, 500] + List.filled(5, 100),
    is_live: true,
    from: 40,
  )
  way_back = "v stepped down from 500 to 100 at 09:43."
  expect news == ["v stepped up from 100 to 500 at 09:40.", way_back]
  expect listener.ask(:whole_story).has(way_back)
}

// How far a value is from its plateau, in hundreds.
type Offset = Int where -8 <= it <= 8 and it != 0

// A value stays at the first of these for some readings, and then has the rest.
type Excursion = List<Offset> where 1 <= it.size <= 4
type Stay = Int where 0 <= it <= 30

// Returns where the last step or slope has left the value, if any step still stands. A slope that
// passes through 1000 is a way back.
fn left_at(told: [Event], values: [F64]) -> F64? {
  moves = told.filter(each => each.kind is :step_up | :step_down or each.kind.is_slope())
  if moves.all(each => each.kind.is_slope()) { return none }
  last = try moves.max_by(each => each.last)
  (from, to) = (values[last.first], values[last.last])
  if last.kind.is_slope() and min(from, to) <= 1000.0 <= max(from, to) { 1000.0 } else { to }
}

test "whatever way a value takes back to its plateau, no step leaves it elsewhere" (
  excursion: Excursion,
  stay: Stay,
  has_noise: Bool,
  seed: u16,
  is_live: Bool,
) {
  set_time_limit(120s)
  offsets =
    List.filled(40, 0) + List.filled(stay, Int(excursion[0])) + excursion.map(each => Int(each))
  truth = (offsets + List.filled(40, 0)).map(offset => F64(1000 + 100 * offset))
  values = noisy(truth, if has_noise { 2.0 } else { 0.0 }, seed)
  farthest = F64(100 * (excursion.map(each => each.abs()).max() else panic("it isn't empty")))

  // The news is all of the story, so this is what she believes from the fifth reading on. The
  // wait for a plateau that may be getting noisier stays.
  var column = Series.new("v"), story = Story.new()
  for at, value in values {
    add_reading(edit column, value)
    if not is_live and at < values.size - 1 { continue }
    story.update(column)
    is_waiting_for_noise = story.readings().count <= at
    if at >= offsets.size + 4
        and not is_waiting_for_noise
        and left_at(story.events, values) is some(believed) {
      expect (believed - 1000.0).abs() <= min(farthest / 2.0, 150.0)
    }
  }
}

test "a way back that a later look at the plateau takes away is put back at once" {
  var listener = Listener.new()
  later = each([800, 800, 800, 900, 1500, 1200][..], [700, 700, 700, 700, 1800, 1800, 1200][..])
  values = List.filled(40, 1000) + later + List.filled(40, 1000)
  _ = listener.feed(values, is_live: true)
  expect listener.ask(:whole_story).last_where(text => text.contains("stepped")) is some(step)
    and step.contains(" to 1000 at ")
}
