// What she hears of a steady value that sticks at one number.
import ./listening { Listener, after }
import ./signals { Rows, noisy }

// The first 50 digits of pi, which pass for a noisy count.
fn digits() -> List<F64> {
  "31415926535897932384626433832795028841971693993751".bytes.map(digit => F64(digit - '0'))
}

test "a count that dies is told by its sixteenth reading, and only once" {
  (value, is_live) = (each(0.0, 5.0), each(true, false))
  (values, flat) = (digits() + List.filled(100, value), "v has been steady at {value} since 09:50.")
  var listener = Listener.new()
  expect listener.feed(values[..66], is_live).last() == flat
  expect listener.feed(values[66..], is_live) == []
  expect listener.ask(:summary)[0] == flat
  expect listener.ask(:whole_story)[1..]
    == ["v was steady between 0 and 9 for 49 minutes, until 09:49.", flat]
  expect not listener.has_heard("no clear trend")
}

test "a dead count is told when it moves again" {
  var listener = Listener.new(), is_live = each(true, false)
  values = digits() + List.filled(30, 0.0) + digits()
  _ = listener.feed(values[..80], is_live)
  expect listener.feed(values[80..84], is_live) == ["v stepped up from 0 to 3 at 10:20."]
  _ = listener.feed(values[84..], is_live)
  expect listener.ask(:summary)[0] == "v has been steady between 0 and 9 since 10:20."
  expect listener.ask(:whole_story).has("v was steady at 0 for 29 minutes, until 10:19.")
}

test "a count that's nearly always 0 hasn't died, and each lone 1 is news" {
  values = List.filled_by(200, at => if at is 20 | 47 | 110 | 131 { 1.0 } else { 0.0 })
  var listener = Listener.new()
  expect listener.feed(values, is_live: true)[1..] == [
    "v has been steady at 0 since 09:00.",
    "v stepped up from 0 to 1 at 09:20.",
    "Correction for v: the step up that I reported at 09:20 was only a lone spike to 1. It came back to 0.",
    "v had a lone spike to 1 at 09:47, and came back to 0.",
    "v had a lone spike to 1 at 10:50, and came back to 0.",
    "v had a lone spike to 1 at 11:11, and came back to 0.",
  ]
}

// What a steady value is made of. Each changes at well over half of its readings.
table Noise | middle: F64 | deviation: F64 {
  units     | 2.0         | 1.5
  handfuls  | 4.0         | 2.0
  tens      | 10.0        | 3.0
  hundreds  | 500.0       | 20.0
}

// Returns whole numbers, of which none is negative.
fn Noise.values(self, count: Size, seed: Int) -> List<F64> {
  noisy(List.filled(count, @middle), @deviation, seed).map(value => max(value.round(), 0.0))
}

type Standstill = Int where 16 <= it <= 320

test "a steady value that sticks at any number is told, and again when it moves" (
  noise: Noise,
  lively: Rows,
  is_zero: Bool,
  standstill: Standstill,
  seed: u16,
  is_live: Bool,
) {
  set_time_limit(120s)
  stuck = if is_zero { 0.0 } else { noise.middle }
  before = noise.values(40 + lively, seed) + [noise.middle + 1.0]
  var listener = Listener.new()
  _ = listener.feed(before, is_live)
  news = listener.feed(List.filled(16, stuck), is_live)
  expect news.any(text => text.contains("has been steady at {stuck} since"))
  expect listener.feed(List.filled(standstill - 16, stuck), is_live: true) == []

  // Whatever it does next, she hears of it, and the standstill stays as it was.
  later = [noise.middle + 1.0] + noise.values(60, seed + 1)
  expect listener.feed(later[..3], is_live: true) != []
  _ = listener.feed(later[3..], is_live)
  expect listener.ask(:whole_story).any(text => text.starts_with("v was steady at {stuck} for"))
  expect listener.story().any(told => told.kind is :level and told.first == before.size)
}

test "it's told even if its last few readings passed for a step" {
  values = Noise.handfuls.values(60, 12321) + [5.0] + List.filled(16, 4.0)
  var listener = Listener.new()
  expect listener.feed(values, is_live: true).last() == "v has been steady at 4 since 10:01."
}

test "it takes changes at half of the last 40 readings" {
  // Each digit comes twice, and no two that follow one another are the same.
  var values = digits().filter(digit => digit > 0.0), changes = each(19, 20)
  values.dedup()
  values = digits() + values[..20].flat_map(digit => List.filled(2, digit))
  if changes == 19 { values.grow_by(2, values[values.size - 1]) }
  var listener = after(values + List.filled(16, 5.0), each(true, false))
  expect listener.has_heard("steady at 5") == (changes == 20)
}

test "a value that only flickers in its last digit isn't news when it stands still" {
  values = noisy(List.filled(1000, each(50.0, 50.5)), 0.5, each(0..5)).map(value => value.round())
  expect not after(values, is_live: true).has_heard("steady at")
}
