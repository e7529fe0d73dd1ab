// What she hears of a rise or a fall that changes its pace.
import ./listening { Listener, after }
import ./signals { in_tenths, noisy, through }

// Returns a creep from 100 to 130 at 10:40, which then gains this much in each of 60 rows.
fn creep_then(gain: F64) -> List<F64> {
  through([(0, 100.0), (100, 130.0), (161, 130.0 + 61.0 * gain)])
}

test "a creep that races away is climbing faster, once and to every key" {
  ((gain, top), is_live) = (each((3.0, "310.0"), (31.0, "1990.0")), each(true, false))
  var listener = Listener.new(), values = in_tenths(creep_then(gain))
  expect listener.feed(values[..113], is_live).last() is some(news)
    and news.starts_with("v has been climbing faster since 10:40, from 130.0 to ")
  expect listener.feed(values[113..], is_live) == []
  trend = "v has been climbing faster since 10:40, from 130.0 to {top}."
  expect listener.ask(:summary)[0] == trend
  expect listener.ask(:whole_story)[1..]
    == ["v climbed from 100.0 to 130.0 for 100 minutes, until 10:40.", trend]
  expect listener.ask(:detail)[0] == "The faster rise in v has 61 readings in 1 hour."
}

test "so may a fall be falling faster" {
  var listener = Listener.new()
  _ = listener.feed(in_tenths(creep_then(3.0).map(value => 500.0 - value)), each(true, false))
  expect listener.ask(:summary)[0] == "v has been falling faster since 10:40, from 370.0 to 190.0."
}

test "a creep that only triples its pace is the same trend" {
  var listener = Listener.new()
  expect listener.feed(in_tenths(creep_then(0.9)), is_live: true, from: 101) == []
}

type CreepLength = Int where 24 <= it <= 500

// A new pace, as a multiple of the old one.
table Pace | factor: F64 | is_news: Bool {
  slower   | 0.5         | false
  same     | 1.0         | false
  tripled  | 3.0         | false
  sixfold  | 6.0         | true
  tenfold  | 10.0        | true
  runaway  | 300.0       | true
}

test "a rise or a fall that gets far faster is told once, and no other change of pace is" (
  length: CreepLength,
  pace: Pace,
  is_up: Bool,
  has_plateau: Bool,
  has_noise: Bool,
  seed: u16,
  is_live: Bool,
) {
  set_time_limit(120s)
  (start, way) = (if has_plateau { 40 } else { 0 }, if is_up { "climbing" } else { "falling" })
  corner = start + length
  truth = List.filled_by(corner + 60, at => {
    gain = F64(at.clamp(start, corner) - start) + pace.factor * F64(max(at - corner, 0))
    100_000.0 + if is_up { gain } else { -gain }
  })

  values = noisy(truth, if has_noise { 0.3 } else { 0.0 }, seed)
  var listener = Listener.new()
  _ = listener.feed(values[..corner + 1], is_live)
  news = listener.feed(values[corner + 1..corner + 13], is_live)
  expect news.any(text => text.starts_with("v has been {way} faster since")) == pace.is_news
  expect listener.feed(values[corner + 13..], is_live) == []
  expect listener.heard.count(line => line.text.contains("faster"))
    == (if pace.is_news { 1 } else { 0 })
  expect listener.ask(:summary)[0].contains("{way} faster") == pace.is_news
  if pace.is_news {
    expect listener.story() is [.., slow, fast]
      and slow.last == fast.first
      and (fast.first - corner).abs() <= 2
  } else {
    expect news == []
  }

  expect listener.said_backward(values) == []
}

test "a faster rise levels off like any other" {
  var listener = Listener.new()
  news = listener.feed(creep_then(3.0) + List.filled(20, 310.0), each(true, false))
  expect news.last()
    == "v climbed faster for 1 hour, from 130 to 310, and is now leveling off at 310."
}

test "what only wanders, or climbs evenly through noise, isn't said to get faster" {
  set_time_limit(120s)
  (drift, seed) = (each(0.0, 0.3), each(0..10))
  var walk = noisy(List.filled(600, drift), 1.0, seed)
  for at in 1..walk.size { walk[at] += walk[at - 1] }
  climb = noisy(through([(0, 0.0), (600, 30.0 + 600.0 * drift)]), 2.0, seed)
  expect not [walk, climb].any(values => after(values, is_live: true).has_heard("faster"))
}
