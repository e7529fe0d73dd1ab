// What she hears of changes that are dwarfed by an earlier one, such as an outage.
import ./event { Event, Kind }
import ./listening { Listener, after }
import ./signals { Deviation, Rows, Upheaval, latency, noisy, through }

test "latency that triples after an outage is a step" {
  var listener = Listener.new(), values = latency(300.0), is_live = each(true, false)
  expect listener.feed(values[..123], is_live).has("v stepped up from 100 to 300 at 11:00.")
  _ = listener.feed(values[123..], is_live)
  expect listener.ask(:summary)[0] == "v has been steady at 300 since 11:00."
}

test "it's a step with noise too, and the last steady stretch begins there" {
  var listener = after(noisy(latency(300.0), 3.0, each(0..5)), each(true, false))
  expect listener.heard.any(
    line => line.text.contains("stepped up") and line.text.ends_with("11:00.")
  )
  expect listener.story() is [.., step, last]
    and (step.kind, step.last) == (:step_up, 120)
    and (last.kind, last.first, last.last) == (:level, 120, 229)
}

test "noise after an outage isn't news" {
  var listener = Listener.new()
  news = listener.feed(noisy(latency(100.0), 3.0, each(0..10)), each(true, false))
  expect news is [.., last]
    and last.starts_with("v has been steady between")
    and last.ends_with("since 09:50.")
    and news.count(text => text.contains("since 09:50")) == 1
}

test "scattered counts after a burst aren't news" {
  counts = noisy(List.filled(200, 0.0), 1.0, each(0..5)).map(value => max(value.round(), 0.0))
  var listener = Listener.new()
  _ = listener.feed(List.filled(40, 0.0) + List.filled(10, 500.0) + counts[..20], is_live: true)
  expect listener.feed(counts[20..], is_live: true) == []
}

test "a climb after an outage is told as a climb" {
  values = latency(100.0)[..80] + through([(0, 100.0), (30, 160.0), (110, 160.0)])
  var listener = after(noisy(values, each(0.0, 1.0), each(0..3)), each(true, false))
  expect listener.story() is [.., climb, top]
    and (climb.kind, top.kind) == (:rise, :level)
    and (climb.first - 80).abs() <= 3
    and (climb.last - 110).abs() <= 3
}

test "a jump that an outage dwarfs is neither steady nor news, until it lasts" {
  var listener = Listener.new(), width = each(1, 2)
  _ = listener.feed(latency(100.0)[..120], is_live: true)
  expect listener.feed(List.filled(width, 300.0), is_live: true) == []
  expect listener.ask(:summary)[..2] == [
    "v was steady at 100 for 69 minutes, until 10:59.",
    "It's too early to tell where v is heading.",
  ]
  expect listener.feed(List.filled(60, 100.0), is_live: true) == []
}

test "one that doubles is a step, even in small whole numbers" {
  var listener = Listener.new()
  values = List.filled(20, 1.0) + List.filled(10, 50.0) + List.filled(20, 1.0) + [2.0, 2.0, 2.0]
  expect listener.feed(values, each(true, false)).has("v stepped up from 1 to 2 at 09:50.")
}

test "one that halves is a step, even in the middle of a climb" {
  climb = through([(0, 100.0), (60, 160.0)])
  var listener = after(latency(100.0)[..50] + climb + climb.map(value => value - 30.0), true)
  expect listener.heard.any(line => line.text == "v stepped down from 159 to 70 at 10:50.")
}

type Jump = halves | doubles | triples

test "a lasting jump that doubles or halves the value is a step, whatever came before" (
  upheaval: Upheaval,
  rows: Rows,
  plateau: Rows,
  jump: Jump,
  deviation: Deviation,
  seed: u16,
  is_live: Bool,
) {
  set_time_limit(120s)
  (later, kind) = match jump {
    :halves => (150.0, Kind.step_down)
    :doubles => (600.0, Kind.step_up)
    :triples => (900.0, Kind.step_up)
  }

  earlier = upheaval.values(300.0, rows) + List.filled(plateau, 300.0)
  values = noisy(earlier + List.filled(40, later), F64(deviation), seed)
  step = Event { kind, first: earlier.size - 1, last: earlier.size }

  // It's told by its third reading, and isn't taken back.
  var listener = Listener.new()
  _ = listener.feed(values[..step.last + 3], is_live)
  expect listener.heard.any(line => line.about == step)
  _ = listener.feed(values[step.last + 3..], is_live)
  expect listener.story().has(step)
}

test "a halving is a step even if the readings before it were calm by chance" {
  values = Upheaval.slow_recovery.values(300.0, 60) + List.filled(12, 300.0) + List.filled(3, 150.0)
  expect after(noisy(values, 1.0, 36), is_live: false)
    .has_heard("stepped down from 299.17 to 151.06")
}
