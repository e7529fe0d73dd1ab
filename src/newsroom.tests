// What she hears of whole files, which have the column v and a row a minute from 09:00.
import ./event { Kind }
import ./listening { Listener, after }
import ./scale { highest, lowest }
import ./signals { Deviation, Rows, Upheaval, drifting, latency, noisy, through, wave }

test "a short, clean swing isn't steady" {
  swing = [50.0, 74.0, 88.0, 88.0, 74.0, 50.0, 26.0, 12.0, 12.0, 26.0]
  values = List.filled_by(28, at => swing[at % 10])
  expect after(values, each(true, false)).said_of_steadiness() == []
}

test "a noisy plateau is one sentence" {
  var listener = Listener.new()
  news = listener.feed(noisy(List.filled(300, 50.0), 5.0, each(0..10)), each(true, false))
  expect news is [_opening, sentence]
    and sentence.starts_with("v has been steady between")
    and sentence.ends_with("since 09:00.")
}

test "latency that triples after an outage is a step" {
  var listener = Listener.new(), values = latency(300.0), is_live = each(true, false)
  expect listener.feed(values[..123], is_live).has("v stepped up from 100 to 300 at 11:00.")
  _ = listener.feed(values[123..], is_live)
  expect listener.ask(:summary)[0] == "v has been steady at 300 since 11:00."
}

test "it's a step with noise too, and the last steady stretch begins there" {
  var listener = after(noisy(latency(300.0), 3.0, each(0..5)), each(true, false))
  expect listener.heard.any(
    line => line.text.contains("stepped up") and line.text.ends_with("11:00.")
  )
  expect listener.story() is [.., step, last]
    and (step.kind, step.last) == (:step_up, 120)
    and (last.kind, last.first, last.last) == (:level, 120, 229)
}

test "noise after an outage isn't news" {
  var listener = Listener.new()
  news = listener.feed(noisy(latency(100.0), 3.0, each(0..10)), each(true, false))
  expect news is [.., last]
    and last.starts_with("v has been steady between")
    and last.ends_with("since 09:50.")
    and news.count(text => text.contains("since 09:50")) == 1
}

type Drift = Int where -20 <= it <= 40

// Each of these is 100 high, and comes after a value of 300. Teeth and swings have a period, and
// drift by some amount in each.
type Movement = teeth(Rows, Drift) | swing(Rows, Drift) | climb(Rows) | fall(Rows) | step

fn Movement.values(self) -> List<F64> {
  match self {
    :teeth(period, drift) =>
      List.filled_by(180, at => 300.0 + F64(100 * (at % period) + drift * at) / F64(period))
    :swing(period, drift) => {
      swing = wave(180, F64(period), 300.0, 50.0)
      List.filled_by(180, at => swing[at] + F64(drift * at) / F64(period))
    }
    :climb(rows) => through([(0, 300.0), (rows, 400.0), (rows + 50, 400.0)])
    :fall(rows) => through([(0, 300.0), (rows, 200.0), (rows + 50, 200.0)])
    :step => List.filled(50, 400.0)
  }
}

test "what plainly climbs, falls, steps or swings is never called steady" (
  upheaval: (Upheaval, Rows)?,
  plateau: Rows?,
  movement: Movement,
  deviation: Deviation,
  seed: u16,
  is_live: Bool,
) {
  set_time_limit(120s)
  earlier = if upheaval is some((kind, rows)) { kind.values(300.0, rows) } else { List<F64>() }
  truth = earlier + List.filled(plateau else 0, 300.0) + movement.values()
  var listener = Listener.new()
  for batch in noisy(truth, F64(deviation), seed).chunks(if is_live { 1 } else { 100 }) {
    _ = listener.feed(batch, is_live)
    _ = listener.ask(:summary)
  }

  for request in [Request.whole_story, :detail, :catch_up] { _ = listener.ask(request) }
  var untrue = List<Text>()
  for line in listener.heard {
    if line.about is some(told) and told.kind is :level and told.last > earlier.size + 3 {
      // It takes three readings to tell the start of a movement from a spike.
      covered = truth[max(told.first, earlier.size)..told.last - 2]
      if highest(covered) - lowest(covered) > 50.0 { untrue.push(line.text) }
    }
  }

  expect untrue == []
}

type Jump = halves | doubles | triples

test "a lasting jump that doubles or halves the value is a step, whatever came before" (
  upheaval: Upheaval,
  rows: Rows,
  plateau: Rows,
  jump: Jump,
  deviation: Deviation,
  seed: u16,
  is_live: Bool,
) {
  set_time_limit(120s)
  (later, kind) = match jump {
    :halves => (150.0, Kind.step_down)
    :doubles => (600.0, Kind.step_up)
    :triples => (900.0, Kind.step_up)
  }

  earlier = upheaval.values(300.0, rows) + List.filled(plateau, 300.0)
  values = noisy(earlier + List.filled(40, later), F64(deviation), seed)
  step = Event { kind, first: earlier.size - 1, last: earlier.size }

  // It's told by its third reading, and isn't taken back.
  var listener = Listener.new()
  _ = listener.feed(values[..step.last + 3], is_live)
  expect listener.heard.any(line => line.about == step)
  _ = listener.feed(values[step.last + 3..], is_live)
  expect listener.story().has(step)
}

test "a halving is a step even if the readings before it were calm by chance" {
  values = Upheaval.slow_recovery.values(300.0, 60) + List.filled(12, 300.0) + List.filled(3, 150.0)
  expect after(noisy(values, 1.0, 36), is_live: false)
    .has_heard("stepped down from 299.17 to 151.06")
}

test "a climb after an outage is told as a climb" {
  values = latency(100.0)[..80] + through([(0, 100.0), (30, 160.0), (110, 160.0)])
  var listener = after(noisy(values, each(0.0, 1.0), each(0..3)), each(true, false))
  expect listener.story() is [.., climb, top]
    and (climb.kind, top.kind) == (:rise, :level)
    and (climb.first - 80).abs() <= 3
    and (climb.last - 110).abs() <= 3
}

test "a jump that an outage dwarfs is neither steady nor news, until it lasts" {
  var listener = Listener.new(), width = each(1, 2)
  _ = listener.feed(latency(100.0)[..120], is_live: true)
  expect listener.feed(List.filled(width, 300.0), is_live: true) == []
  expect listener.ask(:summary)[..2] == [
    "v was steady at 100 for 69 minutes, until 10:59.",
    "It's too early to tell where v is heading.",
  ]
  expect listener.feed(List.filled(60, 100.0), is_live: true) == []
}

test "one that doubles is a step, even in small whole numbers" {
  var listener = Listener.new()
  values = List.filled(20, 1.0) + List.filled(10, 50.0) + List.filled(20, 1.0) + [2.0, 2.0, 2.0]
  expect listener.feed(values, each(true, false)).has("v stepped up from 1 to 2 at 09:50.")
}

test "one that halves is a step, even in the middle of a climb" {
  climb = through([(0, 100.0), (60, 160.0)])
  var listener = after(latency(100.0)[..50] + climb + climb.map(value => value - 30.0), true)
  expect listener.heard.any(line => line.text == "v stepped down from 159 to 70 at 10:50.")
}

test "a step among the first readings of a plateau isn't taken into it" {
  values = latency(100.0)[..50 + each(5..12)] + List.filled(3, 150.0)
  var listener = Listener.new()
  _ = listener.feed(values, each(true, false))
  expect not listener.ask(:summary).any(text => text.contains("steady between 100 and 150"))
}

test "scattered counts after a burst aren't news" {
  counts = noisy(List.filled(200, 0.0), 1.0, each(0..5)).map(value => max(value.round(), 0.0))
  var listener = Listener.new()
  _ = listener.feed(List.filled(40, 0.0) + List.filled(10, 500.0) + counts[..20], is_live: true)
  expect listener.feed(counts[20..], is_live: true) == []
}

test "a plateau that ends with the start of a swing doesn't take in the rest of it" {
  values = noisy(List.filled(14, 300.0) + Movement.swing(12, 5).values()[..30], 2.0, 4)
  var listener = after(values, each(true, false))
  expect listener.story().all(told => told.kind is not :level or told.last <= 16)
}

test "a small tooth straight after a long fall isn't the fall leveling off" {
  values = Upheaval.slow_recovery.values(300.0, 39) + Movement.teeth(12, 0).values()[..30]
  var listener = after(noisy(values, 1.0, 1), each(true, false))
  expect listener.said_of_steadiness().all(text => text.contains("09:00") or text.contains("09:19"))
}

test "a swing and a half isn't one climb" {
  var listener = after(List.filled(40, 100.0) + drifting(42, 16.0, 20.0, -0.5), each(true, false))
  expect listener.ask(:whole_story)[2..7] == [
    "v climbed from 100 to 118 for 4 minutes, until 09:44.",
    "v fell from 118 to 74 for 8 minutes, until 09:52.",
    "v climbed from 74 to 110 for 8 minutes, until 10:00.",
    "v fell from 110 to 66 for 8 minutes, until 10:08.",
    "v climbed from 66 to 102 for 8 minutes, until 10:16.",
  ]
  expect not listener.heard.any(line => line.text.contains("from 66 to 118"))
}

test "a swing that grows isn't one fall" {
  listener = after(drifting(70, 10.0, 20.0, 0.5), each(true, false))
  expect not listener.heard.any(line => line.text.contains("from 151 to 104"))
}

test "a value that's said to go from A to B was at A first, however it wanders" (
  moves: List<i8>,
  seed: u16,
  is_live: Bool,
) {
  set_time_limit(120s)
  var values = noisy(moves.map(move => F64(move)) + List.filled(200, 0.0), 1.0, seed)
  for at in 1..values.size { values[at] += values[at - 1] }
  values = noisy(values, 0.0, 0)
  expect after(values, is_live).said_backward(values) == []
}

test "a change in any column is news, and is there when she catches up" {
  var listener = Listener.new()
  _ = listener.hear("a,b,c\n{"1,1,1\n".repeat(30)}")
  (name, row) = each(("a", "9,1,1\n"), ("b", "1,9,1\n"), ("c", "1,1,9\n"))
  listener.miss(row)
  step = "{name} stepped up from 1 to 9 at line 32."
  expect listener.room.has_news() and listener.news() == [step]
  expect not listener.room.has_news() and listener.ask(:catch_up).has(step)
}

test "trouble with the file is news, though the story is the same" {
  var listener = after(List.filled(30, 1.0), is_live: false)
  expect not listener.room.has_news()
  listener.room.note_trouble("it's gone")
  expect listener.room.has_news()
}
