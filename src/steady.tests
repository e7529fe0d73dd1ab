import ./listening { Listener, after }
import ./newsroom { Request }
import ./signals { Deviation, Rows, Upheaval, latency, noisy, through, wave }

test "noise is steady, and a slope, a step or a swing isn't" {
  by = Scale {}
  noise = noisy(List.filled(100, 5.0), 1.0, each(0..5))
  expect holds(noise, by) and any count in 16..40 { is_plain_noise(noise[..count]) }
  expect not holds(List.filled_by(12, at => F64(at)), by)
  expect not holds(List.filled(12, 1.0) + List.filled(12, 2.0), by)
  period = each(2..=14)
  expect not holds(List.filled_by(30, at => F64((at % period - period / 2).abs())), by)
}

test "equal values are steady, whatever they are" {
  values = List.filled(20, each(0.0, 0.1, -1e100))
  expect holds(values, Scale {}) and is_plain_noise(values)
}

test "a drift is steady only if it's slight beside both the value and the graph" {
  drift = List.filled_by(20, at => 1000.0 + F64(at))
  expect holds(drift, Scale { speck: 500.0 })
  expect not holds(drift, Scale { speck: 5.0 })
  expect not holds(drift.map(value => value - 500.0), Scale { speck: 500.0 })
}

test "the drop of a tooth doesn't make its climb pass for noise" {
  expect not is_plain_noise(List.filled_by(each(8..40), at => F64(7 * (at % 12) - at)))
}

// The rest of this file is about what she hears called steady.

test "a noisy plateau is one sentence" {
  var listener = Listener.new()
  news = listener.feed(noisy(List.filled(300, 50.0), 5.0, each(0..10)), each(true, false))
  expect news is [_opening, sentence]
    and sentence.starts_with("v has been steady between")
    and sentence.ends_with("since 09:00.")
}

test "a short, clean swing isn't steady" {
  swing = [50.0, 74.0, 88.0, 88.0, 74.0, 50.0, 26.0, 12.0, 12.0, 26.0]
  values = List.filled_by(28, at => swing[at % 10])
  expect after(values, each(true, false)).said_of_steadiness() == []
}

type Drift = Int where -20 <= it <= 40

// Each of these is 100 high, and comes after a value of 300. Teeth and swings have a period, and
// drift by some amount in each.
type Movement = teeth(Rows, Drift) | swing(Rows, Drift) | climb(Rows) | fall(Rows) | step

fn Movement.values(self) -> List<F64> {
  match self {
    :teeth(period, drift) =>
      List.filled_by(180, at => 300.0 + F64(100 * (at % period) + drift * at) / F64(period))
    :swing(period, drift) => {
      swing = wave(180, F64(period), 300.0, 50.0)
      List.filled_by(180, at => swing[at] + F64(drift * at) / F64(period))
    }
    :climb(rows) => through([(0, 300.0), (rows, 400.0), (rows + 50, 400.0)])
    :fall(rows) => through([(0, 300.0), (rows, 200.0), (rows + 50, 200.0)])
    :step => List.filled(50, 400.0)
  }
}

test "what plainly climbs, falls, steps or swings is never called steady" (
  upheaval: (Upheaval, Rows)?,
  plateau: Rows?,
  movement: Movement,
  deviation: Deviation,
  seed: u16,
  is_live: Bool,
) {
  set_time_limit(120s)
  earlier = if upheaval is some((kind, rows)) { kind.values(300.0, rows) } else { List<F64>() }
  truth = earlier + List.filled(plateau else 0, 300.0) + movement.values()
  var listener = Listener.new()
  for batch in noisy(truth, F64(deviation), seed).chunks(if is_live { 1 } else { 100 }) {
    _ = listener.feed(batch, is_live)
    _ = listener.ask(:summary)
  }

  for request in [Request.whole_story, :detail, :catch_up] { _ = listener.ask(request) }
  var untrue = List<Text>()
  for line in listener.heard {
    if line.about is some(told) and told.kind is :level and told.last > earlier.size + 3 {
      // It takes three readings to tell the start of a movement from a spike.
      covered = truth[max(told.first, earlier.size)..told.last - 2]
      if highest(covered) - lowest(covered) > 50.0 { untrue.push(line.text) }
    }
  }

  expect untrue == []
}

test "a step among the first readings of a plateau isn't taken into it" {
  values = latency(100.0)[..50 + each(5..12)] + List.filled(3, 150.0)
  var listener = Listener.new()
  _ = listener.feed(values, each(true, false))
  expect not listener.ask(:summary).any(text => text.contains("steady between 100 and 150"))
}

test "a plateau that ends with the start of a swing doesn't take in the rest of it" {
  values = noisy(List.filled(14, 300.0) + Movement.swing(12, 5).values()[..30], 2.0, 4)
  var listener = after(values, each(true, false))
  expect listener.story().all(told => told.kind is not :level or told.last <= 16)
}

test "a small tooth straight after a long fall isn't the fall leveling off" {
  values = Upheaval.slow_recovery.values(300.0, 39) + Movement.teeth(12, 0).values()[..30]
  var listener = after(noisy(values, 1.0, 1), each(true, false))
  expect listener.said_of_steadiness().all(text => text.contains("09:00") or text.contains("09:19"))
}
