import math { tau }
import ./event { Event }
import ./listening { Listener, after }
import ./signals { noisy }

// Returns the verdict on each value but the first, after a plateau at 0 with noise of deviation 1.
fn verdicts(values: [F64]) -> List<Verdict> {
  var scatter = Scatter.after([0.0], values[0], Scale { noise: 1.0 }) else panic("it isn't far")
  var found = List<Verdict>()
  for value in values[1..] { found.push(scatter.add(value)) }
  found
}

test "it's only noise if it stays about the old middle" {
  middle = each(0.0, 40.0)
  values = [40.0] + noisy(List.filled(19, middle), 20.0, each(0..5))
  expect verdicts(values).last() == if middle == 0.0 { Verdict.noise } else { Verdict.not_noise }
}

test "a step or a spike isn't held back, and a steep climb only for two readings" {
  expect verdicts([50.0, 51.0, 49.0]) == [:has_shape, :has_shape]
  expect verdicts([50.0, 1.0, -1.0]) == [:has_shape, :has_shape]
  expect verdicts([50.0, 100.0, 150.0, 200.0]) == [:may_be_noise, :may_be_noise, :has_shape]
}

// The rest of this file is what she hears of a plateau whose noise changes.

// Returns whole numbers about 50, whose noise has a deviation of 0.5 and then of `deviation`.
fn noisier(deviation: F64, seed: Int) -> List<F64> {
  values =
    noisy(List.filled(100, 50.0), 0.5, seed) + noisy(List.filled(150, 50.0), deviation, seed + 1000)
  values.map(value => value.round())
}

// Its first wild reading can't be told from a step, and a few more may look like a slope by chance.
test "a plateau that gets far noisier costs about one step and its correction" {
  set_time_limit(120s)
  deviation = each(2.5, 12.0, 100.0)
  var counts = List<Size>(), whole_plateaus = 0
  for seed in 0..100 {
    var listener = Listener.new()
    counts.push(listener.feed(noisier(deviation, seed), is_live: true, from: 100).size)
    if listener.story() is [only] and only.kind is :level { whole_plateaus += 1 }
  }

  expect counts.sum() <= 250 and counts.count(count => count > 3) <= 10
  expect whole_plateaus >= 90
}

test "nothing more is said of it, and it's one steady stretch" {
  var listener = Listener.new()
  expect listener.feed(noisier(12.0, 2), is_live: true, from: 100) == [
    "v stepped up from 50 to 81 at 10:40.",
    "Correction for v: the step up that I reported at 10:40 was really part of a steady stretch.",
  ]
  expect listener.story() == [Event { kind: :level, first: 0, last: 249 }]
  var latecomer = after(noisier(12.0, 2), is_live: false)
  expect latecomer.story() == listener.story()
}

test "a plateau that gets far calmer isn't news" {
  var listener = Listener.new()
  values = noisier(12.0, each(0..5)).reversed()
  expect listener.feed(values, is_live: true, from: 100) == []
}

test "a step isn't held back with the noise" {
  count = each(110, 140)
  var listener = Listener.new()
  _ = listener.feed(noisier(12.0, 2)[..count], is_live: true)
  expect listener.feed([500.0, 500.0, 500.0], is_live: true)
    .any(text => text.contains("stepped up from") and text.contains(" to 500 "))
}

test "fast teeth and ringing aren't taken for a noisier plateau" {
  (period, is_ringing) = (each(4.6, 7.5, 8.5), each(true, false))
  movement = List.filled_by(24, at => {
    phase = F64(at) / period
    if is_ringing {
      80.0 * (tau * phase).cos() * F64(0.85).powi(at)
    } else {
      80.0 - 160.0 * (phase - phase.floor())
    }
  })

  values = noisy(List.filled(60, 0.0) + movement, 0.5, 0)
  var listener = after(values, each(true, false))
  expect listener.story().all(told => told.kind is not :level or told.last <= 62 or told.first > 70)
}
