// What she hears when a regular swing stops, shifts, or changes its pace or its height.
import math { tau }
import ./listening { Listener, after }
import ./signals { Deviation, Rows, Waveform, drifting, in_tenths, noisy, through, wave }

test "teeth or a square wave that stop at their middle have stopped swinging" {
  (form, period, phase, growth) = each(
    (Waveform.teeth, Rows(53), 0, 8.0),
    (Waveform.square, Rows(15), 2, 25.0),
    (Waveform.square, Rows(49), 0, -24.0),
  )
  swings =
    List.filled_by(8 * period, at => form.at(at + phase, period) + growth * F64(at) / F64(period))
  values = noisy(swings + List.filled(3 * period, 8.0 * growth), 0.0, 0)
  var listener = after(values, each(true, false))
  expect listener.ask(:summary)[0].starts_with("v left its usual swing, and has been steady")
}

test "lone dips don't hide that a swing has stopped" {
  swings = wave(104, 26.0, 50.0, 45.0).map(value => value.round())
  values = swings + [-9.0] + List.filled(12, 50.0) + [-35.0] + List.filled(100, 50.0)
  var listener = Listener.new()
  expect listener.feed(values[..124], is_live: true, from: 104) == [
    "v had a lone dip to -9 at 10:44, and came back to 50.",
    "v had a lone dip to -35 at 10:57, and came back to 50.",
    "v left its usual swing, and has been steady at 50 since 10:47.",
  ]
  expect listener.feed(values[124..], is_live: true) == []
}

test "teeth that give way to a climb have stopped, and a later dip isn't one of them" {
  teeth = List.filled_by(150, at => F64(130 - 2 * (at % 30)))
  values = teeth + List.filled_by(33, at => F64(140 + 10 * (at / 11))) + [70.0]
  var listener = Listener.new()
  expect listener.feed(values[..175], is_live: true, from: 150)
    == ["v left its usual swing, and has been climbing since 11:32, from 140 to 160."]
  _ = listener.feed(values[175..] + List.filled(60, 160.0), is_live: true)
  expect listener.has_heard("was only a lone dip to 70.")
  expect listener.ask(:whole_story)[1].starts_with("v swung between 72 and 140,")
}

test "regular spikes don't put off the news that a swing is over" {
  swings = List.filled_by(90, at => 1000.0 - Waveform.square.at(at + 5, 15))
  pulses = List.filled_by(30, at => if at % 6 < 4 { 830.0 } else { 930.0 })
  var listener = Listener.new()
  news = listener.feed(swings + [920.0, 890.0, 960.0, 930.0] + pulses, is_live: true, from: 90)
  expect news.any(text => text.starts_with("v left its usual swing"))
}

test "a swing whose middle shifts is told again, and hasn't stopped" {
  shift = through([(0, 0.0), (200, 0.0), (206, 40.0), (400, 40.0)])
  swing = drifting(400, 24.0, 30.0, each(0.0, 0.25))
  var listener = Listener.new()
  news = listener.feed(List.filled_by(400, at => swing[at] + shift[at]), is_live: true, from: 121)
  expect news is [only] and only.starts_with("v has been swinging")
}

test "a swing that shifts without a jump is told again in under three swings" {
  shift = through([(0, 0.0), (200, 0.0), (206, 70.0), (272, 70.0)])
  swing = drifting(272, 24.0, 30.0, each(0.0, 0.25))
  var listener = Listener.new()
  news = listener.feed(List.filled_by(272, at => swing[at] + shift[at]), is_live: true, from: 121)
  expect news is [only] and only.starts_with("v has been swinging")
}

test "a swing that a step ends doesn't keep the readings that had left its band" {
  values = List.filled_by(140, at => {
    1000.0 + Waveform.square.at(at, 16) + 30.0 * F64((at - 95).clamp(0, 4))
  })

  var listener = after(noisy(values, 1.0, each(0..5)), is_live: true)
  expect listener.story().first_where(told => told.kind.is_cycle()) is some(first)
    and first.last < 100
}

test "a swing that jumps above its band to another pace is told at once" {
  values = drifting(144, 24.0, 30.0, 0.0) + drifting(60, 10.0, 30.0, 0.0).map(value => value + 60.0)
  var listener = Listener.new(), is_live = each(true, false)
  expect listener.feed(values[..147], is_live).last() == "v stepped up from 92 to 160 at 11:24."
  _ = listener.feed(values[147..], is_live)
  expect listener.ask(:whole_story)[1..] == [
    "v swung between 70 and 130, about 24 minutes to a swing, for 143 minutes, until 11:23.",
    "v stepped up from 92 to 160 at 11:24.",
    "v has been swinging between 131 and 189 since 11:24, about 10 minutes to a swing.",
  ]
  expect not listener.has_heard("left its usual swing")
}

test "one that gets there without a jump is told by its fifth reading" {
  end = each(146, 150, 154, 158)
  values = noisy(wave(end, 24.0, 100.0, 30.0) + wave(60, 10.0, 160.0, 30.0), 0.0, 0)
  var listener = Listener.new()
  expect listener.feed(values[..end + 5], is_live: true, from: end) != []
  _ = listener.feed(values[end + 5..], is_live: true)
  expect listener.ask(:whole_story)[1].starts_with("v swung between 70 and 130,")
  expect listener.ask(:summary)[0].ends_with("about 10 minutes to a swing.")
  expect not listener.has_heard("left its usual swing")
}

test "a swing that slows down is told again, and hasn't stopped" {
  (drift, deviation) = (each(0.0, 0.25), each(0.0, 2.0))
  slower = drifting(400, 30.0, 30.0, drift)
  values = noisy(drifting(200, 20.0, 30.0, drift) + slower[200..], deviation, each(0..5))
  var listener = Listener.new()
  expect listener.feed(values, is_live: true, from: 121) is [only]
    and only.starts_with("v has been swinging")
}

test "a swing that leaves its band at a somewhat different pace isn't waited for as a drift" {
  shift = through([(0, 0.0), (12, 120.0), (72, 120.0)])
  later = wave(72, each(30.0, 60.0, 72.0), 1000.0, 50.0)
  values = wave(288, 48.0, 1000.0, 50.0) + List.filled_by(72, at => later[at] + shift[at])
  var listener = Listener.new()
  expect listener.feed(noisy(values, 1.0, each(0..3)), is_live: true, from: 288) != []
}

test "a square wave that grows by half hasn't stepped" {
  values = List.filled_by(300, at => Waveform.square.at(at, 20) * if at < 155 { 1.0 } else { 1.5 })
  var listener = Listener.new()
  expect listener.feed(values, is_live: true, from: 120) == []
}

test "a swing that triples has left its usual swing, and isn't said to have stopped" {
  var listener = Listener.new()
  values = wave(192, 24.0, 100.0, 20.0) + wave(144, 24.0, 100.0, 60.0)
  _ = listener.feed(in_tenths(values), each(true, false))
  expect listener.ask(:summary)[0].starts_with("v has been swinging between 40.0 and 160.0 since ")
  expect listener.ask(:summary)[0].ends_with(", about 24 minutes to a swing.")
  expect not listener.has_heard("stopped")
  expect listener.heard.all(
    line => not line.text.contains("left") or line.text.starts_with("v left its usual swing, and ")
  )
}

// How much higher and faster a swing gets.
table Resizing | height: F64 | speed: F64 {
  triples      | 3.0         | 1.0
  shrinks      | 0.25        | 1.0
  slows        | 1.0         | 0.4
  hurries      | 1.0         | 2.5
  rolls        | 4.0         | 0.3
}

test "a swing that goes on, at any height or pace, is never said to have stopped" (
  period: Rows,
  phase: Rows,
  resizing: Resizing,
  deviation: Deviation,
  seed: u16,
) {
  set_time_limit(120s)
  end = 6 * period + phase
  truth = List.filled_by(end + 5 * period, at => {
    turns = (F64(min(at, end)) + resizing.speed * F64(max(at - end, 0))) / F64(period)
    1000.0 + 50.0 * (if at < end { 1.0 } else { resizing.height }) * (tau * turns).sin()
  })

  listener = after(noisy(truth, F64(deviation), seed), is_live: true)
  expect not listener.has_heard("stopped swinging")
}

// What may happen to a swing. She has to be told within 16 readings more than this many `swings`.
table Upset          | swings: F64 {
  stops              | 1.5
  stops_and_dips     | 1.5
  climbs_away        | 1.5
  shifts             | 2.5
  shifts_and_hurries | 1.5
}

test "a swing that has plainly changed doesn't go untold for long" (
  form: Waveform,
  period: Rows,
  phase: Rows,
  upset: Upset,
  is_up: Bool,
  deviation: Deviation,
  seed: u16,
) {
  set_time_limit(120s)
  (end, ramp) = (6 * period, 1 + seed % (period / 2))
  truth = List.filled_by(end + 16 + (upset.swings * F64(period)).to_int_clamped(0, 1000), at => {
    (swing, since) = (form.at(at + phase, period), at - end)
    shift = 120.0 * F64((since + 1).clamp(0, ramp)) / F64(ramp)
    match upset {
      _ if since < 0 => swing
      :stops => 0.0
      :stops_and_dips => if since % 11 == ramp % 11 { -80.0 } else { 0.0 }
      :climbs_away => form.at(end + phase, period) + 200.0 * F64(since) / F64(period)
      :shifts => swing + shift
      :shifts_and_hurries => form.at(end + phase + 5 * since / 2, period) + shift
    }
  })

  values =
    noisy(truth.map(value => 1000.0 + if is_up { value } else { -value }), F64(deviation), seed)
  var listener = Listener.new()
  expect listener.feed(values[..end], is_live: true).last()?.contains("has been swinging") == true

  // To hear of a dip isn't to hear of the change.
  news = listener.feed(values[end..], is_live: true)
  expect news.any(text => not ["lone", "spik", "dip"].any(word => text.contains(word)))

  // The old swing doesn't take in what came after it.
  expect listener.story().first_where(told => told.kind.is_cycle()) is some(first)
    and first.last < end + period
}
