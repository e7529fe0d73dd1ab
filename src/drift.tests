// What she hears of a swing whose middle climbs or falls.
import math { tau }
import ./event { Event }
import ./listening { Listener, after }
import ./signals { Deviation, Rows, Waveform, drifting, latency, noisy }

fn leak() -> List<F64> {
  List.filled_by(160, at => F64(200 + 10 * (at % 20) + 2 * at))
}

test "a slow leak is a swing that climbs" {
  var listener = after(leak(), each(true, false))
  expect listener.said_of_steadiness() == []
  trend = "v has been swinging between 200 and 708 since 09:00, about 20 minutes to a swing, and climbing overall."
  expect listener.ask(:whole_story)[1..] == [trend] and listener.ask(:summary)[0] == trend
}

test "a slow leak isn't steady with noise either" {
  expect after(noisy(leak(), 3.0, each(0..5)), each(true, false)).said_of_steadiness() == []
}

test "memory that leaks is one trend" {
  var listener = Listener.new()
  values = List.filled_by(300, at => F64(200 + 10 * (at % 20) + 2 * at))
  expect listener.feed(values, each(true, false), from: 106) == []
  expect listener.ask(:summary)[0]
    == "v has been swinging between 200 and 988 since 09:00, about 20 minutes to a swing, and climbing overall."
}

test "a leak after an outage is a swing that climbs" {
  var listener = after(latency(100.0)[..50] + leak(), each(true, false))
  expect listener.story() is [.., last]
    and (last.kind, last.first, last.last) == (:climbing_cycle, 50, 209)
}

fn traffic() -> List<F64> {
  List.filled_by(240, at => (100.0 + F64(at) / 2.0 + 20.0 * (tau * F64(at) / 24.0).sin()).round())
}

test "traffic that swings as it grows does so to the end" {
  var listener = after(traffic(), each(true, false))
  expect listener.said_of_steadiness() == []
  expect listener.story() is [only]
    and (only.kind, only.first, only.last) == (:climbing_cycle, 0, 239)
}

test "noise doesn't hide its swings" {
  var listener = after(noisy(traffic(), 2.5, each(0..5)), each(true, false))
  expect listener.said_of_steadiness() == []
  expect listener.story() is [.., last]
    and last.kind is :climbing_cycle
    and last.first < 24
    and last.last == 239
}

fn growing_traffic() -> List<F64> { drifting(300, 24.0, 30.0, 0.25) }

test "traffic that swings as it grows is one trend, to every key" {
  var listener = Listener.new()
  expect listener.feed(growing_traffic(), each(true, false), from: 121) == []
  expect listener.has_heard("and climbing overall.")
  trend = "v has been swinging between 74 and 204 since 09:00, about 24 minutes to a swing, and climbing overall."
  expect listener.ask(:summary)[0] == trend
  expect listener.ask(:whole_story)[1..] == [trend]
  expect listener.ask(:detail)[0] == "The climbing swing in v has 300 readings in about 5 hours."
}

test "its pieces are put right in one correction, and c tells just the trend" {
  var listener = Listener.new()
  news = listener.feed(growing_traffic(), is_live: true)
  expect news.filter(text => text.starts_with("Correction")) == [
    "Correction for v: the rises and falls that I reported from 09:00 were really part of a climbing swing.",
  ]
  expect listener.ask(:catch_up) is [_heading, trend, _progress]
    and trend.ends_with("and climbing overall.")
}

test "it's one trend with noise too" {
  var listener = Listener.new()
  expect listener.feed(noisy(growing_traffic(), 2.0, each(0..5)), each(true, false), from: 121)
    == []
  expect listener.ask(:whole_story) is [_overview, trend]
    and trend.ends_with("since 09:00, about 24 minutes to a swing, and climbing overall.")
}

test "a swing may fall overall, and a level one is worded as ever" {
  is_live = each(true, false)
  var falling = after(growing_traffic().map(value => 300.0 - value), is_live)
  expect falling.ask(:summary)[0]
    == "v has been swinging between 96 and 226 since 09:00, about 24 minutes to a swing, and falling overall."
  var level = after(drifting(300, 24.0, 30.0, 0.0), is_live)
  expect level.ask(:summary)[0]
    == "v has been swinging between 70 and 130 since 09:00, about 24 minutes to a swing."
}

test "a fast swing that grows isn't said to have stopped" {
  var listener = after(drifting(70, 10.0, 20.0, 0.5), each(true, false))
  expect not listener.has_heard("left its usual swing")
  expect listener.ask(:summary)[0]
    == "v has been swinging between 84 and 151 since 09:00, about 10 minutes to a swing, and climbing overall."
}

test "growing traffic that stops swinging is told" {
  var listener = Listener.new(), is_live = each(true, false)
  values = growing_traffic()[..192] + List.filled(108, 148.0)
  expect listener.feed(values[..241], is_live).any(text => text.contains("left its usual swing"))
  _ = listener.feed(values[241..], is_live)
  expect listener.ask(:summary)[0].contains("has been steady at 148")
}

test "traffic that stops growing is told once" {
  var listener = Listener.new(), is_live = each(true, false)
  values = growing_traffic()[..144] + drifting(156, 24.0, 30.0, 0.0).map(value => value + 36.0)
  news = listener.feed(values, is_live, from: 121)
  status = listener.ask(:summary)[0]
  expect status.starts_with("v has been swinging between 106 and 166 since 11:2")
    and status.ends_with("about 24 minutes to a swing, and no longer climbing.")
  expect news == (if is_live { [status] } else { List<Text>() })
}

// How far the middle of a swing moves in each repeat, as a percentage of its height.
type Percent = Int where 8 <= it <= 60
type SwingChange = stops | stops_growing | turns | jumps

test "a swing that grows is told once, and again only when it changes" (
  form: Waveform,
  period: Rows,
  phase: Rows,
  growth: Percent,
  is_up: Bool,
  change: SwingChange,
  deviation: Deviation,
  seed: u16,
  is_live: Bool,
) {
  set_time_limit(120s)
  (rate, end) = (F64(if is_up { growth } else { -growth }) / F64(period), 8 * period)
  truth = List.filled_by(13 * period, at => {
    (swing, since) = (form.at(at + phase, period), F64(at - end))
    1000.0
      + rate * F64(min(at, end))
      + if at < end {
        swing
      } else {
        match change {
          :stops => 0.0
          :stops_growing => swing
          :turns => swing - rate * since
          :jumps => swing + rate * since + 400.0
        }
      }
  })

  values = noisy(truth, F64(deviation), seed)
  (way, other_way) = if is_up { ("climbing", "falling") } else { ("falling", "climbing") }
  var listener = Listener.new()
  expect listener.feed(values[..end], is_live, from: 5 * period) == []
  expect listener.heard.filter(line => line.text.contains("has been swinging")) is [told]
    and told.text.ends_with("and {way} overall.")

  news = listener.feed(values[end..], is_live)
  expect listener.has_heard("left its usual swing") == (change is :stops)
  match change {
    :stops => {}
    :stops_growing => expect news is [only] and only.ends_with("and no longer {way}.")
    :turns => expect news is [only] and only.ends_with("and {other_way} overall.")
    :jumps => expect listener.story().has(Event { kind: :step_up, first: end - 1, last: end })
  }

  expect listener.said_backward(values) == []
}

test "a swing that climbs faster is the same trend" {
  values = growing_traffic() + drifting(200, 24.0, -30.0, 0.75).map(value => value + 75.0)
  var listener = Listener.new()
  expect listener.feed(values, each(true, false), from: 121) == []
  expect listener.story() is [only] and only.kind is :climbing_cycle
}

test "a drift that's too slight to see at first is put right once it shows" {
  var listener = Listener.new()
  news = listener.feed(drifting(800, 24.0, 30.0, 0.01), is_live: true, from: 121)
  expect news is [correction, trend]
    and correction.ends_with(
      "the regular swing that I reported from 09:00 was really part of a climbing swing."
    )
    and trend.ends_with("since 09:00, about 24 minutes to a swing, and climbing overall.")
}

test "level teeth that slip past the readings aren't drifting" {
  period = each(9.05, 11.9, 17.1)
  values = noisy(List.filled_by(400, at => F64(at) / period - (F64(at) / period).floor()), 0.0, 0)
  expect not after(values, each(true, false)).has_heard("overall")
}

test "a lone spike doesn't end a swing that has climbed far" {
  var values = drifting(400, 12.0, 20.0, 1.5), listener = Listener.new()
  values[351] += 50.0
  _ = listener.feed(values, each(true, false))
  expect listener.story().map(told => told.kind) == [:climbing_cycle, :spike]
}
