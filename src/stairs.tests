// What she hears of a value that climbs or falls in even steps.
import random
import ./listening { Listener, after }
import ./signals { Deviation, noisy, through }

// A job adds 50 every ten minutes.
fn disk(count: Size) -> List<F64> { List.filled_by(count, at => F64(1000 + 50 * (at / 10))) }

test "a disk that fills in steps is one trend, to every key" {
  var listener = Listener.new(), is_live = each(true, false)
  expect listener.feed(disk(300), is_live, from: 56) == []
  expect listener.heard.count(line => line.text.starts_with("Correction"))
    == (if is_live { 1 } else { 0 })
  trend = "v has been climbing in steps since 09:00, from 1000 to 2450, about 10 minutes to a step."
  expect listener.ask(:summary)[0] == trend
  expect listener.ask(:whole_story)[1..] == [trend]
  expect listener.ask(:detail)[0] == "The climb in steps in v has 300 readings in about 5 hours."
  if is_live {
    expect listener.ask(:catch_up) is [_heading, told, _progress] and told == trend
  }
}

test "steps are one trend with noise too" {
  var listener = Listener.new()
  expect listener.feed(noisy(disk(300), 2.0, each(0..5)), each(true, false), from: 56) == []
  expect listener.ask(:whole_story) is [_overview, trend]
    and trend.starts_with("v has been climbing in steps since 09:00, from ")
    and trend.ends_with(", about 10 minutes to a step.")
}

test "a disk that stops filling is told" {
  var listener = Listener.new(), is_live = each(true, false)
  news = listener.feed(disk(150) + List.filled(31, 1750.0), is_live)
  expect news.last_items(2)[0].contains(" in steps ")
  expect news.last() == "v has been steady at 1750 since 11:30."
  expect listener.feed(List.filled(119, 1750.0), is_live) == []
  expect listener.ask(:summary)[0] == "v has been steady at 1750 since 11:30."
}

test "a disk that's cleared has stepped down" {
  var listener = Listener.new()
  news = listener.feed(disk(155) + List.filled(3, 1000.0), each(true, false))
  expect news.last_items(2)[0].contains(" in steps ")
  expect news.last() == "v stepped down from 1750 to 1000 at 11:35."
}

type Spacing = Int where 4 <= it <= 40

// How far the size and spacing of a step may be from the usual, as a percentage.
type Unevenness = Int where 0 <= it <= 15
type StairsChange = stops | turns | leaps | slips_back

test "even steps are told once, and again only when they change" (
  tread: Spacing,
  unevenness: Unevenness,
  is_up: Bool,
  change: StairsChange,
  deviation: Deviation,
  seed: u16,
  is_live: Bool,
) {
  set_time_limit(120s)
  var rng = random.new(u64(seed)), truth = List<F64>(), level = 100_000.0, fifth_step: Size = 0
  height = if is_up { 50.0 } else { -50.0 }
  for step in 0..12 {
    if step == 5 { fifth_step = truth.size }
    level += height * (1.0 + F64(unevenness) / 100.0 * (2.0 * rng.float() - 1.0))
    spread = tread * unevenness / 100
    truth.grow_by(tread - spread + rng.below(2 * spread + 1), level)
  }

  end = truth.size
  truth.append(
    List.filled_by(
      6 * tread + 60,
      at => level
        + height * match change {
          :stops => 0.0
          :turns => -F64(1 + at / tread)
          :leaps => 4.0
          :slips_back => -0.8
        },
    )
  )

  values = noisy(truth, F64(deviation), seed)
  (way, other_way) = if is_up { ("climbing", "falling") } else { ("falling", "climbing") }
  var listener = Listener.new()
  expect listener.feed(values[..end], is_live, from: fifth_step + 4) == []
  expect listener.heard.count(line => line.text.contains("has been {way} in steps since")) == 1

  news = listener.feed(values[end..], is_live)
  if change is :stops {
    expect news.any(text => text.contains("steady"))
  } else {
    expect listener.story().any(told => told.kind is :step_up | :step_down and told.last == end)
  }

  status = listener.ask(:summary)[0]
  expect not status.contains("has been {way}")
  expect status.contains("has been {other_way} in steps") == (change is :turns)
  expect listener.said_backward(values) == []
}

test "a small jump off the beat is a step, and a spike leaves the stairs as they were" {
  var listener = Listener.new(), values = disk(120)
  values[85] += 400.0
  for at in 115..120 { values[at] -= 40.0 }
  _ = listener.feed(values, each(true, false))
  expect listener.story().map(told => "{told.kind} {told.first}-{told.last}")
    == ["stairs_up 0-114", "spike 85-85", "step_down 114-115"]
}

test "a plateau before stairs stays one, and a slope after them isn't more of them" {
  values = List.filled(50, 1000.0) + disk(80) + through([(0, 1350.0), (60, 1650.0)])
  var listener = after(values, each(true, false))
  expect listener.story().map(told => told.kind) is [:level, :stairs_up, .., :rise]
}

test "a step that's caught halfway is one of the stairs" {
  var listener = Listener.new(), values = disk(200)
  values[each(30, 120)] -= each(10.0, 25.0, 40.0)
  expect listener.feed(values, each(true, false), from: 56) == []
  expect listener.story() is [only] and only.kind is :stairs_up
}

test "uneven steps are told one by one" {
  var values = List<F64>()
  for (rows, level) in [
    (12, 0.0),
    (30, 50.0),
    (10, 60.0),
    (25, 160.0),
    (40, 200.0),
    (9, 320.0),
    (30, 350.0),
  ] {
    values.grow_by(rows, level)
  }

  expect not after(values, each(true, false)).has_heard("in steps")
}

test "stairs that slip back once haven't been swinging" {
  values = List.filled_by(1000, at => F64(1000 + 50 * (at / 98))) + List.filled(40, 1450.0)
  expect not after(values, each(true, false)).has_heard("swing")
}

test "a job that takes a while fills the disk in steps too" {
  (period, share) = (each(16, 45), each(0.2, 0.5))
  values = List.filled_by(15 * period, at => {
    1000.0 + 50.0 * (F64(at / period) + min(F64(at % period) / F64(period) / share, 1.0))
  })

  var listener = Listener.new(), is_live = each(true, false)
  expect listener.feed(noisy(values, 0.5, 0), is_live, from: 7 * period) == []
  expect listener.ask(:summary)[0].starts_with("v has been climbing in steps since 09:0")
  news = listener.feed(List.filled(3 * period, 1750.0), is_live)
  expect news.last()?.starts_with("v has been steady") == true
}

test "a slow climb in whole numbers isn't a climb in steps" {
  rate = each(0.05, 0.1, 0.4)
  expect not after(List.filled_by(400, at => (100.0 + rate * F64(at)).round()), each(true, false))
    .has_heard("in steps")
}

test "an extra step isn't hidden once the stairs go on" {
  values = disk(135) + disk(245)[135..].map(value => value + 50.0)
  var listener = after(values, each(true, false))
  expect listener.story().map(told => told.kind) == [:stairs_up, :step_up, :stairs_up]
}

test "what stairs leave of a rise isn't a rise if it's flat" {
  teeth = [0, 4, 9, 13, 18, 2, 6, 11, 15, 20, 4, 8, 13, 17, 22, 6].map(value => F64(value))
  var listener = after(teeth + List.filled_by(53, at => F64(4 + 30 * (at / 7))), is_live: false)
  expect listener.has_heard("in steps") and not listener.has_heard("climbed at 4")
}

test "noise that's calm for a moment doesn't end stairs" {
  values = noisy(List.filled_by(2750, at => F64(1000 + 50 * (at / 400))), 2.0, 0)
  var listener = Listener.new()
  _ = listener.feed(values + List.filled(8, 1303.0) + List.filled(3, 1297.0), is_live: true)
  expect listener.story() is [only] and only.kind is :stairs_up
}
