// What she hears when a value that stood still begins to flicker.
import random
import ./flickering {
  Flicks, Seed, Share, bits_of, checks, even_checks, failing, flicks, has_jump, healthy,
  tells_since,
}
import ./listening { Listener, away_after, clock, rows }

test "a service that begins to fail half its checks has changed, to every key" {
  seed = each(0..4)
  onset = if seed == 0 { 122 } else { 120 }
  trend = "v has been steady between 0 and 1 since {clock(onset)}."
  var listener = away_after(120, failing(seed))
  expect listener.changes() == [trend] and listener.ask(:summary)[0] == trend
  expect listener.ask(:whole_story)[1..]
    == ["v was steady at 1 for about 2 hours, until {clock(onset - 1)}.", trend]
}

test "live, that's told once within the hour, and is the last that's heard" {
  (values, trend) = (failing(each(0..4)), "between 0 and 1")
  var listener = Listener.new()
  said = listener.feed(values[..180], is_live: true)
  expect said.find_where(text => tells_since(text, trend, 120)) == said.size - 1
  expect listener.ask(:whole_story).filter(text => has_jump(text)) == []
  expect listener.feed(values[180..240], is_live: true) == []
}

test "the opening tells when a flicker began" {
  values = List.filled(600, 12) + bits_of(0)[..120].map(bit => if bit { 5000 } else { 12 })
  var listener = Listener.new()
  expect listener.feed(values, is_live: false)[1..] == [
    "v was steady at 12 for about 10 hours, until 18:59.",
    "v has been steady between 12 and 5000 since 19:00.",
  ]
}

test "a service that fails, recovers and fails again has four stretches" {
  var listener = Listener.new(header: "time,up")
  _ = listener.feed(failing(0) + failing(1), is_live: false)
  expect listener.ask(:whole_story)[1..] == [
    "up was steady at 1 for about 2 hours, until 11:01.",
    "up was steady between 0 and 1 for 117 minutes, until 12:59.",
    "up was steady at 1 for about 2 hours, until 14:59.",
    "up has been steady between 0 and 1 since 15:00.",
  ]
}

test "a host that begins to fail is told apart from one that doesn't" {
  db = failing(1)
  var listener = Listener.new(by: "host")
  _ = listener.hear("time,host,up\n{rows(0, 240, row => "web,1\n{clock(row)},db,{db[row]}")}")
  expect listener.ask(:summary) == [
    "web up has been steady at 1 since 09:00.",
    "The latest web up is 1 at 12:59.",
    "db up has been steady between 0 and 1 since 11:00.",
    "The latest db up is 0 at 12:59.",
  ]
}

test "however many of its checks fail, c doesn't say that the story is the same" {
  var listener = away_after(120, healthy(120) + checks(each(Share.all), each(0..20)))
  expect listener.changes() != []
}

test "lone spikes before a flicker stay lone spikes" {
  calm = List.filled_by(120, at => if at is 20 | 47 | 90 { 1 } else { 0 })
  var listener = away_after(120, calm + even_checks(0))
  expect listener.changes() == ["v has been steady between 0 and 1 since 11:00."]
  expect listener.ask(:whole_story).count(text => text.contains("lone spike")) == 3
}

test "a flicker in the last digit of a value that stood still is no news" {
  cells = failing(0).map(bit => copy (if bit == 1 { "20.1" } else { "20.0" }))
  var listener = Listener.new()
  expect listener.feed(List.filled(120, copy "20.0") + cells[120..], is_live: true, from: 120) == []
}

// Returns values that end by standing at `still` for 40 readings or more. They may have lone
// spikes, and may have come there by a step, a slope, a swing or a flicker, or have stuck.
fn draw_standstill(edit rng: random.Rng, still: Int, flick: Int) -> List<Int> {
  var calm = List.filled(40 + rng.below(3) * rng.below(100), still)
  if calm.size > 60 {
    calm[calm.size - 17 - rng.below(20)] = [still, flick, 90_000][rng.below(3)]
  }

  gap = flick - still
  past = match rng.below(6) {
    0 => List<Int>()
    1 => List.filled(60, still + 5 * gap)
    2 => List.filled_by(60, at => still + (at - 60) * gap)
    3 => List.filled_by(80, at => still + 3 * gap * (at % 8 - 4).abs())
    4 => checks(:third, 1)[..58].map(check => if check == 1 { still } else { flick })
    else => List.filled_by(60, at => still + gap * (1 + at % 2 * 5 + rng.below(5)))
  }

  past + calm
}

test "any value that stood still and then flickers is told, and not again as that goes on" {
  set_time_limit(120s)
  var rng = random.new(u64(each(0..150)))
  Flicks { usual, other, values: noise } = Flicks.draw(edit rng)
  before = draw_standstill(edit rng, usual, other)
  (values, onset) = (before + noise + noise, before.size)
  band = "between {noise.min() else usual} and {noise.max() else usual}"

  // She may hear it before it's known, with the band that it had then.
  var listener = Listener.new()
  _ = listener.feed(values[..onset], is_live: false)
  said = listener.feed(values[onset..onset + noise.size], is_live: true)
  expect said.any(text => text.starts_with("v has been steady between "))
  expect listener.feed(values[onset + noise.size..], is_live: true) == []

  // One that's known late may be told from later than it began.
  var absentee = away_after(onset, values)
  trend = absentee.changes().last() else panic("the story is the same")
  expect absentee.ask(:summary)[0] == trend
  expect any row in onset..onset + max(noise.size - 120, 0) + 1 { tells_since(trend, band, row) }
}

test "a far spike in a flicker's first readings neither hides it nor widens it" {
  noise = even_checks(each(0..4))
  var listener = away_after(120, healthy(120) + noise[..12] + [900] + noise[12..])
  expect listener.changes() is [trend, spike]
    and tells_since(trend, "between 0 and 1", 120)
    and spike.starts_with("v had a lone spike to 900 at 11:12")
}

test "a flicker after regular dips is told from about where it began" {
  dips = List.filled_by(303, at => if at % 10 == 9 { 0 } else { 1 })
  var listener = away_after(303, dips + even_checks(each(0..4)))
  expect listener.changes().any(text => tells_since(text, "between 0 and 1", 303))
}

test "a value that had stuck, however briefly, doesn't hide a flicker" {
  lively = flicks(30, 1).flat_map(bit => [bit, 1 - bit]) + [0]
  dips = checks(:third, 1)[..27]
  var listener = away_after(81, lively + healthy(20) + dips + dips)
  expect listener.changes() == ["v has been steady between 0 and 1 since 10:21."]
}

test "a flicker that was told before it was known isn't told again" {
  news = Listener.new().feed(List.filled(60, 9) + flicks(100, each(0..5)), is_live: true, from: 60)
  expect news.any(text => text.contains("has been steady between 0 and 1"))
  expect news.count(text => text == "v has been steady between 0 and 1 since 10:00.") <= 1
}

test "a flicker that's forgotten and then known again is the same stretch" {
  noise = checks(:third, 1)[..58]
  values = healthy(120) + noise + healthy(20) + [0] + healthy(25) + noise
  expect Listener.new()
      .feed(values, is_live: true, from: 160)
      .filter(text => text.contains("has been steady"))
    == []
  var listener = away_after(120, values)
  expect listener.changes() == ["v has been steady between 0 and 1 since 11:00."]
}

test "a flicker isn't news if it's too narrow to matter, or follows other noise" {
  noise = even_checks(0)
  (before, later) = each(
    (List.filled(30, 0) + List.filled(90, 1000), noise.map(bit => 1000 + 5 * bit)),
    (noise.map(bit => 50 + bit), noise.reversed().map(bit => 45 + 10 * bit)),
  )

  var listener = away_after(120, before + later)
  expect listener.changes() == []
}

test "a plateau that begins to flicker is left with no step or spike" (calm: u8, seed: Seed) {
  set_time_limit(120s)
  var listener = Listener.new()
  news =
    listener.feed(List.filled(calm, 0) + flicks(150, seed), is_live: true, from: Int(calm) + 60)
  expect news.filter(text => has_jump(text)) == []
  expect listener.ask(:whole_story).filter(text => has_jump(text)) == []
}

test "nor is a short one, whose first flicks pass for lone spikes in a standstill" {
  var listener = Listener.new()
  _ = listener.feed(List.filled(24, 0) + flicks(150, 98), is_live: true)
  expect listener.ask(:whole_story)[1..] == [
    "v was steady at 0 for 24 minutes, until 09:24.",
    "v has been steady between 0 and 1 since 09:25.",
  ]
}

test "a step into a flicker stands" {
  var listener = Listener.new()
  _ = listener.feed(List.filled(60, 9) + flicks(100, each(0..5)), is_live: true)
  story = listener.ask(:whole_story)[1..]
  expect story.size == 3 and story[1].starts_with("v stepped down from 9 to ")
  expect story[2] == "v has been steady between 0 and 1 since 10:00."
}

test "a slow climb or fall that flickers from each number to the next isn't only steady stretches" {
  (way, word) = each((1, "has been climbing since"), (-1, "has been falling since"))
  seed = each(0..4)
  readings = List.filled_by(3, level => {
    List.filled([100, 100, 170][level], level)
      + failing((seed + level) % 4)[120..180].map(bit => level + bit)
  })

  values = readings.flatten().map(level => 50 + 5 * way * level)
  expect Listener.new()
    .feed(values[..320], is_live: true, from: 260)
    .any(text => text.contains(word))
  var listener = away_after(100, values)
  changes = listener.changes()
  expect changes.any(text => text.contains("from 50 to "))
  expect changes.filter(text => text.contains("has been steady")) == []
}

test "a flicker is no slope after a step, or after one that came back to where it began" {
  above = checks(:third, 1)[..58].map(check => 2 - check)
  values = each(List.filled(60, 2), healthy(2) + above) + failing(each(0..4))[60..]
  var listener = away_after(120, values)
  expect listener.changes() is [trend] and tells_since(trend, "between 0 and 1", 120)
}
