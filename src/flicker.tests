// What she hears of a value that flickers between two numbers.
import random
import system { FakeDisk }
import ./listening { Listener, away_after, clock, opening_of, rows }

with Fs, Disk, FileInfo, FileControl = FakeDisk.new()

// The ticket's 600 draws for each of four seeds, as the bits of two lines.
const draws: List<Text> = [
  "df929bb8b4136b686067d625801408a392e0d3f2a7b88ecacf4380666a43bcc7a4ea4f9eb64",
  "09eaa89c0e5f8e5c059c5e1df8669b90acd63b186649dd2c406171f8a2388ee6ddc4d9b5656",
  "2f2d90a69a5bd6d3ac0fa5bec10a98bf3d511a744d84a57716b807ea54a3b22121f91f9ae4a",
  "ad68143c834262fb691e267713d2678a2ed369127b9427cfecbabd563dd550e333b74e8b1e2",
  "163e7c097edff5fb41113006105db497788214f180079933d25c593b462f7f9c486d2a5b57f",
  "8dc52a74af963cd6dbf24a36ef58a8ff7bcc55768dd0c3acf7721d42d202608e0bae7d02310",
  "333885fa2fea99a9c720e77b7da7e3ebe2a9a585affa33904925a04d6c04d7ec475f8a9d524",
  "48e041fd5a392eb96d54244a1b9f355beb463b86e37b20c877f8285225e116475bd7e341063",
]

fn bits_of(seed: Int) -> List<Bool> {
  "{draws[2 * seed]}{draws[2 * seed + 1]}".bytes.flat_map(digit => {
    List.filled_by(4, at => (Int(digit.to_digit(16) else panic("it's hex")) >> (3 - at)) % 2 == 1)
  })
}

// Checks that the flicker is one steady stretch, live by its 60th reading, and to a latecomer.
fn check_flicker(bits: [Bool], low: Str, high: Str) {
  cells = bits.map(bit => copy (if bit { high } else { low }))
  trend = "v has been steady between {low} and {high} since 09:00."
  var listener = Listener.new()
  expect listener.feed(cells, is_live: true, from: 60) == []
  expect listener.ask(:whole_story)[1..] == [trend]
  expect opening_of("time,v\n{rows(0, cells.size, row => copy cells[row])}")[1..] == [trend]
}

test "a thermometer that flickers between two halves is one steady stretch" {
  (low, high) = each(("20.0", "20.5"), ("0", "1"))
  check_flicker(bits_of(each(0..4)), low, high)
}

// The rule is one of chance, so about one flicker in a thousand swings, as README.md says.
type Seed = Int where 0 <= it < 100

// None has 16 alike in a row, since that's a value that has stuck.
fn tosses(count: Size, seed: Int) -> List<Bool> {
  var rng = random.new(u64(seed)), bits = List<Bool>()
  for _ in 0..count {
    bit = rng.normal() > 0.0
    is_stuck = bits.last_items(15).count(each => each == bit) == 15
    bits.push(bit != is_stuck)
  }

  bits
}

fn flicks(count: Size, seed: Int) -> List<Int> {
  tosses(count, seed).map(bit => if bit { 1 } else { 0 })
}

test "so is any flicker between two numbers, however far apart" (low: i8, gap: u8, seed: Seed) {
  set_time_limit(120s)
  check_flicker(tosses(200, seed), "{low}", "{Int(low) + gap + 1}")
}

test "so is one among three that are evenly spaced" {
  seed = each(0..10)
  (ups, downs) = (flicks(200, seed), flicks(200, seed + 10))
  expect Listener.new()
      .feed(List.filled_by(200, at => 20 + 5 * (ups[at] - downs[at])), is_live: true, from: 60)
    == []
}

fn has_jump(text: Str) -> Bool { ["step", "spik", "dip"].any(word => text.contains(word)) }

test "a plateau that begins to flicker is left with no step or spike" (calm: u8, seed: Seed) {
  set_time_limit(120s)
  var listener = Listener.new()
  news =
    listener.feed(List.filled(calm, 0) + flicks(150, seed), is_live: true, from: Int(calm) + 60)
  expect news.filter(text => has_jump(text)) == []
  expect listener.ask(:whole_story).filter(text => has_jump(text)) == []
}

test "nor is a short one, whose first flicks pass for lone spikes in a standstill" {
  var listener = Listener.new()
  _ = listener.feed(List.filled(24, 0) + flicks(150, 98), is_live: true)
  expect listener.ask(:whole_story)[1..] == [
    "v was steady at 0 for 24 minutes, until 09:24.",
    "v has been steady between 0 and 1 since 09:25.",
  ]
}

test "a step into a flicker stands" {
  var listener = Listener.new()
  _ = listener.feed(List.filled(60, 9) + flicks(100, each(0..5)), is_live: true)
  story = listener.ask(:whole_story)[1..]
  expect story.size == 3 and story[1].starts_with("v stepped down from 9 to ")
  expect story[2] == "v has been steady between 0 and 1 since 10:00."
}

test "a jump out of a flicker is told at once" {
  news = Listener.new().feed(flicks(100, each(0..5)) + [9], is_live: true, from: 100)
  expect news.size == 1 and news[0].ends_with(" to 9 at 10:40.")
}

test "a flicker that sticks is told, and has no jumps once it has moved for 60 readings" {
  values =
    flicks(30, 1).flat_map(bit => [bit, 1 - bit]) + List.filled(40, 0) + flicks(200, each(0..5))
  expect Listener.new()
    .feed(values[..100], is_live: true, from: 60)
    .any(text => text.starts_with("v has been steady at 0 since"))
  expect Listener.new().feed(values, is_live: true, from: 160).filter(text => has_jump(text)) == []
}

test "once a flicker has died, a lone 1 is told again" {
  values = flicks(100, each(0..5)) + List.filled(50, 0) + [1] + List.filled(5, 0)
  expect Listener.new()
    .feed(values, is_live: true, from: 150)
    .any(text => text.contains("lone spike to 1"))
}

type Width = Int where 1 <= it <= 8

test "a pattern of two numbers isn't a flicker" (low: Width, high: Width) {
  set_time_limit(120s)
  values = List.filled_by(120, at => if at % (low + high) < low { 0 } else { 1 })
  var listener = Listener.new()
  _ = listener.feed(values, is_live: true)
  expect listener.ask(:whole_story)
    .any(text => text.contains("regularly") or text.contains("swing"))
}

// The rest of this file is about how a flicker begins and ends.

// An uptime check's 120 draws for each of twenty seeds, as digits in base 4. A draw is 0 if it's
// under 0.2, 1 if it's under 0.3, and 2 if it's under 0.5.
const check_draws: List<Text> = [
  "f9eebf7dffbf8bfb7cef2db37e2f3fffeed0f8fffedfffbfcef71ec33fcf",
  "3daf0ecb7c3e61a564fcf2fefbff1e3fafe83f8ffdfe7cfffe3ceafe13ff",
  "f0fefcaff90abf48fcfffbcfbbfbefe6cdefff9fcfccd73d7b23331c38c2",
  "7bc35eecffcf8effbbc1eeebfffcffdf4f387cceff8c2c3bebfffb6fcb3c",
  "482fdd07fcbfcfc8feffee2c37ac9dbbc1f623ff1fbf48b80e4e40c273ee",
  "fff2fc9f17ccc35f7f7fd80b3aeaccf3b033faf3f32fbe80f0f9fa32cff2",
  "f93bb7ef3dfe3e0df7bfff2ecf3887ccbea32edffbfb8db039b6f68aefee",
  "8ce320b1fecd0b3ec1eb9f7fdcb23fefefb3fdb2031b2ff6bc16d2bffcff",
  "731dea311b873bbbf0e3fdb33ff0f3f526bc8f78e26ad03bfc0becdcff38",
  "a33cf2ec4ffb1f8573ca2ccf430baccf3c7cf72fcbebce9a333ede7aecd3",
  "edfce7cf9ef3fc0ebb8f18bfcecc3e9708fea3a2ef7fcaaf8b8302eaefef",
  "bef3f23cff0c12bfb9ff94eef1ee3d2f10ce3325fb6f35e437aef0f4f3f8",
  "bc27ff2333ac3cf22cc3ae8ffaf1bf3b6b331b25bb38f1e43fcbf7b7c77f",
  "7f11cd6f13fff7bea8fff3876e2523ef0fcbf7b3f7fb9313f283272b2bed",
  "3f5fbb1e7cf321eefcf0f27cc4ccbeac9f0f3ebd8e62f7901d7defffafef",
  "cccff6d5fdf68efefb03f6c0bece6ee8f8afd3cac3efd0bafeff3ac7bebe",
  "aab728ef7f2d67af4ff4a3ceeee06bebff403cfcd0f08b80fc60b7e4fd89",
  "fdfc2defb3cfdfe3b3f23bbdfe73f3ebd3a7e3cfbf841ffccfe0dd1eafbd",
  "38aa5eff5f7f537ffe2cf1ea3fbf00f7fff3ec9b2e3cc3ef8faebc3f4fff",
  "ffb4592b47be3edff7f8cca2efd2346eb1f0f2418fcf2fff73d3cb7ff7a3",
]

// The share of checks that fail, and the highest draw that does.
table Share | draw: Int {
  fifth     | 0
  third     | 1
  half      | 2
}

fn checks(share: Share, seed: Int) -> List<Int> {
  check_draws[seed].bytes.flat_map(digit => {
    pair = Int(digit.to_digit(16) else panic("it's hex"))
    [pair / 4, pair % 4].map(draw => if draw <= share.draw { 0 } else { 1 })
  })
}

fn healthy(count: Size) -> List<Int> { List.filled(count, 1) }

// Returns what c tells, without its heading or how far the value has got.
fn Listener.changes(edit self) -> List<Text> {
  answer = @ask(:catch_up)
  copy answer[1..answer.size - 1]
}

test "a service that recovers is told by its fortieth good check" {
  values = healthy(120) + checks(:third, 1)[..60] + healthy(120)
  recovery = "v has been steady at 1 since 11:58."
  expect Listener.new().feed(values[..218], is_live: true, from: 160) == [recovery]
    and Listener.new().feed(values, is_live: true, from: 218) == []

  var listener = away_after(120, values)
  expect listener.changes().last() == recovery and listener.ask(:summary)[0] == recovery
}

test "however many of its checks had failed, c and s tell that it has recovered" {
  var listener = away_after(120, healthy(120) + checks(each(Share.all), each(0..20)) + healthy(120))
  expect listener.changes() != []
  expect listener.ask(:summary)[0].starts_with("v has been steady at 1 since ")
}

// A flicker between `usual` and `other`. It may have a third number, as far the other way.
data Flicks { usual: Int, other: Int, values: List<Int> }

// From a fifth to a half of its readings are flicks, as are its first and its last. It never has
// eight alike in a row, so there's no doubt of where it begins and ends. It's never too narrow to
// matter, and is drawn again unless the rule knows it for noise.
fn Flicks.draw(edit rng: random.Rng) -> Flicks {
  usual = rng.below(15) - 7
  gap = (1 + rng.below(3) * rng.below(2000)) * (2 * rng.below(2) - 1)
  (share, has_third) = (0.2 + 0.3 * rng.float(), rng.below(4) == 0)
  var values: List<Int> = [usual + gap]
  for _ in 0..100 + rng.below(100) {
    flick = if has_third and rng.below(2) == 0 { usual - gap } else { usual + gap }
    is_flick = if values.last_items(7) == [usual; 7] {
      true
    } else {
      rng.float() < share and values.last_items(7) != [flick; 7]
    }

    values.push(if is_flick { flick } else { usual })
  }

  values.extend([usual, usual + gap])
  var watch = Flicker.new()
  for value in values { _ = watch.add(F64(value), Scale { resolution: 1.0 }) }
  if watch.has([F64(usual)]) {
    Flicks { usual, other: usual + gap, values }
  } else {
    Flicks.draw(edit rng)
  }
}

// Returns whether the text tells of this steady stretch, since within eight readings of `row`.
fn tells_since(text: Str, band: Str, row: Int) -> Bool {
  any near in max(row - 8, 0)..=row + 8 { text == "v has been steady {band} since {clock(near)}." }
}

test "any flicker that gives way to any number is told by its fortieth reading, and only once" {
  set_time_limit(120s)
  var rng = random.new(u64(each(0..150)))
  Flicks { usual, other, values: noise } = Flicks.draw(edit rng)
  still = [usual, usual, other, 2 * other - usual, 50_000][rng.below(5)]
  before = List.filled(60 * rng.below(3), usual) + noise + if still == other { [usual] } else { [] }
  (values, end) = (before + List.filled(100, still), before.size)

  var listener = Listener.new()
  _ = listener.feed(values[..end], is_live: false)
  var said = List<Text>(), key = end + rng.below(80)
  for row in end..end + 40 {
    said.append(listener.feed([values[row]], is_live: true))
    if row + 1 == key { said.append(listener.changes()) }
  }

  expect said.any(text => tells_since(text, "at {still}", end))
  expect listener.feed(values[end + 40..], is_live: true) == []

  var absentee = away_after(end, values[..end + 40])
  trend = "v has been steady at {still} since {clock(end)}."
  expect absentee.changes().last() == trend and absentee.ask(:summary)[0] == trend
}

test "so is a short one, though a key was last told that it went on" {
  values = healthy(each(0, 120)) + checks(:third, 1)[..27] + healthy(40)
  var listener = away_after(values.size - 1, values)
  expect listener.changes().last() == "v has been steady at 1 since {clock(values.size - 40)}."
}

test "lone spikes don't hide that a flicker has ended" {
  spike = each(0, 900)
  values = checks(:third, 1)[..58] + healthy(39) + [spike, 1]
  expect Listener.new().feed(values, is_live: true, from: 58).last()
    == "v has been steady at 1 since 09:58."
}

test "the end of a flicker that's too narrow to matter is no news" {
  noise = checks(:third, 1)[..58].map(check => 1000 + 5 * check)
  expect Listener.new().feed(
    List.filled(30, 0) + List.filled(30, 1005) + noise + List.filled(60, 1005),
    is_live: true,
    from: 120,
  ) == []
}

// Two hours of a check that always passed, and two of one that fails half the time.
fn failing(seed: Int) -> List<Int> {
  healthy(120) + bits_of(seed)[..120].map(bit => if bit { 1 } else { 0 })
}

test "a service that begins to fail half its checks has changed, to every key" {
  seed = each(0..4)
  onset = if seed == 0 { 122 } else { 120 }
  trend = "v has been steady between 0 and 1 since {clock(onset)}."
  var listener = away_after(120, failing(seed))
  expect listener.changes() == [trend] and listener.ask(:summary)[0] == trend
  expect listener.ask(:whole_story)[1..]
    == ["v was steady at 1 for about 2 hours, until {clock(onset - 1)}.", trend]
}

test "live, that's told once within the hour, and is the last that's heard" {
  (values, trend) = (failing(each(0..4)), "between 0 and 1")
  var listener = Listener.new()
  said = listener.feed(values[..180], is_live: true)
  expect said.find_where(text => tells_since(text, trend, 120)) == said.size - 1
  expect listener.ask(:whole_story).filter(text => has_jump(text)) == []
  expect listener.feed(values[180..240], is_live: true) == []
}

test "the opening tells when a flicker began" {
  values = List.filled(600, 12) + bits_of(0)[..120].map(bit => if bit { 5000 } else { 12 })
  var listener = Listener.new()
  expect listener.feed(values[..720], is_live: false)[1..] == [
    "v was steady at 12 for about 10 hours, until 18:59.",
    "v has been steady between 12 and 5000 since 19:00.",
  ]
}

test "c tells of a flicker that came and went while she was away" {
  var listener = away_after(120, healthy(120) + checks(:third, 1)[..60] + healthy(120))
  expect listener.changes() == [
    "v was steady between 0 and 1 for 57 minutes, until 11:57.",
    "v has been steady at 1 since 11:58.",
  ]
}

test "however many of its checks fail, c doesn't say that the story is the same" {
  var listener = away_after(120, healthy(120) + checks(each(Share.all), each(0..20)))
  expect listener.changes() != []
}

test "lone spikes before a flicker stay lone spikes" {
  calm = List.filled_by(120, at => if at is 20 | 47 | 90 { 1 } else { 0 })
  var listener = away_after(120, calm + failing(0)[120..])
  expect listener.changes() == ["v has been steady between 0 and 1 since 11:00."]
  expect listener.ask(:whole_story).count(text => text.contains("lone spike")) == 3
}

test "a flicker in the last digit of a value that stood still is no news" {
  cells = failing(0).map(bit => copy (if bit == 1 { "20.1" } else { "20.0" }))
  var listener = Listener.new()
  expect listener.feed(List.filled(120, copy "20.0") + cells[120..], is_live: true, from: 120) == []
}

// Returns values that end by standing at `still` for 40 readings or more. They may have lone
// spikes, and may have come there by a step, a slope, a swing or a flicker, or have stuck.
fn draw_standstill(edit rng: random.Rng, still: Int, flick: Int) -> List<Int> {
  var calm = List.filled(40 + rng.below(3) * rng.below(100), still)
  if calm.size > 60 {
    calm[calm.size - 17 - rng.below(20)] = [still, flick, 90_000][rng.below(3)]
  }

  gap = flick - still
  past = match rng.below(6) {
    0 => List<Int>()
    1 => List.filled(60, still + 5 * gap)
    2 => List.filled_by(60, at => still + (at - 60) * gap)
    3 => List.filled_by(80, at => still + 3 * gap * (at % 8 - 4).abs())
    4 => checks(:third, 1)[..58].map(check => if check == 1 { still } else { flick })
    else => List.filled_by(60, at => still + gap * (1 + at % 2 * 5 + rng.below(5)))
  }

  past + calm
}

test "any value that stood still and then flickers is told, and not again as that goes on" {
  set_time_limit(120s)
  var rng = random.new(u64(each(0..150)))
  Flicks { usual, other, values: noise } = Flicks.draw(edit rng)
  before = draw_standstill(edit rng, usual, other)
  (values, onset) = (before + noise + noise, before.size)
  band = "between {noise.min() else usual} and {noise.max() else usual}"

  // She may hear it before it's known, with the band that it had then.
  var listener = Listener.new()
  _ = listener.feed(values[..onset], is_live: false)
  said = listener.feed(values[onset..onset + noise.size], is_live: true)
  expect said.any(text => text.starts_with("v has been steady between "))
  expect listener.feed(values[onset + noise.size..], is_live: true) == []

  // One that's known late may be told from later than it began.
  var absentee = away_after(onset, values)
  trend = absentee.changes().last() else panic("the story is the same")
  expect absentee.ask(:summary)[0] == trend
  expect any row in onset..onset + max(noise.size - 120, 0) + 1 { tells_since(trend, band, row) }
}

test "a far spike in a flicker's first readings neither hides it nor widens it" {
  noise = failing(each(0..4))[120..]
  var listener = away_after(120, healthy(120) + noise[..12] + [900] + noise[12..])
  expect listener.changes() is [trend, spike]
    and tells_since(trend, "between 0 and 1", 120)
    and spike.starts_with("v had a lone spike to 900 at 11:12")
}

test "a flicker after regular dips is told from about where it began" {
  dips = List.filled_by(303, at => if at % 10 == 9 { 0 } else { 1 })
  var listener = away_after(303, dips + failing(each(0..4))[120..])
  expect listener.changes().any(text => tells_since(text, "between 0 and 1", 303))
}

test "a value that had stuck, however briefly, doesn't hide a flicker" {
  lively = flicks(30, 1).flat_map(bit => [bit, 1 - bit]) + [0]
  dips = checks(:third, 1)[..27]
  var listener = away_after(81, lively + healthy(20) + dips + dips)
  expect listener.changes() == ["v has been steady between 0 and 1 since 10:21."]
}

test "a flicker that was told before it was known isn't told again" {
  news = Listener.new().feed(List.filled(60, 9) + flicks(100, each(0..5)), is_live: true, from: 60)
  expect news.any(text => text.contains("has been steady between 0 and 1"))
  expect news.count(text => text == "v has been steady between 0 and 1 since 10:00.") <= 1
}

test "a flicker that's forgotten and then known again is the same stretch" {
  noise = checks(:third, 1)[..58]
  values = healthy(120) + noise + healthy(20) + [0] + healthy(25) + noise
  expect Listener.new()
      .feed(values, is_live: true, from: 160)
      .filter(text => text.contains("has been steady"))
    == []
  var listener = away_after(120, values)
  expect listener.changes() == ["v has been steady between 0 and 1 since 11:00."]
}

test "a flicker isn't news if it's too narrow to matter, or follows other noise" {
  noise = failing(0)[120..]
  (before, later) = each(
    (List.filled(30, 0) + List.filled(90, 1000), noise.map(bit => 1000 + 5 * bit)),
    (noise.map(bit => 50 + bit), noise.reversed().map(bit => 45 + 10 * bit)),
  )

  var listener = away_after(120, before + later)
  expect listener.changes() == []
}

test "a slow climb or fall that flickers from each number to the next isn't only steady stretches" {
  (way, word) = each((1, "has been climbing since"), (-1, "has been falling since"))
  seed = each(0..4)
  readings = List.filled_by(3, level => {
    List.filled([100, 100, 170][level], level)
      + failing((seed + level) % 4)[120..180].map(bit => level + bit)
  })

  values = readings.flatten().map(level => 50 + 5 * way * level)
  expect Listener.new()
    .feed(values[..320], is_live: true, from: 260)
    .any(text => text.contains(word))
  var listener = away_after(100, values)
  changes = listener.changes()
  expect changes.any(text => text.contains("from 50 to "))
  expect changes.filter(text => text.contains("has been steady")) == []
}

test "a flicker is no slope after a step, or after one that came back to where it began" {
  above = checks(:third, 1)[..58].map(check => 2 - check)
  values = each(List.filled(60, 2), healthy(2) + above) + failing(each(0..4))[60..]
  var listener = away_after(120, values)
  expect listener.changes() is [trend] and tells_since(trend, "between 0 and 1", 120)
}
