// What she hears when a flicker gives way to one number.
import random
import ./flickering { Flicks, Share, checks, flicks, has_jump, healthy, tells_since }
import ./listening { Listener, away_after, clock }

test "a service that recovers is told by its fortieth good check" {
  values = healthy(120) + checks(:third, 1)[..60] + healthy(120)
  recovery = "v has been steady at 1 since 11:58."
  expect Listener.new().feed(values[..218], is_live: true, from: 160) == [recovery]
    and Listener.new().feed(values, is_live: true, from: 218) == []

  var listener = away_after(120, values)
  expect listener.changes().last() == recovery and listener.ask(:summary)[0] == recovery
}

test "however many of its checks had failed, c and s tell that it has recovered" {
  var listener = away_after(120, healthy(120) + checks(each(Share.all), each(0..20)) + healthy(120))
  expect listener.changes() != []
  expect listener.ask(:summary)[0].starts_with("v has been steady at 1 since ")
}

test "any flicker that gives way to any number is told by its fortieth reading, and only once" {
  set_time_limit(120s)
  var rng = random.new(u64(each(0..150)))
  Flicks { usual, other, values: noise } = Flicks.draw(edit rng)
  still = [usual, usual, other, 2 * other - usual, 50_000][rng.below(5)]
  before = List.filled(60 * rng.below(3), usual) + noise + if still == other { [usual] } else { [] }
  (values, end) = (before + List.filled(100, still), before.size)

  var listener = Listener.new()
  _ = listener.feed(values[..end], is_live: false)
  var said = List<Text>(), key = end + rng.below(80)
  for row in end..end + 40 {
    said.append(listener.feed([values[row]], is_live: true))
    if row + 1 == key { said.append(listener.changes()) }
  }

  expect said.any(text => tells_since(text, "at {still}", end))
  expect listener.feed(values[end + 40..], is_live: true) == []

  var absentee = away_after(end, values[..end + 40])
  trend = "v has been steady at {still} since {clock(end)}."
  expect absentee.changes().last() == trend and absentee.ask(:summary)[0] == trend
}

test "so is a short one, though a key was last told that it went on" {
  values = healthy(each(0, 120)) + checks(:third, 1)[..27] + healthy(40)
  var listener = away_after(values.size - 1, values)
  expect listener.changes().last() == "v has been steady at 1 since {clock(values.size - 40)}."
}

test "lone spikes don't hide that a flicker has ended" {
  spike = each(0, 900)
  values = checks(:third, 1)[..58] + healthy(39) + [spike, 1]
  expect Listener.new().feed(values, is_live: true, from: 58).last()
    == "v has been steady at 1 since 09:58."
}

test "the end of a flicker that's too narrow to matter is no news" {
  noise = checks(:third, 1)[..58].map(check => 1000 + 5 * check)
  expect Listener.new().feed(
    List.filled(30, 0) + List.filled(30, 1005) + noise + List.filled(60, 1005),
    is_live: true,
    from: 120,
  ) == []
}

test "a flicker that sticks is told, and has no jumps once it has moved for 60 readings" {
  values =
    flicks(30, 1).flat_map(bit => [bit, 1 - bit]) + List.filled(40, 0) + flicks(200, each(0..5))
  expect Listener.new()
    .feed(values[..100], is_live: true, from: 60)
    .any(text => text.starts_with("v has been steady at 0 since"))
  expect Listener.new().feed(values, is_live: true, from: 160).filter(text => has_jump(text)) == []
}

test "once a flicker has died, a lone 1 is told again" {
  values = flicks(100, each(0..5)) + List.filled(50, 0) + [1] + List.filled(5, 0)
  expect Listener.new()
    .feed(values, is_live: true, from: 150)
    .any(text => text.contains("lone spike to 1"))
}

test "c tells of a flicker that came and went while she was away" {
  var listener = away_after(120, healthy(120) + checks(:third, 1)[..60] + healthy(120))
  expect listener.changes() == [
    "v was steady between 0 and 1 for 57 minutes, until 11:57.",
    "v has been steady at 1 since 11:58.",
  ]
}
