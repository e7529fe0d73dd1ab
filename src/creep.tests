// What she hears of a value that moves now and then, and stands still in between.
import random
import system { FakeDisk }
import ./listening { Listener, opening_of, rows }

with Fs, Disk, FileInfo, FileControl = FakeDisk.new()

test "a disk that gains a point now and then is one climb, to the opening, s and w" {
  (wait, is_up) = (each(40, 60, 200), each(true, false))
  lines = rows(0, 10 * wait, row => "{if is_up { 40 + row / wait } else { 49 - row / wait }}%")
  var listener = Listener.new()
  opening = listener.after_saving("time,disk\n{lines}")
  (way, move) = if is_up { ("climbing", "40% to 49%") } else { ("falling", "49% to 40%") }
  trend = "disk has been {way} since {listening.clock(wait - 1)}, from {move}."
  expect opening is [_overview, _plateau, told] and told == trend
  expect listener.ask(:summary)[0] == trend and listener.ask(:whole_story) == opening
}

test "live, it's told once, and again when it stops" {
  var listener = Listener.new(header: "time,disk")
  cells = List.filled_by(1000, row => "{min(40 + row / 60, 49)}%")
  expect listener.feed(cells, is_live: true)[1..] == [
    "disk has been steady at 40% since 09:00.",
    "disk has been climbing since 09:59, from 40% to 42%.",
    "disk climbed for about 8 hours, from 40% to 49%, and is now leveling off at 49%.",
  ]
  expect listener.heard[2].row <= 320 and 600 <= listener.heard[3].row <= 720
}

type Wait = Int where 8 <= it <= 320
type MoveCount = Int where 5 <= it <= 9

// How far a wait may be from the usual, as a percentage.
type Jitter = Int where 0 <= it <= 15

// Moves are of one unit of the last digit, unless they're `mixed`. Some `flicker` as they're made.
type Moves = plain | flicker | mixed

test "five moves one way are one climb or fall, whatever their wait, until they stop" (
  wait: Wait,
  jitter: Jitter,
  count: MoveCount,
  moves: Moves,
  lowest: u16,
  has_tenths: Bool,
  is_up: Bool,
  seed: u16,
) {
  set_time_limit(120s)
  var rng = random.new(u64(seed)), gains = List.filled(1 + rng.below(2 * wait), 0)
  var landings = List<Size>(), gain = 0
  for move in 0..count {
    (before, spread) = (gain, wait * jitter / 100)
    gain += if moves is :mixed and move % 2 == 1 { 2 + rng.below(2) } else { 1 }
    if moves is :flicker { gains.extend([gain, before]) }
    landings.push(gains.size)
    gains.grow_by(wait - spread + rng.below(2 * spread + 1), gain)
  }

  end = gains.size
  gains.grow_by(2 * wait + 50, gain)
  cells = gains.map(each => {
    units = 10 + Int(lowest) + if is_up { each } else { gain - each }
    if has_tenths { "{units / 10}.{units % 10}" } else { "{units}" }
  })

  // She knows of it by the fifth move, and then hears nothing while it goes on.
  var listener = Listener.new()
  way = if is_up { "has been climbing" } else { "has been falling" }
  news = listener.feed(cells[..end], is_live: true)
  expect news.any(text => text.contains(way))
  expect listener.heard.all(each => each.row <= landings[4] + 3)
  expect moves is :mixed or news.count(text => text.starts_with("Correction")) <= 1
  span = "from {cells[0]} to {cells[end - 1]}"
  expect listener.ask(:whole_story).last() is some(trend)
    and trend.contains(way)
    and trend.contains(span)

  opening = opening_of("time,v\n{rows(0, cells.size, row => copy cells[row])}")
  expect opening.count(text => text.contains(span)) == 1
  expect opening.last() is some(text)
    and (text.contains("leveling off") or text.contains("been steady"))
}

test "a value that keeps moving one way isn't left as steady, even at uneven waits" (
  waits: [Wait; 12],
  is_up: Bool,
) {
  set_time_limit(120s)
  var cells = List<Text>()
  for at, wait in waits {
    cells.grow_by(wait + 100, "{if is_up { 40 + at } else { 60 - at }}")
  }

  var listener = Listener.new()
  _ = listener.after_saving("time,v\n{rows(0, cells.size, row => copy cells[row])}")
  story = listener.ask(:whole_story)[1..].filter(text => not text.contains("steady at"))
  expect story.any(text => text.contains(if is_up { " climb" } else { " f" }))
  expect story.count(text => text.contains("steady")) <= 2
}

fn disk(count: Size) -> List<Int> { List.filled_by(count, row => 40 + row / 60) }

test "a slow climb doesn't hide a jump, a way back or a sudden slope" {
  (later, words, wait) = each(
    (List.filled(60, 90), "stepped up from 46 to 90", 0),
    (List.filled(60, 40), "stepped down from 46 to 40", 0),
    (List.filled_by(60, row => 45 - row), "has been falling", 8),
    (List.filled_by(60, row => 47 + row), "has been climbing faster", 16),
  )

  var listener = Listener.new()
  _ = listener.feed(disk(400) + later, is_live: true)
  expect listener.heard.first_where(each => each.row >= 400) is some(next)
    and next.text.contains(words)
    and next.row <= 400 + wait
}

test "one move after a climb and a long plateau doesn't make the plateau part of it" {
  cells = List.filled_by(1000, row => "{40 + min(row / 5, 9) + row / 600}")
  var listener = Listener.new()
  expect listener.feed(cells, is_live: true, from: 100) == []
}

test "a battery that drains slowly and is then charged is a fall and a climb" {
  charge = List.filled_by(400, row => 100 - row / 20) + List.filled_by(19, row => 82 + row)
  var listener = Listener.new(header: "time,battery")
  _ = listener.feed((charge + List.filled(40, 100)).map(level => "{level}%"), is_live: false)
  expect listener.ask(:whole_story)[1..] == [
    "battery was steady at 100% for 19 minutes, until 09:19.",
    "battery fell from 100% to 81% for about 6 hours, until 15:39.",
    "battery climbed from 81% to 100% for 19 minutes, until 15:58.",
    "battery has been steady at 100% since 15:58.",
  ]
}

test "a disk that's cleared and fills again is two climbs, with a step between" {
  cells = List.filled_by(600, row => "{(if row < 300 { 40 } else { 10 }) + row % 300 / 30}%")
  var listener = Listener.new(header: "time,disk")
  _ = listener.feed(cells, is_live: false)
  expect listener.ask(:whole_story)[1..] == [
    "disk was steady at 40% for 29 minutes, until 09:29.",
    "disk climbed from 40% to 49% for about 5 hours, until 13:59.",
    "disk stepped down from 49% to 10% at 14:00.",
    "disk was steady at 10% for 29 minutes, until 14:29.",
    "disk has been climbing since 14:29, from 10% to 19%.",
  ]
}
