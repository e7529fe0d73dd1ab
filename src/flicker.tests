// What she hears of a value that flickers between two numbers. flicker_start.tests and
// flicker_end.tests have how that begins and ends.
import system { FakeDisk }
import ./flickering { Seed, bits_of, even_checks, flicks, tosses }
import ./listening { Listener, opening_of, rows }

with Fs, Disk, FileInfo, FileControl = FakeDisk.new()

// Checks that the flicker is one steady stretch, live by its 60th reading, and to a latecomer.
fn check_flicker(bits: [Bool], low: Str, high: Str) {
  cells = bits.map(bit => copy (if bit { high } else { low }))
  trend = "v has been steady between {low} and {high} since 09:00."
  var listener = Listener.new()
  expect listener.feed(cells, is_live: true, from: 60) == []
  expect listener.ask(:whole_story)[1..] == [trend]
  expect opening_of("time,v\n{rows(0, cells.size, row => copy cells[row])}")[1..] == [trend]
}

test "a thermometer that flickers between two halves is one steady stretch" {
  (low, high) = each(("20.0", "20.5"), ("0", "1"))
  check_flicker(bits_of(each(0..4)), low, high)
}

test "so is any flicker between two numbers, however far apart" (low: i8, gap: u8, seed: Seed) {
  set_time_limit(120s)
  check_flicker(tosses(200, seed), "{low}", "{Int(low) + gap + 1}")
}

test "so is one among three that are evenly spaced" {
  seed = each(0..10)
  (ups, downs) = (flicks(200, seed), flicks(200, seed + 10))
  expect Listener.new()
      .feed(List.filled_by(200, at => 20 + 5 * (ups[at] - downs[at])), is_live: true, from: 60)
    == []
}

test "a jump out of a flicker is told at once" {
  news = Listener.new().feed(flicks(100, each(0..5)) + [9], is_live: true, from: 100)
  expect news.size == 1 and news[0].ends_with(" to 9 at 10:40.")
}

type Width = Int where 1 <= it <= 8

test "a pattern of two numbers isn't a flicker" (low: Width, high: Width) {
  set_time_limit(120s)
  values = List.filled_by(120, at => if at % (low + high) < low { 0 } else { 1 })
  var listener = Listener.new()
  _ = listener.feed(values, is_live: true)
  expect listener.ask(:whole_story)
    .any(text => text.contains("regularly") or text.contains("swing"))
}

test "a step from one flicker to another stands" {
  var listener = Listener.new()
  _ = listener.feed(even_checks(0) + even_checks(1).map(bit => bit + 10), is_live: false)
  expect listener.ask(:whole_story)[1..] == [
    "v was steady between 0 and 1 for about 2 hours, until 10:59.",
    "v stepped up from 0 to 10 at 11:00.",
    "v has been steady between 10 and 11 since 11:00.",
  ]
}
