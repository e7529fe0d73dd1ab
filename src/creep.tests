// What she hears of a value that moves now and then, and stands still in between.
import system { FakeDisk }
import ./listening { Listener, rows }

with Fs, Disk, FileInfo, FileControl = FakeDisk.new()

test "a disk that gains a point now and then is one climb, to the opening, s and w" {
  (wait, is_up) = (each(40, 60, 200), each(true, false))
  lines = rows(0, 10 * wait, row => "{if is_up { 40 + row / wait } else { 49 - row / wait }}%")
  var listener = Listener.new()
  opening = listener.after_saving("time,disk\n{lines}")
  (way, move) = if is_up { ("climbing", "40% to 49%") } else { ("falling", "49% to 40%") }
  trend = "disk has been {way} since {listening.clock(wait - 1)}, from {move}."
  expect opening is [_overview, _plateau, told] and told == trend
  expect listener.ask(:summary)[0] == trend and listener.ask(:whole_story) == opening
}

test "live, it's told once, and again when it stops" {
  var listener = Listener.new()
  news = listener.hears_live("time,disk", List.filled_by(1000, row => "{min(40 + row / 60, 49)}%"))
  expect news[1..].map(each => copy each.text) == [
    "disk has been steady at 40% since 09:00.",
    "disk has been climbing since 09:59, from 40% to 42%.",
    "disk climbed for about 8 hours, from 40% to 49%, and is now leveling off at 49%.",
  ]
  expect news[2].row <= 320 and 600 <= news[3].row <= 720
}
