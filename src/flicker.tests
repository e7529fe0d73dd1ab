// What she hears of a value that flickers between two numbers.
import random
import system { FakeDisk }
import ./listening { Listener, rows }

with Fs, Disk, FileInfo, FileControl = FakeDisk.new()

// The ticket's 600 draws for each of four seeds, as the bits of two lines.
const draws: List<Text> = [
  "df929bb8b4136b686067d625801408a392e0d3f2a7b88ecacf4380666a43bcc7a4ea4f9eb64",
  "09eaa89c0e5f8e5c059c5e1df8669b90acd63b186649dd2c406171f8a2388ee6ddc4d9b5656",
  "2f2d90a69a5bd6d3ac0fa5bec10a98bf3d511a744d84a57716b807ea54a3b22121f91f9ae4a",
  "ad68143c834262fb691e267713d2678a2ed369127b9427cfecbabd563dd550e333b74e8b1e2",
  "163e7c097edff5fb41113006105db497788214f180079933d25c593b462f7f9c486d2a5b57f",
  "8dc52a74af963cd6dbf24a36ef58a8ff7bcc55768dd0c3acf7721d42d202608e0bae7d02310",
  "333885fa2fea99a9c720e77b7da7e3ebe2a9a585affa33904925a04d6c04d7ec475f8a9d524",
  "48e041fd5a392eb96d54244a1b9f355beb463b86e37b20c877f8285225e116475bd7e341063",
]

fn bits_of(seed: Int) -> List<Bool> {
  "{draws[2 * seed]}{draws[2 * seed + 1]}".bytes.flat_map(digit => {
    List.filled_by(4, at => (Int(digit.to_digit(16) else panic("it's hex")) >> (3 - at)) % 2 == 1)
  })
}

// Checks that the flicker is one steady stretch, live by its 60th reading, and to a latecomer.
fn check_flicker(bits: [Bool], low: Str, high: Str) {
  cells = bits.map(bit => copy (if bit { high } else { low }))
  trend = "v has been steady between {low} and {high} since 09:00."
  var listener = Listener.new()
  expect listener.hears_live("time,v", cells).filter(each => each.row >= 60) == []
  expect listener.ask(:whole_story)[1..] == [trend]

  var latecomer = Listener.new()
  expect latecomer.after_saving("time,v\n{rows(0, cells.size, row => copy cells[row])}")[1..]
    == [trend]
}

test "a thermometer that flickers between two halves is one steady stretch" {
  (low, high) = each(("20.0", "20.5"), ("0", "1"))
  check_flicker(bits_of(each(0..4)), low, high)
}

// The rule is one of chance, so about one flicker in a thousand swings, as README.md says.
type Seed = Int where 0 <= it < 100

// None has 16 alike in a row, since that's a value that has stuck.
fn tosses(count: Size, seed: Int) -> List<Bool> {
  var rng = random.new(u64(seed)), bits = List<Bool>()
  for _ in 0..count {
    bit = rng.normal() > 0.0
    is_stuck = bits.last_items(15).count(each => each == bit) == 15
    bits.push(bit != is_stuck)
  }

  bits
}

fn cells_of(values: [Int]) -> List<Text> { values.map(value => "{value}") }

fn flicks(count: Size, seed: Int) -> List<Int> {
  tosses(count, seed).map(bit => if bit { 1 } else { 0 })
}

// Returns the news from this row on.
fn news_from(row: Size, values: [Int]) -> List<Text> {
  var listener = Listener.new()
  news = listener.hears_live("time,v", cells_of(values))
  news.filter(each => each.row >= row).map(each => copy each.text)
}

test "so is any flicker between two numbers, however far apart" (low: i8, gap: u8, seed: Seed) {
  set_time_limit(120s)
  check_flicker(tosses(200, seed), "{low}", "{Int(low) + gap + 1}")
}

test "so is one among three that are evenly spaced" {
  seed = each(0..10)
  (ups, downs) = (flicks(200, seed), flicks(200, seed + 10))
  expect news_from(60, List.filled_by(200, at => 20 + 5 * (ups[at] - downs[at]))) == []
}

fn has_jump(text: Str) -> Bool { ["step", "spik", "dip"].any(word => text.contains(word)) }

test "a plateau that begins to flicker is left with no step or spike" (calm: u8, seed: Seed) {
  set_time_limit(120s)
  var listener = Listener.new()
  news = listener.hears_live("time,v", cells_of(List.filled(calm, 0) + flicks(150, seed)))
  expect news.filter(each => each.row >= Int(calm) + 60 and has_jump(each.text)) == []
  expect listener.ask(:whole_story).filter(text => has_jump(text)) == []
}

test "a step into a flicker stands" {
  var listener = Listener.new()
  _ = listener.hears_live("time,v", cells_of(List.filled(60, 9) + flicks(100, each(0..5))))
  story = listener.ask(:whole_story)[1..]
  expect story.size == 3 and story[1].starts_with("v stepped down from 9 to ")
  expect story[2] == "v has been steady between 0 and 1 since 10:00."
}

test "a jump out of a flicker is told at once" {
  news = news_from(100, flicks(100, each(0..5)) + [9])
  expect news.size == 1 and news[0].ends_with(" to 9 at 10:40.")
}

test "a flicker that sticks is told, and has no jumps once it has moved for 60 readings" {
  values =
    flicks(30, 1).flat_map(bit => [bit, 1 - bit]) + List.filled(40, 0) + flicks(200, each(0..5))
  expect news_from(60, values[..100]).any(text => text.starts_with("v has been steady at 0 since"))
  expect news_from(160, values).filter(text => has_jump(text)) == []
}

test "once a flicker has died, a lone 1 is told again" {
  values = flicks(100, each(0..5)) + List.filled(50, 0) + [1] + List.filled(5, 0)
  expect news_from(150, values).any(text => text.contains("lone spike to 1"))
}

type Width = Int where 1 <= it <= 8

test "a pattern of two numbers isn't a flicker" (low: Width, high: Width) {
  set_time_limit(120s)
  values = List.filled_by(120, at => if at % (low + high) < low { 0 } else { 1 })
  var listener = Listener.new()
  _ = listener.hears_live("time,v", cells_of(values))
  expect listener.ask(:whole_story)
    .any(text => text.contains("regularly") or text.contains("swing"))
}
