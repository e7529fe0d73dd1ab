// What she hears of a value that flickers between two numbers.
import system { FakeDisk }
import ./listening { Listener, rows }

with Fs, Disk, FileInfo, FileControl = FakeDisk.new()

// The ticket's 600 draws for each of four seeds, as the bits of two lines.
const draws: List<Text> = [
  "df929bb8b4136b686067d625801408a392e0d3f2a7b88ecacf4380666a43bcc7a4ea4f9eb64",
  "09eaa89c0e5f8e5c059c5e1df8669b90acd63b186649dd2c406171f8a2388ee6ddc4d9b5656",
  "2f2d90a69a5bd6d3ac0fa5bec10a98bf3d511a744d84a57716b807ea54a3b22121f91f9ae4a",
  "ad68143c834262fb691e267713d2678a2ed369127b9427cfecbabd563dd550e333b74e8b1e2",
  "163e7c097edff5fb41113006105db497788214f180079933d25c593b462f7f9c486d2a5b57f",
  "8dc52a74af963cd6dbf24a36ef58a8ff7bcc55768dd0c3acf7721d42d202608e0bae7d02310",
  "333885fa2fea99a9c720e77b7da7e3ebe2a9a585affa33904925a04d6c04d7ec475f8a9d524",
  "48e041fd5a392eb96d54244a1b9f355beb463b86e37b20c877f8285225e116475bd7e341063",
]

fn bits_of(seed: Int) -> List<Bool> {
  "{draws[2 * seed]}{draws[2 * seed + 1]}".bytes.flat_map(digit => {
    List.filled_by(4, at => (Int(digit.to_digit(16) else panic("it's hex")) >> (3 - at)) % 2 == 1)
  })
}

// Checks that the flicker is one steady stretch, live by its 60th reading, and to a latecomer.
fn check_flicker(bits: [Bool], low: Str, high: Str) {
  cells = bits.map(bit => copy (if bit { high } else { low }))
  trend = "v has been steady between {low} and {high} since 09:00."
  var listener = Listener.new()
  expect listener.hears_live("time,v", cells).filter(each => each.row >= 60) == []
  expect listener.ask(:whole_story)[1..] == [trend]

  var latecomer = Listener.new()
  expect latecomer.after_saving("time,v\n{rows(0, cells.size, row => copy cells[row])}")[1..]
    == [trend]
}

test "a thermometer that flickers between two halves is one steady stretch" {
  (low, high) = each(("20.0", "20.5"), ("0", "1"))
  check_flicker(bits_of(each(0..4)), low, high)
}
