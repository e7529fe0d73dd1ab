// Made-up flickers, and checks of what's said of them, for the tests of flickers.
import random
import ./flicker { Flicker }
import ./listening { clock }
import ./scale { Scale }

// For each seed from 0 to 3, 600 draws of `choice([0, 1])` from Python's `random.Random(seed)`, as
// the bits of two lines.
const draws: List<Text> = [
  "df929bb8b4136b686067d625801408a392e0d3f2a7b88ecacf4380666a43bcc7a4ea4f9eb64",
  "09eaa89c0e5f8e5c059c5e1df8669b90acd63b186649dd2c406171f8a2388ee6ddc4d9b5656",
  "2f2d90a69a5bd6d3ac0fa5bec10a98bf3d511a744d84a57716b807ea54a3b22121f91f9ae4a",
  "ad68143c834262fb691e267713d2678a2ed369127b9427cfecbabd563dd550e333b74e8b1e2",
  "163e7c097edff5fb41113006105db497788214f180079933d25c593b462f7f9c486d2a5b57f",
  "8dc52a74af963cd6dbf24a36ef58a8ff7bcc55768dd0c3acf7721d42d202608e0bae7d02310",
  "333885fa2fea99a9c720e77b7da7e3ebe2a9a585affa33904925a04d6c04d7ec475f8a9d524",
  "48e041fd5a392eb96d54244a1b9f355beb463b86e37b20c877f8285225e116475bd7e341063",
]

pub fn bits_of(seed: Int) -> List<Bool> {
  "{draws[2 * seed]}{draws[2 * seed + 1]}".bytes.flat_map(digit => {
    List.filled_by(4, at => (Int(digit.to_digit(16) else panic("it's hex")) >> (3 - at)) % 2 == 1)
  })
}

// The rule is one of chance. README.md says that about one even flicker in two hundred sticks or
// swings within 600 readings, so these tests keep to seeds that don't.
pub type Seed = Int where 0 <= it < 100

// None has 16 alike in a row, since that's a value that has stuck.
pub fn tosses(count: Size, seed: Int) -> List<Bool> {
  var rng = random.new(u64(seed)), bits = List<Bool>()
  for _ in 0..count {
    bit = rng.normal() > 0.0
    is_stuck = bits.last_items(15).count(each => each == bit) == 15
    bits.push(bit != is_stuck)
  }

  bits
}

pub fn flicks(count: Size, seed: Int) -> List<Int> {
  tosses(count, seed).map(bit => if bit { 1 } else { 0 })
}

// An uptime check's 120 draws for each of twenty seeds, as digits in base 4. A draw is 0 if it's
// under 0.2, 1 if it's under 0.3, and 2 if it's under 0.5.
const check_draws: List<Text> = [
  "f9eebf7dffbf8bfb7cef2db37e2f3fffeed0f8fffedfffbfcef71ec33fcf",
  "3daf0ecb7c3e61a564fcf2fefbff1e3fafe83f8ffdfe7cfffe3ceafe13ff",
  "f0fefcaff90abf48fcfffbcfbbfbefe6cdefff9fcfccd73d7b23331c38c2",
  "7bc35eecffcf8effbbc1eeebfffcffdf4f387cceff8c2c3bebfffb6fcb3c",
  "482fdd07fcbfcfc8feffee2c37ac9dbbc1f623ff1fbf48b80e4e40c273ee",
  "fff2fc9f17ccc35f7f7fd80b3aeaccf3b033faf3f32fbe80f0f9fa32cff2",
  "f93bb7ef3dfe3e0df7bfff2ecf3887ccbea32edffbfb8db039b6f68aefee",
  "8ce320b1fecd0b3ec1eb9f7fdcb23fefefb3fdb2031b2ff6bc16d2bffcff",
  "731dea311b873bbbf0e3fdb33ff0f3f526bc8f78e26ad03bfc0becdcff38",
  "a33cf2ec4ffb1f8573ca2ccf430baccf3c7cf72fcbebce9a333ede7aecd3",
  "edfce7cf9ef3fc0ebb8f18bfcecc3e9708fea3a2ef7fcaaf8b8302eaefef",
  "bef3f23cff0c12bfb9ff94eef1ee3d2f10ce3325fb6f35e437aef0f4f3f8",
  "bc27ff2333ac3cf22cc3ae8ffaf1bf3b6b331b25bb38f1e43fcbf7b7c77f",
  "7f11cd6f13fff7bea8fff3876e2523ef0fcbf7b3f7fb9313f283272b2bed",
  "3f5fbb1e7cf321eefcf0f27cc4ccbeac9f0f3ebd8e62f7901d7defffafef",
  "cccff6d5fdf68efefb03f6c0bece6ee8f8afd3cac3efd0bafeff3ac7bebe",
  "aab728ef7f2d67af4ff4a3ceeee06bebff403cfcd0f08b80fc60b7e4fd89",
  "fdfc2defb3cfdfe3b3f23bbdfe73f3ebd3a7e3cfbf841ffccfe0dd1eafbd",
  "38aa5eff5f7f537ffe2cf1ea3fbf00f7fff3ec9b2e3cc3ef8faebc3f4fff",
  "ffb4592b47be3edff7f8cca2efd2346eb1f0f2418fcf2fff73d3cb7ff7a3",
]

// The share of checks that fail, and the highest draw that does.
pub table Share | draw: Int {
  fifth         | 0
  third         | 1
  half          | 2
}

pub fn checks(share: Share, seed: Int) -> List<Int> {
  check_draws[seed].bytes.flat_map(digit => {
    pair = Int(digit.to_digit(16) else panic("it's hex"))
    [pair / 4, pair % 4].map(draw => if draw <= share.draw { 0 } else { 1 })
  })
}

pub fn healthy(count: Size) -> List<Int> { List.filled(count, 1) }

// Two hours of a check that fails half the time.
pub fn even_checks(seed: Int) -> List<Int> {
  bits_of(seed)[..120].map(bit => if bit { 1 } else { 0 })
}

// The same, after two hours in which it always passed.
pub fn failing(seed: Int) -> List<Int> { healthy(120) + even_checks(seed) }

// A flicker between `usual` and `other`. It may have a third number, as far the other way.
pub data Flicks { usual: Int, other: Int, values: List<Int> }

// From a fifth to a half of its readings are flicks, as are its first and its last. It never has
// eight alike in a row, so there's no doubt of where it begins and ends. It's never too narrow to
// matter, and is drawn again unless the rule knows it for noise.
pub fn Flicks.draw(edit rng: random.Rng) -> Flicks {
  usual = rng.below(15) - 7
  gap = (1 + rng.below(3) * rng.below(2000)) * (2 * rng.below(2) - 1)
  (share, has_third) = (0.2 + 0.3 * rng.float(), rng.below(4) == 0)
  var values: List<Int> = [usual + gap]
  for _ in 0..100 + rng.below(100) {
    flick = if has_third and rng.below(2) == 0 { usual - gap } else { usual + gap }
    is_flick = if values.last_items(7) == [usual; 7] {
      true
    } else {
      rng.float() < share and values.last_items(7) != [flick; 7]
    }

    values.push(if is_flick { flick } else { usual })
  }

  values.extend([usual, usual + gap])
  var watch = Flicker.new()
  for at, value in values { _ = watch.add(F64(value), at, Scale { resolution: 1.0 }) }
  if watch.has([F64(usual)]) {
    Flicks { usual, other: usual + gap, values }
  } else {
    Flicks.draw(edit rng)
  }
}

pub fn has_jump(text: Str) -> Bool { ["step", "spik", "dip"].any(word => text.contains(word)) }

// Returns whether the text tells of this steady stretch, since within eight readings of `row`.
pub fn tells_since(text: Str, band: Str, row: Int) -> Bool {
  any near in max(row - 8, 0)..=row + 8 { text == "v has been steady {band} since {clock(near)}." }
}
