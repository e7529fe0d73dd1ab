import zone
import ./numeral

fn reading(written: Str) -> Reading {
  number = numeral.parse(written, has_decimal_comma: false) else panic("not a number")
  value = Value.of(number.value) else panic("out of range")
  Reading {
    value,
    resolution: number.resolution,
    written,
    stamp: Frozen.of(Stamp.parse("", 1, none, zone.Zone.new_utc())),
  }
}

test "the extremes are the first of any that tie, among the readings asked about" {
  var series = Series.new("cpu")
  for written in ["5", "-1", "9", "-1.0", "9.0", "99"] { series.add(reading(written)) }
  expect series.extremes([0, 1, 2, 3, 4]) == Extremes { low: 1, high: 2 }
  expect series.extremes([5]) == Extremes { low: 5, high: 5 }
}

test "the largest move is in order, even if the extremes aren't" {
  var series = Series.new("cpu")
  for written in ["5", "9", "1", "7", "3"] { series.add(reading(written)) }
  expect series.largest_move([0, 1, 2, 3, 4], is_up: true) == Move { from: 2, to: 3 }
  expect series.largest_move([0, 1, 2, 3, 4], is_up: false) == Move { from: 1, to: 2 }
  expect series.largest_move([1, 3, 4], is_up: true) is none
}
