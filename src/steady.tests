import ./signals { noisy }

test "noise is steady, and a slope, a step or a swing isn't" {
  by = Scale {}
  noise = noisy(List.filled(100, 5.0), 1.0, each(0..5))
  expect holds(noise, by) and any count in 16..40 { is_plain_noise(noise[..count]) }
  expect not holds(List.filled_by(12, at => F64(at)), by)
  expect not holds(List.filled(12, 1.0) + List.filled(12, 2.0), by)
  period = each(2..=14)
  expect not holds(List.filled_by(30, at => F64((at % period - period / 2).abs())), by)
}

test "equal values are steady, whatever they are" {
  values = List.filled(20, each(0.0, 0.1, -1e100))
  expect holds(values, Scale {}) and is_plain_noise(values)
}

test "a drift is steady only if it's slight beside both the value and the graph" {
  drift = List.filled_by(20, at => 1000.0 + F64(at))
  expect holds(drift, Scale { speck: 500.0 })
  expect not holds(drift, Scale { speck: 5.0 })
  expect not holds(drift.map(value => value - 500.0), Scale { speck: 500.0 })
}

test "the drop of a tooth doesn't make its climb pass for noise" {
  expect not is_plain_noise(List.filled_by(each(8..40), at => F64(7 * (at % 12) - at)))
}
