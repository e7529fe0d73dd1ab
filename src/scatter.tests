import ./signals { noisy }

// Returns the verdict on each value but the first, after a plateau at 0 with noise of deviation 1.
fn verdicts(values: [F64]) -> List<Verdict> {
  var scatter = Scatter.after([0.0], values[0], Scale { noise: 1.0 }) else panic("it isn't far")
  var found = List<Verdict>()
  for value in values[1..] { found.push(scatter.add(value)) }
  found
}

test "it's only noise if it stays about the old middle" {
  middle = each(0.0, 40.0)
  values = [40.0] + noisy(List.filled(19, middle), 20.0, each(0..5))
  expect verdicts(values).last() == if middle == 0.0 { Verdict.noise } else { Verdict.not_noise }
}

test "a step or a spike isn't held back, and a steep climb only for two readings" {
  expect verdicts([50.0, 51.0, 49.0]) == [:has_shape, :has_shape]
  expect verdicts([50.0, 1.0, -1.0]) == [:has_shape, :has_shape]
  expect verdicts([50.0, 100.0, 150.0, 200.0]) == [:may_be_noise, :may_be_noise, :has_shape]
}
