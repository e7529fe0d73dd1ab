import ../signals { noisy, through, wave }

fn fit_of(values: [F64], is_live: Bool = true) -> Draft {
  var fit = Fit.new()
  for at, value in values { fit.add(value, 0.01, is_live or at == values.size - 1) }
  fit.draft
}

// Lists the steps and shapes in order, without the unclear ones or repeats.
fn Draft.outline(self) -> Text {
  var names = List<Text>()
  for piece in @pieces {
    if piece.begins_with_step() { names.push("step@{@readings.kept[piece.first]}") }
    match piece.shape {
      :unclear => {}
      :cycle(swing) => names.push("cycle/{swing.whole_length()}")
      :stairs(flight) => names.push("stairs/{flight.spacing.round()}")
      :level => names.push("level")
      :aimless => names.push("aimless")
      :rise => names.push("rise")
      :fall => names.push("fall")
    }
  }

  names.dedup()
  names.join(" ")
}

test "a few values have no shape" { expect fit_of([1.0, 2.0, 3.0]).outline() == "" }

test "noise alone is level" {
  values = noisy(through([(0, 50.0), (1000, 50.0)]), each(0.0, 1.0), each(0..10))
  expect fit_of(values, each(true, false)).outline() == "level"
}

test "a hill is found, live or from a backlog" {
  hill = through([(0, 10.0), (60, 10.0), (120, 70.0), (200, 70.0), (240, 20.0), (320, 20.0)])
  fit = fit_of(noisy(hill, each(0.0, 1.0), each(0..10)), each(true, false))
  expect fit.outline() == "level rise level fall level"
  rise = fit.pieces.first_where(piece => piece.shape is :rise) else panic("no rise")
  expect (rise.first - 60).abs() <= 6
}

test "a peak has no plateau" {
  peak = through([(0, 10.0), (60, 70.0), (120, 10.0)])
  expect fit_of(noisy(peak, each(0.0, 0.3), each(0..10))).outline() == "rise fall"
}

test "a drift that's too slow to see at first is found in the end" {
  drift = through([(0, 50.0), (3000, 60.0)])
  expect fit_of(noisy(drift, 1.0, each(0..3)), is_live: false).outline() == "rise"
}

test "a step is found at its first reading" {
  stairs = through([(0, 10.0), (50, 10.0), (50, 40.0), (100, 40.0)])
  values = noisy(stairs, each(0.0, 1.0), each(0..10))
  expect fit_of(values[..51]).outline() == "level step@50"
  expect fit_of(values, each(true, false)).outline() == "level step@50 level"
}

test "a spike of one or two readings leaves the trend as it was" {
  var values = noisy(through([(0, 10.0), (100, 40.0)]), 0.3, each(0..5))
  (at, height) = (each(3, 50), each(60.0, -60.0))
  values[at] += height
  values[at + 1] += each(0.0, height * 0.7)
  fit = fit_of(values, each(true, false))
  expect fit.outline() == "rise"
    and fit.readings.spikes is [spike]
    and spike.reading == at
    and spike.height * height > 0.0
}

test "an excursion of three readings is two steps" {
  fit = fit_of(List.filled(20, 5.0) + List.filled(3, 9.0) + List.filled(20, 5.0))
  expect fit.outline() == "level step@20 step@23 level" and fit.readings.spikes.is_empty()
}

test "a spike isn't measured from readings that are then taken for a dip" {
  fit = fit_of(through([(0, 4.0), (30, 10.0)]) + [-20.0, 22.0, 15.0, -25.0, 20.0])
  expect fit.readings.spikes.map(spike => spike.reading) == [31]
}

test "a steep climb isn't a staircase" {
  values = through([(0, 10.0), (30, 10.0), (40, 110.0), (80, 110.0)])
  expect fit_of(noisy(values, each(0.0, 0.2), each(0..5))).outline() == "level rise level"
}

test "a flicker in the last digit isn't a spike, unless the numbers are that small" {
  expect fit_of(List.filled(20, 20.0) + [20.01, 20.0]).readings.spikes.is_empty()
  expect fit_of(List.filled(20, 0.0) + [0.01, 0.0]).readings.spikes.size == 1
}

test "a wave is one cycle, fast or slow" {
  period = each(4, 7, 20, 90, 600)
  fit = fit_of(
    noisy(wave(period * 10, F64(period), 50.0, 20.0), each(0.0, 2.0), each(0..3)),
    is_live: false,
  )
  expect fit.pieces.size == 1
  expect fit.pieces[0].shape is :cycle(swing) and (swing.length() / F64(period) - 1.0).abs() < 0.05
}

test "square and sawtooth waves are cycles, and not steps" {
  is_square = each(true, false)
  values =
    List.filled_by(300, at => if is_square { F64(at % 20 / 10) * 30.0 } else { F64(at % 20) })
  expect fit_of(noisy(values, each(0.0, 0.2), each(0..3))).outline() == "cycle/20"
}

test "a cycle begins and ends" {
  values = List.filled(100, 50.0) + wave(200, 20.0, 50.0, 20.0) + List.filled(100, 50.0)
  expect fit_of(noisy(values, 0.5, each(0..5))).outline() == "level cycle/20 level"
}

test "a cycle that changes its pace is another cycle" {
  values = wave(200, 20.0, 50.0, 20.0) + wave(200, 10.0, 50.0, 20.0)
  expect fit_of(noisy(values, 0.5, each(0..5))).outline() == "cycle/20 cycle/10"
}

test "a spike doesn't end a cycle" {
  var values = noisy(wave(300, 20.0, 50.0, 20.0), 0.5, each(0..5))
  values[205] = 200.0
  fit = fit_of(values)
  expect fit.outline() == "cycle/20"
    and fit.readings.spikes is [spike]
    and spike.reading == 205
    and spike.height > 0.0
}

test "spikes among the first values may leave too few to judge" {
  expect fit_of([0.0, 6.0, 6.0, 2.0, 2.0, 0.0, 0.0, 0.0]).outline() == ""
}

test "the pieces are in order, whatever the values" (numbers: List<i16>) {
  fit = fit_of(numbers.map(number => F64(number)))
  expect fit.pieces[0].first == 0
  for at in 1..fit.pieces.size {
    expect fit.pieces[at - 1].first < fit.pieces[at].first < fit.values.size
  }
}
