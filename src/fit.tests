import ./signals { noisy, through }

fn fit_of(values: [F64], is_live: Bool = true) -> Fit {
  var fit = Fit.new()
  for at, value in values { fit.add(value, 0.01, is_live or at == values.size - 1) }
  fit
}

// Lists the shapes in order, without the unclear ones or repeats.
fn Fit.outline(self) -> Text {
  var names =
    @pieces.filter(piece => piece.shape is not :unclear).map(piece => copy piece.shape.name)
  names.dedup()
  names.join(" ")
}

test "a few values have no shape" { expect fit_of([1.0, 2.0, 3.0]).outline() == "" }

test "noise alone is level" {
  values = noisy(through([(0, 50.0), (1000, 50.0)]), each(0.0, 1.0), each(0..10))
  expect fit_of(values, each(true, false)).outline() == "level"
}

test "a hill is found, live or from a backlog" {
  hill = through([(0, 10.0), (60, 10.0), (120, 70.0), (200, 70.0), (240, 20.0), (320, 20.0)])
  fit = fit_of(noisy(hill, each(0.0, 1.0), each(0..10)), each(true, false))
  expect fit.outline() == "level rise level fall level"
  rise = fit.pieces.first_where(piece => piece.shape is :rise) else panic("no rise")
  expect (rise.first - 60).abs() <= 6
}

test "a peak has no plateau" {
  peak = through([(0, 10.0), (60, 70.0), (120, 10.0)])
  expect fit_of(noisy(peak, each(0.0, 0.3), each(0..10))).outline() == "rise fall"
}

test "a drift that's too slow to see at first is found in the end" {
  drift = through([(0, 50.0), (3000, 60.0)])
  expect fit_of(noisy(drift, 1.0, each(0..3)), is_live: false).outline() == "rise"
}

test "the pieces are in order, whatever the values" (numbers: List<i16>) {
  fit = fit_of(numbers.map(number => F64(number)))
  expect fit.pieces[0].first == 0
  for at in 1..fit.pieces.size {
    expect fit.pieces[at - 1].first < fit.pieces[at].first < numbers.size
  }
}
