fn value_of(cell: Str) -> F64? { parse(cell, has_decimal_comma: false)?.value }

test "a number may have a unit after it, or a currency before it" {
  (cell, value, unit) = each(
    ("7", 7.0, ""),
    ("45%", 45.0, "%"),
    ("45 %", 45.0, "%"),
    ("12.5ms", 12.5, "ms"),
    ("-10 °C", -10.0, "°C"),
    ("3MB/s", 3.0, "MB/s"),
    ("8 µmol/°", 8.0, "µmol/°"),
    ("2EB", 2.0, "EB"),
    ("2e3eV", 2000.0, "eV"),
    ("$900", 900.0, "$"),
    ("€.5", 0.5, "€"),
    ("-£190", -190.0, "£"),
    ("£-190", -190.0, "£"),
  )

  expect parse(cell, has_decimal_comma: false) is some(found)
    and found.value == value
    and found.unit == unit
}

test "nothing else is a number" {
  expect value_of(each("", "%", "ms", "$", "-$", "N/A", "inf", "about 80%", "<5ms", "1e999"))
    is none
  expect value_of(each("5 ", "5  ms", "5\tms", "5 seconds", "5%%", "5%/s", "5m%", "5 m s")) is none
  expect value_of(each("5m2", "1h30m", "1/2", "5€", "$ 5", "$5k", "$$5", "-$-5", "¥5")) is none
  expect value_of(each("10:00", "10:00 PM", "2027-01-09", "2027-01-09T10:00Z")) is none
}

test "commas may mark thousands, in threes" {
  (cell, value) = each(
    ("1,200", 1200.0),
    ("+999,000,001", 999000001.0),
    ("-12,345.5 kg", -12345.5),
    ("$1,200", 1200.0),
    ("-€1,200.25", -1200.25),
  )

  expect value_of(cell) == value
  expect value_of(each("8,1%", "1,20", "1,2000", "1234,567", "0,200", "-$01,200", ",200")) is none
  expect value_of(each("1,", "1,,200", "1,200,30", "1.200,5", "1,200.000,1", "1e1,000")) is none
}

test "any whole number is read back from its thousands" (number: i32) {
  expect parse(Int(number).with_commas(), has_decimal_comma: false) is some(found)
    and (found.value, found.resolution) == (F64(number), 1.0)
}

test "a decimal comma never marks thousands" {
  expect parse(each("1,200", "1,200 m", "€1,200"), has_decimal_comma: true) is some(found)
    and (found.value, found.resolution) == (1.2, 0.001)
  expect parse(each("1,200,000", "1,200.5", "1.200,5"), has_decimal_comma: true) is none
}

test "a number's resolution is its last digit" {
  (cell, resolution) = each(("20", 1.0), ("3.25", 0.01), ("1.5e3", 100.0), ("-$3.25", 0.01))
  expect parse(cell, has_decimal_comma: false)?.resolution == resolution
}

test "a unit has no say in a number's value or resolution" (whole: i16, fraction: u8?, power: i8?) {
  has_decimal_comma = each(false, true)
  var digits = "{whole}"
  if fraction is some(part) {
    digits.add("{if has_decimal_comma { "," } else { "." }}{part}")
  }

  if power is some(exponent) { digits.add("e{exponent}") }
  bare = parse(digits, has_decimal_comma) else panic("it's a plain number")
  expect bare.value == digits.replace(",", ".").to_float()

  for (before, after) in [("", "%"), ("", " °C"), ("", "sec"), ("", "E"), ("€", "")] {
    expect parse("{before}{digits}{after}", has_decimal_comma) is some(found)
      and (found.value, found.resolution) == (bare.value, bare.resolution)
  }
}
