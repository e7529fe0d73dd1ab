// Reads a number as a cell has it, with any unit. README.md gives the forms.
import unicode

const currencies: List<Text> = ["$", "€", "£"]

// In characters.
const longest_unit = 6

// `resolution` is the worth of the last digit, such as 0.01 for 3.25. `unit` may be empty.
pub data Numeral { value: F64, resolution: F64, unit: Str }

// Reads digits alone, with any sign, point and exponent.
pub fn plain_value(digits: Str, has_decimal_comma: Bool) -> F64? {
  if has_decimal_comma { digits.replace(",", ".").to_float() } else { digits.to_float() }
}

fn resolution_of(number: Str) -> F64 {
  digits = number[..number.find_in(ascii_set("eE")) else number.size]
  places = if digits.find_in(ascii_set(".,")) is some(point) { digits.size - point - 1 } else { 0 }
  exponent = if digits.size < number.size { number[digits.size + 1..].to_float() } else { none }
  F64(10).pow((exponent else 0.0) - F64(places))
}

// Returns a number without its commas, if they mark thousands.
fn without_commas(number: Str) -> Text? {
  from = if number.get(0) is some('-' | '+') { 1 } else { 0 }
  end = number.bytes.skip(from, ascii_set("0123456789,"))
  parts = number[from..end].split(',').list()
  marks_thousands = 1 <= parts[0].size <= 3
    and not parts[0].starts_with("0")
    and parts[1..].all(part => part.size == 3)
    and not number[end..].has(',')
  if marks_thousands { number.replace(",", "") } else { none }
}

fn from_digits(digits: Str, unit: Str, has_decimal_comma: Bool) -> Numeral? {
  if has_decimal_comma or not digits.has(',') {
    value = try plain_value(digits, has_decimal_comma)
    return Numeral { value, resolution: resolution_of(digits), unit }
  }

  plain = try without_commas(digits)
  Numeral { value: try plain.to_float(), resolution: resolution_of(plain), unit }
}

fn with_unit_after(cell: Str, has_decimal_comma: Bool) -> Numeral? {
  (before, unit) = if cell.strip_suffix("%") is some(rest) {
    (rest, cell[rest.size..])
  } else {
    unicode.split_suffix_where(cell, each => each is '°' | '/' or unicode.is_letter(each))
  }

  if unit.char_count() > longest_unit { return none }
  from_digits(
    if unit.is_empty() { before } else { before.trim_suffix(" ") },
    unit,
    has_decimal_comma,
  )
}

fn with_currency_before(cell: Str, has_decimal_comma: Bool) -> Numeral? {
  unsigned = cell.trim_prefix("-")
  currency = try currencies.first_where(each => unsigned.starts_with(each))
  (sign, digits) = (cell[..cell.size - unsigned.size], unsigned[currency.size..])
  found = try from_digits("{sign}{digits}", "", has_decimal_comma)
  Numeral { value: found.value, resolution: found.resolution, unit: unsigned[..currency.size] }
}

pub fn parse(cell: Str, has_decimal_comma: Bool) -> Numeral? {
  // Most text is ruled out by its first character.
  if cell.get(0) is some('a'..='z' | 'A'..='Z') { return none }
  with_unit_after(cell, has_decimal_comma) else with_currency_before(cell, has_decimal_comma)
}
